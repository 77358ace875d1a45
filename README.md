# Spinning Ribbon Suits

A TCP server for a melding card game, in which ribbons blur into a mixed color when they're spun.

    stet build
    tmp/main --listen 127.0.0.1:9000

Each player connects with a line-by-line client, such as `nc 127.0.0.1 9000`, and types
`join den ann`, with a room and a name of their own. With two to five in the room, any of them
types `start`. Games are kept in memory only, and anyone who can reach the port may play.

## How to play

The deck has 96 ribbons: red, yellow and blue, 1 to 4 wide, eight of each. `r3` is a red one of
width 3. Everyone is dealt 12, and a festival requests three or four mixed colors. Ribbons blend by
width, which you can try at any time:

    spin r4 y1 y1
    r4 y1 y1 = 4 red : 2 yellow = vermilion

On your turn, add at least one ribbon to the table, or else draw. You may rebuild any costumes, if
each ends up a requested color and no ribbon is left off the table. The first to run out scores the
widths left in the other hands.

| Type | To |
|-|-|
| `dress r2 y1 y1` | make a new costume |
| `add 2 b1` | add ribbons to costume 2, from those that are loose or in your hand |
| `pull 2 b1`, `pull 2` | pull ribbons off costume 2, or pull it all apart |
| `done` | have the table checked, and end your turn if it passes |
| `undo` | put the table and your hand back as the turn began |
| `draw` | undo, take a ribbon (or pass, if there are none) and end your turn |
| `look`, `rooms`, `leave`, `help`, `quit` | see the board, find a room, and so on |

Say that the lantern festival requests orange (1 red : 1 yellow), teal (1 yellow : 2 blue) and
magenta (2 red : 1 blue). The table has `r2 y2`, and you hold `b1` and `b4`, which fit nowhere as it
stands. `pull 1`, `dress r2 b1`, `dress y2 b4` and `done` shed them both.

## What's proved

These hold for every input to the game's rules:

- Ribbons count as a color exactly when their widths are in that color's proportions.
- A turn is accepted exactly when it's that player's turn, every costume is a requested color, every
  ribbon that was on the table is still there, and it adds at least one ribbon, all from their hand.
- A move that's refused changes nothing, and a move out of turn is always refused.
- Rearranging doesn't touch the accepted table, any hand or the pile, and `undo` gives the player
  exactly the table and hand that they started with.
- From the deal on, the table, the hands and the pile together hold exactly the deck.
- The view that's built for a player has no hand but their own, and nobody else's rearrangement.
- A move scores only for the player who has run out, by the widths left in the other hands, and no
  move is accepted after that.
- A room never has more than five people, or two with the same name.

## What's only tested

Reading commands, tying a connection to its seat, and all the text that's sent, including that it
gives away no hand. Also the shuffle, the order of turns, which costume a step changes, rounds that
end with no winner, and clients that race, drop out or stop reading. test/play.stet plays 24 whole
rounds at once against the built server.

# Spinning Ribbon Suits

This is a server for a card game that two to five people play by typing lines. They dress spinning
dancers in ribbons, which blur into a mixed color, and each costume has to blur into a color that
the festival has requested. On your turn you may rebuild anyone's costumes to fit your own ribbons
in, and the first to run out of ribbons wins the round.

## Starting the server

Build it and run it from this folder:

    stet build
    tmp/main --listen 127.0.0.1:9000

It prints `listening on 127.0.0.1:9000` when it's ready. Games are kept in memory only, and anyone
who can reach the port may play.

## A first round

Open a terminal for each of two players, and connect each with a line-by-line TCP client, such as
`nc 127.0.0.1 9000`. Then type these lines, in this order:

1. In the first terminal, type `join den ann`. That makes a room called den, and seats ann in it.
2. In the second, type `join den bob`.
3. In the first, type `start`. Anyone in a room of two to five may deal like that.
4. In the first, type `draw`, to take a ribbon and end ann's turn.

This is the first terminal, with `>` added to mark what ann types. **The key, the festival with its
colors, the hand and the ribbon that's drawn are random,** so yours will differ. The rest won't.

    Welcome to Spinning Ribbon Suits! Type help to learn how to play.
    > join den ann
    ann joined den: ann
    If you're cut off, type: resume den ann 5tymrb9sh4tj2ykb
    bob joined den: ann, bob
    > start
    ann dealt a round.

    == The lantern festival requests ==
      orange     1 red : 1 yellow
      teal       1 yellow : 2 blue
      magenta    2 red : 1 blue
    Table: empty
    Hand: r1 r2 r2 r2 r3 r3 r4 y1 y2 b2 b3 b4
    Ribbons left: ann 12, bob 12, the pile 72
    Points: ann 0, bob 0
    Your turn.
    > draw
    ann drew a ribbon.
    You got y4.
    It's bob's turn.

Once bob has typed `draw` too, ann is shown the board again, and this time she makes a costume. Her
`r2` is a red ribbon of width 2, and `y2` is a yellow one, so together they're orange. **In their
place, choose ribbons from your own hand** that make one of your own festival's colors.

    > dress r2 y2
    Table:
       1. r2 y2 = 2 red : 2 yellow = orange
    Hand: r1 r2 r2 r3 r3 r4 y1 y4 b2 b3 b4
    > done
    ann played r2 y2.

Both players are then shown the new board. They go on taking turns until one of them runs out, and
`start` then deals another round.

## How to play

The deck has 96 ribbons: red, yellow and blue, 1 to 4 wide, eight of each. `r3` is a red one of
width 3. Everyone is dealt 12, and a festival requests three or four mixed colors. Ribbons blend by
width, which you can try at any time:

    > spin r4 y1 y1
    r4 y1 y1 = 4 red : 2 yellow = vermilion

On your turn, add at least one ribbon to the table, or else draw. You may rebuild any costumes, if
each ends up a requested color and no ribbon is left off the table. The first to run out scores the
widths left in the other hands.

| Type | To |
|-|-|
| `dress r2 y1 y1` | make a new costume |
| `add 2 b1` | add ribbons to costume 2, from those that are loose or in your hand |
| `pull 2 b1`, `pull 2` | pull ribbons off costume 2, or pull it all apart |
| `done` | have the table checked, and end your turn if it passes |
| `undo` | put the table and your hand back as the turn began |
| `draw` | undo, take a ribbon (or pass, if there are none) and end your turn |
| `say One more round?` | talk to your room, at any time |
| `look`, `rooms`, `leave`, `help`, `quit` | see the board, find a room, and so on |

Say that the lantern festival requests orange (1 red : 1 yellow), teal (1 yellow : 2 blue) and
magenta (2 red : 1 blue). The table has `r2 y2`, and you hold `b1` and `b4`, which fit nowhere as it
stands. `pull 1`, `dress r2 b1`, `dress y2 b4` and `done` shed them both.

## Talking

`say One more round?` sends `ann says: One more round?` to everyone who is connected in your room,
including you. Players and watchers may talk at any time, and someone who is away misses it. The
text is 1 to 200 printable ASCII characters, and keeps its capitals and inner spaces.

Text is refused if it has either of these anywhere in it, in any mix of capitals:

- **Your own key.** A key that's split up isn't caught, and nobody else's key is looked for.
- **`says:`,** which could pass for someone else's talk once a terminal wraps the line. A wrapped
  line can still resemble other text, such as `Your turn.`

Otherwise you can say a line a second. Faster talk shares the room's allowance of 4 KB at once (18
of the longest lines), and then 256 bytes a second. Beyond that it's refused.

## The clock

A turn lasts 180 seconds. To change that, start the server with `--turn-seconds N`, a whole number
from 1 to 600. Your clock starts when your turn does, and nothing restarts or pauses it. You alone
are warned with 30 seconds to go, if turns are longer than that.

When your time is up, the room is told, and it's as if you had typed `draw`, so your rearrangement
is abandoned, even a valid one. The third time running, it's as if you had typed `leave`, and you
may join again. That count carries over from round to round, until you end a turn yourself.

A connection that sends nothing for an hour is closed, and a blank line is enough to put that off.
You're never closed for silence while you watch a round, and your hour starts afresh when it ends.

## Coming back

When you join, you alone are sent a line such as `If you're cut off, type: resume den ann KEY`. That
key is good until you give up the seat, and anyone who has it can take your place. **Keys travel
unencrypted,** like everything else, so someone who can read your traffic can take your seat.

`leave` and `quit` give up your seat and your points at once. If your connection ends in any other
way, even because the server closed it, you're away. The others are told, and boards list you under
`Away:`. You keep your name, points, hand, place and rearrangement, and you're dealt in like anyone
else. Your turns come and your clock runs, so three missed turns still cost you the seat. A room
lasts even if everyone in it is away.

After 120 seconds away, it's as if you had typed `leave`. To change that, start the server with
`--hold-seconds N`, a whole number from 1 to 600. Each lost connection starts that time afresh. At
most 5,000 players are away at once, and while that many are, a lost connection gives up its seat.

Type your `resume` line on a new connection, and you're shown the board, but not the news that you
missed. It works even if the server still has your old connection, which it then closes. A seat can
be resumed once a second. A server that's full turns away every new connection, even yours, and
never closes one that it has welcomed to make room.

## What strangers can do

Nothing that people without your key type in your room should cost you your seat, if you read at
least 4 KB a second, take your turns when you're told of them, and turns last 60 seconds or more.
Nothing is promised to a slower reader, or with shorter turns. Watchers are sent every play, and a
very fast round can come to 70 KB or more at once.

**That promise has one known gap,** because the pace of play has no limit. Four strangers who keep
leaving, joining, dealing and playing can send you over 4 KB a second, if you type `draw` at every
`Your turn.`, even one that's long past. With the usual network buffers, you fall about 100 seconds
behind and keep your seat. With a 4 MB buffer on your own machine, you fall behind without the
server's knowing, and they can unseat you in about 36 minutes. The server can't tell you from a fast
player, so a limit would slow fast games too.

Since anyone who can reach the server may play, **a stranger can:**

- use up the 5,000 kept seats, so that a lost connection gives up its seat at once, and crowd real
  rooms out of `rooms`
- use up a room's joins, by joining and leaving, and so keep everyone else out of it
- deal to people who are taking a break, until they've missed three turns and lose their seats

## What's proved

These hold for every input to the game's rules, unless a check at run time fails (see below).

The proofs stop short of the connections. They cover what each step of the game does, and whom each
message is addressed to. The next section has what they leave out, under the same headings.

**Blends and turns**

- Ribbons count as a color exactly when their widths are in that color's proportions.
- While a round goes on, a turn is accepted exactly when it's that player's turn, every costume is a
  requested color, every ribbon that was on the table is still there, and it adds at least one
  ribbon, all from their hand.
- Until the round ends, the player whose turn it is can always `undo` or `draw`, and can `dress`,
  `add` or `pull` whenever the costume and the ribbons are there. Each of those three changes just
  one costume.
- A move that's refused changes nothing. A move out of turn, or by a watcher, is always refused.
- Rearranging doesn't touch the accepted table, any hand or the pile, and `undo` gives the player
  exactly the table and hand that they started with.
- A play, a draw or a pass gives the turn to the next player, and changes nobody else's hand.

**Ribbons, endings and rooms**

- A shuffled deck has eight of each ribbon. From the deal on, the table, the hands and the pile
  together hold exactly the deck that was dealt.
- A move scores only for the player who has run out, by the widths left in the other hands, and no
  move is accepted after that.
- A round ends as blocked only when the pile is empty and everyone who is still in it has passed,
  with no play and no player's leaving since.
- A leaver's hand goes under the pile, and the others keep their order. If it was the leaver's turn,
  it's the next player's.
- However a round ends, no rearrangement is left standing.
- A room never has more than five people, or two with the same name. Leaving aside the limit on how
  fast people may join, it refuses a newcomer for no other reason.

**The clock**

- Every turn has a start time, and there's none between rounds. It's set at the deal and when the
  turn passes to someone else, and no other move, join or leave changes it.
- A missed turn leaves the table as the turn began, and the player's hand too, but for the ribbon
  that's drawn. If they leave on their turn, the hand that they began it with goes under the pile.
- Once a player has played, drawn, passed or been drawn for, it's no longer their turn.
- A player is drawn for the first two times running that they miss a turn, and not the third. Only
  their own `draw` or accepted `done` clears that count, and a newcomer starts at nothing.

**Coming back**

- A `resume` succeeds only with the key that's stored for that seat. The connection that had the
  seat then has none.
- If you aren't in a room, the right key can be refused only as too soon after the seat's last
  resume.
- The check of a key gives every wrong key the same refusal, and doesn't count a refused try.
- Keeping a seat while fewer than 5,000 are away, and coming back to it, change nothing in the
  round, the time that its turn began, or anyone's place, points or missed turns.
- The alarm that ends a seat's time never goes off early.

**Talking**

- What's said is addressed only to people in the speaker's room, under the speaker's name.
- Talking changes no round, clock, seat, key, points or missed turns.
- Nobody is sent talk whose text, in small letters, has `says:` in it, or the key that's stored for
  its speaker's seat.
- A member's `say` of 1 to 200 plain characters is refused only for one of those two reasons, or
  within a second of the time that's recorded for their last one. The room is then sent nothing.

**Who sees what**

- Someone who joined after the deal sees no hand and no rearrangement, whatever name they take.
- Your boards, your news and the refusals of your moves don't give away which ribbons are in the
  other hands, the pile or another player's rearrangement. They do show how many ribbons each hand
  and the pile have, and a winner's score is the other hands' total width. Only the player who draws
  a ribbon is told which it is. See src/privacy.stet.
- What the others are told of a join is the same whatever the joiner's key is.
- A room addresses to each member only the news that was worded for them.
- As you rearrange, your board has each ribbon of the table and of your hand exactly once: in a
  costume, loose or in hand.

## What's only tested

Tests check each of these on many inputs, but nothing proves them.

**Connections**

- Each command is read correctly, and the server takes the right step for the player whose
  connection it came on.
- Each message's text is complete and right, and arrives at the connection that it's addressed to,
  and no other.
- The server copes with clients that race, drop out or stop reading, and keeps its limits on names,
  lines and silence.
- A full server turns away the newcomer, whatever the others have or haven't typed.
- A watcher isn't closed for silence until an hour after the round ends.
- Strangers who come and go, resume, deal, draw and talk send a player who waits at most 32 KB at
  once. Their plays come on top of that.
- Someone who reads 4 KB a second sees every play of a fast round, and keeps their seat with
  60-second turns. Those tests assume that the network holds 64 KB for a reader.

**Blends and turns**

- Each color has the right proportions, and each festival the right requests. The proofs take those
  two tables as given.
- The round is handed the move that was typed.

**Ribbons, endings and rooms**

- Shuffles are fair, and the round is dealt from the deck that was shuffled.
- Every festival comes up, and the right player starts each round.
- A room keeps its limit on how fast people may join.
- No request's memory grows with the number of rooms.

**The clock**

- The warning and the end of a turn come once, never early and at most a second late.
- The right turn ends when its time is up, and one turn's clock never ends another.
- A move that races the clock doesn't end a turn twice.
- A player who misses three turns running loses their seat.

**Coming back**

- Keys are random, and have no capitals. The key that's stored is the one that was sent, and it's
  forgotten with the seat.
- You never have to wait more than a second to resume a seat.
- A lost connection's seat is kept, up to the limit of 5,000. Its alarm is set when the connection
  is lost, and called off when the player comes back or loses the seat.
- A kept seat is lost only to its time or to missed turns, at most a second late. A resume that
  races that either keeps the seat or is refused.
- A connection whose seat was resumed elsewhere can do nothing more, and is sent nothing more after
  its goodbye.

**Talking**

- Everyone who is connected in the room gets what's said, in the same order.
- The time of each member's last `say` is recorded, and the room's allowance is the size that's
  given above.

**Who sees what**

- The text of your board has just the ribbons that are on that board.
- `rooms`, `help`, `spin` and the refusals of anything but a move give no hand away.
- The server puts your key in its reply to your `join`, and in no other.

## How it's tested

    stet prove --thorough
    stet test --thorough --scripts

Each module's rules are tested beside it. The tests in src/scenes/ run the whole server on a
simulated network and clock, with a file for each subject.

src/model.tests is a plain model of the server. Crowds type at random, stall, drop out, resume and
play whole rounds, and after each step, every connection has to have been sent exactly what the
model says. Against the built server, test/play.stet plays 24 whole rounds at once, test/clock.stet
lets 2,000 rooms run out of time together, test/away.stet cuts off 5,200 players at once, and
test/flood.stet floods a slow reader with talk.

## What's checked at run time

The server isn't proved never to panic. Its own indexes and sums are proved safe, apart from
counters, and so is that the deck is large enough to deal. It checks as it runs that a seat's room,
member, key and outbox exist, that there's a round to report on or call time in, that a line of talk
fits in a full allowance, and that points don't overflow. If such a check fails, the command changes
nothing and its connection ends. If one fails as a connection closes, its seat stays taken, and the
player isn't shown as away. If one fails as a turn's or a kept seat's time runs out, that's logged
and it goes on without a clock, while the others keep theirs.

## What isn't checked

Nothing checks whether the time that a reply takes gives anything away, and there's one small known
leak. Each costume in another player's rearrangement slows a refusal by about 0.03 microseconds,
which a program on the server's own machine can measure.

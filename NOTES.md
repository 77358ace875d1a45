# Notes

## Open questions

- Should the pace of play have a limit? Without one, rule 8 has a gap. Four strangers who keep
  leaving, joining, dealing and playing can send over 4 KB a second to someone who types `draw` at
  every `Your turn.`, even one that's long past. With the usual network buffers, she falls about 100
  seconds behind and keeps her seat. With a 4 MB buffer on her own machine, she falls behind without
  the server's knowing, and they can unseat her in about 36 minutes. The server can't tell her from
  a fast player, so a limit would slow fast games too, and the ticket gives none.

## Rules that must always hold

1. My costume counts as a color only if its widths are in exactly that color's proportions. Close
   is never enough, and exact is always enough.
2. A turn is accepted only if every costume is a requested color and every ribbon that was on the
   table is still there. A turn that does that, and adds a ribbon from my hand, is never refused.
3. If I abandon a rearrangement, or the round ends during one, the table and my hand are exactly as
   they were.
4. No ribbon ever appears from nowhere or vanishes, so nobody plays one that they don't hold.
5. Nobody else can move on my turn, or see my hand.
6. Only the player who runs out first scores, and only once for the round.
7. A round ends as blocked only when the pile is empty and everyone who is still in it has passed,
   with no play and no player's leaving since.
8. Nothing that people without my key type in my room can cost me my seat, if I read at least 4 KB a
   second, take my turns when I'm told of them, and turns last 60 seconds or more. Letting my own
   time run out three times running does, whoever dealt the round.
9. Nothing that anyone types makes my turn's clock longer or shorter, and one turn's clock never
   ends another turn.
10. When my time is up, the table and my hand go back exactly to how the turn began before I draw or
    leave, and nobody else learns what I drew or was trying.
11. A turn ends only once.
12. Only my key gets my seat. Nobody else is ever sent it, except in talk that rule 18 lets by, and
    my seat answers to one connection at most.
13. Losing my connection and coming back changes nothing in the game: I find just what I would have
    found by sitting silent.
14. Once my seat is being kept, only its time running out or three missed turns can cost me it.
    Once the server has accepted my connection, nobody without my key can stop me from resuming it.
15. What's said is heard only in the speaker's room, under the speaker's own name, and everyone
    there hears it in the same order.
16. Talking changes nothing in the game.
17. Once I've been welcomed, my connection is never closed to make room for another, nor for silence
    while I watch a round.
18. Nobody is ever sent talk whose TEXT has its speaker's key or `says:` in it, in any mix of
    capitals.

## Other rules

- Running out scores the widths in the other hands. Points add up over a room's rounds, and no
  target ends a match.
- Nobody scores for a blocked round, or for being the last player left.
- A turn must add a ribbon, and a costume has no least size.
- `leave` and `quit` give up the seat and its points at once. If the connection ends in any other
  way, even because the server closed it, the player is away, and still a member in every way.
- After 120 seconds away (`--hold-seconds`), it's as if they had typed `leave`. That's never early,
  and at most a second late. The time starts afresh whenever the server notices a lost connection.
- While 5,000 players are away, a lost connection gives up its seat at once.
- A key is new at each join, and good until that seat is given up, however often it's used.
- `resume` also takes a seat from a connection that's still open. That one is sent the news that it
  was already owed and a goodbye, and any line of its own that wasn't yet answered is ignored.
- A wrong room, name or key always gets the same refusal. A `resume` without exactly three words
  after it isn't a command, as with `join`.
- A seat can be resumed once a second. Refused tries don't count, and nor do joins.
- A resume that races the loss of the seat either keeps it or is refused.
- A full server keeps no places for those who are away.
- Rooms are open to anyone.
- `say TEXT` sends one line, `NAME says: TEXT`, to everyone who is connected in the room, the
  speaker too. Any member may talk at any time. Nothing is replayed to someone who was away.
- TEXT is the rest of the line, without the spaces, tabs, carriage returns and form feeds at either
  end, and has to be 1 to 200 characters from the space to `~`. A line over 1,024 bytes closes the
  connection, whatever its command.
- A `say` is checked in this order: plain characters, being in a room, the speaker's key, `says:`,
  and the allowance. One that's refused doesn't count, and nobody else is told of it.
- A `say` within a second of that seat's last one draws on the room's allowance, by the size of the
  line that's heard, and is refused if too little is left. That's 4,096 bytes at once, and then 256
  a second.
- The time that a reply takes may show how many costumes another player's rearrangement has.
- A turn's clock starts at the deal, or when the turn passes to that player for any reason. Nothing
  else restarts or pauses it, and none runs between rounds.
- With 30 seconds to go, that player alone is warned, once, unless turns last 30 seconds or less.
- Time is up never early, and at most a second late, even with thousands of rooms in play. The room
  is told, and the rest is as if the player had typed `draw`, so with an empty pile it's their pass.
- The third time running, it's as if they had typed `leave`. The count carries over from round to
  round. Their own `draw` or accepted `done` clears it, and a newcomer starts at nothing.
- A move that races the clock either counts, and then time isn't up for that turn, or is answered
  like any other line that comes after it.
- Each round's festival is picked at random from the six in src/festival.stet.
- Whoever joined first starts a room's first round. Each later one is started by the next member in
  order of joining, whoever has come or gone since.
- Someone who joins during a round watches it, takes one of the five seats, and plays in the next.
- A round that has ended stays on show until the next deal. Whoever joined after its deal sees it as
  a watcher, even under the name of one of its players.
- A player who leaves a round puts their hand under the pile, and any rearrangement of theirs is
  abandoned. If only one player is left, the round ends.
- A room, with its points, lasts until its last member leaves, even if all of them are away.
- `rooms` lists at most 20, by name. They're the ones that have had space for longest.
- A room takes 20 joins at once, and then one a second. A join that's refused doesn't count.
- Others see a turn only once it's accepted. A refused `done` keeps the rearrangement to work on.
- Like ribbons are interchangeable, so loose ones are used before those in the hand, and a ribbon
  that's pulled off returns to the hand unless the table would be short of it.
- Costumes keep their numbers through a turn. `dress` reuses the number of one that's pulled apart.
- Commands and names ignore case. A player's or a room's name is 1 to 16 ASCII letters or digits.
- A refusal is one line that begins with `No:`, and the connection stays open.
- A connection is closed after an hour of silence (but see rule 17), a line over 1,024 bytes, or
  falling 64 KB behind or a minute without reading what it's sent.

# Notes

## Rules that must always hold

1. My costume counts as a color only if its widths are in exactly that color's proportions. Close
   is never enough, and exact is always enough.
2. A turn is accepted only if every costume is a requested color and every ribbon that was on the
   table is still there. A turn that does that, and adds a ribbon from my hand, is never refused.
3. If I abandon a rearrangement, or my time is up or the round ends during one, the table and my
   hand go back exactly to how the turn began, before I draw or leave.
4. No ribbon ever appears from nowhere or vanishes, so nobody plays one that they don't hold.
5. Nobody else can move on my turn, or see my hand. When my time is up, nobody else learns what I
   drew or was trying.
6. Only the player who runs out first scores, and only once for the round.
7. A round ends as blocked only when the pile is empty and everyone who is still in it has passed,
   with no play and no player's leaving since.
8. Nothing that people without my key type in my room can cost me my seat, if I read at least 4 KB a
   second, take my turns when I'm told of them, and turns last 60 seconds or more. Letting my own
   time run out three times running does, whoever dealt the round. README.md describes the one known
   gap in this rule.
9. A turn ends only once. Nothing that anyone types makes its clock longer or shorter, and its clock
   never ends another turn.
10. Only my key gets my seat, and my seat answers to one connection at most. Nobody else is ever
    sent my key except in talk, and nobody is sent talk whose text has its speaker's own key in it,
    in any mix of capitals.
11. Losing my connection and coming back changes nothing in the game: I find just what I would have
    found by sitting silent. Once my seat is being kept, only its time running out or three missed
    turns can cost me it.
12. Once the server has accepted my connection, nobody without my key can stop me from resuming my
    seat. That connection is never closed to make room for another, nor for silence while I watch a
    round.
13. What's said is heard only in the speaker's room, and everyone there hears it in the same order.
    It's under the speaker's own name, and its text never has `says:` in it, in any mix of capitals.
14. Talking changes nothing in the game.

## Other rules

These are the ones that neither SPEC.md nor README.md gives.

**Lines and connections**

- Commands and names ignore case. A player's or a room's name is 1 to 16 ASCII letters or digits.
- A refusal is one line that begins with `No:`, and the connection stays open.
- A connection is closed after a line over 1,024 bytes, whatever its command, or after falling 64 KB
  behind or going a minute without reading what it's sent.

**Rooms**

- `rooms` lists at most 20, by name. They're the ones that have had space for longest.
- A room takes 20 joins at once, and then one a second. A join that's refused doesn't count.
- Someone who joins during a round watches it, takes one of the five seats, and plays in the next.
- A room, with its points, lasts until its last member leaves.

**Rounds**

- Each round's festival is picked at random from the six in src/festival.stet.
- Whoever joined first starts a room's first round. Each later one is started by the next member in
  order of joining, whoever has come or gone since.
- A round ends if only one player is left. Nobody scores for that, or for a blocked round.
- Points add up over a room's rounds, and no target ends a match.
- A round that has ended stays on show until the next deal.

**Turns**

- A costume has no least size.
- Others see a turn only once it's accepted. A refused `done` keeps the rearrangement to work on.
- Like ribbons are interchangeable, so loose ones are used before those in the hand, and a ribbon
  that's pulled off returns to the hand unless the table would be short of it.
- Costumes keep their numbers through a turn. `dress` reuses the number of one that's pulled apart.
- A move that races the clock either counts, and then time isn't up for that turn, or is answered
  like any other line that comes after it.

**Coming back**

- A key is new at each join, and can be used any number of times.
- A wrong room, name or key always gets the same refusal. A `resume` without exactly three words
  after it isn't a command, as with `join`.
- Neither a join nor a refused try counts toward a seat's one resume a second.
- A connection whose seat is resumed elsewhere is sent the news that it was already owed and a
  goodbye. Any line of its own that wasn't yet answered is ignored.

**Talking**

- The text of a `say` is the rest of the line, without the spaces, tabs, carriage returns and form
  feeds at either end.
- A `say` is checked in this order: plain characters, being in a room, the speaker's key, `says:`,
  and the allowance. One that's refused doesn't count, and nobody else is told of it.
- A `say` draws on the allowance if it's within a second of that seat's last one, even across a
  resume. It costs the size of the line that's heard.

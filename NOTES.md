# Notes

## Open questions

SPEC.md is a brief, so these were decided here. The owner may want them otherwise.

- **What does running out score?** The total width of the ribbons left in the other hands. Points
  add up over a room's rounds, and there's no target that ends a match.
- **What if nobody can run out?** Once the pile is empty and every player has passed in a row, the
  round ends and nobody scores, since the spec scores only a player who runs out.
- **Must a turn add a ribbon?** Yes. The spec has players rearrange "while adding ribbons", so a
  player who adds none draws instead, and the table stays as it was.
- **Has a costume a least size?** No. Every requested color is a mix, so it takes two ribbons.
- **Can a player come back after a lost connection?** No. There are no accounts, and nothing is
  saved, so a lost connection gives up the seat and its points.
- **Should a turn have a clock?** It has none, so a player who sends blank lines can hold their turn
  for ever, and an opponent who waits silently for an hour is the one who is dropped. The
  alternative is to draw for a player who takes too long.
- **Should the last player left score?** They don't, so in a game of two, the loser can deny a win
  by leaving, at the cost of their own points. The alternative is to score the leaver's hand.
- **Should a room be private?** None is, so a stranger can take its spare seats or deal its next
  round, and can't be removed. The alternative is a password, or a host who can remove people.
- **Does it matter that timing shows how busy a rearrangement is?** Each costume in another player's
  draft slows a refusal by about 0.03 microseconds, which a program on the server's own machine can
  measure. The alternative is to send replies on a fixed tick.

## Rules that must always hold

1. My costume counts as a color only if its widths are in exactly that color's proportions. Close
   is never enough, and exact is always enough.
2. A turn is accepted only if every costume is a requested color and every ribbon that was on the
   table is still there. A turn that does that, and adds a ribbon from my hand, is never refused.
3. If I abandon a rearrangement, or the round ends during one, the table and my hand are exactly as
   they were.
4. No ribbon ever appears from nowhere or vanishes, so nobody plays one that they don't hold.
5. Nobody else can move on my turn, or see my hand.
6. Only the player who runs out first scores, and only once for the round.
7. A round ends as blocked only when the pile is empty and everyone who is still in it has passed,
   with no play and no player's leaving since.
8. Nothing that other people type in my room can cost me my seat, as long as I keep reading.

## Other rules

- Each round's festival is picked at random from the six in src/festival.stet.
- Whoever joined first starts a room's first round. Each later one is started by the next member in
  order of joining, whoever has come or gone since.
- Someone who joins during a round watches it, takes one of the five seats, and plays in the next.
- A round that has ended stays on show until the next deal. Whoever joined after its deal sees it as
  a watcher, even under the name of one of its players.
- A player who leaves a round puts their hand under the pile, and any rearrangement of theirs is
  abandoned. If only one player is left, the round ends and nobody scores.
- A room, with its points, lasts until its last member leaves.
- `rooms` lists at most 20, by name. They're the ones that have had space for longest.
- A room takes 20 joins at once, and then one a second. A join that's refused doesn't count.
- Others see a turn only once it's accepted. A refused `done` keeps the rearrangement to work on.
- Like ribbons are interchangeable, so loose ones are used before those in the hand, and a ribbon
  that's pulled off returns to the hand unless the table would be short of it.
- Costumes keep their numbers through a turn. `dress` reuses the number of one that's pulled apart.
- Commands and names ignore case. A player's or a room's name is 1 to 16 ASCII letters or digits.
- A refusal is one line that begins with `No:`, and the connection stays open.
- Turns have no clock. A connection is closed after an hour of silence (a blank line resets that), a
  line over 1,024 bytes, or falling 64 KB behind or a minute without reading what it's sent.

import ./ribbon { ribbons }

// Reads costumes such as "r1 y1, y1 b2".
fn costumes(text: Str) -> List<Costume> { text.split(',').map(part => ribbons(part)) }

// The lantern festival requests orange (1 red : 1 yellow), teal (1 yellow : 2 blue) and magenta
// (2 red : 1 blue). It's ann's turn.
fn sample(hand: Str, pile: Str = "b4 r4") -> Round {
  Round {
    festival: :lantern,
    players: [
      Player { name: "ann", hand: ribbons(hand) },
      Player { name: "bob", hand: ribbons("y4 b3") },
    ],
    pile: ribbons(pile),
    costumes: costumes("r2 y2, y1 b2"),
    draft: costumes("r2 y2, y1 b2"),
  }
}

test "each player is dealt twelve ribbons" {
  names: List<Text> = ["a", "b", "c", "d", "e"]
  round = deal(:harvest, names[..each(2..=5)], ribbon.deck())
  expect round.players.all(player => player.hand.size == 12)
  expect round.pile.size == 96 - 12 * round.players.size
  expect round.current().name == "a"
}

test "a turn may rebuild every costume" {
  var round = sample("b1 b4 r1 r3")
  round.play("ann", costumes("r2 b1, y2 y1 b2 b4"))
  expect round.costumes == costumes("r2 b1, y2 y1 b2 b4")
  expect round.players[0].hand == ribbons("r1 r3")
  expect round.current().name == "bob"
}

test "an unfair turn is refused, and changes nothing" {
  var round = sample("r1 y1 b1")
  expect round.play("bob", costumes("r2 y2, y1 b2, r1 y1")) fails :not_your_turn
  expect round.play("ann", costumes("r2 b1, y1 b2")) fails :left_off_table(_)
  expect round.play("ann", costumes("r2 y2, y1 b2, r3 y3")) fails :not_held(_)
  expect round.play("ann", costumes("r2 y2, y1 b2, r1 y1, r1 y1")) fails :not_held(_)
  expect round.play("ann", costumes("r2 y2, y1 b2 b1")) fails :not_requested([_, _, _])
  expect round.play("ann", costumes("r2 y2, y1 b2, y1 b1")) fails :not_requested([_, _])
  expect round.play("ann", costumes("y1 b2, r2 y2")) fails :nothing_added
  expect round == sample("r1 y1 b1")
}

test "two narrow ribbons can't stand in for a wide one that was on the table" {
  var round = sample("r1 r1")
  expect round.play("ann", costumes("r1 r1 y2, y1 b2")) fails :left_off_table(_)
}

test "ribbons that are pulled off stay loose until they're used again" {
  var round = sample("b1 b4 r1")
  round.pull_apart("ann", 0)
  expect round.loose() == ribbons("r2 y2")
  expect round.finish("ann") fails :left_off_table(_)

  round.add("ann", 1, ribbons("y2 b4"))
  round.dress("ann", ribbons("r2 b1"))
  expect round.loose().is_empty()
  expect round.hand_left() == ribbons("r1")

  round.finish("ann")
  expect round.costumes == costumes("r2 b1, y1 b2 y2 b4")
  expect round.players[0].hand == ribbons("r1")
}

test "a costume that was pulled apart is gone once the turn is accepted" {
  var round = sample("b1 r4 r2 y3 y1")
  round.dress("ann", ribbons("r4 y3 y1"))
  round.pull_apart("ann", 0)
  round.add("ann", 2, ribbons("r2 y2"))
  round.finish("ann")
  expect round.costumes == costumes("y1 b2, r4 y3 y1 r2 y2")
}

test "a player's own ribbon goes back to their hand, but one from the table doesn't" {
  var round = sample("b1 r2")
  round.add("ann", 0, ribbons("b1 r2"))
  round.pull("ann", 0, ribbons("b1 r2 r2"))
  expect round.hand_left() == ribbons("b1 r2")
  expect round.loose() == ribbons("r2")
}

test "a step that can't be taken in full isn't taken at all" {
  var round = sample("b1 r1")
  expect round.dress("ann", ribbons("r1 r2")) fails :not_held(_)
  expect round.add("ann", 0, ribbons("b1 b1")) fails :not_held(_)
  expect round.add("ann", each(-1, 2), ribbons("b1")) fails :no_such_costume
  expect round.pull("ann", 0, ribbons("r2 b2")) fails :not_in_costume(_)
  expect round.pull_apart("ann", 2) fails :no_such_costume
  expect round.pull_apart("bob", 0) fails :not_your_turn
  expect round == sample("b1 r1")
}

type Few = Int where 0 <= it <= 3
type Step = dress(Few) | add(Few, Few) | pull(Few, Few) | pull_apart(Few)

// Ribbons are chosen by position, so that most steps are allowed.
fn Round.try_step(edit self, step: Step) {
  free = @loose() + @hand_left()
  match step {
    :dress(count) => @dress("ann", free.first_items(count))
    :add(index, count) => @add("ann", index, free.last_items(count))
    :pull(index, count) =>
      @pull("ann", index, copy (@draft.get(index) else return).first_items(count))
    :pull_apart(index) => @pull_apart("ann", index)
  }
}

test "abandoning any rearrangement restores everything" (steps: List<Step>) {
  var round = sample("r2 b1 y2 r2 b4")
  for step in steps {
    round.try_step(step) catch :no_such_costume {}
    in_sight = round.draft.flat_map(costume => costume) + round.loose() + round.hand_left()
    expect ribbon.codes(in_sight) == "r2 r2 r2 y1 y2 y2 b1 b2 b4"
  }

  round.abandon("ann")
  expect round == sample("r2 b1 y2 r2 b4")
  expect round.hand_left() == ribbons("r2 b1 y2 r2 b4")
}

test "drawing abandons the rearrangement, and ends the turn" {
  var round = sample("b1")
  round.add("ann", 0, ribbons("b1"))
  expect round.draw("bob") fails :not_your_turn
  expect round.draw("ann") == ribbon.parse("r4")
  expect round.players[0].hand == ribbons("b1 r4")
  expect round.draft == costumes("r2 y2, y1 b2")
  expect round.current().name == "bob"
}

test "running out scores the widths in the other hands, once the turn is accepted" {
  var round = sample("r1 y1")
  round.dress("ann", ribbons("r1 y1"))
  expect round.ending() is none
  round.finish("ann")
  expect round.ending() == :ran_out("ann", 7)
}

test "a round is blocked only when everyone passes in a row" {
  var round = sample("r1 y1 b1", pile: "b4")
  expect round.draw("ann") is not none
  expect round.draw("bob") is none
  round.dress("ann", ribbons("r1 y1"))
  round.finish("ann")
  expect round.draw("bob") is none
  expect round.ending() is none
  expect round.draw("ann") is none
  expect round.ending() == :blocked
}

test "after a player leaves, everyone who is left has to pass again" {
  names: List<Text> = ["a", "b", "c"]
  var round = deal(:harvest, names, ribbon.deck()[..36])
  for name in names[..each(1, 2)] { expect round.draw(name) is none }

  round.leave(each("a", "b", "c"))
  for _ in 0..12 {
    expect round.ending() is none
    expect round.draw(round.current().name) is not none
  }

  for _ in 0..2 {
    expect round.ending() is none
    expect round.draw(round.current().name) is none
  }

  expect round.ending() == :blocked
}

test "a watcher's leaving doesn't undo a pass" {
  var round = sample("b1", pile: "")
  expect round.draw("ann") is none
  round.leave("cy")
  expect round.draw("bob") is none
  expect round.ending() == :blocked
}

test "when a player leaves, the turn stays where it was or goes to the next player" {
  names: List<Text> = ["a", "b", "c"]
  turn = each(0..3)
  leaver = each(0..3)
  var round = deal(:harvest, names, ribbon.deck())
  for name in names[..turn] { _ = round.draw(name) }
  round.dress(names[turn], copy round.current().hand[..1])
  hand = round.players[leaver].hand

  round.leave(names[leaver])
  expect round.current().name == names[if leaver == turn { (turn + 1) % 3 } else { turn }]
  expect round.draft.size == if leaver == turn { 0 } else { 1 }
  expect round.pile[..hand.size] == hand
  expect round.ending() is none

  round.leave(round.players[0].name)
  expect round.ending() == :deserted
}

test "the whole deck can be on the table, and be rebuilt in one turn" {
  brown = ribbons("r1 y1 b1")
  rest = ribbon.except(ribbon.deck(), brown)
  players: List<Player> = [Player { name: "ann", hand: brown }, Player { name: "bob", hand: [] }]
  var round = Round { festival: :woodland, players, pile: [], costumes: [rest], draft: [rest] }
  round.pull_apart("ann", 0)
  for width in 1..=4 {
    for _ in 0..8 { round.dress("ann", ribbons("r{width} y{width} b{width}")) }
  }

  round.finish("ann")
  expect round.costumes.size == 32 and round.players[0].hand.is_empty()
}

test "the README's example sheds both ribbons" {
  orange = costumes("r2 y2")
  var round = Round { ..sample("b1 b4"), costumes: orange, draft: orange }
  _ = round.move("ann", :pull_apart(0))
  for costume in costumes("r2 b1, y2 b4") { _ = round.move("ann", :dress(costume)) }
  expect round.move("ann", :finish) == :played(ribbons("b1 b4"))
}

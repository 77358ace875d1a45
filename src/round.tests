import ./ribbon { ribbons }

// Reads costumes such as "r1 y1, y1 b2".
fn costumes(text: Str) -> List<Costume> { text.split(',').map(part => ribbons(part)) }

// The lantern festival requests orange (1 red : 1 yellow), teal (1 yellow : 2 blue) and magenta
// (2 red : 1 blue). It's ann's turn.
fn sample(hand: Str, pile: Str = "b4 r4") -> Round {
  Round {
    festival: :lantern,
    players: [
      Player { name: "ann", hand: ribbons(hand) },
      Player { name: "bob", hand: ribbons("y4 b3") },
    ],
    pile: ribbons(pile),
    costumes: costumes("r2 y2, y1 b2"),
  }
}

test "each player is dealt twelve ribbons" {
  names: List<Text> = ["a", "b", "c", "d", "e"]
  round = deal(:harvest, names[..each(2..=5)], ribbon.deck())
  expect round.players.all(player => player.hand.size == 12)
  expect round.pile.size == 96 - 12 * round.players.size
  expect round.current().name == "a"
}

test "a turn may rebuild every costume" {
  var round = sample("b1 b4 r1 r3")
  round.play("ann", costumes("r2 b1, y2 y1 b2 b4"))
  expect round.costumes == costumes("r2 b1, y2 y1 b2 b4")
  expect round.players[0].hand == ribbons("r1 r3")
  expect round.current().name == "bob"
}

test "an unfair turn is refused, and changes nothing" {
  var round = sample("r1 y1 b1")
  expect round.play("bob", costumes("r2 y2, y1 b2, r1 y1")) fails :not_your_turn
  expect round.play("ann", costumes("r2 b1, y1 b2")) fails :left_off_table(_)
  expect round.play("ann", costumes("r2 y2, y1 b2, r3 y3")) fails :not_held(_)
  expect round.play("ann", costumes("r2 y2, y1 b2, r1 y1, r1 y1")) fails :not_held(_)
  expect round.play("ann", costumes("r2 y2, y1 b2 b1")) fails :not_requested(1)
  expect round.play("ann", costumes("r2 y2, y1 b2, y1 b1")) fails :not_requested(2)
  expect round.play("ann", costumes("y1 b2, r2 y2")) fails :nothing_added
  expect round == sample("r1 y1 b1")
}

test "two narrow ribbons can't stand in for a wide one that was on the table" {
  var round = sample("r1 r1")
  expect round.play("ann", costumes("r1 r1 y2, y1 b2")) fails :left_off_table(_)
}

import ./ribbon { Ribbon, ribbons }
import ./room { noon }

// Ann is dealt r1 r2 r3 r4 and eight y1. The rest of the deck is all `other`.
fn sample(other: Str) -> Room {
  var room = Room()
  room.join(1, "ann")
  room.join(2, "bob")
  room.start(:lantern, ribbons("{other} ".repeat(20) + "r4 r3 r2 r1 " + "y1 ".repeat(8)), noon)
  room.join(3, "cy")
  room
}

test "the board shows a player their own rearrangement" {
  var room = sample("b2")
  for costume in ["r2 y1 y1", "r3", "r4 y1 y1"] {
    _ = room.move("ann", :dress(ribbons(costume)), noon)
  }

  _ = room.move("ann", :pull_apart(1), noon)
  expect board(room, "ann") == """

    == The lantern festival requests ==
      orange     1 red : 1 yellow
      teal       1 yellow : 2 blue
      magenta    2 red : 1 blue
    Table:
       1. r2 y1 y1 = 2 red : 2 yellow = orange
       2. (pulled apart)
       3. r4 y1 y1 = 4 red : 2 yellow = vermilion  <- not requested
    Hand: r1 r3 y1 y1 y1 y1
    Ribbons left: ann 12, bob 12, the pile 8
    Points: ann 0, bob 0, cy 0
    Your turn.
    """
}

test "the board lists who is away, in the order of the points" {
  var room = sample("b2")
  for name in ["cy", "ann"] { _ = room.hand_over(name, none) }
  expect board(room, "bob")
    .ends_with("\nPoints: ann 0, bob 0, cy 0\nAway: ann, cy\nIt's ann's turn.")
}

test "every ribbon that's pulled off the table is shown as loose, until it's put back" {
  var room = sample("b2")
  for costume in ["r2 y1 y1", "r1 y1"] { _ = room.move("ann", :dress(ribbons(costume)), noon) }
  _ = room.move("ann", :finish, noon)

  _ = room.move("bob", :pull_apart(0), noon)
  _ = room.move("bob", :pull(1, ribbons("r1")), noon)
  expect workspace(room, "bob") == """
    Table:
       1. (pulled apart)
       2. y1 = 1 yellow = no named color  <- not requested
    Loose: r1 r2 y1 y1  <- must go back
    Hand: b2 b2 b2 b2 b2 b2 b2 b2 b2 b2 b2 b2
    """
  expect board(room, "bob").contains("\n{workspace(room, "bob")}\n")
  expect not board(room, each("ann", "cy")).contains("Loose")

  _ = room.move("bob", :add(1, ribbons("r1 r2 y1")), noon)
  expect workspace(room, "bob").contains("\nLoose: y1  <- must go back\n")
  _ = room.move("bob", :add(1, ribbons("y1")), noon)
  expect not workspace(room, "bob").contains("Loose")
}

// The ribbons on the line that begins with `label`, in a fixed order.
fn read_line(text: Str, label: Str) -> List<Ribbon> {
  line = text.lines().filter_map(each => each.trim().strip_prefix(label)).first() else return []
  in_order(line.words().filter_map(word => ribbon.parse(word)))
}

fn in_order(cards: [Ribbon]) -> List<Ribbon> {
  cards.sorted_by(card => (Int(card.width), Int(card.color)))
}

test "the text has just the ribbons that are in sight, each on the right line" (
  costumes: List<Costume>,
  loose: List<Ribbon>,
  hand: List<Ribbon>,
) {
  text = table_and_hand(Sight {
    festival: :lantern,
    costumes,
    loose,
    hand,
    hand_sizes: [],
    pile_size: 0,
  })

  for index, costume in costumes { expect read_line(text, "{index + 1}. ") == in_order(costume) }
  expect read_line(text, "Loose: ") == in_order(loose)
  expect read_line(text, "Hand: ") == in_order(hand)
  expect text.words().filter_map(word => ribbon.parse(word)).size
    == costumes.sum(costume => costume.size) + loose.size + hand.size
}

test "a board doesn't depend on other hands, the pile or another player's draft" {
  var drafted = sample("b2")
  _ = drafted.move("ann", :dress(ribbons("r1 y1")), noon)
  expect board(drafted, "bob") == board(sample("b2"), "bob")

  name = each("ann", "cy")
  expect board(sample("b2"), name) == board(sample("y3"), name)
}

test "however a round ended, a newcomer under a player's name sees what a watcher does" {
  var room = Room()
  for client, name in ["ann", "bob"] { room.join(client, name) }
  room.start(:lantern, ribbons("b2 ".repeat(12) + "r1 y1 ".repeat(6)), noon)
  room.join(2, "cy")
  if each(true, false) {
    _ = room.move("ann", :dress(ribbons("r1 y1 ".repeat(6))), noon)
    _ = room.move("ann", :finish, noon)
  } else {
    for name in ["ann", "bob"] { _ = room.move(name, :draw, noon) }
  }

  ended = board(room, "cy").lines().last()
  name = each("ann", "bob")
  room.leave(name, noon)
  room.join(3, name)
  expect board(room, name) == board(room, "cy")
  expect board(room, name).lines().last() == ended
}

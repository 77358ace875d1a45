import ./ribbon { ribbons }

// Ann is dealt r1 r2 r3 r4 and eight y1. The rest of the deck is all `other`.
fn sample(other: Str) -> Room {
  var room = Room()
  room.join(1, "ann")
  room.join(2, "bob")
  room.start(:lantern, ribbons("{other} ".repeat(20) + "r4 r3 r2 r1 " + "y1 ".repeat(8)))
  room.join(3, "cy")
  room
}

test "the board shows a player their own rearrangement" {
  var room = sample("b2")
  for costume in ["r2 y1 y1", "r3", "r4 y1 y1"] { _ = room.move("ann", :dress(ribbons(costume))) }
  _ = room.move("ann", :pull_apart(1))
  expect board(room, "ann") == """

    == The lantern festival requests ==
      orange     1 red : 1 yellow
      teal       1 yellow : 2 blue
      magenta    2 red : 1 blue
    Table:
       1. r2 y1 y1 = 2 red : 2 yellow = orange
       2. (pulled apart)
       3. r4 y1 y1 = 4 red : 2 yellow = vermilion  <- not requested
    Hand: r1 r3 y1 y1 y1 y1
    Ribbons left: ann 12, bob 12, the pile 8
    Points: ann 0, bob 0, cy 0
    Your turn.
    """
}

test "a board doesn't depend on other hands, the pile or another player's draft" {
  var drafted = sample("b2")
  _ = drafted.move("ann", :dress(ribbons("r1 y1")))
  expect board(drafted, "bob") == board(sample("b2"), "bob")

  name = each("ann", "cy")
  expect board(sample("b2"), name) == board(sample("y3"), name)
}

test "however a round ended, a newcomer under a player's name sees what a watcher does" {
  var room = Room()
  for client, name in ["ann", "bob"] { room.join(client, name) }
  room.start(:lantern, ribbons("b2 ".repeat(12) + "r1 y1 ".repeat(6)))
  room.join(2, "cy")
  if each(true, false) {
    _ = room.move("ann", :dress(ribbons("r1 y1 ".repeat(6))))
    _ = room.move("ann", :finish)
  } else {
    for name in ["ann", "bob"] { _ = room.move(name, :draw) }
  }

  ended = board(room, "cy").lines().last()
  name = each("ann", "bob")
  room.leave(name)
  room.join(3, name)
  expect board(room, name) == board(room, "cy")
  expect board(room, name).lines().last() == ended
}

import ./ribbon { ribbons }

pub const noon: MonotonicTime = MonotonicTime.distant_past() + 12h

fn room_of(names: [Str]) -> Room {
  var room = Room()
  for client, name in names { room.join(client, name) }
  room
}

// The first player's hand is one orange costume, and every other ribbon is 2 wide.
fn stacked_deck() -> List<Ribbon> { ribbons("b2 ".repeat(60) + "r1 y1 ".repeat(6)) }

fn Room.run_out(edit self, name: Str) {
  _ = @move(name, :dress(ribbons("r1 y1 ".repeat(6))), noon)
  _ = @move(name, :finish, noon)
}

fn Room.points(self) -> List<Int> { @members.map(member => member.points) }

test "a round needs two players, and can't be dealt over another" {
  var room = room_of(["ann"])
  expect room.start(:lantern, stacked_deck(), noon) fails :too_few_players
  room.join(1, "bob")
  expect room.move("ann", :draw, noon) fails Refusal.not_playing
  room.start(:lantern, stacked_deck(), noon)
  expect room.start(:lantern, stacked_deck(), noon) fails :already_playing
}

test "whoever runs out scores once, and points add up as the first turn goes round" {
  var room = room_of(["ann", "bob", "cy"])
  room.start(:lantern, stacked_deck(), noon)
  room.run_out("ann")
  expect room.points() == [48, 0, 0]
  expect room.move(each("ann", "bob"), :draw, noon) fails Refusal.not_playing

  for name in ["bob", "cy", "ann"] {
    room.start(:lantern, stacked_deck(), noon)
    room.run_out(name)
  }

  expect room.points() == [96, 48, 48]
}

test "a latecomer only watches, even under the name of a player who left" {
  var room = room_of(["ann", "bob", "cy"])
  room.start(:lantern, stacked_deck(), noon)
  room.leave("bob", noon)
  room.join(3, "bob")
  _ = room.move("ann", :draw, noon)
  expect room.move("bob", :draw, noon) fails round.Refusal.not_your_turn
  room.leave("bob", noon)
  expect room.is_playing()
}

test "nobody scores in a round that's deserted or blocked" {
  var room = room_of(["ann", "bob"])
  room.start(:lantern, stacked_deck()[..24], noon)
  expect room.move("ann", :draw, noon) == :passed
  expect room.move("bob", :draw, noon) == :passed
  expect not room.is_playing()

  room.start(:lantern, stacked_deck(), noon)
  room.leave("ann", noon)
  expect not room.is_playing()
  expect room.points() == [0]
}

// Deals a round with no pile, has everyone pass, and returns who went first.
fn Room.pass_round(edit self) -> Text {
  @start(:lantern, stacked_deck()[..12 * @members.size], noon)
  names = (@round else panic("no round")).players.map(player => player.name)
  for name in names { _ = @move(name, :draw, noon) }
  names[0]
}

test "nobody goes first twice running because someone joined" {
  var room = room_of(["ann", "bob"])
  for name in ["ann", "bob", "ann"] { expect room.pass_round() == name }
  room.join(2, "cy")
  for name in ["bob", "cy", "ann"] { expect room.pass_round() == name }
}

test "nobody misses going first because someone left" {
  var room = room_of(["ann", "bob", "cy"])
  expect room.pass_round() == "ann"
  room.leave("ann", noon)
  expect room.pass_round() == "bob"
}

type Position = Int where 0 <= it < 5
type Change = arrive | depart(Position) | play

test "whoever comes and goes, the first turn goes round in order of arrival" (
  changes: List<Change>,
) {
  var room = room_of(["p0", "p1"]), went_first = -1
  for step, change in changes {
    match change {
      :arrive => room.join(step + 2, "p{step + 2}") catch :full {}
      :depart(position) => room.leave(room.members.get(position)?.name else continue, noon)
      :play if room.members.size < 2 => {}
      :play => {
        arrivals = room.members.filter_map(member => member.client).sorted()
        went_first = arrivals.first_where(client => client > went_first) else arrivals[0]
        expect room.pass_round() == "p{went_first}"
      }
    }
  }
}

test "the clock starts at the deal, and again only when the turn passes" {
  var room = room_of(["ann", "bob", "cy", "dee"])
  expect room.turn_began is none
  room.start(:lantern, stacked_deck(), noon)

  _ = room.move("ann", :abandon, noon + 1s)
  expect room.move("ann", :finish, noon + 2s) fails round.Refusal.nothing_added
  expect room.move("bob", :draw, noon + 3s) fails round.Refusal.not_your_turn
  _ = room.move("ann", :dress(ribbons("r1 y1")), noon + 4s)
  room.join(4, "eve")
  for name in ["eve", "bob"] { room.leave(name, noon + 5s) }
  expect room.mover()?.name == "ann" and room.turn_began == noon

  _ = room.move("ann", each(:finish, :draw), noon + 6s)
  expect room.mover()?.name == "cy" and room.turn_began == noon + 6s
  room.leave("cy", noon + 7s)
  expect room.mover()?.name == "dee" and room.turn_began == noon + 7s
}

test "however a round ends, its clock stops" {
  var room = room_of(["ann", "bob"])
  _ = room.pass_round()
  expect room.turn_began is none

  room.start(:lantern, stacked_deck(), noon)
  room.run_out("bob")
  expect room.turn_began is none

  room.start(:lantern, stacked_deck(), noon)
  room.leave(each("ann", "bob"), noon)
  expect room.turn_began is none and room.mover() is none
}

test "missed turns add up from round to round, until the player ends a turn themselves" {
  var room = room_of(["ann", "bob"])
  room.start(:lantern, stacked_deck()[..24], noon)
  for _ in 0..2 { expect room.miss_turn(noon) == :passed }
  expect not room.is_playing()

  room.start(:lantern, stacked_deck(), noon)
  for _ in 0..2 { expect room.miss_turn(noon) is some(:drew(_)) }
  expect room.move("bob", :finish, noon) fails round.Refusal.nothing_added
  _ = room.move("bob", :dress(ribbons("r1 y1")), noon)
  expect room.miss_turn(noon) is none

  _ = room.move("bob", each(:finish, :draw), noon)
  expect room.members.map(member => Int(member.missed_turns)) == [2, 0]
}

test "a missed turn abandons even a rearrangement that would have won" {
  var room = room_of(["ann", "bob"])
  room.start(:lantern, stacked_deck(), noon)
  _ = room.move("ann", :dress(ribbons("r1 y1 ".repeat(6))), noon)
  _ = room.miss_turn(noon + 3m)

  latest = room.round else panic("no round")
  expect latest.costumes.is_empty() and latest.draft.is_empty()
  expect latest.players[0].hand == ribbons("r1 y1 ".repeat(6) + "b2")
  expect room.points() == [0, 0] and room.turn_began == noon + 3m
}

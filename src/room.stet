// A room: the people who play together, their round and their points.
import ./festival { Festival }
import ./ribbon { Ribbon }
import ./round { Move, Moved, Round, hand_size, max_players, min_players }

const missed_turns_allowed = 2  // in a row

pub type ClientId = Int

pub data Member {
  client: ClientId?,  // none while they're away
  name: Text,
  points: Int = 0,
  missed_turns: Size = 0,  // how many times running their time has been up

  // Whether they were here for the latest deal. A name can't tell, since a round that has ended
  // keeps its players, and a newcomer may take the name of one who has left since.
  is_dealt_in: Bool = false,
}

pub type Room {
  pub readonly members: List<Member> = [],
  pub readonly round: Round? = none,  // the latest one, which stays on show after it ends
  next_first: Size = 0,  // the position after the one that last went first
  pub readonly turn_began: MonotonicTime? = none,  // none between rounds
}
  claim @members.size <= max_players
  claim every i in 0..@members.size {
    every j in 0..i { @members[i].name != @members[j].name }
  }
  // Until a round ends, its players are just the members who were dealt in.
  claim if @round is some(latest) and latest.goes_on() {
    (every member in @members { member.is_dealt_in == latest.has_player(member.name) })
      and every player in latest.players {
        any member in @members { member.name == player.name }
      }
  }
  // Nobody can undo once a round has ended, so however it ends, nothing is left rearranged.
  claim if @round is some(latest) { latest.goes_on() or latest.draft == latest.costumes }
  // Every turn has a clock, and none runs between rounds.
  claim (@turn_began is not none) == (@round is some(latest) and latest.goes_on())

pub type Refusal = full | name_taken | too_few_players | already_playing | not_playing

pub fn Room.new() -> Room { Room {} }

pub fn Room.has_space(self) -> Bool { @members.size < max_players }

pub fn Room.is_playing(self) -> Bool {
  claim never panics
  claim result == (@round is some(latest) and latest.goes_on())

  @round is some(latest) and latest.ending() is none
}

pub fn Room.is_dealt_in(self, name: Str) -> Bool {
  @members.any(member => member.name == name and member.is_dealt_in)
}

// Returns the member whose turn it is, or none between rounds.
pub fn Room.mover(self) -> read Member? {
  claim (result is not none) == @is_playing()
  claim if result is some(member) { @members.has(member) and @has_turn(member.name) }

  if @is_playing() { @members[@movers_position()] } else { none }
}

fn Room.movers_position(self) -> Size {
  latest = @round else panic("a room that's playing has a round")
  @position_of(latest.current().name)
}

// Returns an index into `members`.
fn Room.position_of(self, name: Str) -> Size {
  @members.find_where(member => member.name == name) else panic("only a member has a position")
}

// Someone who joins during a round watches it, and is dealt into the next.
pub fn Room.join(edit self, client: ClientId, name: Str) fails Refusal {
  claim if succeeds {
    @members
      == old @members + [Member { client, name, points: 0, missed_turns: 0, is_dealt_in: false }]
  }

  claim if succeeds { not @is_dealt_in(name) } else { identical(self, old self) }
  claim succeeds
    == ((old @members).size < 5 and every member in old @members { member.name != name })
  claim @round == old @round and @turn_began == old @turn_began

  if not @has_space() { fail Refusal.full }
  if @members.any(member => member.name == name) { fail Refusal.name_taken }
  @members.push(Member { client, name })
}

pub fn Room.client_of(self, name: Str) -> ClientId? { @members[@position_of(name)].client }

// Gives a member's seat to another connection or to none, and returns the one that had it.
pub fn Room.hand_over(edit self, name: Str, client: ClientId?) -> ClientId? {
  // Nothing else changes: no hand, rearrangement, clock, points, missed turns or place in the
  // order.
  claim identical(self, Room { ..old self, members: @members })
  claim @members.size == (old @members).size
  claim every position, was in old @members {
    @members[position] == if was.name == name { Member { ..was, client } } else { was }
  }

  claim any was in old @members { was.name == name and was.client == result }

  replace(edit @members[@position_of(name)].client, client)
}

pub fn Room.leave(edit self, name: Str, now: MonotonicTime) {
  claim every member in @members { (old @members).has(member) and member.name != name }
  claim every member in old @members { member.name == name or @members.has(member) }
  claim if not (old self).is_playing() { @round == old @round }
  claim if old @round is some(before) {
    @round is some(latest) and every kind: Ribbon { latest.copies(kind) == before.copies(kind) }
  }

  // The clock restarts only if the turn passes on, which it does only if it was the leaver's.
  claim if @is_playing() {
    @turn_began == if (old self).has_turn(name) { now } else { old @turn_began }
  }

  // If it was, nothing that they were trying stays on the table or out of their hand.
  claim if (old self).has_turn(name) and old @round is some(before) and @round is some(latest) {
    latest.costumes == before.costumes
      and latest.draft == before.costumes
      and latest.pile == before.current().hand + before.pile
  }

  position = @position_of(name)
  if @is_playing() and edit @round is some(latest) {
    had_turn = latest.current().name == name
    latest.leave(name)
    if had_turn { @turn_began = now }
    if latest.ending() is not none { @turn_began = none }
  }

  _ = @members.remove(position)
  if position < @next_first { @next_first -= 1 }
}

// The members take turns to go first.
pub fn Room.start(edit self, festival: Festival, deck: [Ribbon], now: MonotonicTime) fails Refusal {
  require deck.size >= @members.size * hand_size
  claim if fails { identical(self, old self) }
  claim if succeeds {
    @members == (old @members).map(was => Member { ..was, is_dealt_in: true })
  }

  claim succeeds == (not (old self).is_playing() and (old @members).size >= 2)
  claim if succeeds { @turn_began == now }
  claim if succeeds {
    @round is some(latest)
      and latest.goes_on()
      and every kind: Ribbon { latest.copies(kind) == deck.count_of(kind) }
  }

  if @is_playing() { fail Refusal.already_playing }
  if @members.size < min_players { fail Refusal.too_few_players }

  names = @members.map(member => member.name)
  first = @next_first % names.size
  @round = round.deal(festival, names[first..] + names[..first], deck)
  @next_first = first + 1
  @turn_began = now
  for edit member in @members { member.is_dealt_in = true }
}

pub fn Room.move(edit self, name: Str, move: Move, now: MonotonicTime) -> Moved {
  // Nothing can be played once someone has run out, so nobody is second, or scores twice.
  claim if not (old self).is_playing() { fails }
  claim if fails { identical(self, old self) }
  claim succeeds == (old @round is some(before) and before.goes_on() and before.allows(name, move))
  claim if succeeds { (old self).is_dealt_in(name) }
  claim if old @round is some(before) {
    @round is some(latest) and every kind: Ribbon { latest.copies(kind) == before.copies(kind) }
  }

  claim @members.size == (old @members).size
  claim every position, was in old @members {
    ended_turn = succeeds and was.name == name and move is (:finish | :draw)
    missed_turns: Size = if ended_turn { 0 } else { was.missed_turns }
    @members[position] == Member { ..was, points: @members[position].points, missed_turns }
  }

  // The clock restarts just when the turn passes to someone else.
  claim if succeeds { @has_turn(name) == (move is not (:finish | :draw)) }
  claim if succeeds and @is_playing() {
    @turn_began == if @has_turn(name) { old @turn_began } else { now }
  }

  claim if succeeds {
    every position, was in old @members {
      @members[position].points == was.points + @winnings(was.name)
    }
  }

  // Nobody's points change by another player's move, and none are ever lost.
  claim every position, was in old @members {
    @members[position].points >= was.points
      and (was.name == name or @members[position].points == was.points)
  }

  if not @is_playing() { fail Refusal.not_playing }
  mover = @movers_position()
  edit latest = @round else panic("a room that's playing has a round")
  moved = latest.move(name, move)
  ending = latest.ending()
  if moved is not :redrafted {
    @turn_began = if ending is none { now } else { none }
    @members[mover].missed_turns = 0
  }

  if ending is some(:ran_out(winner, points)) {
    position = @position_of(winner)
    @members[position].points = @members[position].points.checked_add(points)
      else panic("nobody wins enough rounds to overflow their points")
  }

  moved
}

// Draws for the player whose time is up, or returns none if they have to leave instead.
pub fn Room.miss_turn(edit self, now: MonotonicTime) -> Moved? {
  // It's the third time running that costs a player their seat, and nobody else's count changes.
  claim (result is none)
    == any was in old @members { (old self).has_turn(was.name) and was.missed_turns >= 2 }
  claim if result is none { identical(self, old self) }
  claim @members.size == (old @members).size
  claim if result is not none {
    every position, was in old @members {
      @members[position] == Member { ..was, missed_turns: @members[position].missed_turns }
        and @members[position].missed_turns - was.missed_turns
          == if (old self).has_turn(was.name) { 1 } else { 0 }
    }
  }

  // Whatever they were trying, the table is as the turn began, and their hand only gains the draw.
  claim if result is some(moved) and old @round is some(before) and @round is some(latest) {
    hand = latest.players[before.turn].hand
    latest.costumes == before.costumes and latest.draft == before.costumes and match moved {
      :drew(drawn) =>
        hand == before.current().hand + [drawn] and before.pile == latest.pile + [drawn]
      :passed => hand == before.current().hand and before.pile.is_empty()
      :redrafted | :played(_) => false
    }
  }

  // They can't end that turn again, and the next player has a whole one.
  claim if result is not none {
    (every was in old @members { not ((old self).has_turn(was.name) and @has_turn(was.name)) })
      and (not @is_playing() or @turn_began == now)
  }

  if not @is_playing() { panic("no clock runs between rounds") }
  position = @movers_position()
  late = @members[position]
  if late.missed_turns >= missed_turns_allowed { return none }

  moved = @move(late.name, :draw, now) catch _ {
    panic("the player whose turn it is can always draw")
  }

  @members[position].missed_turns = late.missed_turns + 1
  moved
}

spec fn Room.has_turn(self, name: Str) -> Bool {
  @round is some(latest) and latest.goes_on() and latest.current().name == name
}

spec fn Room.winnings(self, name: Str) -> Int {
  if @round?.ending() is some(:ran_out(winner, points)) and winner == name { points } else { 0 }
}

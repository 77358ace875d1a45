// Keeping the seat of someone whose connection is lost, and giving it back to whoever has its key.
part of hall

const max_away = 5000

// Keeps the seat of a client whose connection has ended, unless too many are kept already.
fn Hall.hold(edit self, edit tx: Tx, client: ClientId, seat: Seat) {
  claim if (old @alarms).hold_count() < 5000
      and (old @venues).get(seat.room)?.room is some(before) {
    @venues.get(seat.room)?.room is some(here)
      and is_same_game(here, before)
      and identical(@occupants, old @occupants)
  }

  if @alarms.hold_count() >= max_away { return @leave(edit tx, seat) }
  @seats.remove(client)
  _ = @venues.at_to_edit(seat.room).room.hand_over(seat.name, none)
  @alarms.begin_hold(seat, Clock.monotonic())
  @report(edit tx, seat, :cut_off)
}

fn Hall.resume(edit self, edit tx: Tx, client: ClientId, claimed: Seat, key: Str) {
  // It takes that very seat's key, and the connection that had the seat no longer does.
  claim if succeeds {
    (old @occupants).get(claimed)?.lock is some(lock) and lock.fits(key)
  }

  claim if succeeds { @seats.get(client) == claimed }
  claim if succeeds and (old @venues).get(claimed.room)?.room is some(here) {
    every member in here.members {
      if member.name == claimed.name and member.client is some(previous) and previous != client {
        not @seats.has(previous)
      }
    }
  }

  // Whatever else has happened, the key is refused only if it has just been used.
  claim if not (old @seats).has(client)
      and (old @occupants).get(claimed)?.lock is some(lock)
      and lock.fits(key) {
    succeeds or fails :just_resumed
  }

  claim if (old @venues).get(claimed.room)?.room is some(before) {
    @venues.get(claimed.room)?.room is some(here) and is_same_game(here, before)
  }

  if @seats.has(client) { fail Refusal.already_in_a_room }
  edit occupant = @occupants.get_to_edit(claimed) else fail seat.Refusal.no_match
  occupant.lock.open(key, Clock.monotonic())

  if @venues.at_to_edit(claimed.room).room.hand_over(claimed.name, client) is some(previous) {
    @seats.remove(previous)
    @outboxes.dismiss(edit tx, previous, :replaced)
  }

  @alarms.end_hold(claimed)
  @seats.put(client, claimed)
  @report(edit tx, claimed, :resumed)
}

// The round, the clock and the members are the same, apart from the members' connections.
spec fn is_same_game(a: Room, b: Room) -> Bool {
  a.round == b.round
    and a.turn_began == b.turn_began
    and a.members.size == b.members.size
    and every at, member in a.members {
      member == Member { ..b.members[at], client: member.client }
    }
}

// Finding a room, taking a seat in it and giving the seat up.
part of hall

const max_rooms_listed = 20

// Every join is news to the room, so unchecked joins would overflow a member's outbox and cut them
// off. Each room has its own allowance, since one for each connection could be renewed by
// reconnecting.
//
// Talk and resumes are paced too, but play isn't. It waits at a member's turn, so one who answers
// every prompt, even a stale one, can still be sent news without end. README.md describes that gap.
pub const join_limit: BucketLimit = BucketLimit { n: 1, per: 1s, burst: 20 }

fn Hall.send_rooms(edit self, edit tx: Tx, client: ClientId) {
  @outboxes.tell(edit tx, client, @list_rooms())
}

// Every game waits while this runs, so it looks at no more rooms than it lists.
fn Hall.list_rooms(self) -> Text {
  if @open_rooms.is_empty() { return "No room is open. Make one with: join ROOM NAME" }

  var unlisted = copy @open_rooms, names = List<Text>()
  while names.size < max_rooms_listed and unlisted.pop_front() is some(name) { names.push(name) }

  var lines = names.sorted().map(name => view.listing(name, @room(name)))
  if not unlisted.is_empty() { lines.push("and {unlisted.size()} more") }
  lines.join("\n")
}

fn Hall.join(edit self, edit tx: Tx, client: ClientId, seat: Seat) {
  if @seats.has(client) { fail Refusal.already_in_a_room }
  now = Clock.monotonic()
  edit venue = @venues.get_or_insert(seat.room, Venue { joins_left: Bucket.full(@join_limit, now) })
  venue.room.join(client, seat.name)
  if venue.joins_left.try_take(@join_limit, now) is :wait(_) { fail Refusal.too_many_joins }

  key = new_key()
  @seats.put(client, seat)
  @occupants.put(seat, Occupant { lock: Lock(key) })
  @note_members(seat.room)
  @report(edit tx, seat, :joined(seat.room, key))
}

fn Hall.quit(edit self, edit tx: Tx, client: ClientId) {
  @outboxes.dismiss(edit tx, client, :quit)
  if @seats.get(client) is some(seat) { @leave(edit tx, copy seat) }
}

fn Hall.leave(edit self, edit tx: Tx, seat: Seat) {
  @report(edit tx, seat, :leaving)
  here = @room(seat.room)
  was_playing = here.is_playing() and here.is_dealt_in(seat.name)
  if here.client_of(seat.name) is some(client) { @seats.remove(client) }
  @occupants.remove(seat)
  @alarms.end_hold(seat)
  @venues.at_to_edit(seat.room).room.leave(seat.name, Clock.monotonic())
  @note_turn(seat.room)
  if was_playing { @report(edit tx, seat, :left_round) }
  @note_members(seat.room)
}

// Closes, lists or unlists a room whose members have changed.
fn Hall.note_members(edit self, room_name: Str) {
  if @room(room_name).members.is_empty() {
    @venues.remove(room_name)
    @open_rooms.remove(room_name)
  } else if @room(room_name).has_space() {
    @open_rooms.push_back(room_name)
  } else {
    @open_rooms.remove(room_name)
  }
}

// The state that all connections share: the rooms, who is in them, and what each client is told.
// A change runs on a copy, so if it fails or panics, the state stays as it was.
part talk

import rate_limit { Bucket, BucketLimit }
import shared_state { KeyQueue, SharedState, Table, Tx, Visitor }
import ./alarms { Alarm, Alarms }
import ./command { Request, Speech }
import ./festival { Festival }
import ./news { Event }
import ./outboxes { Outboxes }
import ./ribbon
import ./room { ClientId, Member, Room }
import ./round { Move }
import ./seat { Lock, Seat, new_key }
import ./view

const max_rooms_listed = 20
const max_away = 5000

// Play waits at a member's turn, so only joins, resumes and talk can bring them news without end.
// Unchecked, those would overflow their outbox and cut them off. A seat's lock paces its resumes.
// Each room has its own allowance of joins, since one for each connection could be renewed by
// reconnecting.
pub const join_limit: BucketLimit = BucketLimit { n: 1, per: 1s, burst: 20 }

pub shared port Shared = SharedState<Hall>

// A room lasts only while it has a member, so `max_away` and the limit on connections bound this.
pub type Hall {
  pub outboxes: Outboxes = Outboxes(),
  seats: Table<ClientId, Seat> = Table(),
  locks: Table<Seat, Lock> = Table(),
  last_said: Table<Seat, MonotonicTime> = Table(),
  rooms: Table<Text, Room> = Table(),
  open_rooms: KeyQueue<Text> = KeyQueue(),    // those with space, longest waiting first
  joins_left: Table<Text, Bucket> = Table(),  // by room
  talk_left: Table<Text, Bucket> = Table(),   // by room
  join_limit: BucketLimit = join_limit,
  pub alarms: Alarms,
}

pub type Refusal =
  | not_in_a_room
  | already_in_a_room
  | too_many_joins
  | gives_away_key
  | like_someone_else
  | too_much_talk

fn Hall.visit_tables(edit self, edit visitor: Visitor) {
  @outboxes.visit(edit visitor)
  @seats.visit(edit visitor)
  @locks.visit(edit visitor)
  @last_said.visit(edit visitor)
  @rooms.visit(edit visitor)
  @open_rooms.visit(edit visitor)
  @joins_left.visit(edit visitor)
  @talk_left.visit(edit visitor)
  @alarms.visit(edit visitor)
}

pub fn new(limit: BucketLimit, turn_length: Duration, hold_length: Duration) -> SharedState<Hall> {
  shared_state.new(
    Hall { join_limit: limit, alarms: Alarms(turn_length, hold_length) },
    Hall.visit_tables,
  )
}

pub fn Hall.handle(edit self, edit tx: Tx, client: ClientId, request: Request) {
  claim never uses Outboxes.tell except [deliver, Hall.send_rooms]
  claim never uses deliver except [Hall.report]
  claim never uses Room.hand_over except [Hall.resume]

  // A line can be read just after its connection is dismissed, and mustn't win the seat back.
  if @outboxes.is_dismissed(client) { return }
  match request {
    :rooms => @send_rooms(edit tx, client)
    :join(room_name, name) => @join(edit tx, client, Seat { room: room_name, name })
    :resume(room_name, name, key) => @resume(edit tx, client, Seat { room: room_name, name }, key)
    :leave => @leave(edit tx, @seat_of(client))
    :quit => @quit(edit tx, client)
    :start => @start(edit tx, @seat_of(client))
    :look => @report(edit tx, @seat_of(client), :looked)
    :say(speech) => @say(edit tx, @seat_of(client), speech, Clock.monotonic())
    :move(move) => @move(edit tx, @seat_of(client), move)
  }
}

pub fn Hall.disconnect(edit self, edit tx: Tx, client: ClientId) {
  claim never uses Outboxes.tell except [deliver]

  if @seats.get(client) is some(seat) { @hold(edit tx, client, copy seat) }
  @outboxes.close(client)
}

pub fn Hall.ring(edit self, edit tx: Tx, alarm: Alarm) {
  claim never uses Outboxes.tell except [deliver]

  match alarm.kind {
    :warning => @report(edit tx, @movers_seat(alarm.room), :short_of_time)
    :time_up => @call_time(edit tx, @movers_seat(alarm.room))
    :hold_over(name) => @leave(edit tx, Seat { room: alarm.room, name })
  }
}

// Returns whether a round is going on in the client's room, without them.
pub fn Hall.is_watching(self, client: ClientId) -> Bool {
  seat = @seats.get(client) else return false
  here = @rooms.at(seat.room)
  here.is_playing() and not here.is_dealt_in(seat.name)
}

fn Hall.movers_seat(self, room_name: Str) -> Seat {
  mover = @rooms.at(room_name).mover() else panic("a turn's alarms end with it")
  Seat { room: room_name, name: mover.name }
}

fn Hall.seat_of(self, client: ClientId) -> Seat {
  @seats.get(client) else fail Refusal.not_in_a_room
}

fn Hall.send_rooms(edit self, edit tx: Tx, client: ClientId) {
  @outboxes.tell(edit tx, client, @list_rooms())
}

// Every game waits while this runs, so it looks at no more rooms than it lists.
fn Hall.list_rooms(self) -> Text {
  if @open_rooms.is_empty() { return "No room is open. Make one with: join ROOM NAME" }

  var unlisted = copy @open_rooms, names = List<Text>()
  while names.size < max_rooms_listed and unlisted.pop_front() is some(name) { names.push(name) }

  var lines = names.sorted().map(name => view.listing(name, @rooms.at(name)))
  if not unlisted.is_empty() { lines.push("and {unlisted.size()} more") }
  lines.join("\n")
}

fn Hall.join(edit self, edit tx: Tx, client: ClientId, seat: Seat) {
  if @seats.has(client) { fail Refusal.already_in_a_room }
  @rooms.get_or_insert(seat.room, Room()).join(client, seat.name)
  @count_join(seat.room)
  @seats.put(client, seat)
  key = new_key()
  @locks.put(seat, Lock(key))
  @note_members(seat.room)
  @report(edit tx, seat, :joined(seat.room, key))
}

fn Hall.count_join(edit self, room_name: Str) {
  now = Clock.monotonic()
  edit allowance = @joins_left.get_or_insert(room_name, Bucket.full(@join_limit, now))
  if allowance.try_take(@join_limit, now) is :wait(_) { fail Refusal.too_many_joins }
}

// Keeps the seat of a client whose connection has ended, unless too many are kept already.
fn Hall.hold(edit self, edit tx: Tx, client: ClientId, seat: Seat) {
  claim if (old @alarms).hold_count() < 5000 and (old @rooms).get(seat.room) is some(before) {
    @rooms.get(seat.room) is some(here)
      and is_same_game(here, before)
      and identical(@locks, old @locks)
  }

  if @alarms.hold_count() >= max_away { return @leave(edit tx, seat) }
  @seats.remove(client)
  _ = @rooms.at_to_edit(seat.room).hand_over(seat.name, none)
  @alarms.begin_hold(seat, Clock.monotonic())
  @report(edit tx, seat, :cut_off)
}

fn Hall.resume(edit self, edit tx: Tx, client: ClientId, claimed: Seat, key: Str) {
  // It takes that very seat's key, and the connection that had the seat no longer does.
  claim if succeeds { (old @locks).get(claimed) is some(lock) and lock.fits(key) }
  claim if succeeds { @seats.get(client) == claimed }
  claim if succeeds and (old @rooms).get(claimed.room) is some(here) {
    every member in here.members {
      if member.name == claimed.name and member.client is some(previous) and previous != client {
        not @seats.has(previous)
      }
    }
  }

  // Whatever else has happened, the key is refused only if it has just been used.
  claim if not (old @seats).has(client)
      and (old @locks).get(claimed) is some(lock)
      and lock.fits(key) {
    succeeds or fails :just_resumed
  }

  claim if (old @rooms).get(claimed.room) is some(before) {
    @rooms.get(claimed.room) is some(here) and is_same_game(here, before)
  }

  if @seats.has(client) { fail Refusal.already_in_a_room }
  edit lock = @locks.get_to_edit(claimed) else fail seat.Refusal.no_match
  lock.open(key, Clock.monotonic())

  if @rooms.at_to_edit(claimed.room).hand_over(claimed.name, client) is some(previous) {
    @seats.remove(previous)
    @outboxes.dismiss(edit tx, previous, :replaced)
  }

  @alarms.end_hold(claimed)
  @seats.put(client, claimed)
  @report(edit tx, claimed, :resumed)
}

// The round, the clock and the members are the same, apart from the members' connections.
spec fn is_same_game(a: Room, b: Room) -> Bool {
  a.round == b.round
    and a.turn_began == b.turn_began
    and a.members.size == b.members.size
    and every at, member in a.members {
      member == Member { ..b.members[at], client: member.client }
    }
}

fn Hall.quit(edit self, edit tx: Tx, client: ClientId) {
  @outboxes.dismiss(edit tx, client, :quit)
  if @seats.get(client) is some(seat) { @leave(edit tx, copy seat) }
}

fn Hall.leave(edit self, edit tx: Tx, seat: Seat) {
  @report(edit tx, seat, :leaving)
  here = @rooms.at(seat.room)
  if here.client_of(seat.name) is some(client) { @seats.remove(client) }
  @locks.remove(seat)
  @last_said.remove(seat)
  @alarms.end_hold(seat)
  was_playing = here.is_playing() and here.is_dealt_in(seat.name)
  @rooms.at_to_edit(seat.room).leave(seat.name, Clock.monotonic())
  @note_turn(seat.room)
  if was_playing { @report(edit tx, seat, :left_round) }
  @note_members(seat.room)
}

// Closes, lists or unlists a room whose members have changed.
fn Hall.note_members(edit self, room_name: Str) {
  if @rooms.at(room_name).members.is_empty() {
    @rooms.remove(room_name)
    @open_rooms.remove(room_name)
    @joins_left.remove(room_name)
    @talk_left.remove(room_name)
  } else if @rooms.at(room_name).has_space() {
    @open_rooms.push_back(room_name)
  } else {
    @open_rooms.remove(room_name)
  }
}

fn Hall.note_turn(edit self, room_name: Str) {
  @alarms.follow_turn(room_name, @rooms.at(room_name).turn_began)
}

fn Hall.start(edit self, edit tx: Tx, seat: Seat) {
  festival = Festival.all[Random.below(Festival.all.size)]
  @rooms.at_to_edit(seat.room).start(festival, ribbon.shuffled_deck(), Clock.monotonic())
  @note_turn(seat.room)
  @report(edit tx, seat, :dealt)
}

fn Hall.move(edit self, edit tx: Tx, seat: Seat, move: Move) {
  moved = @rooms.at_to_edit(seat.room).move(seat.name, move, Clock.monotonic())
  @note_turn(seat.room)
  @report(edit tx, seat, :moved(moved))
}

fn Hall.call_time(edit self, edit tx: Tx, seat: Seat) {
  @report(edit tx, seat, :timed_out)
  moved =
    @rooms.at_to_edit(seat.room).miss_turn(Clock.monotonic()) else return @leave(edit tx, seat)
  @note_turn(seat.room)
  @report(edit tx, seat, :moved(moved))
}

// Tells the room what the person in `seat` did.
fn Hall.report(edit self, edit tx: Tx, seat: Seat, event: Event) {
  // Nobody is sent talk that has its speaker's key or "says:" in it, in any mix of capitals.
  proved require if event is :said(speech) { @keeps_key_secret(seat, speech) }
  proved require if event is :said(speech) { not speech.lower_ascii().contains("says:") }

  deliver(edit @outboxes, edit tx, @rooms.at(seat.room), seat.name, event)
}

fn deliver(edit outboxes: Outboxes, edit tx: Tx, room: Room, actor: Str, event: Event) {
  // A connection gets only what was worded for its own member.
  claim before Outboxes.tell(_, _, client, message) {
    any member in room.members {
      member.client == client and news.of(room, actor, event, member.name) == message
    }
  }

  for member in room.members {
    client = member.client else continue
    message = news.of(room, actor, event, member.name) else continue
    outboxes.tell(edit tx, client, message)
  }
}

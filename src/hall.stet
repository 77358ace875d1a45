// The state that all connections share: the rooms, who is in them, and what each client is told.
// A change runs on a copy, so if it fails or panics, the state stays as it was.
//
// This file hands each request and alarm to the room, or to the part that has its rules.
part coming_back, joining, talk

import rate_limit { Bucket, BucketLimit }
import shared_state { KeyQueue, SharedState, Table, Tx, Visitor }
import ./alarms { Alarm, Alarms }
import ./command { Request, Speech }
import ./delivery { deliver }
import ./festival { Festival }
import ./news { Event }
import ./outboxes { Outboxes }
import ./ribbon
import ./room { ClientId, Member, Room }
import ./round { Move }
import ./seat { Lock, Seat, new_key }
import ./view

pub shared port Shared = SharedState<Hall>

// A room lasts only while it has a member, so `max_away` and the limit on connections bound this.
pub type Hall {
  pub outboxes: Outboxes = Outboxes(),
  seats: Table<ClientId, Seat> = Table(),
  occupants: Table<Seat, Occupant> = Table(),
  venues: Table<Text, Venue> = Table(),     // by the room's name
  open_rooms: KeyQueue<Text> = KeyQueue(),  // those with space, longest waiting first
  join_limit: BucketLimit = join_limit,
  pub alarms: Alarms,
}

// A room, with all else that lasts as long as it does.
type Venue {
  room: Room = Room(),
  joins_left: Bucket,
  talk_left: Bucket? = none,  // none until someone talks without a pause
}

// All that lasts as long as a seat is taken, and that the room isn't to know. News is worded from
// the Room alone, so it can't give away a key that's kept here.
type Occupant { lock: Lock, last_said: MonotonicTime? = none }

pub type Refusal =
  | not_in_a_room
  | already_in_a_room
  | too_many_joins
  | gives_away_key
  | like_someone_else
  | too_much_talk

fn Hall.visit_tables(edit self, edit visitor: Visitor) {
  @outboxes.visit(edit visitor)
  @seats.visit(edit visitor)
  @occupants.visit(edit visitor)
  @venues.visit(edit visitor)
  @open_rooms.visit(edit visitor)
  @alarms.visit(edit visitor)
}

pub fn new(limit: BucketLimit, turn_length: Duration, hold_length: Duration) -> SharedState<Hall> {
  shared_state.new(
    Hall { join_limit: limit, alarms: Alarms(turn_length, hold_length) },
    Hall.visit_tables,
  )
}

pub fn Hall.handle(edit self, edit tx: Tx, client: ClientId, request: Request) {
  claim never uses Outboxes.tell except [deliver, Hall.send_rooms]
  claim never uses deliver except [Hall.report]
  claim never uses Room.hand_over except [Hall.resume]

  // A line can be read just after its connection is dismissed, and mustn't win the seat back.
  if @outboxes.is_dismissed(client) { return }
  match request {
    :rooms => @send_rooms(edit tx, client)
    :join(room_name, name) => @join(edit tx, client, Seat { room: room_name, name })
    :resume(room_name, name, key) => @resume(edit tx, client, Seat { room: room_name, name }, key)
    :leave => @leave(edit tx, @seat_of(client))
    :quit => @quit(edit tx, client)
    :start => @start(edit tx, @seat_of(client))
    :look => @report(edit tx, @seat_of(client), :looked)
    :say(speech) => @say(edit tx, @seat_of(client), speech, Clock.monotonic())
    :move(move) => @move(edit tx, @seat_of(client), move)
  }
}

pub fn Hall.disconnect(edit self, edit tx: Tx, client: ClientId) {
  claim never uses Outboxes.tell except [deliver]

  if @seats.get(client) is some(seat) { @hold(edit tx, client, copy seat) }
  @outboxes.close(client)
}

pub fn Hall.ring(edit self, edit tx: Tx, alarm: Alarm) {
  claim never uses Outboxes.tell except [deliver]

  match alarm.kind {
    :warning => @report(edit tx, @movers_seat(alarm.room), :short_of_time)
    :time_up => @call_time(edit tx, @movers_seat(alarm.room))
    :hold_over(name) => @leave(edit tx, Seat { room: alarm.room, name })
  }
}

// Returns whether a round is going on in the client's room, without them.
pub fn Hall.is_watching(self, client: ClientId) -> Bool {
  seat = @seats.get(client) else return false
  here = @room(seat.room)
  here.is_playing() and not here.is_dealt_in(seat.name)
}

fn Hall.room(self, name: Str) -> read Room { @venues.at(name).room }

fn Hall.movers_seat(self, room_name: Str) -> Seat {
  mover = @room(room_name).mover() else panic("a turn's alarms end with it")
  Seat { room: room_name, name: mover.name }
}

fn Hall.seat_of(self, client: ClientId) -> Seat {
  @seats.get(client) else fail Refusal.not_in_a_room
}

fn Hall.note_turn(edit self, room_name: Str) {
  @alarms.follow_turn(room_name, @room(room_name).turn_began)
}

fn Hall.start(edit self, edit tx: Tx, seat: Seat) {
  festival = Festival.all[Random.below(Festival.all.size)]
  @venues.at_to_edit(seat.room).room.start(festival, ribbon.shuffled_deck(), Clock.monotonic())
  @note_turn(seat.room)
  @report(edit tx, seat, :dealt)
}

fn Hall.move(edit self, edit tx: Tx, seat: Seat, move: Move) {
  moved = @venues.at_to_edit(seat.room).room.move(seat.name, move, Clock.monotonic())
  @note_turn(seat.room)
  @report(edit tx, seat, :moved(moved))
}

fn Hall.call_time(edit self, edit tx: Tx, seat: Seat) {
  @report(edit tx, seat, :timed_out)
  moved = @venues.at_to_edit(seat.room).room.miss_turn(Clock.monotonic())
    else return @leave(edit tx, seat)
  @note_turn(seat.room)
  @report(edit tx, seat, :moved(moved))
}

// Tells the room what the person in `seat` did.
fn Hall.report(edit self, edit tx: Tx, seat: Seat, event: Event) {
  // Nobody is sent talk that has its speaker's key or "says:" in it, in any mix of capitals.
  proved require if event is :said(speech) { @keeps_key_secret(seat, speech) }
  proved require if event is :said(speech) { not speech.lower_ascii().contains("says:") }

  deliver(edit @outboxes, edit tx, @room(seat.room), seat.name, event)
}

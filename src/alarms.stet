// Which clock needs attention next: a turn's, or that of a seat that's held for someone who is
// away. All turns last equally long, and so do all holds, so each fall due in the order in which
// they began, and nothing here takes longer with more rooms.
import shared_state { KeyQueue, Table, Visitor }
import ./seat { Seat }

pub const warning_time = 30s  // before the end of a turn

pub type Kind = warning | time_up | hold_over(name: Text)
pub data Alarm { room: Text, kind: Kind, due: MonotonicTime }

pub type Alarms {
  pub readonly turn_length: Duration,
  pub readonly hold_length: Duration,
  turn_began: Table<Text, MonotonicTime> = Table(),  // by room
  to_warn: KeyQueue<Text> = KeyQueue(),
  to_end: KeyQueue<Text> = KeyQueue(),
  hold_began: Table<Seat, MonotonicTime> = Table(),
  to_release: KeyQueue<Seat> = KeyQueue(),
}

pub fn Alarms.new(turn_length: Duration, hold_length: Duration) -> Alarms {
  Alarms { turn_length, hold_length }
}

pub fn Alarms.visit(edit self, edit visitor: Visitor) {
  @turn_began.visit(edit visitor)
  @to_warn.visit(edit visitor)
  @to_end.visit(edit visitor)
  @hold_began.visit(edit visitor)
  @to_release.visit(edit visitor)
}

// Call this after anything that may have begun or ended a turn. `began` is none between rounds.
pub fn Alarms.follow_turn(edit self, room: Str, began: MonotonicTime?) {
  if @turn_began.get(room) == began { return }
  @turn_began.remove(room)
  @to_warn.remove(room)
  @to_end.remove(room)

  @turn_began.put(room, began else return)
  if @turn_length > warning_time { @to_warn.push_back(room) }
  @to_end.push_back(room)
}

pub fn Alarms.hold_count(self) -> Size { @hold_began.size() }

// The seat mustn't be held already.
pub fn Alarms.begin_hold(edit self, seat: Seat, now: MonotonicTime) {
  @hold_began.put(seat, now)
  @to_release.push_back(seat)
}

// Does nothing if the seat isn't held.
pub fn Alarms.end_hold(edit self, seat: Seat) {
  @hold_began.remove(seat)
  @to_release.remove(seat)
}

pub fn Alarms.next(self) -> Alarm? {
  seat = @to_release.first() else return @next_for_a_turn()
  due = @hold_began.at(seat) + @hold_length
  if @next_for_a_turn() is some(alarm) and alarm.due < due { return alarm }
  Alarm { room: seat.room, kind: :hold_over(seat.name), due }
}

fn Alarms.next_for_a_turn(self) -> Alarm? {
  room = try @to_end.first()
  time_up = Alarm { room, kind: :time_up, due: @deadline(room) }
  unwarned = @to_warn.first() else return time_up
  warning = Alarm { room: unwarned, kind: :warning, due: @deadline(unwarned) - warning_time }
  if warning.due < time_up.due { warning } else { time_up }
}

fn Alarms.deadline(self, room: Str) -> MonotonicTime { @turn_began.at(room) + @turn_length }

pub fn Alarms.take_due(edit self, now: MonotonicTime) -> Alarm? {
  // Time is never up early.
  claim if result is some(alarm) and alarm.kind is :time_up {
    @turn_began.get(alarm.room) is some(began) and now >= began + @turn_length
  }

  claim if result is some(alarm) and alarm.kind is :hold_over(name) {
    @hold_began.get(Seat { room: alarm.room, name }) is some(began) and now >= began + @hold_length
  }

  alarm = try @next()
  if now < alarm.due { return none }
  match alarm.kind {
    :warning => @to_warn.remove(alarm.room)
    :time_up => @to_end.remove(alarm.room)
    :hold_over(name) => @to_release.remove(Seat { room: alarm.room, name })
  }

  alarm
}

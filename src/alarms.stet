// Which room's clock runs out next. All turns last equally long, so they fall due in the order in
// which they began, and nothing here takes longer with more rooms.
import shared_state { KeyQueue, Table, Visitor }

pub data Alarm { room: Text, due: MonotonicTime }

pub type Alarms {
  pub readonly turn_length: Duration,
  turn_began: Table<Text, MonotonicTime> = Table(),  // by room
  to_end: KeyQueue<Text> = KeyQueue(),
}

pub fn Alarms.new(turn_length: Duration) -> Alarms { Alarms { turn_length } }

pub fn Alarms.visit(edit self, edit visitor: Visitor) {
  @turn_began.visit(edit visitor)
  @to_end.visit(edit visitor)
}

// Call this after anything that may have begun or ended a turn. `began` is none between rounds.
pub fn Alarms.follow_turn(edit self, room: Str, began: MonotonicTime?) {
  if @turn_began.get(room) == began { return }
  @turn_began.remove(room)
  @to_end.remove(room)

  @turn_began.put(room, began else return)
  @to_end.push_back(room)
}

pub fn Alarms.next(self) -> Alarm? {
  room = try @to_end.first()
  Alarm { room, due: @turn_began.at(room) + @turn_length }
}

pub fn Alarms.take_due(edit self, now: MonotonicTime) -> Alarm? {
  alarm = try @next()
  if now < alarm.due { return none }
  @to_end.remove(alarm.room)
  alarm
}

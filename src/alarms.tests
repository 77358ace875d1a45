import ./room { noon }

type RoomName = den | attic | cellar
type Seconds = Int where 0 <= it <= 50
type Step = begin_turn(RoomName) | end_round(RoomName) | rearrange(RoomName) | wait(Seconds)

test "each alarm comes once and in order, when it's due, unless its turn has ended" (
  steps: List<Step>,
) {
  length = each(1s, 30s, 31s, 70s)
  var alarms = Alarms(length), now = noon, began = Map<Text, MonotonicTime>()
  var pending = List<Alarm>()
  for step in steps + [:wait(50), :wait(50)] {
    now += 1ms
    match step {
      :begin_turn(room) => {
        began[room.name] = now
        alarms.follow_turn(room.name, now)
        pending.retain(alarm => alarm.room != room.name)
        pending.push(Alarm { room: room.name, kind: :time_up, due: now + length })
        if length > 30s {
          pending.push(Alarm { room: room.name, kind: :warning, due: now + length - 30s })
        }
      }
      :end_round(room) => {
        began.swap_remove(room.name)
        alarms.follow_turn(room.name, none)
        pending.retain(alarm => alarm.room != room.name)
      }
      :rearrange(room) => alarms.follow_turn(room.name, began.get(room.name))
      :wait(seconds) => now += seconds * 1s
    }

    var taken = List<Alarm>()
    while alarms.take_due(now) is some(alarm) { taken.push(alarm) }
    expect taken == pending.filter(alarm => alarm.due <= now).sorted_by(alarm => alarm.due)
    pending.retain(alarm => alarm.due > now)
  }
}

test "an alarm isn't even a microsecond early" {
  var alarms = Alarms(2s)
  alarms.follow_turn("den", noon)
  expect alarms.take_due(noon + 2s - 1us) is none
  expect alarms.take_due(noon + 2s)?.room == "den"
}

pub fn holds_nothing(alarms: Alarms) -> Bool {
  alarms.turn_began.is_empty() and alarms.to_warn.is_empty() and alarms.to_end.is_empty()
}

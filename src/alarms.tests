import ./room { noon }

type RoomName = den | attic | cellar
type Seconds = Int where 0 <= it <= 50
type Name = ann | bob

type Step =
  | begin_turn(RoomName)
  | end_round(RoomName)
  | rearrange(RoomName)
  | begin_hold(RoomName, Name)
  | end_hold(RoomName, Name)
  | wait(Seconds)

test "each alarm comes once and in order, when it's due, unless its turn or hold has ended" (
  steps: List<Step>,
) {
  length = each(1s, 30s, 31s, 70s)
  var alarms = Alarms(length, 40s), now = noon, began = Map<Text, MonotonicTime>()
  var pending = List<Alarm>()
  for step in steps + [:wait(50), :wait(50)] {
    now += 1ms
    match step {
      :begin_turn(room) => {
        began[room.name] = now
        alarms.follow_turn(room.name, now)
        pending.retain(alarm => alarm.room != room.name or alarm.kind is :hold_over(_))
        pending.push(Alarm { room: room.name, kind: :time_up, due: now + length })
        if length > 30s {
          pending.push(Alarm { room: room.name, kind: :warning, due: now + length - 30s })
        }
      }
      :end_round(room) => {
        began.swap_remove(room.name)
        alarms.follow_turn(room.name, none)
        pending.retain(alarm => alarm.room != room.name or alarm.kind is :hold_over(_))
      }
      :rearrange(room) => alarms.follow_turn(room.name, began.get(room.name))
      :begin_hold(room, person) | :end_hold(room, person) => {
        seat = Seat { room: room.name, name: person.name }
        hold_over = Alarm { room: room.name, kind: :hold_over(person.name), due: now + 40s }
        alarms.end_hold(seat)
        pending.retain(alarm => alarm.room != room.name or alarm.kind != hold_over.kind)
        if step is :begin_hold(_, _) {
          alarms.begin_hold(seat, now)
          pending.push(hold_over)
        }
      }
      :wait(seconds) => now += seconds * 1s
    }

    var taken = List<Alarm>()
    while alarms.take_due(now) is some(alarm) { taken.push(alarm) }
    expect taken == pending.filter(alarm => alarm.due <= now).sorted_by(alarm => alarm.due)
    pending.retain(alarm => alarm.due > now)
  }
}

test "an alarm isn't even a microsecond early" {
  var alarms = Alarms(2s, 2s)
  if each(true, false) {
    alarms.follow_turn("den", noon)
  } else {
    alarms.begin_hold(Seat { room: "den", name: "ann" }, noon)
  }

  expect alarms.take_due(noon + 2s - 1us) is none
  expect alarms.take_due(noon + 2s)?.room == "den"
}

pub fn holds_nothing(alarms: Alarms) -> Bool {
  alarms.turn_began.is_empty()
    and alarms.to_warn.is_empty()
    and alarms.to_end.is_empty()
    and alarms.hold_began.is_empty()
    and alarms.to_release.is_empty()
}

// The one task that acts on the alarms, so that time runs out without anyone having to type.
import shared_state
import tasks
import ./hall { Shared }

// No alarm is set for sooner than this, so one that's set during a sleep isn't overslept.
const longest_sleep = 1s

pub fn run() {
  while tasks.sleep(time_to_sleep()) is :woke {
    tasks.isolated(ring_due_alarms) catch stop { Log.line("an alarm was lost: {stop}") }
  }
}

fn time_to_sleep() -> Duration {
  next = shared_state.read(Shared, state => state.alarms.next()) else return longest_sleep
  min(max(next.due - Clock.monotonic(), 0s), longest_sleep)
}

// This mustn't wait. If it did, a move could end the turn whose alarm had just been taken, and busy
// connections could make the last of many rooms late.
fn ring_due_alarms() {
  loop {
    // Taking an alarm is a change of its own, so one that panics can't hold up those behind it.
    alarm = shared_state.change(Shared, (state, _) => state.alarms.take_due(Clock.monotonic()))
      else return
    shared_state.change(Shared, (state, tx) => state.ring(edit tx, alarm))
  }
}

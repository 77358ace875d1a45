// When silence closes a connection: an hour after the client last sent anything, or an hour after
// they last watched a round, whichever is later.
//
// The listener counts the first of those hours, and does the closing. It can count only from the
// client's last input, and nothing restarts that count, so it would close a silent watcher as soon
// as a long round ended. So its timeout is turned off for a watcher, and a second timer turns it on
// again an hour after their watch ends.
import tasks
import server/listener { Connection }

pub const max_silence = 1h  // A player may sit silent through four other players' turns.

// Whether a client is watching a round, or has been within the hour.
pub type Watch = going_on | ended(hour_ends: MonotonicTime) | not_lately

// Like `Connection.read_line_or`, but fails with `:idle` by the rule above. It returns none if
// there's news first, or if the hour after a watch ends, and the caller should then read again.
//
// A round's end is always news, so `is_watching` can't go out of date during a read.
pub fn read_line_or(
  edit connection: Connection,
  edit watch: Watch,
  is_watching: Bool,
  max_size: Int,
  wake: tasks.Notify,
  has_news: concurrent nonblocking fn() -> Bool,
) -> List<u8>? {
  watch = watch.next(is_watching)
  connection.idle_timeout = if watch is :not_lately { max_silence } else { forever }
  watch.with_timer(
    wake,
    () => connection.read_line_or(max_size, wake, () => has_news() or watch.is_hour_over()),
  )
}

fn Watch.next(self, is_watching: Bool) -> Watch {
  if is_watching { return :going_on }
  if self is :going_on { return :ended(Clock.monotonic() + max_silence) }
  if @is_hour_over() { :not_lately } else { self }
}

fn Watch.is_hour_over(self) -> Bool { self is :ended(hour_ends) and Clock.monotonic() >= hour_ends }

// Runs `read_line`, and wakes it if the hour after a watch ends first.
fn Watch.with_timer<E>(self, wake: tasks.Notify, read_line: fn() -> List<u8>? fails E) -> List<u8>?
    fails E {
  match self {
    :going_on | :not_lately => read_line()
    :ended(hour_ends) => tasks.cancel_when(read_line, () => wake_at(hour_ends, wake))
  }
}

// This returns only once it's canceled. Returning sooner would cancel the read beside it, and a
// read that's canceled ends the connection.
fn wake_at(time: MonotonicTime, wake: tasks.Notify) {
  if tasks.sleep(time - Clock.monotonic()) is :woke {
    wake.wake_all()
    _ = tasks.sleep(forever)
  }
}

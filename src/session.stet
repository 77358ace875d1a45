// Handles one connection: it reads each line, parses it, and sends the reply.
import net
import shared_state
import tasks
import server/listener
import ./command { Request }
import ./hall { Shared }
import ./outboxes
import ./refusals
import ./room { ClientId }
import ./round
import ./seat
import ./view

const max_line_size = 1024  // The whole deck fits in a third of this.
const max_silence = 1h      // A player may sit silent through four other players' turns.

pub const options: listener.Options = listener.Options {
  idle_timeout: max_silence,
  evict_when_full: :never,  // Someone who has sent nothing yet may be typing their `resume` line.
  shutdown_timeout: 4s,
  files_per_connection: 0,
  memory_per_connection: 160 << 10,  // a full outbox, and another that's being sent
  limits: tasks.Limits { cpu: :per_slice(10s), memory: 4 << 20 },
}

// However a connection ends, even in a panic, its Client is dropped, so its player is away.
unique type Client { id: ClientId } cleanup disconnect(id)

fn disconnect(client: ClientId) {
  shared_state.change(Shared, (state, tx) => state.disconnect(edit tx, client))
}

// Whether a client is watching a round, or has been within the hour. A round's end is always news,
// so their connection's task notices it.
type Watch = going_on | ended(hour_ends: MonotonicTime) | not_lately

fn Watch.next(self, is_watching: Bool, now: MonotonicTime) -> Watch {
  if is_watching { return :going_on }
  match self {
    :going_on => :ended(now + max_silence)
    :ended(hour_ends) if now < hour_ends => self
    :ended(_) | :not_lately => :not_lately
  }
}

pub fn handle_connection(edit connection: listener.Connection) {
  client = Client { id: shared_state.change(Shared, (state, _) => state.outboxes.open()) }
  connection.send("Welcome to Spinning Ribbon Suits! Type help to learn how to play.\n")
  var watch = Watch.not_lately
  loop {
    outbox = shared_state.change(Shared, (state, _) => state.outboxes.collect(client.id))
    connection.send(outbox.text)
    if outbox.is_last { return }

    is_watching = shared_state.read(Shared, state => state.is_watching(client.id))
    watch = watch.next(is_watching, Clock.monotonic())
    line = read_line(edit connection, client.id, watch) else continue

    // People make typos, so a bad line doesn't cost them their seat.
    parsed = command.parse(line.utf8_lossy()) catch mistake {
      refuse(client.id, refusals.of_line(mistake))
      continue
    }

    match (parsed else continue) {
      :help => reply(client.id, help())
      :spin(ribbons) => reply(client.id, view.spun(ribbons))
      :request(request) => handle_request(client.id, request)
    }
  }
}

// Returns none if there's news for the client first, or if `watch` has gone out of date.
fn read_line(edit connection: listener.Connection, client: ClientId, watch: Watch) -> List<u8>? {
  // The listener counts from the client's last input, so it's held off until an hour after a watch.
  connection.idle_timeout = if watch is :not_lately { max_silence } else { forever }
  connection.mark_idle()
  key = outboxes.wake_key(client)
  :ended(hour_ends) =
    watch else return connection.read_line_or(max_line_size, key, () => has_output(client))
  tasks.cancel_when(
    () => connection.read_line_or(
      max_line_size,
      key,
      () => has_output(client) or Clock.monotonic() >= hour_ends,
    ),
    () => if tasks.sleep(hour_ends - Clock.monotonic()) is :woke {
      key.wake_all()
      _ = tasks.sleep(forever)  // Returning would cancel the read, and so end the connection.
    },
  )
}

fn has_output(client: ClientId) -> Bool {
  shared_state.read(Shared, state => state.outboxes.has_output(client))
}

fn handle_request(client: ClientId, request: Request) {
  shared_state.change(Shared, (state, tx) => state.handle(edit tx, client, request)) catch e {
    match e {
      hall.Refusal(why) => refuse(client, refusals.of_hall(why))
      room.Refusal(why) => refuse(client, refusals.of_room(why))
      seat.Refusal(why) => refuse(client, refusals.of_seat(why))
      round.Refusal(why) => refuse(client, refusals.of_round(why))
    }
  }
}

fn help() -> Text {
  shared_state.read(
    Shared,
    state => command.help(state.alarms.turn_length, state.alarms.hold_length),
  )
}

fn refuse(client: ClientId, why: Str) { reply(client, "No: {why}") }

// A reply goes through the outbox too, so that it can't overtake news from the room.
fn reply(client: ClientId, message: Str) {
  shared_state.change(Shared, (state, tx) => state.outboxes.tell(edit tx, client, message))
}

// The listener calls this whenever a connection ends, unless handle_connection returned normally.
pub fn send_goodbye(socket: net.Conn, reason: listener.EndReason) {
  why = match reason {
    :full => "the server is full"
    :draining => "the server is shutting down"
    :idle => "you were silent for too long"
    :too_long => "that line was too long"
    :stopped(_) | :closed | :aborted => return
  }

  _ = Net.write(socket, "Goodbye: {why}.\n")
}

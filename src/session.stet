// Handles one connection: it reads each line, parses it, and sends the reply.
import net
import shared_state
import tasks
import server/listener
import ./command { Request }
import ./hall { Shared }
import ./outboxes
import ./refusals
import ./room { ClientId }
import ./round
import ./seat
import ./silence { Watch }
import ./view

const max_line_size = 1024  // The whole deck fits in a third of this.

pub const options: listener.Options = listener.Options {
  idle_timeout: silence.max_silence,  // silence.stet sets this afresh for each read.
  evict_when_full: :never,  // Someone who has sent nothing yet may be typing their `resume` line.
  shutdown_timeout: 4s,
  files_per_connection: 0,
  memory_per_connection: 160 << 10,  // a full outbox, and another that's being sent
  limits: tasks.Limits { cpu: :per_slice(10s), memory: 4 << 20 },
}

// However a connection ends, even in a panic, its Client is dropped, so its player is away.
unique type Client { id: ClientId } cleanup disconnect(id)

fn disconnect(client: ClientId) {
  shared_state.change(Shared, (state, tx) => state.disconnect(edit tx, client))
}

pub fn handle_connection(edit connection: listener.Connection) {
  client = Client { id: shared_state.change(Shared, (state, _) => state.outboxes.open()) }
  connection.send("Welcome to Spinning Ribbon Suits! Type help to learn how to play.\n")
  var watch = Watch.not_lately
  loop {
    outbox = shared_state.change(Shared, (state, _) => state.outboxes.collect(client.id))
    connection.send(outbox.text)
    if outbox.is_last { return }

    line = read_line(edit connection, client.id, edit watch) else continue

    // People make typos, so a bad line doesn't cost them their seat.
    parsed = command.parse(line.utf8_lossy()) catch mistake {
      refuse(client.id, refusals.of_line(mistake))
      continue
    }

    match (parsed else continue) {
      :help => reply(client.id, help())
      :spin(ribbons) => reply(client.id, view.spun(ribbons))
      :request(request) => handle_request(client.id, request)
    }
  }
}

// Returns none if it's woken before a line arrives, as it is when there's news for the client.
fn read_line(
  edit connection: listener.Connection,
  client: ClientId,
  edit watch: Watch,
) -> List<u8>? {
  is_watching = shared_state.read(Shared, state => state.is_watching(client))
  connection.mark_idle()
  silence.read_line_or(
    edit connection,
    edit watch,
    is_watching,
    max_line_size,
    outboxes.wake_key(client),
    () => has_output(client),
  )
}

fn has_output(client: ClientId) -> Bool {
  shared_state.read(Shared, state => state.outboxes.has_output(client))
}

fn handle_request(client: ClientId, request: Request) {
  shared_state.change(Shared, (state, tx) => state.handle(edit tx, client, request)) catch e {
    match e {
      hall.Refusal(why) => refuse(client, refusals.of_hall(why))
      room.Refusal(why) => refuse(client, refusals.of_room(why))
      seat.Refusal(why) => refuse(client, refusals.of_seat(why))
      round.Refusal(why) => refuse(client, refusals.of_round(why))
    }
  }
}

fn help() -> Text {
  shared_state.read(
    Shared,
    state => command.help(state.alarms.turn_length, state.alarms.hold_length),
  )
}

fn refuse(client: ClientId, why: Str) { reply(client, "No: {why}") }

// A reply goes through the outbox too, so that it can't overtake news from the room.
fn reply(client: ClientId, message: Str) {
  shared_state.change(Shared, (state, tx) => state.outboxes.tell(edit tx, client, message))
}

// The listener calls this whenever a connection ends, unless handle_connection returned normally.
pub fn send_goodbye(socket: net.Conn, reason: listener.EndReason) {
  why = match reason {
    :full => "the server is full"
    :draining => "the server is shutting down"
    :idle => "you were silent for too long"
    :too_long => "that line was too long"
    :stopped(_) | :closed | :aborted => return
  }

  _ = Net.write(socket, "Goodbye: {why}.\n")
}

// Handles one connection: it reads each line, parses it, and sends the reply.
import net
import tasks
import server/listener
import ./command
import ./view

const max_line_size = 1024  // The whole deck fits in a third of this.

pub const options: listener.Options = listener.Options {
  idle_timeout: 1h,  // A player may sit silent through four other players' turns.
  shutdown_timeout: 4s,
  files_per_connection: 0,
  limits: tasks.Limits { cpu: :per_slice(10s), memory: 4 << 20 },
}

pub fn handle_connection(edit connection: listener.Connection) {
  connection.send("Welcome to Spinning Ribbon Suits! Type help to learn how to play.\n")
  loop {
    connection.mark_idle()
    line = connection.read_line(max_line_size).utf8_lossy()

    // People make typos, so a bad line doesn't cost them their connection.
    parsed = command.parse(line) catch mistake {
      connection.send("No: {command.explain(mistake)}\n")
      continue
    }

    match (parsed else continue) {
      :help => connection.send("{command.help}\n")
      :quit => return connection.send("Goodbye.\n")
      :spin(ribbons) => connection.send("{view.spun(ribbons)}\n")
    }
  }
}

// The listener calls this whenever a connection ends, unless handle_connection returned normally.
pub fn send_goodbye(socket: net.Conn, reason: listener.EndReason) {
  why = match reason {
    :full => "the server is full"
    :draining => "the server is shutting down"
    :idle => "you were silent for too long"
    :too_long => "that line was too long"
    :stopped(_) | :closed | :aborted => return
  }

  _ = Net.write(socket, "Goodbye: {why}.\n")
}

// ribbons --listen HOST:PORT [--turn-seconds N] [--hold-seconds N]
//
// Serves Spinning Ribbon Suits to players who connect with a line-by-line client.

must only panic explicitly

import cli
import net
import rate_limit { BucketLimit }
import tasks
import server/listener
import ./hall { Shared }
import ./privacy
import ./session
import ./timekeeper

type Seconds = Int where 1 <= it <= 600

data Options is cli.Cli {
  listen: net.Address,          // where players connect
  turn_seconds: Seconds = 180,  // how long a turn lasts
  hold_seconds: Seconds = 120,  // how long a seat is kept after a lost connection
}

// The exit code is 2 for a bad option, and 1 for any other failure.
fn main() { serve(hall.join_limit, session.options) }

fn serve(join_limit: BucketLimit, listener_options: listener.Options) {
  Options { listen: address, turn_seconds, hold_seconds } = cli.read<Options>("ribbons")
  with Shared = hall.new(join_limit, turn_seconds * 1s, hold_seconds * 1s) {
    has_listened = listener.serve(
      address.host,
      address.port,
      listener_options,
      port => Console.line("listening on {address.line_with_port(port)}"),
      connection => session.handle_connection(edit connection),
      session.send_goodbye,
      background: timekeeper.run,
    )
    if not has_listened { tasks.quit(1) }
  }
}

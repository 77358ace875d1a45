// Leaves thousands of games on the built server to run out of time together, turn after turn.
import exec
import net
import settings
import tasks
import server/listener { Connection }

const room_count = 2000
const turn_length = 2s

type Game { sockets: List<net.Conn> = [], players: List<Connection> = [], overrun: Duration = 0s }

// Returns when the line arrived.
fn read_until(edit player: Connection, start: Str) -> MonotonicTime {
  while not player.read_line(2000).starts_with(start) {}
  Clock.monotonic()
}

fn seat_players(port: net.Port, room: Int) -> Game {
  var game = Game {}
  for seat, name in ["ann", "bob"] {
    game.sockets.push(net.connect("127.0.0.1", port))
    game.players.push(listener.wrap_outgoing(game.sockets[seat].id(), 60s))
    game.players[seat].send("join room{room} {name}\n")
    _ = read_until(edit game.players[seat], "{name} joined")
  }

  game
}

// Returns the most by which any turn overran.
fn watch_round(edit bob: Connection) -> Duration {
  asked = Clock.monotonic()
  bob.send("start\n")
  var began = read_until(edit bob, "bob dealt"), overrun = 0s
  for turn, name in ["ann", "bob", "ann", "bob", "ann"] {
    ended = read_until(edit bob, "Time is up for {name}.")
    if ended < asked + turn_length * (turn + 1) { panic("time was up early") }
    overrun = max(overrun, ended - began - turn_length)
    began = ended
  }

  _ = read_until(edit bob, "ann left.")
  overrun
}

fn main() {
  program = Env.get("PROGRAM") else panic("PROGRAM isn't set")
  port = settings.port("PORT") else panic("PORT isn't set")
  command = exec.any_program(program, [
    "--listen",
    "127.0.0.1:{port}",
    "--turn-seconds",
    "{turn_length.seconds()}",
  ])
  :started(server) = exec.start(command, exec.Start { output: :pipe, error: :inherit })
    else panic("the server didn't start")
  if Exec.stream(server, :output)?.next() is none { panic("the server didn't start") }

  var games = tasks.map_index(room_count, max_tasks: 50, room => seat_players(port, room))
  tasks.each(edit games, (_, game) => game.overrun = watch_round(edit game.players[1]))
  worst = games.map(game => game.overrun).max() else panic("no games")
  Console.print("in {room_count} rooms, time was up at most {worst} late")
  if worst > 1s { panic("time was up over a second late") }
  if exec.stop(server, :term, 10s) is not :exited(0) { panic("the server didn't stop cleanly") }
}

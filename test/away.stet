// Cuts off more players at once than the built server keeps seats for, and times each seat's end.
import exec
import net
import settings
import tasks
import server/listener { Connection }

const room_count = 1300
const names = ["ann", "bob", "cy", "dee"]  // who are cut off, while a fifth person watches
const hold_length = 5s

type Game {
  sockets: List<net.Conn> = [],
  connections: List<Connection> = [],  // The watcher's is first.
  overruns: List<Duration> = [],       // one for each seat that was kept
}

fn seat_players(port: net.Port, room: Int) -> Game {
  var game = Game {}
  for seat, name in ["eve"][..] + names {
    game.sockets.push(net.connect("127.0.0.1", port))
    game.connections.push(listener.wrap_outgoing(game.sockets[seat].id(), 60s))
    game.connections[seat].send("join room{room} {name}\n")
    while not game.connections[seat].read_line(2000).starts_with("If you're cut off") {}
  }

  game.connections[0].send("start\n")
  while not game.connections[0].read_line(2000).starts_with("eve dealt") {}
  game
}

fn Game.cut_off(edit self) {
  closed = Clock.monotonic()
  @sockets.truncate(1)
  var noticed = Map<Text, MonotonicTime>(), gone = 0
  while gone < names.size {
    line = @connections[0].read_line(2000).utf8_lossy()
    now = Clock.monotonic()
    if line.strip_suffix(" lost the connection.") is some(name) { noticed[name] = now }
    leaver = line.strip_suffix(" left.") else continue
    gone += 1
    since = noticed.get(leaver) else continue
    if now < closed + hold_length { panic("a seat was given up early") }
    @overruns.push(now - since - hold_length)
  }
}

fn main() {
  program = Env.get("PROGRAM") else panic("PROGRAM isn't set")
  port = settings.port("PORT") else panic("PORT isn't set")
  command = exec.any_program(program, [
    "--listen",
    "127.0.0.1:{port}",
    "--hold-seconds",
    "{hold_length.seconds()}",
  ])
  :started(server) = exec.start(command, exec.Start { output: :pipe, error: :inherit })
    else panic("the server didn't start")
  if Exec.stream(server, :output)?.next() is none { panic("the server didn't start") }

  var games = tasks.map_index(room_count, max_tasks: 50, room => seat_players(port, room))
  tasks.each(edit games, (_, game) => game.cut_off())
  overruns = games.flat_map(game => game.overruns)
  worst = overruns.max() else panic("no seat was kept")
  Console.print("{overruns.size} seats were kept, and given up at most {worst} late")
  if overruns.size != 5000 { panic("5,000 seats should have been kept") }
  if worst > 1s { panic("a seat was given up over a second late") }
  if exec.stop(server, :term, 10s) is not :exited(0) { panic("the server didn't stop cleanly") }
}

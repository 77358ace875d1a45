// Cuts off more players at once than the built server keeps seats for, and times each seat's end.
import net
import tasks
import ./helpers { Player, join, with_server }

const room_count = 1300
const names = ["ann", "bob", "cy", "dee"]  // who are cut off, while a fifth person watches
const hold_length = 5s

type Game {
  watcher: Player,
  players: List<Player>,
  overruns: List<Duration> = [],  // one for each seat that was kept
}

fn deal(port: net.Port, room: Str) -> Game {
  var watcher = join(port, room, "eve")
  players = names.map(name => join(port, room, name))
  watcher.send("start\n")
  watcher.read_until("eve dealt")
  Game { watcher, players }
}

fn Game.cut_off(edit self) {
  closed = Clock.monotonic()
  @players.clear()
  var noticed = Map<Text, MonotonicTime>(), gone = 0
  while gone < names.size {
    line = @watcher.read_line()
    now = Clock.monotonic()
    if line.strip_suffix(" lost the connection.") is some(name) { noticed[name] = now }
    leaver = line.strip_suffix(" left.") else continue
    gone += 1
    since = noticed.get(leaver) else continue
    if now < closed + hold_length { panic("a seat was given up early") }
    @overruns.push(now - since - hold_length)
  }
}

fn check_kept_seats(port: net.Port) {
  var games = tasks.map_index(room_count, max_tasks: 50, room => deal(port, "room{room}"))
  tasks.each(edit games, (_, game) => game.cut_off())
  overruns = games.flat_map(game => game.overruns)
  worst = overruns.max() else panic("no seat was kept")
  Console.print("{overruns.size} seats were kept, and given up at most {worst} late")
  if overruns.size != 5000 { panic("5,000 seats should have been kept") }
  if worst > 1s { panic("a seat was given up over a second late") }
}

fn main() {
  with_server(["--hold-seconds", "{hold_length.seconds()}"], check_kept_seats)
}

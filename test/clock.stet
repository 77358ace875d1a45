// Leaves thousands of games on the built server to run out of time together, turn after turn.
import net
import tasks
import ./helpers { Player, join, with_server }

const room_count = 2000
const turn_length = 2s

type Game { ann: Player, bob: Player, overrun: Duration = 0s }

fn seat_players(port: net.Port, room: Str) -> Game {
  Game { ann: join(port, room, "ann"), bob: join(port, room, "bob") }
}

// Returns the most by which any turn overran.
fn watch_round(edit bob: Player) -> Duration {
  asked = Clock.monotonic()
  bob.send("start\n")
  bob.read_until("bob dealt")
  var began = Clock.monotonic(), overrun = 0s
  for turn, name in ["ann", "bob", "ann", "bob", "ann"] {
    bob.read_until("Time is up for {name}.")
    ended = Clock.monotonic()
    if ended < asked + turn_length * (turn + 1) { panic("time was up early") }
    overrun = max(overrun, ended - began - turn_length)
    began = ended
  }

  bob.read_until("ann left.")
  overrun
}

fn check_clocks(port: net.Port) {
  var games = tasks.map_index(room_count, max_tasks: 50, room => seat_players(port, "room{room}"))
  tasks.each(edit games, (_, game) => game.overrun = watch_round(edit game.bob))
  worst = games.map(game => game.overrun).max() else panic("no games")
  Console.print("in {room_count} rooms, time was up at most {worst} late")
  if worst > 1s { panic("time was up over a second late") }
}

fn main() {
  with_server(["--turn-seconds", "{turn_length.seconds()}"], check_clocks)
}

// Runs the built server for the scripts beside this file, and connects their players.
import exec
import net
import settings
import server/listener { Connection }

// Starts the server with `flags`, runs `script` against it, and checks that it stops cleanly.
pub fn with_server<E>(flags: [Text] = [], script: fn(net.Port) fails E) {
  program = Env.get("PROGRAM") else panic("PROGRAM isn't set")
  port = settings.port("PORT") else panic("PORT isn't set")
  command = exec.any_program(program, flags + ["--listen", "127.0.0.1:{port}"])
  :started(server) = exec.start(command, exec.Start { output: :pipe, error: :inherit })
    else panic("the server didn't start")
  if Exec.stream(server, :output)?.next() is none { panic("the server didn't start") }

  script(port)
  if exec.stop(server, :term, 10s) is not :exited(0) { panic("the server didn't stop cleanly") }
}

// Dropping a player closes their connection.
pub type Player { socket: net.Conn, connection: Connection }

pub fn connect(port: net.Port) -> Player {
  socket = net.connect("127.0.0.1", port)
  connection = listener.wrap_outgoing(socket.id(), 60s)
  Player { socket, connection }
}

// Returns a new player who has joined the room, and has read as far as their key.
pub fn join(port: net.Port, room: Str, name: Str) -> Player {
  var player = connect(port)
  player.send("join {room} {name}\n")
  player.read_until("{name} joined")
  player.read_until("If you're cut off")
  player
}

pub fn Player.send(edit self, text: Str) { @connection.send(text) }

pub fn Player.read_line(edit self) -> Text { @connection.read_line(2000).utf8_lossy() }

pub fn Player.read_until(edit self, start: Str) {
  while not @read_line().starts_with(start) {}
}

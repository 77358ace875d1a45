// What the scenes in this folder share. A scene runs the real server on a simulated network and
// clock, and main.tests has `with_server`, which starts one.
import server/scenarios { close, wait, write_bytes }

pub const advice = "If you're cut off, type: "
pub const no_match = "No: no seat matches that room, name and key.\n"
pub const not_speech = "No: say takes 1 to 200 plain characters.\n"
pub const replaced = "Goodbye: your seat was resumed elsewhere.\n"
pub const too_much_talk = "No: too much has just been said in this room. Try again in a second.\n"

// Sends text on the named connection, which stays open, and returns what arrives within a second.
pub fn send(connection: Str, text: Str) -> Text {
  write_bytes(connection, text, 1s).bytes().utf8_lossy()
}

pub fn receive(connection: Str) -> Text { send(connection, "") }

// Expects nothing to arrive before `due`, and returns what arrives in the second after it.
pub fn receive_at(connection: Str, due: MonotonicTime) -> Text {
  expect Clock.monotonic() < due
  expect write_bytes(connection, "", due - 1ms - Clock.monotonic()).bytes() == ""
  receive(connection)
}

pub fn wait_until(time: MonotonicTime) { wait(time - Clock.monotonic()) }

pub fn connect(connection: Str) { expect receive(connection).starts_with("Welcome") }

pub fn key_in(reply: Str) -> Text {
  line = reply.lines().first_where(each => each.starts_with(advice)) else panic("no key: {reply}")
  line.last_bytes(16)
}

pub fn hand_in(board: Str) -> List<Text> {
  hand = board.lines().filter_map(line => line.strip_prefix("Hand: ")).last() else panic("no hand")
  hand.words().map(word => Text(word))
}

// Seats the people in den, in order, each on a connection of their own name and with nothing left
// to read. Returns the line with which each can resume.
pub fn gather(names: [Str]) -> Map<Text, Text> {
  var resume_lines = Map<Text, Text>()
  for name in names {
    resume_lines[name] = "resume den {name} {key_in(send(name, "join den {name}\n"))}\n"
  }

  // The last has read everything, so would wait a whole second for more.
  for name in names[..names.size - 1] { _ = receive(name) }
  resume_lines
}

pub data Deal { time: MonotonicTime, resume_lines: Map<Text, Text> }

// Gathers the people, and has the first, who then has the turn, deal a round.
pub fn deal(names: [Str]) -> Deal {
  resume_lines = gather(names)
  time = Clock.monotonic()
  _ = send(names[0], "start\n")
  for name in names[1..] { _ = receive(name) }
  Deal { time, resume_lines }
}

pub fn cut_off_ann() {
  close("ann")
  expect receive("bob") == "ann lost the connection.\n"
}

// That many of the longest `say` lines.
pub fn chatter(count: Size) -> Text { "say {"x".repeat(200)}\n".repeat(count) }

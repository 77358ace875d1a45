// Has four people flood a room with the longest talk on the built server, while a fifth reads
// slowly.
import net
import tasks
import ./helpers { Player, join, with_server }

const flood_length = 3s
const lines_at_once = 100
const most_behind = 32 << 10
const fewest_heard = 4 + 18  // Each speaker's first line is free, and the allowance covers 18 more.

type Person {
  player: Player,
  speakers: List<u8> = [],  // the first character of each line of talk that they've heard
  bytes_read: Int = 0,
}

fn Person.hear(edit self) -> Text {
  line = @player.read_line()
  if line.starts_with("Goodbye") or line.ends_with("lost the connection.") {
    panic("someone who kept reading was cut off")
  }

  if line.contains(" says: ") { @speakers.push(line[0]) }
  @bytes_read += line.size + 1
  line
}

fn Person.catch_up(edit self) {
  @player.send("look\n")
  while not @hear().starts_with("No round has been dealt") {}
}

fn Person.flood(edit self) {
  @player.send("say {"x".repeat(200)}\n".repeat(lines_at_once))
  @catch_up()
}

// Reads under 2 KB a second, and waits for no line that may never be said.
fn Person.read_slowly(edit self) {
  for _ in 0..fewest_heard {
    _ = @hear()
    _ = tasks.sleep(flood_length / fewest_heard)
  }
}

fn check_flood(port: net.Port) {
  var people = List.filled_by(5, i => Person { player: join(port, "den", "{i}".repeat(16)) })
  ends = Clock.monotonic() + flood_length
  tasks.each(edit people, (i, person) => {
    if i == 0 { return person.read_slowly() }
    while Clock.monotonic() < ends { person.flood() }
  })

  read_in_time = people[0].bytes_read
  for edit person in people { person.catch_up() }
  behind = people[0].bytes_read - read_in_time
  Console.print(
    "{people[0].speakers.size} lines were said, and left a reader {behind} bytes behind"
  )
  if people[0].speakers.size < fewest_heard { panic("too little was said") }
  if behind > most_behind { panic("talk put a reader too far behind") }
  if people.any(person => person.speakers != people[0].speakers) {
    panic("not everyone heard the same speakers in the same order")
  }
}

fn main() { with_server(check_flood) }

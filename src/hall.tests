import random
import tasks
import ./alarms { holds_nothing }
import ./model { small_costume }
import ./outboxes { count_open }
import ./round { Player }

// No client could see such a leak, so the scenes wouldn't.
test "nothing is kept once everyone has been away too long, whatever they were doing" {
  var hall = Hall { alarms: Alarms(180s, 120s) }, tx = Tx.for_test(), clients = List<ClientId>()
  for _ in 0..5 { clients.push(hall.outboxes.open()) }

  // Two play, one watches, one has left a room, and one never joined any.
  hall.handle(edit tx, clients[0], :join("den", "ann"))
  hall.handle(edit tx, clients[1], :join("den", "bob"))
  hall.handle(edit tx, clients[0], :start)
  hall.handle(edit tx, clients[2], :join("den", "cy"))
  hall.handle(edit tx, clients[3], :join("attic", "dee"))
  for client in clients[..4] { hall.handle(edit tx, client, :say("hi")) }
  hall.handle(edit tx, clients[3], :leave)
  expect (count_open(hall.outboxes), hall.seats.size(), hall.rooms.size()) == (5, 3, 1)

  first = each(0..5)
  for client in clients[first..] + clients[..first] { hall.disconnect(edit tx, client) }
  expect (count_open(hall.outboxes), hall.seats.size(), hall.rooms.size()) == (0, 0, 1)

  later = Clock.monotonic() + 120s
  while hall.alarms.take_due(later) is some(alarm) { hall.ring(edit tx, alarm) }
  expect hall.rooms.is_empty()
  expect hall.locks.is_empty() and hall.last_said.is_empty() and hall.talk_left.is_empty()
  expect hall.joins_left.is_empty() and hall.open_rooms.is_empty() and holds_nothing(hall.alarms)
}

// Empties the client's outbox.
fn Hall.key_sent_to(edit self, client: ClientId) -> Text {
  @outboxes.collect(client).text.lines()[1].last_bytes(16)
}

// A scene would seldom read a line at just this moment.
test "a line that's read as its connection is replaced is ignored" {
  var hall = Hall { alarms: Alarms(180s, 120s) }, tx = Tx.for_test()
  (first, second) = (hall.outboxes.open(), hall.outboxes.open())
  hall.handle(edit tx, first, :join("den", "ann"))
  key = hall.key_sent_to(first)
  hall.handle(edit tx, second, :resume("den", "ann", key))
  _ = hall.outboxes.collect(second)
  _ = tasks.sleep(2s)

  hall.handle(edit tx, first, each(:resume("den", "ann", key), :join("den", "bob"), :leave, :rooms))
  expect hall.outboxes.collect(first).text == "Goodbye: your seat was resumed elsewhere.\n"
  hall.disconnect(edit tx, first)
  expect hall.seats.keys() == [second] and not hall.outboxes.has_output(second)
}

// Seats a new client, who is then cut off, and returns their key.
fn Hall.join_and_drop(edit self, edit tx: Tx, room_name: Str, name: Str) -> Text {
  client = @outboxes.open()
  @handle(edit tx, client, :join(room_name, name))
  key = @key_sent_to(client)
  @disconnect(edit tx, client)
  key
}

test "while 5,000 are away, a lost connection gives up its seat, and no kept seat is lost" {
  var hall = Hall { alarms: Alarms(180s, 120s) }, tx = Tx.for_test(), keys = List<Text>()
  for i in 0..5000 { keys.push(hall.join_and_drop(edit tx, "room{i}", "ann")) }
  (watcher, returner) = (hall.outboxes.open(), hall.outboxes.open())
  hall.handle(edit tx, watcher, :join("room1", "bob"))

  too_late = hall.join_and_drop(edit tx, "room1", "cy")
  expect hall.outboxes.collect(watcher).text.ends_with("ann, bob, cy\ncy left.\n")
  expect hall.handle(edit tx, returner, :resume("room1", "cy", too_late)) fails :no_match
  expect hall.rooms.count((_, room) => room.client_of("ann") is none) == 5000

  // Someone's coming back makes room for one more.
  hall.handle(edit tx, returner, :resume("room0", "ann", keys[0]))
  for name in ["cy", "dee"] { _ = hall.join_and_drop(edit tx, "room1", name) }
  news = hall.outboxes.collect(watcher).text
  expect news.contains("cy lost the connection.\n") and news.ends_with("dee left.\n")
}

// A quarter of them are in play, and so have a clock running.
fn hall_with_rooms(count: Int) -> SharedState<Hall> {
  var hall = Hall { alarms: Alarms(180s, 120s) }, tx = Tx.for_test()
  for i in 0..count {
    ann = hall.outboxes.open()
    hall.handle(edit tx, ann, :join("room{i}", "ann"))
    if i % 4 == 1 {
      hall.handle(edit tx, hall.outboxes.open(), :join("room{i}", "bob"))
      hall.handle(edit tx, ann, :start)
    }
  }

  shared_state.new(hall, Hall.visit_tables)
}

// Work takes no time in a test, so this limits memory, of which going through the rooms takes more.
const cheap: tasks.Limits = tasks.Limits { memory: 32 << 10 }

test "listing the rooms is cheap, however many there are" with Shared = hall_with_rooms(10_000) {
  listing =
    tasks.isolated(limits: cheap, () => shared_state.read(Shared, hall => hall.list_rooms()))
  expect listing.ends_with("\nand 9980 more")
}

test "keeping and resuming a seat are cheap, however many are kept"
    with Shared = hall_with_rooms(10_000) {
  key = shared_state.change(Shared, (hall, tx) => {
    for client in 1..4000 { hall.disconnect(edit tx, client) }
    hall.join_and_drop(edit tx, "den", "ann")
  })

  client = shared_state.change(Shared, (hall, _) => hall.outboxes.open())
  tasks.isolated(limits: cheap, () => {
    shared_state.change(
      Shared,
      (hall, tx) => hall.handle(edit tx, client, :resume("den", "ann", key)),
    )
    shared_state.change(Shared, (hall, tx) => hall.disconnect(edit tx, client))
  })

  expect shared_state.read(Shared, hall => hall.alarms.hold_count()) == 4000
}

test "talking is cheap, however many have talked" with Shared = hall_with_rooms(10_000) {
  shared_state.change(Shared, (hall, tx) => {
    for client in 1..10_000 { hall.handle(edit tx, client, :say("hi")) }
  })

  tasks.isolated(limits: cheap, () => {
    shared_state.change(Shared, (hall, tx) => hall.handle(edit tx, 1, :say("bye")))
  })

  outbox = shared_state.change(Shared, (hall, _) => hall.outboxes.collect(1))
  expect outbox.text.ends_with("ann says: bye\n")
}

test "no request's memory grows with the number of rooms" with Shared = hall_with_rooms(10_000) {
  lines = [
    "rooms", "join den", "join room0", "leave", "start", "look", "dress r1", "add 1 y1",
    "pull 1 r1", "pull 1", "done", "undo", "draw",
  ]

  clients = List.filled_by(3, _ => shared_state.change(Shared, (hall, _) => hall.outboxes.open()))
  var rng = random.new(1), transcript = ""
  for _ in 0..2000 {
    client = clients[rng.below(clients.size)]
    line = lines[rng.below(lines.size)]
    some(:request(request)) = command.parse(
      if line.starts_with("join") { "{line} p{client}" } else { line }
    ) else panic("not a request")

    tasks.isolated(limits: cheap, () => {
      shared_state.change(Shared, (hall, tx) => hall.handle(edit tx, client, request)) catch _ {}
    })

    for reader in clients {
      transcript.add(shared_state.change(Shared, (hall, _) => hall.outboxes.collect(reader)).text)
    }
  }

  for reply in [" more\n", "dealt a round", "You got ", "<- not requested", " left."] {
    expect transcript.contains(reply)
  }
}

// Four strangers send ann all that they can, in no time at all, while she reads 4 KB a second.
type Siege {
  clients: Map<Text, ClientId> = Map(),  // by name
  in_transit: Text = "",                 // what has left her outbox, and she has yet to read
}

const network_holds = 64 << 10  // as in a scene

fn strangers() -> List<Text> { List.filled_by(4, i => "stranger{i}".pad_end(16, 'x')) }

fn Siege.enter(edit self, name: Str, line: Str) {
  client = copy @clients.get_or_insert_by(
    name,
    () => shared_state.change(Shared, (hall, _) => hall.outboxes.open()),
  )
  some(:request(request)) = command.parse(line) else panic("not a request")
  shared_state.change(Shared, (hall, tx) => hall.handle(edit tx, client, request)) catch _ {}
  if name != "ann" { _ = collect(client) }
  if @clients.get("ann") is some(ann) and @in_transit.size < network_holds {
    @in_transit += collect(ann)
  }
}

fn collect(client: ClientId) -> Text {
  shared_state.change(Shared, (hall, _) => hall.outboxes.collect(client)).text
}

// The strangers play one small costume at a time, until it's ann's turn or the round ends.
fn Siege.play_on(edit self, passes_between: Int) {
  while shared_state.read(Shared, hall => hall.rooms.at("den").round) is some(latest) {
    Player { name, hand } = latest.current()
    if latest.ending() is not none or name == "ann" { return }
    if latest.passes >= passes_between
        and small_costume(latest.festival, hand.map(card => card.code())) is some(costume) {
      @enter(name, "dress {costume.join(" ")}")
      @enter(name, "done")
    } else {
      @enter(name, "draw")
    }
  }
}

fn Siege.talk(edit self) {
  for name in strangers() {
    for _ in 0..2 { @enter(name, "say {"x".repeat(200)}") }
  }
}

fn Siege.deal_afresh(edit self) {
  for name in strangers() { @enter(name, "leave") }
  for name in strangers() { @enter(name, "join den {name}") }
  for name in strangers() { @enter(name, "start") }
}

// Ann types `draw` whenever she reads that it's her turn.
fn Siege.read_for_a_second(edit self) {
  _ = tasks.sleep(1s)
  size = (@in_transit.first_bytes(4096).find_last('\n') else return) + 1
  news = copy @in_transit[..size]
  @in_transit = @in_transit[size..]
  for _ in 0..news.count("Your turn.\n") { @enter("ann", "draw") }
}

// Until she's cut off, she's at most 128 KB behind, which is about half of a 60-second turn.
// Strangers who time their moves to her draws can do worse than these. README.md has that gap.
test "a fast round, and then talk and deals at random, don't cut off a slow reader" (seed: u64)
    with Shared = new(join_limit, 60s, 120s) {
  set_time_limit(120s)
  var siege = Siege {}, rng = random.new(seed)
  siege.deal_afresh()
  siege.enter("ann", "join den ann")
  siege.play_on(passes_between: rng.below(4))
  for second in 0..30 {
    for _ in 0..if second == 0 { 30 } else { rng.below(4) } {
      match rng.below(3) {
        0 => siege.deal_afresh()
        1 => siege.talk()
        else => siege.play_on(passes_between: 0)
      }
    }

    expect not siege.in_transit.contains("Goodbye")
    expect not shared_state.read(Shared, hall => hall.outboxes.is_dismissed(siege.clients["ann"]))
    siege.read_for_a_second()
  }
}

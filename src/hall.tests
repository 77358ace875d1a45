import random
import tasks
import ./alarms { holds_nothing }
import ./outboxes { count_open }
import ./round { Round }

// No client could see such a leak, so the scenes wouldn't.
test "nothing is kept once everyone has been away too long, whatever they were doing" {
  var hall = Hall { alarms: Alarms(180s, 120s) }, tx = Tx.for_test(), clients = List<ClientId>()
  for _ in 0..5 { clients.push(hall.outboxes.open()) }

  // Two play, one watches, one has left a room, and one never joined any.
  hall.handle(edit tx, clients[0], :join("den", "ann"))
  hall.handle(edit tx, clients[1], :join("den", "bob"))
  hall.handle(edit tx, clients[0], :start)
  hall.handle(edit tx, clients[2], :join("den", "cy"))
  hall.handle(edit tx, clients[3], :join("attic", "dee"))
  for client in clients[..4] { hall.handle(edit tx, client, :say("hi")) }
  hall.handle(edit tx, clients[3], :leave)
  expect (count_open(hall.outboxes), hall.seats.size(), hall.venues.size()) == (5, 3, 1)

  first = each(0..5)
  for client in clients[first..] + clients[..first] { hall.disconnect(edit tx, client) }
  expect (count_open(hall.outboxes), hall.seats.size(), hall.venues.size()) == (0, 0, 1)

  later = Clock.monotonic() + 120s
  while hall.alarms.take_due(later) is some(alarm) { hall.ring(edit tx, alarm) }
  expect hall.venues.is_empty() and hall.occupants.is_empty()
  expect hall.open_rooms.is_empty() and holds_nothing(hall.alarms)
}

// Empties the client's outbox.
fn Hall.key_sent_to(edit self, client: ClientId) -> Text {
  @outboxes.collect(client).text.lines()[1].last_bytes(16)
}

// A scene would seldom read a line at just this moment.
test "a line that's read as its connection is replaced is ignored" {
  var hall = Hall { alarms: Alarms(180s, 120s) }, tx = Tx.for_test()
  (first, second) = (hall.outboxes.open(), hall.outboxes.open())
  hall.handle(edit tx, first, :join("den", "ann"))
  key = hall.key_sent_to(first)
  hall.handle(edit tx, second, :resume("den", "ann", key))
  _ = hall.outboxes.collect(second)
  _ = tasks.sleep(2s)

  hall.handle(edit tx, first, each(:resume("den", "ann", key), :join("den", "bob"), :leave, :rooms))
  expect hall.outboxes.collect(first).text == "Goodbye: your seat was resumed elsewhere.\n"
  hall.disconnect(edit tx, first)
  expect hall.seats.keys() == [second] and not hall.outboxes.has_output(second)
}

// Seats a new client, who is then cut off, and returns their key.
fn Hall.join_and_drop(edit self, edit tx: Tx, room_name: Str, name: Str) -> Text {
  client = @outboxes.open()
  @handle(edit tx, client, :join(room_name, name))
  key = @key_sent_to(client)
  @disconnect(edit tx, client)
  key
}

test "while 5,000 are away, a lost connection gives up its seat, and no kept seat is lost" {
  var hall = Hall { alarms: Alarms(180s, 120s) }, tx = Tx.for_test(), keys = List<Text>()
  for i in 0..5000 { keys.push(hall.join_and_drop(edit tx, "room{i}", "ann")) }
  (watcher, returner) = (hall.outboxes.open(), hall.outboxes.open())
  hall.handle(edit tx, watcher, :join("room1", "bob"))

  too_late = hall.join_and_drop(edit tx, "room1", "cy")
  expect hall.outboxes.collect(watcher).text.ends_with("ann, bob, cy\ncy left.\n")
  expect hall.handle(edit tx, returner, :resume("room1", "cy", too_late)) fails :no_match
  expect hall.venues.count((_, venue) => venue.room.client_of("ann") is none) == 5000

  // Someone's coming back makes room for one more.
  hall.handle(edit tx, returner, :resume("room0", "ann", keys[0]))
  for name in ["cy", "dee"] { _ = hall.join_and_drop(edit tx, "room1", name) }
  news = hall.outboxes.collect(watcher).text
  expect news.contains("cy lost the connection.\n") and news.ends_with("dee left.\n")
}

// A quarter of them are in play, and so have a clock running.
fn hall_with_rooms(count: Int) -> SharedState<Hall> {
  var hall = Hall { alarms: Alarms(180s, 120s) }, tx = Tx.for_test()
  for i in 0..count {
    ann = hall.outboxes.open()
    hall.handle(edit tx, ann, :join("room{i}", "ann"))
    if i % 4 == 1 {
      hall.handle(edit tx, hall.outboxes.open(), :join("room{i}", "bob"))
      hall.handle(edit tx, ann, :start)
    }
  }

  shared_state.new(hall, Hall.visit_tables)
}

// Work takes no time in a test, so this limits memory, of which going through the rooms takes more.
const cheap: tasks.Limits = tasks.Limits { memory: 32 << 10 }

test "listing the rooms is cheap, however many there are" with Shared = hall_with_rooms(10_000) {
  listing =
    tasks.isolated(limits: cheap, () => shared_state.read(Shared, hall => hall.list_rooms()))
  expect listing.ends_with("\nand 9980 more")
}

test "keeping and resuming a seat are cheap, however many are kept"
    with Shared = hall_with_rooms(10_000) {
  key = shared_state.change(Shared, (hall, tx) => {
    for client in 1..4000 { hall.disconnect(edit tx, client) }
    hall.join_and_drop(edit tx, "den", "ann")
  })

  client = shared_state.change(Shared, (hall, _) => hall.outboxes.open())
  tasks.isolated(limits: cheap, () => {
    shared_state.change(
      Shared,
      (hall, tx) => hall.handle(edit tx, client, :resume("den", "ann", key)),
    )
    shared_state.change(Shared, (hall, tx) => hall.disconnect(edit tx, client))
  })

  expect shared_state.read(Shared, hall => hall.alarms.hold_count()) == 4000
}

test "talking is cheap, however many have talked" with Shared = hall_with_rooms(10_000) {
  shared_state.change(Shared, (hall, tx) => {
    for client in 1..10_000 { hall.handle(edit tx, client, :say("hi")) }
  })

  tasks.isolated(limits: cheap, () => {
    shared_state.change(Shared, (hall, tx) => hall.handle(edit tx, 1, :say("bye")))
  })

  outbox = shared_state.change(Shared, (hall, _) => hall.outboxes.collect(1))
  expect outbox.text.ends_with("ann says: bye\n")
}

test "no request's memory grows with the number of rooms" with Shared = hall_with_rooms(10_000) {
  lines = [
    "rooms", "join den", "join room0", "leave", "start", "look", "dress r1", "add 1 y1",
    "pull 1 r1", "pull 1", "done", "undo", "draw",
  ]

  clients = List.filled_by(3, _ => shared_state.change(Shared, (hall, _) => hall.outboxes.open()))
  var rng = random.new(1), transcript = ""
  for _ in 0..2000 {
    client = clients[rng.below(clients.size)]
    line = lines[rng.below(lines.size)]
    some(:request(request)) = command.parse(
      if line.starts_with("join") { "{line} p{client}" } else { line }
    ) else panic("not a request")

    tasks.isolated(limits: cheap, () => {
      shared_state.change(Shared, (hall, tx) => hall.handle(edit tx, client, request)) catch _ {}
    })

    for reader in clients {
      transcript.add(shared_state.change(Shared, (hall, _) => hall.outboxes.collect(reader)).text)
    }
  }

  for reply in [" more\n", "dealt a round", "You got ", "<- not requested", " left."] {
    expect transcript.contains(reply)
  }
}

pub fn round_in(hall: Hall, room_name: Str) -> Round? { hall.room(room_name).round }

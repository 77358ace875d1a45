import tasks
import ./outboxes { count_open }

// No client could see such a leak, so the scenes in main.tests wouldn't.
test "nothing is kept once everyone has disconnected, whatever they were doing" {
  var hall = Hall {}, tx = Tx.for_test(), clients = List<ClientId>()
  for _ in 0..5 { clients.push(hall.outboxes.open()) }

  // Two play, one watches, one has left a room, and one never joined any.
  hall.handle(edit tx, clients[0], :join("den", "ann"))
  hall.handle(edit tx, clients[1], :join("den", "bob"))
  hall.handle(edit tx, clients[0], :start)
  hall.handle(edit tx, clients[2], :join("den", "cy"))
  hall.handle(edit tx, clients[3], :join("attic", "dee"))
  hall.handle(edit tx, clients[3], :leave)
  expect (count_open(hall.outboxes), hall.seats.size(), hall.rooms.size()) == (5, 3, 1)

  first = each(0..5)
  for client in clients[first..] + clients[..first] { hall.disconnect(edit tx, client) }
  expect (count_open(hall.outboxes), hall.seats.size(), hall.rooms.size()) == (0, 0, 0)
  expect hall.joins_left.is_empty()
}

// Work takes no time in a test, so this limits memory, of which sorting every room takes plenty.
test "listing the rooms is cheap, however many there are" {
  var hall = Hall {}, tx = Tx.for_test()
  for i in 0..10_000 {
    hall.handle(edit tx, hall.outboxes.open(), :join("room{i}", "ann"))
  }

  listing = tasks.isolated(limits: tasks.Limits { memory: 64 << 10 }, () => hall.list_rooms())
  expect listing.ends_with("\nand 9980 more")
}

test "no request takes memory in proportion to the number of rooms" (requests: List<Request>) {
  var hall = Hall {}, tx = Tx.for_test()
  for i in 0..2000 {
    hall.handle(edit tx, hall.outboxes.open(), :join("room{i}", "ann"))
  }

  client = hall.outboxes.open()
  hall.handle(edit tx, client, :join("den", "ann"))
  hall.handle(edit tx, hall.outboxes.open(), :join("den", "bob"))

  with Shared = shared_state.new(hall, Hall.visit_tables) {
    for request in requests {
      tasks.isolated(limits: tasks.Limits { memory: 32 << 10 }, () => {
        shared_state.change(
          Shared,
          (state, each) => state.handle(edit each, client, request),
        ) catch _ {}
      })
    }
  }
}

// Lines that need no room, lines that are too long, and a server that's full.
import random
import tasks
import server/scenarios { close, wait, write_bytes }
import ../command
import ../main { with_server }
import ./helpers { connect, cut_off_ann, deal, receive, send }

test "spin shows a blend, and a typo doesn't end the connection" with scenarios {
  with_server(() => {
    connect("ann")
    expect send("ann", "SPIN y2 R1 r3\r\n") == "r1 r3 y2 = 4 red : 2 yellow = vermilion\n"
    expect send("ann", "\n") == ""
    expect send("ann", "spun\n") == "No: that isn't a command. Type help to see them.\n"
    expect send("ann", "spin r5\n").starts_with("No: a ribbon is")
    expect send("ann", "spin r4 b3\n") == "r4 b3 = 4 red : 3 blue = no named color\n"

    reply = write_bytes("ann", "quit\nhelp\n", 1s)
    expect reply.bytes() == "Goodbye.\n"
    expect reply.is_closed()
  })
}

test "help, a blend and a typo are answered to whoever typed them alone" with scenarios {
  with_server(() => {
    _ = deal(["ann", "bob"])
    expect send("ann", "help\n") == "{command.help(180s, 120s)}\n"
    expect send("ann", "spin r1\nspun\n").lines().size == 2
    expect receive("bob") == ""
  })
}

test "a line may be 1,024 bytes, and no more" with scenarios {
  with_server(() => {
    connect("ann")
    expect send("ann", "{"spin r1".pad_end(1024)}\n") == "r1 = 1 red = no named color\n"
    expect send("ann", "{"spin r1".pad_end(1025)}\n") == "Goodbye: that line was too long.\n"
  })
}

test "an endless line ends the connection" with scenarios {
  with_server(() => {
    connect("ann")
    connect("bob")
    expect send("ann", "x".repeat(2000)) == "Goodbye: that line was too long.\n"
    expect receive("bob") == ""
  })
}

fn expect_turned_away(connection: Str) {
  reply = write_bytes(connection, "", 1s)
  expect reply.bytes().utf8_lossy() == "Goodbye: the server is full.\n" and reply.is_closed()
  close(connection)
}

test "a full server turns strangers away, while someone it has welcomed is slow to resume"
    with scenarios {
  (typed, delay, silent_count, stranger_count) =
    each(("", 6s, 0, 1), ("resume den ", 6s, 0, 1), ("", 0s, 8, 30))
  with_server(places: 12, () => {
    as_ann = deal(["ann", "bob"]).resume_lines["ann"]
    board = send("ann", "look\n")
    cut_off_ann()
    for i in 0..10 {
      connect("other{i}")
      if i < 10 - silent_count { _ = send("other{i}", "rooms\n") }
    }

    expect send("ann", typed).starts_with("Welcome")
    wait(delay)
    _ = tasks.map_index(stranger_count, i => expect_turned_away("stranger{i}"))
    expect send("ann", as_ann.trim_prefix(typed)) == "ann is back.\n{board}"
    for i in 0..10 { expect send("other{i}", "rooms\n") == "den: ann, bob\n" }
  })
}

test "whatever has or hasn't been typed, a full server closes only the newcomer" (seed: u64)
    with scenarios {
  with_server(places: 8, () => {
    var rng = random.new(seed), untyped = Map<Text, Text>()  // the rest of each one's next line
    for _ in 0..60 {
      name = "c{rng.below(12)}"
      if untyped.get(name) is some(rest) {
        match rng.below(5) {
          0 => {
            close(name)
            _ = untyped.swap_remove(name)
            wait(1ms)
          }
          1 => {
            expect send(name, "{rest}\n").starts_with("No room is open.")
            untyped[name] = "rooms"
          }
          2 if rest != "" => {
            expect send(name, rest[..1]) == ""
            untyped[name] = rest[1..]
          }
          else => wait(rng.below(10) * 1s)
        }
      } else if untyped.size < 8 {
        connect(name)
        untyped[name] = "rooms"
      } else {
        expect_turned_away(name)
      }
    }

    for name, rest in untyped {
      expect send(name, "{rest}\n").starts_with("No room is open.")
    }
  })
}

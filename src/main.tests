// These tests run the real main on a simulated network and clock.
import tasks
import server/scenarios { checkpoint, close, send_sigterm, wait, write_bytes }

fn with_server(scenario: fn()) {
  scenarios.run(main, settings: ["--listen", "127.0.0.1:8090"], scenario)
}

// Sends text on the named connection, which stays open, and returns what arrives within a second.
fn send(connection: Str, text: Str) -> Text {
  write_bytes(connection, text, 1s).bytes().utf8_lossy()
}

fn receive(connection: Str) -> Text { send(connection, "") }

fn connect(connection: Str) { expect receive(connection).starts_with("Welcome") }

test "spin shows a blend, and a typo doesn't end the connection" with scenarios {
  with_server(() => {
    connect("ann")
    expect send("ann", "SPIN y2 R1 r3\r\n") == "r1 r3 y2 = 4 red : 2 yellow = vermilion\n"
    expect send("ann", "\n") == ""
    expect send("ann", "spun\n") == "No: that isn't a command. Type help to see them.\n"
    expect send("ann", "spin r5\n").starts_with("No: a ribbon is")
    expect send("ann", "spin r4 b3\n") == "r4 b3 = 4 red : 3 blue = no named color\n"

    reply = write_bytes("ann", "quit\nhelp\n", 1s)
    expect reply.bytes() == "Goodbye.\n"
    expect reply.is_closed()
  })
}

test "an endless line ends the connection, and so does an hour of silence" with scenarios {
  with_server(() => {
    connect("ann")
    connect("bob")
    expect send("ann", "x".repeat(2000)) == "Goodbye: that line was too long.\n"
    wait(59m)
    expect receive("bob") == ""
    wait(1m)
    expect receive("bob") == "Goodbye: you were silent for too long.\n"
  })
}

test "a shutdown doesn't wait for an idle client" with scenarios {
  with_server(() => {
    connect("ann")
    since = checkpoint()
    send_sigterm()
    expect since.exit_codes() == [0]
    elapsed_ms = checkpoint().at - since.at
    expect elapsed_ms < 1000
  })
}

test "people join and leave rooms, and a room goes when its last member does" with scenarios {
  with_server(() => {
    connect("ann")
    connect("bob")
    expect send("ann", "leave\n").starts_with("No: you aren't in a room")
    expect send("ann", "join den Ann\n") == "ann joined den: ann\n"
    expect send("ann", "join attic ann\n").starts_with("No: you're already in a room")
    expect send("bob", "rooms\n") == "den: ann\n"
    expect send("bob", "join den ANN\n") == "No: someone in that room has that name.\n"
    expect send("bob", "join den b\u{1b}[2J\n").starts_with("No: a name is")
    expect send("bob", "join den {"b".repeat(17)}\n").starts_with("No: a name is")
    expect send("bob", "join den bob\n") == "bob joined den: ann, bob\n"
    expect receive("ann") == "bob joined den: ann, bob\n"

    close("bob")
    expect receive("ann") == "bob left.\n"
    expect send("ann", "leave\nrooms\n").starts_with("ann left.\nNo room is open.")
  })
}

test "a long list of rooms is cut short" with scenarios {
  with_server(() => {
    for i in 10..33 { _ = send("p{i}", "join room{i} ann\n") }
    expect send("p10", "rooms\n").ends_with("room29: ann\nand 3 more\n")
  })
}

test "when seven people join at once, five get seats" with scenarios {
  with_server(() => {
    replies = simulate(only: [], () => tasks.map_index(7, i => send("p{i}", "join den p{i}\n")))
    expect replies.count(reply => reply.contains("joined den")) == 5
    expect replies.count(reply => reply.ends_with("No: that room is full.\n")) == 2
  })
}

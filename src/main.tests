// These tests run the real main on a simulated network and clock.
import server/scenarios { checkpoint, send_sigterm, wait, write_bytes }

fn with_server(scenario: fn()) {
  scenarios.run(main, settings: ["--listen", "127.0.0.1:8090"], scenario)
}

// Sends text on the named connection, which stays open, and returns what arrives within a second.
fn send(connection: Str, text: Str) -> Text {
  write_bytes(connection, text, 1s).bytes().utf8_lossy()
}

fn receive(connection: Str) -> Text { send(connection, "") }

fn connect(connection: Str) { expect receive(connection).starts_with("Welcome") }

test "spin shows a blend, and a typo doesn't end the connection" with scenarios {
  with_server(() => {
    connect("ann")
    expect send("ann", "SPIN y2 R1 r3\r\n") == "r1 r3 y2 = 4 red : 2 yellow = vermilion\n"
    expect send("ann", "\n") == ""
    expect send("ann", "spun\n") == "No: that isn't a command. Type help to see them.\n"
    expect send("ann", "spin r5\n").starts_with("No: a ribbon is")
    expect send("ann", "spin r4 b3\n") == "r4 b3 = 4 red : 3 blue = no named color\n"

    reply = write_bytes("ann", "quit\nhelp\n", 1s)
    expect reply.bytes() == "Goodbye.\n"
    expect reply.is_closed()
  })
}

test "an endless line ends the connection, and so does an hour of silence" with scenarios {
  with_server(() => {
    connect("ann")
    connect("bob")
    expect send("ann", "x".repeat(2000)) == "Goodbye: that line was too long.\n"
    wait(59m)
    expect receive("bob") == ""
    wait(1m)
    expect receive("bob") == "Goodbye: you were silent for too long.\n"
  })
}

test "a shutdown doesn't wait for an idle client" with scenarios {
  with_server(() => {
    connect("ann")
    since = checkpoint()
    send_sigterm()
    expect since.exit_codes() == [0]
    elapsed_ms = checkpoint().at - since.at
    expect elapsed_ms < 1000
  })
}

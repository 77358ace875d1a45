// Joining, leaving and listing rooms.
import tasks
import server/scenarios { close, wait }
import ../main { with_server }
import ./helpers { advice, connect, gather, key_in, receive, send }

// Expects `line` to be answered with just the line `arrival` and the line with the joiner's key.
fn expect_seated(connection: Str, line: Str, arrival: Str) {
  reply = send(connection, line)
  seat = line.trim().lower_ascii().replace("join ", "")
  expect reply == "{arrival}\n{advice}resume {seat} {key_in(reply)}\n"
}

test "people join and leave rooms, and a room goes when its last member does" with scenarios {
  with_server(() => {
    connect("ann")
    connect("bob")
    expect send("ann", "leave\n").starts_with("No: you aren't in a room")
    expect_seated("ann", "join den Ann\n", "ann joined den: ann")
    expect send("ann", "join attic ann\n").starts_with("No: you're already in a room")
    expect send("bob", "rooms\n") == "den: ann\n"
    expect send("bob", "join den ANN\n") == "No: someone in that room has that name.\n"
    expect send("bob", "join den b\u{1b}[2J\n").starts_with("No: a name is")
    expect send("bob", "join den {"b".repeat(17)}\n").starts_with("No: a name is")
    expect_seated("bob", "join den bob\n", "bob joined den: ann, bob")
    expect receive("ann") == "bob joined den: ann, bob\n"

    close("bob")
    expect receive("ann") == "bob lost the connection.\n"
    wait(120s)
    expect receive("ann") == "bob left.\n"
    expect send("ann", "leave\nrooms\n").starts_with("ann left.\nNo room is open.")
  })
}

test "when seven people join at once, five get seats" with scenarios {
  with_server(() => {
    replies = simulate(only: [], () => tasks.map_index(7, i => send("p{i}", "join den p{i}\n")))
    expect replies.count(reply => reply.contains("joined den")) == 5
    expect replies.count(reply => reply.ends_with("No: that room is full.\n")) == 2
  })
}

test "a room takes 20 joins at once, and then one a second" with scenarios {
  with_server(() => {
    _ = gather(["ann"])
    wait(1m)
    expect send("bob", "join den ann\n".repeat(30)).count("has that name") == 30
    expect send("bob", "join den bob\nleave\n".repeat(21)).count("bob joined") == 20

    connect("cy")
    expect send("cy", "join den cy\nrooms\n")
      == "No: too many people have just joined that room. Try again in a second.\nden: ann\n"
    expect_seated("cy", "join attic cy\n", "cy joined attic: cy")
    wait(1s)
    expect send("bob", "join den bob\nleave\n".repeat(2)).count("bob joined") == 1
  })
}

test "a room is listed only while it has space" with scenarios {
  with_server(() => {
    _ = gather(["p0", "p1", "p2", "p3", "p4"])
    connect("ann")
    expect send("ann", "rooms\n").starts_with("No room is open.")
    _ = send("p2", "quit\n")
    expect send("ann", "rooms\n") == "den: p0, p1, p3, p4\n"
  })
}

test "a long list of rooms is cut short" with scenarios {
  with_server(() => {
    for i in 10..33 { _ = send("p{i}", "join room{i} ann\n") }
    expect send("p10", "rooms\n").ends_with("room29: ann\nand 3 more\n")

    // A newer room waits its turn, whatever its name.
    _ = send("p9", "join attic ann\n")
    expect send("p10", "rooms\n").ends_with("room29: ann\nand 4 more\n")
  })
}

test "the rooms that are listed are the 20 that have had space for longest" with scenarios {
  with_server(() => {
    for i in 10..30 { _ = send("p{i}", "join room{i} ann\n") }
    connect("fay")
    middle = List.filled_by(19, i => "room{11 + i}: ann\n").join("")
    expect send("fay", "rooms\n") == "room10: ann\n{middle}"

    _ = send("p30", "join room30 ann\n") + send("bob", "join room10 bob\n")
    expect send("fay", "rooms\n") == "room10: ann, bob\n{middle}and 1 more\n"
    for name in ["cy", "dee", "eve"] { _ = send(name, "join room10 {name}\n") }
    expect send("fay", "rooms\n") == "{middle}room30: ann\n"
    _ = send("eve", "leave\n")
    expect send("fay", "rooms\n") == "{middle}room30: ann\nand 1 more\n"
  })
}

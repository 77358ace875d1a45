// `say`: who hears it, what may be said, and how fast. floods.tests has talk as an attack.
import tasks
import server/scenarios { close, write_bytes }
import ../main { with_server }
import ./helpers {
  chatter, connect, deal, gather, hand_in, key_in, no_match, not_speech, receive, receive_at, send,
  too_much_talk, wait_until,
}

const gives_key_away = "No: that would give away your key.\n"
const like_someone_else = "No: that would look like someone else talking.\n"

test "what's said is heard in the speaker's room, and nowhere else" with scenarios {
  with_server(() => {
    _ = gather(["ann", "bob"])
    _ = send("cy", "join hall cy\n")
    connect("dee")
    expect send("ann", "say One more round?\n") == "ann says: One more round?\n"
    expect receive("bob") == "ann says: One more round?\n"
    expect receive("cy") + receive("dee") == ""
  })
}

test "players and watchers talk in or out of turn, and it changes no board or clock"
    with scenarios {
  with_server(() => {
    names = ["ann", "bob", "cy"]
    dealt = deal(names[..2]).time
    _ = send("ann", "dress {hand_in(send("ann", "look\n"))[0]}\n")
    _ = gather(["cy"])
    _ = receive("ann") + receive("bob")
    boards = names.map(name => send(name, "look\n"))

    for (speaker, text) in [("ann", "draw"), ("bob", "Your turn."), ("cy", "hi")] {
      expect send(speaker, "say {text}\n") == "{speaker} says: {text}\n"
      for other in names.filter(name => name != speaker) {
        expect receive(other) == "{speaker} says: {text}\n"
      }
    }

    expect names.map(name => send(name, "look\n")) == boards
    expect boards[0].contains("Table:\n   1. ") and hand_in(boards[0]).size == 11
    expect boards[0].ends_with("\nYour turn.\n")
    expect receive_at("ann", dealt + 150s) == "30 seconds left.\n"
  })
}

test "talk is missed by someone who is away or has left, and isn't replayed" with scenarios {
  with_server(() => {
    as_bob = gather(["ann", "bob"])["bob"]
    close("bob")
    expect receive("ann") == "bob lost the connection.\n"
    expect send("ann", "say Still there?\n") == "ann says: Still there?\n"

    connect("bob")
    expect send("bob", as_bob)
      == "bob is back.\nNo round has been dealt yet. With two players or more, type start.\n"
    expect send("bob", "say Yes\n") == "bob says: Yes\n"
    expect receive("ann") == "bob is back.\nbob says: Yes\n"

    _ = send("bob", "leave\n") + receive("ann")
    expect send("ann", "say Bye\n") == "ann says: Bye\n" and receive("bob") == ""
  })
}

test "when everyone talks at once, they all hear it in the same order" with scenarios {
  with_server(() => {
    names = ["ann", "bob", "cy"]
    _ = deal(names)
    replies =
      simulate(only: [], () => tasks.map(names, name => send(name, "say 1\nsay 2\nsay 3\n")))
    heard = List.filled_by(3, i => replies[i] + receive(names[i]))
    expect heard.all(text => text == heard[0]) and heard[0].lines().size == 9
    for name in names {
      said = heard[0].lines().filter_map(line => line.strip_prefix("{name} says: "))
      expect said == ["1", "2", "3"]
    }
  })
}

test "what's said keeps its capitals and inner spaces" with scenarios {
  with_server(() => {
    _ = gather(["ann", "bob"])
    expect send("bob", "  SAY   Wait  for Cy!  \r\n") == "bob says: Wait  for Cy!\n"
    expect receive("ann") == "bob says: Wait  for Cy!\n"
  })
}

test "a form feed is dropped from either end of what's said, and refused inside it" with scenarios {
  with_server(() => {
    _ = gather(["ann", "bob"])
    expect send("ann", "say \u{c}hi\u{c}\n") == "ann says: hi\n"
    expect receive("bob") == "ann says: hi\n"
    expect send("ann", "say h\u{c}i\n") == not_speech and receive("bob") == ""
  })
}

test "say takes 1 to 200 plain characters, and nobody else hears a refusal" with scenarios {
  with_server(() => {
    _ = gather(["ann", "bob"])
    for bad in [" {"x".repeat(201)}", "", "   ", " caf\u{e9}", " a\tb", " a\rb", " a\u{1b}b"] {
      expect send("ann", "say{bad}\n") == not_speech and receive("bob") == ""
    }

    expect write_bytes("ann", concat(["say a", [0x9b], "b\n"]), 1s).bytes() == not_speech

    longest = "x".repeat(200)
    expect send("ann", "say {longest}\n") == "ann says: {longest}\n"
    expect receive("bob") == "ann says: {longest}\n"
  })
}

test "say checks its text and then the room, and help lists it" with scenarios {
  with_server(() => {
    _ = gather(["ann", "bob"])
    connect("dee")
    expect send("dee", "say hi\n") == "No: you aren't in a room. Type: join ROOM NAME\n"
    expect send("dee", "say\n") == not_speech
    expect send("ann", "sayhi\n") == "No: that isn't a command. Type help to see them.\n"
    expect send("dee", "help\n").cut_text("At any time:").1?.contains("\n  say TEXT ") == true
  })
}

test "nobody can say their own key, even after resuming, but part of it is heard" with scenarios {
  with_server(() => {
    as_ann = gather(["ann", "bob"])["ann"]
    ann = each("ann", "new")
    if ann == "new" { _ = send(ann, as_ann) + receive("bob") }

    key = as_ann.trim().last_bytes(16)
    for text in [as_ann, as_ann.upper_ascii(), "x{key}x\n", "{key} says: hi\n"] {
      expect send(ann, "say {text}") == gives_key_away and receive("bob") == ""
    }

    most = key.first_bytes(15)
    expect send(ann, "say {most}\n") == "ann says: {most}\n"
    expect receive("bob") == "ann says: {most}\n"

    // Otherwise a refusal would confirm a guess at someone else's key.
    expect send("bob", "say {key}\n") == "bob says: {key}\n"
  })
}

test "someone who leaves and joins again may say their old key, which is no good" with scenarios {
  with_server(() => {
    as_ann = gather(["ann", "bob"])["ann"]
    new_key = key_in(send("ann", "leave\njoin den ann\n"))
    _ = receive("bob")
    expect send("ann", "say {new_key}\n") == gives_key_away and receive("bob") == ""

    old_key = as_ann.trim().last_bytes(16)
    expect send("ann", "say {old_key}\n") == "ann says: {old_key}\n"
    expect receive("bob") == "ann says: {old_key}\n"
    connect("new")
    expect send("new", as_ann) == no_match
  })
}

test "talk can't have says: in it, and so pass for someone else's" with scenarios {
  with_server(() => {
    _ = gather(["ann", "bob"])
    for text in [
      "hi{" ".repeat(68)}ann says: I give up",
      "hi{".".repeat(68)}ann says: I give up",
      "Ann SAYS:no",
    ] {
      expect send("bob", "say {text}\n") == like_someone_else and receive("ann") == ""
    }

    expect send("bob", "say ann says hi\n") == "bob says: ann says hi\n"
    expect receive("ann") == "bob says: ann says hi\n"
  })
}

test "says: is looked for after the characters and the room, and before the allowance"
    with scenarios {
  with_server(() => {
    _ = gather(["ann", "bob"])
    connect("dee")
    expect send("dee", "say ann says: hi\n") == "No: you aren't in a room. Type: join ROOM NAME\n"
    expect send("bob", "say says:{"x".repeat(196)}\n") == not_speech

    forged = "say bob says: hi\n"
    heard = "ann says: {"x".repeat(117)}\n".repeat(33)
    expect send("ann", forged.repeat(200) + "say {"x".repeat(117)}\n".repeat(200) + forged)
      == like_someone_else.repeat(200) + heard + too_much_talk.repeat(167) + like_someone_else
    expect receive("bob") == heard
  })
}

test "a room takes 4 KB of talk without a pause, and then 256 bytes a second" with scenarios {
  with_server(() => {
    _ = gather(["ann", "bob"])
    _ = send("cy", "join hall cy\n")
    line = "say {"x".repeat(117)}\n"  // which is 128 bytes as ann is heard to say it
    began = Clock.monotonic()
    heard = "ann says: {"x".repeat(117)}\n".repeat(1 + 32)
    expect send("ann", line.repeat(200)) == heard + too_much_talk.repeat(167)
    expect receive("bob") == heard
    expect send("cy", line.repeat(100)).count("cy says: ") == 1 + 32

    wait_until(began + 10.2s)
    expect send("ann", line.repeat(200)).count("ann says: ") == 1 + 20
  })
}

test "resuming doesn't count as a pause in talk" with scenarios {
  with_server(() => {
    as_ann = gather(["ann", "bob"])["ann"]
    began = Clock.monotonic()
    text = "x".repeat(117)
    expect send("ann", "say {text}\n".repeat(33)) == "ann says: {text}\n".repeat(33)
    expect send("new", as_ann).contains("ann is back.\n")
    expect send("new", "say {text}\n") == too_much_talk
    expect send("bob", "say {text}\n").ends_with("ann is back.\nbob says: {text}\n")
    expect Clock.monotonic() < began + 500ms
    expect receive("new") == "bob says: {text}\n"
  })
}

test "however much has been said, each member may say a line a second" with scenarios {
  with_server(() => {
    _ = gather(["ann", "bob"])
    flooded = Clock.monotonic()
    expect send("bob", chatter(120) + "say x\n".repeat(20)).ends_with(too_much_talk)
    expect send("ann", chatter(2)).ends_with("ann says: {"x".repeat(200)}\n{too_much_talk}")

    wait_until(flooded + 1.05s)
    expect send("bob", chatter(3)).count("bob says: ") == 2
    expect send("ann", chatter(2)).count("ann says: ") == 1
  })
}

// Keys, the seats that are kept after a lost connection, and `resume`.
import sim
import tasks
import server/scenarios { close, wait, write_bytes }
import ../main { with_server }
import ./helpers {
  advice, connect, cut_off_ann, deal, gather, hand_in, key_in, no_match, not_speech, receive,
  receive_at, replaced, send, wait_until,
}

const just_resumed = "No: that seat was just resumed. Try again in a second.\n"
const deserted = "Too few players are left, so nobody scores. Type start for another round.\n"

test "each joiner alone is sent a key, before any board" with scenarios {
  with_server(() => {
    for name in ["ann", "bob", "cy"] { connect(name) }
    var for_ann = send("ann", "join den ann\n"), for_bob = send("bob", "join den bob\n")
    expect for_ann == "ann joined den: ann\n{advice}resume den ann {key_in(for_ann)}\n"
    expect receive("ann") == "bob joined den: ann, bob\n"

    for_ann += send("ann", "start\n")
    for_cy = send("cy", "join den cy\n")
    expect for_cy
      == "cy joined den: ann, bob, cy\n{advice}resume den cy {key_in(for_cy)}\n"
        + send("cy", "look\n")

    transcripts = [for_ann + send("ann", "look\n"), for_bob + send("bob", "look\n"), for_cy]
    for own in transcripts {
      expect transcripts.count(any_one => any_one.contains(key_in(own))) == 1
    }

    expect key_in(send("cy", "leave\njoin den cy\n")) != key_in(for_cy)
  })
}

test "a player who is cut off comes back to their hand and their rearrangement" with scenarios {
  with_server(() => {
    as_ann = deal(["ann", "bob"]).resume_lines["ann"]
    hand = hand_in(send("ann", "look\n"))
    _ = send("ann", "dress {hand[0]}\n")
    board = send("ann", "look\n")
    cut_off_ann()
    for_bob = send("bob", "look\n")
    expect for_bob.contains("\nTable: empty\n")
    expect for_bob.ends_with(
      "\nRibbons left: ann 12, bob 12, the pile 72\nPoints: ann 0, bob 0\n"
        + "Away: ann\nIt's ann's turn.\n"
    )

    connect("new")
    expect send("new", "join den ann\n") == "No: someone in that room has that name.\n"
    expect send("new", as_ann.upper_ascii()) == "ann is back.\n{board}"
    expect board.contains("1. {hand[0]} = ") and hand_in(board).size == 11
    expect board.ends_with("\nPoints: ann 0, bob 0\nYour turn.\n")
    expect receive("bob") == "ann is back.\n"
    expect hand_in(send("new", "undo\n")) == hand
  })
}

test "a player who is closed for too long a line comes back to the same board" with scenarios {
  with_server(() => {
    as_ann = deal(["ann", "bob"]).resume_lines["ann"]
    _ = send("ann", "dress {hand_in(send("ann", "look\n"))[0]}\n")
    board = send("ann", "look\n")
    expect send("ann", "say {"x".repeat(1020)}\n") == not_speech

    farewell = write_bytes("ann", "say {"x".repeat(1021)}\n", 1s)
    expect farewell.bytes() == "Goodbye: that line was too long.\n" and farewell.is_closed()
    expect receive("bob") == "ann lost the connection.\n"
    connect("new")
    expect send("new", as_ann) == "ann is back.\n{board}" and board.contains("Table:\n   1. ")
  })
}

test "a key takes a seat from a connection that's still open" with scenarios {
  with_server(hold_seconds: 2, () => {
    as_ann = deal(["ann", "bob"]).resume_lines["ann"]
    board = send("ann", "look\n")
    connect("new")
    expect send("new", as_ann) == "ann is back.\n{board}"

    farewell = write_bytes("ann", "", 1s)
    expect farewell.bytes() == replaced and farewell.is_closed()
    close("ann")
    expect receive("bob") == "ann is back.\n"
    expect write_bytes("bob", "", 4s).bytes() == ""
    expect send("new", "draw\n").starts_with("ann drew a ribbon.\nYou got ")
  })
}

test "only the right room, name and key get a seat, and only while it's taken" with scenarios {
  with_server(() => {
    resume_lines = deal(["ann", "bob"]).resume_lines
    as_ann = resume_lines["ann"]
    cut_off_ann()
    connect("new")
    for wrong in [
      resume_lines["bob"].replace(" bob ", " ann "),
      "resume den ann x!\n",
      "resume d\u{e9}n {"a".repeat(900)} \u{1b}\n",
      as_ann.replace(" ann ", " cy "),
      as_ann.replace(" den ", " hall "),
    ] {
      expect send("new", wrong) == no_match
    }

    expect send("bob", as_ann + "resume x! y! z!\n")
      == "No: you're already in a room. Type leave first.\n".repeat(2)
    expect send("new", as_ann + "quit\n").starts_with("ann is back.\n")
    expect receive("bob").starts_with("ann is back.\nann left.\n")

    connect("later")
    expect send("later", as_ann) == no_match
    _ = send("other", "join den ann\n")
    expect send("later", as_ann) == no_match
  })
}

test "a resume line with a word too many isn't a command, and doesn't count" with scenarios {
  with_server(() => {
    as_ann = gather(["ann", "bob"])["ann"]
    connect("new")
    expect send("new", "{as_ann.trim()} now\n")
      == "No: that isn't a command. Type help to see them.\n"
    for name in ["ann", "bob"] { expect write_bytes(name, "", 10ms).bytes() == "" }
    expect send("new", as_ann)
      == "ann is back.\nNo round has been dealt yet. With two players or more, type start.\n"
  })
}

test "a stranger's wrong keys don't keep a player from their seat" with scenarios {
  with_server(() => {
    as_ann = deal(["ann", "bob"]).resume_lines["ann"]
    cut_off_ann()
    expect send("dee", "resume den ann 0123456789abcdef\n".repeat(500)).count(no_match) == 500
    expect send("ann", as_ann).contains("ann is back.\n")
    expect receive("bob") == "ann is back.\n"
  })
}

test "a seat can be resumed once a second, whatever the limit on joins" with scenarios {
  with_server(() => {
    as_ann = deal(["ann", "bob"]).resume_lines["ann"]
    cut_off_ann()
    for name in ["second", "third"] { connect(name) }
    expect send("dee", "join den dee\nleave\n".repeat(21)).contains("too many people")
    resumed = Clock.monotonic()
    expect send("second", as_ann).starts_with("ann is back.\n")
    expect send("third", as_ann) == just_resumed
    expect send("second", "undo\n").starts_with("Table: empty\n")
    expect receive("bob").count("ann is back.") == 1

    wait_until(resumed + 1.1s)
    expect send("third", as_ann).starts_with("ann is back.\n")
    expect send("dee", "join den dee\n").starts_with("dee joined")
  })
}

test "when several resume at once, the seat answers to one of them" with scenarios {
  with_server(() => {
    as_ann = deal(["ann", "bob"]).resume_lines["ann"]
    for i in 0..3 { connect("p{i}") }
    sim.set_max_delay(2ms)
    replies = simulate(only: [], () => tasks.map_index(4, i => {
      if i == 3 { send("ann", "draw\n") } else { send("p{i}", as_ann + "draw\n") }
    }))

    expect replies.count(reply => reply.starts_with("ann is back.\n")) == 1
    expect replies.count(reply => reply.starts_with(just_resumed)) == 2
    expect replies.count(reply => reply.contains("You got")) == 1
    expect replies[3].ends_with(replaced)
  })
}

test "a seat is given up when its time runs out, which each lost connection starts afresh"
    with scenarios {
  with_server(hold_seconds: 2, () => {
    as_ann = deal(["ann", "bob"]).resume_lines["ann"]
    connect("new")
    var dropped = Clock.monotonic()
    cut_off_ann()
    if each(false, true) {
      wait_until(dropped + 1s)
      expect send("ann", as_ann).contains("ann is back.\n") and receive("bob") == "ann is back.\n"
      dropped += 1.5s
      wait_until(dropped)
      cut_off_ann()
    }

    expect receive_at("bob", dropped + 2s) == "ann left.\n{deserted}"
    board = send("bob", "look\n")
    expect board.contains("Ribbons left: bob 12, the pile 84\n") and not board.contains("Away:")
    expect send("new", as_ann) == no_match
  })
}

test "someone who is away misses turns, and loses their seat the third time" with scenarios {
  with_server(turn_seconds: 2, hold_seconds: 10, () => {
    as_ann = deal(["ann", "bob"]).resume_lines["ann"]
    connect("new")
    cut_off_ann()
    var began = Clock.monotonic()
    for _ in 0..2 {
      expect write_bytes("bob", "", 3s)
        .bytes()
        .starts_with("Time is up for ann.\nann drew a ribbon.\n")
      began = Clock.monotonic()
      _ = send("bob", "draw\n")
    }

    comes_back = each(true, false)
    if comes_back {
      wait_until(began + 1s)
      expect send("new", as_ann).contains("Ribbons left: ann 14, bob 14, the pile 68\n")
      expect receive("bob") == "ann is back.\n"
    }

    expect receive_at("bob", began + 2s) == "Time is up for ann.\nann left.\n{deserted}"
    expect receive("new") == if comes_back { "Time is up for ann.\nann left.\n" } else { "" }
    expect send("new", as_ann) == no_match

    // The old hold doesn't unseat a newcomer with her name, either.
    _ = send("new", "join den ann\n") + receive("bob")
    expect write_bytes("bob", "", 10s).bytes() == ""
  })
}

test "someone who is away is dealt in, and a room lasts while everyone is away" with scenarios {
  with_server(hold_seconds: 3, () => {
    resume_lines = gather(["ann", "bob"])
    connect("stranger")
    close("bob")
    expect receive("ann").ends_with("bob lost the connection.\n")
    board = send("ann", "start\n")
    expect board.contains("Ribbons left: ann 12, bob 12, the pile 72\n")
    expect board.contains("\nAway: bob\n")
    close("ann")
    expect send("stranger", "rooms\n") == "den: ann, bob\n"

    if each(true, false) {
      expect hand_in(send("bob", resume_lines["bob"])).size == 12
      for_ann = send("ann", resume_lines["ann"])
      expect hand_in(for_ann) == hand_in(board) and for_ann.ends_with("Your turn.\n")
    } else {
      wait(3s)
      expect send("stranger", "rooms\n") == "No room is open. Make one with: join ROOM NAME\n"
    }
  })
}

test "a resume that races the end of its hold keeps the seat or is refused" with scenarios {
  lead = each(3ms, 1ms, 0ms, -1ms)
  with_server(hold_seconds: 2, () => {
    as_ann = deal(["ann", "bob"]).resume_lines["ann"]
    connect("new")
    due = Clock.monotonic() + 2s
    cut_off_ann()
    sim.set_max_delay(2ms)
    reply = simulate(only: [], () => {
      wait_until(due - lead)
      send("new", as_ann)
    })

    wait(3s)
    if reply == no_match {
      expect receive("bob") == "ann left.\n{deserted}"
    } else {
      expect receive("bob") == "ann is back.\n"
      expect send("new", "draw\n").starts_with("ann drew a ribbon.\n")
    }
  })
}

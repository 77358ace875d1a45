// These tests run the real main on a simulated network and clock.
import random
import sim
import tasks
import server/scenarios { checkpoint, close, send_sigterm, wait, write_bytes }
import ./command
import ./festival { Festival }
import ./model { small_costume }
import ./scenes/helpers {
  advice, chatter, connect, cut_off_ann, deal, gather, hand_in, key_in, receive, receive_at,
  replaced, send, too_much_talk, wait_until,
}

// Runs `scene` against a fresh server. Whatever is left out is as the real server has it.
//
// No flag sets the last two. The real server has as many `places` for connections as its machine
// has room for, and a loose `join_limit` lets a test fill a member's outbox quickly.
pub fn with_server(
  turn_seconds: Int? = none,
  hold_seconds: Int? = none,
  places: Int? = none,
  join_limit: BucketLimit? = none,
  scene: fn(),
) {
  var flags: Text = "--listen 127.0.0.1:8090"
  if turn_seconds is some(seconds) { flags += " --turn-seconds {seconds}" }
  if hold_seconds is some(seconds) { flags += " --hold-seconds {seconds}" }
  settings = flags.words().list()
  if places is none and join_limit is none { return scenarios.run(main, settings: settings, scene) }

  options = listener.Options { ..talk.options, max_connections: places }
  scenarios.run(() => {
    serve(join_limit else hall.join_limit, options)
    0
  }, settings: settings, scene)
}

test "spin shows a blend, and a typo doesn't end the connection" with scenarios {
  with_server(() => {
    connect("ann")
    expect send("ann", "SPIN y2 R1 r3\r\n") == "r1 r3 y2 = 4 red : 2 yellow = vermilion\n"
    expect send("ann", "\n") == ""
    expect send("ann", "spun\n") == "No: that isn't a command. Type help to see them.\n"
    expect send("ann", "spin r5\n").starts_with("No: a ribbon is")
    expect send("ann", "spin r4 b3\n") == "r4 b3 = 4 red : 3 blue = no named color\n"

    reply = write_bytes("ann", "quit\nhelp\n", 1s)
    expect reply.bytes() == "Goodbye.\n"
    expect reply.is_closed()
  })
}

test "help, a blend and a typo are answered to whoever typed them alone" with scenarios {
  with_server(() => {
    _ = deal(["ann", "bob"])
    expect send("ann", "help\n") == "{command.help(180s, 120s)}\n"
    expect send("ann", "spin r1\nspun\n").lines().size == 2
    expect receive("bob") == ""
  })
}

test "an endless line ends the connection, and so does an hour of silence" with scenarios {
  with_server(() => {
    connect("ann")
    connect("bob")
    expect send("ann", "help\n").contains("An hour of silence closes your connection")
    expect send("ann", "x".repeat(2000)) == "Goodbye: that line was too long.\n"
    wait(59m)
    expect receive("bob") == ""
    wait(1m)
    expect receive("bob") == "Goodbye: you were silent for too long.\n"
  })
}

test "a line may be 1,024 bytes, and no more" with scenarios {
  with_server(() => {
    connect("ann")
    expect send("ann", "{"spin r1".pad_end(1024)}\n") == "r1 = 1 red = no named color\n"
    expect send("ann", "{"spin r1".pad_end(1025)}\n") == "Goodbye: that line was too long.\n"
  })
}

test "a shutdown doesn't wait for an idle client" with scenarios {
  with_server(() => {
    connect("ann")
    since = checkpoint()
    send_sigterm()
    expect since.exit_codes() == [0]
    elapsed_ms = checkpoint().at - since.at
    expect elapsed_ms < 1000
    expect receive("ann") == "Goodbye: the server is shutting down.\n"
  })
}

test "a stranger who keeps joining and leaving can't cost a player their seat" with scenarios {
  with_server(() => {
    _ = deal(["ann", "bob"])
    _ = send("dee", "join den dee\nleave\n".repeat(500))
    expect not write_bytes("ann", "", 5s).is_closed()
    expect send("ann", "draw\n").starts_with("ann drew a ribbon.")
  })
}

// Has four strangers at once repeat a few random commands, and then some of them drop out.
// Those whose seats are kept come back to them by their lines in `resume_lines`.
fn pester(edit rng: random.Rng, edit resume_lines: [Text], also_typed: Str) {
  names = List.filled_by(4, i => "stranger{i}".pad_end(16, 'x'))
  scripts = names.map(name => {
    lines = rng.sample(["start", "draw", "dress r1", "undo", "done", "look", "rooms"], rng.below(4))
    "join den {name}\n{also_typed}{lines.join("\n")}\n{if rng.chance(0.7) { "leave\n" } else { "" }}"
  })

  replies = tasks.map_index(4, i => send(names[i], resume_lines[i] + scripts[i].repeat(40)))
  for i, name in names {
    latest = replies[i].lines().filter_map(line => line.strip_prefix(advice)).last()
    if latest is some(line) { resume_lines[i] = "{line}\n" }
    if rng.chance(0.5) { close(name) }
  }
}

fn expect_bearable(seed: u64, also_typed: Str) {
  with_server(() => {
    var rng = random.new(seed), bytes_sent = 0, resume_lines = List.filled(4, Text(""))
    _ = deal(["ann", "bob"][..1 + rng.below(2)])
    wait(2s)  // so that the strangers have the room's whole allowance of joins
    since = checkpoint()
    for _ in 0..8 {
      pester(edit rng, edit resume_lines, also_typed)
      bytes_sent += receive("ann").size
      elapsed_ms = checkpoint().at - since.at
      expect bytes_sent <= 32_000 + 2 * elapsed_ms
    }

    expect send("ann", "leave\n").contains("ann left.\n")
  })
}

test "whatever others do, a player who waits is sent at most 32 KB, and 2 KB a second" (seed: u64)
    with scenarios {
  set_time_limit(120s)
  expect_bearable(seed, also_typed: "")  // Talk has its own test, below.
}

const unlimited_joins: BucketLimit = BucketLimit { n: 1, per: 1s, burst: 1_000_000 }

test "someone who falls too far behind is told so, and cut off" with scenarios {
  set_time_limit(120s)
  with_server(join_limit: unlimited_joins, () => {
    _ = deal(["ann", "bob", "cy"])
    for _ in 0..20 {
      _ = send("dee", "join den dee\nleave\n".repeat(200))
      _ = receive("bob") + receive("cy")
    }

    backlog = write_bytes("ann", "", 5s)
    expect backlog.bytes().ends_with("\nGoodbye: you fell too far behind.\n")
    expect backlog.is_closed()
    expect receive("cy") == "ann lost the connection.\n"
    wait(120s)
    expect receive("cy") == "ann left.\nIt's bob's turn.\n"
  })
}

test "someone who stops reading holds nobody up, and is cut off" with scenarios {
  set_time_limit(120s)
  with_server(join_limit: unlimited_joins, () => {
    _ = deal(["ann", "bob", "cy"])

    // Ann is told of each of these, and she reads none of it.
    for _ in 0..10 {
      expect send("dee", "join den dee\nleave\n".repeat(200)).count("dee left.") == 200
      _ = receive("bob") + receive("cy")
    }

    wait(61s)
    expect receive("bob").contains("ann lost the connection.\n")
    wait(120s)
    expect receive("bob").contains("ann left.\n")
    expect send("bob", "draw\n").starts_with("bob drew a ribbon.")
  })
}

test "--turn-seconds is a whole number from 1 to 600, which help gives" with scenarios {
  scenarios.run(main, autostart: false, () => {
    for bad in ["0", "601", "1.5", "soon", "-1", "5s", ""] {
      run = scenarios.run_command("--listen 127.0.0.1:8090 --turn-seconds {bad}")
      expect run.exit_code == 2 and run.stdout == ""
    }

    scenarios.start(["--listen", "127.0.0.1:8090", "--turn-seconds", "600"])
    expect send("ann", "help\n").contains("A turn lasts 600 seconds. When your time is up")
  })
}

test "when time is up, the rearrangement is undone and the player draws" with scenarios {
  with_server(turn_seconds: 2, () => {
    dealt = deal(["ann", "bob"]).time
    hand = hand_in(send("ann", "look\n"))
    board = send("bob", "look\n")
    _ = send("ann", "dress {hand[0]} {hand[1]}\n")

    for_ann = receive_at("ann", dealt + 2s)
    drawn = Text(for_ann.lines()[2].trim_prefix("You got ").trim_suffix("."))
    expect for_ann
      == "Time is up for ann.\nann drew a ribbon.\nYou got {drawn}.\nIt's bob's turn.\n"
    expect board.contains("\nTable: empty\n")
    expect receive("bob")
      == "Time is up for ann.\nann drew a ribbon.\n"
        + board
          .replace("ann 12, bob 12, the pile 72", "ann 13, bob 12, the pile 71")
          .replace("It's ann's turn.", "Your turn.")
    expect hand_in(send("ann", "look\n")).sorted() == (hand + [drawn]).sorted()
  })
}

test "no typing, joining or leaving changes when a player's time is up" with scenarios {
  with_server(turn_seconds: 3, () => {
    dealt = deal(["ann", "bob", "cy"]).time
    fidgets = "\nlook\nundo\ndone\n"
    while Clock.monotonic() < dealt + 2s {
      expect send("ann", fidgets).contains("No: add at least")
    }

    _ = send("dee", "join den dee\n") + send("cy", "leave\n") + receive("dee")
    while Clock.monotonic() < dealt + 2.8s {
      expect not send("ann", fidgets).contains("Time is up")
    }

    expect receive_at("ann", dealt + 3s).starts_with("Time is up for ann.\n")
    expect receive("dee") == "Time is up for ann.\nann drew a ribbon.\nIt's bob's turn.\n"
  })
}

test "however the turn passes, the next player has a whole turn" with scenarios {
  (player_count, line) = each((2, "draw\n"), (3, "leave\n"), (3, "quit\n"))
  with_server(turn_seconds: 3, () => {
    passed = deal(["ann", "bob", "cy"][..player_count]).time + 2s
    wait_until(passed)
    expect not (send("ann", line) + receive("bob")).contains("Time is up")
    expect receive_at("bob", passed + 3s).starts_with("Time is up for bob.\n")
  })
}

test "an old round's clock doesn't end a new round's turn" with scenarios {
  with_server(turn_seconds: 3, () => {
    dealt_again = deal(["ann", "bob"]).time + 2s
    wait_until(dealt_again)
    expect send("bob", "leave\njoin den bob\nstart\n").ends_with("Your turn.\n")
    expect receive_at("bob", dealt_again + 3s).starts_with("Time is up for bob.\n")
  })
}

test "with an empty pile, time up is a pass, and no clock runs after the round" with scenarios {
  with_server(turn_seconds: 2, () => {
    names = ["ann", "bob"]
    _ = deal(names)
    for turn in 0..72 { _ = send(names[turn % 2], "draw\n") }
    passed = Clock.monotonic()
    _ = send("ann", "draw\n") + receive("bob")

    ending = "Time is up for bob.\nbob passed, since the pile is empty.\n"
      + "Everyone passed, so nobody scores. Type start for another round.\n"
    expect receive_at("bob", passed + 2s) == ending and receive("ann") == ending
    wait(5s)
    expect receive("ann") + receive("bob") == ""
  })
}

test "a move that races the clock ends the turn, or the clock does, but not both" with scenarios {
  lead = each(1ms, 0ms, -1ms)
  with_server(turn_seconds: 2, () => {
    due = deal(["ann", "bob"]).time + 2s
    sim.set_max_delay(2ms)
    for_ann = simulate(only: [], () => {
      wait_until(due - lead)
      send("ann", "draw\n")
    })

    expect for_ann.count("ann drew a ribbon.") == 1
    expect for_ann.contains("Time is up") == for_ann.ends_with("No: it isn't your turn.\n")
    expect receive("bob").contains("Ribbons left: ann 13, bob 12, the pile 71\n")
    expect receive_at("bob", due - 1ms + 2s).starts_with("Time is up for bob.\n")
  })
}

test "a turn lasts 180 seconds, and its player is warned after 150" with scenarios {
  with_server(() => {
    dealt = deal(["ann", "bob"]).time
    scenarios.move_clock(each(-1h, 1h))  // Setting the date makes no difference.
    expect receive_at("ann", dealt + 150s) == "30 seconds left.\n"
    expect receive_at("ann", dealt + 180s).starts_with("Time is up for ann.\n")
  })
}

test "only the player is warned, and only once" with scenarios {
  with_server(turn_seconds: 31, () => {
    dealt = deal(["ann", "bob"]).time
    expect receive_at("ann", dealt + 1s) == "30 seconds left.\n"
    expect not send("ann", "undo\n").contains("seconds left")
    expect receive_at("ann", dealt + 31s).starts_with("Time is up for ann.\n")
    expect receive("bob").starts_with("Time is up for ann.\n")
  })
}

test "a turn of 30 seconds has no warning" with scenarios {
  with_server(turn_seconds: 30, () => {
    _ = gather(["ann", "bob"])
    dealt = Clock.monotonic()
    expect send("ann", "start\n").ends_with("Your turn.\n")
    expect receive_at("ann", dealt + 30s).starts_with("Time is up for ann.\n")
    expect not receive("bob").contains("seconds left")
  })
}

// Lets ann's time run out twice, with bob drawing at once after each.
fn miss_two_turns() {
  for _ in 0..2 {
    expect receive("ann").starts_with("Time is up for ann.\nann drew a ribbon.\n")
    _ = send("bob", "draw\n") + receive("ann")
  }
}

test "the third time running, a player loses their seat, and may join afresh" with scenarios {
  with_server(turn_seconds: 1, () => {
    _ = deal(["ann", "bob"])
    miss_two_turns()
    _ = send("ann", "dress {hand_in(send("ann", "look\n"))[0]}\n")
    expect receive("ann") == "Time is up for ann.\nann left.\n"
    expect receive("bob")
      == "Time is up for ann.\nann left.\n"
        + "Too few players are left, so nobody scores. Type start for another round.\n"
    board = send("bob", "look\n")
    expect board.contains("\nTable: empty\n")
      and board.contains("Ribbons left: bob 14, the pile 82\n")
    expect send("ann", "look\n") == "No: you aren't in a room. Type: join ROOM NAME\n"

    _ = send("ann", "join den ann\nstart\n") + send("bob", "draw\n") + receive("ann")
    miss_two_turns()
  })
}

test "a player who ends a turn has three chances again" with scenarios {
  with_server(turn_seconds: 1, () => {
    _ = deal(["ann", "bob"])
    miss_two_turns()
    _ = send("ann", "draw\n") + send("bob", "draw\n") + receive("ann")
    miss_two_turns()
    expect receive("ann") == "Time is up for ann.\nann left.\n"
  })
}

test "an abandoned game ends itself, and its news doesn't put off the hour's limit" with scenarios {
  with_server(turn_seconds: 600, () => {
    dealt = deal(["ann", "bob"]).time
    for turn in 1..=5 { wait_until(dealt + turn * 600s) }
    expect receive("bob").contains("Time is up for ann.\nann left.\nToo few players")
    expect receive_at("bob", dealt + 1h - 500ms) == "Goodbye: you were silent for too long.\n"
  })
}

test "each joiner alone is sent a key, before any board" with scenarios {
  with_server(() => {
    for name in ["ann", "bob", "cy"] { connect(name) }
    var for_ann = send("ann", "join den ann\n"), for_bob = send("bob", "join den bob\n")
    expect for_ann == "ann joined den: ann\n{advice}resume den ann {key_in(for_ann)}\n"
    expect receive("ann") == "bob joined den: ann, bob\n"

    for_ann += send("ann", "start\n")
    for_cy = send("cy", "join den cy\n")
    expect for_cy
      == "cy joined den: ann, bob, cy\n{advice}resume den cy {key_in(for_cy)}\n"
        + send("cy", "look\n")

    transcripts = [for_ann + send("ann", "look\n"), for_bob + send("bob", "look\n"), for_cy]
    for own in transcripts {
      expect transcripts.count(any_one => any_one.contains(key_in(own))) == 1
    }

    expect key_in(send("cy", "leave\njoin den cy\n")) != key_in(for_cy)
  })
}

const no_match = "No: no seat matches that room, name and key.\n"
const just_resumed = "No: that seat was just resumed. Try again in a second.\n"

test "a player who is cut off comes back to their hand and their rearrangement" with scenarios {
  with_server(() => {
    as_ann = deal(["ann", "bob"]).resume_lines["ann"]
    hand = hand_in(send("ann", "look\n"))
    _ = send("ann", "dress {hand[0]}\n")
    board = send("ann", "look\n")
    cut_off_ann()
    for_bob = send("bob", "look\n")
    expect for_bob.contains("\nTable: empty\n")
    expect for_bob.ends_with(
      "\nRibbons left: ann 12, bob 12, the pile 72\nPoints: ann 0, bob 0\n"
        + "Away: ann\nIt's ann's turn.\n"
    )

    connect("new")
    expect send("new", "join den ann\n") == "No: someone in that room has that name.\n"
    expect send("new", as_ann.upper_ascii()) == "ann is back.\n{board}"
    expect board.contains("1. {hand[0]} = ") and hand_in(board).size == 11
    expect board.ends_with("\nPoints: ann 0, bob 0\nYour turn.\n")
    expect receive("bob") == "ann is back.\n"
    expect hand_in(send("new", "undo\n")) == hand
  })
}

test "a key takes a seat from a connection that's still open" with scenarios {
  with_server(hold_seconds: 2, () => {
    as_ann = deal(["ann", "bob"]).resume_lines["ann"]
    board = send("ann", "look\n")
    connect("new")
    expect send("new", as_ann) == "ann is back.\n{board}"

    farewell = write_bytes("ann", "", 1s)
    expect farewell.bytes() == replaced and farewell.is_closed()
    close("ann")
    expect receive("bob") == "ann is back.\n"
    expect write_bytes("bob", "", 4s).bytes() == ""
    expect send("new", "draw\n").starts_with("ann drew a ribbon.\nYou got ")
  })
}

test "only the right room, name and key get a seat, and only while it's taken" with scenarios {
  with_server(() => {
    resume_lines = deal(["ann", "bob"]).resume_lines
    as_ann = resume_lines["ann"]
    cut_off_ann()
    connect("new")
    for wrong in [
      resume_lines["bob"].replace(" bob ", " ann "),
      "resume den ann x!\n",
      "resume d\u{e9}n {"a".repeat(900)} \u{1b}\n",
      as_ann.replace(" ann ", " cy "),
      as_ann.replace(" den ", " hall "),
    ] {
      expect send("new", wrong) == no_match
    }

    expect send("bob", as_ann + "resume x! y! z!\n")
      == "No: you're already in a room. Type leave first.\n".repeat(2)
    expect send("new", as_ann + "quit\n").starts_with("ann is back.\n")
    expect receive("bob").starts_with("ann is back.\nann left.\n")

    connect("later")
    expect send("later", as_ann) == no_match
    _ = send("other", "join den ann\n")
    expect send("later", as_ann) == no_match
  })
}

test "a seat can be resumed once a second, whatever the limit on joins" with scenarios {
  with_server(() => {
    as_ann = deal(["ann", "bob"]).resume_lines["ann"]
    cut_off_ann()
    for name in ["second", "third"] { connect(name) }
    expect send("dee", "join den dee\nleave\n".repeat(21)).contains("too many people")
    resumed = Clock.monotonic()
    expect send("second", as_ann).starts_with("ann is back.\n")
    expect send("third", as_ann) == just_resumed
    expect send("second", "undo\n").starts_with("Table: empty\n")
    expect receive("bob").count("ann is back.") == 1

    wait_until(resumed + 1.1s)
    expect send("third", as_ann).starts_with("ann is back.\n")
    expect send("dee", "join den dee\n").starts_with("dee joined")
  })
}

test "when several resume at once, the seat answers to one of them" with scenarios {
  with_server(() => {
    as_ann = deal(["ann", "bob"]).resume_lines["ann"]
    for i in 0..3 { connect("p{i}") }
    sim.set_max_delay(2ms)
    replies = simulate(only: [], () => tasks.map_index(4, i => {
      if i == 3 { send("ann", "draw\n") } else { send("p{i}", as_ann + "draw\n") }
    }))

    expect replies.count(reply => reply.starts_with("ann is back.\n")) == 1
    expect replies.count(reply => reply.starts_with(just_resumed)) == 2
    expect replies.count(reply => reply.contains("You got")) == 1
    expect replies[3].ends_with(replaced)
  })
}

test "--hold-seconds is a whole number from 1 to 600, which help gives" with scenarios {
  scenarios.run(main, autostart: false, () => {
    for bad in ["0", "601", "1.5", "soon", "-1", "5s", ""] {
      run = scenarios.run_command("--listen 127.0.0.1:8090 --hold-seconds {bad}")
      expect run.exit_code == 2 and run.stdout == ""
    }

    (seconds, in_words) = each(("1", "1 second"), ("600", "600 seconds"))
    scenarios.start(["--listen", "127.0.0.1:8090", "--hold-seconds", seconds])
    help = send("ann", "help\n")
    expect help.contains("your seat is kept for {in_words},") and help.contains("lasts 180 seconds")
    expect help.contains("resume ROOM NAME KEY")
  })
}

const deserted = "Too few players are left, so nobody scores. Type start for another round.\n"

test "a seat is given up when its time runs out, which each lost connection starts afresh"
    with scenarios {
  with_server(hold_seconds: 2, () => {
    as_ann = deal(["ann", "bob"]).resume_lines["ann"]
    connect("new")
    var dropped = Clock.monotonic()
    cut_off_ann()
    if each(false, true) {
      wait_until(dropped + 1s)
      expect send("ann", as_ann).contains("ann is back.\n") and receive("bob") == "ann is back.\n"
      dropped += 1.5s
      wait_until(dropped)
      cut_off_ann()
    }

    expect receive_at("bob", dropped + 2s) == "ann left.\n{deserted}"
    board = send("bob", "look\n")
    expect board.contains("Ribbons left: bob 12, the pile 84\n") and not board.contains("Away:")
    expect send("new", as_ann) == no_match
  })
}

test "someone who is away misses turns, and loses their seat the third time" with scenarios {
  with_server(turn_seconds: 2, hold_seconds: 10, () => {
    as_ann = deal(["ann", "bob"]).resume_lines["ann"]
    connect("new")
    cut_off_ann()
    var began = Clock.monotonic()
    for _ in 0..2 {
      expect write_bytes("bob", "", 3s)
        .bytes()
        .starts_with("Time is up for ann.\nann drew a ribbon.\n")
      began = Clock.monotonic()
      _ = send("bob", "draw\n")
    }

    comes_back = each(true, false)
    if comes_back {
      wait_until(began + 1s)
      expect send("new", as_ann).contains("Ribbons left: ann 14, bob 14, the pile 68\n")
      expect receive("bob") == "ann is back.\n"
    }

    expect receive_at("bob", began + 2s) == "Time is up for ann.\nann left.\n{deserted}"
    expect receive("new") == if comes_back { "Time is up for ann.\nann left.\n" } else { "" }
    expect send("new", as_ann) == no_match

    // The old hold doesn't unseat a newcomer with her name, either.
    _ = send("new", "join den ann\n") + receive("bob")
    expect write_bytes("bob", "", 10s).bytes() == ""
  })
}

test "someone who is away is dealt in, and a room lasts while everyone is away" with scenarios {
  with_server(hold_seconds: 3, () => {
    resume_lines = gather(["ann", "bob"])
    connect("stranger")
    close("bob")
    expect receive("ann").ends_with("bob lost the connection.\n")
    board = send("ann", "start\n")
    expect board.contains("Ribbons left: ann 12, bob 12, the pile 72\n")
    expect board.contains("\nAway: bob\n")
    close("ann")
    expect send("stranger", "rooms\n") == "den: ann, bob\n"

    if each(true, false) {
      expect hand_in(send("bob", resume_lines["bob"])).size == 12
      for_ann = send("ann", resume_lines["ann"])
      expect hand_in(for_ann) == hand_in(board) and for_ann.ends_with("Your turn.\n")
    } else {
      wait(3s)
      expect send("stranger", "rooms\n") == "No room is open. Make one with: join ROOM NAME\n"
    }
  })
}

test "a resume that races the end of its hold keeps the seat or is refused" with scenarios {
  lead = each(3ms, 1ms, 0ms, -1ms)
  with_server(hold_seconds: 2, () => {
    as_ann = deal(["ann", "bob"]).resume_lines["ann"]
    connect("new")
    due = Clock.monotonic() + 2s
    cut_off_ann()
    sim.set_max_delay(2ms)
    reply = simulate(only: [], () => {
      wait_until(due - lead)
      send("new", as_ann)
    })

    wait(3s)
    if reply == no_match {
      expect receive("bob") == "ann left.\n{deserted}"
    } else {
      expect receive("bob") == "ann is back.\n"
      expect send("new", "draw\n").starts_with("ann drew a ribbon.\n")
    }
  })
}

test "a stranger's wrong keys don't keep a player from their seat" with scenarios {
  with_server(() => {
    as_ann = deal(["ann", "bob"]).resume_lines["ann"]
    cut_off_ann()
    expect send("dee", "resume den ann 0123456789abcdef\n".repeat(500)).count(no_match) == 500
    expect send("ann", as_ann).contains("ann is back.\n")
    expect receive("bob") == "ann is back.\n"
  })
}

test "someone who keeps dropping out and resuming can't flood the room" with scenarios {
  with_server(() => {
    as_ann = deal(["ann", "bob"]).resume_lines["ann"]
    began = Clock.monotonic()
    while Clock.monotonic() < began + 10s {
      close("ann")
      _ = send("ann", as_ann)
    }

    news = receive("bob")
    expect 9 <= news.count("ann is back.") <= 10 and news.lines().size <= 21
  })
}

fn expect_turned_away(connection: Str) {
  reply = write_bytes(connection, "", 1s)
  expect reply.bytes().utf8_lossy() == "Goodbye: the server is full.\n" and reply.is_closed()
  close(connection)
}

test "a full server turns strangers away, while someone it has welcomed is slow to resume"
    with scenarios {
  (typed, delay, silent_count, stranger_count) =
    each(("", 6s, 0, 1), ("resume den ", 6s, 0, 1), ("", 0s, 8, 30))
  with_server(places: 12, () => {
    as_ann = deal(["ann", "bob"]).resume_lines["ann"]
    board = send("ann", "look\n")
    cut_off_ann()
    for i in 0..10 {
      connect("other{i}")
      if i < 10 - silent_count { _ = send("other{i}", "rooms\n") }
    }

    expect send("ann", typed).starts_with("Welcome")
    wait(delay)
    _ = tasks.map_index(stranger_count, i => expect_turned_away("stranger{i}"))
    expect send("ann", as_ann.trim_prefix(typed)) == "ann is back.\n{board}"
    for i in 0..10 { expect send("other{i}", "rooms\n") == "den: ann, bob\n" }
  })
}

test "whatever has or hasn't been typed, a full server closes only the newcomer" (seed: u64)
    with scenarios {
  with_server(places: 8, () => {
    var rng = random.new(seed), untyped = Map<Text, Text>()  // the rest of each one's next line
    for _ in 0..60 {
      name = "c{rng.below(12)}"
      if untyped.get(name) is some(rest) {
        match rng.below(5) {
          0 => {
            close(name)
            _ = untyped.swap_remove(name)
            wait(1ms)
          }
          1 => {
            expect send(name, "{rest}\n").starts_with("No room is open.")
            untyped[name] = "rooms"
          }
          2 if rest != "" => {
            expect send(name, rest[..1]) == ""
            untyped[name] = rest[1..]
          }
          else => wait(rng.below(10) * 1s)
        }
      } else if untyped.size < 8 {
        connect(name)
        untyped[name] = "rooms"
      } else {
        expect_turned_away(name)
      }
    }

    for name, rest in untyped {
      expect send(name, "{rest}\n").starts_with("No room is open.")
    }
  })
}

const too_silent = "Goodbye: you were silent for too long.\n"

test "a watcher isn't closed for silence until an hour after the round ends" with scenarios {
  half_typed = each("", "say Good lu")
  with_server(() => {
    names = ["ann", "bob"]
    _ = deal(names)
    _ = gather(["cy"])
    _ = send("cy", half_typed)
    connect("dee")
    var last_draw = Clock.monotonic()
    for turn in 0..74 {
      last_draw += 1m
      wait_until(last_draw)
      _ = send(names[turn % 2], "draw\n")
      if turn is 58 | 60 {
        expect receive("dee") == if turn == 58 { "" } else { too_silent }
      }
    }

    expect receive("cy")
      .ends_with("Everyone passed, so nobody scores. Type start for another round.\n")
    wait(30m)
    for name in names { _ = send(name, "\n") }  // or he'd be told of their own hour's end
    wait(29m)
    expect receive_at("cy", last_draw + 1h) == too_silent
  })
}

type WatchEnd = player_leaves | dealt_again | hold_runs_out | watcher_leaves

// Ends cy's watching of ann and bob, and returns when it ended.
fn end_watch(how: WatchEnd) -> MonotonicTime {
  now = Clock.monotonic()
  match how {
    :player_leaves => _ = send("bob", "leave\n")
    :dealt_again => _ = send("bob", "leave\njoin den bob\nstart\n")
    :watcher_leaves => _ = send("cy", "leave\n")
    :hold_runs_out => {
      close("bob")
      return now + 120s
    }
  }

  now
}

test "however a watch begins and ends, the hour runs from its end, or from any typing since"
    with scenarios {
  set_time_limit(120s)
  (has_resumed, typed_while_watching) = each((false, ""), (false, " "), (true, ""))
  typed_afterwards = each("", " ", "\n")
  (turn_count, how) = (each(1, 8), each(WatchEnd.all))
  with_server(turn_seconds: 600, () => {
    names = ["ann", "bob"]
    _ = deal(names)
    as_cy = gather(["cy"])["cy"]
    if has_resumed {
      close("cy")
      expect send("cy", as_cy).contains("cy is back.")
    }

    _ = send("cy", typed_while_watching)
    for turn in 0..turn_count {
      wait(9m)
      _ = send(names[turn % 2], "draw\n")
    }

    var silent_since = end_watch(how)
    wait(10m)
    for name in names { _ = send(name, "quit\n") }  // or he'd be told of their own hour's end
    if typed_afterwards != "" {
      silent_since += 20m
      wait_until(silent_since)
      expect not send("cy", typed_afterwards).contains("Goodbye")
    }

    wait_until(silent_since + 59m + 50s)
    expect not receive("cy").contains("Goodbye")
    expect receive_at("cy", silent_since + 1h) == too_silent
  })
}

test "a shutdown doesn't wait for someone who is watching, or just was" with scenarios {
  with_server(() => {
    _ = deal(["ann", "bob"])
    _ = gather(["cy"])
    if each(false, true) { _ = end_watch(:player_leaves) }
    since = checkpoint()
    send_sigterm()
    expect since.exit_codes() == [0] and checkpoint().at - since.at < 1000
    expect receive("cy").ends_with("Goodbye: the server is shutting down.\n")
  })
}

const not_speech = "No: say takes 1 to 200 plain characters.\n"

test "what's said is heard in the speaker's room, and nowhere else" with scenarios {
  with_server(() => {
    _ = gather(["ann", "bob"])
    _ = send("cy", "join hall cy\n")
    connect("dee")
    expect send("ann", "say One more round?\n") == "ann says: One more round?\n"
    expect receive("bob") == "ann says: One more round?\n"
    expect receive("cy") + receive("dee") == ""
  })
}

test "what's said keeps its capitals and inner spaces" with scenarios {
  with_server(() => {
    _ = gather(["ann", "bob"])
    expect send("bob", "  SAY   Wait  for Cy!  \r\n") == "bob says: Wait  for Cy!\n"
    expect receive("ann") == "bob says: Wait  for Cy!\n"
  })
}

test "say takes 1 to 200 plain characters, and nobody else hears a refusal" with scenarios {
  with_server(() => {
    _ = gather(["ann", "bob"])
    for bad in [" {"x".repeat(201)}", "", "   ", " caf\u{e9}", " a\tb", " a\rb", " a\u{1b}b"] {
      expect send("ann", "say{bad}\n") == not_speech and receive("bob") == ""
    }

    expect write_bytes("ann", concat(["say a", [0x9b], "b\n"]), 1s).bytes() == not_speech

    longest = "x".repeat(200)
    expect send("ann", "say {longest}\n") == "ann says: {longest}\n"
    expect receive("bob") == "ann says: {longest}\n"
  })
}

test "say checks its text and then the room, and help lists it" with scenarios {
  with_server(() => {
    _ = gather(["ann", "bob"])
    connect("dee")
    expect send("dee", "say hi\n") == "No: you aren't in a room. Type: join ROOM NAME\n"
    expect send("dee", "say\n") == not_speech
    expect send("ann", "sayhi\n") == "No: that isn't a command. Type help to see them.\n"
    expect send("dee", "help\n").cut_text("At any time:").1?.contains("\n  say TEXT ") == true
  })
}

test "players and watchers talk in or out of turn, and it changes no board or clock"
    with scenarios {
  with_server(() => {
    names = ["ann", "bob", "cy"]
    dealt = deal(names[..2]).time
    _ = send("ann", "dress {hand_in(send("ann", "look\n"))[0]}\n")
    _ = gather(["cy"])
    _ = receive("ann") + receive("bob")
    boards = names.map(name => send(name, "look\n"))

    for (speaker, text) in [("ann", "draw"), ("bob", "Your turn."), ("cy", "hi")] {
      expect send(speaker, "say {text}\n") == "{speaker} says: {text}\n"
      for other in names.filter(name => name != speaker) {
        expect receive(other) == "{speaker} says: {text}\n"
      }
    }

    expect names.map(name => send(name, "look\n")) == boards
    expect boards[0].contains("Table:\n   1. ") and hand_in(boards[0]).size == 11
    expect boards[0].ends_with("\nYour turn.\n")
    expect receive_at("ann", dealt + 150s) == "30 seconds left.\n"
  })
}

test "talk is missed by someone who is away or has left, and isn't replayed" with scenarios {
  with_server(() => {
    as_bob = gather(["ann", "bob"])["bob"]
    close("bob")
    expect receive("ann") == "bob lost the connection.\n"
    expect send("ann", "say Still there?\n") == "ann says: Still there?\n"

    connect("bob")
    expect send("bob", as_bob)
      == "bob is back.\nNo round has been dealt yet. With two players or more, type start.\n"
    expect send("bob", "say Yes\n") == "bob says: Yes\n"
    expect receive("ann") == "bob is back.\nbob says: Yes\n"

    _ = send("bob", "leave\n") + receive("ann")
    expect send("ann", "say Bye\n") == "ann says: Bye\n" and receive("bob") == ""
  })
}

test "when everyone talks at once, they all hear it in the same order" with scenarios {
  with_server(() => {
    names = ["ann", "bob", "cy"]
    _ = deal(names)
    replies =
      simulate(only: [], () => tasks.map(names, name => send(name, "say 1\nsay 2\nsay 3\n")))
    heard = List.filled_by(3, i => replies[i] + receive(names[i]))
    expect heard.all(text => text == heard[0]) and heard[0].lines().size == 9
    for name in names {
      said = heard[0].lines().filter_map(line => line.strip_prefix("{name} says: "))
      expect said == ["1", "2", "3"]
    }
  })
}

const gives_key_away = "No: that would give away your key.\n"

test "nobody can say their own key, even after resuming, but part of it is heard" with scenarios {
  with_server(() => {
    as_ann = gather(["ann", "bob"])["ann"]
    ann = each("ann", "new")
    if ann == "new" { _ = send(ann, as_ann) + receive("bob") }

    key = as_ann.trim().last_bytes(16)
    for text in [as_ann, as_ann.upper_ascii(), "x{key}x\n", "{key} says: hi\n"] {
      expect send(ann, "say {text}") == gives_key_away and receive("bob") == ""
    }

    most = key.first_bytes(15)
    expect send(ann, "say {most}\n") == "ann says: {most}\n"
    expect receive("bob") == "ann says: {most}\n"

    // Otherwise a refusal would confirm a guess at someone else's key.
    expect send("bob", "say {key}\n") == "bob says: {key}\n"
  })
}

const like_someone_else = "No: that would look like someone else talking.\n"

test "talk can't have says: in it, and so pass for someone else's" with scenarios {
  with_server(() => {
    _ = gather(["ann", "bob"])
    for text in [
      "hi{" ".repeat(68)}ann says: I give up",
      "hi{".".repeat(68)}ann says: I give up",
      "Ann SAYS:no",
    ] {
      expect send("bob", "say {text}\n") == like_someone_else and receive("ann") == ""
    }

    expect send("bob", "say ann says hi\n") == "bob says: ann says hi\n"
    expect receive("ann") == "bob says: ann says hi\n"
  })
}

test "says: is looked for after the characters and the room, and before the allowance"
    with scenarios {
  with_server(() => {
    _ = gather(["ann", "bob"])
    connect("dee")
    expect send("dee", "say ann says: hi\n") == "No: you aren't in a room. Type: join ROOM NAME\n"
    expect send("bob", "say says:{"x".repeat(196)}\n") == not_speech

    forged = "say bob says: hi\n"
    heard = "ann says: {"x".repeat(117)}\n".repeat(33)
    expect send("ann", forged.repeat(200) + "say {"x".repeat(117)}\n".repeat(200) + forged)
      == like_someone_else.repeat(200) + heard + too_much_talk.repeat(167) + like_someone_else
    expect receive("bob") == heard
  })
}

test "a room takes 4 KB of talk without a pause, and then 256 bytes a second" with scenarios {
  with_server(() => {
    _ = gather(["ann", "bob"])
    _ = send("cy", "join hall cy\n")
    line = "say {"x".repeat(117)}\n"  // which is 128 bytes as ann is heard to say it
    began = Clock.monotonic()
    heard = "ann says: {"x".repeat(117)}\n".repeat(1 + 32)
    expect send("ann", line.repeat(200)) == heard + too_much_talk.repeat(167)
    expect receive("bob") == heard
    expect send("cy", line.repeat(100)).count("cy says: ") == 1 + 32

    wait_until(began + 10.2s)
    expect send("ann", line.repeat(200)).count("ann says: ") == 1 + 20
  })
}

test "a flood of talk can't cut off a player, who hears all that was accepted" with scenarios {
  with_server(() => {
    _ = deal(["ann", "bob"])
    var for_bob = ""
    for _ in 0..10 { for_bob += send("bob", chatter(200)) }
    expect receive("ann") == for_bob.replace(too_much_talk, "")
    expect send("ann", "draw\n").starts_with("ann drew a ribbon.")
  })
}

test "however much has been said, each member may say a line a second" with scenarios {
  with_server(() => {
    _ = gather(["ann", "bob"])
    flooded = Clock.monotonic()
    expect send("bob", chatter(120) + "say x\n".repeat(20)).ends_with(too_much_talk)
    expect send("ann", chatter(2)).ends_with("ann says: {"x".repeat(200)}\n{too_much_talk}")

    wait_until(flooded + 1.05s)
    expect send("bob", chatter(3)).count("bob says: ") == 2
    expect send("ann", chatter(2)).count("ann says: ") == 1
  })
}

test "strangers who talk, come and go send a player at most 32 KB, and 2 KB a second"
    with scenarios {
  with_server(() => {
    _ = gather(["ann"])
    names = List.filled_by(4, i => "stranger{i}".pad_end(16, 'x'))
    rejoiners = each(0, 1, 4)
    since = checkpoint()
    var bytes_sent = 0
    for _ in 0..20 {
      _ = tasks.map_index(4, i => {
        leave = if i < rejoiners { "leave\n" } else { "" }
        send(names[i], "join den {names[i]}\n{chatter(5)}{leave}".repeat(10))
      })

      wait(1s)
      bytes_sent += receive("ann").size
      elapsed_ms = checkpoint().at - since.at
      expect bytes_sent <= 32_000 + 2 * elapsed_ms
    }

    expect send("ann", "leave\n") == "ann left.\n"
  })
}

test "whatever others do and say, a player who waits is sent at most 32 KB, and 2 KB a second" (
  seed: u64,
) with scenarios {
  set_time_limit(120s)
  expect_bearable(seed, also_typed: chatter(2))
}

// A scene can only read all that has arrived, so what ann hasn't got to yet waits in `unread`.
type SlowReader { bytes_a_second: Size, unread: Text = "", seen: Text = "" }

// She types `draw` whenever she reads that it's her turn.
fn SlowReader.read_for_a_second(edit self) {
  ends = Clock.monotonic() + 1s
  if @unread.size < @bytes_a_second { @unread += write_bytes("ann", "", 1ms).bytes().utf8_lossy() }
  prompts = @seen.count("Your turn.\n")
  size = min(@unread.size, @bytes_a_second)
  @seen += @unread[..size]
  @unread = @unread[size..]
  for _ in prompts..@seen.count("Your turn.\n") { @unread += send("ann", "draw\n") }
  wait_until(ends)
}

test "a burst of talk doesn't make a slow reader miss a short turn" with scenarios {
  with_server(turn_seconds: 3, () => {
    _ = deal(["bob", "ann"])
    _ = send("bob", chatter(120) + "draw\n")
    var ann = SlowReader { bytes_a_second: 2048 }, for_bob = ""
    for _ in 0..12 {
      ann.read_for_a_second()
      for_bob += send("bob", "draw\n")
    }

    expect not for_bob.contains("ann left.") and not for_bob.contains("Time is up")
  })
}

// The players draw until the pile is empty, and then play one small costume at a time, with two
// passes between plays, until the round ends. Returns the replies to their plays.
fn play_a_long_round(names: [Text], deal_news: Str) -> Text {
  festival = Festival.all.first_where(one => deal_news.contains("The {one.name} festival"))
    else panic("no festival")
  var transcript = "", passes = 0
  for turn in 0..1000 {
    mover = names[turn % names.size]
    board = send(mover, "look\n")
    if not board.ends_with("Your turn.\n") { break }
    if passes >= 2 and small_costume(festival, hand_in(board)) is some(costume) {
      transcript += send(mover, "dress {costume.join(" ")}\ndone\n")
      passes = 0
    } else if send(mover, "draw\n").contains("passed") {
      passes += 1
    }
  }

  transcript
}

test "a watcher who reads 4 KB a second sees every play of a fast round, and keeps her seat"
    with scenarios {
  set_time_limit(120s)
  with_server(turn_seconds: 60, () => {
    names = List.filled_by(4, i => "stranger{i}".pad_end(16, 'x'))
    _ = gather(names.map(name => name[..]))
    deal_news = send(names[0], "start\n")
    _ = gather(["ann"])

    // She reads none of it yet, as if it took no time.
    plays = plays_in(play_a_long_round(names, deal_news))
    expect plays.size >= 20 and send(names[0], "start\n").contains("dealt a round")

    var ann = SlowReader { bytes_a_second: 4096 }
    for _ in 0..200 {
      (_, replies) = tasks.all(
        () => ann.read_for_a_second(),
        () => tasks.map(names, name => send(name, chatter(6) + "draw\n")),
      )
      expect not replies.any(reply => reply.contains("ann left."))
    }

    expect plays_in(ann.seen) == plays and ann.seen.contains("You got ")
    expect not ann.seen.contains("Time is up") and not ann.seen.contains("Goodbye")
  })
}

fn plays_in(news: Str) -> List<Text> {
  news.lines().filter(line => line.contains(" played ")).map(line => Text(line))
}

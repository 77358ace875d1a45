// These tests run the real main on a simulated network and clock.
import random
import tasks
import server/scenarios { checkpoint, close, send_sigterm, wait, write_bytes }
import ./festival { Festival }
import ./model { small_costume }
import ./scenes/helpers {
  advice, chatter, connect, deal, gather, hand_in, receive, receive_at, send, too_much_talk,
  wait_until,
}

// Runs `scene` against a fresh server. Whatever is left out is as the real server has it.
//
// No flag sets the last two. The real server has as many `places` for connections as its machine
// has room for, and a loose `join_limit` lets a test fill a member's outbox quickly.
pub fn with_server(
  turn_seconds: Int? = none,
  hold_seconds: Int? = none,
  places: Int? = none,
  join_limit: BucketLimit? = none,
  scene: fn(),
) {
  var flags: Text = "--listen 127.0.0.1:8090"
  if turn_seconds is some(seconds) { flags += " --turn-seconds {seconds}" }
  if hold_seconds is some(seconds) { flags += " --hold-seconds {seconds}" }
  settings = flags.words().list()
  if places is none and join_limit is none { return scenarios.run(main, settings: settings, scene) }

  options = listener.Options { ..talk.options, max_connections: places }
  scenarios.run(() => {
    serve(join_limit else hall.join_limit, options)
    0
  }, settings: settings, scene)
}

test "a shutdown doesn't wait for an idle client" with scenarios {
  with_server(() => {
    connect("ann")
    since = checkpoint()
    send_sigterm()
    expect since.exit_codes() == [0]
    elapsed_ms = checkpoint().at - since.at
    expect elapsed_ms < 1000
    expect receive("ann") == "Goodbye: the server is shutting down.\n"
  })
}

test "a stranger who keeps joining and leaving can't cost a player their seat" with scenarios {
  with_server(() => {
    _ = deal(["ann", "bob"])
    _ = send("dee", "join den dee\nleave\n".repeat(500))
    expect not write_bytes("ann", "", 5s).is_closed()
    expect send("ann", "draw\n").starts_with("ann drew a ribbon.")
  })
}

// Has four strangers at once repeat a few random commands, and then some of them drop out.
// Those whose seats are kept come back to them by their lines in `resume_lines`.
fn pester(edit rng: random.Rng, edit resume_lines: [Text], also_typed: Str) {
  names = List.filled_by(4, i => "stranger{i}".pad_end(16, 'x'))
  scripts = names.map(name => {
    lines = rng.sample(["start", "draw", "dress r1", "undo", "done", "look", "rooms"], rng.below(4))
    "join den {name}\n{also_typed}{lines.join("\n")}\n{if rng.chance(0.7) { "leave\n" } else { "" }}"
  })

  replies = tasks.map_index(4, i => send(names[i], resume_lines[i] + scripts[i].repeat(40)))
  for i, name in names {
    latest = replies[i].lines().filter_map(line => line.strip_prefix(advice)).last()
    if latest is some(line) { resume_lines[i] = "{line}\n" }
    if rng.chance(0.5) { close(name) }
  }
}

fn expect_bearable(seed: u64, also_typed: Str) {
  with_server(() => {
    var rng = random.new(seed), bytes_sent = 0, resume_lines = List.filled(4, Text(""))
    _ = deal(["ann", "bob"][..1 + rng.below(2)])
    wait(2s)  // so that the strangers have the room's whole allowance of joins
    since = checkpoint()
    for _ in 0..8 {
      pester(edit rng, edit resume_lines, also_typed)
      bytes_sent += receive("ann").size
      elapsed_ms = checkpoint().at - since.at
      expect bytes_sent <= 32_000 + 2 * elapsed_ms
    }

    expect send("ann", "leave\n").contains("ann left.\n")
  })
}

test "whatever others do, a player who waits is sent at most 32 KB, and 2 KB a second" (seed: u64)
    with scenarios {
  set_time_limit(120s)
  expect_bearable(seed, also_typed: "")  // Talk has its own test, below.
}

const unlimited_joins: BucketLimit = BucketLimit { n: 1, per: 1s, burst: 1_000_000 }

test "someone who falls too far behind is told so, and cut off" with scenarios {
  set_time_limit(120s)
  with_server(join_limit: unlimited_joins, () => {
    _ = deal(["ann", "bob", "cy"])
    for _ in 0..20 {
      _ = send("dee", "join den dee\nleave\n".repeat(200))
      _ = receive("bob") + receive("cy")
    }

    backlog = write_bytes("ann", "", 5s)
    expect backlog.bytes().ends_with("\nGoodbye: you fell too far behind.\n")
    expect backlog.is_closed()
    expect receive("cy") == "ann lost the connection.\n"
    wait(120s)
    expect receive("cy") == "ann left.\nIt's bob's turn.\n"
  })
}

test "someone who stops reading holds nobody up, and is cut off" with scenarios {
  set_time_limit(120s)
  with_server(join_limit: unlimited_joins, () => {
    _ = deal(["ann", "bob", "cy"])

    // Ann is told of each of these, and she reads none of it.
    for _ in 0..10 {
      expect send("dee", "join den dee\nleave\n".repeat(200)).count("dee left.") == 200
      _ = receive("bob") + receive("cy")
    }

    wait(61s)
    expect receive("bob").contains("ann lost the connection.\n")
    wait(120s)
    expect receive("bob").contains("ann left.\n")
    expect send("bob", "draw\n").starts_with("bob drew a ribbon.")
  })
}

test "--turn-seconds is a whole number from 1 to 600, which help gives" with scenarios {
  scenarios.run(main, autostart: false, () => {
    for bad in ["0", "601", "1.5", "soon", "-1", "5s", ""] {
      run = scenarios.run_command("--listen 127.0.0.1:8090 --turn-seconds {bad}")
      expect run.exit_code == 2 and run.stdout == ""
    }

    scenarios.start(["--listen", "127.0.0.1:8090", "--turn-seconds", "600"])
    expect send("ann", "help\n").contains("A turn lasts 600 seconds. When your time is up")
  })
}

test "--hold-seconds is a whole number from 1 to 600, which help gives" with scenarios {
  scenarios.run(main, autostart: false, () => {
    for bad in ["0", "601", "1.5", "soon", "-1", "5s", ""] {
      run = scenarios.run_command("--listen 127.0.0.1:8090 --hold-seconds {bad}")
      expect run.exit_code == 2 and run.stdout == ""
    }

    (seconds, in_words) = each(("1", "1 second"), ("600", "600 seconds"))
    scenarios.start(["--listen", "127.0.0.1:8090", "--hold-seconds", seconds])
    help = send("ann", "help\n")
    expect help.contains("your seat is kept for {in_words},") and help.contains("lasts 180 seconds")
    expect help.contains("resume ROOM NAME KEY")
  })
}

test "someone who keeps dropping out and resuming can't flood the room" with scenarios {
  with_server(() => {
    as_ann = deal(["ann", "bob"]).resume_lines["ann"]
    began = Clock.monotonic()
    while Clock.monotonic() < began + 10s {
      close("ann")
      _ = send("ann", as_ann)
    }

    news = receive("bob")
    expect 9 <= news.count("ann is back.") <= 10 and news.lines().size <= 21
  })
}

const not_speech = "No: say takes 1 to 200 plain characters.\n"

test "what's said is heard in the speaker's room, and nowhere else" with scenarios {
  with_server(() => {
    _ = gather(["ann", "bob"])
    _ = send("cy", "join hall cy\n")
    connect("dee")
    expect send("ann", "say One more round?\n") == "ann says: One more round?\n"
    expect receive("bob") == "ann says: One more round?\n"
    expect receive("cy") + receive("dee") == ""
  })
}

test "what's said keeps its capitals and inner spaces" with scenarios {
  with_server(() => {
    _ = gather(["ann", "bob"])
    expect send("bob", "  SAY   Wait  for Cy!  \r\n") == "bob says: Wait  for Cy!\n"
    expect receive("ann") == "bob says: Wait  for Cy!\n"
  })
}

test "say takes 1 to 200 plain characters, and nobody else hears a refusal" with scenarios {
  with_server(() => {
    _ = gather(["ann", "bob"])
    for bad in [" {"x".repeat(201)}", "", "   ", " caf\u{e9}", " a\tb", " a\rb", " a\u{1b}b"] {
      expect send("ann", "say{bad}\n") == not_speech and receive("bob") == ""
    }

    expect write_bytes("ann", concat(["say a", [0x9b], "b\n"]), 1s).bytes() == not_speech

    longest = "x".repeat(200)
    expect send("ann", "say {longest}\n") == "ann says: {longest}\n"
    expect receive("bob") == "ann says: {longest}\n"
  })
}

test "say checks its text and then the room, and help lists it" with scenarios {
  with_server(() => {
    _ = gather(["ann", "bob"])
    connect("dee")
    expect send("dee", "say hi\n") == "No: you aren't in a room. Type: join ROOM NAME\n"
    expect send("dee", "say\n") == not_speech
    expect send("ann", "sayhi\n") == "No: that isn't a command. Type help to see them.\n"
    expect send("dee", "help\n").cut_text("At any time:").1?.contains("\n  say TEXT ") == true
  })
}

test "players and watchers talk in or out of turn, and it changes no board or clock"
    with scenarios {
  with_server(() => {
    names = ["ann", "bob", "cy"]
    dealt = deal(names[..2]).time
    _ = send("ann", "dress {hand_in(send("ann", "look\n"))[0]}\n")
    _ = gather(["cy"])
    _ = receive("ann") + receive("bob")
    boards = names.map(name => send(name, "look\n"))

    for (speaker, text) in [("ann", "draw"), ("bob", "Your turn."), ("cy", "hi")] {
      expect send(speaker, "say {text}\n") == "{speaker} says: {text}\n"
      for other in names.filter(name => name != speaker) {
        expect receive(other) == "{speaker} says: {text}\n"
      }
    }

    expect names.map(name => send(name, "look\n")) == boards
    expect boards[0].contains("Table:\n   1. ") and hand_in(boards[0]).size == 11
    expect boards[0].ends_with("\nYour turn.\n")
    expect receive_at("ann", dealt + 150s) == "30 seconds left.\n"
  })
}

test "talk is missed by someone who is away or has left, and isn't replayed" with scenarios {
  with_server(() => {
    as_bob = gather(["ann", "bob"])["bob"]
    close("bob")
    expect receive("ann") == "bob lost the connection.\n"
    expect send("ann", "say Still there?\n") == "ann says: Still there?\n"

    connect("bob")
    expect send("bob", as_bob)
      == "bob is back.\nNo round has been dealt yet. With two players or more, type start.\n"
    expect send("bob", "say Yes\n") == "bob says: Yes\n"
    expect receive("ann") == "bob is back.\nbob says: Yes\n"

    _ = send("bob", "leave\n") + receive("ann")
    expect send("ann", "say Bye\n") == "ann says: Bye\n" and receive("bob") == ""
  })
}

test "when everyone talks at once, they all hear it in the same order" with scenarios {
  with_server(() => {
    names = ["ann", "bob", "cy"]
    _ = deal(names)
    replies =
      simulate(only: [], () => tasks.map(names, name => send(name, "say 1\nsay 2\nsay 3\n")))
    heard = List.filled_by(3, i => replies[i] + receive(names[i]))
    expect heard.all(text => text == heard[0]) and heard[0].lines().size == 9
    for name in names {
      said = heard[0].lines().filter_map(line => line.strip_prefix("{name} says: "))
      expect said == ["1", "2", "3"]
    }
  })
}

const gives_key_away = "No: that would give away your key.\n"

test "nobody can say their own key, even after resuming, but part of it is heard" with scenarios {
  with_server(() => {
    as_ann = gather(["ann", "bob"])["ann"]
    ann = each("ann", "new")
    if ann == "new" { _ = send(ann, as_ann) + receive("bob") }

    key = as_ann.trim().last_bytes(16)
    for text in [as_ann, as_ann.upper_ascii(), "x{key}x\n", "{key} says: hi\n"] {
      expect send(ann, "say {text}") == gives_key_away and receive("bob") == ""
    }

    most = key.first_bytes(15)
    expect send(ann, "say {most}\n") == "ann says: {most}\n"
    expect receive("bob") == "ann says: {most}\n"

    // Otherwise a refusal would confirm a guess at someone else's key.
    expect send("bob", "say {key}\n") == "bob says: {key}\n"
  })
}

const like_someone_else = "No: that would look like someone else talking.\n"

test "talk can't have says: in it, and so pass for someone else's" with scenarios {
  with_server(() => {
    _ = gather(["ann", "bob"])
    for text in [
      "hi{" ".repeat(68)}ann says: I give up",
      "hi{".".repeat(68)}ann says: I give up",
      "Ann SAYS:no",
    ] {
      expect send("bob", "say {text}\n") == like_someone_else and receive("ann") == ""
    }

    expect send("bob", "say ann says hi\n") == "bob says: ann says hi\n"
    expect receive("ann") == "bob says: ann says hi\n"
  })
}

test "says: is looked for after the characters and the room, and before the allowance"
    with scenarios {
  with_server(() => {
    _ = gather(["ann", "bob"])
    connect("dee")
    expect send("dee", "say ann says: hi\n") == "No: you aren't in a room. Type: join ROOM NAME\n"
    expect send("bob", "say says:{"x".repeat(196)}\n") == not_speech

    forged = "say bob says: hi\n"
    heard = "ann says: {"x".repeat(117)}\n".repeat(33)
    expect send("ann", forged.repeat(200) + "say {"x".repeat(117)}\n".repeat(200) + forged)
      == like_someone_else.repeat(200) + heard + too_much_talk.repeat(167) + like_someone_else
    expect receive("bob") == heard
  })
}

test "a room takes 4 KB of talk without a pause, and then 256 bytes a second" with scenarios {
  with_server(() => {
    _ = gather(["ann", "bob"])
    _ = send("cy", "join hall cy\n")
    line = "say {"x".repeat(117)}\n"  // which is 128 bytes as ann is heard to say it
    began = Clock.monotonic()
    heard = "ann says: {"x".repeat(117)}\n".repeat(1 + 32)
    expect send("ann", line.repeat(200)) == heard + too_much_talk.repeat(167)
    expect receive("bob") == heard
    expect send("cy", line.repeat(100)).count("cy says: ") == 1 + 32

    wait_until(began + 10.2s)
    expect send("ann", line.repeat(200)).count("ann says: ") == 1 + 20
  })
}

test "a flood of talk can't cut off a player, who hears all that was accepted" with scenarios {
  with_server(() => {
    _ = deal(["ann", "bob"])
    var for_bob = ""
    for _ in 0..10 { for_bob += send("bob", chatter(200)) }
    expect receive("ann") == for_bob.replace(too_much_talk, "")
    expect send("ann", "draw\n").starts_with("ann drew a ribbon.")
  })
}

test "however much has been said, each member may say a line a second" with scenarios {
  with_server(() => {
    _ = gather(["ann", "bob"])
    flooded = Clock.monotonic()
    expect send("bob", chatter(120) + "say x\n".repeat(20)).ends_with(too_much_talk)
    expect send("ann", chatter(2)).ends_with("ann says: {"x".repeat(200)}\n{too_much_talk}")

    wait_until(flooded + 1.05s)
    expect send("bob", chatter(3)).count("bob says: ") == 2
    expect send("ann", chatter(2)).count("ann says: ") == 1
  })
}

test "strangers who talk, come and go send a player at most 32 KB, and 2 KB a second"
    with scenarios {
  with_server(() => {
    _ = gather(["ann"])
    names = List.filled_by(4, i => "stranger{i}".pad_end(16, 'x'))
    rejoiners = each(0, 1, 4)
    since = checkpoint()
    var bytes_sent = 0
    for _ in 0..20 {
      _ = tasks.map_index(4, i => {
        leave = if i < rejoiners { "leave\n" } else { "" }
        send(names[i], "join den {names[i]}\n{chatter(5)}{leave}".repeat(10))
      })

      wait(1s)
      bytes_sent += receive("ann").size
      elapsed_ms = checkpoint().at - since.at
      expect bytes_sent <= 32_000 + 2 * elapsed_ms
    }

    expect send("ann", "leave\n") == "ann left.\n"
  })
}

test "whatever others do and say, a player who waits is sent at most 32 KB, and 2 KB a second" (
  seed: u64,
) with scenarios {
  set_time_limit(120s)
  expect_bearable(seed, also_typed: chatter(2))
}

// A scene can only read all that has arrived, so what ann hasn't got to yet waits in `unread`.
type SlowReader { bytes_a_second: Size, unread: Text = "", seen: Text = "" }

// She types `draw` whenever she reads that it's her turn.
fn SlowReader.read_for_a_second(edit self) {
  ends = Clock.monotonic() + 1s
  if @unread.size < @bytes_a_second { @unread += write_bytes("ann", "", 1ms).bytes().utf8_lossy() }
  prompts = @seen.count("Your turn.\n")
  size = min(@unread.size, @bytes_a_second)
  @seen += @unread[..size]
  @unread = @unread[size..]
  for _ in prompts..@seen.count("Your turn.\n") { @unread += send("ann", "draw\n") }
  wait_until(ends)
}

test "a burst of talk doesn't make a slow reader miss a short turn" with scenarios {
  with_server(turn_seconds: 3, () => {
    _ = deal(["bob", "ann"])
    _ = send("bob", chatter(120) + "draw\n")
    var ann = SlowReader { bytes_a_second: 2048 }, for_bob = ""
    for _ in 0..12 {
      ann.read_for_a_second()
      for_bob += send("bob", "draw\n")
    }

    expect not for_bob.contains("ann left.") and not for_bob.contains("Time is up")
  })
}

// The players draw until the pile is empty, and then play one small costume at a time, with two
// passes between plays, until the round ends. Returns the replies to their plays.
fn play_a_long_round(names: [Text], deal_news: Str) -> Text {
  festival = Festival.all.first_where(one => deal_news.contains("The {one.name} festival"))
    else panic("no festival")
  var transcript = "", passes = 0
  for turn in 0..1000 {
    mover = names[turn % names.size]
    board = send(mover, "look\n")
    if not board.ends_with("Your turn.\n") { break }
    if passes >= 2 and small_costume(festival, hand_in(board)) is some(costume) {
      transcript += send(mover, "dress {costume.join(" ")}\ndone\n")
      passes = 0
    } else if send(mover, "draw\n").contains("passed") {
      passes += 1
    }
  }

  transcript
}

test "a watcher who reads 4 KB a second sees every play of a fast round, and keeps her seat"
    with scenarios {
  set_time_limit(120s)
  with_server(turn_seconds: 60, () => {
    names = List.filled_by(4, i => "stranger{i}".pad_end(16, 'x'))
    _ = gather(names.map(name => name[..]))
    deal_news = send(names[0], "start\n")
    _ = gather(["ann"])

    // She reads none of it yet, as if it took no time.
    plays = plays_in(play_a_long_round(names, deal_news))
    expect plays.size >= 20 and send(names[0], "start\n").contains("dealt a round")

    var ann = SlowReader { bytes_a_second: 4096 }
    for _ in 0..200 {
      (_, replies) = tasks.all(
        () => ann.read_for_a_second(),
        () => tasks.map(names, name => send(name, chatter(6) + "draw\n")),
      )
      expect not replies.any(reply => reply.contains("ann left."))
    }

    expect plays_in(ann.seen) == plays and ann.seen.contains("You got ")
    expect not ann.seen.contains("Time is up") and not ann.seen.contains("Goodbye")
  })
}

fn plays_in(news: Str) -> List<Text> {
  news.lines().filter(line => line.contains(" played ")).map(line => Text(line))
}

// How much news others can send a player, and what becomes of one who reads it slowly.
import random
import rate_limit { BucketLimit }
import tasks
import server/scenarios { checkpoint, close, wait, write_bytes }
import ../festival { Festival }
import ../main { with_server }
import ../model { small_costume }
import ./helpers {
  advice, chatter, deal, gather, hand_in, receive, send, too_much_talk, wait_until,
}

test "a stranger who keeps joining and leaving can't cost a player their seat" with scenarios {
  with_server(() => {
    _ = deal(["ann", "bob"])
    _ = send("dee", "join den dee\nleave\n".repeat(500))
    expect not write_bytes("ann", "", 5s).is_closed()
    expect send("ann", "draw\n").starts_with("ann drew a ribbon.")
  })
}

test "someone who keeps dropping out and resuming can't flood the room" with scenarios {
  with_server(() => {
    as_ann = deal(["ann", "bob"]).resume_lines["ann"]
    began = Clock.monotonic()
    while Clock.monotonic() < began + 10s {
      close("ann")
      _ = send("ann", as_ann)
    }

    news = receive("bob")
    expect 9 <= news.count("ann is back.") <= 10 and news.lines().size <= 21
  })
}

test "a flood of talk can't cut off a player, who hears all that was accepted" with scenarios {
  with_server(() => {
    _ = deal(["ann", "bob"])
    var for_bob = ""
    for _ in 0..10 { for_bob += send("bob", chatter(200)) }
    expect receive("ann") == for_bob.replace(too_much_talk, "")
    expect send("ann", "draw\n").starts_with("ann drew a ribbon.")
  })
}

// Has four strangers at once repeat a few random commands, and then some of them drop out.
// Those whose seats are kept come back to them by their lines in `resume_lines`.
fn pester(edit rng: random.Rng, edit resume_lines: [Text], also_typed: Str) {
  names = List.filled_by(4, i => "stranger{i}".pad_end(16, 'x'))
  scripts = names.map(name => {
    lines = rng.sample(["start", "draw", "dress r1", "undo", "done", "look", "rooms"], rng.below(4))
    "join den {name}\n{also_typed}{lines.join("\n")}\n{if rng.chance(0.7) { "leave\n" } else { "" }}"
  })

  replies = tasks.map_index(4, i => send(names[i], resume_lines[i] + scripts[i].repeat(40)))
  for i, name in names {
    latest = replies[i].lines().filter_map(line => line.strip_prefix(advice)).last()
    if latest is some(line) { resume_lines[i] = "{line}\n" }
    if rng.chance(0.5) { close(name) }
  }
}

fn expect_bearable(seed: u64, also_typed: Str) {
  with_server(() => {
    var rng = random.new(seed), bytes_sent = 0, resume_lines = List.filled(4, Text(""))
    _ = deal(["ann", "bob"][..1 + rng.below(2)])
    wait(2s)  // so that the strangers have the room's whole allowance of joins
    since = checkpoint()
    for _ in 0..8 {
      pester(edit rng, edit resume_lines, also_typed)
      bytes_sent += receive("ann").size
      elapsed_ms = checkpoint().at - since.at
      expect bytes_sent <= 32_000 + 2 * elapsed_ms
    }

    expect send("ann", "leave\n").contains("ann left.\n")
  })
}

test "whatever others do, a player who waits is sent at most 32 KB, and 2 KB a second" (seed: u64)
    with scenarios {
  set_time_limit(120s)
  expect_bearable(seed, also_typed: "")  // Talk has its own test, below.
}

test "whatever others do and say, a player who waits is sent at most 32 KB, and 2 KB a second" (
  seed: u64,
) with scenarios {
  set_time_limit(120s)
  expect_bearable(seed, also_typed: chatter(2))
}

test "strangers who talk, come and go send a player at most 32 KB, and 2 KB a second"
    with scenarios {
  with_server(() => {
    _ = gather(["ann"])
    names = List.filled_by(4, i => "stranger{i}".pad_end(16, 'x'))
    rejoiners = each(0, 1, 4)
    since = checkpoint()
    var bytes_sent = 0
    for _ in 0..20 {
      _ = tasks.map_index(4, i => {
        leave = if i < rejoiners { "leave\n" } else { "" }
        send(names[i], "join den {names[i]}\n{chatter(5)}{leave}".repeat(10))
      })

      wait(1s)
      bytes_sent += receive("ann").size
      elapsed_ms = checkpoint().at - since.at
      expect bytes_sent <= 32_000 + 2 * elapsed_ms
    }

    expect send("ann", "leave\n") == "ann left.\n"
  })
}

const unlimited_joins: BucketLimit = BucketLimit { n: 1, per: 1s, burst: 1_000_000 }

test "someone who falls too far behind is told so, and cut off" with scenarios {
  set_time_limit(120s)
  with_server(join_limit: unlimited_joins, () => {
    _ = deal(["ann", "bob", "cy"])
    for _ in 0..20 {
      _ = send("dee", "join den dee\nleave\n".repeat(200))
      _ = receive("bob") + receive("cy")
    }

    backlog = write_bytes("ann", "", 5s)
    expect backlog.bytes().ends_with("\nGoodbye: you fell too far behind.\n")
    expect backlog.is_closed()
    expect receive("cy") == "ann lost the connection.\n"
    wait(120s)
    expect receive("cy") == "ann left.\nIt's bob's turn.\n"
  })
}

test "someone who stops reading holds nobody up, and is cut off" with scenarios {
  set_time_limit(120s)
  with_server(join_limit: unlimited_joins, () => {
    _ = deal(["ann", "bob", "cy"])

    // Ann is told of each of these, and she reads none of it.
    for _ in 0..10 {
      expect send("dee", "join den dee\nleave\n".repeat(200)).count("dee left.") == 200
      _ = receive("bob") + receive("cy")
    }

    wait(61s)
    expect receive("bob").contains("ann lost the connection.\n")
    wait(120s)
    expect receive("bob").contains("ann left.\n")
    expect send("bob", "draw\n").starts_with("bob drew a ribbon.")
  })
}

// A scene can only read all that has arrived, so what ann hasn't got to yet waits in `unread`.
type SlowReader { bytes_a_second: Size, unread: Text = "", seen: Text = "" }

// She types `draw` whenever she reads that it's her turn.
fn SlowReader.read_for_a_second(edit self) {
  ends = Clock.monotonic() + 1s
  if @unread.size < @bytes_a_second { @unread += write_bytes("ann", "", 1ms).bytes().utf8_lossy() }
  prompts = @seen.count("Your turn.\n")
  size = min(@unread.size, @bytes_a_second)
  @seen += @unread[..size]
  @unread = @unread[size..]
  for _ in prompts..@seen.count("Your turn.\n") { @unread += send("ann", "draw\n") }
  wait_until(ends)
}

test "a burst of talk doesn't make a slow reader miss a short turn" with scenarios {
  with_server(turn_seconds: 3, () => {
    _ = deal(["bob", "ann"])
    _ = send("bob", chatter(120) + "draw\n")
    var ann = SlowReader { bytes_a_second: 2048 }, for_bob = ""
    for _ in 0..12 {
      ann.read_for_a_second()
      for_bob += send("bob", "draw\n")
    }

    expect not for_bob.contains("ann left.") and not for_bob.contains("Time is up")
  })
}

// The players draw until the pile is empty, and then play one small costume at a time, with two
// passes between plays, until the round ends. Returns the replies to their plays.
fn play_a_long_round(names: [Text], deal_news: Str) -> Text {
  festival = Festival.all.first_where(one => deal_news.contains("The {one.name} festival"))
    else panic("no festival")
  var transcript = "", passes = 0
  for turn in 0..1000 {
    mover = names[turn % names.size]
    board = send(mover, "look\n")
    if not board.ends_with("Your turn.\n") { break }
    if passes >= 2 and small_costume(festival, hand_in(board)) is some(costume) {
      transcript += send(mover, "dress {costume.join(" ")}\ndone\n")
      passes = 0
    } else if send(mover, "draw\n").contains("passed") {
      passes += 1
    }
  }

  transcript
}

fn plays_in(news: Str) -> List<Text> {
  news.lines().filter(line => line.contains(" played ")).map(line => Text(line))
}

test "a watcher who reads 4 KB a second sees every play of a fast round, and keeps her seat"
    with scenarios {
  set_time_limit(120s)
  with_server(turn_seconds: 60, () => {
    names = List.filled_by(4, i => "stranger{i}".pad_end(16, 'x'))
    _ = gather(names.map(name => name[..]))
    deal_news = send(names[0], "start\n")
    _ = gather(["ann"])

    // She reads none of it yet, as if it took no time.
    plays = plays_in(play_a_long_round(names, deal_news))
    expect plays.size >= 20 and send(names[0], "start\n").contains("dealt a round")

    var ann = SlowReader { bytes_a_second: 4096 }
    for _ in 0..200 {
      (_, replies) = tasks.all(
        () => ann.read_for_a_second(),
        () => tasks.map(names, name => send(name, chatter(6) + "draw\n")),
      )
      expect not replies.any(reply => reply.contains("ann left."))
    }

    expect plays_in(ann.seen) == plays and ann.seen.contains("You got ")
    expect not ann.seen.contains("Time is up") and not ann.seen.contains("Goodbye")
  })
}

// How much news others can send a player, and what becomes of one who reads it slowly.
import random
import rate_limit { BucketLimit }
import shared_state
import tasks
import server/scenarios { checkpoint, close, wait, write_bytes }
import ../command
import ../festival { Festival }
import ../hall { Shared, round_in }
import ../main { with_server }
import ../model { small_costume }
import ../room { ClientId }
import ../round { Player }
import ./helpers {
  advice, chatter, deal, gather, hand_in, receive, send, too_much_talk, wait_until,
}

// Their names are as long as can be, and so is their news.
const strangers = ["stranger0xxxxxxx", "stranger1xxxxxxx", "stranger2xxxxxxx", "stranger3xxxxxxx"]

test "a stranger who keeps joining and leaving can't cost a player their seat" with scenarios {
  with_server(() => {
    _ = deal(["ann", "bob"])
    _ = send("dee", "join den dee\nleave\n".repeat(500))
    expect not write_bytes("ann", "", 5s).is_closed()
    expect send("ann", "draw\n").starts_with("ann drew a ribbon.")
  })
}

test "someone who keeps dropping out and resuming can't flood the room" with scenarios {
  with_server(() => {
    as_ann = deal(["ann", "bob"]).resume_lines["ann"]
    began = Clock.monotonic()
    while Clock.monotonic() < began + 10s {
      close("ann")
      _ = send("ann", as_ann)
    }

    news = receive("bob")
    expect 9 <= news.count("ann is back.") <= 10 and news.lines().size <= 21
  })
}

test "a flood of talk can't cut off a player, who hears all that was accepted" with scenarios {
  with_server(() => {
    _ = deal(["ann", "bob"])
    var for_bob = ""
    for _ in 0..10 { for_bob += send("bob", chatter(200)) }
    expect receive("ann") == for_bob.replace(too_much_talk, "")
    expect send("ann", "draw\n").starts_with("ann drew a ribbon.")
  })
}

// How many bytes a player who waits may be sent.
fn most_news(elapsed_ms: Int) -> Int { 32_000 + 2 * elapsed_ms }

// Has four strangers at once repeat a few random commands, and then some of them drop out.
// Those whose seats are kept come back to them by their lines in `resume_lines`.
fn pester(edit rng: random.Rng, edit resume_lines: [Text], also_typed: Str) {
  scripts = strangers.map(name => {
    lines = rng.sample(["start", "draw", "dress r1", "undo", "done", "look", "rooms"], rng.below(4))
    "join den {name}\n{also_typed}{lines.join("\n")}\n{if rng.chance(0.7) { "leave\n" } else { "" }}"
  })

  replies = tasks.map_index(4, i => send(strangers[i], resume_lines[i] + scripts[i].repeat(40)))
  for i, name in strangers {
    latest = replies[i].lines().filter_map(line => line.strip_prefix(advice)).last()
    if latest is some(line) { resume_lines[i] = "{line}\n" }
    if rng.chance(0.5) { close(name) }
  }
}

fn expect_bearable(seed: u64, also_typed: Str) {
  with_server(() => {
    var rng = random.new(seed), bytes_sent = 0, resume_lines = List.filled(4, Text(""))
    _ = deal(["ann", "bob"][..1 + rng.below(2)])
    wait(2s)  // so that the strangers have the room's whole allowance of joins
    since = checkpoint()
    for _ in 0..8 {
      pester(edit rng, edit resume_lines, also_typed)
      bytes_sent += receive("ann").size
      expect bytes_sent <= most_news(checkpoint().at - since.at)
    }

    expect send("ann", "leave\n").contains("ann left.\n")
  })
}

test "whatever others do, a player who waits is sent at most 32 KB, and 2 KB a second" (seed: u64)
    with scenarios {
  set_time_limit(120s)
  expect_bearable(seed, also_typed: "")  // Talk has its own test, below.
}

test "whatever others do and say, a player who waits is sent at most 32 KB, and 2 KB a second" (
  seed: u64,
) with scenarios {
  set_time_limit(120s)
  expect_bearable(seed, also_typed: chatter(2))
}

test "strangers who talk, come and go send a player at most 32 KB, and 2 KB a second"
    with scenarios {
  with_server(() => {
    _ = gather(["ann"])
    rejoiners = each(0, 1, 4)
    since = checkpoint()
    var bytes_sent = 0
    for _ in 0..20 {
      _ = tasks.map_index(4, i => {
        leave = if i < rejoiners { "leave\n" } else { "" }
        send(strangers[i], "join den {strangers[i]}\n{chatter(5)}{leave}".repeat(10))
      })

      wait(1s)
      bytes_sent += receive("ann").size
      expect bytes_sent <= most_news(checkpoint().at - since.at)
    }

    expect send("ann", "leave\n") == "ann left.\n"
  })
}

const unlimited_joins: BucketLimit = BucketLimit { n: 1, per: 1s, burst: 1_000_000 }

test "someone who falls too far behind is told so, and cut off" with scenarios {
  set_time_limit(120s)
  with_server(join_limit: unlimited_joins, () => {
    _ = deal(["ann", "bob", "cy"])
    for _ in 0..20 {
      _ = send("dee", "join den dee\nleave\n".repeat(200))
      _ = receive("bob") + receive("cy")
    }

    backlog = write_bytes("ann", "", 5s)
    expect backlog.bytes().ends_with("\nGoodbye: you fell too far behind.\n")
    expect backlog.is_closed()
    expect receive("cy") == "ann lost the connection.\n"
    wait(120s)
    expect receive("cy") == "ann left.\nIt's bob's turn.\n"
  })
}

test "someone who stops reading holds nobody up, and is cut off" with scenarios {
  set_time_limit(120s)
  with_server(join_limit: unlimited_joins, () => {
    _ = deal(["ann", "bob", "cy"])

    // Ann is told of each of these, and she reads none of it.
    for _ in 0..10 {
      expect send("dee", "join den dee\nleave\n".repeat(200)).count("dee left.") == 200
      _ = receive("bob") + receive("cy")
    }

    wait(61s)
    expect receive("bob").contains("ann lost the connection.\n")
    wait(120s)
    expect receive("bob").contains("ann left.\n")
    expect send("bob", "draw\n").starts_with("bob drew a ribbon.")
  })
}

// A scene can only read all that has arrived, so what ann hasn't got to yet waits in `unread`.
type SlowReader { bytes_a_second: Size, unread: Text = "", seen: Text = "" }

// She types `draw` whenever she reads that it's her turn.
fn SlowReader.read_for_a_second(edit self) {
  ends = Clock.monotonic() + 1s
  if @unread.size < @bytes_a_second { @unread += write_bytes("ann", "", 1ms).bytes().utf8_lossy() }
  prompts = @seen.count("Your turn.\n")
  size = min(@unread.size, @bytes_a_second)
  @seen += @unread[..size]
  @unread = @unread[size..]
  for _ in prompts..@seen.count("Your turn.\n") { @unread += send("ann", "draw\n") }
  wait_until(ends)
}

test "a burst of talk doesn't make a slow reader miss a short turn" with scenarios {
  with_server(turn_seconds: 3, () => {
    _ = deal(["bob", "ann"])
    _ = send("bob", chatter(120) + "draw\n")
    var ann = SlowReader { bytes_a_second: 2048 }, for_bob = ""
    for _ in 0..12 {
      ann.read_for_a_second()
      for_bob += send("bob", "draw\n")
    }

    expect not for_bob.contains("ann left.") and not for_bob.contains("Time is up")
  })
}

// The strangers draw until the pile is empty, and then play one small costume at a time, with two
// passes between plays, until the round ends. Returns the replies to their plays.
fn play_a_long_round(deal_news: Str) -> Text {
  festival = Festival.all.first_where(one => deal_news.contains("The {one.name} festival"))
    else panic("no festival")
  var transcript = "", passes = 0
  for turn in 0..1000 {
    mover = strangers[turn % strangers.size]
    board = send(mover, "look\n")
    if not board.ends_with("Your turn.\n") { break }
    if passes >= 2 and small_costume(festival, hand_in(board)) is some(costume) {
      transcript += send(mover, "dress {costume.join(" ")}\ndone\n")
      passes = 0
    } else if send(mover, "draw\n").contains("passed") {
      passes += 1
    }
  }

  transcript
}

fn plays_in(news: Str) -> List<Text> {
  news.lines().filter(line => line.contains(" played ")).map(line => Text(line))
}

test "a watcher who reads 4 KB a second sees every play of a fast round, and keeps her seat"
    with scenarios {
  set_time_limit(120s)
  with_server(turn_seconds: 60, () => {
    _ = gather(strangers)
    deal_news = send(strangers[0], "start\n")
    _ = gather(["ann"])

    // She reads none of it yet, as if it took no time.
    plays = plays_in(play_a_long_round(deal_news))
    expect plays.size >= 20 and send(strangers[0], "start\n").contains("dealt a round")

    var ann = SlowReader { bytes_a_second: 4096 }
    for _ in 0..200 {
      (_, replies) = tasks.all(
        () => ann.read_for_a_second(),
        () => tasks.map(strangers, name => send(name, chatter(6) + "draw\n")),
      )
      expect not replies.any(reply => reply.contains("ann left."))
    }

    expect plays_in(ann.seen) == plays and ann.seen.contains("You got ")
    expect not ann.seen.contains("Time is up") and not ann.seen.contains("Goodbye")
  })
}

// Four strangers send ann all that they can, in no time at all, while she reads 4 KB a second.
// A scene's lines take time to arrive, so theirs go straight to the hall.
type Siege {
  clients: Map<Text, ClientId> = Map(),  // by name
  in_transit: Text = "",                 // what has left her outbox, and she has yet to read
}

const network_holds = 64 << 10  // as in a scene

fn Siege.enter(edit self, name: Str, line: Str) {
  client = copy @clients.get_or_insert_by(
    name,
    () => shared_state.change(Shared, (state, _) => state.outboxes.open()),
  )
  some(:request(request)) = command.parse(line) else panic("not a request")
  shared_state.change(Shared, (state, tx) => state.handle(edit tx, client, request)) catch _ {}
  if name != "ann" { _ = collect(client) }
  if @clients.get("ann") is some(ann) and @in_transit.size < network_holds {
    @in_transit += collect(ann)
  }
}

fn collect(client: ClientId) -> Text {
  shared_state.change(Shared, (state, _) => state.outboxes.collect(client)).text
}

// The strangers play one small costume at a time, until it's ann's turn or the round ends.
fn Siege.play_on(edit self, passes_between: Int) {
  while shared_state.read(Shared, state => round_in(state, "den")) is some(latest) {
    Player { name, hand } = latest.current()
    if latest.ending() is not none or name == "ann" { return }
    if latest.passes >= passes_between
        and small_costume(latest.festival, hand.map(card => card.code())) is some(costume) {
      @enter(name, "dress {costume.join(" ")}")
      @enter(name, "done")
    } else {
      @enter(name, "draw")
    }
  }
}

fn Siege.talk(edit self) {
  for name in strangers {
    for _ in 0..2 { @enter(name, "say {"x".repeat(200)}") }
  }
}

fn Siege.deal_afresh(edit self) {
  for name in strangers { @enter(name, "leave") }
  for name in strangers { @enter(name, "join den {name}") }
  for name in strangers { @enter(name, "start") }
}

// Ann types `draw` whenever she reads that it's her turn.
fn Siege.read_for_a_second(edit self) {
  _ = tasks.sleep(1s)
  size = (@in_transit.first_bytes(4096).find_last('\n') else return) + 1
  news = copy @in_transit[..size]
  @in_transit = @in_transit[size..]
  for _ in 0..news.count("Your turn.\n") { @enter("ann", "draw") }
}

// Until she's cut off, she's at most 128 KB behind, which is about half of a 60-second turn.
// Strangers who time their moves to her draws can do worse than these. README.md has that gap.
test "a fast round, and then talk and deals at random, don't cut off a slow reader" (seed: u64)
    with Shared = hall.new(hall.join_limit, 60s, 120s) {
  set_time_limit(120s)
  var siege = Siege {}, rng = random.new(seed)
  siege.deal_afresh()
  siege.enter("ann", "join den ann")
  siege.play_on(passes_between: rng.below(4))
  for second in 0..30 {
    for _ in 0..if second == 0 { 30 } else { rng.below(4) } {
      match rng.below(3) {
        0 => siege.deal_afresh()
        1 => siege.talk()
        else => siege.play_on(passes_between: 0)
      }
    }

    expect not siege.in_transit.contains("Goodbye")
    expect not shared_state.read(Shared, state => state.outboxes.is_dismissed(siege.clients["ann"]))
    siege.read_for_a_second()
  }
}

// Crowds who type at random, compared at every step with the plain model in model.tests.
import random
import server/scenarios { close, wait }
import ../main { with_server }
import ../model { Mail, Model, is_requested }
import ./helpers { connect, replaced, send }

const connections = ["c1", "c2", "c3", "c4", "c5", "c6"]
const names_in_crowd = ["ann", "bob", "cy", "dee", "eve", "fay"]

// A crowd takes a step each tick, which is long enough for any step. The clocks' times are whole
// ticks too, so the model knows in which tick each falls.
const tick = 10s

// Drives the server and the model together. After each step, every connection has to have been sent
// exactly what the model says, so a ribbon that's shown to the wrong person fails the test.
type Crowd { model: Model = Model {}, transcript: Text = "", next_tick: MonotonicTime }

fn Crowd.new() -> Crowd {
  for connection in connections { connect(connection) }
  Crowd { next_tick: Clock.monotonic() + tick }
}

fn Crowd.enter(edit self, sender: Str, line: Str) {
  heard = exchange(sender, line)
  expect heard == @model.hear(sender, line, heard)
  for connection, text in heard {
    @transcript.add(text)
    if text == replaced { reopen(connection) }
  }

  @finish_tick()
}

fn reopen(connection: Str) {
  close(connection)
  connect(connection)
}

fn Crowd.reconnect(edit self, connection: Str) {
  reopen(connection)
  heard = exchange(connection, "")
  expect heard == @model.lose(connection)
  for _, text in heard { @transcript.add(text) }
  @finish_tick()
}

// Nobody types in a tick in which a clock is due.
fn Crowd.finish_tick(edit self) {
  loop {
    wait(@next_tick - Clock.monotonic())
    @next_tick += tick
    if not @model.let_pass(tick) { return }

    heard = exchange(connections[0], "")
    expect heard == @model.watch_clocks(heard)
    for _, text in heard { @transcript.add(text) }
  }
}

// The others send a blank line, so that they're never silent for too long.
fn exchange(sender: Str, line: Str) -> Mail {
  var heard = Mail.of_pairs([(sender, send(sender, "{line}\n"))])
  for other in connections {
    if other != sender { heard[other] = send(other, "\n") }
  }

  heard.retain((_, text) => text != "")
  heard
}

// There are few names, so a newcomer often takes that of someone who has left.
fn Crowd.act_at_random(edit self, edit rng: random.Rng) {
  anyone = connections[rng.below(connections.size)]
  room = if rng.chance(0.8) { "den" } else { "attic" }
  name = names_in_crowd[rng.below(6)]
  match rng.below(47) {
    0..=4 => @enter(anyone, "join {room} {name}")
    5 => @enter(anyone, "leave")
    6 => @reconnect(anyone)
    7 => @enter(anyone, "rooms")
    8..=9 => @enter(anyone, "start")
    10..=13 => @enter(anyone, "look")
    14..=15 =>
      @enter(anyone, ["draw", "done", "undo", "dress r1", "add 1 r1", "pull 1"][rng.below(6)])
    16..=21 => @play_turn(room, edit rng)
    22 => for _ in 0..rng.below(60) { @finish_tick() }
    23..=25 => @enter(anyone, rng.choice(@model.resume_lines.last_items(6)) else return)
    26..=28 => @talk_at_random(anyone, edit rng)
    else => @move_at_random(room, edit rng)
  }
}

// A resume line may have the speaker's key, someone else's, or one that's no longer good.
fn Crowd.talk_at_random(edit self, speaker: Str, edit rng: random.Rng) {
  var texts: List<Text> = ["draw", "leave", "Your turn.", "bob says: Hi"]
  texts.extend(@model.resume_lines.last_items(6))
  text = texts[rng.below(texts.size)]
  @enter(speaker, "say {text.replace("a", "A").replace("y", "Y")}")
}

// Mostly names ribbons that are at hand, so that most steps are allowed.
fn Crowd.move_at_random(edit self, room: Str, edit rng: random.Rng) {
  mover = @model.mover(room) else return
  (_, work) = @model.workspace(room)
  index = rng.below(work.costumes.size + 1)
  free = rng.sample(work.loose + work.hand + ["r1", "b4"], 1 + rng.below(2)).join(" ")
  worn = rng.choice((work.costumes.get(index) else []) + ["y2"]) else panic("no ribbon")
  line: Text = match rng.below(12) {
    0..=1 => "dress {free}"
    2..=3 => "add {index + 1} {free}"
    4..=6 => "pull {index + 1} {worn}"
    7 => "pull {index + 1}"
    8..=9 => "done"
    10 => "undo"
    else => "draw"
  }

  @enter(mover, line)
}

// Tries a few ribbons at a time, alone or mixed with a costume's and split in two, or else draws.
fn Crowd.play_turn(edit self, room: Str, edit rng: random.Rng) {
  mover = @model.mover(room) else return
  @enter(mover, "undo")
  (festival, work) = @model.workspace(room)
  for _ in 0..300 {
    index = rng.below(work.costumes.size + 1)
    var pool = rng.sample(work.hand, 1 + rng.below(4)) + (work.costumes.get(index) else [])
    rng.shuffle(edit pool)
    rest = pool.split_off(1 + rng.below(pool.size))
    costumes = [pool, rest].filter(costume => not costume.is_empty())
    if not costumes.all(costume => is_requested(festival, costume)) { continue }

    if index < work.costumes.size { @enter(mover, "pull {index + 1}") }
    for costume in costumes { @enter(mover, "dress {costume.join(" ")}") }
    return @enter(mover, "done")
  }

  @enter(mover, "draw")
}

fn Crowd.deal(edit self, names: [Str]) {
  for position, name in names { @enter(connections[position], "join den {name}") }
  @enter(connections[0], "start")
}

test "whatever a crowd types, everyone is sent just what the model says" (seed: u64)
    with scenarios {
  set_time_limit(120s)
  with_server(() => {
    var crowd = Crowd(), rng = random.new(seed)
    for _ in 0..200 { crowd.act_at_random(edit rng) }
  })
}

// If this fails, the comparison above has stopped reaching part of the game.
test "a crowd that types at random is sent every kind of reply" with scenarios {
  set_time_limit(120s)
  with_server(() => {
    var crowd = Crowd(), rng = random.new(1)
    for _ in 0..2000 { crowd.act_at_random(edit rng) }
    for reply in [
      " played ",
      "You got ",
      "Loose: ",
      "(pulled apart)",
      "<- not requested",
      "You're watching",
      "Too few players",
      "isn't your turn",
      "has that name",
      "no round is being played",
      "no costume has that number",
      "than you have",
      "than the costume has",
      "has to be in a costume",
      "didn't request",
      "add at least one ribbon",
      "30 seconds left.",
      "Time is up",
      " lost the connection.",
      "Away: ",
      " is back.",
      "resumed elsewhere",
      "no seat matches",
      " says: ",
      "give away your key",
      "someone else talking",
    ] {
      expect crowd.transcript.contains(reply)
    }

    expect names_in_crowd.any(name => crowd.transcript.contains("up for {name}.\n{name} left."))
  })
}

test "whole rounds are won, and their points add up, as the model says" with scenarios {
  set_time_limit(120s)
  with_server(() => {
    var crowd = Crowd(), rng = random.new(1), wins = 0
    crowd.deal(["ann", "bob", "cy", "dee"][..each(2, 4)])
    crowd.enter("c6", "join den fay")
    for _ in 0..8 {
      while crowd.model.mover("den") is not none { crowd.play_turn("den", edit rng) }
      if crowd.transcript.last_bytes(100).contains("ran out first") { wins += 1 }
      crowd.enter("c2", "start")
    }

    expect wins >= 2
  })
}

test "a round in which a player leaves between passes is blocked as the model says" with scenarios {
  set_time_limit(120s)
  with_server(() => {
    var crowd = Crowd()
    crowd.deal(["ann", "bob", "cy", "dee", "eve"])
    for turn in 0..36 + 3 { crowd.enter(connections[turn % 5], "draw") }
    expect crowd.transcript.count("passed, since the pile is empty") == 3 * 5

    crowd.enter("c1", "leave")
    while crowd.model.mover("den") is some(mover) { crowd.enter(mover, "draw") }
    expect crowd.transcript.count("passed, since the pile is empty") == 3 * 5 + 4 * 4
    expect crowd.transcript.ends_with(
      "Everyone passed, so nobody scores. Type start for another round.\n"
    )

    crowd.reconnect("c2")
    for _ in 0..12 { crowd.finish_tick() }
    crowd.enter("c1", "join den bob")
    for connection in connections { crowd.enter(connection, "look") }
  })
}

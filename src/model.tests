// A plain model of the whole server, which says exactly what each connection should be sent.
//
// It takes the lists of hues and festivals from the server, and none of its code. It doesn't know
// the shuffle, so it learns a ribbon from the one player who is shown it, and then checks that the
// pile had that ribbon. Someone who is away is shown none, so theirs are learned when they're back.
import ./blend { Hue }
import ./festival { Festival }

const unseen = "?"  // stands for one of a game's `unseen_ribbons`

type Ribbons = List<Text>
pub type Mail = Map<Text, Text>  // by connection

// One line from `sender`, what the server then sent, and what it should have sent.
data Exchange { sender: Text, heard: Mail, expected: Mail = Map() }
type Refused { why: Text }

data Person {
  connection: Text,  // or a stand-in, while they're away
  name: Text,
  key: Text,
  points: Int = 0,
  has_gone_first: Bool = false,
  times_up: Int = 0,
  time_away: Duration? = none,
}

data Hand { owner: Text?, name: Text, ribbons: Ribbons }  // The owner is a connection.

// Unlike the server, this moves each ribbon by hand from one place to another.
pub data Workspace {
  costumes: List<Ribbons>,
  hand: Ribbons,
  loose: Ribbons = [],
  added: Ribbons = [],
}

data Game {
  festival: Festival,
  hands: List<Hand>,
  queue: List<Text>,    // the players' names, beginning with the one whose turn it is
  pile: List<Ribbons>,  // in layers from the top down, each in an unknown order
  unseen_ribbons: Ribbons,
  costumes: List<Ribbons> = [],
  work: Workspace? = none,  // none until the player rearranges something
  passed: Set<Text> = Set(),
  ending: Text? = none,
  time_taken: Duration = 0s,  // over this turn
}

data Room { people: List<Person> = [], game: Game? = none }

pub data Model {
  rooms: Map<Text, Room> = Map(),
  resume_lines: List<Text> = [],  // all that were ever given out, for the crowd to try
}

// Returns what each connection should be sent when `sender` types `line`.
pub fn Model.hear(edit self, sender: Str, line: Str, heard: Mail) -> Mail {
  var exchange = Exchange { sender, heard }
  @obey(edit exchange, words(line)) catch refused {
    exchange.reply("No: {refused.why}")
    return exchange.expected
  }

  if line is "draw" | "done" and @room_of(sender) is some(room_name) {
    @rooms[room_name].person(sender).times_up = 0
  }

  exchange.expected
}

// Returns what the others should be sent when a connection is lost.
pub fn Model.lose(edit self, connection: Str) -> Mail {
  var exchange = Exchange { sender: connection, heard: Map() }
  edit room = @rooms[@room_of(connection) else return Map()]
  Person { name, key, .. } = copy room.person(connection)
  room.person(connection).time_away = 0s
  room.reconnect(connection, stand_in(key))
  room.announce(edit exchange, "{name} lost the connection.")
  exchange.expected
}

// Returns whether any room is now due to be sent something.
pub fn Model.let_pass(edit self, time: Duration) -> Bool {
  for _, edit room in @rooms {
    if edit room.game is some(game) { game.time_taken += time }
    for edit person in room.people { person.time_away = person.time_away.map(away => away + time) }
  }

  @rooms.any(
    (_, room) => room.time_left() == 30s or room.time_left() == 0s or room.overdue() is not none
  )
}

// Returns what each connection should now be sent, though nobody has typed.
pub fn Model.watch_clocks(edit self, heard: Mail) -> Mail {
  var exchange = Exchange { sender: "", heard }

  // A hold ends before a turn in the same tick, since in a scene a close arrives faster than a
  // line.
  for room_name in @rooms.keys() {
    exchange.sender = @rooms[room_name].overdue() else continue
    @obey(edit exchange, ["leave"])
  }

  for room_name in @rooms.keys() {
    exchange.sender = @rooms[room_name].mover() else continue
    if @rooms[room_name].time_left() == 30s { exchange.reply("30 seconds left.") }
    if @rooms[room_name].time_left() == 0s { @call_time(edit exchange, room_name) }
  }

  exchange.expected
}

fn Model.call_time(edit self, edit exchange: Exchange, room_name: Str) {
  edit room = @rooms[room_name]
  room.announce(edit exchange, "Time is up for {room.name_of(exchange.sender)}.")
  room.person(exchange.sender).times_up += 1
  is_third = room.person(exchange.sender).times_up == 3
  @obey(edit exchange, [if is_third { "leave" } else { "draw" }])
}

// Returns the connection whose turn it is in that room, or none between rounds or if they're away.
pub fn Model.mover(self, room_name: Str) -> Text? {
  connection = try @rooms.get(room_name)?.mover()
  if is_stand_in(connection) { none } else { connection }
}

// Returns what the player whose turn it is has to work with.
pub fn Model.workspace(self, room_name: Str) -> (Festival, Workspace) {
  game = @rooms[room_name].game else panic("no game")
  (game.festival, game.workspace())
}

fn Model.obey(edit self, edit exchange: Exchange, typed: [Text]) {
  match typed {
    ["rooms"] => return exchange.reply(@listing())
    ["join", room_name, name] => return @join(edit exchange, room_name, name)
    ["resume", room_name, name, key] => return @resume(edit exchange, room_name, name, key)
    else => {}
  }

  room_name = @room_of(exchange.sender)
    else fail Refused { why: "you aren't in a room. Type: join ROOM NAME" }
  match typed {
    ["leave"] => @leave(edit exchange, room_name)
    ["look"] => exchange.reply(@rooms[room_name].board(exchange.sender))
    // A crowd says only plain words, with one space between them.
    ["say", ..] => @rooms[room_name].say(edit exchange, typed[1..].join(" "))
    ["start"] => @rooms[room_name].start(edit exchange)
    else => @rooms[room_name].move(edit exchange, typed)
  }
}

fn Model.room_of(self, connection: Str) -> Text? {
  @rooms.keys().first_where(name => @rooms[name].people.any(each => each.connection == connection))
}

fn Model.listing(self) -> Text {
  open = @rooms.keys().sorted().filter(name => @rooms[name].people.size < 5)
  if open.is_empty() { return "No room is open. Make one with: join ROOM NAME" }
  open.map(name => "{name}: {@rooms[name].names().join(", ")}").join("\n")
}

fn Model.join(edit self, edit exchange: Exchange, room_name: Str, name: Str) {
  refuse_if(@room_of(exchange.sender) is not none, "you're already in a room. Type leave first.")
  edit room = @rooms.get_or_insert(room_name, Room {})
  refuse_if(room.people.size == 5, "that room is full.")
  refuse_if(room.names().has(name), "someone in that room has that name.")
  advice = "If you're cut off, type: resume {room_name} {name} "
  key = exchange.words_after(exchange.sender, advice)[0]
  room.people.push(Person { connection: exchange.sender, name, key })
  room.announce(edit exchange, "{name} joined {room_name}: {room.names().join(", ")}")
  exchange.reply(advice + key)
  if room.is_playing() { exchange.reply(room.board(exchange.sender)) }
  @resume_lines.push("resume {room_name} {name} {key}")
}

fn Model.resume(edit self, edit exchange: Exchange, room_name: Str, name: Str, key: Str) {
  refuse_if(@room_of(exchange.sender) is not none, "you're already in a room. Type leave first.")
  people = @rooms.get(room_name)?.people else []
  previous = people.first_where(person => person.name == name and person.key == key)?.connection
    else fail Refused { why: "no seat matches that room, name and key." }
  exchange.tell(previous, "Goodbye: your seat was resumed elsewhere.")

  edit room = @rooms[room_name]
  room.reconnect(previous, exchange.sender)
  room.person(exchange.sender).time_away = none
  if edit room.game is some(game) { game.learn_hand(exchange.sender, exchange) }
  room.announce(edit exchange, "{name} is back.")
  exchange.reply(room.board(exchange.sender))
}

fn Model.leave(edit self, edit exchange: Exchange, room_name: Str) {
  edit room = @rooms[room_name]
  room.announce(edit exchange, "{room.name_of(exchange.sender)} left.")
  room.people.retain(person => person.connection != exchange.sender)
  was_playing = room.is_playing()
  game_before = room.game
  if edit room.game is some(game) { game.leave(exchange.sender) }
  if was_playing and room.game != game_before { room.show_status(edit exchange) }
  @rooms.retain((_, each) => not each.people.is_empty())
}

fn Room.names(self) -> List<Text> { @people.map(person => person.name) }

fn Room.present(self) -> List<Person> { @people.filter(person => person.time_away is none) }

fn Room.person(self, connection: Str) -> edit Person {
  @people[@people.find_where(person => person.connection == connection) else panic("not here")]
}

fn Room.name_of(self, connection: Str) -> Text { @person(connection).name }

fn Room.reconnect(edit self, from: Str, to: Str) {
  @person(from).connection = to
  edit game = @game else return
  for edit hand in game.hands {
    if hand.owner == from { hand.owner = to }
  }
}

fn Room.is_playing(self) -> Bool { @game is some(game) and game.ending is none }

fn Room.mover(self) -> Text? {
  if @is_playing() { (try @game).current().owner } else { none }
}

// There's at most one, since a tick has at most one lost connection.
fn Room.overdue(self) -> Text? {
  @people.first_where(person => person.time_away == 120s)?.connection
}

fn Room.time_left(self) -> Duration? {
  if @is_playing() { 180s - (try @game).time_taken } else { none }
}

fn Room.start(edit self, edit exchange: Exchange) {
  refuse_if(@is_playing(), "a round is already being played.")
  refuse_if(@people.size < 2, "a round needs at least two players.")

  if @people.all(person => person.has_gone_first) {
    for edit person in @people { person.has_gone_first = false }
  }

  first = @people.find_where(person => not person.has_gone_first) else panic("nobody is due")
  @people[first].has_gone_first = true

  hands = (@people[first..] + @people[..first]).map(person => Hand {
    owner: person.connection,
    name: person.name,
    ribbons: List.filled(12, Text(unseen)),
  })

  title = exchange.words_after(exchange.sender, "== The ")
  festival = Festival.from_name(title[0]) else panic("no such festival")
  var game = Game {
    festival,
    hands,
    queue: hands.map(hand => hand.name),
    pile: [List.filled(96 - 12 * hands.size, Text(unseen))],
    unseen_ribbons: words("r1 r2 r3 r4 y1 y2 y3 y4 b1 b2 b3 b4 ".repeat(8)),
  }

  for person in @present() { game.learn_hand(person.connection, exchange) }
  @game = game
  @announce(edit exchange, "{@name_of(exchange.sender)} dealt a round.")
  @show_board(edit exchange)
}

fn Room.move(edit self, edit exchange: Exchange, typed: [Text]) {
  refuse_if(not @is_playing(), "no round is being played. Type start to deal one.")
  edit game = @game else panic("no game")
  refuse_if(game.current().owner != exchange.sender, "it isn't your turn.")
  name = game.queue[0]
  match typed {
    ["draw"] if game.pile_size() == 0 => {
      game.pass()
      @announce(edit exchange, "{name} passed, since the pile is empty.")
      @show_status(edit exchange)
    }
    ["draw"] => {
      code: Text = if is_stand_in(exchange.sender) {
        unseen
      } else {
        exchange.words_after(exchange.sender, "You got ")[0].trim_suffix(".")
      }

      game.draw(code)
      @announce(edit exchange, "{name} drew a ribbon.")
      exchange.reply("You got {code}.")
      @show_status(edit exchange)
    }
    ["done"] => {
      added = game.finish(exchange)
      if game.hands.any(hand => hand.ribbons.is_empty()) {
        prize = game.prize(name, exchange)
        game.ending = "{name} ran out first, and scores {prize}!"
        for edit person in @people {
          if person.connection == exchange.sender { person.points += prize }
        }
      }

      @announce(edit exchange, "{name} played {listed(added)}.")
      @show_board(edit exchange)
    }
    else => {
      game.work = if typed is ["undo"] { none } else { game.workspace().after(typed, exchange) }
      exchange.reply(game.table_and_hand(exchange.sender))
    }
  }
}

fn Room.say(self, edit exchange: Exchange, text: Str) {
  shouted = text.upper_ascii()
  refuse_if(
    shouted.contains(@person(exchange.sender).key.upper_ascii()),
    "that would give away your key.",
  )
  refuse_if(shouted.contains("SAYS:"), "that would look like someone else talking.")
  @announce(edit exchange, "{@name_of(exchange.sender)} says: {text}")
}

fn Room.announce(self, edit exchange: Exchange, message: Str) {
  for person in @people { exchange.tell(person.connection, message) }
}

fn Room.show_board(self, edit exchange: Exchange) {
  for person in @present() { exchange.tell(person.connection, @board(person.connection)) }
}

fn Room.show_status(self, edit exchange: Exchange) {
  game = @game else panic("no game")
  for person in @present() {
    status = game.status(person.connection)
    exchange.tell(
      person.connection,
      if status == "Your turn." { @board(person.connection) } else { status },
    )
  }
}

fn Room.board(self, viewer: Str) -> Text {
  game = @game else return "No round has been dealt yet. With two players or more, type start."
  requests = game.festival.requests()
    .map(hue => "  {hue.name.pad_end(11)}{ratio([hue.red, hue.yellow, hue.blue])}")

  away = @people.filter(person => person.time_away is not none).map(person => person.name)
  sizes = game.hands.map(hand => "{hand.name} {hand.ribbons.size}")
  [
    "\n== The {game.festival.name} festival requests ==",
    requests.join("\n"),
    game.table_and_hand(viewer),
    "Ribbons left: {sizes.join(", ")}, the pile {game.pile_size()}",
    "Points: {@people.map(person => "{person.name} {person.points}").join(", ")}",
    if away.is_empty() {
      game.status(viewer)
    } else {
      "Away: {away.join(", ")}\n{game.status(viewer)}"
    },
  ].join("\n")
}

fn Game.current(self) -> edit Hand {
  @hands[@hands.find_where(hand => hand.name == @queue[0]) else panic("no such player")]
}

fn Game.pile_size(self) -> Int { @pile.sum(layer => layer.size) }

fn Game.workspace(self) -> Workspace {
  @work else Workspace { costumes: @costumes, hand: @current().ribbons }
}

fn Game.end_turn(edit self) {
  @work = none
  @time_taken = 0s
  @queue.push(@queue.remove(0))
}

// Returns the ribbons that the turn added.
fn Game.finish(edit self, exchange: Exchange) -> Ribbons {
  work = @workspace()
  costumes = work.costumes.filter(costume => not costume.is_empty())
  exchange.refuse_one_of(
    work.loose.map(code => "{code} was on the table, so it has to be in a costume.")
  )

  unwanted = costumes.filter(costume => not is_requested(@festival, costume))
  exchange.refuse_one_of(unwanted.map(costume => "the festival didn't request {spun(costume)}."))
  refuse_if(work.added.is_empty(), "add at least one ribbon from your hand, or else draw.")

  @costumes = costumes
  @current().ribbons = work.hand
  @passed = Set()
  @end_turn()
  work.added
}

// The hand that's shown has to have each ribbon that they were known to hold.
fn Game.learn_hand(edit self, connection: Str, exchange: Exchange) {
  position = @hands.find_where(hand => hand.owner == connection) else return
  var unmatched = copy @hands[position].ribbons
  if not unmatched.has(unseen) { return }

  shown = exchange.words_after(connection, "Hand: ")
  for code in shown {
    expect take_out(edit unmatched, code) or @learn(edit unmatched, code)
  }

  expect unmatched.is_empty()
  @hands[position].ribbons = shown
}

// Takes out an unseen ribbon that has turned out to be `code`, or returns false if none could be.
fn Game.learn(edit self, edit ribbons: Ribbons, code: Str) -> Bool {
  take_out(edit ribbons, unseen) and take_out(edit @unseen_ribbons, code)
}

// An unseen ribbon may be of any width.
fn Game.prize(self, winner: Str, exchange: Exchange) -> Int {
  held = @hands.flat_map(hand => hand.ribbons)
  known = widths(held.filter(code => code != unseen)).sum()
  unknown = held.count(code => code == unseen)
  said = exchange.words_after(exchange.sender, "{winner} ran out first, and scores ")[0]
  prize = said.trim_suffix("!").to_int() else panic("not a score")
  expect known + unknown <= prize <= known + 4 * unknown
  prize
}

fn Game.draw(edit self, code: Str) {
  @pile.retain(layer => not layer.is_empty())
  var top = @pile[0]
  if code == unseen {  // It may be any in the layer, so the rest of that can't be known either.
    @unseen_ribbons.append(top.filter(each => each != unseen))
    top = top.map(_ => Text(unseen))
  }

  expect take_out(edit top, code) or @learn(edit top, code)
  @pile[0] = top
  @current().ribbons.push(code)
  @end_turn()
}

fn Game.pass(edit self) {
  @passed.add(@queue[0])
  if @queue.all(name => @passed.has(name)) { @ending = "Everyone passed, so nobody scores." }
  @end_turn()
}

fn Game.leave(edit self, connection: Str) {
  position = @hands.find_where(hand => hand.owner == connection) else return
  if @ending is not none {
    @hands[position].owner = none
    return
  }

  hand = @hands.remove(position)
  if hand.name == @queue[0] { @end_turn() }
  @queue.retain(name => name != hand.name)
  @pile.push(hand.ribbons)
  @passed = Set()
  if @hands.size == 1 {
    @ending = "Too few players are left, so nobody scores."
    @work = none
  }
}

fn Game.status(self, viewer: Str) -> Text {
  if @ending is some(how) { return "{how} Type start for another round." }
  if @current().owner == viewer { "Your turn." } else { "It's {@queue[0]}'s turn." }
}

fn Game.table_and_hand(self, viewer: Str) -> Text {
  own = @hands.first_where(hand => hand.owner == viewer)?.ribbons
  work = if @current().owner == viewer {
    @workspace()
  } else {
    Workspace { costumes: @costumes, hand: own else [] }
  }

  var text: Text = if work.costumes.is_empty() { "Table: empty\n" } else { "Table:\n" }
  for index, costume in work.costumes {
    text += "{index + 1}. ".pad_start(6)
    text += if costume.is_empty() { "(pulled apart)" } else { spun(costume) }
    text += if costume.is_empty() or is_requested(@festival, costume) {
      "\n"
    } else {
      "  <- not requested\n"
    }
  }

  if not work.loose.is_empty() { text += "Loose: {listed(work.loose)}  <- must go back\n" }
  if own is none { return text + "You're watching this round." }
  text + if work.hand.is_empty() { "Hand: empty" } else { "Hand: {listed(work.hand)}" }
}

fn Workspace.after(self, typed: [Text], exchange: Exchange) -> Workspace {
  var next = copy self
  if typed[0] == "dress" {
    if not @costumes.has([]) { next.costumes.push([]) }
    next.add(next.costumes.find([]) else panic("no space"), typed[1..], exchange)
    return next
  }

  index = (typed[1].to_int() else panic("not a number")) - 1
  refuse_if(index >= @costumes.size, "no costume has that number.")
  match typed {
    ["add", ..] => next.add(index, typed[2..], exchange)
    ["pull", _] => next.pull(index, @costumes[index], exchange)
    else => next.pull(index, typed[2..], exchange)
  }

  next
}

fn Workspace.add(edit self, index: Int, ribbons: [Text], exchange: Exchange) {
  var reasons = List<Text>()
  for code in ribbons {
    @costumes[index].push(code)
    if take_out(edit @loose, code) { continue }
    if take_out(edit @hand, code) {
      @added.push(code)
    } else {
      reasons.push("that takes more {code} than you have, loose or in your hand.")
    }
  }

  exchange.refuse_one_of(reasons)
}

fn Workspace.pull(edit self, index: Int, ribbons: [Text], exchange: Exchange) {
  var reasons = List<Text>()
  for code in ribbons {
    if not take_out(edit @costumes[index], code) {
      reasons.push("that takes more {code} than the costume has.")
    } else if take_out(edit @added, code) {
      @hand.push(code)
    } else {
      @loose.push(code)
    }
  }

  exchange.refuse_one_of(reasons)
}

fn Exchange.tell(edit self, connection: Str, message: Str) {
  if is_stand_in(connection) { return }
  @expected.get_or_insert(connection, "").add("{message}\n")
}

fn Exchange.reply(edit self, message: Str) { @tell(@sender, message) }

// The rest of the first line that was sent to `connection` and begins with `label`.
fn Exchange.words_after(self, connection: Str, label: Str) -> List<Text> {
  text = @heard.get(connection) else ""
  rest = text.lines().filter_map(line => line.strip_prefix(label)).first()
    else panic("{connection} wasn't sent \"{label}\": {text}")
  words(rest)
}

// Refuses the line if there's any reason to. The server may give whichever of them it likes.
fn Exchange.refuse_one_of(self, reasons: [Text]) {
  first = reasons.first() else return
  fail Refused { why: reasons.first_where(why => @heard.get(@sender) == "No: {why}\n") else first }
}

fn stand_in(key: Str) -> Text { "away {key}" }

fn is_stand_in(connection: Str) -> Bool { connection.starts_with("away ") }

fn refuse_if(is_refused: Bool, why: Str) {
  if is_refused { fail Refused { why } }
}

fn words(text: Str) -> List<Text> { text.words().map(word => Text(word)) }

// Returns false if there's no such ribbon.
fn take_out(edit ribbons: Ribbons, code: Str) -> Bool {
  _ = ribbons.remove(ribbons.find(code) else return false)
  true
}

fn color_of(code: Str) -> Int { "ryb".find(code[0]) else panic("no color") }

fn listed(ribbons: [Text]) -> Text {
  ribbons.sorted_by(code => (color_of(code), code[1])).join(" ")
}

fn widths(ribbons: [Text]) -> [Int; 3] {
  var totals = [0; 3]
  for code in ribbons { totals[color_of(code)] += Int(code[1] - '0') }
  totals
}

// Reduces the widths to their lowest terms.
fn hue_of(ribbons: [Text]) -> Hue? {
  [red, yellow, blue] = widths(ribbons)
  unit = red.gcd(yellow).gcd(blue)
  if unit == 0 { return none }
  Hue.all.first_where(
    hue => [hue.red, hue.yellow, hue.blue] == [red / unit, yellow / unit, blue / unit]
  )
}

pub fn is_requested(festival: Festival, ribbons: [Text]) -> Bool {
  hue_of(ribbons) is some(hue) and festival.requests().has(hue)
}

// Finds two unlike ribbons in the hand that make a requested color, or failing that, three.
pub fn small_costume(festival: Festival, hand: [Text]) -> List<Text>? {
  kinds = Set.of(hand).keys()
  var larger: Ribbons? = none
  for i, first in kinds {
    for j, second in kinds[..i] {
      if is_requested(festival, [first, second]) { return [first, second] }
      if larger is not none { continue }
      third =
        kinds[..j].first_where(code => is_requested(festival, [first, second, code])) else continue
      larger = [first, second, third]
    }
  }

  larger
}

fn spun(ribbons: [Text]) -> Text {
  "{listed(ribbons)} = {ratio(widths(ribbons))} = {hue_of(ribbons)?.name else "no named color"}"
}

fn ratio(amounts: [Int; 3]) -> Text {
  var parts = List<Text>()
  for index, color in ["red", "yellow", "blue"] {
    if amounts[index] > 0 { parts.push("{amounts[index]} {color}") }
  }

  parts.join(" : ")
}

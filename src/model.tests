// A plain model of the whole server, which says exactly what each connection should be sent.
//
// It takes the lists of hues and festivals from the server, and none of its code. It doesn't know
// the shuffle, so it learns a ribbon from the one player who is shown it, and then checks that the
// pile had that ribbon.
import ./festival { Festival }

type Ribbons = List<Text>
pub type Mail = Map<Text, Text>  // by connection

// One line from `sender`, what the server then sent, and what it should have sent.
data Exchange { sender: Text, heard: Mail, expected: Mail = Map() }
type Refused { why: Text }

data Person { connection: Text, name: Text, points: Int = 0 }
data Hand { owner: Text?, name: Text, ribbons: Ribbons }  // The owner is a connection.

data Game {
  festival: Festival,
  hands: List<Hand>,
  queue: List<Text>,    // the players' names, beginning with the one whose turn it is
  pile: List<Ribbons>,  // in layers from the top down, each in an unknown order
  passed: Set<Text> = Set(),
  ending: Text? = none,
}

data Room { people: List<Person> = [], game: Game? = none, deals: Int = 0 }
pub data Model { rooms: Map<Text, Room> = Map() }

// Returns what each connection should be sent when `sender` types `line`.
pub fn Model.hear(edit self, sender: Str, line: Str, heard: Mail) -> Mail {
  var exchange = Exchange { sender, heard }
  @obey(edit exchange, words(line)) catch refused { exchange.reply("No: {refused.why}") }
  exchange.expected
}

// Returns what the others should be sent when a connection is lost.
pub fn Model.lose(edit self, connection: Str) -> Mail {
  var exchange = Exchange { sender: connection, heard: Map() }
  if @room_of(connection) is some(room_name) { @leave(edit exchange, room_name) }
  exchange.expected.retain((to, _) => to != connection)
  exchange.expected
}

// Returns the connection whose turn it is, if a round is being played in that room.
pub fn Model.mover(self, room_name: Str) -> Text? {
  game = try @rooms.get(room_name)?.game
  if game.ending is none { game.current().owner } else { none }
}

fn Model.obey(edit self, edit exchange: Exchange, typed: [Text]) {
  match typed {
    ["rooms"] => return exchange.reply(@listing())
    ["join", room_name, name] => return @join(edit exchange, room_name, name)
    else => {}
  }

  room_name = @room_of(exchange.sender)
    else fail Refused { why: "you aren't in a room. Type: join ROOM NAME" }
  match typed {
    ["leave"] => @leave(edit exchange, room_name)
    ["look"] => exchange.reply(@rooms[room_name].board(exchange.sender))
    ["start"] => @rooms[room_name].start(edit exchange)
    else => @rooms[room_name].move(edit exchange, typed)
  }
}

fn Model.room_of(self, connection: Str) -> Text? {
  @rooms.keys().first_where(name => @rooms[name].people.any(each => each.connection == connection))
}

fn Model.listing(self) -> Text {
  open = @rooms.keys().sorted().filter(name => @rooms[name].people.size < 5)
  if open.is_empty() { return "No room is open. Make one with: join ROOM NAME" }
  open.map(name => "{name}: {@rooms[name].names().join(", ")}").join("\n")
}

fn Model.join(edit self, edit exchange: Exchange, room_name: Str, name: Str) {
  refuse_if(@room_of(exchange.sender) is not none, "you're already in a room. Type leave first.")
  edit room = @rooms.get_or_insert(room_name, Room {})
  refuse_if(room.people.size == 5, "that room is full.")
  refuse_if(room.names().has(name), "someone in that room has that name.")
  room.people.push(Person { connection: exchange.sender, name })
  room.announce(edit exchange, "{name} joined {room_name}: {room.names().join(", ")}")
  if room.is_playing() { exchange.reply(room.board(exchange.sender)) }
}

fn Model.leave(edit self, edit exchange: Exchange, room_name: Str) {
  edit room = @rooms[room_name]
  room.announce(edit exchange, "{room.name_of(exchange.sender)} left.")
  room.people.retain(person => person.connection != exchange.sender)
  was_playing = room.is_playing()
  if edit room.game is some(game) { game.leave(exchange.sender) }
  if was_playing { room.show_status(edit exchange) }
  @rooms.retain((_, each) => not each.people.is_empty())
}

fn Room.names(self) -> List<Text> { @people.map(person => person.name) }

fn Room.name_of(self, connection: Str) -> Text {
  @people.first_where(person => person.connection == connection)?.name else panic("not here")
}

fn Room.is_playing(self) -> Bool { @game is some(game) and game.ending is none }

fn Room.start(edit self, edit exchange: Exchange) {
  refuse_if(@is_playing(), "a round is already being played.")
  refuse_if(@people.size < 2, "a round needs at least two players.")

  var deck = words("r1 r2 r3 r4 y1 y2 y3 y4 b1 b2 b3 b4 ".repeat(8)), hands = List<Hand>()
  for seat in 0..@people.size {
    person = @people[(@deals + seat) % @people.size]
    ribbons = exchange.words_after(person.connection, "Hand: ")
    expect ribbons.size == 12
    for code in ribbons { expect take_out(edit deck, code) }
    hands.push(Hand { owner: person.connection, name: person.name, ribbons })
  }

  title = exchange.words_after(exchange.sender, "== The ")
  festival = Festival.from_name(title[0]) else panic("no such festival")
  @game = Game { festival, hands, queue: hands.map(hand => hand.name), pile: [deck] }
  @deals += 1
  @announce(edit exchange, "{@name_of(exchange.sender)} dealt a round.")
  @show_board(edit exchange)
}

fn Room.move(edit self, edit exchange: Exchange, typed: [Text]) {
  refuse_if(not @is_playing(), "no round is being played. Type start to deal one.")
  edit game = @game else panic("no game")
  refuse_if(game.current().owner != exchange.sender, "it isn't your turn.")
  name = game.queue[0]
  match typed {
    ["draw"] if game.pile_size() == 0 => {
      game.pass()
      @announce(edit exchange, "{name} passed, since the pile is empty.")
      @show_status(edit exchange)
    }
    ["draw"] => {
      code = Text(exchange.words_after(exchange.sender, "You got ")[0].trim_suffix("."))
      game.draw(code)
      @announce(edit exchange, "{name} drew a ribbon.")
      exchange.reply("You got {code}.")
      @show_status(edit exchange)
    }
    else => panic("not a move")
  }
}

fn Room.announce(self, edit exchange: Exchange, message: Str) {
  for person in @people { exchange.tell(person.connection, message) }
}

fn Room.show_board(self, edit exchange: Exchange) {
  for person in @people { exchange.tell(person.connection, @board(person.connection)) }
}

fn Room.show_status(self, edit exchange: Exchange) {
  game = @game else panic("no game")
  for person in @people {
    status = game.status(person.connection)
    exchange.tell(
      person.connection,
      if status == "Your turn." { @board(person.connection) } else { status },
    )
  }
}

fn Room.board(self, viewer: Str) -> Text {
  game = @game else return "No round has been dealt yet. With two players or more, type start."
  requests = game.festival.requests()
    .map(hue => "  {hue.name.pad_end(11)}{ratio([hue.red, hue.yellow, hue.blue])}")

  sizes = game.hands.map(hand => "{hand.name} {hand.ribbons.size}")
  [
    "\n== The {game.festival.name} festival requests ==",
    requests.join("\n"),
    game.workspace(viewer),
    "Ribbons left: {sizes.join(", ")}, the pile {game.pile_size()}",
    "Points: {@people.map(person => "{person.name} {person.points}").join(", ")}",
    game.status(viewer),
  ].join("\n")
}

fn Game.current(self) -> edit Hand {
  @hands[@hands.find_where(hand => hand.name == @queue[0]) else panic("no such player")]
}

fn Game.pile_size(self) -> Int { @pile.sum(layer => layer.size) }

fn Game.end_turn(edit self) { @queue.push(@queue.remove(0)) }

fn Game.draw(edit self, code: Str) {
  @pile.retain(layer => not layer.is_empty())
  expect take_out(edit @pile[0], code)
  @current().ribbons.push(code)
  @end_turn()
}

fn Game.pass(edit self) {
  @passed.add(@queue[0])
  if @queue.all(name => @passed.has(name)) { @ending = "Everyone passed, so nobody scores." }
  @end_turn()
}

fn Game.leave(edit self, connection: Str) {
  seat = @hands.find_where(hand => hand.owner == connection) else return
  if @ending is not none {
    @hands[seat].owner = none
    return
  }

  hand = @hands.remove(seat)
  @queue.retain(name => name != hand.name)
  @pile.push(hand.ribbons)
  @passed = Set()
  if @hands.size == 1 { @ending = "Too few players are left, so nobody scores." }
}

fn Game.status(self, viewer: Str) -> Text {
  if @ending is some(how) { return "{how} Type start for another round." }
  if @current().owner == viewer { "Your turn." } else { "It's {@queue[0]}'s turn." }
}

fn Game.workspace(self, viewer: Str) -> Text {
  hand = @hands.first_where(each => each.owner == viewer)
    else return "Table: empty\nYou're watching this round."
  "Table: empty\nHand: {listed(hand.ribbons)}"
}

fn Exchange.tell(edit self, connection: Str, message: Str) {
  @expected.get_or_insert(connection, "").add("{message}\n")
}

fn Exchange.reply(edit self, message: Str) { @tell(@sender, message) }

// The rest of the first line that was sent to `connection` and begins with `label`.
fn Exchange.words_after(self, connection: Str, label: Str) -> List<Text> {
  text = @heard.get(connection) else ""
  rest = text.lines().filter_map(line => line.strip_prefix(label)).first()
    else panic("{connection} wasn't sent \"{label}\": {text}")
  words(rest)
}

fn refuse_if(is_refused: Bool, why: Str) {
  if is_refused { fail Refused { why } }
}

fn words(text: Str) -> List<Text> { text.words().map(word => Text(word)) }

// Returns false if there's no such ribbon.
fn take_out(edit ribbons: Ribbons, code: Str) -> Bool {
  _ = ribbons.remove(ribbons.find(code) else return false)
  true
}

fn listed(ribbons: [Text]) -> Text {
  ribbons.sorted_by(code => ("ryb".find(code[0]) else panic("no color"), code[1])).join(" ")
}

fn ratio(widths: [Int; 3]) -> Text {
  var parts = List<Text>()
  for index, color in ["red", "yellow", "blue"] {
    if widths[index] > 0 { parts.push("{widths[index]} {color}") }
  }

  parts.join(" : ")
}

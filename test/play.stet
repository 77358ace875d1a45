// Plays whole rounds against the built server, in many rooms at once, as a client that knows only
// what it's shown. It judges blends in its own way, and shares no code with the server.
import arrays
import net
import tasks
import ./helpers { Player, connect, join, with_server }

const room_count = 24
const colors = ["red", "yellow", "blue"]

type Ribbons = List<Text>
type Parts = [Int; 3]

data Board {
  requests: List<Parts> = [],
  costumes: List<Ribbons> = [],
  hand: Ribbons = [],
  pile_size: Int = 0,
  points: Text = "",
  status: Text = "",
}

fn number(text: Str) -> Int { text.to_int() else panic("not a number: {text}") }

fn words(text: Str) -> List<Text> { text.words().map(word => Text(word)) }

// Returns all that has arrived, up to the end of the replies to `commands`.
fn ask(edit player: Player, commands: Str) -> List<Text> {
  player.send("{commands}\nspin b1\n")
  var lines = List<Text>()
  loop {
    line = player.read_line()
    if line.starts_with("b1 = ") { return lines }
    if line.starts_with("No:") { panic("{commands} was refused: {line}") }
    lines.push(line)
  }
}

fn look(edit player: Player) -> Board {
  var board = Board {}
  for line in ask(edit player, "look") {
    if line.starts_with("==") { board = Board {} }
    board.status = line
    fields = words(line)
    match line.words().list() {
      ["Hand:", "empty"] => {}
      ["Hand:", ..] => board.hand = copy fields[1..]
      ["Ribbons", ..] => board.pile_size = number(fields[fields.size - 1])
      ["Points:", ..] => board.points = line
      _ if line.contains(" = ") => board.costumes.push(copy words(line.cut('=').0)[1..])
      _ if line.starts_with("  ") => board.requests.push(
        arrays.map(colors, color => number(fields[(fields.find(color) else return 0) - 1]))
      )
      else => {}
    }
  }

  board
}

// Reduces the widths to their lowest terms.
fn Board.accepts(self, costume: [Text]) -> Bool {
  var widths: Parts = [0; 3]
  for code in costume {
    widths[colors.find_where(color => color[0] == code[0]) else panic("no color")] += number(
      code[1..]
    )
  }

  divisor = widths[0].gcd(widths[1]).gcd(widths[2])
  divisor > 0 and @requests.has(arrays.map(widths, width => width / divisor))
}

// Each different choice of up to three ribbons from a sorted hand, largest first.
fn choices(hand: [Text]) -> List<Ribbons> {
  var found: List<Ribbons> = [[]]
  for code in hand {
    for smaller in found.filter(choice => choice.size < 3) {
      _ = found.push_unique(smaller + [code])
    }
  }

  found[1..].sorted_by(choice => -choice.size)
}

// Makes a new costume, adds to one, or rebuilds one as two. Failing that, it draws.
fn Board.plan(self) -> Text {
  for choice in choices(@hand) {
    if @accepts(choice) { return "dress {choice.join(" ")}\ndone" }
    for index, costume in @costumes {
      pool = costume + choice
      if @accepts(pool) { return "add {index + 1} {choice.join(" ")}\ndone" }
      if pool.size > 6 { continue }
      for mask in 1..(1 << (pool.size - 1)) {
        var halves: [Ribbons; 2] = [[], []]
        for at, code in pool { halves[(mask >> at) & 1].push(code) }
        if halves.all(half => @accepts(half)) {
          return "pull {index + 1}\ndress {halves[0].join(" ")}\ndress {halves[1].join(" ")}\ndone"
        }
      }
    }
  }

  "draw"
}

// Returns whether someone ran out.
fn play_round(port: net.Port, room: Int, player_count: Int) -> Bool {
  var players = List.filled_by(player_count, i => join(port, "room{room}", "p{i}"))
  _ = ask(edit players[0], "start")
  for turn in 0..1000 {
    var boards = List<Board>()
    for edit player in players { boards.push(look(edit player)) }
    board = boards[turn % player_count]
    in_hands = boards.flat_map(each => each.hand)
    on_table = board.costumes.flat_map(costume => costume)
    if in_hands.size + on_table.size + board.pile_size != 96 { panic("ribbons came or went") }
    if not board.costumes.all(costume => board.accepts(costume)) { panic("a costume is invalid") }
    if board.status == "Your turn." {
      _ = ask(edit players[turn % player_count], board.plan())
      continue
    }

    prize = in_hands.sum(code => number(code[1..]))
    points =
      List.filled_by(player_count, i => "p{i} {if boards[i].hand.is_empty() { prize } else { 0 }}")
    if board.points != "Points: {points.join(", ")}" { panic("wrong score: {board.points}") }
    has_winner = boards.any(each => each.hand.is_empty())
    if not board.status.contains(if has_winner { "ran out first" } else { "Everyone passed" }) {
      panic("wrong ending: {board.status}")
    }

    return has_winner
  }

  panic("the round didn't end")
}

fn send_longest_line(port: net.Port) {
  var player = connect(port)
  reply = ask(edit player, "spin" + " r4 y2".repeat(170)).join("\n")
  if not reply.ends_with("= 680 red : 340 yellow = vermilion") { panic("wrong blend: {reply}") }
}

fn check_rounds(port: net.Port) {
  send_longest_line(port)
  wins = tasks.map_index(room_count, room => play_round(port, room, 2 + room % 4)).count(won => won)
  Console.print("{wins} of {room_count} rounds were won")
  if wins == 0 { panic("nobody ever ran out") }
}

fn main() { with_server(check_rounds) }

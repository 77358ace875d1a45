// The text that shows ribbons and games to a player.
import ./blend
import ./festival { Festival }
import ./ribbon { Color, Ribbon }
import ./room { Room }
import ./round { Costume, Ending }
import ./sight { Sight }

// As in "r1 r3 y2 = 4 red : 2 yellow = vermilion".
pub fn spun(ribbons: [Ribbon]) -> Text {
  widths = ratio(color => blend.width_of(ribbons, color))
  "{ribbon.codes(ribbons)} = {widths} = {blend.spin(ribbons)?.name else "no named color"}"
}

pub fn listing(room_name: Str, room: Room) -> Text {
  "{room_name}: {room.members.map(member => member.name).join(", ")}"
}

// All that `name` may see of a room.
pub fn board(room: Room, name: Str) -> Text {
  seen = sight.of(room, name)
    else return "No round has been dealt yet. With two players or more, type start."
  hand_sizes = seen.hand_sizes.map(((player, size)) => "{player} {size}").join(", ")
  [
    "\n{requests(seen.festival)}",
    table_and_hand(seen),
    "Ribbons left: {hand_sizes}, the pile {seen.pile_size}",
    roster(room),
    status(room, name),
  ].join("\n")
}

// Everyone's points, and who is away.
fn roster(room: Room) -> Text {
  points = "Points: {room.members.map(member => "{member.name} {member.points}").join(", ")}"
  away = room.members.filter(member => member.client is none).map(member => member.name)
  if away.is_empty() { points } else { "{points}\nAway: {away.join(", ")}" }
}

// The part of the board that a rearrangement changes.
pub fn workspace(room: Room, name: Str) -> Text {
  table_and_hand(sight.of(room, name) else panic("only a round can be rearranged"))
}

fn table_and_hand(seen: Sight) -> Text {
  var lines: List<Text> = [if seen.costumes.is_empty() { "Table: empty" } else { "Table:" }]
  for index, costume in seen.costumes {
    lines.push("{"{index + 1}".pad_start(4)}. {judged(costume, seen.festival)}")
  }

  if not seen.loose.is_empty() {
    lines.push("Loose: {ribbon.codes(seen.loose)}  <- must go back")
  }

  lines.push(match seen.hand {
    none => "You're watching this round."
    some([]) => "Hand: empty"
    some(hand) => "Hand: {ribbon.codes(hand)}"
  })

  lines.join("\n")
}

// The current player gets the whole board, and the others get just one line.
pub fn prompt(room: Room, name: Str) -> Text {
  is_up = room.is_playing() and room.round is some(latest) and latest.current().name == name
  if is_up { board(room, name) } else { status(room, name) }
}

pub fn status(room: Room, name: Str) -> Text {
  latest = room.round else panic("only a room with a round has a status")
  if latest.ending() is some(how) { return "{ending(how)} Type start for another round." }
  if latest.current().name == name { "Your turn." } else { "It's {latest.current().name}'s turn." }
}

fn ending(how: Ending) -> Text {
  match how {
    :ran_out(winner, points) => "{winner} ran out first, and scores {points}!"
    :blocked => "Everyone passed, so nobody scores."
    :deserted => "Too few players are left, so nobody scores."
  }
}

fn requests(festival: Festival) -> Text {
  lines =
    festival.requests().map(hue => "  {hue.name.pad_end(11)}{ratio(color => hue.parts(color))}")
  "== The {festival.name} festival requests ==\n{lines.join("\n")}"
}

fn judged(costume: Costume, festival: Festival) -> Text {
  if costume.is_empty() { return "(pulled apart)" }
  if festival.accepts(costume) { spun(costume) } else { "{spun(costume)}  <- not requested" }
}

fn ratio(amount: fn(Color) -> Int) -> Text {
  Color.all
    .filter(color => amount(color) > 0)
    .map(color => "{amount(color)} {color.name}")
    .join(" : ")
}

// The text that shows ribbons and games to a player.
import ./blend
import ./ribbon { Color, Ribbon }
import ./room { Room }

// As in "r1 r3 y2 = 4 red : 2 yellow = vermilion".
pub fn spun(ribbons: [Ribbon]) -> Text {
  widths = ratio(color => blend.width_of(ribbons, color))
  "{ribbon.codes(ribbons)} = {widths} = {blend.spin(ribbons)?.name else "no named color"}"
}

pub fn listing(room_name: Str, room: Room) -> Text {
  "{room_name}: {room.members.map(member => member.name).join(", ")}"
}

fn ratio(amount: fn(Color) -> Int) -> Text {
  Color.all
    .filter(color => amount(color) > 0)
    .map(color => "{amount(color)} {color.name}")
    .join(" : ")
}

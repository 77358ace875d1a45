// Ribbon cards. Two ribbons of the same color and width are interchangeable.

pub table Color | letter: Str {
  red           | "r"
  yellow        | "y"
  blue          | "b"
}

pub const max_width = 4

pub type Width = Int where 1 <= it <= max_width
pub data Ribbon { color: Color, width: Width }

// Reads a ribbon as players type it, such as "r3" for a red one of width 3.
pub fn parse(word: Str) -> Ribbon? {
  color = try Color.all.first_where(color => word.starts_with(color.letter))
  digits = word.trim_prefix(color.letter)
  Ribbon { color, width: try Width.of(try digits.parse_digits(10)) }
}

pub fn Ribbon.code(self) -> Text { "{@color.letter}{@width}" }

// Lists ribbons by color and then by width, which is how a player would sort them.
pub fn codes(ribbons: [Ribbon]) -> Text {
  ribbons.sorted_by(each => (Int(each.color), Int(each.width))).map(each => each.code()).join(" ")
}

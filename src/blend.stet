// What ribbons blur into when they're spun. Blends are compared in whole numbers, with no rounding.
import ./ribbon { Color, Ribbon }

// The mixed colors that a festival can request, and how many parts of each color make them.
pub table Hue | red: Int | yellow: Int | blue: Int {
  vermilion   | 2        | 1           | 0
  orange      | 1        | 1           | 0
  amber       | 1        | 2           | 0
  lime        | 0        | 2           | 1
  green       | 0        | 1           | 1
  teal        | 0        | 1           | 2
  indigo      | 1        | 0           | 2
  violet      | 1        | 0           | 1
  magenta     | 2        | 0           | 1
  brown       | 1        | 1           | 1
  olive       | 1        | 2           | 1
}

pub fn Hue.parts(self, color: Color) -> Int {
  match color {
    :red => @red
    :yellow => @yellow
    :blue => @blue
  }
}

pub fn width_of(ribbons: [Ribbon], color: Color) -> Int {
  claim result == exact_width(ribbons, color)

  ribbons.sum(ribbon => if ribbon.color == color { Int(ribbon.width) } else { 0 })
}

// Returns none if the blend has no name.
pub fn spin(ribbons: [Ribbon]) -> Hue? {
  claim every hue: Hue { (result == hue) == blends_into(ribbons, hue) }

  // A stray ribbon spoils a blend, however narrow it is.
  claim if result is some(hue) {
    every ribbon in ribbons { hue.parts(ribbon.color) > 0 }
  }

  red = width_of(ribbons, :red)
  yellow = width_of(ribbons, :yellow)
  blue = width_of(ribbons, :blue)
  total = red + yellow + blue
  if total == 0 { return none }

  Hue.all.first_where(hue => {
    parts = hue.red + hue.yellow + hue.blue
    red * parts == hue.red * total and yellow * parts == hue.yellow * total
  })
}

pub spec fn exact_width(ribbons: [Ribbon], color: Color) -> Int {
  ribbons.sum(ribbon => if ribbon.color == color { Int(ribbon.width) } else { 0 })
}

// There's a ribbon to spin, and any two colors' widths are in the same ratio as in the hue.
pub spec fn blends_into(ribbons: [Ribbon], hue: Hue) -> Bool {
  red = exact_width(ribbons, :red)
  yellow = exact_width(ribbons, :yellow)
  blue = exact_width(ribbons, :blue)
  ribbons.size > 0
    and red * hue.yellow == yellow * hue.red
    and yellow * hue.blue == blue * hue.yellow
    and blue * hue.red == red * hue.blue
}

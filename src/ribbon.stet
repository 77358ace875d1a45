// Ribbon cards. Two ribbons of the same color and width are interchangeable.

pub table Color | letter: Str {
  red           | "r"
  yellow        | "y"
  blue          | "b"
}

pub const max_width = 4
const copies_in_deck = 8

pub type Width = Int where 1 <= it <= max_width
pub data Ribbon { color: Color, width: Width }

// Reads a ribbon as players type it, such as "r3" for a red one of width 3.
pub fn parse(word: Str) -> Ribbon? {
  color = try Color.all.first_where(color => word.starts_with(color.letter))
  digits = word.trim_prefix(color.letter)
  Ribbon { color, width: try Width.of(try digits.parse_digits(10)) }
}

pub fn Ribbon.code(self) -> Text { "{@color.letter}{@width}" }

// Lists ribbons by color and then by width, which is how a player would sort them.
pub fn codes(ribbons: [Ribbon]) -> Text {
  ribbons.sorted_by(each => (Int(each.color), Int(each.width))).map(each => each.code()).join(" ")
}

pub fn deck() -> List<Ribbon> {
  claim result.size == 96 and every kind: Ribbon { result.count_of(kind) == 8 }

  var ribbons = List<Ribbon>()
  for color in Color.all {
    for width in 1..=max_width { ribbons.grow_by(copies_in_deck, Ribbon { color, width }) }
  }

  ribbons
}

// This draws on the system's randomness, since a seeded generator's order could be worked out.
pub fn shuffled_deck() -> List<Ribbon> {
  claim result.size == 96 and every kind: Ribbon { result.count_of(kind) == 8 }

  var ribbons = deck()
  for last in reverse 1..ribbons.size { ribbons.swap(last, Random.below(last + 1)) }
  ribbons
}

// Returns what's left of `ribbons` once one copy is removed for each item of `taken`.
pub fn except(ribbons: [Ribbon], taken: [Ribbon]) -> List<Ribbon> {
  claim every kind: Ribbon {
    result.count_of(kind) == max(ribbons.count_of(kind) - taken.count_of(kind), 0)
  }

  claim if taken.is_empty() { result == ribbons }

  var left = copy ribbons
  for done, each in taken {
    invariant every kind: Ribbon {
      left.count_of(kind) == max(ribbons.count_of(kind) - taken[..done].count_of(kind), 0)
    }

    if left.find(each) is some(at) { _ = left.remove(at) }
  }

  left
}

// Returns a ribbon that `wanted` has more copies of than `supply` does.
pub fn first_lacking(supply: [Ribbon], wanted: [Ribbon]) -> Ribbon? {
  claim (result is none) == every kind: Ribbon { wanted.count_of(kind) <= supply.count_of(kind) }
  claim if result is some(kind) { wanted.count_of(kind) > supply.count_of(kind) }

  except(wanted, supply).first()
}

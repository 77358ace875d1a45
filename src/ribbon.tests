// Reads ribbons such as "r1 y2".
pub fn ribbons(text: Str) -> List<Ribbon> {
  text.words().map(word => parse(word) else panic("not a ribbon"))
}

test "a ribbon's code reads back" (ribbon: Ribbon) { expect parse(ribbon.code()) == ribbon }

test "other words aren't ribbons" {
  word =
    each("", "r", "3", "r0", "r5", "g1", "r-1", "r+1", "rr1", "r1x", "é1", "r99999999999999999999")
  expect parse(word) is none
}

expect codes(ribbons("b1 r4 y2 r1")) == "r1 r4 y2 b1"
expect except(ribbons("r1 y2 r1"), ribbons("r1 b3")) == ribbons("y2 r1")
expect first_lacking(ribbons("r1 y2"), ribbons("y2 r1")) is none
expect first_lacking(ribbons("r1 y2"), ribbons("r1 r1")) == parse("r1")

test "the deck has eight of each ribbon" (kind: Ribbon) {
  expect shuffled_deck().count(each => each == kind) == 8
}

expect shuffled_deck() != shuffled_deck()

// A fair shuffle puts each kind in each place 100 times in 1,200, and leaves 9,600 places in all
// with the kind that they began with. The margins are about five standard deviations.
test "a shuffle favors no ribbon in any place" {
  sorted = deck()
  var counts = Map<(Int, Text), Int>(), unmoved = 0
  for _ in 0..1200 {
    for place, card in shuffled_deck() {
      counts.increment((place, card.code()))
      if card == sorted[place] { unmoved += 1 }
    }
  }

  expect counts.size == 96 * 12 and counts.all((_, count) => 50 <= count <= 150)
  expect 9100 <= unmoved <= 10_100
}

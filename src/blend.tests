import ./ribbon { ribbons }

test "a blend goes by width, and not by the number of ribbons" {
  expect spin(ribbons("r2 y2")) == :orange
  expect spin(ribbons("r1 r1 r1 y3")) == :orange
  expect spin(ribbons("r4 y2")) == :vermilion
  expect spin(ribbons("y2 b1 b3")) == :teal
  expect spin(ribbons("r2 y4 b2")) == :olive
}

test "no ribbons, one color and a stray ribbon make no hue" {
  expect spin(ribbons(each("", "r2", "b1 b1", "r4 y4 b1"))) is none
}

test "a near miss is a miss, however large the costume" {
  orange = "r4 y4 ".repeat(1000)
  expect spin(ribbons(orange)) == :orange
  expect spin(ribbons(orange + each("r1", "y1", "b1"))) is none
}

test "any multiple of a hue's parts makes that hue" {
  hue = each(Hue.all)
  parts = "r1 ".repeat(hue.red) + "y1 ".repeat(hue.yellow) + "b1 ".repeat(hue.blue)
  expect spin(ribbons(parts.repeat(each(1..5)))) == hue
}

// The claims and the model read the table of hues, so neither would notice a slip in it.
test "each hue has the recipe that players know" {
  recipes = [
    ("vermilion", "r2 y1"),
    ("orange", "r1 y1"),
    ("amber", "r1 y2"),
    ("lime", "y2 b1"),
    ("green", "y1 b1"),
    ("teal", "y1 b2"),
    ("indigo", "r1 b2"),
    ("violet", "r1 b1"),
    ("magenta", "r2 b1"),
    ("brown", "r1 y1 b1"),
    ("olive", "r1 y2 b1"),
  ]

  expect recipes.size == Hue.all.size
  for (name, recipe) in recipes { expect spin(ribbons(recipe))?.name == name }
}

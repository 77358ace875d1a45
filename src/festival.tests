import ./ribbon { Color, ribbons }

expect Festival.lantern.accepts(ribbons("r2 y2"))
expect not Festival.harvest.accepts(ribbons("r2 y2"))

test "every festival has a use for every color" {
  color = each(Color.all)
  expect each(Festival.all).requests().any(hue => hue.parts(color) > 0)
}

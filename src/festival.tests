import ./ribbon { Color, ribbons }

expect Festival.lantern.accepts(ribbons("r2 y2"))
expect not Festival.harvest.accepts(ribbons("r2 y2"))

test "every festival has a use for every color" {
  color = each(Color.all)
  expect each(Festival.all).requests().any(hue => hue.parts(color) > 0)
}

// The claims and the model read these lists, so neither would notice a slip in one.
test "each festival requests the hues that were picked for it" {
  expect Festival.harvest.requests() == [:vermilion, :green, :indigo]
  expect Festival.lantern.requests() == [:orange, :teal, :magenta]
  expect Festival.blossom.requests() == [:vermilion, :lime, :violet]
  expect Festival.midnight.requests() == [:orange, :lime, :indigo]
  expect Festival.woodland.requests() == [:amber, :lime, :indigo, :brown]
  expect Festival.harbor.requests() == [:vermilion, :teal, :violet, :olive]
}

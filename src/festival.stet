// Festivals, and the colors that each one requests.
import ./blend { Hue }
import ./ribbon { Ribbon }

pub type Festival = harvest | lantern | blossom | midnight | woodland | harbor

// These sets were picked by playing out games. With orange, green and violet together, someone
// usually runs out on their first turn, and with only lopsided hues, most turns are draws.
pub fn Festival.requests(self) -> List<Hue> {
  match self {
    :harvest => [:vermilion, :green, :indigo]
    :lantern => [:orange, :teal, :magenta]
    :blossom => [:vermilion, :lime, :violet]
    :midnight => [:orange, :lime, :indigo]
    :woodland => [:amber, :lime, :indigo, :brown]
    :harbor => [:vermilion, :teal, :violet, :olive]
  }
}

pub fn Festival.accepts(self, costume: [Ribbon]) -> Bool {
  claim result == @is_valid(costume)

  blend.spin(costume) is some(hue) and @requests().has(hue)
}

pub spec fn Festival.is_valid(self, costume: [Ribbon]) -> Bool {
  any hue in @requests() { blend.blends_into(costume, hue) }
}

// The lines that a player can type.
import ./ribbon { Ribbon }

pub type Command = help | quit | spin(List<Ribbon>)
pub type Mistake = unknown_command | not_a_ribbon

pub const help = """
  Ribbons are red, yellow or blue, and 1 to 4 wide: r3 is a red one of width 3.
  They blend by width, so r4 y1 y1 is 2 parts red to 1 part yellow.
    spin RIBBONS       see what any ribbons would blend into
    help, quit
  """

// Returns none for a blank line.
pub fn parse(line: Str) -> Command? {
  lower = line.lower_ascii()
  words = lower.words().list()
  match words {
    [] => none
    ["help"] => :help
    ["quit"] => :quit
    ["spin", _, ..] => :spin(parse_ribbons(words[1..]))
    else => fail Mistake.unknown_command
  }
}

fn parse_ribbons(words: [Str]) -> List<Ribbon> {
  words.map(word => ribbon.parse(word) else fail Mistake.not_a_ribbon)
}

pub table explain(mistake: Mistake) -> Str {
  :unknown_command => "that isn't a command. Type help to see them."
  :not_a_ribbon    => "a ribbon is r, y or b and a width from 1 to 4, as in r3."
}

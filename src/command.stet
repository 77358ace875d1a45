// The lines that a player can type.
import ./ribbon { Ribbon }

const max_name_size = 16

pub type Command = help | quit | spin(List<Ribbon>) | request(Request)

// A command that needs the shared state.
pub type Request = rooms | join(room: Text, name: Text) | leave | start | look

pub type Mistake = unknown_command | not_a_ribbon | not_a_name

pub const help = """
  Ribbons are red, yellow or blue, and 1 to 4 wide: r3 is a red one of width 3.
  They blend by width, so r4 y1 y1 is 2 parts red to 1 part yellow.
    rooms              list the rooms that have space
    join ROOM NAME     sit down in a room, which is made if it's new
    start              deal a round to the 2 to 5 people in your room
    look               show the festival, the table and your hand
    leave              give up your seat
    spin RIBBONS       see what any ribbons would blend into
    help, quit
  """

// Returns none for a blank line.
pub fn parse(line: Str) -> Command? {
  lower = line.lower_ascii()
  words = lower.words().list()
  match words {
    [] => none
    ["help"] => :help
    ["quit"] => :quit
    ["spin", _, ..] => :spin(parse_ribbons(words[1..]))
    else => :request(parse_request(words))
  }
}

fn parse_request(words: [Str]) -> Request {
  match words {
    ["rooms"] => :rooms
    ["join", room, name] => :join(parse_name(room), parse_name(name))
    ["leave"] => :leave
    ["start"] => :start
    ["look"] => :look
    else => fail Mistake.unknown_command
  }
}

fn parse_ribbons(words: [Str]) -> List<Ribbon> {
  words.map(word => ribbon.parse(word) else fail Mistake.not_a_ribbon)
}

// Other players see a name, so it can't hold anything that would pass for the server's words.
fn parse_name(word: Str) -> Text {
  is_plain = word.bytes.all(byte => byte is 'a'..='z' | '0'..='9')
  if not is_plain or word.size > max_name_size { fail Mistake.not_a_name }
  word
}

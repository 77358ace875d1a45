// The lines that a player can type.
import ./ribbon { Ribbon }
import ./round { Move }

const max_name_size = 16

// Others see this, so it can't hold anything that would start a line or control their terminal.
pub type Speech = Text where 1 <= it.size <= 200 and it.bytes.all(byte => byte is ' '..='~')

pub type Command = help | spin(List<Ribbon>) | request(Request)

// A command that needs the shared state.
pub type Request =
  | rooms
  | join(room: Text, name: Text)
  | resume(room: Text, name: Text, key: Text)
  | leave
  | quit
  | start
  | look
  | say(Speech)
  | move(Move)

pub type Mistake = unknown_command | not_a_ribbon | not_a_name | not_a_number | not_speech

pub fn help(turn_length: Duration, hold_length: Duration) -> Text {
  """
    Be the first to run out of ribbons, and score the widths left in the other hands.
    Ribbons are red, yellow or blue, and 1 to 4 wide: r3 is a red one of width 3.
    They blend by width, so r4 y1 y1 is exactly 2 parts red to 1 part yellow.
    On your turn, add at least one ribbon to the table, or else draw. You may rebuild
    any costumes, if each ends up a color that the festival requests and no ribbon
    is left off the table.
    A turn lasts {in_seconds(turn_length)}. When your time is up, your rearrangement is undone and
    you draw (or pass). The third time running, you lose your seat instead.
    If you're cut off, your seat is kept for {in_seconds(hold_length)}, and your turns go on.
    An hour of silence closes your connection, but not while you watch a round.
    Getting a game:
      rooms              list the rooms that have space
      join ROOM NAME     sit down in a room, which is made if it's new
      resume ROOM NAME KEY
                         come back to your seat, with the key that you got on joining
      start              deal a round to the 2 to 5 people in your room
    On your turn:
      dress RIBBONS      make a new costume, as in: dress r2 y1 y1
      add N RIBBONS      add loose ribbons, or your own, to costume N
      pull N RIBBONS     pull ribbons off costume N
      pull N             pull costume N apart
      done               end your turn with the table as it is now
      undo               put the table and your hand back as the turn began
      draw               undo, take a ribbon (or pass, if there are none) and end your turn
    At any time:
      look               show the festival, the table and your hand
      say TEXT           talk to everyone in your room
      spin RIBBONS       see what any ribbons would blend into
      leave              give up your seat and your points
      help, quit
    """
}

fn in_seconds(length: Duration) -> Text { length.seconds().with_noun("second", "seconds") }

// Returns none for a blank line.
pub fn parse(line: Str) -> Command? {
  lower = line.lower_ascii()
  words = lower.words().list()
  match words {
    [] => none
    ["help"] => :help
    ["say", ..] => :request(:say(parse_speech(line)))
    ["spin", _, ..] => :spin(parse_ribbons(words[1..]))
    else => :request(parse_request(words))
  }
}

fn parse_request(words: [Str]) -> Request {
  match words {
    ["rooms"] => :rooms
    ["join", room, name] => :join(parse_name(room), parse_name(name))
    // Any misspelling just matches no seat.
    ["resume", room, name, key] => :resume(room, name, key)
    ["leave"] => :leave
    ["quit"] => :quit
    ["start"] => :start
    ["look"] => :look
    else => :move(parse_move(words))
  }
}

fn parse_move(words: [Str]) -> Move {
  match words {
    ["dress", _, ..] => :dress(parse_ribbons(words[1..]))
    ["add", number, _, ..] => :add(parse_index(number), parse_ribbons(words[2..]))
    ["pull", number] => :pull_apart(parse_index(number))
    ["pull", number, _, ..] => :pull(parse_index(number), parse_ribbons(words[2..]))
    ["done"] => :finish
    ["undo"] => :abandon
    ["draw"] => :draw
    else => fail Mistake.unknown_command
  }
}

// Returns all but the line's first word, as it was typed.
fn parse_speech(line: Str) -> Speech {
  typed = line.trim()
  gap = typed.bytes.find_where(byte => byte.is_space()) else fail Mistake.not_speech
  Speech.of(typed[gap..].trim_start()) else fail Mistake.not_speech
}

// Players count costumes from 1.
fn parse_index(word: Str) -> Int {
  if word.to_int() is some(number) and number >= 1 { return number - 1 }
  fail Mistake.not_a_number
}

fn parse_ribbons(words: [Str]) -> List<Ribbon> {
  words.map(word => ribbon.parse(word) else fail Mistake.not_a_ribbon)
}

// Other players see a name, so it can't hold anything that would pass for the server's words.
fn parse_name(word: Str) -> Text {
  is_plain = word.bytes.all(byte => byte is 'a'..='z' | '0'..='9')
  if not is_plain or word.size > max_name_size { fail Mistake.not_a_name }
  word
}

// A seat in a room, and the key that lets its player come back to it.

const key_size = 16  // which makes over 82 bits
const key_characters = "abcdefghijklmnopqrstuvwxyz0123456789"

pub data Seat { room: Text, name: Text }

pub fn new_key() -> Text {
  var key = ""
  for _ in 0..key_size {
    key.push_char(Char(key_characters[Random.below(key_characters.size)]))
  }

  key
}

// A seat in a room, and the key that lets its player come back to it.
import sha256

const key_size = 16  // which makes over 82 bits
const key_characters = "abcdefghijklmnopqrstuvwxyz0123456789"
const time_between_resumes = 1s

pub data Seat { room: Text, name: Text }

// Locks are kept apart from the rooms, so that nothing that words a room's news can reach a key.
pub type Lock { key: Text, last_opened: MonotonicTime? = none }

pub type Refusal = no_match | just_resumed

pub fn new_key() -> Text {
  var key = ""
  for _ in 0..key_size {
    key.push_char(Char(key_characters[Random.below(key_characters.size)]))
  }

  key
}

pub spec fn Lock.fits(self, key: Str) -> Bool { @key == key }

pub fn Lock.new(key: Str) -> Lock {
  claim result.fits(key) and result.last_opened is none

  Lock { key }
}

// A key works in any mix of capitals, since commands ignore case.
pub fn Lock.has_key_in(self, text: Str) -> Bool { text.lower_ascii().contains(@key) }

pub fn Lock.open(edit self, key: Str, now: MonotonicTime) fails Refusal {
  claim succeeds
    == ((old self).fits(key) and not (old @last_opened is some(last) and now < last + 1s))
  claim if succeeds { @fits(key) and @last_opened == now }

  // Someone without the key learns nothing, and can't put off whoever has it.
  claim if not (old self).fits(key) { fails :no_match }
  claim if fails { identical(self, old self) }

  if not sha256.constant_time_eq(key, @key) { fail Refusal.no_match }
  if @last_opened is some(last) and now < last + time_between_resumes { fail Refusal.just_resumed }
  @last_opened = now
}

import ./room { noon }

test "keys are 16 lowercase letters or digits, any of which can come anywhere" {
  keys = List.filled_by(2000, _ => new_key())
  expect Set.of(keys).size == 2000
  expect keys.all(key => key.size == 16 and key.bytes.all(byte => byte is 'a'..='z' | '0'..='9'))
  for at in 0..16 { expect Set.of(keys.map(key => key[at])).size == 36 }
}

test "a lock opens once a second, for the whole key, and refused tries don't count" {
  var lock = Lock("0123456789abcdef")
  wrong = each("", "0123456789abcde", "0123456789abcdef0", "1123456789abcdef")
  expect lock.open(wrong, noon) fails :no_match
  lock.open("0123456789abcdef", noon)
  expect lock.open(wrong, noon) fails :no_match
  expect lock.open("0123456789abcdef", noon + 1s - 1us) fails :just_resumed
  lock.open("0123456789abcdef", noon + 1s)
}

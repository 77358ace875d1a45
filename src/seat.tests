test "keys are 16 lowercase letters or digits, any of which can come anywhere" {
  keys = List.filled_by(2000, _ => new_key())
  expect Set.of(keys).size == 2000
  expect keys.all(key => key.size == 16 and key.bytes.all(byte => byte is 'a'..='z' | '0'..='9'))
  for at in 0..16 { expect Set.of(keys.map(key => key[at])).size == 36 }
}

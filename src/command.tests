import ./ribbon { ribbons }

expect parse(" Add 2  r1\tB4 ") == :request(:move(:add(1, ribbons("r1 b4"))))
expect parse("pull 1") == :request(:move(:pull_apart(0)))
expect parse("pull 3 y2") == :request(:move(:pull(2, ribbons("y2"))))
expect parse("RESUME Den! ANN X!") == :request(:resume("den!", "ann", "x!"))

expect parse(
  each("dress", "add 1", "pull", "done now", "join den", "resume den ann")
) fails :unknown_command

expect parse(
  each("pull r1", "pull -9223372036854775808", "pull 99999999999999999999")
) fails :not_a_number

test "no line makes the parser panic" (rest: Text) {
  verb =
    each("", "join den ", "resume den ann ", "dress ", "add ", "pull 1 ", "spin r", "say", " SAY ")
  _ = parse(verb + rest) catch _ {}
}

test "a name may be 1 to 16 long" {
  name = "n".repeat(each(1, 16))
  expect parse("join {name} {name}") == :request(:join(name, name))

  too_long = "n".repeat(17)
  expect parse("join den {too_long}") fails :not_a_name
  expect parse("join {too_long} ann") fails :not_a_name
}

test "a name may hold ASCII letters and digits, and nothing else" {
  for code in 0..=255 {
    byte = u8(code)
    name = "a{Char(byte)}z"
    if byte.is_letter() or byte.is_digit() {
      expect parse("join {name} {name}") == :request(:join(name.lower_ascii(), name.lower_ascii()))
    } else if not byte.is_space() {
      expect parse("join den {name}") fails :not_a_name
      expect parse("join {name} ann") fails :not_a_name
    }
  }
}

expect parse("\tSay\t A  b \t\r") == :request(:say("A  b"))
expect parse("say say") == :request(:say("say"))
expect parse("say ~") == :request(:say("~"))
expect parse(each("say hi\u{a0}", "say \u{b}hi", "say a\u{2028}b")) fails :not_speech

test "what's said may hold the space to ~, and nothing else" {
  for code in 0..=255 {
    text = "a{Char(u8(code))}z"
    if 32 <= code <= 126 {
      expect parse("say {text}") == :request(:say(text))
    } else {
      expect parse("say {text}") fails :not_speech
    }
  }
}

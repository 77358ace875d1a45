import ./ribbon { ribbons }

expect parse(" Add 2  r1\tB4 ") == :request(:move(:add(1, ribbons("r1 b4"))))
expect parse("pull 1") == :request(:move(:pull_apart(0)))
expect parse("pull 3 y2") == :request(:move(:pull(2, ribbons("y2"))))
expect parse(each("dress", "add 1", "pull", "done now", "join den")) fails :unknown_command

expect parse(
  each("pull r1", "pull -9223372036854775808", "pull 99999999999999999999")
) fails :not_a_number

test "no line makes the parser panic" (rest: Text) {
  verb = each("", "join den ", "dress ", "add ", "pull 1 ", "spin r")
  _ = parse(verb + rest) catch _ {}
}

import ./helpers { fact, named }

expect parse(each("b2 5", "  B2   5 ", "b2=5", "b2 = 05", "b2\t5")) == :play(fact("b2", 5))
expect parse("Why C3") == :why(named("c3"))
expect parse(each("quit", "Q", "exit")) == :quit
expect parse(each("help", "?")) == :help
expect parse("HINT") == :hint and parse("board") == :board
expect parse(each("", "  ", "next")) == :next

test "anything else isn't a command" {
  line = each(
    "b2",
    "5 b2",
    "b2 5 5",
    "b2 -1",
    "b2 99",
    "b2 99999999999999999999",
    "z1 1",
    "hint me",
    "why",
    "why not",
  )
  expect parse(line) is none
}

test "no line makes the parser panic" (line: Text) { _ = parse(line) }

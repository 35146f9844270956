import ./helpers { move_of, named, squeezed }

expect parse(each("b2 5", "  B2   5 ", "b2=5", "b2 = 05", "b2\t5")) == :play(move_of("b2", 5))
expect parse(each("try b2 5", " TRY  b2=5", "try\tb2 = 05")) == :try_out(move_of("b2", 5))
expect parse(each("undo 3", " UNDO  03 ")) == :undo(3) and parse("Undo") == :undo(none)
expect parse("undo 00") == :undo(0) and parse("undo 99") == :undo(99)

expect parse(each("change 3 b2 5", " CHANGE  03 B2=5", "change\t3 b2 = 05"))
  == :change(3, move_of("b2", 5))

expect parse("Why C3") == :why(named("c3"))
expect parse(each("quit", "Q", "exit")) == :quit
expect parse(each("help", "?")) == :help
expect parse("HINT") == :hint and parse("board") == :board
expect parse(each("", "  ", "next")) == :next

test "anything else isn't a command" {
  line = each(
    "b2",
    "5 b2",
    "b2 5 5",
    "b2 -1",
    "b2 99",
    "b2 99999999999999999999",
    "z1 1",
    "hint me",
    "review 3",
    "why",
    "why not",
    "try",
    "try b2",
    "try b2 99",
    "try b2 5 5",
    "try try b2 5",
    "try hint",
    "why b2 5",
    "undo 100",
    "undo 003",
    "undo -1",
    "undo a1",
    "undo 1 2",
    "change",
    "change 3",
    "change 3 b2",
    "change 3 5",
    "change b2 5",
    "change b2=5",
    "change 3=b2 5",
    "change 100 b2 5",
    "change 003 b2 5",
    "change -1 b2 5",
    "change 3 b2 99",
    "change 3 b2 5 5",
    "try change 3 b2 5",
  )
  expect parse(line) is none
}

// NOTES.md's ways to write each command, in lower case and with single spaces.
fn spellings() -> Map<Text, Command> {
  var found = Map<Text, Command>()
  for line in ["b2 5", "b2=5", "b2 =5", "b2= 5", "b2 = 5"] {
    found[line] = :play(move_of("b2", 5))
    found["try {line}"] = :try_out(move_of("b2", 5))
    found["change 3 {line}"] = :change(3, move_of("b2", 5))
  }

  for line in ["next", ""] { found[line] = :next }
  for line in ["help", "?"] { found[line] = :help }
  for line in ["quit", "q", "exit"] { found[line] = :quit }
  found["why b2"] = :why(named("b2"))
  found["hint"] = :hint
  found["review"] = :review
  found["undo"] = :undo(none)
  found["undo 3"] = :undo(3)
  found["board"] = :board
  found
}

test "a line with a stray key in it is a command only if it still spells one" {
  known = spellings()
  line = each(known.keys())
  for at in 0..=line.size {
    for key in 0..128 {
      // Another digit can make another move.
      if u8(key).is_digit() { continue }
      typed = "{line[..at]}{Char(u8(key))}{line[at..]}"
      expect parse(typed) == known.get(squeezed(typed.lower_ascii()))
    }
  }
}

test "no line makes the parser panic" (line: Text) { _ = parse(line) }

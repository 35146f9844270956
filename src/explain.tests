import random
import ./board { Fact }
import ./helpers { move_of, named, random_history, reached_by_single_sums, round_with, squeezed }
import ./wall { Width, bricks }

test "a single sum is shown with its values" {
  round = round_with(3, 7, [move_of("a1", 5), move_of("b1", 2)])
  expect why(round, named("a1")) == "Red played 5 on a1."
  expect why(round, named("a2")) == """
    a2 had to be 4 once Blue played 2 on b1:
      a2 = b1 - a1 = 2 - 5 = -3, which wraps to 4
    """
  expect distant_notice(round) is none
}

test "a distant capture is shown with its elimination" {
  round = round_with(3, 7, [move_of("a1", 3), move_of("a3", 4), move_of("c1", 5)])
  expect distant_notice(round) == "  No single sum gives a2. Type `why a2` to see how it follows."
  expect why(round, named("b1")) == """
    b1 had to be 2 once Red played 5 on c1:
      No single sum gives a2, so count how often each top brick goes into it,
      and into these multiples of played bricks. On the clock, each column adds up:
                a1  a2  a3
          3×a1   3   .   .
        + 3×a3   .   .   3
        + 4×c1   4   1   4
          = a2   .   1   .
      a2 = 3×a1 + 3×a3 + 4×c1
         = 3×3 + 3×4 + 4×5 = 41, which wraps to 6
      b1 = a1 + a2 = 3 + 6 = 9, which wraps to 2
    """
}

test "an explanation doesn't change when more cards are played" {
  early = round_with(4, 3, [move_of("a1", 1), move_of("a4", 1)])
  late = round_with(4, 3, [move_of("a1", 1), move_of("a4", 1), move_of("b1", 0), move_of("c2", 2)])
  expect why(early, named("d1")).ends_with("\n  d1 = a1 + a4 = 1 + 1 = 2")
  expect why(late, named("d1")) == why(early, named("d1"))
}

test "an undecided brick is shown with two completions that differ on it" {
  expect why(round_with(2, 7, [move_of("a1", 6)]), named("b1")) == """
    b1 is undecided, since the triangle could still end either way:

       6     0
         <6>

       6     1
         <0>

    """
}

// The rest of this file reads the printed answers back, and checks them as a player would.

fn number(text: Str) -> Int { text.to_int() else panic("{text} isn't a number") }

// Reads a sum such as "3×a1 + a2 - b1" as its multipliers and what they multiply.
fn read_sum(text: Str) -> List<(Int, Text)> {
  var terms = List<(Int, Text)>()
  for term in text.replace(" - ", " + -").split_text(" + ") {
    sign = if term.starts_with("-") { -1 } else { 1 }
    terms.push(match term.trim_prefix("-").cut_text("×") {
      (times, some(label)) => (sign * number(times), copy label)
      (label, none) => (sign, copy label)
    })
  }

  terms
}

// How many times a top brick goes into this one, which is a binomial coefficient.
fn share(top_column: Int, brick: Brick) -> Int {
  chosen = top_column - brick.column
  if chosen < 0 or chosen > brick.row { return 0 }
  var count = 1
  for at in 0..chosen { count = count * (brick.row - at) / (at + 1) }
  count
}

// The table that has to come before an equation, with single spaces.
fn plain_table(found: Brick, terms: [(Int, Text)], board: Board) -> List<Text> {
  var rows: List<(Text, Int, Brick)> = []
  for at, (times, name) in terms {
    label = if times == 1 { name } else { "{times}×{name}" }
    rows.push((if at == 0 { label } else { "+ {label}" }, times, named(name)))
  }

  rows.push(("= {found.name()}", 1, found))
  var lines: List<Text> = [
    "No single sum gives {found.name()}, so count how often each top brick goes into it,",
    "and into these multiples of played bricks. On the clock, each column adds up:",
    List.filled_by(board.width, column => "a{column + 1}").join(" "),
  ]
  for (label, times, brick) in rows {
    counts = List.filled_by(board.width, column => times * share(column, brick) % board.dial.hours)
    lines.push("{label} {counts.map(count => if count == 0 { "." } else { "{count}" }).join(" ")}")
  }

  lines
}

// Checks an equation's arithmetic, and that it holds whatever the top row is. Returns what it
// finds, and the terms that it finds it from.
fn check_equation(line: Str, known: [Fact], board: Board) -> (Fact, List<(Int, Text)>) {
  hours = board.dial.hours
  [name, names, values, ending] = line.split_text(" = ").list() else panic("can't read {line}")
  terms = read_sum(names)
  numbers = read_sum(values)
  expect numbers.map(term => term.0) == terms.map(term => term.0)
  for at, (times, source) in terms {
    expect times % hours != 0
      and known.has(Fact { brick: named(source), value: number(numbers[at].1) })
  }

  total = numbers.sum(((times, value)) => times * number(value))
  value = total.floor_mod(hours)
  expect ending == if total == value { "{total}" } else { "{total}, which wraps to {value}" }
  for column in 0..board.width {
    expect terms.sum(((times, source)) => times * share(column, named(source))).floor_mod(hours)
      == share(column, named(name)) % hours
  }

  (Fact { brick: named(name), value }, terms)
}

// Checks the lines that lead from what was known when a card was played to one of its captures.
fn check_chain(lines: [Text], goal: Fact, at_the_time: [Fact], board: Board) {
  var known = copy at_the_time, table = List<Text>(), unused = List<Brick>()
  for line in lines {
    if not line.contains(" = ") {
      table.push(line)
      continue
    }

    (found, terms) = check_equation(line, known, board)
    sources = terms.map(term => named(term.1))
    expect known.all(other => other.brick != found.brick)
    if table.is_empty() {
      expect sources.size == 2 and reached_by_single_sums(sources, board.width).has(found.brick)
    } else {
      expect table == plain_table(found.brick, terms, board)
      expect sources.all(brick => board.played.any(move => move.brick == brick))
      near = reached_by_single_sums(known.map(other => other.brick), board.width)
      expect not near.has(found.brick)
    }

    table.clear()
    unused.retain(brick => not sources.has(brick))
    unused.push(found.brick)
    known.push(found)
  }

  expect table.is_empty() and known.last() == goal and unused == [goal.brick]
}

test "every printed explanation checks out by hand, at any size" (width: Width, seed: u64) {
  history = random_history(width, seed)
  finished = history[width - 1]
  var earlier = List<Fact>()
  for turn, round in history {
    move = round.board.played[turn]
    played = "{["Red", "Blue"][turn % 2]} played {move.card} on {move.brick.name()}"
    expect why(finished, move.brick) == "{played}."

    captured = round.captures.map(capture => capture.fact())
    for goal in captured.filter(other => other != move.fact() and not earlier.has(other)) {
      text = why(finished, goal.brick)
      expect why(round, goal.brick) == text

      lines = text.replace("\n     = ", " = ").lines().map(line => squeezed(line))
      expect lines[0] == "{goal.brick.name()} had to be {goal.value} once {played}:"
      check_chain(lines[1..], goal, earlier + [move.fact()], round.board)
    }

    earlier = captured
  }
}

// Checks that a drawing is a completion with one brick marked, and returns that brick's value.
fn check_drawing(drawing: Str, marked: Brick, board: Board) -> Int {
  labels = drawing.lines().map(line => line.words().map(word => Text(word)))
  rows = labels.map(row => row.map(label => number(label.trim_chars(ascii_set("<>")))))
  expect rows.map(row => row.size) == List.filled_by(board.width, row => board.width - row)
  expect board.played.all(move => rows[move.brick.row][move.brick.column] == move.card)
  for brick in bricks(board.width) {
    Brick { row, column } = brick
    expect labels[row][column].starts_with("<") == (brick == marked)
    expect 0 <= rows[row][column] < board.dial.hours
    if row > 0 {
      expect rows[row][column]
        == (rows[row - 1][column] + rows[row - 1][column + 1]) % board.dial.hours
    }
  }

  rows[marked.row][marked.column]
}

test "both drawings for an undecided brick are completions, at any size" (width: Width, seed: u64) {
  history = random_history(width, seed)
  var rng = random.new(seed)
  round = history[rng.below(width - 1)]
  for brick in bricks(width).filter(brick => round.capture_of(brick) is none) {
    text = why(round, brick)
    [heading, first, second] = text.split_text("\n\n").list() else panic("can't read {text}")
    expect heading.starts_with("{brick.name()} is undecided")
    expect check_drawing(first, brick, round.board) != check_drawing(second, brick, round.board)
  }
}

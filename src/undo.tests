// Taking moves back.
import random
import ./helpers { random_dial }
import ./session_helpers {
  after_lines, cards_played, exchange, is_quick_to_search, printed_to_the_end, random_line,
  seated_session, small_session,
}
import ./wall { Width }

test "the computer's move can't be taken back by itself" {
  var session = small_session(:easy, [])
  expect session.answer("undo") == "There's no move to take back."

  _ = exchange(edit session, "a1 1")
  before = session.duel
  expect session.answer("undo 2") == "Move 2 was the computer's." and session.duel == before
}

test "going back to round 2's first move stays in it, and going further discards it" {
  var session = small_session(:human, ["a1 1", "a3 2", "a2 0", "next", "a1 2", "a2 0", "a3 1"])
  expect session.answer("undo").starts_with("Back to move 6, in round 2.\n")
  expect session.answer("undo 4").starts_with("Back to move 4, in round 2.\n")
  expect session.prompt() == "Blue to play."
  expect session.answer("undo").starts_with("Back to move 3, in round 1.\n")

  _ = session.answer("a2 0")
  expect session.prompt().contains("next for round 2")
}

// A line that took the duel forward, with the move's number if it was a move.
data Kept { line: Text, number: Int? }

test "after any undos, a duel goes on as one in which those moves were never played" (
  width: Width,
  is_computer: [Bool; 2],
  seed: u64,
) {
  var rng = random.new(seed)
  var start = seated_session(width, random_dial(edit rng), is_computer, seed)
  while start.computer_turn() is not none {}
  var session = copy start, kept = List<Kept>()
  for _ in 0..3 {
    for _ in 0..rng.below(2 * width + 2) {
      line = random_line(session, edit rng)
      kept.push(Kept {
        line,
        number: if line == "next" { none } else { cards_played(session) + 1 },
      })

      _ = session.answer("try {line}")
      _ = exchange(edit session, line)
    }

    if is_quick_to_search(session) { _ = session.answer("review") }
    asked = if rng.chance(0.3) { none } else { some(rng.below(cards_played(session) + 2)) }
    at = kept.find_last_where(
      step => step.number is not none and (asked is none or step.number == asked)
    )
    reply = session.answer(if asked is some(number) { "undo {number}" } else { "undo" })
    if at is some(found) and kept[found].number is some(number) {
      round = if number <= width { 1 } else { 2 }
      expect reply == "Back to move {number}, in round {round}.\n{session.answer("board")}"
      kept.truncate(found)
    } else if asked is some(number) {
      was_played = 1 <= number <= cards_played(session)
      expect reply
        == "Move {number} {if was_played { "was the computer's" } else { "hasn't been played" }}."
    } else {
      expect reply == "There's no move to take back."
    }

    never_undone = after_lines(start, kept.map(step => step.line[..]))
    expect printed_to_the_end(session, seed) == printed_to_the_end(never_undone, seed)
  }
}

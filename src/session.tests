import ./helpers { dial_of }
import ./wall { bricks }

// On a 3-hour clock, each hand has a 0, a 1 and a 2.
fn small_session(blue: Seat, lines: [Str]) -> Session {
  var session = Session(3, dial_of(3), :human, blue, 0)
  for line in lines { _ = session.answer(line) }
  session
}

table Mistake | line: Str | reply: Str {
  outside     | "b3 1"    | "This triangle has no brick b3."
  taken       | "a1 0"    | "a1 is already captured. Choose a brick that shows its name."
  spent       | "a2 1"    | "You have no 1. Your cards are 0 2."
  too_high    | "a2 3"    | "You have no 3. Your cards are 0 2."
  unknown     | "why d1"  | "This triangle has no brick d1."
  early       | "next"    | "This round isn't over yet."
  nonsense    | "a2 x"    | "Type a move such as `a1 3`, a question such as `why a1`, or help."
}

test "a mistake is explained, and costs nothing" {
  mistake = each(Mistake.all)
  var session = small_session(:human, ["a1 1", "a3 2"])
  before = session.duel
  expect session.answer(mistake.line) == mistake.reply
  expect session.duel == before and session.prompt() == "Red to play."
}

test "two people play a whole duel" {
  var session = small_session(:human, ["a1 1", "a3 2", "a2 0"])
  expect session.prompt().contains("next for round 2")
  expect session.answer(each("a1 2", "hint")) == "Every brick has been captured."
  expect session.answer("next").starts_with("Round 2 of 2 takes 3 cards. Blue plays the first")

  (reply, outcome) =
    each(("a2 0", "The duel is a draw, at 6 each."), ("a2 1", "Blue wins the duel, 9 to 5."))
  _ = session.answer("a1 2")
  _ = session.answer(reply)
  expect session.answer("a3 1").ends_with(outcome)
  expect session.answer("next") == outcome
  expect session.answer("quit") == "Goodbye." and session.has_quit
}

test "the computer moves only for its own side" {
  var session = small_session(each(Seat.easy, Seat.normal, Seat.hard), [])
  expect session.computer_turn() is none

  _ = session.answer("a1 1")
  expect session.computer_turn()?.starts_with("Blue plays") == true
  expect session.computer_turn() is none
}

test "a hint can be played as it's written" {
  var session = small_session(:human, ["a1 1"])
  hint = session.answer("hint")
  expect session.answer(hint.trim_prefix("Try ").trim_suffix(".")).starts_with("Blue plays")
}

type Typed = move(u8, u8) | why(u8) | word(u8) | anything(Text)

fn Typed.line(self) -> Text {
  words = ["hint", "board", "next", "help"]
  match self {
    :move(place, number) => "{bricks(4)[place % 10].name()} {number % 4}"
    :why(place) => "why {bricks(4)[place % 10].name()}"
    :word(at) => words[Int(at) % words.size]
    :anything(text) => text
  }
}

test "every line gets an answer" (blue: Seat, script: List<Typed>) {
  var session = small_session(blue, [])
  for typed in script {
    expect not session.answer(typed.line()).is_blank()
    while session.computer_turn() is not none {}
  }
}

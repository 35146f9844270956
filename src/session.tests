// The replies to plain lines. referee.tests, undo.tests and change.tests have the rest.
import ./dial { Hours }
import ./helpers { dial_of, spelled }
import ./session_helpers { after_lines, small_session }
import ./wall { bricks }

table Mistake | line: Str | reply: Str {
  outside     | "b3 1"    | "This triangle has no brick b3."
  taken       | "a1 0"    | "a1 is already captured. Choose a brick that shows its name."
  spent       | "a2 1"    | "You have no 1. Your cards are 0 2."
  too_high    | "a2 3"    | "You have no 3. Your cards are 0 2."
  unknown     | "why d1"  | "This triangle has no brick d1."
  early       | "next"    | "This round isn't over yet."
  unplayed    | "undo 3"  | "Move 3 hasn't been played."
  zero        | "undo 00" | "Move 0 hasn't been played."
  nonsense    | "a2 x"    | "Type a move such as `a1 3`, a question such as `why a1`, or help."
}

test "a mistake is explained, and costs nothing" {
  mistake = each(Mistake.all)
  var session = small_session(:human, ["a1 1", "a3 2"])
  before = session.duel
  expect session.answer(mistake.line) == mistake.reply
  expect session.duel == before and session.prompt() == "Red to play."
}

test "an illegal try gets the refusal that the move would" {
  mistake = each(Mistake.outside, :taken, :spent, :too_high, :nonsense)
  var session = small_session(:human, ["a1 1", "a3 2"])
  expect session.answer("try {mistake.line}") == mistake.reply
}

test "a refusal names the brick that was typed, and the cards of the player who typed it" {
  var session = small_session(:human, ["a1 1"])
  expect session.answer("a4 1") == "This triangle has no brick a4."
  expect session.answer("a2 5") == "You have no 5. Your cards are 0 1 2."
}

test "help describes this duel's clock" {
  var session = small_session(:human, [])
  expect session.answer("help").contains("runs from 0 to 2,\nso 2 + 1 = 0.")
}

test "two people play a whole duel" {
  var session = small_session(:human, ["a1 1", "a3 2", "a2 0"])
  expect session.prompt().contains("next for round 2")
  expect session.answer(each("a1 2", "try a1 2", "hint")) == "Every brick has been captured."
  expect session.answer("next").starts_with("Round 2 of 2 takes 3 cards. Blue plays the first")

  (reply, outcome) =
    each(("a2 0", "The duel is a draw, at 6 each."), ("a2 1", "Blue wins the duel, 9 to 5."))
  _ = session.answer("a1 2")
  _ = session.answer(reply)
  expect session.answer("a3 1").ends_with(outcome)
  expect session.answer("next") == outcome
  expect session.answer("quit") == "Goodbye." and session.has_quit
}

test "a stray = between the rounds leaves round 1 on the screen" {
  var session = small_session(:human, ["a1 1", "a3 2", "a2 0"])
  expect session.answer("=") == Mistake.nonsense.reply
  expect session.answer("why a1") == "Red played 1 on a1."
}

test "the computer moves only for its own side" {
  var session = small_session(each(Seat.easy, Seat.normal, Seat.hard), [])
  expect session.computer_turn() is none

  _ = session.answer("a1 1")
  expect session.computer_turn()?.starts_with("Blue plays") == true
  expect session.computer_turn() is none
}

// Lists the first moves that a seat makes on a triangle 5 bricks wide, with one deal and several
// ways of breaking ties.
fn openings(seat: Seat, hours: Hours, deal: u64, tries: Size) -> Set<Text> {
  Set.of(List.filled_by(tries, seed => {
    var session = Session(5, dial_of(hours), seat, :human, deal)
    session.rng = random.new(seed)
    _ = session.computer_turn()
    spelled(session.duel.round.board.played[0])
  }))
}

// The best moves in these two deals were found by a separate full search, at each depth:
//
//   hours  cards     1 ahead   2 ahead  3 ahead     4 ahead               5 ahead
//   3      0 1 1 2   any 2     e1       b2, b3, c2  a3, b2, b3, c1 to c3  a1 to a5
//   5      0 2 3 4   any 4     e1       e1          c2                    a1, a5, d1, d2, e1
test "the easy, normal and hard seats look exactly 1, 2 and 4 cards ahead" {
  expect openings(:easy, 3, 0, 200)
    == Set.of(bricks(5).map(brick => spelled(Move { brick, card: 2 })))
  expect openings(:normal, 3, 0, 5) == Set.of<Text>(["e1 2"])
  expect openings(:hard, 5, 2, 2) == Set.of<Text>(["c2 4"])
}

test "a hint is the normal level's move, and changes nothing" {
  (hours, deal, hint) = each((3, 0, "Try e1 2."), (5, 2, "Try e1 4."))
  var session = Session(5, dial_of(hours), :human, :hard, u64(deal))
  var before = copy session
  expect session.answer("hint") == hint
  expect session.duel == before.duel and session.rng.below(1 << 40) == before.rng.below(1 << 40)
}

test "a hint can be played as it's written" {
  var session = small_session(:human, ["a1 1"])
  hint = session.answer("hint")
  expect session.answer(hint.trim_prefix("Try ").trim_suffix(".")).starts_with("Blue plays")
}

type Typed =
  | move(u8, u8)
  | try_out(u8, u8)
  | why(u8)
  | undo(u8)
  | change(u8, u8, u8)
  | word(u8)
  | anything(Text)

fn Typed.line(self) -> Text {
  words = ["hint", "review", "undo", "board", "next", "help"]
  match self {
    :move(place, number) => spelled(Move { brick: bricks(4)[place % 10], card: number % 4 })
    :try_out(place, number) => "try {Typed.move(place, number).line()}"
    :why(place) => "why {bricks(4)[place % 10].name()}"
    :undo(number) => "undo {number % 8}"
    :change(move, place, number) => "change {move % 8} {Typed.move(place, number).line()}"
    :word(at) => words[Int(at) % words.size]
    :anything(text) => text
  }
}

test "every line gets an answer" (blue: Seat, script: List<Typed>) {
  var session = small_session(blue, [])
  for typed in script {
    expect not session.answer(typed.line()).is_blank()
    while session.computer_turn() is not none {}
  }
}

test "a move that needs elimination is pointed out, and the totals carry into round 2" {
  var session = small_session(:human, ["a1 1", "a3 2"])
  expect session.answer("c1 2") == """
    Red plays 2 on c1 for 5 points.
      It forces a2=1 b1=2 b2=0
      No single sum gives a2. Type `why a2` to see how it follows.

      [1]   [1]   (2)
         [2]   [0]
            [2]

      [Red]   6 points     cards: 0
      (Blue)  2 points     cards: 0 1

    """
  expect session.answer("next") == """
    Round 2 of 2 takes 3 cards. Blue plays the first, and also the last.

       a1    a2    a3
          b1    b2
             c1

      [Red]   6 points     cards: 0 1 2
      (Blue)  2 points     cards: 0 1 2

    """
}

test "a try lists the forced bricks with no notice, and names no answer to a round's last card" {
  var session = small_session(:human, ["a1 1"])

  // b2 2 would score 4 too, but a3 comes first.
  expect session.answer("try a2 1") == """
    Blue would play 1 on a2 for 3 points.
      It forces b1=2
      Red's richest answer is a3 2, for 4 points.
    """

  _ = session.answer("a3 2")
  expect session.answer("try c1 2")
    == "Red would play 2 on c1 for 5 points.\n  It forces a2=1 b1=2 b2=0"
}

test "a review lists each round that has a move, and then each player's costliest" {
  var session = small_session(:human, [])
  expect session.answer("review") == "No card has been played yet."

  session = after_lines(session, ["a1 1", "a3 2", "a2 0", "next"])
  first_round = """
    Round 1
       1. Red plays 1 on a1 for 1 point. Better by 2 points: a1 2.
       2. Blue plays 2 on a3 for 2 points. Better by 2 points: a2 1.
       3. Red plays 0 on a2 for 3 points. Better by 2 points: b1 2.
    """
  summary = "Red's costliest was move 1.\nBlue's costliest was move 2."
  expect session.answer("review") == "{first_round}\n{summary}"

  _ = session.answer("a1 2")
  expect session.answer("review")
    == "{first_round}\nRound 2\n   4. Blue plays 2 on a1 for 2 points. Best.\n{summary}"
}

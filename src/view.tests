import random
import ./helpers { dial_of, move_of, round_with }

// On a 3-hour clock, each hand has a 0, a 1 and a 2.
fn small_duel() -> Duel {
  var rng = random.new(0)
  Duel(4, dial_of(3), edit rng)
}

fn last_move(round: Round) -> Text { capture_lines(round.latest_move(), "plays").join("\n") }

test "the position shows who holds each brick" {
  var duel = small_duel()
  duel.play(move_of("a1", 1))
  expect last_move(duel.round) == "Red plays 1 on a1 for 1 point."

  duel.play(move_of("a2", 1))
  expect last_move(duel.round) == "Blue plays 1 on a2 for 3 points.\n  It forces b1=2"
  expect position(duel) == """

      [1]   (1)    a3    a4
         (2)    b2    b3
             c1    c2
                d1

      [Red]   1 point      cards: 0 2
      (Blue)  3 points     cards: 0 2

    """
}

test "a big capture is listed ten bricks to a line" {
  // The last card joins the two sides of the triangle.
  round =
    round_with(7, 11, ["a1", "a2", "a3", "a5", "a6", "a7", "a4"].map(name => move_of(name, 0)))
  expect last_move(round) == """
    Red plays 0 on a4 for 0 points.
      It forces b3=0 b4=0 c2=0 c3=0 c4=0 d1=0 d2=0 d3=0 d4=0 e1=0
                e2=0 e3=0 f1=0 f2=0 g1=0
    """
}

expect round_heading(small_duel())
  == "Round 1 of 2 takes 4 cards. Red plays the first, and Blue the last."

test "two-digit values keep their places in the triangle" {
  round = round_with(3, 97, [move_of("a1", 96), move_of("a2", 50)])
  expect triangle(3, brick => brick_label(round, brick)) == """
      [96]  (50)   a3
         (49)   b2
             c1
    """
}

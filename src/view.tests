import random
import ./helpers { dial_of, fact }

// On a 3-hour clock, each hand has a 0, a 1 and a 2.
fn small_duel() -> Duel {
  var rng = random.new(0)
  Duel(4, dial_of(3), edit rng)
}

test "the position shows who holds each brick" {
  var duel = small_duel()
  duel.play(fact("a1", 1))
  expect last_move(duel.round) == "Red plays 1 on a1 for 1 point."

  duel.play(fact("a2", 1))
  expect last_move(duel.round) == "Blue plays 1 on a2 for 3 points.\n  It forces b1=2"
  expect position(duel) == """

      [1]   (1)    a3    a4
         (2)    b2    b3
             c1    c2
                d1

      [Red]   1 point      cards: 0 2
      (Blue)  3 points     cards: 0 2

    """
}

expect round_heading(small_duel())
  == "Round 1 of 2 takes 4 cards. Red plays the first, and Blue the last."

import ./helpers { fact, named, round_with }

test "a single sum is shown with its values" {
  round = round_with(3, 7, [fact("a1", 5), fact("b1", 2)])
  expect why(round, named("a1")) == "Red played 5 on a1."
  expect why(round, named("a2")) == """
    a2 had to be 4 once Blue played 2 on b1:
      a2 = b1 - a1 = 2 - 5 = -3, which wraps to 4
    """
  expect distant_notice(round) is none
}

test "a distant capture is shown with its elimination" {
  round = round_with(3, 7, [fact("a1", 3), fact("a3", 4), fact("c1", 5)])
  expect distant_notice(round) == "  No single sum gives a2. Type `why a2` to see how it follows."
  expect why(round, named("b1")) == """
    b1 had to be 2 once Red played 5 on c1:
      No single sum gives a2, so count how often each top brick goes into it,
      and into these multiples of played bricks. On the clock, each column adds up:
                a1  a2  a3
          3×a1   3   .   .
        + 3×a3   .   .   3
        + 4×c1   4   1   4
          = a2   .   1   .
      a2 = 3×a1 + 3×a3 + 4×c1
         = 3×3 + 3×4 + 4×5 = 41, which wraps to 6
      b1 = a1 + a2 = 3 + 6 = 9, which wraps to 2
    """
}

test "an explanation doesn't change when more cards are played" {
  early = round_with(4, 3, [fact("a1", 1), fact("a4", 1)])
  late = round_with(4, 3, [fact("a1", 1), fact("a4", 1), fact("b1", 0), fact("c2", 2)])
  expect why(early, named("d1")).ends_with("\n  d1 = a1 + a4 = 1 + 1 = 2")
  expect why(late, named("d1")) == why(early, named("d1"))
}

test "an undecided brick is shown with two completions that differ on it" {
  expect why(round_with(2, 7, [fact("a1", 6)]), named("b1")) == """
    b1 is undecided, since the triangle could still end either way:

       6     0
         <6>

       6     1
         <0>

    """
}

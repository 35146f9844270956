BRICKS THAT MUST FOLLOW

Each brick is the sum of the two above it, on a clock that runs from 0 to 6,
so 6 + 1 = 0. Take turns to play a card on an undecided brick. You capture it,
and every other brick that can now be worked out, and score their values.
The higher total after two rounds wins.

  a2 1            play your 1 on brick a2
  try a2 1        show what that would capture, and the richest answer
  why a2          explain how a2 was captured, or why it hasn't been
  hint            suggest a move
  review          list the moves, and show better ones
  undo            take back your last move
  undo 3          go back to just before move 3
  change 3 a2 1   make that move 3, and keep the later moves
  board           draw the triangle again
  next            start round 2
  help            show this
  quit            leave

Round 1 of 2 takes 8 cards. Red plays the first, and Blue the last.

   a1    a2    a3    a4    a5    a6    a7    a8
      b1    b2    b3    b4    b5    b6    b7
         c1    c2    c3    c4    c5    c6
            d1    d2    d3    d4    d5
               e1    e2    e3    e4
                  f1    f2    f3
                     g1    g2
                        h1

  [Red]   0 points     cards: 0 1 2 4 6
  (Blue)  0 points     cards: 0 1 2 4 6

Red to play.
Red plays 4 on a1 for 4 points.

  [4]    a2    a3    a4    a5    a6    a7    a8
      b1    b2    b3    b4    b5    b6    b7
         c1    c2    c3    c4    c5    c6
            d1    d2    d3    d4    d5
               e1    e2    e3    e4
                  f1    f2    f3
                     g1    g2
                        h1

  [Red]   4 points     cards: 0 1 2 6
  (Blue)  0 points     cards: 0 1 2 4 6

Blue to play.
Blue would play 6 on a8 for 9 points.
  It forces h1=3
  Red's richest answer is a7 6, for 11 points.
Blue to play.
Blue plays 6 on a8 for 9 points.
  It forces h1=3
  No single sum gives h1. Type `why h1` to see how it follows.

  [4]    a2    a3    a4    a5    a6    a7   (6)
      b1    b2    b3    b4    b5    b6    b7
         c1    c2    c3    c4    c5    c6
            d1    d2    d3    d4    d5
               e1    e2    e3    e4
                  f1    f2    f3
                     g1    g2
                       (3)

  [Red]   4 points     cards: 0 1 2 6
  (Blue)  9 points     cards: 0 1 2 4

Red to play.
h1 had to be 3 once Blue played 6 on a8:
  No single sum gives h1, so count how often each top brick goes into it,
  and into these multiples of played bricks. On the clock, each column adds up:
          a1  a2  a3  a4  a5  a6  a7  a8
      a1   1   .   .   .   .   .   .   .
    + a8   .   .   .   .   .   .   .   1
    = h1   1   .   .   .   .   .   .   1
  h1 = a1 + a8 = 4 + 6 = 10, which wraps to 3
Red to play.
Move 2 is now 6 on a2.
  To put it back, type `change 2 a8 6`, not `undo`.

  [4]   (6)    a3    a4    a5    a6    a7    a8
     (3)    b2    b3    b4    b5    b6    b7
         c1    c2    c3    c4    c5    c6
            d1    d2    d3    d4    d5
               e1    e2    e3    e4
                  f1    f2    f3
                     g1    g2
                        h1

  [Red]   4 points     cards: 0 1 2 6
  (Blue)  9 points     cards: 0 1 2 4

Red to play.
h1 is undecided, since the triangle could still end either way:

   4     6     0     0     0     0     0     0
      3     6     0     0     0     0     0
         2     6     0     0     0     0
            1     6     0     0     0
               0     6     0     0
                  6     6     0
                     5     6
                       <4>

   4     6     0     0     0     0     0     1
      3     6     0     0     0     0     1
         2     6     0     0     0     1
            1     6     0     0     1
               0     6     0     1
                  6     6     1
                     5     0
                       <5>

Red to play.
Back to move 1, in round 1.

   a1    a2    a3    a4    a5    a6    a7    a8
      b1    b2    b3    b4    b5    b6    b7
         c1    c2    c3    c4    c5    c6
            d1    d2    d3    d4    d5
               e1    e2    e3    e4
                  f1    f2    f3
                     g1    g2
                        h1

  [Red]   0 points     cards: 0 1 2 4 6
  (Blue)  0 points     cards: 0 1 2 4 6

Red to play.

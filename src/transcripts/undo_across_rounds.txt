BRICKS THAT MUST FOLLOW

Each brick is the sum of the two above it, on a clock that runs from 0 to 2,
so 2 + 1 = 0. Take turns to play a card on an undecided brick. You capture it,
and every other brick that can now be worked out, and score their values.
The higher total after two rounds wins.

  a2 1            play your 1 on brick a2
  try a2 1        show what that would capture, and the richest answer
  why a2          explain how a2 was captured, or why it hasn't been
  hint            suggest a move
  review          list the moves, and show better ones
  undo            take back your last move
  undo 3          go back to just before move 3
  change 3 a2 1   make that move 3, and keep the later moves
  board           draw the triangle again
  next            start round 2
  help            show this
  quit            leave

Round 1 of 2 takes 4 cards. Red plays the first, and Blue the last.

   a1    a2    a3    a4
      b1    b2    b3
         c1    c2
            d1

  [Red]   0 points     cards: 0 1 2
  (Blue)  0 points     cards: 0 1 2

Red to play.
Red plays 1 on a1 for 1 point.

  [1]    a2    a3    a4
      b1    b2    b3
         c1    c2
            d1

  [Red]   1 point      cards: 0 2
  (Blue)  0 points     cards: 0 1 2

Blue to play.
Blue would play 1 on a4 for 3 points.
  It forces d1=2
  Red's richest answer is b1 2, for 3 points.
Blue to play.
Blue plays 1 on a4 for 3 points.
  It forces d1=2
  No single sum gives d1. Type `why d1` to see how it follows.

  [1]    a2    a3   (1)
      b1    b2    b3
         c1    c2
           (2)

  [Red]   1 point      cards: 0 2
  (Blue)  3 points     cards: 0 2

Red to play.
Red plays 2 on a2 for 2 points.
  It forces b1=0

  [1]   [2]    a3   (1)
     [0]    b2    b3
         c1    c2
           (2)

  [Red]   3 points     cards: 0
  (Blue)  3 points     cards: 0 2

Blue to play.
Blue plays 0 on a3 for 5 points.
  It forces b2=2 b3=1 c1=2 c2=0

  [1]   [2]   (0)   (1)
     [0]   (2)   (1)
        (2)   (0)
           (2)

  [Red]   3 points     cards: 0
  (Blue)  8 points     cards: 2

Ask why about any brick, or type next for round 2.
Round 2 of 2 takes 4 cards. Blue plays the first, and Red the last.

   a1    a2    a3    a4
      b1    b2    b3
         c1    c2
            d1

  [Red]   3 points     cards: 0 1 2
  (Blue)  8 points     cards: 0 1 2

Blue to play.
Back to move 4, in round 1.

  [1]   [2]    a3   (1)
     [0]    b2    b3
         c1    c2
           (2)

  [Red]   3 points     cards: 0
  (Blue)  3 points     cards: 0 2

Blue to play.
This round isn't over yet.
Blue to play.
Blue plays 2 on a3 for 5 points.
  It forces b2=1 b3=0 c1=1 c2=1

  [1]   [2]   (2)   (1)
     [0]   (1)   (0)
        (1)   (1)
           (2)

  [Red]   3 points     cards: 0
  (Blue)  8 points     cards: 0

Ask why about any brick, or type next for round 2.
Back to move 2, in round 1.

  [1]    a2    a3    a4
      b1    b2    b3
         c1    c2
            d1

  [Red]   1 point      cards: 0 2
  (Blue)  0 points     cards: 0 1 2

Blue to play.
d1 is undecided, since the triangle could still end either way:

   1     0     0     0
      1     0     0
         1     0
           <1>

   1     0     0     1
      1     0     1
         1     1
           <2>

Blue to play.
Blue plays 1 on a2 for 3 points.
  It forces b1=2

  [1]   (1)    a3    a4
     (2)    b2    b3
         c1    c2
            d1

  [Red]   1 point      cards: 0 2
  (Blue)  3 points     cards: 0 2

Red to play.
Round 1
   1. Red plays 1 on a1 for 1 point. Better by 4 points: b2 2.
   2. Blue plays 1 on a2 for 3 points. Better by 2 points: a4 1.
Red's costliest was move 1.
Blue's costliest was move 2.
Red to play.

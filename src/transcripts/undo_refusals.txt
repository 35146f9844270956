BRICKS THAT MUST FOLLOW

Each brick is the sum of the two above it, on a clock that runs from 0 to 6,
so 6 + 1 = 0. Take turns to play a card on an undecided brick. You capture it,
and every other brick that can now be worked out, and score their values.
The higher total after two rounds wins.

  a2 1            play your 1 on brick a2
  try a2 1        show what that would capture, and the richest answer
  why a2          explain how a2 was captured, or why it hasn't been
  hint            suggest a move
  review          list the moves, and show better ones
  undo            take back your last move
  undo 3          go back to just before move 3
  change 3 a2 1   make that move 3, and keep the later moves
  board           draw the triangle again
  next            start round 2
  help            show this
  quit            leave

Round 1 of 2 takes 4 cards. Red plays the first, and Blue the last.

   a1    a2    a3    a4
      b1    b2    b3
         c1    c2
            d1

  [Red]   0 points     cards: 2 4 5
  (Blue)  0 points     cards: 2 4 5

Red to play.
There's no move to take back.
Red to play.
Red plays 5 on a1 for 5 points.

  [5]    a2    a3    a4
      b1    b2    b3
         c1    c2
            d1

  [Red]   5 points     cards: 2 4
  (Blue)  0 points     cards: 2 4 5

Blue plays 4 on b1 for 10 points.
  It forces a2=6

  [5]   (6)    a3    a4
     (4)    b2    b3
         c1    c2
            d1

  [Red]   5 points     cards: 2 4
  (Blue)  10 points    cards: 2 5

Red to play.
Move 2 was the computer's.
Red to play.
Move 3 hasn't been played.
Red to play.
Move 0 hasn't been played.
Red to play.
Type a move such as `a1 3`, a question such as `why a1`, or help.
Red to play.
Type a move such as `a1 3`, a question such as `why a1`, or help.
Red to play.
Back to move 1, in round 1.

   a1    a2    a3    a4
      b1    b2    b3
         c1    c2
            d1

  [Red]   0 points     cards: 2 4 5
  (Blue)  0 points     cards: 2 4 5

Red to play.
There's no move to take back.
Red to play.
a1 is undecided, since the triangle could still end either way:

  <0>    0     0     0
      0     0     0
         0     0
            0

  <1>    0     0     0
      1     0     0
         1     0
            1

Red to play.
Red plays 2 on b2 for 2 points.

   a1    a2    a3    a4
      b1   [2]    b3
         c1    c2
            d1

  [Red]   2 points     cards: 4 5
  (Blue)  0 points     cards: 2 4 5

Blue plays 4 on b3 for 10 points.
  It forces c2=6

   a1    a2    a3    a4
      b1   [2]   (4)
         c1   (6)
            d1

  [Red]   2 points     cards: 4 5
  (Blue)  10 points    cards: 2 5

Red to play.
Back to move 1, in round 1.

   a1    a2    a3    a4
      b1    b2    b3
         c1    c2
            d1

  [Red]   0 points     cards: 2 4 5
  (Blue)  0 points     cards: 2 4 5

Red to play.
Red plays 5 on a1 for 5 points.

  [5]    a2    a3    a4
      b1    b2    b3
         c1    c2
            d1

  [Red]   5 points     cards: 2 4
  (Blue)  0 points     cards: 2 4 5

Blue plays 4 on b1 for 10 points.
  It forces a2=6

  [5]   (6)    a3    a4
     (4)    b2    b3
         c1    c2
            d1

  [Red]   5 points     cards: 2 4
  (Blue)  10 points    cards: 2 5

Red to play.
Round 1
   1. Red plays 5 on a1 for 5 points. Better by 8 points: b2 5.
   2. Blue plays 4 on b1 for 10 points. Better by 4 points: c2 4.
Red's costliest was move 1.
Blue's costliest was move 2.
Red to play.

BRICKS THAT MUST FOLLOW

Each brick is the sum of the two above it, on a clock that runs from 0 to 6,
so 6 + 1 = 0. Take turns to play a card on an undecided brick. You capture it,
and every other brick that can now be worked out, and score their values.
The higher total after two rounds wins.

  a2 1            play your 1 on brick a2
  try a2 1        show what that would capture, and the richest answer
  why a2          explain how a2 was captured, or why it hasn't been
  hint            suggest a move
  review          list the moves, and show better ones
  undo            take back your last move
  undo 3          go back to just before move 3
  change 3 a2 1   make that move 3, and keep the later moves
  board           draw the triangle again
  next            start round 2
  help            show this
  quit            leave

Round 1 of 2 takes 3 cards. Red plays the first, and also the last.

   a1    a2    a3
      b1    b2
         c1

  [Red]   0 points     cards: 0 1 4
  (Blue)  0 points     cards: 0 1 4

Red to play.
Red plays 4 on a1 for 4 points.

  [4]    a2    a3
      b1    b2
         c1

  [Red]   4 points     cards: 0 1
  (Blue)  0 points     cards: 0 1 4

Blue to play.
Blue plays 1 on a2 for 6 points.
  It forces b1=5

  [4]   (1)    a3
     (5)    b2
         c1

  [Red]   4 points     cards: 0 1
  (Blue)  6 points     cards: 0 4

Red to play.
Red plays 1 on a3 for 3 points.
  It forces b2=2 c1=0

  [4]   (1)   [1]
     (5)   [2]
        [0]

  [Red]   7 points     cards: 0
  (Blue)  6 points     cards: 0 4

Ask why about any brick, or type next for round 2.
Round 2 of 2 takes 3 cards. Blue plays the first, and also the last.

   a1    a2    a3
      b1    b2
         c1

  [Red]   7 points     cards: 0 1 4
  (Blue)  6 points     cards: 0 1 4

Blue to play.
Move 2 is now 0 on a2.
  To put it back, type `change 2 a2 1`, not `undo`.

Round 1 now ends like this:

  [4]   (0)   [1]
     (4)   [1]
        [5]

Round 2, and the totals:

   a1    a2    a3
      b1    b2
         c1

  [Red]   11 points    cards: 0 1 4
  (Blue)  4 points     cards: 0 1 4

Blue to play.
b1 is undecided, since the triangle could still end either way:

   0     0     0
     <0>    0
         0

   1     0     0
     <1>    0
         1

Blue to play.
Move 2 is now 1 on a2.
  To put it back, type `change 2 a2 0`, not `undo`.

Round 1 now ends like this:

  [4]   (1)   [1]
     (5)   [2]
        [0]

Round 2, and the totals:

   a1    a2    a3
      b1    b2
         c1

  [Red]   7 points     cards: 0 1 4
  (Blue)  6 points     cards: 0 1 4

Blue to play.
Move 2 is now 1 on a2.

Round 1 now ends like this:

  [4]   (1)   [1]
     (5)   [2]
        [0]

Round 2, and the totals:

   a1    a2    a3
      b1    b2
         c1

  [Red]   7 points     cards: 0 1 4
  (Blue)  6 points     cards: 0 1 4

Blue to play.
a1 is already captured. Choose a brick that shows its name.
Blue to play.

   a1    a2    a3
      b1    b2
         c1

  [Red]   7 points     cards: 0 1 4
  (Blue)  6 points     cards: 0 1 4

Blue to play.

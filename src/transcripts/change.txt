BRICKS THAT MUST FOLLOW

Each brick is the sum of the two above it, on a clock that runs from 0 to 6,
so 6 + 1 = 0. Take turns to play a card on an undecided brick. You capture it,
and every other brick that can now be worked out, and score their values.
The higher total after two rounds wins.

  a2 1            play your 1 on brick a2
  try a2 1        show what that would capture, and the richest answer
  why a2          explain how a2 was captured, or why it hasn't been
  hint            suggest a move
  review          list the moves, and show better ones
  undo            take back your last move
  undo 3          go back to just before move 3
  change 3 a2 1   make that move 3, and keep the later moves
  board           draw the triangle again
  next            start round 2
  help            show this
  quit            leave

Round 1 of 2 takes 3 cards. Red plays the first, and also the last.

   a1    a2    a3
      b1    b2
         c1

  [Red]   0 points     cards: 0 1 4
  (Blue)  0 points     cards: 0 1 4

Red to play.
Move 1 hasn't been played.
Red to play.
Red plays 4 on a1 for 4 points.

  [4]    a2    a3
      b1    b2
         c1

  [Red]   4 points     cards: 0 1
  (Blue)  0 points     cards: 0 1 4

Blue to play.
Blue plays 1 on a2 for 6 points.
  It forces b1=5

  [4]   (1)    a3
     (5)    b2
         c1

  [Red]   4 points     cards: 0 1
  (Blue)  6 points     cards: 0 4

Red to play.
Move 1 is now 1 on a1.
  To put it back, type `change 1 a1 4`, not `undo`.

  [1]   (1)    a3
     (2)    b2
         c1

  [Red]   1 point      cards: 0 4
  (Blue)  3 points     cards: 0 4

Red to play.
b1 had to be 2 once Blue played 1 on a2:
  b1 = a1 + a2 = 1 + 1 = 2
Red to play.
Move 1 is now 4 on b2.
  To put it back, type `change 1 a1 1`, not `undo`.

   a1   (1)   (3)
      b1   [4]
         c1

  [Red]   4 points     cards: 0 1
  (Blue)  4 points     cards: 0 4

Red to play.
a3 had to be 3 once Blue played 1 on a2:
  a3 = b2 - a2 = 4 - 1 = 3
Red to play.
Round 1
   1. Red plays 4 on b2 for 4 points. Better by 2 points: a1 4.
   2. Blue plays 1 on a2 for 4 points. Better by 3 points: b1 1.
Red's costliest was move 1.
Blue's costliest was move 2.
Red to play.
BRICKS THAT MUST FOLLOW

Each brick is the sum of the two above it, on a clock that runs from 0 to 6,
so 6 + 1 = 0. Take turns to play a card on an undecided brick. You capture it,
and every other brick that can now be worked out, and score their values.
The higher total after two rounds wins.

  a2 1            play your 1 on brick a2
  try a2 1        show what that would capture, and the richest answer
  why a2          explain how a2 was captured, or why it hasn't been
  hint            suggest a move
  review          list the moves, and show better ones
  undo            take back your last move
  undo 3          go back to just before move 3
  change 3 a2 1   make that move 3, and keep the later moves
  board           draw the triangle again
  next            start round 2
  help            show this
  quit            leave
Red to play.

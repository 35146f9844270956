BRICKS THAT MUST FOLLOW

Each brick is the sum of the two above it, on a clock that runs from 0 to 4,
so 4 + 1 = 0. Take turns to play a card on an undecided brick. You capture it,
and every other brick that can now be worked out, and score their values.
The higher total after two rounds wins.

  a2 1            play your 1 on brick a2
  try a2 1        show what that would capture, and the richest answer
  why a2          explain how a2 was captured, or why it hasn't been
  hint            suggest a move
  review          list the moves, and show better ones
  undo            take back your last move
  undo 3          go back to just before move 3
  change 3 a2 1   make that move 3, and keep the later moves
  board           draw the triangle again
  next            start round 2
  help            show this
  quit            leave

Round 1 of 2 takes 2 cards. Red plays the first, and Blue the last.

   a1    a2
      b1

  [Red]   0 points     cards: 0 3
  (Blue)  0 points     cards: 0 3

Red to play.
Red plays 3 on a1 for 3 points.

  [3]    a2
      b1

  [Red]   3 points     cards: 0
  (Blue)  0 points     cards: 0 3

Blue to play.
Blue plays 3 on a2 for 4 points.
  It forces b1=1

  [3]   (3)
     (1)

  [Red]   3 points     cards: 0
  (Blue)  4 points     cards: 0

Ask why about any brick, or type next for round 2.
Move 2 is now 0 on b1.
  To put it back, type `change 2 a2 3`, not `undo`.

  [3]   (2)
     (0)

  [Red]   3 points     cards: 0
  (Blue)  2 points     cards: 3

Ask why about any brick, or type next for round 2.
Round 2 of 2 takes 2 cards. Blue plays the first, and Red the last.

   a1    a2
      b1

  [Red]   3 points     cards: 0 3
  (Blue)  2 points     cards: 0 3

Blue to play.
Move 1 is now 3 on a2.
  To put it back, type `change 1 a1 3`, not `undo`.

Round 1 now ends like this:

  (2)   [3]
     (0)

Round 2, and the totals:

   a1    a2
      b1

  [Red]   3 points     cards: 0 3
  (Blue)  2 points     cards: 0 3

Blue to play.
Blue plays 3 on b1 for 3 points.

   a1    a2
     (3)

  [Red]   3 points     cards: 0 3
  (Blue)  5 points     cards: 0

Red to play.
Red plays 0 on a1 for 3 points.
  It forces a2=3

  [0]   [3]
     (3)

  [Red]   6 points     cards: 3
  (Blue)  5 points     cards: 0

Red wins the duel, 6 to 5.
Ask why about any brick, or type quit to leave.
Move 4 is now 3 on a2.
  To put it back, type `change 4 a1 0`, not `undo`.

  [0]   [3]
     (3)

  [Red]   6 points     cards: 0
  (Blue)  5 points     cards: 0

Red wins the duel, 6 to 5.
Ask why about any brick, or type quit to leave.
Round 1
   1. Red plays 3 on a2 for 3 points. Better by 1 point: b1 3.
   2. Blue plays 0 on b1 for 2 points. Better by 2 points: a1 3.
Round 2
   3. Blue plays 3 on b1 for 3 points. Best.
   4. Red plays 3 on a2 for 3 points. Best.
Red's costliest was move 1.
Blue's costliest was move 2.
Ask why about any brick, or type quit to leave.

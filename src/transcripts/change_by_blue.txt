BRICKS THAT MUST FOLLOW

Each brick is the sum of the two above it, on a clock that runs from 0 to 4,
so 4 + 1 = 0. Take turns to play a card on an undecided brick. You capture it,
and every other brick that can now be worked out, and score their values.
The higher total after two rounds wins.

  a2 1            play your 1 on brick a2
  try a2 1        show what that would capture, and the richest answer
  why a2          explain how a2 was captured, or why it hasn't been
  hint            suggest a move
  review          list the moves, and show better ones
  undo            take back your last move
  undo 3          go back to just before move 3
  change 3 a2 1   make that move 3, and keep the later moves
  board           draw the triangle again
  next            start round 2
  help            show this
  quit            leave

Round 1 of 2 takes 3 cards. Red plays the first, and also the last.

   a1    a2    a3
      b1    b2
         c1

  [Red]   0 points     cards: 0 2 3
  (Blue)  0 points     cards: 0 2 3

Red plays 3 on c1 for 3 points.

   a1    a2    a3
      b1    b2
        [3]

  [Red]   3 points     cards: 0 2
  (Blue)  0 points     cards: 0 2 3

Blue to play.
Try b2 0.
Blue to play.
Blue plays 2 on a1 for 2 points.

  (2)    a2    a3
      b1    b2
        [3]

  [Red]   3 points     cards: 0 2
  (Blue)  2 points     cards: 0 3

Red plays 2 on a2 for 12 points.
  It forces a3=2 b1=4 b2=4

  (2)   [2]   [2]
     [4]   [4]
        [3]

  [Red]   15 points    cards: 0
  (Blue)  2 points     cards: 0 3

Ask why about any brick, or type next for round 2.
Round 2 of 2 takes 3 cards. Blue plays the first, and also the last.

   a1    a2    a3
      b1    b2
         c1

  [Red]   15 points    cards: 0 2 3
  (Blue)  2 points     cards: 0 2 3

Blue to play.
Blue plays 3 on b1 for 3 points.

   a1    a2    a3
     (3)    b2
         c1

  [Red]   15 points    cards: 0 2 3
  (Blue)  5 points     cards: 0 2

Red plays 2 on c1 for 6 points.
  It forces b2=4

   a1    a2    a3
     (3)   [4]
        [2]

  [Red]   21 points    cards: 0 3
  (Blue)  5 points     cards: 0 2

Blue to play.
Move 2 is now 0 on a3.
  To put it back, type `change 2 a1 2`, not `undo`.

Round 1 now ends like this:

  [4]   [2]   (0)
     [1]   [2]
        [3]

Round 2, and the totals:

   a1    a2    a3
     (3)   [4]
        [2]

  [Red]   18 points    cards: 0 3
  (Blue)  3 points     cards: 0 2

Blue to play.
Move 5 was the computer's.
Blue to play.
Move 4 is now 2 on b1.
  To put it back, type `change 4 b1 3`, not `undo`.

   a1    a2    a3
     (2)   [0]
        [2]

  [Red]   14 points    cards: 0 3
  (Blue)  2 points     cards: 0 3

Blue to play.
Back to move 4, in round 2.

   a1    a2    a3
      b1    b2
         c1

  [Red]   12 points    cards: 0 2 3
  (Blue)  0 points     cards: 0 2 3

Blue to play.
Round 1
   1. Red plays 3 on c1 for 3 points. Best.
   2. Blue plays 0 on a3 for 0 points. Better by 8 points: b1 0.
   3. Red plays 2 on a2 for 9 points. Better by 3 points: a1 0.
Red's costliest was move 3.
Blue's costliest was move 2.
Blue to play.

BRICKS THAT MUST FOLLOW

Each brick is the sum of the two above it, on a clock that runs from 0 to 10,
so 10 + 1 = 0. Take turns to play a card on an undecided brick. You capture it,
and every other brick that can now be worked out, and score their values.
The higher total after two rounds wins.

  a2 1            play your 1 on brick a2
  try a2 1        show what that would capture, and the richest answer
  why a2          explain how a2 was captured, or why it hasn't been
  hint            suggest a move
  review          list the moves, and show better ones
  undo            take back your last move
  undo 3          go back to just before move 3
  change 3 a2 1   make that move 3, and keep the later moves
  board           draw the triangle again
  next            start round 2
  help            show this
  quit            leave

Round 1 of 2 takes 3 cards. Red plays the first, and also the last.

   a1    a2    a3
      b1    b2
         c1

  [Red]   0 points     cards: 3 7 9
  (Blue)  0 points     cards: 3 7 9

Red to play.
Red plays 3 on a1 for 3 points.

  [3]    a2    a3
      b1    b2
         c1

  [Red]   3 points     cards: 7 9
  (Blue)  0 points     cards: 3 7 9

Blue to play.
Blue plays 7 on a2 for 17 points.
  It forces b1=10

  [3]   (7)    a3
     (10)   b2
         c1

  [Red]   3 points     cards: 7 9
  (Blue)  17 points    cards: 3 9

Red to play.
Red plays 9 on a3 for 18 points.
  It forces b2=5 c1=4

  [3]   (7)   [9]
     (10)  [5]
        [4]

  [Red]   21 points    cards: 7
  (Blue)  17 points    cards: 3 9

Ask why about any brick, or type next for round 2.
Move 3 is now 9 on c1.
  To put it back, type `change 3 a3 9`, not `undo`.

  [3]   (7)   [3]
     (10)  [10]
        [9]

  [Red]   25 points    cards: 7
  (Blue)  17 points    cards: 3 9

Ask why about any brick, or type next for round 2.
Round 2 of 2 takes 3 cards. Blue plays the first, and also the last.

   a1    a2    a3
      b1    b2
         c1

  [Red]   25 points    cards: 3 7 9
  (Blue)  17 points    cards: 3 7 9

Blue to play.
Blue plays 9 on c1 for 9 points.

   a1    a2    a3
      b1    b2
        (9)

  [Red]   25 points    cards: 3 7 9
  (Blue)  26 points    cards: 3 7

Red to play.
Red plays 3 on b1 for 9 points.
  It forces b2=6

   a1    a2    a3
     [3]   [6]
        (9)

  [Red]   34 points    cards: 7 9
  (Blue)  26 points    cards: 3 7

Blue to play.
Move 4 is now 7 on a3.
  To put it back, type `change 4 c1 9`, not `undo`.

   a1    a2   (7)
     [3]    b2
         c1

  [Red]   28 points    cards: 7 9
  (Blue)  24 points    cards: 3 9

Blue to play.
Move 1 is now 3 on b2.
  To put it back, type `change 1 a1 3`, not `undo`.

Round 1 now ends like this:

  [10]  (7)   (7)
     [6]   [3]
        [9]

Round 2, and the totals:

   a1    a2   (7)
     [3]    b2
         c1

  [Red]   31 points    cards: 7 9
  (Blue)  21 points    cards: 3 9

Blue to play.
Blue plays 9 on a1 for 19 points.
  It forces a2=5 b2=1 c1=4

  (9)   (5)   (7)
     [3]   (1)
        (4)

  [Red]   31 points    cards: 7 9
  (Blue)  40 points    cards: 3

Blue wins the duel, 40 to 31.
Ask why about any brick, or type quit to leave.
Move 3 is now 7 on b1.
  To put it back, type `change 3 c1 9`, not `undo`.

Round 1 now ends like this:

  [0]   (7)   (7)
     [7]   [3]
        [10]

Round 2, and the totals:

  (9)   (5)   (7)
     [3]   (1)
        (4)

  [Red]   23 points    cards: 7 9
  (Blue)  40 points    cards: 3

Blue wins the duel, 40 to 23.
Ask why about any brick, or type quit to leave.
Move 6 is now 9 on a2.
  To put it back, type `change 6 a1 9`, not `undo`.

  (5)   (9)   (7)
     [3]   (5)
        (8)

  [Red]   23 points    cards: 7 9
  (Blue)  48 points    cards: 3

Blue wins the duel, 48 to 23.
Ask why about any brick, or type quit to leave.
Round 1
   1. Red plays 3 on b2 for 3 points. Better by 9 points: c1 9.
   2. Blue plays 7 on a2 for 14 points. Better by 5 points: b1 7.
   3. Red plays 7 on b1 for 17 points. Better by 8 points: c1 9.
Round 2
   4. Blue plays 7 on a3 for 7 points. Better by 6 points: c1 9.
   5. Red plays 3 on b1 for 3 points. Better by 21 points: a2 9.
   6. Blue plays 9 on a2 for 27 points. Better by 2 points: c1 9.
Red's costliest was move 5.
Blue's costliest was move 4.
Ask why about any brick, or type quit to leave.

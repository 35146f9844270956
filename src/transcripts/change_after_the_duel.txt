BRICKS THAT MUST FOLLOW

Each brick is the sum of the two above it, on a clock that runs from 0 to 10,
so 10 + 1 = 0. Take turns to play a card on an undecided brick. You capture it,
and every other brick that can now be worked out, and score their values.
The higher total after two rounds wins.

  a2 1            play your 1 on brick a2
  try a2 1        show what that would capture, and the richest answer
  why a2          explain how a2 was captured, or why it hasn't been
  hint            suggest a move
  review          list the moves, and show better ones
  undo            take back your last move
  undo 3          go back to just before move 3
  change 3 a2 1   make that move 3, and keep the later moves
  board           draw the triangle again
  next            start round 2
  help            show this
  quit            leave

Round 1 of 2 takes 3 cards. Red plays the first, and also the last.

   a1    a2    a3
      b1    b2
         c1

  [Red]   0 points     cards: 3 7 9
  (Blue)  0 points     cards: 3 7 9

Red to play.
Red plays 3 on a1 for 3 points.

  [3]    a2    a3
      b1    b2
         c1

  [Red]   3 points     cards: 7 9
  (Blue)  0 points     cards: 3 7 9

Blue to play.
Blue plays 7 on a2 for 17 points.
  It forces b1=10

  [3]   (7)    a3
     (10)   b2
         c1

  [Red]   3 points     cards: 7 9
  (Blue)  17 points    cards: 3 9

Red to play.
Red plays 9 on a3 for 18 points.
  It forces b2=5 c1=4

  [3]   (7)   [9]
     (10)  [5]
        [4]

  [Red]   21 points    cards: 7
  (Blue)  17 points    cards: 3 9

Ask why about any brick, or type next for round 2.
Round 2 of 2 takes 3 cards. Blue plays the first, and also the last.

   a1    a2    a3
      b1    b2
         c1

  [Red]   21 points    cards: 3 7 9
  (Blue)  17 points    cards: 3 7 9

Blue to play.
Blue plays 9 on c1 for 9 points.

   a1    a2    a3
      b1    b2
        (9)

  [Red]   21 points    cards: 3 7 9
  (Blue)  26 points    cards: 3 7

Red to play.
Red plays 3 on b1 for 9 points.
  It forces b2=6

   a1    a2    a3
     [3]   [6]
        (9)

  [Red]   30 points    cards: 7 9
  (Blue)  26 points    cards: 3 7

Blue to play.
Blue plays 7 on a1 for 24 points.
  It forces a2=7 a3=10

  (7)   (7)   (10)
     [3]   [6]
        (9)

  [Red]   30 points    cards: 7 9
  (Blue)  50 points    cards: 3

Blue wins the duel, 50 to 30.
Ask why about any brick, or type quit to leave.
Move 2 is now 9 on b2.
  To put it back, type `change 2 a2 7`, not `undo`.

Round 1 now ends like this:

  [3]   [0]   [9]
     [3]   (9)
        [1]

Round 2, and the totals:

  (7)   (7)   (10)
     [3]   [6]
        (9)

  [Red]   25 points    cards: 7 9
  (Blue)  42 points    cards: 3

Blue wins the duel, 42 to 25.
Ask why about any brick, or type quit to leave.
a3 had to be 10 once Blue played 7 on a1:
  a2 = b1 - a1 = 3 - 7 = -4, which wraps to 7
  a3 = b2 - a2 = 6 - 7 = -1, which wraps to 10
Ask why about any brick, or type quit to leave.
Round 1
   1. Red plays 3 on a1 for 3 points. Better by 11 points: c1 9.
   2. Blue plays 9 on b2 for 9 points. Better by 14 points: b1 9.
   3. Red plays 9 on a3 for 13 points. Better by 14 points: a2 7.
Round 2
   4. Blue plays 9 on c1 for 9 points. Best.
   5. Red plays 3 on b1 for 9 points. Better by 6 points: b1 9.
   6. Blue plays 7 on a1 for 24 points. Best.
Red's costliest was move 3.
Blue's costliest was move 2.
Ask why about any brick, or type quit to leave.
Back to move 3, in round 1.

  [3]    a2    a3
      b1   (9)
         c1

  [Red]   3 points     cards: 7 9
  (Blue)  9 points     cards: 3 7

Red to play.
a2 is undecided, since the triangle could still end either way:

   3    <9>    0
      1     9
        10

   3    <8>    1
      0     9
         9

Red to play.
Red plays 7 on a3 for 17 points.
  It forces a2=2 b1=5 c1=3

  [3]   [2]   [7]
     [5]   (9)
        [3]

  [Red]   20 points    cards: 9
  (Blue)  9 points     cards: 3 7

Ask why about any brick, or type next for round 2.

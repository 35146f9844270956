BRICKS THAT MUST FOLLOW

Each brick is the sum of the two above it, on a clock that runs from 0 to 10,
so 10 + 1 = 0. Take turns to play a card on an undecided brick. You capture it,
and every other brick that can now be worked out, and score their values.
The higher total after two rounds wins.

  a2 1            play your 1 on brick a2
  try a2 1        show what that would capture, and the richest answer
  why a2          explain how a2 was captured, or why it hasn't been
  hint            suggest a move
  review          list the moves, and show better ones
  undo            take back your last move
  undo 3          go back to just before move 3
  change 3 a2 1   make that move 3, and keep the later moves
  board           draw the triangle again
  next            start round 2
  help            show this
  quit            leave

Round 1 of 2 takes 5 cards. Red plays the first, and also the last.

   a1    a2    a3    a4    a5
      b1    b2    b3    b4
         c1    c2    c3
            d1    d2
               e1

  [Red]   0 points     cards: 4 8 9 10
  (Blue)  0 points     cards: 4 8 9 10

Red plays 10 on b1 for 10 points.

   a1    a2    a3    a4    a5
     [10]   b2    b3    b4
         c1    c2    c3
            d1    d2
               e1

  [Red]   10 points    cards: 4 8 9
  (Blue)  0 points     cards: 4 8 9 10

Blue plays 10 on b2 for 19 points.
  It forces c1=9

   a1    a2    a3    a4    a5
     [10]  (10)   b3    b4
        (9)    c2    c3
            d1    d2
               e1

  [Red]   10 points    cards: 4 8 9
  (Blue)  19 points    cards: 4 8 9

Red plays 9 on c2 for 26 points.
  It forces b3=10 d1=7

   a1    a2    a3    a4    a5
     [10]  (10)  [10]   b4
        (9)   [9]    c3
           [7]    d2
               e1

  [Red]   36 points    cards: 4 8
  (Blue)  19 points    cards: 4 8 9

Blue plays 9 on c3 for 29 points.
  It forces b4=10 d2=7 e1=3

   a1    a2    a3    a4    a5
     [10]  (10)  [10]  (10)
        (9)   [9]   (9)
           [7]   (7)
              (3)

  [Red]   36 points    cards: 4 8
  (Blue)  48 points    cards: 4 8

Red plays 8 on a5 for 28 points.
  It forces a1=8 a2=2 a3=8 a4=2

  [8]   [2]   [8]   [2]   [8]
     [10]  (10)  [10]  (10)
        (9)   [9]   (9)
           [7]   (7)
              (3)

  [Red]   64 points    cards: 4
  (Blue)  48 points    cards: 4 8

Ask why about any brick, or type next for round 2.
Round 1
   1. Red plays 10 on b1 for 10 points.
   2. Blue plays 10 on b2 for 19 points. Best.
   3. Red plays 9 on c2 for 26 points. Better by 6 points: a5 8.
   4. Blue plays 9 on c3 for 29 points. Best.
   5. Red plays 8 on a5 for 28 points. Best.
Red's costliest was move 3.
Ask why about any brick, or type next for round 2.
Round 2 of 2 takes 5 cards. Blue plays the first, and also the last.

   a1    a2    a3    a4    a5
      b1    b2    b3    b4
         c1    c2    c3
            d1    d2
               e1

  [Red]   64 points    cards: 4 8 9 10
  (Blue)  48 points    cards: 4 8 9 10

Blue plays 9 on d1 for 9 points.

   a1    a2    a3    a4    a5
      b1    b2    b3    b4
         c1    c2    c3
           (9)    d2
               e1

  [Red]   64 points    cards: 4 8 9 10
  (Blue)  57 points    cards: 4 8 10

Red plays 10 on c1 for 20 points.
  It forces c2=10

   a1    a2    a3    a4    a5
      b1    b2    b3    b4
        [10]  [10]   c3
           (9)    d2
               e1

  [Red]   84 points    cards: 4 8 9
  (Blue)  57 points    cards: 4 8 10

Blue plays 8 on d2 for 23 points.
  It forces c3=9 e1=6

   a1    a2    a3    a4    a5
      b1    b2    b3    b4
        [10]  [10]  (9)
           (9)   (8)
              (6)

  [Red]   84 points    cards: 4 8 9
  (Blue)  80 points    cards: 4 10

Red plays 8 on b1 for 19 points.
  It forces b2=2 b3=8 b4=1

   a1    a2    a3    a4    a5
     [8]   [2]   [8]   [1]
        [10]  [10]  (9)
           (9)   (8)
              (6)

  [Red]   103 points   cards: 4 9
  (Blue)  80 points    cards: 4 10

Blue plays 4 on a4 for 35 points.
  It forces a1=10 a2=9 a3=4 a5=8

  (10)  (9)   (4)   (4)   (8)
     [8]   [2]   [8]   [1]
        [10]  [10]  (9)
           (9)   (8)
              (6)

  [Red]   103 points   cards: 4 9
  (Blue)  115 points   cards: 10

Blue wins the duel, 115 to 103.
Ask why about any brick, or type quit to leave.
Round 1
   1. Red plays 10 on b1 for 10 points.
   2. Blue plays 10 on b2 for 19 points. Best.
   3. Red plays 9 on c2 for 26 points. Better by 6 points: a5 8.
   4. Blue plays 9 on c3 for 29 points. Best.
   5. Red plays 8 on a5 for 28 points. Best.
Round 2
   6. Blue plays 9 on d1 for 9 points.
   7. Red plays 10 on c1 for 20 points. Best.
   8. Blue plays 8 on d2 for 23 points. Best.
   9. Red plays 8 on b1 for 19 points. Better by 3 points: b4 9.
  10. Blue plays 4 on a4 for 35 points. Best.
Red's costliest was move 3.
Ask why about any brick, or type quit to leave.
There's no move to take back.
Ask why about any brick, or type quit to leave.
Move 1 was the computer's.
Ask why about any brick, or type quit to leave.
Move 11 hasn't been played.
Ask why about any brick, or type quit to leave.
Every brick has been captured.
Ask why about any brick, or type quit to leave.

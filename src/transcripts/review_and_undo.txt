BRICKS THAT MUST FOLLOW

Each brick is the sum of the two above it, on a clock that runs from 0 to 6,
so 6 + 1 = 0. Take turns to play a card on an undecided brick. You capture it,
and every other brick that can now be worked out, and score their values.
The higher total after two rounds wins.

  a2 1            play your 1 on brick a2
  try a2 1        show what that would capture, and the richest answer
  why a2          explain how a2 was captured, or why it hasn't been
  hint            suggest a move
  review          list the moves, and show better ones
  undo            take back your last move
  undo 3          go back to just before move 3
  change 3 a2 1   make that move 3, and keep the later moves
  board           draw the triangle again
  next            start round 2
  help            show this
  quit            leave

Round 1 of 2 takes 6 cards. Red plays the first, and Blue the last.

   a1    a2    a3    a4    a5    a6
      b1    b2    b3    b4    b5
         c1    c2    c3    c4
            d1    d2    d3
               e1    e2
                  f1

  [Red]   0 points     cards: 0 1 2 4
  (Blue)  0 points     cards: 0 1 2 4

Red to play.
Red plays 4 on f1 for 4 points.

   a1    a2    a3    a4    a5    a6
      b1    b2    b3    b4    b5
         c1    c2    c3    c4
            d1    d2    d3
               e1    e2
                 [4]

  [Red]   4 points     cards: 0 1 2
  (Blue)  0 points     cards: 0 1 2 4

Blue plays 2 on e2 for 4 points.
  It forces e1=2

   a1    a2    a3    a4    a5    a6
      b1    b2    b3    b4    b5
         c1    c2    c3    c4
            d1    d2    d3
              (2)   (2)
                 [4]

  [Red]   4 points     cards: 0 1 2
  (Blue)  4 points     cards: 0 1 4

Red to play.
Red plays 2 on a6 for 2 points.

   a1    a2    a3    a4    a5   [2]
      b1    b2    b3    b4    b5
         c1    c2    c3    c4
            d1    d2    d3
              (2)   (2)
                 [4]

  [Red]   6 points     cards: 0 1
  (Blue)  4 points     cards: 0 1 4

Blue plays 4 on a5 for 10 points.
  It forces b5=6

   a1    a2    a3    a4   (4)   [2]
      b1    b2    b3    b4   (6)
         c1    c2    c3    c4
            d1    d2    d3
              (2)   (2)
                 [4]

  [Red]   6 points     cards: 0 1
  (Blue)  14 points    cards: 0 1

Red to play.
Red plays 1 on a4 for 10 points.
  It forces b4=5 c4=4

   a1    a2    a3   [1]   (4)   [2]
      b1    b2    b3   [5]   (6)
         c1    c2    c3   [4]
            d1    d2    d3
              (2)   (2)
                 [4]

  [Red]   16 points    cards: 0
  (Blue)  14 points    cards: 0 1

Blue plays 1 on d2 for 43 points.
  It forces a1=6 a2=0 a3=5 b1=6 b2=5 b3=6 c1=4 c2=4 c3=4 d1=1
            d3=1

  (6)   (0)   (5)   [1]   (4)   [2]
     (6)   (5)   (6)   [5]   (6)
        (4)   (4)   (4)   [4]
           (1)   (1)   (1)
              (2)   (2)
                 [4]

  [Red]   16 points    cards: 0
  (Blue)  57 points    cards: 0

Ask why about any brick, or type next for round 2.
Round 2 of 2 takes 6 cards. Blue plays the first, and Red the last.

   a1    a2    a3    a4    a5    a6
      b1    b2    b3    b4    b5
         c1    c2    c3    c4
            d1    d2    d3
               e1    e2
                  f1

  [Red]   16 points    cards: 0 1 2 4
  (Blue)  57 points    cards: 0 1 2 4

Blue plays 4 on f1 for 4 points.

   a1    a2    a3    a4    a5    a6
      b1    b2    b3    b4    b5
         c1    c2    c3    c4
            d1    d2    d3
               e1    e2
                 (4)

  [Red]   16 points    cards: 0 1 2 4
  (Blue)  61 points    cards: 0 1 2

Red to play.
Red plays 2 on e2 for 4 points.
  It forces e1=2

   a1    a2    a3    a4    a5    a6
      b1    b2    b3    b4    b5
         c1    c2    c3    c4
            d1    d2    d3
              [2]   [2]
                 (4)

  [Red]   20 points    cards: 0 1 4
  (Blue)  61 points    cards: 0 1 2

Blue plays 2 on b1 for 2 points.

   a1    a2    a3    a4    a5    a6
     (2)    b2    b3    b4    b5
         c1    c2    c3    c4
            d1    d2    d3
              [2]   [2]
                 (4)

  [Red]   20 points    cards: 0 1 4
  (Blue)  63 points    cards: 0 1

Red to play.
Red plays 4 on a2 for 9 points.
  It forces a1=5

  [5]   [4]    a3    a4    a5    a6
     (2)    b2    b3    b4    b5
         c1    c2    c3    c4
            d1    d2    d3
              [2]   [2]
                 (4)

  [Red]   29 points    cards: 0 1
  (Blue)  63 points    cards: 0 1

Blue plays 0 on a3 for 10 points.
  It forces b2=4 c1=6

  [5]   [4]   (0)    a4    a5    a6
     (2)   (4)    b3    b4    b5
        (6)    c2    c3    c4
            d1    d2    d3
              [2]   [2]
                 (4)

  [Red]   29 points    cards: 0 1
  (Blue)  73 points    cards: 1

Red to play.
Red plays 0 on d2 for 40 points.
  It forces a4=6 a5=6 a6=1 b3=6 b4=5 b5=0 c2=3 c3=4 c4=5 d1=2
            d3=2

  [5]   [4]   (0)   [6]   [6]   [1]
     (2)   (4)   [6]   [5]   [0]
        (6)   [3]   [4]   [5]
           [2]   [0]   [2]
              [2]   [2]
                 (4)

  [Red]   69 points    cards: 1
  (Blue)  73 points    cards: 1

Blue wins the duel, 73 to 69.
Ask why about any brick, or type quit to leave.
Round 1
   1. Red plays 4 on f1 for 4 points.
   2. Blue plays 2 on e2 for 4 points.
   3. Red plays 2 on a6 for 2 points. Better by 21 points: d1 1.
   4. Blue plays 4 on a5 for 10 points. Best.
   5. Red plays 1 on a4 for 10 points. Best.
   6. Blue plays 1 on d2 for 43 points. Best.
Round 2
   7. Blue plays 4 on f1 for 4 points.
   8. Red plays 2 on e2 for 4 points.
   9. Blue plays 2 on b1 for 2 points. Better by 20 points: d1 1.
  10. Red plays 4 on a2 for 9 points. Better by 3 points: a1 4.
  11. Blue plays 0 on a3 for 10 points. Best.
  12. Red plays 0 on d2 for 40 points. Best.
Red's costliest was move 3.
Blue's costliest was move 9.
Ask why about any brick, or type quit to leave.
Back to move 3, in round 1.

   a1    a2    a3    a4    a5    a6
      b1    b2    b3    b4    b5
         c1    c2    c3    c4
            d1    d2    d3
              (2)   (2)
                 [4]

  [Red]   4 points     cards: 0 1 2
  (Blue)  4 points     cards: 0 1 4

Red to play.
Red would play 1 on d1 for 3 points.
  It forces d2=1 d3=1
  Blue's richest answer is c1 4, for 16 points.
Red to play.
Red plays 1 on d1 for 3 points.
  It forces d2=1 d3=1

   a1    a2    a3    a4    a5    a6
      b1    b2    b3    b4    b5
         c1    c2    c3    c4
           [1]   [1]   [1]
              (2)   (2)
                 [4]

  [Red]   7 points     cards: 0 2
  (Blue)  4 points     cards: 0 1 4

Blue plays 4 on c3 for 16 points.
  It forces c1=4 c2=4 c4=4

   a1    a2    a3    a4    a5    a6
      b1    b2    b3    b4    b5
        (4)   (4)   (4)   (4)
           [1]   [1]   [1]
              (2)   (2)
                 [4]

  [Red]   7 points     cards: 0 2
  (Blue)  20 points    cards: 0 1

Red to play.
Round 1
   1. Red plays 4 on f1 for 4 points.
   2. Blue plays 2 on e2 for 4 points.
   3. Red plays 1 on d1 for 3 points. Best.
   4. Blue plays 4 on c3 for 16 points. Better by 11 points: a1 4.
Blue's costliest was move 4.
Red to play.

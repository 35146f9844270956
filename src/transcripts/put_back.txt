BRICKS THAT MUST FOLLOW

Each brick is the sum of the two above it, on a clock that runs from 0 to 6,
so 6 + 1 = 0. Take turns to play a card on an undecided brick. You capture it,
and every other brick that can now be worked out, and score their values.
The higher total after two rounds wins.

  a2 1            play your 1 on brick a2
  try a2 1        show what that would capture, and the richest answer
  why a2          explain how a2 was captured, or why it hasn't been
  hint            suggest a move
  review          list the moves, and show better ones
  undo            take back your last move
  undo 3          go back to just before move 3
  change 3 a2 1   make that move 3, and keep the later moves
  board           draw the triangle again
  next            start round 2
  help            show this
  quit            leave

Round 1 of 2 takes 6 cards. Red plays the first, and Blue the last.

   a1    a2    a3    a4    a5    a6
      b1    b2    b3    b4    b5
         c1    c2    c3    c4
            d1    d2    d3
               e1    e2
                  f1

  [Red]   0 points     cards: 0 1 2 4
  (Blue)  0 points     cards: 0 1 2 4

Red to play.
Red plays 4 on f1 for 4 points.

   a1    a2    a3    a4    a5    a6
      b1    b2    b3    b4    b5
         c1    c2    c3    c4
            d1    d2    d3
               e1    e2
                 [4]

  [Red]   4 points     cards: 0 1 2
  (Blue)  0 points     cards: 0 1 2 4

Blue plays 2 on e2 for 4 points.
  It forces e1=2

   a1    a2    a3    a4    a5    a6
      b1    b2    b3    b4    b5
         c1    c2    c3    c4
            d1    d2    d3
              (2)   (2)
                 [4]

  [Red]   4 points     cards: 0 1 2
  (Blue)  4 points     cards: 0 1 4

Red to play.
Red plays 2 on a6 for 2 points.

   a1    a2    a3    a4    a5   [2]
      b1    b2    b3    b4    b5
         c1    c2    c3    c4
            d1    d2    d3
              (2)   (2)
                 [4]

  [Red]   6 points     cards: 0 1
  (Blue)  4 points     cards: 0 1 4

Blue plays 4 on a5 for 10 points.
  It forces b5=6

   a1    a2    a3    a4   (4)   [2]
      b1    b2    b3    b4   (6)
         c1    c2    c3    c4
            d1    d2    d3
              (2)   (2)
                 [4]

  [Red]   6 points     cards: 0 1
  (Blue)  14 points    cards: 0 1

Red to play.
Move 1 is now 0 on f1.
  To put it back, type `change 1 f1 4`, not `undo`.

   a1    a2    a3    a4   (4)   [2]
      b1    b2    b3    b4   (6)
         c1    c2    c3    c4
            d1    d2    d3
              (5)   (2)
                 [0]

  [Red]   2 points     cards: 1 4
  (Blue)  17 points    cards: 0 1

Red to play.
Move 1 is now 4 on f1.
  To put it back, type `change 1 f1 0`, not `undo`.

   a1    a2    a3    a4   (4)   [2]
      b1    b2    b3    b4   (6)
         c1    c2    c3    c4
            d1    d2    d3
              (2)   (2)
                 [4]

  [Red]   6 points     cards: 0 1
  (Blue)  14 points    cards: 0 1

Red to play.
Move 1 is now 4 on f1.

   a1    a2    a3    a4   (4)   [2]
      b1    b2    b3    b4   (6)
         c1    c2    c3    c4
            d1    d2    d3
              (2)   (2)
                 [4]

  [Red]   6 points     cards: 0 1
  (Blue)  14 points    cards: 0 1

Red to play.
That would make move 2 illegal: e2 would already be captured.
Red to play.
That would make move 3 illegal: Red would have no 2 left.
Red to play.
Red plays 1 on a4 for 10 points.
  It forces b4=5 c4=4

   a1    a2    a3   [1]   (4)   [2]
      b1    b2    b3   [5]   (6)
         c1    c2    c3   [4]
            d1    d2    d3
              (2)   (2)
                 [4]

  [Red]   16 points    cards: 0
  (Blue)  14 points    cards: 0 1

Blue plays 1 on d2 for 43 points.
  It forces a1=6 a2=0 a3=5 b1=6 b2=5 b3=6 c1=4 c2=4 c3=4 d1=1
            d3=1

  (6)   (0)   (5)   [1]   (4)   [2]
     (6)   (5)   (6)   [5]   (6)
        (4)   (4)   (4)   [4]
           (1)   (1)   (1)
              (2)   (2)
                 [4]

  [Red]   16 points    cards: 0
  (Blue)  57 points    cards: 0

Ask why about any brick, or type next for round 2.
Round 1
   1. Red plays 4 on f1 for 4 points.
   2. Blue plays 2 on e2 for 4 points.
   3. Red plays 2 on a6 for 2 points. Better by 21 points: d1 1.
   4. Blue plays 4 on a5 for 10 points. Best.
   5. Red plays 1 on a4 for 10 points. Best.
   6. Blue plays 1 on d2 for 43 points. Best.
Red's costliest was move 3.
Ask why about any brick, or type next for round 2.

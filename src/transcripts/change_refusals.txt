BRICKS THAT MUST FOLLOW

Each brick is the sum of the two above it, on a clock that runs from 0 to 6,
so 6 + 1 = 0. Take turns to play a card on an undecided brick. You capture it,
and every other brick that can now be worked out, and score their values.
The higher total after two rounds wins.

  a2 1            play your 1 on brick a2
  try a2 1        show what that would capture, and the richest answer
  why a2          explain how a2 was captured, or why it hasn't been
  hint            suggest a move
  review          list the moves, and show better ones
  undo            take back your last move
  undo 3          go back to just before move 3
  change 3 a2 1   make that move 3, and keep the later moves
  board           draw the triangle again
  next            start round 2
  help            show this
  quit            leave

Round 1 of 2 takes 6 cards. Red plays the first, and Blue the last.

   a1    a2    a3    a4    a5    a6
      b1    b2    b3    b4    b5
         c1    c2    c3    c4
            d1    d2    d3
               e1    e2
                  f1

  [Red]   0 points     cards: 0 1 2 4
  (Blue)  0 points     cards: 0 1 2 4

Red to play.
Red plays 4 on f1 for 4 points.

   a1    a2    a3    a4    a5    a6
      b1    b2    b3    b4    b5
         c1    c2    c3    c4
            d1    d2    d3
               e1    e2
                 [4]

  [Red]   4 points     cards: 0 1 2
  (Blue)  0 points     cards: 0 1 2 4

Blue plays 2 on e2 for 4 points.
  It forces e1=2

   a1    a2    a3    a4    a5    a6
      b1    b2    b3    b4    b5
         c1    c2    c3    c4
            d1    d2    d3
              (2)   (2)
                 [4]

  [Red]   4 points     cards: 0 1 2
  (Blue)  4 points     cards: 0 1 4

Red to play.
Red plays 2 on a6 for 2 points.

   a1    a2    a3    a4    a5   [2]
      b1    b2    b3    b4    b5
         c1    c2    c3    c4
            d1    d2    d3
              (2)   (2)
                 [4]

  [Red]   6 points     cards: 0 1
  (Blue)  4 points     cards: 0 1 4

Blue plays 4 on a5 for 10 points.
  It forces b5=6

   a1    a2    a3    a4   (4)   [2]
      b1    b2    b3    b4   (6)
         c1    c2    c3    c4
            d1    d2    d3
              (2)   (2)
                 [4]

  [Red]   6 points     cards: 0 1
  (Blue)  14 points    cards: 0 1

Red to play.
Move 2 was the computer's.
Red to play.
Move 5 hasn't been played.
Red to play.
Move 0 hasn't been played.
Red to play.
e1 is already captured. Choose a brick that shows its name.
Red to play.
You have no 4. Your cards are 0 1 2.
Red to play.
This triangle has no brick a7.
Red to play.
Type a move such as `a1 3`, a question such as `why a1`, or help.
Red to play.
Type a move such as `a1 3`, a question such as `why a1`, or help.
Red to play.
Type a move such as `a1 3`, a question such as `why a1`, or help.
Red to play.
Move 1 is now 4 on a1.
  To put it back, type `change 1 f1 4`, not `undo`.

  [4]    a2    a3    a4   (4)   [2]
      b1    b2    b3    b4   (6)
         c1    c2    c3    c4
            d1    d2    d3
               e1   (2)
                  f1

  [Red]   6 points     cards: 0 1
  (Blue)  12 points    cards: 0 1

Red to play.
Red plays 0 on a4 for 7 points.
  It forces b4=4 c1=0 c4=3
  No single sum gives c1. Type `why c1` to see how it follows.

  [4]    a2    a3   [0]   (4)   [2]
      b1    b2    b3   [4]   (6)
        [0]    c2    c3   [3]
            d1    d2    d3
               e1   (2)
                  f1

  [Red]   13 points    cards: 1
  (Blue)  12 points    cards: 0 1

Blue plays 1 on f1 for 45 points.
  It forces a2=6 a3=5 b1=3 b2=4 b3=5 c2=2 c3=2 d1=2 d2=4 d3=5
            e1=6
  No single sum gives b2. Type `why b2` to see how it follows.

  [4]   (6)   (5)   [0]   (4)   [2]
     (3)   (4)   (5)   [4]   (6)
        [0]   (2)   (2)   [3]
           (2)   (4)   (5)
              (6)   (2)
                 (1)

  [Red]   13 points    cards: 1
  (Blue)  57 points    cards: 0

Ask why about any brick, or type next for round 2.
Round 1
   1. Red plays 4 on a1 for 4 points.
   2. Blue plays 2 on e2 for 2 points.
   3. Red plays 2 on a6 for 2 points. Better by 7 points: f1 1.
   4. Blue plays 4 on a5 for 10 points. Better by 3 points: a3 4.
   5. Red plays 0 on a4 for 7 points. Better by 11 points: a4 1.
   6. Blue plays 1 on f1 for 45 points. Best.
Red's costliest was move 5.
Blue's costliest was move 4.
Ask why about any brick, or type next for round 2.

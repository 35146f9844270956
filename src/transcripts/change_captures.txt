BRICKS THAT MUST FOLLOW

Each brick is the sum of the two above it, on a clock that runs from 0 to 2,
so 2 + 1 = 0. Take turns to play a card on an undecided brick. You capture it,
and every other brick that can now be worked out, and score their values.
The higher total after two rounds wins.

  a2 1            play your 1 on brick a2
  try a2 1        show what that would capture, and the richest answer
  why a2          explain how a2 was captured, or why it hasn't been
  hint            suggest a move
  review          list the moves, and show better ones
  undo            take back your last move
  undo 3          go back to just before move 3
  change 3 a2 1   make that move 3, and keep the later moves
  board           draw the triangle again
  next            start round 2
  help            show this
  quit            leave

Round 1 of 2 takes 4 cards. Red plays the first, and Blue the last.

   a1    a2    a3    a4
      b1    b2    b3
         c1    c2
            d1

  [Red]   0 points     cards: 0 1 2
  (Blue)  0 points     cards: 0 1 2

Red to play.
Red plays 1 on a1 for 1 point.

  [1]    a2    a3    a4
      b1    b2    b3
         c1    c2
            d1

  [Red]   1 point      cards: 0 2
  (Blue)  0 points     cards: 0 1 2

Blue to play.
Blue plays 1 on a2 for 3 points.
  It forces b1=2

  [1]   (1)    a3    a4
     (2)    b2    b3
         c1    c2
            d1

  [Red]   1 point      cards: 0 2
  (Blue)  3 points     cards: 0 2

Red to play.
Red plays 2 on b2 for 4 points.
  It forces a3=1 c1=1

  [1]   (1)   [1]    a4
     (2)   [2]    b3
        [1]    c2
            d1

  [Red]   5 points     cards: 0
  (Blue)  3 points     cards: 0 2

Blue to play.
Move 2 is now 1 on a4.
  To put it back, type `change 2 a2 1`, not `undo`.

  [1]    a2    a3   (1)
      b1   [2]    b3
         c1    c2
           (2)

  [Red]   3 points     cards: 0
  (Blue)  3 points     cards: 0 2

Blue to play.
d1 had to be 2 once Blue played 1 on a4:
  No single sum gives d1, so count how often each top brick goes into it,
  and into these multiples of played bricks. On the clock, each column adds up:
          a1  a2  a3  a4
      a1   1   .   .   .
    + a4   .   .   .   1
    = d1   1   .   .   1
  d1 = a1 + a4 = 1 + 1 = 2
Blue to play.
Move 2 is now 0 on b1.
  To put it back, type `change 2 a4 1`, not `undo`.

  [1]   (2)   [0]    a4
     (0)   [2]    b3
        [2]    c2
            d1

  [Red]   5 points     cards: 0
  (Blue)  2 points     cards: 1 2

Blue to play.
a2 is already captured. Choose a brick that shows its name.
Blue to play.
You have no 1. Your cards are 0 2.
Blue to play.
Round 1
   1. Red plays 1 on a1 for 1 point. Better by 4 points: b2 2.
   2. Blue plays 0 on b1 for 2 points. Better by 3 points: a4 1.
   3. Red plays 2 on b2 for 4 points. Best.
Red's costliest was move 1.
Blue's costliest was move 2.
Blue to play.

BRICKS THAT MUST FOLLOW

Each brick is the sum of the two above it, on a clock that runs from 0 to 96,
so 96 + 1 = 0. Take turns to play a card on an undecided brick. You capture it,
and every other brick that can now be worked out, and score their values.
The higher total after two rounds wins.

  a2 1            play your 1 on brick a2
  try a2 1        show what that would capture, and the richest answer
  why a2          explain how a2 was captured, or why it hasn't been
  hint            suggest a move
  review          list the moves, and show better ones
  undo            take back your last move
  undo 3          go back to just before move 3
  change 3 a2 1   make that move 3, and keep the later moves
  board           draw the triangle again
  next            start round 2
  help            show this
  quit            leave

Round 1 of 2 takes 6 cards. Red plays the first, and Blue the last.

   a1    a2    a3    a4    a5    a6
      b1    b2    b3    b4    b5
         c1    c2    c3    c4
            d1    d2    d3
               e1    e2
                  f1

  [Red]   0 points     cards: 25 44 88 94
  (Blue)  0 points     cards: 25 44 88 94

Red to play.
Red plays 44 on c2 for 44 points.

   a1    a2    a3    a4    a5    a6
      b1    b2    b3    b4    b5
         c1   [44]   c3    c4
            d1    d2    d3
               e1    e2
                  f1

  [Red]   44 points    cards: 25 88 94
  (Blue)  0 points     cards: 25 44 88 94

Blue to play.
Blue plays 44 on c4 for 44 points.

   a1    a2    a3    a4    a5    a6
      b1    b2    b3    b4    b5
         c1   [44]   c3   (44)
            d1    d2    d3
               e1    e2
                  f1

  [Red]   44 points    cards: 25 88 94
  (Blue)  44 points    cards: 25 88 94

Red to play.
Red plays 94 on a1 for 94 points.

  [94]   a2    a3    a4    a5    a6
      b1    b2    b3    b4    b5
         c1   [44]   c3   (44)
            d1    d2    d3
               e1    e2
                  f1

  [Red]   138 points   cards: 25 88
  (Blue)  44 points    cards: 25 88 94

Blue to play.
Blue plays 88 on b1 for 179 points.
  It forces a2=91

  [94]  (91)   a3    a4    a5    a6
     (88)   b2    b3    b4    b5
         c1   [44]   c3   (44)
            d1    d2    d3
               e1    e2
                  f1

  [Red]   138 points   cards: 25 88
  (Blue)  223 points   cards: 25 94

Red to play.
Red plays 88 on f1 for 88 points.

  [94]  (91)   a3    a4    a5    a6
     (88)   b2    b3    b4    b5
         c1   [44]   c3   (44)
            d1    d2    d3
               e1    e2
                 [88]

  [Red]   226 points   cards: 25
  (Blue)  223 points   cards: 25 94

Blue to play.
Blue plays 25 on b4 for 759 points.
  It forces a3=52 a4=43 a5=79 a6=37 b2=46 b3=95 b5=19 c1=37 c3=23 d1=81
            d2=67 d3=67 e1=51 e2=37
  No single sum gives e1. Type `why e1` to see how it follows.

  [94]  (91)  (52)  (43)  (79)  (37)
     (88)  (46)  (95)  (25)  (19)
        (37)  [44]  (23)  (44)
           (81)  (67)  (67)
              (51)  (37)
                 [88]

  [Red]   226 points   cards: 25
  (Blue)  982 points   cards: 94

Ask why about any brick, or type next for round 2.
Round 2 of 2 takes 6 cards. Blue plays the first, and Red the last.

   a1    a2    a3    a4    a5    a6
      b1    b2    b3    b4    b5
         c1    c2    c3    c4
            d1    d2    d3
               e1    e2
                  f1

  [Red]   226 points   cards: 25 44 88 94
  (Blue)  982 points   cards: 25 44 88 94

Blue to play.
Blue plays 88 on b4 for 88 points.

   a1    a2    a3    a4    a5    a6
      b1    b2    b3   (88)   b5
         c1    c2    c3    c4
            d1    d2    d3
               e1    e2
                  f1

  [Red]   226 points   cards: 25 44 88 94
  (Blue)  1,070 points cards: 25 44 94

Red to play.
Red plays 44 on d2 for 44 points.

   a1    a2    a3    a4    a5    a6
      b1    b2    b3   (88)   b5
         c1    c2    c3    c4
            d1   [44]   d3
               e1    e2
                  f1

  [Red]   270 points   cards: 25 88 94
  (Blue)  1,070 points cards: 25 44 94

Blue to play.
Blue plays 44 on b2 for 141 points.
  It forces b3=53 c2=0 c3=44
  No single sum gives b3. Type `why b3` to see how it follows.

   a1    a2    a3    a4    a5    a6
      b1   (44)  (53)  (88)   b5
         c1   (0)   (44)   c4
            d1   [44]   d3
               e1    e2
                  f1

  [Red]   270 points   cards: 25 88 94
  (Blue)  1,211 points cards: 25 94

Red to play.
Red plays 88 on e1 for 176 points.
  It forces b1=0 c1=44 d1=44

   a1    a2    a3    a4    a5    a6
     [0]   (44)  (53)  (88)   b5
        [44]  (0)   (44)   c4
           [44]  [44]   d3
              [88]   e2
                  f1

  [Red]   446 points   cards: 25 94
  (Blue)  1,211 points cards: 25 94

Blue to play.
Blue plays 25 on a4 for 213 points.
  It forces a1=81 a2=16 a3=28 a5=63

  (81)  (16)  (28)  (25)  (63)   a6
     [0]   (44)  (53)  (88)   b5
        [44]  (0)   (44)   c4
           [44]  [44]   d3
              [88]   e2
                  f1

  [Red]   446 points   cards: 25 94
  (Blue)  1,424 points cards: 94

Red to play.
Red plays 25 on e2 for 273 points.
  It forces a6=77 b5=43 c4=34 d3=78 f1=16

  (81)  (16)  (28)  (25)  (63)  [77]
     [0]   (44)  (53)  (88)  [43]
        [44]  (0)   (44)  [34]
           [44]  [44]  [78]
              [88]  [25]
                 [16]

  [Red]   719 points   cards: 94
  (Blue)  1,424 points cards: 94

Blue wins the duel, 1,424 to 719.
Ask why about any brick, or type quit to leave.
b3 had to be 53 once Blue played 44 on b2:
  No single sum gives b3, so count how often each top brick goes into it,
  and into these multiples of played bricks. On the clock, each column adds up:
             a1  a2  a3  a4  a5  a6
      48×b4   .   .   .  48  48   .
    + 49×d2   .  49  50  50  49   .
    + 48×b2   .  48  48   .   .   .
       = b3   .   .   1   1   .   .
  b3 = 48×b4 + 49×d2 + 48×b2
     = 48×88 + 49×44 + 48×44 = 8492, which wraps to 53
Ask why about any brick, or type quit to leave.
Move 6 is now 25 on a3.
  To put it back, type `change 6 b4 25`, not `undo`.

Round 1 now ends like this:

  [94]  (91)  (25)  (0)   (7)   (30)
     (88)  (19)  (25)  (7)   (37)
        (10)  [44]  (32)  (44)
           (54)  (76)  (76)
              (33)  (55)
                 [88]

Round 2, and the totals:

  (81)  (16)  (28)  (25)  (63)  [77]
     [0]   (44)  (53)  (88)  [43]
        [44]  (0)   (44)  [34]
           [44]  [44]  [78]
              [88]  [25]
                 [16]

  [Red]   719 points   cards: 94
  (Blue)  1,151 points cards: 94

Blue wins the duel, 1,151 to 719.
Ask why about any brick, or type quit to leave.

BRICKS THAT MUST FOLLOW

Each brick is the sum of the two above it, on a clock that runs from 0 to 96,
so 96 + 1 = 0. Take turns to play a card on an undecided brick. You capture it,
and every other brick that can now be worked out, and score their values.
The higher total after two rounds wins.

  a2 1            play your 1 on brick a2
  try a2 1        show what that would capture, and the richest answer
  why a2          explain how a2 was captured, or why it hasn't been
  hint            suggest a move
  review          list the moves, and show better ones
  undo            take back your last move
  undo 3          go back to just before move 3
  change 3 a2 1   make that move 3, and keep the later moves
  board           draw the triangle again
  next            start round 2
  help            show this
  quit            leave

Round 1 of 2 takes 9 cards. Red plays the first, and also the last.

   a1    a2    a3    a4    a5    a6    a7    a8    a9
      b1    b2    b3    b4    b5    b6    b7    b8
         c1    c2    c3    c4    c5    c6    c7
            d1    d2    d3    d4    d5    d6
               e1    e2    e3    e4    e5
                  f1    f2    f3    f4
                     g1    g2    g3
                        h1    h2
                           i1

  [Red]   0 points     cards: 0 25 44 61 88 94
  (Blue)  0 points     cards: 0 25 44 61 88 94

Red to play.
Red plays 94 on a1 for 94 points.

  [94]   a2    a3    a4    a5    a6    a7    a8    a9
      b1    b2    b3    b4    b5    b6    b7    b8
         c1    c2    c3    c4    c5    c6    c7
            d1    d2    d3    d4    d5    d6
               e1    e2    e3    e4    e5
                  f1    f2    f3    f4
                     g1    g2    g3
                        h1    h2
                           i1

  [Red]   94 points    cards: 0 25 44 61 88
  (Blue)  0 points     cards: 0 25 44 61 88 94

Blue to play.
Blue plays 88 on a2 for 173 points.
  It forces b1=85

  [94]  (88)   a3    a4    a5    a6    a7    a8    a9
     (85)   b2    b3    b4    b5    b6    b7    b8
         c1    c2    c3    c4    c5    c6    c7
            d1    d2    d3    d4    d5    d6
               e1    e2    e3    e4    e5
                  f1    f2    f3    f4
                     g1    g2    g3
                        h1    h2
                           i1

  [Red]   94 points    cards: 0 25 44 61 88
  (Blue)  173 points   cards: 0 25 44 61 94

Red to play.
Red plays 61 on a3 for 153 points.
  It forces b2=52 c1=40

  [94]  (88)  [61]   a4    a5    a6    a7    a8    a9
     (85)  [52]   b3    b4    b5    b6    b7    b8
        [40]   c2    c3    c4    c5    c6    c7
            d1    d2    d3    d4    d5    d6
               e1    e2    e3    e4    e5
                  f1    f2    f3    f4
                     g1    g2    g3
                        h1    h2
                           i1

  [Red]   247 points   cards: 0 25 44 88
  (Blue)  173 points   cards: 0 25 44 61 94

Blue to play.
Blue plays 44 on a4 for 115 points.
  It forces b3=8 c2=60 d1=3

  [94]  (88)  [61]  (44)   a5    a6    a7    a8    a9
     (85)  [52]  (8)    b4    b5    b6    b7    b8
        [40]  (60)   c3    c4    c5    c6    c7
           (3)    d2    d3    d4    d5    d6
               e1    e2    e3    e4    e5
                  f1    f2    f3    f4
                     g1    g2    g3
                        h1    h2
                           i1

  [Red]   247 points   cards: 0 25 44 88
  (Blue)  288 points   cards: 0 25 61 94

Red to play.
Red plays 88 on a5 for 181 points.
  It forces b4=35 c3=43 d2=6 e1=9

  [94]  (88)  [61]  (44)  [88]   a6    a7    a8    a9
     (85)  [52]  (8)   [35]   b5    b6    b7    b8
        [40]  (60)  [43]   c4    c5    c6    c7
           (3)   [6]    d3    d4    d5    d6
              [9]    e2    e3    e4    e5
                  f1    f2    f3    f4
                     g1    g2    g3
                        h1    h2
                           i1

  [Red]   428 points   cards: 0 25 44
  (Blue)  288 points   cards: 0 25 61 94

Blue to play.
Blue plays 25 on a6 for 201 points.
  It forces b5=16 c4=51 d3=94 e2=3 f1=12

  [94]  (88)  [61]  (44)  [88]  (25)   a7    a8    a9
     (85)  [52]  (8)   [35]  (16)   b6    b7    b8
        [40]  (60)  [43]  (51)   c5    c6    c7
           (3)   [6]   (94)   d4    d5    d6
              [9]   (3)    e3    e4    e5
                 (12)   f2    f3    f4
                     g1    g2    g3
                        h1    h2
                           i1

  [Red]   428 points   cards: 0 25 44
  (Blue)  489 points   cards: 0 61 94

Red to play.
Red plays 0 on a7 for 346 points.
  It forces b6=25 c5=41 d4=92 e3=89 f2=92 g1=7

  [94]  (88)  [61]  (44)  [88]  (25)  [0]    a8    a9
     (85)  [52]  (8)   [35]  (16)  [25]   b7    b8
        [40]  (60)  [43]  (51)  [41]   c6    c7
           (3)   [6]   (94)  [92]   d5    d6
              [9]   (3)   [89]   e4    e5
                 (12)  [92]   f3    f4
                    [7]    g2    g3
                        h1    h2
                           i1

  [Red]   774 points   cards: 25 44
  (Blue)  489 points   cards: 0 61 94

Blue to play.
Blue plays 94 on a8 for 478 points.
  It forces b7=94 c6=22 d5=63 e4=58 f3=50 g2=45 h1=52

  [94]  (88)  [61]  (44)  [88]  (25)  [0]   (94)   a9
     (85)  [52]  (8)   [35]  (16)  [25]  (94)   b8
        [40]  (60)  [43]  (51)  [41]  (22)   c7
           (3)   [6]   (94)  [92]  (63)   d6
              [9]   (3)   [89]  (58)   e5
                 (12)  [92]  (50)   f4
                    [7]   (45)   g3
                       (52)   h2
                           i1

  [Red]   774 points   cards: 25 44
  (Blue)  967 points   cards: 0 61

Red to play.
Red plays 44 on a9 for 449 points.
  It forces b8=41 c7=38 d6=60 e5=26 f4=84 g3=37 h2=82 i1=37

  [94]  (88)  [61]  (44)  [88]  (25)  [0]   (94)  [44]
     (85)  [52]  (8)   [35]  (16)  [25]  (94)  [41]
        [40]  (60)  [43]  (51)  [41]  (22)  [38]
           (3)   [6]   (94)  [92]  (63)  [60]
              [9]   (3)   [89]  (58)  [26]
                 (12)  [92]  (50)  [84]
                    [7]   (45)  [37]
                       (52)  [82]
                          [37]

  [Red]   1,223 points cards: 25
  (Blue)  967 points   cards: 0 61

Ask why about any brick, or type next for round 2.
Move 1 is now 25 on i1.
  To put it back, type `change 1 a1 94`, not `undo`.

  [82]  (88)  [61]  (44)  [88]  (25)  [0]   (94)  [44]
     [73]  [52]  (8)   [35]  (16)  [25]  (94)  [41]
        [28]  (60)  [43]  (51)  [41]  (22)  [38]
           [88]  [6]   (94)  [92]  (63)  [60]
              [94]  (3)   [89]  (58)  [26]
                 [0]   [92]  (50)  [84]
                    [92]  (45)  [37]
                       [40]  [82]
                          [25]

  [Red]   1,558 points cards: 94
  (Blue)  815 points   cards: 0 61

Ask why about any brick, or type next for round 2.
a1 had to be 82 once Red played 44 on a9:
  b8 = a8 + a9 = 94 + 44 = 138, which wraps to 41
  c7 = b7 + b8 = 94 + 41 = 135, which wraps to 38
  d6 = c6 + c7 = 22 + 38 = 60
  e5 = d5 + d6 = 63 + 60 = 123, which wraps to 26
  f4 = e4 + e5 = 58 + 26 = 84
  g3 = f3 + f4 = 50 + 84 = 134, which wraps to 37
  h2 = g2 + g3 = 45 + 37 = 82
  h1 = i1 - h2 = 25 - 82 = -57, which wraps to 40
  g1 = h1 - g2 = 40 - 45 = -5, which wraps to 92
  f1 = g1 - f2 = 92 - 92 = 0
  e1 = f1 - e2 = 0 - 3 = -3, which wraps to 94
  d1 = e1 - d2 = 94 - 6 = 88
  c1 = d1 - c2 = 88 - 60 = 28
  b1 = c1 - b2 = 28 - 52 = -24, which wraps to 73
  a1 = b1 - a2 = 73 - 88 = -15, which wraps to 82
Ask why about any brick, or type next for round 2.
Round 1
   1. Red plays 25 on i1 for 25 points.
   2. Blue plays 88 on a2 for 88 points.
   3. Red plays 61 on a3 for 113 points.
   4. Blue plays 44 on a4 for 112 points.
   5. Red plays 88 on a5 for 172 points.
   6. Blue plays 25 on a6 for 189 points. Better by 197 points: c4 25.
   7. Red plays 0 on a7 for 339 points. Better by 192 points: h2 44.
   8. Blue plays 94 on a8 for 426 points. Better by 143 points: f1 94.
   9. Red plays 44 on a9 for 909 points. Better by 97 points: b8 44.
Red's costliest was move 7.
Blue's costliest was move 6.
Ask why about any brick, or type next for round 2.

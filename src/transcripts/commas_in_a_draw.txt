BRICKS THAT MUST FOLLOW

Each brick is the sum of the two above it, on a clock that runs from 0 to 96,
so 96 + 1 = 0. Take turns to play a card on an undecided brick. You capture it,
and every other brick that can now be worked out, and score their values.
The higher total after two rounds wins.

  a2 1            play your 1 on brick a2
  try a2 1        show what that would capture, and the richest answer
  why a2          explain how a2 was captured, or why it hasn't been
  hint            suggest a move
  review          list the moves, and show better ones
  undo            take back your last move
  undo 3          go back to just before move 3
  change 3 a2 1   make that move 3, and keep the later moves
  board           draw the triangle again
  next            start round 2
  help            show this
  quit            leave

Round 1 of 2 takes 8 cards. Red plays the first, and Blue the last.

   a1    a2    a3    a4    a5    a6    a7    a8
      b1    b2    b3    b4    b5    b6    b7
         c1    c2    c3    c4    c5    c6
            d1    d2    d3    d4    d5
               e1    e2    e3    e4
                  f1    f2    f3
                     g1    g2
                        h1

  [Red]   0 points     cards: 0 14 25 71 89
  (Blue)  0 points     cards: 0 14 25 71 89

Red plays 89 on b6 for 89 points.

   a1    a2    a3    a4    a5    a6    a7    a8
      b1    b2    b3    b4    b5   [89]   b7
         c1    c2    c3    c4    c5    c6
            d1    d2    d3    d4    d5
               e1    e2    e3    e4
                  f1    f2    f3
                     g1    g2
                        h1

  [Red]   89 points    cards: 0 14 25 71
  (Blue)  0 points     cards: 0 14 25 71 89

Blue plays 89 on b5 for 170 points.
  It forces c5=81

   a1    a2    a3    a4    a5    a6    a7    a8
      b1    b2    b3    b4   (89)  [89]   b7
         c1    c2    c3    c4   (81)   c6
            d1    d2    d3    d4    d5
               e1    e2    e3    e4
                  f1    f2    f3
                     g1    g2
                        h1

  [Red]   89 points    cards: 0 14 25 71
  (Blue)  170 points   cards: 0 14 25 71

Red plays 71 on d4 for 253 points.
  It forces b4=95 c4=87

   a1    a2    a3    a4    a5    a6    a7    a8
      b1    b2    b3   [95]  (89)  [89]   b7
         c1    c2    c3   [87]  (81)   c6
            d1    d2    d3   [71]   d5
               e1    e2    e3    e4
                  f1    f2    f3
                     g1    g2
                        h1

  [Red]   342 points   cards: 0 14 25
  (Blue)  170 points   cards: 0 14 25 71

Blue plays 71 on d5 for 298 points.
  It forces b7=95 c6=87 e4=45

   a1    a2    a3    a4    a5    a6    a7    a8
      b1    b2    b3   [95]  (89)  [89]  (95)
         c1    c2    c3   [87]  (81)  (87)
            d1    d2    d3   [71]  (71)
               e1    e2    e3   (45)
                  f1    f2    f3
                     g1    g2
                        h1

  [Red]   342 points   cards: 0 14 25
  (Blue)  468 points   cards: 0 14 25

Red plays 0 on f3 for 308 points.
  It forces b3=90 c3=88 d3=78 e3=52

   a1    a2    a3    a4    a5    a6    a7    a8
      b1    b2   [90]  [95]  (89)  [89]  (95)
         c1    c2   [88]  [87]  (81)  (87)
            d1    d2   [78]  [71]  (71)
               e1    e2   [52]  (45)
                  f1    f2   [0]
                     g1    g2
                        h1

  [Red]   650 points   cards: 14 25
  (Blue)  468 points   cards: 0 14 25

Blue plays 0 on a4 for 371 points.
  It forces a3=90 a5=95 a6=91 a7=95 a8=0

   a1    a2   (90)  (0)   (95)  (91)  (95)  (0)
      b1    b2   [90]  [95]  (89)  [89]  (95)
         c1    c2   [88]  [87]  (81)  (87)
            d1    d2   [78]  [71]  (71)
               e1    e2   [52]  (45)
                  f1    f2   [0]
                     g1    g2
                        h1

  [Red]   650 points   cards: 14 25
  (Blue)  839 points   cards: 14 25

Red plays 25 on e2 for 403 points.
  It forces a2=67 b2=60 c2=53 d2=44 f2=77 g2=77

   a1   [67]  (90)  (0)   (95)  (91)  (95)  (0)
      b1   [60]  [90]  [95]  (89)  [89]  (95)
         c1   [53]  [88]  [87]  (81)  (87)
            d1   [44]  [78]  [71]  (71)
               e1   [25]  [52]  (45)
                  f1   [77]  [0]
                     g1   [77]
                        h1

  [Red]   1,053 points cards: 14
  (Blue)  839 points   cards: 14 25

Blue plays 14 on f1 for 472 points.
  It forces a1=56 b1=26 c1=86 d1=42 e1=86 g1=91 h1=71

  (56)  [67]  (90)  (0)   (95)  (91)  (95)  (0)
     (26)  [60]  [90]  [95]  (89)  [89]  (95)
        (86)  [53]  [88]  [87]  (81)  (87)
           (42)  [44]  [78]  [71]  (71)
              (86)  [25]  [52]  (45)
                 (14)  [77]  [0]
                    (91)  [77]
                       (71)

  [Red]   1,053 points cards: 14
  (Blue)  1,311 points cards: 25

Ask why about any brick, or type next for round 2.
Round 2 of 2 takes 8 cards. Blue plays the first, and Red the last.

   a1    a2    a3    a4    a5    a6    a7    a8
      b1    b2    b3    b4    b5    b6    b7
         c1    c2    c3    c4    c5    c6
            d1    d2    d3    d4    d5
               e1    e2    e3    e4
                  f1    f2    f3
                     g1    g2
                        h1

  [Red]   1,053 points cards: 0 14 25 71 89
  (Blue)  1,311 points cards: 0 14 25 71 89

Blue plays 89 on b3 for 89 points.

   a1    a2    a3    a4    a5    a6    a7    a8
      b1    b2   (89)   b4    b5    b6    b7
         c1    c2    c3    c4    c5    c6
            d1    d2    d3    d4    d5
               e1    e2    e3    e4
                  f1    f2    f3
                     g1    g2
                        h1

  [Red]   1,053 points cards: 0 14 25 71 89
  (Blue)  1,400 points cards: 0 14 25 71

Red plays 89 on b2 for 170 points.
  It forces c2=81

   a1    a2    a3    a4    a5    a6    a7    a8
      b1   [89]  (89)   b4    b5    b6    b7
         c1   [81]   c3    c4    c5    c6
            d1    d2    d3    d4    d5
               e1    e2    e3    e4
                  f1    f2    f3
                     g1    g2
                        h1

  [Red]   1,223 points cards: 0 14 25 71
  (Blue)  1,400 points cards: 0 14 25 71

Blue plays 71 on d2 for 253 points.
  It forces b4=95 c3=87

   a1    a2    a3    a4    a5    a6    a7    a8
      b1   [89]  (89)  (95)   b5    b6    b7
         c1   [81]  (87)   c4    c5    c6
            d1   (71)   d3    d4    d5
               e1    e2    e3    e4
                  f1    f2    f3
                     g1    g2
                        h1

  [Red]   1,223 points cards: 0 14 25 71
  (Blue)  1,653 points cards: 0 14 25

Red plays 71 on d1 for 298 points.
  It forces b1=95 c1=87 e1=45

   a1    a2    a3    a4    a5    a6    a7    a8
     [95]  [89]  (89)  (95)   b5    b6    b7
        [87]  [81]  (87)   c4    c5    c6
           [71]  (71)   d3    d4    d5
              [45]   e2    e3    e4
                  f1    f2    f3
                     g1    g2
                        h1

  [Red]   1,521 points cards: 0 14 25
  (Blue)  1,653 points cards: 0 14 25

Blue plays 0 on f1 for 308 points.
  It forces b5=90 c4=88 d3=78 e2=52

   a1    a2    a3    a4    a5    a6    a7    a8
     [95]  [89]  (89)  (95)  (90)   b6    b7
        [87]  [81]  (87)  (88)   c5    c6
           [71]  (71)  (78)   d4    d5
              [45]  (52)   e3    e4
                 (0)    f2    f3
                     g1    g2
                        h1

  [Red]   1,521 points cards: 0 14 25
  (Blue)  1,961 points cards: 14 25

Red plays 0 on a1 for 371 points.
  It forces a2=95 a3=91 a4=95 a5=0 a6=90

  [0]   [95]  [91]  [95]  [0]   [90]   a7    a8
     [95]  [89]  (89)  (95)  (90)   b6    b7
        [87]  [81]  (87)  (88)   c5    c6
           [71]  (71)  (78)   d4    d5
              [45]  (52)   e3    e4
                 (0)    f2    f3
                     g1    g2
                        h1

  [Red]   1,892 points cards: 14 25
  (Blue)  1,961 points cards: 14 25

Blue plays 25 on e3 for 403 points.
  It forces a7=67 b6=60 c5=53 d4=44 f2=77 g1=77

  [0]   [95]  [91]  [95]  [0]   [90]  (67)   a8
     [95]  [89]  (89)  (95)  (90)  (60)   b7
        [87]  [81]  (87)  (88)  (53)   c6
           [71]  (71)  (78)  (44)   d5
              [45]  (52)  (25)   e4
                 (0)   (77)   f3
                    (77)   g2
                        h1

  [Red]   1,892 points cards: 14 25
  (Blue)  2,364 points cards: 14

Red plays 14 on f3 for 472 points.
  It forces a8=56 b7=26 c6=86 d5=42 e4=86 g2=91 h1=71

  [0]   [95]  [91]  [95]  [0]   [90]  (67)  [56]
     [95]  [89]  (89)  (95)  (90)  (60)  [26]
        [87]  [81]  (87)  (88)  (53)  [86]
           [71]  (71)  (78)  (44)  [42]
              [45]  (52)  (25)  [86]
                 (0)   (77)  [14]
                    (77)  [91]
                       [71]

  [Red]   2,364 points cards: 25
  (Blue)  2,364 points cards: 14

The duel is a draw, at 2,364 each.
Ask why about any brick, or type quit to leave.

BRICKS THAT MUST FOLLOW

Each brick is the sum of the two above it, on a clock that runs from 0 to 96,
so 96 + 1 = 0. Take turns to play a card on an undecided brick. You capture it,
and every other brick that can now be worked out, and score their values.
The higher total after two rounds wins.

  a2 1            play your 1 on brick a2
  try a2 1        show what that would capture, and the richest answer
  why a2          explain how a2 was captured, or why it hasn't been
  hint            suggest a move
  review          list the moves, and show better ones
  undo            take back your last move
  undo 3          go back to just before move 3
  change 3 a2 1   make that move 3, and keep the later moves
  board           draw the triangle again
  next            start round 2
  help            show this
  quit            leave

Round 1 of 2 takes 9 cards. Red plays the first, and also the last.

   a1    a2    a3    a4    a5    a6    a7    a8    a9
      b1    b2    b3    b4    b5    b6    b7    b8
         c1    c2    c3    c4    c5    c6    c7
            d1    d2    d3    d4    d5    d6
               e1    e2    e3    e4    e5
                  f1    f2    f3    f4
                     g1    g2    g3
                        h1    h2
                           i1

  [Red]   0 points     cards: 0 18 39 50 56 68
  (Blue)  0 points     cards: 0 18 39 50 56 68

Red plays 68 on b6 for 68 points.

   a1    a2    a3    a4    a5    a6    a7    a8    a9
      b1    b2    b3    b4    b5   [68]   b7    b8
         c1    c2    c3    c4    c5    c6    c7
            d1    d2    d3    d4    d5    d6
               e1    e2    e3    e4    e5
                  f1    f2    f3    f4
                     g1    g2    g3
                        h1    h2
                           i1

  [Red]   68 points    cards: 0 18 39 50 56
  (Blue)  0 points     cards: 0 18 39 50 56 68

Blue plays 56 on c5 for 141 points.
  It forces b5=85

   a1    a2    a3    a4    a5    a6    a7    a8    a9
      b1    b2    b3    b4   (85)  [68]   b7    b8
         c1    c2    c3    c4   (56)   c6    c7
            d1    d2    d3    d4    d5    d6
               e1    e2    e3    e4    e5
                  f1    f2    f3    f4
                     g1    g2    g3
                        h1    h2
                           i1

  [Red]   68 points    cards: 0 18 39 50 56
  (Blue)  141 points   cards: 0 18 39 50 68

Red plays 39 on d4 for 211 points.
  It forces b4=92 c4=80

   a1    a2    a3    a4    a5    a6    a7    a8    a9
      b1    b2    b3   [92]  (85)  [68]   b7    b8
         c1    c2    c3   [80]  (56)   c6    c7
            d1    d2    d3   [39]   d5    d6
               e1    e2    e3    e4    e5
                  f1    f2    f3    f4
                     g1    g2    g3
                        h1    h2
                           i1

  [Red]   279 points   cards: 0 18 50 56
  (Blue)  141 points   cards: 0 18 39 50 68

Blue plays 68 on c3 for 282 points.
  It forces b3=73 d3=51 e3=90

   a1    a2    a3    a4    a5    a6    a7    a8    a9
      b1    b2   (73)  [92]  (85)  [68]   b7    b8
         c1    c2   (68)  [80]  (56)   c6    c7
            d1    d2   (51)  [39]   d5    d6
               e1    e2   (90)   e4    e5
                  f1    f2    f3    f4
                     g1    g2    g3
                        h1    h2
                           i1

  [Red]   279 points   cards: 0 18 50 56
  (Blue)  423 points   cards: 0 18 39 50

Red plays 50 on d5 for 335 points.
  It forces b7=23 c6=91 e4=89 f3=82

   a1    a2    a3    a4    a5    a6    a7    a8    a9
      b1    b2   (73)  [92]  (85)  [68]  [23]   b8
         c1    c2   (68)  [80]  (56)  [91]   c7
            d1    d2   (51)  [39]  [50]   d6
               e1    e2   (90)  [89]   e5
                  f1    f2   [82]   f4
                     g1    g2    g3
                        h1    h2
                           i1

  [Red]   614 points   cards: 0 18 56
  (Blue)  423 points   cards: 0 18 39 50

Blue plays 39 on d2 for 440 points.
  It forces b2=92 c2=68 e2=90 f2=83 g2=68

   a1    a2    a3    a4    a5    a6    a7    a8    a9
      b1   (92)  (73)  [92]  (85)  [68]  [23]   b8
         c1   (68)  (68)  [80]  (56)  [91]   c7
            d1   (39)  (51)  [39]  [50]   d6
               e1   (90)  (90)  [89]   e5
                  f1   (83)  [82]   f4
                     g1   (68)   g3
                        h1    h2
                           i1

  [Red]   614 points   cards: 0 18 56
  (Blue)  863 points   cards: 0 18 50

Red plays 56 on d1 for 533 points.
  It forces b1=90 c1=85 e1=95 f1=88 g1=74 h1=45

   a1    a2    a3    a4    a5    a6    a7    a8    a9
     [90]  (92)  (73)  [92]  (85)  [68]  [23]   b8
        [85]  (68)  (68)  [80]  (56)  [91]   c7
           [56]  (39)  (51)  [39]  [50]   d6
              [95]  (90)  (90)  [89]   e5
                 [88]  (83)  [82]   f4
                    [74]  (68)   g3
                       [45]   h2
                           i1

  [Red]   1,147 points cards: 0 18
  (Blue)  863 points   cards: 0 18 50

Blue plays 18 on a2 for 562 points.
  It forces a1=72 a3=74 a4=96 a5=93 a6=89 a7=76 a8=44

  (72)  (18)  (74)  (96)  (93)  (89)  (76)  (44)   a9
     [90]  (92)  (73)  [92]  (85)  [68]  [23]   b8
        [85]  (68)  (68)  [80]  (56)  [91]   c7
           [56]  (39)  (51)  [39]  [50]   d6
              [95]  (90)  (90)  [89]   e5
                 [88]  (83)  [82]   f4
                    [74]  (68)   g3
                       [45]   h2
                           i1

  [Red]   1,147 points cards: 0 18
  (Blue)  1,425 points cards: 0 50

Red plays 0 on e5 for 511 points.
  It forces a9=83 b8=30 c7=53 d6=47 f4=89 g3=74 h2=45 i1=90

  (72)  (18)  (74)  (96)  (93)  (89)  (76)  (44)  [83]
     [90]  (92)  (73)  [92]  (85)  [68]  [23]  [30]
        [85]  (68)  (68)  [80]  (56)  [91]  [53]
           [56]  (39)  (51)  [39]  [50]  [47]
              [95]  (90)  (90)  [89]  [0]
                 [88]  (83)  [82]  [89]
                    [74]  (68)  [74]
                       [45]  [45]
                          [90]

  [Red]   1,658 points cards: 18
  (Blue)  1,425 points cards: 0 50

Ask why about any brick, or type next for round 2.
Round 2 of 2 takes 9 cards. Blue plays the first, and also the last.

   a1    a2    a3    a4    a5    a6    a7    a8    a9
      b1    b2    b3    b4    b5    b6    b7    b8
         c1    c2    c3    c4    c5    c6    c7
            d1    d2    d3    d4    d5    d6
               e1    e2    e3    e4    e5
                  f1    f2    f3    f4
                     g1    g2    g3
                        h1    h2
                           i1

  [Red]   1,658 points cards: 0 18 39 50 56 68
  (Blue)  1,425 points cards: 0 18 39 50 56 68

Blue plays 68 on g1 for 68 points.

   a1    a2    a3    a4    a5    a6    a7    a8    a9
      b1    b2    b3    b4    b5    b6    b7    b8
         c1    c2    c3    c4    c5    c6    c7
            d1    d2    d3    d4    d5    d6
               e1    e2    e3    e4    e5
                  f1    f2    f3    f4
                    (68)   g2    g3
                        h1    h2
                           i1

  [Red]   1,658 points cards: 0 18 39 50 56 68
  (Blue)  1,493 points cards: 0 18 39 50 56

Red plays 56 on h1 for 141 points.
  It forces g2=85

   a1    a2    a3    a4    a5    a6    a7    a8    a9
      b1    b2    b3    b4    b5    b6    b7    b8
         c1    c2    c3    c4    c5    c6    c7
            d1    d2    d3    d4    d5    d6
               e1    e2    e3    e4    e5
                  f1    f2    f3    f4
                    (68)  [85]   g3
                       [56]   h2
                           i1

  [Red]   1,799 points cards: 0 18 39 50 68
  (Blue)  1,493 points cards: 0 18 39 50 56

Blue plays 39 on i1 for 211 points.
  It forces g3=92 h2=80

   a1    a2    a3    a4    a5    a6    a7    a8    a9
      b1    b2    b3    b4    b5    b6    b7    b8
         c1    c2    c3    c4    c5    c6    c7
            d1    d2    d3    d4    d5    d6
               e1    e2    e3    e4    e5
                  f1    f2    f3    f4
                    (68)  [85]  (92)
                       [56]  (80)
                          (39)

  [Red]   1,799 points cards: 0 18 39 50 68
  (Blue)  1,704 points cards: 0 18 50 56

Red plays 0 on f3 for 257 points.
  It forces f1=80 f2=85 f4=92

   a1    a2    a3    a4    a5    a6    a7    a8    a9
      b1    b2    b3    b4    b5    b6    b7    b8
         c1    c2    c3    c4    c5    c6    c7
            d1    d2    d3    d4    d5    d6
               e1    e2    e3    e4    e5
                 [80]  [85]  [0]   [92]
                    (68)  [85]  (92)
                       [56]  (80)
                          (39)

  [Red]   2,056 points cards: 18 39 50 68
  (Blue)  1,704 points cards: 0 18 50 56

Blue plays 0 on e3 for 269 points.
  It forces e1=92 e2=85 e4=0 e5=92

   a1    a2    a3    a4    a5    a6    a7    a8    a9
      b1    b2    b3    b4    b5    b6    b7    b8
         c1    c2    c3    c4    c5    c6    c7
            d1    d2    d3    d4    d5    d6
              (92)  (85)  (0)   (0)   (92)
                 [80]  [85]  [0]   [92]
                    (68)  [85]  (92)
                       [56]  (80)
                          (39)

  [Red]   2,056 points cards: 18 39 50 68
  (Blue)  1,973 points cards: 18 50 56

Red plays 18 on d1 for 281 points.
  It forces d2=74 d3=11 d4=86 d5=11 d6=81

   a1    a2    a3    a4    a5    a6    a7    a8    a9
      b1    b2    b3    b4    b5    b6    b7    b8
         c1    c2    c3    c4    c5    c6    c7
           [18]  [74]  [11]  [86]  [11]  [81]
              (92)  (85)  (0)   (0)   (92)
                 [80]  [85]  [0]   [92]
                    (68)  [85]  (92)
                       [56]  (80)
                          (39)

  [Red]   2,337 points cards: 39 50 68
  (Blue)  1,973 points cards: 18 50 56

Blue plays 18 on c5 for 419 points.
  It forces c1=81 c2=34 c3=40 c4=68 c6=90 c7=88

   a1    a2    a3    a4    a5    a6    a7    a8    a9
      b1    b2    b3    b4    b5    b6    b7    b8
        (81)  (34)  (40)  (68)  (18)  (90)  (88)
           [18]  [74]  [11]  [86]  [11]  [81]
              (92)  (85)  (0)   (0)   (92)
                 [80]  [85]  [0]   [92]
                    (68)  [85]  (92)
                       [56]  (80)
                          (39)

  [Red]   2,337 points cards: 39 50 68
  (Blue)  2,392 points cards: 50 56

Red plays 39 on b6 for 518 points.
  It forces b1=95 b2=83 b3=48 b4=89 b5=76 b7=51 b8=37

   a1    a2    a3    a4    a5    a6    a7    a8    a9
     [95]  [83]  [48]  [89]  [76]  [39]  [51]  [37]
        (81)  (34)  (40)  (68)  (18)  (90)  (88)
           [18]  [74]  [11]  [86]  [11]  [81]
              (92)  (85)  (0)   (0)   (92)
                 [80]  [85]  [0]   [92]
                    (68)  [85]  (92)
                       [56]  (80)
                          (39)

  [Red]   2,855 points cards: 50 68
  (Blue)  2,392 points cards: 50 56

Blue plays 56 on a7 for 603 points.
  It forces a1=64 a2=31 a3=52 a4=93 a5=93 a6=80 a8=92 a9=42

  (64)  (31)  (52)  (93)  (93)  (80)  (56)  (92)  (42)
     [95]  [83]  [48]  [89]  [76]  [39]  [51]  [37]
        (81)  (34)  (40)  (68)  (18)  (90)  (88)
           [18]  [74]  [11]  [86]  [11]  [81]
              (92)  (85)  (0)   (0)   (92)
                 [80]  [85]  [0]   [92]
                    (68)  [85]  (92)
                       [56]  (80)
                          (39)

  [Red]   2,855 points cards: 50 68
  (Blue)  2,995 points cards: 50

Blue wins the duel, 2,995 to 2,855.
Ask why about any brick, or type quit to leave.
Blue wins the duel, 2,995 to 2,855.
Ask why about any brick, or type quit to leave.

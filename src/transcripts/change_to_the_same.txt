BRICKS THAT MUST FOLLOW

Each brick is the sum of the two above it, on a clock that runs from 0 to 6,
so 6 + 1 = 0. Take turns to play a card on an undecided brick. You capture it,
and every other brick that can now be worked out, and score their values.
The higher total after two rounds wins.

  a2 1            play your 1 on brick a2
  try a2 1        show what that would capture, and the richest answer
  why a2          explain how a2 was captured, or why it hasn't been
  hint            suggest a move
  review          list the moves, and show better ones
  undo            take back your last move
  undo 3          go back to just before move 3
  change 3 a2 1   make that move 3, and keep the later moves
  board           draw the triangle again
  next            start round 2
  help            show this
  quit            leave

Round 1 of 2 takes 4 cards. Red plays the first, and Blue the last.

   a1    a2    a3    a4
      b1    b2    b3
         c1    c2
            d1

  [Red]   0 points     cards: 2 4 5
  (Blue)  0 points     cards: 2 4 5

Red to play.
Red plays 5 on a1 for 5 points.

  [5]    a2    a3    a4
      b1    b2    b3
         c1    c2
            d1

  [Red]   5 points     cards: 2 4
  (Blue)  0 points     cards: 2 4 5

Blue plays 4 on b1 for 10 points.
  It forces a2=6

  [5]   (6)    a3    a4
     (4)    b2    b3
         c1    c2
            d1

  [Red]   5 points     cards: 2 4
  (Blue)  10 points    cards: 2 5

Red to play.
Move 1 is now 5 on a1.

  [5]   (6)    a3    a4
     (4)    b2    b3
         c1    c2
            d1

  [Red]   5 points     cards: 2 4
  (Blue)  10 points    cards: 2 5

Red to play.
Try b2 2.
Red to play.
Red plays 2 on b2 for 11 points.
  It forces a3=3 c1=6

  [5]   (6)   [3]    a4
     (4)   [2]    b3
        [6]    c2
            d1

  [Red]   16 points    cards: 4
  (Blue)  10 points    cards: 2 5

Blue plays 5 on d1 for 16 points.
  It forces a4=1 b3=4 c2=6

  [5]   (6)   [3]   (1)
     (4)   [2]   (4)
        [6]   (6)
           (5)

  [Red]   16 points    cards: 4
  (Blue)  26 points    cards: 2

Ask why about any brick, or type next for round 2.
Round 2 of 2 takes 4 cards. Blue plays the first, and Red the last.

   a1    a2    a3    a4
      b1    b2    b3
         c1    c2
            d1

  [Red]   16 points    cards: 2 4 5
  (Blue)  26 points    cards: 2 4 5

Blue plays 5 on d1 for 5 points.

   a1    a2    a3    a4
      b1    b2    b3
         c1    c2
           (5)

  [Red]   16 points    cards: 2 4 5
  (Blue)  31 points    cards: 2 4

Red to play.
Red plays 4 on a2 for 4 points.

   a1   [4]    a3    a4
      b1    b2    b3
         c1    c2
           (5)

  [Red]   20 points    cards: 2 5
  (Blue)  31 points    cards: 2 4

Blue plays 2 on a1 for 8 points.
  It forces b1=6

  (2)   [4]    a3    a4
     (6)    b2    b3
         c1    c2
           (5)

  [Red]   20 points    cards: 2 5
  (Blue)  39 points    cards: 4

Red to play.
Move 6 is now 4 on a2.

  (2)   [4]    a3    a4
     (6)    b2    b3
         c1    c2
           (5)

  [Red]   20 points    cards: 2 5
  (Blue)  39 points    cards: 4

Red to play.
Red plays 5 on c1 for 20 points.
  It forces a3=2 a4=6 b2=6 b3=1 c2=0

  (2)   [4]   [2]   [6]
     (6)   [6]   [1]
        [5]   [0]
           (5)

  [Red]   40 points    cards: 2
  (Blue)  39 points    cards: 4

Red wins the duel, 40 to 39.
Ask why about any brick, or type quit to leave.

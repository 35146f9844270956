BRICKS THAT MUST FOLLOW

Each brick is the sum of the two above it, on a clock that runs from 0 to 1,
so 1 + 1 = 0. Take turns to play a card on an undecided brick. You capture it,
and every other brick that can now be worked out, and score their values.
The higher total after two rounds wins.

  a2 1            play your 1 on brick a2
  try a2 1        show what that would capture, and the richest answer
  why a2          explain how a2 was captured, or why it hasn't been
  hint            suggest a move
  review          list the moves, and show better ones
  undo            take back your last move
  undo 3          go back to just before move 3
  change 3 a2 1   make that move 3, and keep the later moves
  board           draw the triangle again
  next            start round 2
  help            show this
  quit            leave

Round 1 of 2 takes 2 cards. Red plays the first, and Blue the last.

   a1    a2
      b1

  [Red]   0 points     cards: 0 1
  (Blue)  0 points     cards: 0 1

Red plays 1 on a2 for 1 point.

   a1   [1]
      b1

  [Red]   1 point      cards: 0
  (Blue)  0 points     cards: 0 1

Blue to play.
There's no move to take back.
Blue to play.
Blue plays 0 on a1 for 1 point.
  It forces b1=1

  (0)   [1]
     (1)

  [Red]   1 point      cards: 0
  (Blue)  1 point      cards: 1

Ask why about any brick, or type next for round 2.
Round 2 of 2 takes 2 cards. Blue plays the first, and Red the last.

   a1    a2
      b1

  [Red]   1 point      cards: 0 1
  (Blue)  1 point      cards: 0 1

Blue to play.
Blue plays 1 on b1 for 1 point.

   a1    a2
     (1)

  [Red]   1 point      cards: 0 1
  (Blue)  2 points     cards: 0

Red plays 1 on a1 for 1 point.
  It forces a2=0

  [1]   [0]
     (1)

  [Red]   2 points     cards: 0
  (Blue)  2 points     cards: 0

The duel is a draw, at 2 each.
Ask why about any brick, or type quit to leave.
Round 1
   1. Red plays 1 on a2 for 1 point. Best.
   2. Blue plays 0 on a1 for 1 point. Best.
Round 2
   3. Blue plays 1 on b1 for 1 point. Best.
   4. Red plays 1 on a1 for 1 point. Best.
Ask why about any brick, or type quit to leave.
Back to move 3, in round 2.

   a1    a2
      b1

  [Red]   1 point      cards: 0 1
  (Blue)  1 point      cards: 0 1

Blue to play.
This round isn't over yet.
Blue to play.
Back to move 2, in round 1.

   a1   [1]
      b1

  [Red]   1 point      cards: 0
  (Blue)  0 points     cards: 0 1

Blue to play.
Round 1
   1. Red plays 1 on a2 for 1 point. Best.
Blue to play.

BRICKS THAT MUST FOLLOW

Each brick is the sum of the two above it, on a clock that runs from 0 to 2,
so 2 + 1 = 0. Take turns to play a card on an undecided brick. You capture it,
and every other brick that can now be worked out, and score their values.
The higher total after two rounds wins.

  a2 1            play your 1 on brick a2
  try a2 1        show what that would capture, and the richest answer
  why a2          explain how a2 was captured, or why it hasn't been
  hint            suggest a move
  review          list the moves, and show better ones
  undo            take back your last move
  undo 3          go back to just before move 3
  change 3 a2 1   make that move 3, and keep the later moves
  board           draw the triangle again
  next            start round 2
  help            show this
  quit            leave

Round 1 of 2 takes 2 cards. Red plays the first, and Blue the last.

   a1    a2
      b1

  [Red]   0 points     cards: 0 2
  (Blue)  0 points     cards: 0 2

Red to play.
Red plays 2 on a1 for 2 points.

  [2]    a2
      b1

  [Red]   2 points     cards: 0
  (Blue)  0 points     cards: 0 2

Blue to play.
Blue plays 0 on b1 for 1 point.
  It forces a2=1

  [2]   (1)
     (0)

  [Red]   2 points     cards: 0
  (Blue)  1 point      cards: 2

Ask why about any brick, or type next for round 2.
Every brick has been captured.
Ask why about any brick, or type next for round 2.
Every brick has been captured.
Ask why about any brick, or type next for round 2.
Every brick has been captured.
Ask why about any brick, or type next for round 2.
Round 2 of 2 takes 2 cards. Blue plays the first, and Red the last.

   a1    a2
      b1

  [Red]   2 points     cards: 0 2
  (Blue)  1 point      cards: 0 2

Blue to play.
Blue plays 2 on a2 for 2 points.

   a1   (2)
      b1

  [Red]   2 points     cards: 0 2
  (Blue)  3 points     cards: 0

Red to play.
Red plays 2 on a1 for 3 points.
  It forces b1=1

  [2]   (2)
     [1]

  [Red]   5 points     cards: 0
  (Blue)  3 points     cards: 0

Red wins the duel, 5 to 3.
Ask why about any brick, or type quit to leave.
Red wins the duel, 5 to 3.
Ask why about any brick, or type quit to leave.
Goodbye.

BRICKS THAT MUST FOLLOW

Each brick is the sum of the two above it, on a clock that runs from 0 to 6,
so 6 + 1 = 0. Take turns to play a card on an undecided brick. You capture it,
and every other brick that can now be worked out, and score their values.
The higher total after two rounds wins.

  a2 1            play your 1 on brick a2
  try a2 1        show what that would capture, and the richest answer
  why a2          explain how a2 was captured, or why it hasn't been
  hint            suggest a move
  review          list the moves, and show better ones
  undo            take back your last move
  undo 3          go back to just before move 3
  change 3 a2 1   make that move 3, and keep the later moves
  board           draw the triangle again
  next            start round 2
  help            show this
  quit            leave

Round 1 of 2 takes 3 cards. Red plays the first, and also the last.

   a1    a2    a3
      b1    b2
         c1

  [Red]   0 points     cards: 0 1 4
  (Blue)  0 points     cards: 0 1 4

Red to play.
You have no 98. Your cards are 0 1 4.
Red to play.
Type a move such as `a1 3`, a question such as `why a1`, or help.
Red to play.
This triangle has no brick a9.
Red to play.
Type a move such as `a1 3`, a question such as `why a1`, or help.
Red to play.
This triangle has no brick d1.
Red to play.
Type a move such as `a1 3`, a question such as `why a1`, or help.
Red to play.
Type a move such as `a1 3`, a question such as `why a1`, or help.
Red to play.
This round isn't over yet.
Red to play.
This round isn't over yet.
Red to play.
Red plays 4 on b1 for 4 points.

   a1    a2    a3
     [4]    b2
         c1

  [Red]   4 points     cards: 0 1
  (Blue)  0 points     cards: 0 1 4

Blue to play.
BRICKS THAT MUST FOLLOW

Each brick is the sum of the two above it, on a clock that runs from 0 to 6,
so 6 + 1 = 0. Take turns to play a card on an undecided brick. You capture it,
and every other brick that can now be worked out, and score their values.
The higher total after two rounds wins.

  a2 1            play your 1 on brick a2
  try a2 1        show what that would capture, and the richest answer
  why a2          explain how a2 was captured, or why it hasn't been
  hint            suggest a move
  review          list the moves, and show better ones
  undo            take back your last move
  undo 3          go back to just before move 3
  change 3 a2 1   make that move 3, and keep the later moves
  board           draw the triangle again
  next            start round 2
  help            show this
  quit            leave
Blue to play.
Goodbye.

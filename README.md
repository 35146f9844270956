# Bricks That Must Follow

This is a number duel for the terminal, for people who enjoy arithmetic. You can play a friend or
the computer, which can explain every capture.

Each brick in an upside-down triangle is the sum of the two above it. The sums wrap around like a
clock with a prime number of hours, so on a 7-hour clock, 6 + 1 = 0. Red and Blue hold the same
number cards, face up, and take turns to play one on an undecided brick. You capture that brick, and
every other that can now be worked out, however far away, and you score their values.

A round ends when every brick is captured. A duel is two rounds with the same cards, and Red opens
the first and Blue the second. The higher total wins, and equal totals are a draw.

## Playing

    stet build
    tmp/main                         # you're Red, against the computer
    tmp/main --blue human            # two people at one keyboard
    tmp/main --red easy --blue hard  # watch the computer play itself

An undecided brick shows its name. Red's bricks are in `[ ]`, and Blue's are in `( )`. Type `a1 4`
to play your 4 on brick a1, and `next` to start round 2. Here is a whole duel against the computer,
in four typed lines. Each `...` stands for output that's left out.

    $ printf 'a1 4\na3 1\nnext\nb2 1\n' | tmp/main --width 3 --seed 1
    ...
       a1    a2    a3
          b1    b2
             c1

      [Red]   0 points     cards: 0 1 4
      (Blue)  0 points     cards: 0 1 4

    Red to play.
    Red plays 4 on a1 for 4 points.
    ...
    Blue plays 1 on a2 for 6 points.
      It forces b1=5
    ...
    Red plays 1 on a3 for 3 points.
      It forces b2=2 c1=0

      [4]   (1)   [1]
         (5)   [2]
            [0]
    ...
    Round 2 of 2 takes 3 cards. Blue plays the first, and also the last.
    ...
    Blue plays 4 on c1 for 4 points.
    ...
    Red plays 1 on b2 for 4 points.
      It forces b1=3
    ...
    Blue plays 1 on a1 for 9 points.
      It forces a2=2 a3=6

      (1)   (2)   (6)
         [3]   [1]
            (4)

      [Red]   11 points    cards: 0 4
      (Blue)  19 points    cards: 0

    Blue wins the duel, 19 to 11.
    Ask why about any brick, or type quit to leave.

| Option | What it sets | Default |
|-|-|-|
| `--width N` | Bricks in the top row, from 2 to 9 | 6 |
| `--hours N` | Hours on the clock, a prime below 100 | 7 |
| `--red WHO`, `--blue WHO` | `human`, or the computer at `easy`, `normal` or `hard`, which look 1, 2 and 4 cards ahead | `human`, `normal` |
| `--seed N` | Repeats a deal, and the computer's choices | random |

The computer answers at once, except at `hard` on the widest triangles, where a move takes a few
seconds.

## Studying a duel

These commands cost you nothing. Moves are numbered from 1, through both rounds.

| Command | What it does |
|-|-|
| `why b2` | Explains how b2 was captured, or why it hasn't been |
| `hint` | Suggests the move that the `normal` level would make |
| `try b2 5` | Shows what the move would capture, and the answer that would score the most at once |
| `review` | Lists the moves, judges the last four of each round, and names each player's costliest |
| `undo` | Takes back the latest move that a person made, and all after it |
| `undo 3` | Does the same for move 3, which has to be a person's |
| `change 3 b2 5` | Makes move 3, which has to be a person's, a 5 on b2, and keeps every later move |
| `board`, `help`, `quit` | Draws the triangle again, lists the commands, or leaves the game |

**`why`** follows single sums for as long as they give anything, and then uses elimination, for the
brick with the shortest formula. It only answers for the current round, so once round 2 has started
it can't explain round 1's bricks, even after a change to them. Here the top corners have captured
the tip:

    $ printf 'a1 1\na4 1\nwhy d1\n' | tmp/main --width 4 --hours 3 --blue human
    ...
      [1]    a2    a3   (1)
          b1    b2    b3
             c1    c2
               (2)
    ...
    d1 had to be 2 once Blue played 1 on a4:
      No single sum gives d1, so count how often each top brick goes into it,
      and into these multiples of played bricks. On the clock, each column adds up:
              a1  a2  a3  a4
          a1   1   .   .   .
        + a4   .   .   .   1
        = d1   1   .   .   1
      d1 = a1 + a4 = 1 + 1 = 2

**`review`** takes a move to be worth its player's lead in that round at the round's end, if both
play perfectly after it. If another move was worth more, it gives the difference and the best move.
Of moves that tie, `review` and `try` name the first brick in reading order, and then the lowest
card. On the widest triangles, a review takes up to about two seconds.

    $ printf 'f1 4\na6 2\nreview\n' | tmp/main --seed 1
    ...
    Round 1
       1. Red plays 4 on f1 for 4 points.
       2. Blue plays 2 on e2 for 4 points.
       3. Red plays 2 on a6 for 2 points. Better by 21 points: d1 1.
       4. Blue plays 4 on a5 for 10 points. Best.
    Red's costliest was move 3.

**`change`** works out the hands, captures and scores afresh, so a brick may change hands. It's
refused if it would leave a later move with a captured brick or a spent card. The computer's random
choices go on from where they were, so it may then break a tie differently than if the new move had
been played at the time. `undo` doesn't reverse a change, so the reply says what does:

    $ printf 'f1 4\na6 2\nchange 1 f1 0\n' | tmp/main --seed 1
    ...
    Move 1 is now 0 on f1.
      To put it back, type `change 1 f1 4`, not `undo`.

## What's proved

The rules, the scores, the computer's moves and the reasoning behind each explanation are proved,
for every width, clock and order of play. The proofs stop short of the words that are read and
printed. They also take a few one-line helpers as definitions, such as whose turn it is and which
bricks are in the triangle, so tests check those. A *completion* is a way to fill in the whole
triangle that satisfies every sum and keeps the cards played so far.

**Captures and scores are right.** A brick is captured exactly when all completions give it the same
value. It's captured once, at that value, on the turn that it became forced, by the player whose
card forced it. The totals start at 0, rise by just what each move captures, and carry into round 2,
and the leader is whoever has more.

**A duel can always be finished.** Any card in hand can be played on any undecided brick, and
there's still a completion. Each round starts empty, with the same width, clock and cards, and
nobody runs out. It's over exactly when every brick is captured, and the triangle then satisfies
every sum. No line but `quit` ends the game. Once the cards are dealt, no line or move makes it
panic, short of running out of memory or stack.

**Nothing happens that you didn't ask for.** A line that's read as a legal move is played. Any other
leaves the duel and the computer's random numbers as they were, unless it's `next` between the
rounds, or an undo or a change that's accepted.

**The computer plays fair.** It moves only for its own side, one card at a time, and only as a
person could. Nobody can type a move for it, and who plays each side never changes. Its search
always ends, and as far ahead as its level looks, no other move is sure of a larger lead in the
round.

**Explanations are true.** Every capture, other than a card's own brick, has a chain of equations
that ends at it. Each follows from the sums, adds up on the clock, and uses only the capturing card,
earlier captures and earlier equations. When `why` says that no single sum gives a brick, that's
true of the bricks known at that point. The two triangles that it shows for an undecided brick are
completions that differ on that brick. Working out its answer always ends.

**Tries and reviews are exact.** The answer that `try` calls richest is legal, and no other scores
more at once. A review judges a move exactly when at most three more can follow it in its round.
Nothing beats a best move, and a better move is legal, is better by just the difference that's
given, and can't be beaten. A player's costliest move is the one with their largest difference, and
the earliest of equals.

**Undo and change keep the record straight.** Every move is recorded, only an undo removes one, and
playing the recorded moves in order is legal and gives just the duel as it stands.

- An undo is accepted exactly when it's for a move that a person has made, and plain `undo` is for
  the latest of those. It puts the duel, the record and the computer's random numbers back to just
  before that move, and it's a person's turn. Changes to earlier moves are kept.
- A change is made exactly when it's for a move that a person has made, and the new move and all the
  later ones are legal. Every other move keeps its player, its card and its brick, and the round,
  the turn and the computer's random numbers stay.
- Changing a move to what it was, or changing it and then straight back, leaves no trace.

## What's only tested

**All that's printed.** A referee who keeps their own score checks the headings, the moves, the
notices of distant captures, `try`, the triangle, the scoreboard and the outcome. The equations,
tables and drawings that `why` prints are read back and checked. Both are done in random play, at
every width and on six clocks from 2 to 97 hours. The words of a review, an undo and a change are
checked in sample duels, and so are the commas in points from 1,000 up.

**What you see after an undo or a change.** Random duels are compared with ones in which the undone
moves were never played, or in which every move was typed again. That covers the reply, which later
move a refusal names, and what `why` and `undo` then print, and also `try` and `review` up to a
width of 4. The command that a change offers puts everything back, and a round whose bricks are
altered is drawn as it now is, unless an undo has discarded it.

**How an explanation is chosen.** It takes its steps in the order given above, has no equation that
it doesn't need, and says so each time that it uses elimination.

**The rest.** Tests also check how commands and options are read, the exit codes, how far each level
looks, the hint's level, and which of tied moves is named. Every prime below 100 is accepted as a
clock, a hand's values are as varied as the clock allows, and games without a seed are dealt
differently. A review of the largest triangle takes under ten seconds, on the slowest of 600 random
duels.

## Finding your way in the code

Start at src/session.stet, which answers each line. The rules are in board.stet, round.stet and
duel.stet, those of undo and change are in revise.stet and history.stet, and the words are in
view.stet and explain.stet. The claims are in the functions and types that they're about, with some
of their terms in src/specs/ and their longer proofs in src/proofs/. [NOTES.md](NOTES.md) has the
rules that must always hold, and the finer ones that this page leaves out.

To check a change, run `stet prove --thorough` and then `stet test --thorough --scripts`.

# Bricks That Must Follow

A number duel for the terminal. Each brick in an upside-down triangle is the sum of the two above
it, on a clock with a prime number of hours. Take turns to play a card on an undecided brick. You
capture it, and every other brick that can now be worked out, however far away, and score their
values. A duel is two rounds, and each player opens one.

## Playing

    stet build
    tmp/main                         # you're Red, against the computer
    tmp/main --blue human            # two people at one keyboard
    tmp/main --red easy --blue hard  # watch the computer play itself

| Option | What it sets | Default |
|-|-|-|
| `--width N` | Bricks in the top row, from 2 to 9 | 6 |
| `--hours N` | Hours on the clock, a prime below 100 | 7 |
| `--red WHO`, `--blue WHO` | `human`, or the computer at `easy`, `normal` or `hard`, which look 1, 2 and 4 cards ahead | `human`, `normal` |
| `--seed N` | Repeats a deal, and the computer's choices | random |

Type `b2 5` to play your 5 on brick b2, and `why b2` to see how it was captured, or why it hasn't
been. There are also `hint`, `board`, `next` (to start round 2), `help` and `quit`.

An undecided brick shows its name. Red's bricks are in `[ ]`, and Blue's in `( )`. Here the top
corners have captured the tip:

    $ printf 'a1 1\na4 1\nwhy d1\n' | tmp/main --width 4 --hours 3 --blue human
    ...
      [1]    a2    a3   (1)
          b1    b2    b3
             c1    c2
               (2)
    ...
    d1 had to be 2 once Blue played 1 on a4:
      No single sum gives d1, so count how often each top brick goes into it,
      and into these multiples of played bricks. On the clock, each column adds up:
              a1  a2  a3  a4
          a1   1   .   .   .
        + a4   .   .   .   1
        = d1   1   .   .   1
      d1 = a1 + a4 = 1 + 1 = 2

The computer answers at once, except at `hard` on the widest triangles, where a move takes a few
seconds.

## Studying a duel

These are free. Moves are numbered from 1, through both rounds.

| Command | What it does |
|-|-|
| `try b2 5` | Shows what the move would capture, and the answer that would score the most at once |
| `review` | Lists the moves, judges the last four of each round, and names each player's costliest |
| `undo` | Takes back the latest move that a person made, and all after it |
| `undo 3` | Does the same for move 3, which has to be a person's |
| `change 3 b2 5` | Makes move 3, which has to be a person's, a 5 on b2, and keeps every later move |

A move is worth its player's lead at the end of the round, if both play perfectly after it:

    $ printf 'f1 4\na6 2\nreview\n' | tmp/main --seed 1
    ...
    Round 1
       1. Red plays 4 on f1 for 4 points.
       2. Blue plays 2 on e2 for 4 points.
       3. Red plays 2 on a6 for 2 points. Better by 21 points: d1 1.
       4. Blue plays 4 on a5 for 10 points. Best.
    Red's costliest was move 3.

On the widest triangles, a review takes up to about two seconds.

After a change, hands, captures and scores are worked out afresh, so a brick may change hands. A
change is refused if it would leave a later move with a captured brick or a spent card:

    $ printf 'a1 4\na2 1\nchange 1 a2 4\n' | tmp/main --width 3 --blue human --seed 1
    ...
    That would make move 2 illegal: a2 would already be captured.

`undo` doesn't reverse a change, so a change tells you what to type to put the move back:

    $ printf 'f1 4\na6 2\nchange 1 f1 0\n' | tmp/main --seed 1
    ...
    Move 1 is now 0 on f1.
      To put it back, type `change 1 f1 4`, not `undo`.

If you change a move of round 1 once round 2 has started, both rounds are drawn. But `why` only
answers for the current round, so it can't then explain round 1's bricks.

## What's proved

These hold for every width, clock and order of play. A *completion* is a way to fill in the whole
triangle that satisfies every sum and keeps the cards played so far.

**The rules** (src/board.stet and src/round.stet)

- A brick is captured exactly when all completions of the triangle give it the same value, and it's
  captured at that value.
- Any card in hand can be played on any undecided brick, and the triangle can still be finished.
  Any other move is refused, and leaves the round as it was.
- Each brick is captured once, on the very turn that it became forced, by the player whose card
  forced it, and no later card takes it away. A player's score for the round is the sum of the
  bricks that they captured.
- A round starts empty, with the width and the clock that it's given. It's over as soon as every
  brick is captured, and no sooner. The triangle then satisfies every sum.

**The duel** (src/duel.stet, src/session.stet and src/computer.stet)

- Red opens round 1 and Blue round 2, with the same width, clock and cards. Nobody runs out of cards.
- The totals start at 0 and carry into round 2. A move adds just what it captured to the mover's
  total, and the leader is whoever has more.
- A line that's read as a legal move is played. Any other line leaves the duel as it was, unless
  it's `next` between the rounds, or an undo or a change that's accepted.
- The computer breaks ties with random numbers. An undo winds them back, and no other line touches
  them, not even `hint`, `try`, `review` or `change`. So after a change, it may break a tie
  differently than if the new move had been played at the time.
- No line ends the game, unless it's read as `quit`.
- The computer moves only for its own side, one card at a time, and only as a person could. Nobody
  can type a move for it, and who plays each side never changes.
- Its search always ends, and its move is the best at its level when it's chosen: as far ahead as
  that level looks, no other move is sure of a larger lead in the round.
- Once the cards are dealt, no line and no move makes the game panic. That leaves out running out
  of memory or stack.

**Studying** (src/study.stet, src/history.stet, src/computer.stet and src/session.stet)

- Every move is recorded, and only an undo removes one. Whatever has been changed or taken back,
  each recorded move is legal, and playing them in order gives just the duel as it stands.
- An undo is accepted exactly when it's for a recorded move that a person made, and plain `undo` is
  for the latest of those. It puts the duel and the record back to just before that move, and it's
  a person's turn. Any changes to earlier moves are kept.
- A change is made exactly when it's for a recorded move that a person made, and the new move and
  all the later ones are legal. Every other move keeps its player, its card and its brick, and the
  round and the turn stay.
- A refused change alters nothing, and nor does changing a move to what it was.
- Changing a move and then changing it straight back leaves everything as it was, even the
  computer's random numbers. That a change offers the right command for this is only tested.
- Each recorded move is judged exactly when at most three more can follow it in its round. Nothing
  beats a move that's judged best. A better move is legal, is better by just the difference that's
  given, and can't be beaten itself.
- A player's costliest move is the one of theirs with the largest such difference, and the earliest
  of equals.
- The answer that `try` calls richest is legal, and no other answer scores more at once.

**The explanations** (src/reasons.stet and src/explain.stet)

- Every capture, other than a card's own brick, has a chain of equations that ends at it.
- Each equation follows from the sums, and its values add up on the clock. It uses only the card
  that made the capture, bricks that were captured before that card, and earlier equations.
- When `why` says "No single sum gives d1", that's true of the bricks known at that point. It's only
  tested that it says so every time it uses elimination.
- The two triangles that `why` shows for an undecided brick are both completions, and differ on that
  brick.
- Working out the answer to `why` always ends, and never panics.

The proofs stop short of the words that are read and printed. They also take a few one-line helpers
as definitions, such as whose turn it is and which bricks are in the triangle, so tests check those.

## What's only tested

- All that's printed. A referee who keeps their own score checks the headings, the announced points,
  the notices of distant captures, the triangle, the scoreboard and the outcome, in random duels of
  every width, with a person or the computer in each seat. The equations, elimination tables and
  drawings that `why` prints are read back and checked, in random rounds of every width. Both use
  six clocks, from 2 to 97 hours.
- The referee also checks all that `try` prints against playing the move and every answer. A
  review's and an undo's words are checked in sample duels, and random duels with undos are compared
  with ones in which those moves were never played.
- A change's words are checked in sample duels. Random duels with changes are compared with ones in
  which every move was typed again: the reply, which later move a refusal names, and what `why` and
  `undo` then print, and `try` and `review` up to width 4.
- A change offers the right command to put it back. In random duels, that command is typed, and all
  that follows is compared with a duel in which the change was never made.
- When a move, an undo or a change alters a brick's value or owner, that brick's round is drawn as
  it now is, unless an undo has discarded it. That's checked in random duels of every width.
- From 1,000 up, points have a comma, in a move's report, `try`, `review`, the scoreboard and the
  outcome.
- Of moves that tie, `try` and `review` name the first brick, and then the lowest card.
- A review of the largest triangle takes under ten seconds, on the slowest of 600 random duels.
- Elimination waits until single sums give no brick at all, and then takes the shortest formula. An
  explanation has no equation that it doesn't need.
- Each level looks as far ahead as the table above says, and a hint is the `normal` level's move.
- Every prime is accepted as a clock, and a hand's values are as varied as the clock allows. Games
  without a seed are dealt differently.
- Reading commands and options, and exit codes.

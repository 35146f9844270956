# Bricks That Must Follow

A number duel for the terminal. Each brick in an upside-down triangle is the sum of the two above
it, on a clock with a prime number of hours. Take turns to play a card on an undecided brick. You
capture it, and every other brick that can now be worked out, however far away, and score their
values. A duel is two rounds, and each player opens one.

## Playing

    stet build
    tmp/main                         # you're Red, against the computer
    tmp/main --blue human            # two people at one keyboard
    tmp/main --red easy --blue hard  # watch the computer play itself

| Option | What it sets | Default |
|-|-|-|
| `--width N` | Bricks in the top row, from 2 to 9 | 6 |
| `--hours N` | Hours on the clock, a prime below 100 | 7 |
| `--red WHO`, `--blue WHO` | `human`, or the computer at `easy`, `normal` or `hard`, which look 1, 2 and 4 cards ahead | `human`, `normal` |
| `--seed N` | Repeats a deal, and the computer's choices | random |

Type `b2 5` to play your 5 on brick b2, and `why b2` to see how it was captured, or why it hasn't
been. There are also `hint`, `board`, `next` (to start round 2), `help` and `quit`.

An undecided brick shows its name. Red's bricks are in `[ ]`, and Blue's in `( )`. Here the top
corners have captured the tip:

    $ printf 'a1 1\na4 1\nwhy d1\n' | tmp/main --width 4 --hours 3 --blue human
    ...
      [1]    a2    a3   (1)
          b1    b2    b3
             c1    c2
               (2)
    ...
    d1 had to be 2 once Blue played 1 on a4:
      No single sum gives d1, so count how often each top brick goes into it,
      and into these multiples of played bricks. On the clock, each column adds up:
              a1  a2  a3  a4
          a1   1   .   .   .
        + a4   .   .   .   1
        = d1   1   .   .   1
      d1 = a1 + a4 = 1 + 1 = 2

The computer answers at once, except at `hard` on the widest triangles, where a move takes a few
seconds.

## What's proved

These hold for every width, clock and order of play. The claims are in src/board.stet and
src/round.stet.

- A brick is captured exactly when all completions of the triangle give it the same value, and it's
  captured at that value.
- Any card in hand can be played on any undecided brick, and the triangle can still be finished.
  Any other move is refused, and leaves the round as it was.
- Each brick is captured once, by the player whose card forced it, and never changes hands. A
  player's score for the round is the sum of the bricks that they captured.
- When a round is over, every brick is captured, and the triangle satisfies every sum.
- The formula that elimination gives for a captured brick follows from the sums. The two triangles
  that it gives for an undecided brick are both completions, and differ on that brick.

## What's only tested

- The chain of equations in an explanation is true, and uses only what was known at the time. This
  is compared with a list of all the completions of small triangles.
- The computer's move is the best at its level, compared with a full search. It goes through the
  same rules as yours, so its legality is checked on every move.
- Every prime is accepted as a clock, and nobody runs out of cards.
- Adding up the two rounds, reading commands, and all that's printed, including the points that are
  announced for each move.

# Reviews

## 2027-01-09, after `change` was added

No bug found.

### What was tried
- 155 random duels, of about 11,000 lines in all, against a separate model of the rules. They had
  every width, nine clocks from 2 to 97 hours, and two people or a person against `easy` or `normal`.
  They mixed moves, `try`, `why`, `undo`, `review` (up to width 4) and 3,400 changes, of which 879
  were made, some in round 2 and after the duel. The replies matched word for word, apart from the
  notices of distant captures, which weren't compared, and `why`, whose equations were worked through.
- The ticket's seven cases and the seven older ones, with the new help, match word for word.
- Odd lines: tabs, CRLF, capitals, a stray `=`, missing and extra words, signs, huge numbers, NUL, and
  the program's own output piped back in. Options at and past their limits.
- 646 reviews of a finished duel at width 9, most with many bricks left open. The slowest took 2.7 s.
  At `hard`, the slowest move in two duels at width 9 took 7 s.

### For the owner to decide
Both are deliberate, and are in NOTES.md.

1. **A change is refused if a later move would become illegal**, though the ticket says that every
   later move stays. That stopped 502 of the 1,381 random changes that were legal at the time. With
   `--seed 1`, after `f1 4` and `a6 2`:
   - `change 1 e2 4` gives `That would make move 2 illegal: e2 would already be captured.` Move 2 is
     the computer's and can't be changed, so the only way on is `undo 1`, which drops every later move.
   - `change 1 f1 2` gives `That would make move 3 illegal: Red would have no 2 left.` Swapping two
     cards takes three changes, by way of a spare card, and nothing tells the player so.
2. **After a change, the computer may break a tie differently than if the new move had been played at
   the time**, even after an undo. With `--seed 1`, `a1 0`, `b1 2`, `a4 4` is answered by 0 on b4.
   But `a1 0`, `b2 1`, `a4 4`, `change 3 b1 2`, `undo 5`, `a4 4` has the same five moves, and is
   answered by 0 on e2. The two replies are equally good. It matters only if the ticket's rule that
   `undo` treats the new move "as if it had been played at the time" covers the computer's ties.

## 2027-01-09, a second review, of what the first left out

No bug found.

### What was tried
- Distant captures and hints, against a separate model, in 4,324 random duels of every width and
  clock: which moves get a notice (7,130 of 47,740), which of 130,178 answers to `why` use
  elimination, whether its tables add up, and whether each of 28,438 hints is best two cards ahead.
- `review` at widths 5 to 9, word for word against a separate search, ties included, in 426 duels
  without a seed and after 677 changes. In those duels, each of the computer's 3,013 moves was best
  at its level, about half of them at `hard`. 921 times, `hint`, `review`, `why`, `undo` and the same
  card again got the same reply.
- A search for slow reviews at width 9, through 4,051 positions. The slowest round took 0.9 s. At
  `hard`, the slowest move in 36 rounds against itself, and after each of the 45 opening bricks, took
  4.1 s.
- The levels against each other, 60 duels a pair at each width from 2 to 7. The higher level never
  lost more duels than it won.
- A real terminal: Ctrl-D on an empty line and on half a line, Ctrl-C while the computer thinks, a
  stop and resume, a hangup, typing ahead, and input that doesn't block. Closed input and output, a
  line of 300 MB, and a session of 400,000 moves, undos and changes, which stayed within 14 MB.

### For the owner to decide
The two points above are still open. The first two here follow from rules in NOTES.md.

1. **A change to round 1, made in round 2, can't be looked at.** With `--width 3 --blue human --seed 1`,
   after `a1 4`, `a2 1`, `a3 1` and `next`, `change 2 a2 0` takes the score from 7 and 6 to 11 and 4.
   It draws round 2's empty triangle, as the ticket asks, and `why b1` says that b1 is undecided.
   `review` gives each move's new points, but the only way to see round 1's new triangle, or to ask
   why about it, is to undo into round 1, which throws round 2 away.
2. **`undo` after a mistyped change takes back a move, and keeps the change.** With `--seed 1`, after
   `f1 4`, `a6 2` and `change 1 f1 0`, `undo` drops moves 3 and 4, and move 1 is still a 0. A second
   `change` would have put it right, but nothing says so, and there's no way to reverse the undo.
3. **The outcome writes large totals without the comma that the scoreboard has.** With
   `--width 9 --hours 97 --red easy --blue easy --seed 1` and `next`, the scoreboard says
   `2,995 points`, and then comes `Blue wins the duel, 2995 to 2855.` The numbers are right.

## 2027-01-09, the owner's answers

None of the five points above is still open. The first review's two are right as they are, and the
second review's three have been fixed. `why` still answers only for the current round.

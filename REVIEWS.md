# Reviews

## 2027-01-09, after `change` was added

No bug found.

### What was tried
- 155 random duels, of about 11,000 lines in all, against a separate model of the rules. They had
  every width, nine clocks from 2 to 97 hours, and two people or a person against `easy` or `normal`.
  They mixed moves, `try`, `why`, `undo`, `review` (up to width 4) and 3,400 changes, of which 879
  were made, some in round 2 and after the duel. The replies matched word for word, apart from the
  notices of distant captures, which weren't compared, and `why`, whose equations were worked through.
- The ticket's seven cases and the seven older ones, with the new help, match word for word.
- Odd lines: tabs, CRLF, capitals, a stray `=`, missing and extra words, signs, huge numbers, NUL, and
  the program's own output piped back in. Options at and past their limits.
- 646 reviews of a finished duel at width 9, most with many bricks left open. The slowest took 2.7 s.
  At `hard`, the slowest move in two duels at width 9 took 7 s.

### For the owner to decide
Both are deliberate, and are in NOTES.md.

1. **A change is refused if a later move would become illegal**, though the ticket says that every
   later move stays. That stopped 502 of the 1,381 random changes that were legal at the time. With
   `--seed 1`, after `f1 4` and `a6 2`:
   - `change 1 e2 4` gives `That would make move 2 illegal: e2 would already be captured.` Move 2 is
     the computer's and can't be changed, so the only way on is `undo 1`, which drops every later move.
   - `change 1 f1 2` gives `That would make move 3 illegal: Red would have no 2 left.` Swapping two
     cards takes three changes, by way of a spare card, and nothing tells the player so.
2. **After a change, the computer may break a tie differently than if the new move had been played at
   the time**, even after an undo. With `--seed 1`, `a1 0`, `b1 2`, `a4 4` is answered by 0 on b4.
   But `a1 0`, `b2 1`, `a4 4`, `change 3 b1 2`, `undo 5`, `a4 4` has the same five moves, and is
   answered by 0 on e2. The two replies are equally good. It matters only if the ticket's rule that
   `undo` treats the new move "as if it had been played at the time" covers the computer's ties.

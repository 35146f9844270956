# Notes

## Open questions about the spec
None.

## Rules that must always hold
1. A brick is captured exactly when all completions of the triangle give it the same value.
2. I can play any card that I hold on any undecided brick, and the triangle can still be finished.
3. Each brick scores once, at its value, for the player whose card forced it.
4. The finished triangle satisfies every sum.
5. The computer plays by the same rules as I do.
6. What the computer says to explain a capture is true, and uses only what was known at the time.
7. These alter nothing, not even the computer's later choices: `hint`, `try` and `review`; a move,
   an undo or a change that's refused; and changing a move to what it already was.
8. A tried move captures just what playing it would.
9. A review's verdicts are exact: nothing beats a `Best.`, and a better move is legal and better by
   just that much.
10. After an undo, everything goes on exactly as if those moves had never been played: hands,
    captures, scores, explanations, hints, the review, and the computer's replies to the same cards,
    with or without a seed.
11. After a change, `why`, `review`, `try` and `undo` treat the new move as if it had been played at
    the time.
12. After an accepted change, every brick whose value or owner it altered is drawn, with its new
    value and owner.
13. If I type the `change` that a change offers, as my next line, it's accepted, and everything is
    as it was before my mistake, including the computer's later choices.
14. From 1,000 up, a number of points has its comma wherever it's printed. The numbers in an
    equation aren't points.

## Other rules
- A hand has one card more than the opener needs, and there's no drawing. 0 is a card like any
  other.
- A move that needs elimination is pointed out when it's played, but not when it's tried.
- An equation isn't broken to fit the terminal, even if it takes over 100 columns.
- The game waits after each round, so that `why` can still be asked.
- A tried move that would end the round has no richest answer. An illegal try gets the refusal that
  the move would.
- A review lists a round only if it has a move. It names a costliest move only for a player who has
  one that wasn't best, and Red's comes first.
- `undo` and `change` work between the rounds and after the duel.
- Going back into round 1 discards round 2, and `next` is needed again. Going back to round 2's
  first move stays in round 2.
- A change is refused first for its number, as an undo is. Next, a new move that wasn't legal at the
  time gets the refusal that it would have got then, with the cards held then. Last, the refusal
  names the first later move that would be illegal, even if its brick would already have its card's
  value.
- A change offers the `change` that puts the move back as it was just before, in lower case, with
  single spaces and no leading zero. It offers none if the brick and the card are both the same.
- A change draws the position as `board` does, and then gives the outcome if the duel is over. Once
  round 2 has started, a change to round 1 first draws how that round now ends, even after the duel,
  and even if the move is the same as before.
- Commands ignore case and extra spaces, and a line may be of any length. `b2=5` is a move too, even
  after `try` or `change 2`. An empty line is `next`, `?` is `help`, and `q` and `exit` are `quit`.
- A line isn't a command if it has an `=` anywhere else, if a move's number has more than two
  digits, or if a change lacks its number, its brick or its card.
- Quitting, or the end of the input, exits with 0. A bad option exits with 2, a closed output pipe
  with 141, and any other failure to read or write with 1.

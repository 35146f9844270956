# Notes

## Open questions about the spec
None.

## Rules that must always hold
1. A brick is captured exactly when all completions of the triangle give it the same value.
2. I can play any card that I hold on any undecided brick, and the triangle can still be finished.
3. Each brick scores once, at its value, for the player whose card forced it.
4. The finished triangle satisfies every sum.
5. A move that's refused costs me nothing: no card, no points and not my turn.
6. What the computer says to explain a capture is true, and uses only what was known at the time.
7. The computer plays by the same rules as I do.
8. After an undo, everything goes on exactly as if those moves had never been played: hands,
   captures, scores, explanations, hints, the review, and the computer's replies to the same cards,
   with or without a seed.
9. `try` and `review` change nothing, not even the computer's choices, and a tried move captures
   just what playing it would.
10. A review's verdicts are exact: nothing beats a `Best.`, and a better move is legal and better by
    just that much.
11. After a change, `why`, `review`, `try` and `undo` treat the new move as if it had been played at
    the time.
12. Changing a move to what it already was alters nothing, not even the computer's later choices.
    Nor does a change that's refused.
13. After an accepted change, every brick whose value or owner it altered is drawn, with its new
    value and owner.
14. If I type the `change` that a change offers, as my next line, it's accepted, and everything is as
    it was before my mistake, including the computer's later choices.
15. From 1,000 up, a number of points has its comma wherever it's printed.

## Other rules
- A duel is two rounds with the same cards. Red opens round 1, and Blue round 2. The higher total
  wins, and equal totals are a draw.
- Both players get the same cards, face up.
- The brick that a card is played on scores, like any other that the card forces.
- The width is at most 9 and the clock at most 97 hours, so that a brick's name and its value each
  take two characters.
- A hand has one card more than the opener needs, and there's no drawing. Its values are all
  different, unless the clock has too few. 0 is a card like any other.
- An explanation uses single sums for as long as they give anything, and then elimination, for the
  brick with the shortest formula. A move that needs elimination is pointed out when it's played.
- A long equation isn't broken to fit the terminal, even if it takes over 100 columns. Its numbers
  aren't points, and have no commas.
- `why` is about the current round, so the game waits after each round. An empty line counts as
  `next`.
- A hint is the move that the `normal` level would make. It's free, and doesn't change how the
  computer plays.
- Moves are numbered from 1, through both rounds. Where moves tie, `try` and `review` name the first
  brick in reading order, and then the lowest card.
- `try` lists the forced bricks as a move's report does, with no notice of distant captures. The
  richest answer is the reply that scores the most at once, and a move that would end the round has
  none. An illegal try gets the refusal that the move would.
- `review` judges a move only if at most three more can follow it in its round, played or not. Its
  worth is its player's lead in that round at the round's end, if both play perfectly after it. It's
  `Best.` if no legal move was worth more. Otherwise the review gives the difference, and the move
  worth the most.
- A review lists a round only if it has a move. It ends with the costliest move of each player who
  has one that wasn't best, Red first: their largest difference, and the earliest of equals.
- A review takes under ten seconds on the largest triangle.
- `undo 3` takes back move 3 and all after it, and plain `undo` does so for the latest move that a
  person made. It's then that person's turn. It works between the rounds and after the duel.
- Going back into round 1 discards round 2, and `next` is needed again. Going back to round 2's
  first move stays in round 2.
- An undo is refused, and changes nothing, if the move hasn't been played or was the computer's, or
  for plain `undo`, if no person's move stands. Its number has one or two digits, or the line isn't
  a command.
- `change 2 b1 4` makes move 2 a 4 on b1, by the same player. Every later move keeps its player, its
  card and its brick, including the computer's and those of round 2. Hands, captures and scores are
  worked out afresh, and the round and the turn stay. It's free, and works between the rounds and
  after the duel.
- An accepted change offers the `change` that puts the move back as it was just before, in lower
  case, with single spaces and no leading zero. It offers none if the brick and the card are both
  the same as before.
- A change draws the current position as `board` does, and then gives the outcome if the duel is
  over. Once round 2 has started, a change to a move of round 1 first draws how that round now ends,
  even after the duel, and even if the move is the same as before.
- A change's number is read and refused as an undo's is. Next, a new move that wasn't legal at the
  time gets the refusal that it would have got then, with the cards held then. Without its number,
  its brick or its card, the line isn't a command.
- A change that would make a later move illegal is refused, and names the first such move: `That
  would make move 3 illegal: b1 would already be captured.` or `That would make move 3 illegal: Red
  would have no 4 left.` That goes even for a brick that would already have the card's value.
- A change isn't a move, so `undo` doesn't reverse it. It doesn't touch the computer's random
  choices either: they go on from where they were, and aren't drawn again for the moves that stay.
  So it may break a tie differently than if the new move had been played at the time.
- Commands ignore case and extra spaces. `b2=5` is a move too, even after `try` or `change 2`, `?`
  is `help`, and `q` and `exit` are `quit`. A line with an `=` anywhere else isn't a command.
- A typed line may be of any length.
- Quitting, or the end of the input, exits with 0. A bad option exits with 2, a closed output pipe
  with 141, and any other failure to read or write with 1.

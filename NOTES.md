# Notes

## Open questions about the spec
- It doesn't say how cards are dealt. Both players get the same cards, face up, so a deal favors
  neither.
- It doesn't say whether the brick that a card is played on scores. Its value becomes forced, so it
  does.
- A triangle that's N bricks wide always takes N cards, so the opener is told in advance who plays the
  last card, which captures the most. A duel is therefore two rounds, and each player opens one.

## Rules that must always hold
1. A brick is captured exactly when all completions of the triangle give it the same value.
2. I can play any card that I hold on any undecided brick, and the triangle can still be finished.
3. Each brick scores once, at its value, for the player whose card forced it.
4. The finished triangle satisfies every sum.
5. A move that's refused costs me nothing: no card, no points and not my turn.
6. What the computer says to explain a capture is true, and uses only what was known at the time.
7. The computer plays by the same rules as I do.

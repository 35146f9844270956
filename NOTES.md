# Notes

## Open questions about the spec
- It doesn't say how cards are dealt. Both players get the same cards, face up, so a deal favors
  neither.
- It doesn't say whether the brick that a card is played on scores. Its value becomes forced, so it
  does.
- It doesn't say how long a duel is. A triangle that's N bricks wide always takes N cards, and whoever
  plays the last one nearly always wins the round, except at width 2, where the opener can force a
  tie. So a duel is two rounds with the same cards, each player opens one, and the higher total
  wins.
- It gives no sizes. The width is at most 9 and the clock at most 97 hours, so that a brick's name and
  its value each take two characters.
- It doesn't say how wide the terminal is. On wide triangles with large clocks, an equation from
  `why` can take over 100 columns, and the terminal has to wrap it. It could be broken at 80.
- It doesn't say how long a typed line may be. Any length is read, in up to about ten times its size
  of memory, so endless input with no newline uses it all. Long lines could be refused.

## Rules that must always hold
1. A brick is captured exactly when all completions of the triangle give it the same value.
2. I can play any card that I hold on any undecided brick, and the triangle can still be finished.
3. Each brick scores once, at its value, for the player whose card forced it.
4. The finished triangle satisfies every sum.
5. A move that's refused costs me nothing: no card, no points and not my turn.
6. What the computer says to explain a capture is true, and uses only what was known at the time.
7. The computer plays by the same rules as I do.

## Other rules
- Red opens round 1, and Blue round 2. Equal totals are a draw.
- A hand has one card more than the opener needs, and there's no drawing. Its values are all
  different, unless the clock has too few. 0 is a card like any other.
- An explanation uses single sums for as long as they give anything, and then elimination, for the
  brick with the shortest formula. A move that needs elimination is pointed out when it's played.
- `why` is about the round on the screen, so the game waits after each round. An empty line counts as
  `next`.
- A hint is the move that the `normal` level would make. It's free, and doesn't change how the
  computer plays.
- Commands ignore case and extra spaces. `b2=5` is a move too, `?` is `help`, and `q` and `exit` are
  `quit`. A line with an `=` anywhere else isn't a command.
- Quitting, or the end of the input, exits with 0. A bad option exits with 2, a closed output pipe
  with 141, and any other failure to read or write with 1.

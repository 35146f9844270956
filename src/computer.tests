import ./dial { Value }
import ./helpers { dial_of, fact }

// Tries every card on every brick, and lets the rules say which are allowed.
fn allowed_moves(round: Round) -> List<Fact> {
  bricks(round.board.width)
    .flat_map(brick => List.filled_by(round.board.dial.hours, value => Fact { brick, value }))
    .filter(card => round.refusal(card) is none)
}

// The mover's lead after this card and the best replies, with nothing skipped.
fn plain_lead(round: Round, card: Fact, depth: Int) -> Int {
  next = after(round, card)
  if depth == 1 or next.is_over() { return next.score(round.mover()) - next.score(next.mover()) }
  -(allowed_moves(next).map(reply => plain_lead(next, reply, depth - 1)).max()
    else panic("no move"))
}

test "each level's move is legal, and as good as a full search finds" {
  level = each(Level.all)
  var rng = random.new(each(0..3))
  cards = rng.sample([Value(0), 1, 2, 3, 4], 2)
  var round = Round(4, dial_of(5), cards, :red)
  while not round.is_over() {
    card = choose(round, level, edit rng)
    best = allowed_moves(round).map(other => plain_lead(round, other, level.depth)).max()
    expect plain_lead(round, card, level.depth) == best
    round.play(card)
  }
}

test "it spots a capture that no single sum gives" {
  // On a 3-hour clock, d1 = a1 + a4. So a4 scores 1 + 2 with d1, just as a2 does with b1.
  var round = Round(4, dial_of(3), [1, 1], :red)
  round.play(fact("a1", 1))
  choices = List.filled_by(20, seed => {
    var rng = random.new(seed)
    choose(round, :easy, edit rng)
  })

  expect Set.of(choices) == Set.of([fact("a2", 1), fact("a4", 1)])
}

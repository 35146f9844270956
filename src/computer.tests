import ./dial { Value }
import ./helpers { allowed_moves, dial_of, move_of, random_move }

// The mover's lead after this move and the best replies, with nothing skipped.
fn plain_lead(round: Round, move: Move, depth: Int) -> Int {
  var next = copy round
  next.play(move)
  if depth == 1 or next.is_over() { return next.score(round.mover()) - next.score(next.mover()) }
  -(allowed_moves(next).map(reply => plain_lead(next, reply, depth - 1)).max()
    else panic("no move"))
}

fn expect_best(round: Round, move: Move, depth: Int) {
  best = allowed_moves(round).map(other => plain_lead(round, other, depth)).max()
  expect plain_lead(round, move, depth) == best
}

// The depths are README.md's, and are written again here so that a slip in Level shows.
const depths = [(Level.easy, 1), (Level.normal, 2), (Level.hard, 4)]

test "each level's move is legal, and as good as a full search finds" {
  (level, depth) = each(depths)
  var rng = random.new(each(0..3))
  cards = rng.sample([Value(0), 1, 2, 3, 4], 2)
  var round = Round(4, dial_of(5), cards, :red)
  while not round.is_over() {
    move = choose(round, level, edit rng)
    expect_best(round, move, depth)
    round.play(move)
  }
}

test "it also finds the best move partway through a wide triangle, with unequal hands" {
  // The full search at depth 4 is only affordable near the end of a round.
  (level, depth, played) = each((Level.easy, 1, 4), (Level.normal, 2, 4), (Level.hard, 4, 6))
  var rng = random.new(each(0..4))
  dial = dial_of(each(3, 7))
  cards = List.filled_by(5, _ => Value(rng.below(dial.hours)))
  var round = Round(9, dial, cards, :blue)
  for _ in 0..played { round.play(random_move(round, edit rng)) }
  expect_best(round, choose(round, level, edit rng), depth)
}

test "it spots a capture that no single sum gives" {
  // On a 3-hour clock, d1 = a1 + a4. So a4 scores 1 + 2 with d1, just as a2 does with b1.
  var round = Round(4, dial_of(3), [1, 1], :red)
  round.play(move_of("a1", 1))
  choices = List.filled_by(20, seed => {
    var rng = random.new(seed)
    choose(round, :easy, edit rng)
  })

  expect Set.of(choices) == Set.of([move_of("a2", 1), move_of("a4", 1)])
}

import ./helpers { dial_of }
import ./wall { bricks }

// Plays the mover's lowest card on the first undecided brick, until the round is over.
fn Duel.finish_round(edit self) {
  while bricks(@round.board.width).first_where(brick => @round.capture_of(brick) is none)
      is some(brick) {
    hand = copy @round.hand(@round.mover())
    expect hand.size >= 2
    @play(Move { brick, card: hand[0] })
  }
}

test "nobody runs out of cards, and two players who play alike draw" (seed: u64) {
  var rng = random.new(seed)
  var duel = Duel(each(2..=9), dial_of(each(2, 7, 97)), edit rng)
  duel.finish_round()
  expect duel.is_between_rounds() and not duel.is_over()

  first_points = duel.total(:red) + duel.total(:blue)
  duel.start_second_round()
  expect not duel.is_between_rounds() and not duel.is_over()

  duel.finish_round()
  expect duel.is_over() and not duel.is_between_rounds()
  expect duel.total(:red) == first_points and duel.leader() is none
}

test "a hand repeats a value only if the clock has too few" (seed: u64) {
  var rng = random.new(seed)
  expect Set.of(deal(6, 7, edit rng)).size == 4
  expect deal(9, 2, edit rng) == [0, 0, 0, 1, 1, 1]
}

test "a hand has one card more than the opener needs, as varied as the clock allows" (seed: u64) {
  var rng = random.new(seed)
  for (width, size) in [(2, 2), (3, 3), (4, 3), (5, 4), (6, 4), (7, 5), (8, 5), (9, 6)] {
    for hours in [2, 3, 5, 97] {
      cards = deal(width, hours, edit rng)
      expect cards.size == size and Set.of(cards).size == min(size, hours)
    }
  }
}

test "any value on the clock can be dealt" {
  var rng = random.new(0), seen = Set<Value>()
  for _ in 0..50 { seen.extend(deal(2, 7, edit rng)) }
  expect seen.keys().sorted() == [0, 1, 2, 3, 4, 5, 6]
}

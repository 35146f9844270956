import ./helpers { Small, all_triangles, common_value, dial_of, move_of, named }

// Red has played a1 = 5, and Blue is to move.
fn opened() -> Round {
  var round = Round(3, dial_of(7), [2, 4, 5, 5], :red)
  round.play(move_of("a1", 5))
  round
}

test "a card scores its own brick, and only one copy of it leaves the hand" {
  round = opened()
  expect round.score(:red) == 5 and round.score(:blue) == 0 and round.mover() == :blue
  expect round.hand(:red) == [2, 4, 5] and round.hand(:blue) == [2, 4, 5, 5]
}

test "a player scores every brick that their card forces" {
  var round = opened()
  round.play(move_of("a2", 4))
  expect round.capture_of(named("b1"))
    == Capture { brick: named("b1"), value: 2, player: :blue, turn: 1 }
  expect round.score(:blue) == 4 + 2 and not round.is_over()

  round.play(move_of("c1", 5))
  expect round.score(:red) == 5 + (6 + 3 + 5) and round.score(:blue) == 6 and round.is_over()
}

test "a refused move changes nothing" {
  var round = opened()
  expect round.play(move_of("b3", 2)) fails :no_such_brick
  expect round.play(move_of("a1", 5)) fails :already_captured
  expect round.play(move_of("a2", 3)) fails :card_not_held
  expect round.play(move_of("a2", 9)) fails :card_not_held
  expect round == opened()
}

test "scores match a count over all completions" (
  small: Small,
  opener: Player,
  picks: [(u8, u8); 8],
) {
  cards = List.filled_by(5, at => Value(at % small.hours))
  var round = Round(small.width, dial_of(small.hours), cards, opener)
  var completions = all_triangles(small.width, small.hours)
  var open = bricks(small.width), scores = [0, 0]
  for turn, (place, choice) in picks[..small.width] {
    hand = copy round.hand(round.mover())
    move = Move { brick: open[Int(place) % open.size], card: hand[Int(choice) % hand.size] }
    round.play(move)

    completions.retain(rows => rows[move.brick.row][move.brick.column] == move.card)
    scores[turn % 2] += open.filter_map(brick => common_value(completions, brick)).sum()
    open.retain(brick => common_value(completions, brick) is none)
    expect [round.score(opener), round.score(opener.other())] == scores
    expect round.is_over() == open.is_empty()
  }
}

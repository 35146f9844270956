import ./helpers { Small, all_triangles, board_with, common_value, move_of, named }
import ./wall { bricks }

fn Board.decided_count(self) -> Int { bricks(@width).count(brick => @value(brick) is not none) }

test "nothing is decided on an empty board" {
  expect board_with(each(2..=9), each(2, 3, 97), []).decided_count() == 0
}

test "two bricks of a sum force the third, and the sum wraps around" {
  expect board_with(3, 7, [move_of("a1", 5), move_of("a2", 4)]).value(named("b1")) == 2
  expect board_with(3, 7, [move_of("a1", 5), move_of("b1", 2)]).value(named("a2")) == 4
}

test "three corners force the middle, though no sum has two known bricks" {
  board = board_with(3, 7, [move_of("a1", 3), move_of("a3", 4), move_of("c1", 5)])
  expect board.value(named("a2")) == 6
  expect board.is_finished() and board.decided_count() == 6
}

test "with one more row than hours, the top corners force the tip and nothing else" {
  board = board_with(8, 7, [move_of("a1", 3), move_of("a8", 6)])
  expect board.value(named("h1")) == 2
  expect board.decided_count() == 3
}

test "a brick is decided exactly when all completions agree" (small: Small, picks: [(u8, u8); 8]) {
  var board = board_with(small.width, small.hours, [])
  var completions = all_triangles(small.width, small.hours)
  for (place, number) in picks[..small.width] {
    expect not board.is_finished()
    open = bricks(small.width).filter(brick => board.value(brick) is none)
    brick = open[Int(place) % open.size]
    card = Int(number) % small.hours
    board = board.with_move(Move { brick, card })

    completions.retain(rows => rows[brick.row][brick.column] == card)
    expect not completions.is_empty()
    for other in bricks(small.width) {
      expect board.value(other) == common_value(completions, other)
    }
  }

  expect board.is_finished() and completions.size == 1
}

fn Wall.values(self, width: Width) -> List<Value> { bricks(width).map(brick => @at(brick)) }

expect bricks(2)
  == [Brick { row: 0, column: 0 }, Brick { row: 0, column: 1 }, Brick { row: 1, column: 0 }]

expect bricks(9).size == 45

test "a single 1 spreads as in Pascal's triangle, and wraps around" {
  expect Wall.from_one(2, 5, 5).values(5) == [0, 0, 1, 0, 0, 0, 1, 1, 0, 1, 2, 1, 3, 3, 1]
}

test "walls are added brick by brick" {
  sum = Wall.from_one(0, 3, 5).plus(4, Wall.from_one(1, 3, 5), 3, 5)
  expect sum.values(3) == [1, 4, 0, 0, 4, 4]
}

expect Brick { row: 1, column: 2 }.name() == "b3"
expect bricks(9).all(brick => Brick.from_name(brick.name()) == brick)
expect ["", "a", "a0", "a10", "i2", "j1", "1a", "é"].all(name => Brick.from_name(name) is none)

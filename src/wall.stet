// The triangle's shape, and ways to fill it with a value on every brick.
import ./dial { Hours, Value }
import ./remainders { sums_add }

// One digit names a brick's place in its row.
pub const max_width = 9

// The number of bricks in the top row, which is also the number of rows.
pub type Width = Int where 2 <= it <= max_width
pub type Index = Int where 0 <= it < max_width

// Row 0 is at the top, and each row is one brick shorter than the one above it.
pub data Brick { row: Index, column: Index } where row + column < max_width

pub fn Brick.is_in(self, width: Width) -> Bool { @row + @column < width }

// A letter for the row and a digit for the place in it, so that a1 is at the top left.
pub fn Brick.name(self) -> Text { "{Char('a' + u8(@row))}{@column + 1}" }

pub fn Brick.from_name(name: Str) -> Brick? {
  [letter, digit] = name.bytes else return none
  row = try Index.of(Int(letter) - 'a')
  column = try Index.of(Int(digit) - '1')
  if row + column < max_width { Brick { row, column } } else { none }
}

spec fn Brick.is_before(self, row: Int, column: Int) -> Bool {
  @row < row or (@row == row and @column < column)
}

// Lists a triangle's bricks in reading order.
pub fn bricks(width: Width) -> List<Brick> {
  claim every brick: Brick {
    result.count_of(brick) == if brick.is_in(width) { 1 } else { 0 }
  }

  var found = List<Brick>()
  for row in 0..width {
    for column in 0..width - row {
      invariant every brick: Brick {
        found.count_of(brick)
          == if brick.is_in(width) and brick.is_before(row, column) { 1 } else { 0 }
      }

      found.push(Brick { row, column })
    }
  }

  found
}

// A value for every brick. The cells that are outside the triangle mean nothing.
pub data Wall { cells: [[Value; max_width]; max_width] = [[0; max_width]; max_width] }

pub fn Wall.at(self, brick: Brick) -> Value { @cells[brick.row][brick.column] }

// The brick's value is on the clock, and is the sum of the two above it if there are any.
pub spec fn Wall.is_right_at(self, brick: Brick, hours: Hours) -> Bool {
  if brick.row == 0 { return @at(brick) < hours }
  above = @cells[brick.row - 1]
  @at(brick) == (above[brick.column] + above[brick.column + 1]) % hours
}

// The wall satisfies every sum.
pub spec fn Wall.adds_up(self, width: Width, hours: Hours) -> Bool {
  every brick: Brick {
    if brick.is_in(width) { @is_right_at(brick, hours) }
  }
}

// Returns the wall whose top row has a 1 in this column and 0 elsewhere. It's Pascal's triangle.
pub fn Wall.from_one(top_column: Index, width: Width, hours: Hours) -> Wall {
  claim result.adds_up(width, hours)
  claim every column in 0..max_width {
    result.cells[0][column] == if column == top_column { 1 } else { 0 }
  }

  var wall = Wall {}
  wall.cells[0][top_column] = 1
  for row in 1..width {
    invariant every brick: Brick {
      if brick.is_in(width) and brick.row < row { wall.is_right_at(brick, hours) }
    }

    for column in 0..width - row {
      above = wall.cells[row - 1]
      wall.cells[row][column] = (above[column] + above[column + 1]) % hours
    }
  }

  wall
}

// Adds a multiple of another wall, brick by brick.
pub fn Wall.plus(self, times: Value, other: Wall, width: Width, hours: Hours) -> Wall {
  claim every brick: Brick {
    if brick.is_in(width) {
      result.at(brick) == (@at(brick) + times * other.at(brick)) % hours
    }
  }

  claim if @adds_up(width, hours) and other.adds_up(width, hours) { result.adds_up(width, hours) }

  var sum = Wall {}
  for row in 0..width {
    invariant every brick: Brick {
      if brick.is_in(width) and brick.row < row {
        sum.at(brick) == (@at(brick) + times * other.at(brick)) % hours
      }
    }

    for column in 0..width - row {
      invariant every brick: Brick {
        if brick.is_in(width) and brick.is_before(row, column) {
          sum.at(brick) == (@at(brick) + times * other.at(brick)) % hours
        }
      }

      sum.cells[row][column] = (@cells[row][column] + times * other.cells[row][column]) % hours
    }
  }

  prove every brick: Brick {
    if brick.is_in(width) and @adds_up(width, hours) and other.adds_up(width, hours) {
      sum.is_right_at(brick, hours)
    }
  } by {
    if brick.row > 0 {
      left = Brick { row: brick.row - 1, column: brick.column }
      right = Brick { row: brick.row - 1, column: brick.column + 1 }
      prove @is_right_at(brick, hours) and other.is_right_at(brick, hours)
      sums_add(@at(left), @at(right), other.at(left), other.at(right), times, hours)
      prove sum.at(brick) == (sum.at(left) + sum.at(right)) % hours
    }
  }

  sum
}

pub proof fn on_the_clock(wall: Wall, brick: Brick, width: Width, hours: Hours) {
  require wall.adds_up(width, hours), brick.is_in(width)
  claim wall.at(brick) < hours and wall.at(brick) % hours == wall.at(brick)
}

pub proof fn zeros_add_up(width: Width, hours: Hours) {
  claim Wall {}.adds_up(width, hours)
  claim every brick: Brick { Wall {}.at(brick) == 0 }
}

pub proof fn top_row_fixes(a: Wall, b: Wall, brick: Brick, width: Width, hours: Hours) {
  require a.adds_up(width, hours), b.adds_up(width, hours), brick.is_in(width)
  require every column in 0..width { a.cells[0][column] == b.cells[0][column] }
  decreases brick.row
  claim a.at(brick) == b.at(brick)

  if brick.row > 0 {
    top_row_fixes(a, b, Brick { row: brick.row - 1, column: brick.column }, width, hours)
    top_row_fixes(a, b, Brick { row: brick.row - 1, column: brick.column + 1 }, width, hours)
  }
}

// A lone 1 in the top row runs down its own column, and never reaches the columns after it.
pub proof fn one_runs_down(
  wall: Wall,
  top_column: Index,
  brick: Brick,
  width: Width,
  hours: Hours,
) {
  require wall.adds_up(width, hours), brick.is_in(width), brick.column >= top_column
  require every column in 0..width {
    wall.cells[0][column] == if column == top_column { 1 } else { 0 }
  }

  decreases brick.row
  claim wall.at(brick) == if brick.column == top_column { 1 } else { 0 }

  if brick.row > 0 {
    one_runs_down(
      wall,
      top_column,
      Brick { row: brick.row - 1, column: brick.column },
      width,
      hours,
    )
    one_runs_down(
      wall,
      top_column,
      Brick { row: brick.row - 1, column: brick.column + 1 },
      width,
      hours,
    )
  }
}

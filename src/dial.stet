// Arithmetic that wraps around, like a clock with a prime number of hours.

// Values have at most two digits, so that they fit on a brick.
pub type Hours = Int where 2 <= it <= 99
pub type Value = Int where 0 <= it <= 98

pub type Dial { pub readonly hours: Hours, inverses: List<Value> }
  // Every value but 0 can be divided by, which is why the number of hours has to be prime.
  claim @inverses.size == @hours
  claim every value in 1..@hours { @inverses[value] * value % @hours == 1 }

// Returns none unless `hours` is prime.
pub fn Dial.of(hours: Hours) -> Dial? {
  claim if result is some(dial) { dial.hours == hours }

  var inverses: List<Value> = [0]
  for value in 1..hours { inverses.push(try find_inverse(value, hours)) }
  Dial { hours, inverses }
}

fn find_inverse(value: Value, hours: Hours) -> Value? {
  claim if result is some(inverse) { inverse * value % hours == 1 }

  for inverse in 1..hours {
    if inverse * value % hours == 1 { return inverse }
  }

  none
}

// Returns what `value` has to be multiplied by to give 1.
pub fn Dial.inverse(self, value: Value) -> Value {
  require 0 < value < @hours
  claim result * value % @hours == 1

  @inverses[value]
}

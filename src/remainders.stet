// Facts about remainders, for the proofs in other modules.

// Adding a multiple of one sum, c + d, to another, a + b, gives a sum.
pub proof fn sums_add(a: Int, b: Int, c: Int, d: Int, times: Int, hours: Int) {
  require hours > 0, a >= 0, b >= 0, c >= 0, d >= 0, times >= 0
  claim ((a + b) % hours + times * ((c + d) % hours)) % hours
    == ((a + times * c) % hours + (b + times * d) % hours) % hours
}

// Going forward by the gap between two values leads from one to the other.
pub proof fn gap_closes(from: Int, to: Int, hours: Int) {
  require 0 <= from < hours, 0 <= to < hours
  claim (from + (to + hours - from) % hours) % hours == to
}

// If a step has an inverse, it takes a whole turn's worth of steps to get back to the start.
pub proof fn no_early_return(start: Int, times: Int, step: Int, inverse: Int, hours: Int) {
  require 0 <= start < hours, 0 <= times < hours, step >= 0, inverse >= 0
  require inverse * step % hours == 1, (start + times * step) % hours == start
  claim times == 0

  turns = (start + times * step) / hours
  multiply_both_sides(times * step, turns * hours, inverse)
  multiply_both_sides(inverse * step, 1 + inverse * step / hours * hours, times)
}

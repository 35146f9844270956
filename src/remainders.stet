// Facts about remainders, for the proofs in other modules.

// Whole turns of the clock make no difference.
pub proof fn turns_vanish(a: Int, turns: Int, hours: Int) {
  require hours > 0, a >= 0, turns >= 0
  claim (a + turns * hours) % hours == a % hours

  division_is_unique(a + turns * hours, hours, a / hours + turns, a % hours)
}

// It makes no difference whether a and b are wrapped before they're combined.
pub proof fn wrap_early(a: Int, times: Int, b: Int, hours: Int) {
  require hours > 0, a >= 0, times >= 0, b >= 0
  claim (a % hours + times * (b % hours)) % hours == (a + times * b) % hours

  turns_vanish(a % hours + times * (b % hours), a / hours + times * (b / hours), hours)
}

// Adding a multiple of one sum, c + d, to another, a + b, gives a sum.
pub proof fn sums_add(a: Int, b: Int, c: Int, d: Int, times: Int, hours: Int) {
  require hours > 0, a >= 0, b >= 0, c >= 0, d >= 0, times >= 0
  claim ((a + b) % hours + times * ((c + d) % hours)) % hours
    == ((a + times * c) % hours + (b + times * d) % hours) % hours

  wrap_early(a + b, times, c + d, hours)
  wrap_early(a + times * c, 1, b + times * d, hours)
}

// Going forward by the gap between two values leads from one to the other.
pub proof fn gap_closes(from: Int, to: Int, hours: Int) {
  require 0 <= from < hours, 0 <= to < hours
  claim (from + (to + hours - from) % hours) % hours == to

  wrap_early(from, 1, to + hours - from, hours)
  turns_vanish(to, 1, hours)
}

// If a step has an inverse, it takes a whole turn's worth of steps to get back to the start.
pub proof fn no_early_return(start: Int, times: Int, step: Int, inverse: Int, hours: Int) {
  require 0 <= start < hours, 0 <= times < hours, step >= 0, inverse >= 0
  require inverse * step % hours == 1, (start + times * step) % hours == start
  claim times == 0

  turns = (start + times * step) / hours
  multiply_both_sides(times * step, turns * hours, inverse)
  multiply_both_sides(inverse * step, 1 + inverse * step / hours * hours, times)
  turns_vanish(times, times * (inverse * step / hours), hours)
  turns_vanish(0, turns * inverse, hours)
}

test "there's a dial for each prime, and for no other number" {
  hours = each(2..100)
  var is_prime = true
  for divisor in 2..hours {
    if hours % divisor == 0 { is_prime = false }
  }

  expect (Dial.of(hours) is not none) == is_prime
}

expect Dial.of(7)?.inverse(3) == 5
expect Dial.of(2)?.inverse(1) == 1
expect Dial.of(97)?.inverse(96) == 96

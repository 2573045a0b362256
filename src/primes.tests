fn by_trial_division(number: Int) -> List<Int> {
  var found = List<Int>(), rest = number
  for divisor in 2..=number.isqrt() {
    while rest % divisor == 0 {
      found.push(divisor)
      rest /= divisor
    }
  }

  if rest > 1 { found + [rest] } else { found }
}

type Factor = Int where 1 <= it <= 3_000_000_000

test "a product has the primes that trial division finds in its parts" (a: Factor, b: Factor) {
  expect factors(a * b).sorted() == (by_trial_division(a) + by_trial_division(b)).sorted()
}

test "every small number" {
  for number in 1..=5000 { expect factors(number).sorted() == by_trial_division(number) }
}

test "the largest prime, a prime's powers, and a composite that passes for every base but 37" {
  expect factors(9_223_372_036_854_775_783) == [9_223_372_036_854_775_783]
  expect factors(3_037_000_493 * 3_037_000_493) == [3_037_000_493, 3_037_000_493]
  expect factors(41.pow(11)) == List.filled(11, 41)
  expect factors(3_825_123_056_546_413_051).sorted() == [149_491, 747_451, 34_233_211]
}

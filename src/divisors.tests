fn integer(limbs: [u64]) -> Integer { Nat.from_limbs(limbs).to_integer() }

fn agrees_with_big(a: Integer, b: Integer) -> Bool {
  gcd(a, b) == a.magnitude.gcd(b.magnitude).to_integer()
}

test "gcd agrees with big's" (left: List<u64>, right: List<u64>, common: List<u64>) {
  (a, b, factor) = (integer(left), integer(right), integer(common))
  expect agrees_with_big(a, b)
  expect agrees_with_big(a.mul(factor).neg(), b.mul(factor))
}

test "zero, and numbers at the edge of a word" {
  power = Integer.from_int(1).shl(each(0, 32, 62, 63, 64, 65, 128))
  other = Integer.from_int(1).shl(each(0, 64, 65, 96, 200))
  expect agrees_with_big(power.add_int(each(-1, 0, 1)), other.add_int(each(-1, 0, 1)))
}

// Neighbors in this sequence take Euclid's method the most steps for their size.
test "Fibonacci numbers" {
  var a = Integer.from_int(7), b = Integer.from_int(7)
  for _ in 0..400 {
    (a, b) = (b, a.add(b))
    expect gcd(a, b) == Integer.from_int(7)
  }
}

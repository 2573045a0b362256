// Greatest common divisors. big has a `gcd`, but nothing is proved of it, and comparing dimensions
// relies on fractions being in lowest terms.
import big { Integer, Nat }

pub spec data Weights { x: Int, y: Int }

// Says that `n` is a multiple of `a` plus a multiple of `b`. Whatever divides both then divides
// `n`.
pub spec fn is_combination(n: Int, a: Int, b: Int) -> Bool {
  opaque
  any weights: Weights { n == weights.x * a + weights.y * b }
}

// Says that `a` and `b` have no common factor but 1.
pub spec fn are_coprime(a: Int, b: Int) -> Bool { is_combination(1, a, b) }

pub proof fn combines(a: Int, b: Int, weights: Weights) {
  claim is_combination(weights.x * a + weights.y * b, a, b)
}

pub proof fn combinations_combine(m: Int, n: Int, a: Int, b: Int, k: Int) {
  require is_combination(m, a, b), is_combination(n, a, b), is_combination(k, m, n)
  claim is_combination(k, a, b)

  unfold is_combination(m, a, b)
  unfold is_combination(n, a, b)
  unfold is_combination(k, m, n)
  prove every u: Weights {
    every v: Weights {
      every w: Weights {
        if m == u.x * a + u.y * b and n == v.x * a + v.y * b and k == w.x * m + w.y * n {
          is_combination(k, a, b)
        }
      }
    }
  } by {
    combines(a, b, Weights { x: w.x * u.x + w.y * v.x, y: w.x * u.y + w.y * v.y })
  }
}

proof fn next_combination(m: Int, n: Int, a: Int, b: Int, weights: Weights) {
  require is_combination(m, a, b), is_combination(n, a, b)
  claim is_combination(weights.x * m + weights.y * n, a, b)

  combinations_combine(m, n, a, b, weights.x * m + weights.y * n)
}

proof fn trivial_combinations(a: Int, b: Int) {
  claim is_combination(a, a, b) and is_combination(b, a, b)

  combines(a, b, Weights { x: 1, y: 0 })
  combines(a, b, Weights { x: 0, y: 1 })
}

fn word_gcd(a: u64, b: u64) -> u64 {
  claim is_combination(result, a, b)

  proof trivial_combinations(a, b)
  var m = a, n = b
  while n != 0 {
    proof next_combination(m, n, a, b, Weights { x: 1, y: -Int(m / n) })
    (m, n) = (n, m % n)
  }

  m
}

// Returns the size of `x * m + y * n`.
fn combined(m: Integer, n: Integer, x: Int, y: Int) -> Integer {
  claim is_combination(result.value(), m.value(), n.value()) and result.value() >= 0

  proof combines(m.value(), n.value(), Weights { x, y })
  proof combines(m.value(), n.value(), Weights { x: -x, y: -y })
  sum = m.mul_int(x).add(n.mul_int(y))
  (take sum.magnitude).to_integer()
}

// Takes many of Euclid's steps at once, by finding them from the leading bits alone (Lehmer's
// method). That needs `m` to be larger than `n`, but not by much, and returns none otherwise.
fn skip_ahead(m: Integer, n: Integer) -> (Integer, Integer)? {
  claim if result is some((next_m, next_n)) {
    is_combination(next_m.value(), m.value(), n.value())
      and next_m.value() >= 0
      and is_combination(next_n.value(), m.value(), n.value())
      and next_n.value() >= 0
  }

  shift = max(m.magnitude.bit_length() - 63, 0)
  var high = try m.shr(shift).to_int(), low = try n.shr(shift).to_int()
  if low < 1 << 33 or low >= high { return none }
  var first = (1, 0), second = (0, 1)

  // Past half of the bits, what was cut off would outweigh what's left.
  while low >= 1 << 33 {
    quotient = high / low
    (high, low) = (low, high % low)
    (first, second) = (second, (first.0 - quotient * second.0, first.1 - quotient * second.1))
  }

  (combined(m, n, first.0, first.1), combined(m, n, second.0, second.1))
}

// Every common factor of `a` and `b` is proved to divide the result. That it divides them isn't
// proved, so callers check it.
pub fn gcd(a: Integer, b: Integer) -> Integer {
  claim is_combination(result.value(), a.value(), b.value()) and result.value() >= 0

  proof {
    trivial_combinations(a.value(), b.value())
    combines(a.value(), b.value(), Weights { x: -1, y: 0 })
    combines(a.value(), b.value(), Weights { x: 0, y: -1 })
  }

  var m = a.abs(), n = b.abs()
  loop {
    invariant is_combination(m.value(), a.value(), b.value()) and m.value() >= 0
    invariant is_combination(n.value(), a.value(), b.value()) and n.value() >= 0

    if m.magnitude.to_u64() is some(first) and n.magnitude.to_u64() is some(second) {
      factor = word_gcd(first, second)
      proof combinations_combine(first, second, a.value(), b.value(), factor)
      return Nat.from_u64(factor).to_integer()
    }

    if skip_ahead(m, n) is some((next_m, next_n)) {
      proof combinations_combine(m.value(), n.value(), a.value(), b.value(), next_m.value())
      proof combinations_combine(m.value(), n.value(), a.value(), b.value(), next_n.value())
      (m, n) = (next_m, next_n)
    } else {
      division = m.div_rem_floor(n) else return m
      spec step = Weights { x: 1, y: -division.quotient.value() }
      proof next_combination(m.value(), n.value(), a.value(), b.value(), step)
      (m, n) = (n, division.remainder)
    }
  }
}

pub proof fn dividing_leaves_coprime(top: Int, bottom: Int, factor: Int) {
  require factor > 0, is_combination(factor, top * factor, bottom * factor)
  claim are_coprime(top, bottom)
}

pub proof fn coprime_in_any_order_or_sign(a: Int, b: Int) {
  require are_coprime(a, b)
  claim are_coprime(-a, b) and are_coprime(b, a) and are_coprime(-b, -a)

  unfold is_combination(1, a, b)
  prove every w: Weights {
    if 1 == w.x * a + w.y * b {
      are_coprime(-a, b) and are_coprime(b, a) and are_coprime(-b, -a)
    }
  } by {
    combines(-a, b, Weights { x: -w.x, y: w.y })
    combines(b, a, Weights { x: w.y, y: w.x })
    combines(-b, -a, Weights { x: -w.y, y: -w.x })
  }
}

pub proof fn adding_a_multiple_leaves_coprime(a: Int, b: Int, count: Int) {
  require are_coprime(a, b)
  claim are_coprime(count * a + b, a)

  combines(count * a + b, a, Weights { x: 0, y: 1 })
  combines(count * a + b, a, Weights { x: 1, y: -count })
  combinations_combine(a, b, count * a + b, a, 1)
}

pub proof fn one_is_coprime(n: Int) {
  claim are_coprime(n, 1) and are_coprime(1, n)

  trivial_combinations(n, 1)
}

proof fn product_is_coprime(a: Int, b: Int, n: Int) {
  require are_coprime(a, n), are_coprime(b, n)
  claim are_coprime(a * b, n)

  unfold is_combination(1, a, n)
  unfold is_combination(1, b, n)
  prove every u: Weights {
    every v: Weights {
      if 1 == u.x * a + u.y * n and 1 == v.x * b + v.y * n { are_coprime(a * b, n) }
    }
  } by {
    multiply_both_sides(1, v.x * b + v.y * n, u.x * a)
    combines(a * b, n, Weights { x: u.x * v.x, y: u.x * a * v.y + u.y })
  }
}

pub spec fn divides(factor: Int, n: Int) -> Bool { is_combination(n, factor, 0) }

pub proof fn divides_its_multiple(factor: Int, count: Int) {
  claim divides(factor, factor * count)

  combines(factor, 0, Weights { x: count, y: 0 })
}

proof fn factors_are_coprime(m: Int, n: Int, a: Int, b: Int) {
  require are_coprime(a, b), divides(m, a), divides(n, b)
  claim are_coprime(m, n)

  trivial_combinations(m, n)
  combines(m, n, Weights { x: 0, y: 0 })
  combinations_combine(m, 0, m, n, a)
  combinations_combine(n, 0, m, n, b)
  combinations_combine(a, b, m, n, 1)
}

// Multiplies a/b by c/d, once a/d has been reduced to p/q, and c/b to r/s.
pub proof fn canceling_across_leaves_coprime(
  a: Int,
  b: Int,
  c: Int,
  d: Int,
  p: Int,
  q: Int,
  r: Int,
  s: Int,
) {
  require are_coprime(a, b), are_coprime(c, d), are_coprime(p, q), are_coprime(r, s)
  require divides(p, a), divides(q, d), divides(r, c), divides(s, b)
  claim are_coprime(p * r, q * s)

  // Each of the top factors is coprime to each of the bottom ones, and so their products are.
  factors_are_coprime(p, s, a, b)
  factors_are_coprime(r, q, c, d)
  product_is_coprime(p, r, q)
  product_is_coprime(p, r, s)
  coprime_in_any_order_or_sign(p * r, q)
  coprime_in_any_order_or_sign(p * r, s)
  product_is_coprime(q, s, p * r)
  coprime_in_any_order_or_sign(q * s, p * r)
}

proof fn power_is_coprime(a: Int, n: Int, count: Int) {
  require are_coprime(a, n)
  decreases count
  claim are_coprime(big.power(a, count), n)

  one_is_coprime(n)
  if count > 0 {
    power_is_coprime(a, n, count - 1)
    product_is_coprime(a, big.power(a, count - 1), n)
  }
}

pub proof fn powers_are_coprime(a: Int, b: Int, count: Int) {
  require are_coprime(a, b)
  claim are_coprime(big.power(a, count), big.power(b, count))

  power_is_coprime(a, b, count)
  coprime_in_any_order_or_sign(big.power(a, count), b)
}

proof fn lowest_bottom_is_least(a: Int, b: Int, c: Int, d: Int) {
  require are_coprime(a, b), b > 0, d > 0, a * d == c * b
  claim b <= d

  // Multiplying `1 == x * a + y * b` by `d` shows that `d` is a multiple of `b`.
  prove every w: Weights {
    if 1 == w.x * a + w.y * b { d == (w.x * c + w.y * d) * b }
  }
}

// If a/b and c/d are worth the same, and both are in lowest terms, they're written the same.
pub proof fn lowest_terms_are_unique(a: Int, b: Int, c: Int, d: Int) {
  require are_coprime(a, b), are_coprime(c, d), b > 0, d > 0, a * d == c * b
  claim a == c and b == d

  lowest_bottom_is_least(a, b, c, d)
  lowest_bottom_is_least(c, d, a, b)
}

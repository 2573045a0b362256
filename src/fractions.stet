// Fractions as mathematics has them, for claims about the program's own. None of this is built.
import big
import ./divisors { are_coprime }

pub spec type Fraction { pub readonly top: Int, pub readonly bottom: Int }
  claim @bottom > 0 and are_coprime(@top, @bottom)

pub spec fn whole(number: Int) -> Fraction {
  claim result.top == number and result.bottom == 1

  proof divisors.one_is_coprime(number)

  Fraction { top: number, bottom: 1 }
}

// Returns `top / bottom` in lowest terms. The claims settle what that is, and the body, which goes
// by the continued fraction, only shows that it exists.
pub spec fn fraction(top: Int, bottom: Int) -> Fraction {
  opaque

  require bottom > 0
  decreases bottom
  claim result.bottom > 0 and are_coprime(result.top, result.bottom)
  claim result.top * bottom == top * result.bottom

  (count, rest) = (top.floor_div(bottom), top.floor_mod(bottom))
  prove top == count * bottom + rest
  if rest == 0 { return whole(count) }
  flipped = fraction(bottom, rest)
  prove flipped.top > 0
  proof divisors.adding_a_multiple_leaves_coprime(flipped.top, flipped.bottom, count)
  Fraction { top: count * flipped.top + flipped.bottom, bottom: flipped.top }
}

pub proof fn is_the_only_form(given: Fraction, top: Int, bottom: Int) {
  require bottom > 0, given.top * bottom == top * given.bottom
  claim fraction(top, bottom) == given

  found = fraction(top, bottom)
  divisors.lowest_terms_are_unique(given.top, given.bottom, found.top, found.bottom)
}

pub spec fn Fraction.plus(self, other: Fraction) -> Fraction {
  opaque

  claim if other == whole(0) { result == self }
  claim if self == whole(0) { result == other }

  (top, bottom) = (@top * other.bottom + other.top * @bottom, @bottom * other.bottom)
  proof if other == whole(0) { is_the_only_form(self, top, bottom) }
  proof if self == whole(0) { is_the_only_form(other, top, bottom) }
  fraction(top, bottom)
}

pub spec fn Fraction.times(self, other: Fraction) -> Fraction {
  opaque

  claim if self == whole(0) or other == whole(0) { result == whole(0) }

  (top, bottom) = (@top * other.top, @bottom * other.bottom)
  proof if top == 0 { is_the_only_form(whole(0), top, bottom) }
  fraction(top, bottom)
}

pub spec fn Fraction.minus(self, other: Fraction) -> Fraction { @plus(other.times(whole(-1))) }

pub proof fn factors_cancel(a: Fraction, b: Fraction, factor: Fraction) {
  require factor.top != 0, a.times(factor) == b.times(factor)
  claim a == b

  product = a.times(factor)
  multiply_both_sides(
    product.top * (a.bottom * factor.bottom),
    a.top * factor.top * product.bottom,
    b.bottom,
  )
  multiply_both_sides(
    product.top * (b.bottom * factor.bottom),
    b.top * factor.top * product.bottom,
    a.bottom,
  )
  divisors.lowest_terms_are_unique(a.top, a.bottom, b.top, b.bottom)
}

pub spec fn Fraction.is_below(self, other: Fraction) -> Bool {
  @top * other.bottom < other.top * @bottom
}

// Two fractions compare as any others of the same worth do.
pub proof fn order_goes_by_worth(x: Fraction, a: Int, b: Int, y: Fraction, c: Int, d: Int) {
  require b > 0, d > 0, x.top * b == a * x.bottom, y.top * d == c * y.bottom
  claim x.is_below(y) == (a * d < c * b)
}

// Says that `found` is this fraction to the power `count`.
pub spec fn Fraction.has_power(self, count: Int, found: Fraction) -> Bool {
  if count >= 0 {
    found.top == big.power(@top, count) and found.bottom == big.power(@bottom, count)
  } else {
    @top != 0
      and found.top == big.power(if @top < 0 { -@bottom } else { @bottom }, -count)
      and found.bottom == big.power(@top.abs(), -count)
  }
}

pub proof fn small_powers_repeat(base: Int, count: Int) {
  require -1 <= base <= 1, count >= 0
  decreases count
  claim big.power(base, count)
    == if count == 0 { 1 } else if count % 2 == 1 { base } else { base.abs() }

  if count > 0 { small_powers_repeat(base, count - 1) }
}

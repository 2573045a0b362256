// Exact fractions of any size. They hold both the exponents of dimensions and the worksheet's
// values.
import big { Integer }
import ./divisors { are_coprime, divides }
import ./fractions { Fraction, fraction, whole }

// A fraction is always in lowest terms, so `==` compares values.
pub type Ratio { pub readonly top: Integer, pub readonly bottom: Integer }
  claim @bottom.value() > 0
  claim are_coprime(@top.value(), @bottom.value())

pub spec fn Ratio.value(self) -> Fraction {
  opaque

  claim result.top == @top.value() and result.bottom == @bottom.value()
  claim (result == whole(0)) == (@top.value() == 0)

  found = fraction(@top.value(), @bottom.value())
  proof divisors.lowest_terms_are_unique(found.top, found.bottom, @top.value(), @bottom.value())
  proof if found.top == 0 {
    divisors.lowest_terms_are_unique(0, found.bottom, whole(0).top, whole(0).bottom)
  }

  found
}

pub proof fn equal_just_if_worth_the_same(a: Ratio, b: Ratio) {
  claim (a == b) == is_worth(a, b.top.value(), b.bottom.value())
  claim (a == b) == (a.value() == b.value())

  a.top.equals_by_value(b.top)
  a.bottom.equals_by_value(b.bottom)
  if is_worth(a, b.top.value(), b.bottom.value()) {
    divisors.lowest_terms_are_unique(
      a.top.value(),
      a.bottom.value(),
      b.top.value(),
      b.bottom.value(),
    )
  }
}

pub Ratio is Shown {
  fn text(self) -> Text {
    if @is_whole() { "{@top}" } else { "{@top}/{@bottom}" }
  }
}

// Says that `ratio` is worth `top / bottom`, without dividing.
pub spec fn is_worth(ratio: Ratio, top: Int, bottom: Int) -> Bool {
  ratio.top.value() * bottom == top * ratio.bottom.value()
}

fn divide_evenly(number: Integer, factor: Integer) -> Integer {
  claim result.value() * factor.value() == number.value()

  division = number.div_rem_truncated(factor) else panic("a common factor isn't zero")
  if not division.remainder.is_zero() { panic("a common factor divides evenly") }
  division.quotient
}

fn reduced(take top: Integer, take bottom: Integer) -> Ratio {
  proved require bottom.value() > 0

  // This is a step of the next claim's proof, and promises nothing more than that does.
  claim is_worth(result, top.value(), bottom.value())
  claim result.value() == fraction(top.value(), bottom.value()) by {
    fractions.is_the_only_form(result.value(), top.value(), bottom.value())
  }

  claim divides(result.top.value(), top.value()) and divides(result.bottom.value(), bottom.value())

  factor = divisors.gcd(top, bottom)
  if factor.to_int() == 1 { return Ratio { top, bottom } }
  (least_top, least_bottom) = (divide_evenly(top, factor), divide_evenly(bottom, factor))
  proof divisors.dividing_leaves_coprime(least_top.value(), least_bottom.value(), factor.value())
  proof divisors.divides_its_multiple(least_top.value(), factor.value())
  proof divisors.divides_its_multiple(least_bottom.value(), factor.value())
  Ratio { top: least_top, bottom: least_bottom }
}

pub fn Ratio.zero() -> Ratio { Ratio.of_integer(Integer.from_int(0)) }

pub fn Ratio.of_integer(take number: Integer) -> Ratio {
  proof divisors.one_is_coprime(number.value())
  Ratio { top: number, bottom: Integer.from_int(1) }
}

pub fn Ratio.new(top: Int, bottom: Int = 1) -> Ratio {
  require bottom > 0
  claim result.value() == fraction(top, bottom)
  claim if bottom == 1 { result.value() == whole(top) }

  claim if top == 1 { result.top.value() == 1 and result.bottom.value() == bottom }

  reduced(Integer.from_int(top), Integer.from_int(bottom))
}

pub fn Ratio.is_zero(self) -> Bool { @top.is_zero() }
pub fn Ratio.is_negative(self) -> Bool { @top.negative }
pub fn Ratio.is_whole(self) -> Bool { @bottom.to_int() == 1 }

// Returns the size of the longer of its two parts.
pub fn Ratio.bit_length(self) -> Int {
  max(@top.magnitude.bit_length(), @bottom.magnitude.bit_length())
}

pub fn Ratio.negated(self) -> Ratio {
  claim result.top.value() == -@top.value() and result.bottom == @bottom
  claim result.value() == @value().times(whole(-1)) by {
    fractions.is_the_only_form(result.value(), -@top.value(), @bottom.value())
  }

  proof divisors.coprime_in_any_order_or_sign(@top.value(), @bottom.value())
  Ratio { top: @top.neg(), bottom: @bottom }
}

pub fn Ratio.abs(self) -> Ratio {
  if @is_negative() { @negated() } else { self }
}

pub fn Ratio.plus(self, other: Ratio) -> Ratio {
  claim result.value() == @value().plus(other.value())

  reduced(@top.mul(other.bottom).add(other.top.mul(@bottom)), @bottom.mul(other.bottom))
}

pub fn Ratio.minus(self, other: Ratio) -> Ratio {
  claim result.value() == @value().minus(other.value())

  @plus(other.negated())
}

pub fn Ratio.times(self, other: Ratio) -> Ratio {
  claim result.value() == @value().times(other.value()) by {
    fractions.is_the_only_form(
      result.value(),
      @top.value() * other.top.value(),
      @bottom.value() * other.bottom.value(),
    )
  }

  // Canceling first is quicker, since it looks for common factors in shorter numbers.
  (first, second) = (reduced(copy @top, other.bottom), reduced(other.top, copy @bottom))
  proof {
    (a, b, c, d) = (@top.value(), @bottom.value(), other.top.value(), other.bottom.value())
    (p, q, r, s) =
      (first.top.value(), first.bottom.value(), second.top.value(), second.bottom.value())
    divisors.canceling_across_leaves_coprime(a, b, c, d, p, q, r, s)
    multiply_both_sides(r * b, c * s, a * q)
  }

  Ratio { top: first.top.mul(second.top), bottom: first.bottom.mul(second.bottom) }
}

// Returns none for zero.
pub fn Ratio.inverse(self) -> Ratio? {
  if @is_zero() { return none }
  proof divisors.coprime_in_any_order_or_sign(@top.value(), @bottom.value())
  Ratio { top: if @is_negative() { @bottom.neg() } else { @bottom }, bottom: @top.abs() }
}

// Returns none if `divisor` is zero.
pub fn Ratio.divided_by(self, divisor: Ratio) -> Ratio? {
  claim (result is none) == (divisor.top.value() == 0)
  claim if result is some(quotient) { quotient.value().times(divisor.value()) == @value() } by {
    if result is some(quotient) {
      (found, by_value) = (quotient.value(), divisor.value())
      fractions.is_the_only_form(@value(), found.top * by_value.top, found.bottom * by_value.bottom)
    }
  }

  @times(try divisor.inverse())
}

pub fn Ratio.is_less_than(self, other: Ratio) -> Bool {
  claim result == @value().is_below(other.value())

  @top.mul(other.bottom).compare(other.top.mul(@bottom)) < 0
}

pub fn Ratio.floor(self) -> Ratio {
  claim result.bottom.value() == 1
  claim 0 <= @top.value() - result.top.value() * @bottom.value() < @bottom.value()

  division = @top.div_rem_floor(@bottom) else panic("a denominator isn't zero")
  Ratio.of_integer(division.quotient)
}

// Returns none unless it's a whole number that fits.
pub fn Ratio.to_int(self) -> Int? {
  if @is_whole() { @top.to_int() } else { none }
}

// Returns none for a negative power of zero. The result grows with the exponent, so limit that.
pub fn Ratio.pow(self, exponent: Int) -> Ratio? {
  claim (result is none) == (@top.value() == 0 and exponent < 0)
  claim if result is some(found) { @value().has_power(exponent, found.value()) }

  base = if exponent < 0 { try @inverse() } else { self }
  count = exponent.abs()
  proof divisors.powers_are_coprime(base.top.value(), base.bottom.value(), count)
  Ratio { top: base.top.pow(count), bottom: base.bottom.pow(count) }
}

// Returns the nearest float, or none if it's too large, or too small to keep a float's precision.
pub fn Ratio.to_float(self) -> F64? {
  float = try @top.divide_to_float(@bottom)
  if @is_zero() or float.abs() >= F64.smallest_normal() { float } else { none }
}

// Returns the float's exact value, or none for an infinity or NaN.
pub fn Ratio.of_float(float: F64) -> Ratio? {
  (fraction, exponent) = float.frexp()
  significand = try Integer.from_float(fraction.ldexp(53))
  Ratio.of_integer(significand).times(try Ratio(2).pow(exponent - 53))
}

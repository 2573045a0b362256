// Logarithms, powers and roots of exact fractions. Rounding an operand to a float first would spoil
// `ln(1 + 1e-12)` or `1.005^360`, so these work to about twice a float's precision, and the caller
// rounds once.
import big { Integer }
import ./numbers { OutOfRange }
import ./ratio { Ratio }

// The series are added up in whole numbers, with this many binary places.
const places = 128

// e to this power is far outside a float's range.
const max_logarithm = 1000

fn power_of_two(exponent: Int) -> Ratio { Ratio(2).pow(exponent) else panic("2 isn't zero") }

fn to_fixed(number: Ratio) -> Integer { number.times(power_of_two(places)).floor().top }

fn from_fixed(take number: Integer) -> Ratio {
  Ratio.of_integer(number).times(power_of_two(-places))
}

// Takes a number from 1/2 to 2. Its logarithm is 2z * (1 + z^2/3 + z^4/5 + …), where
// z = (x - 1)/(x + 1). The first factor is exact, so no precision is lost near 1.
fn ln_near_one(x: Ratio) -> Ratio {
  z = x.minus(Ratio(1)).divided_by(x.plus(Ratio(1))) else panic("x is above zero")
  square = to_fixed(z).pow(2).shr(places)
  var sum = Integer.from_int(0), power = to_fixed(Ratio(1)), divisor = 1
  while not power.is_zero() {
    sum = sum.add(divided(power, divisor))
    power = power.mul(square).shr(places)
    divisor += 2
  }

  z.times(from_fixed(sum.mul_int(2)))
}

fn divided(number: Integer, divisor: Int) -> Integer {
  number.div_rem_truncated(Integer.from_int(divisor))?.quotient else panic("it's above zero")
}

const ln_2 = ln_near_one(Ratio(2))
const ln_10 = ln(Ratio(10))

pub fn ln(x: Ratio) -> Ratio {
  require not x.is_negative() and not x.is_zero()

  if Ratio(1, 2).is_less_than(x) and x.is_less_than(Ratio(2)) { return ln_near_one(x) }
  doublings = x.top.magnitude.bit_length() - x.bottom.magnitude.bit_length()
  ln_near_one(x.times(power_of_two(-doublings))).plus(ln_2.times(Ratio(doublings)))
}

pub fn log10(x: Ratio) -> Ratio { ln(x).divided_by(ln_10) else panic("ln 10 isn't zero") }

// Fails if the result would be far out of range. One that's only just out is left to the caller.
pub fn exp(x: Ratio) -> Ratio {
  if Ratio(max_logarithm).is_less_than(x.abs()) {
    fail if x.is_negative() { OutOfRange.too_close_to_zero } else { OutOfRange.too_large }
  }

  division = to_fixed(x).div_rem_floor(to_fixed(ln_2)) else panic("ln 2 isn't zero")
  doublings = division.quotient.to_int() else panic("x is small")
  var sum = Integer.from_int(0), term = to_fixed(Ratio(1)), count = 0
  while not term.is_zero() {
    sum = sum.add(term)
    count += 1
    term = divided(term.mul(division.remainder).shr(places), count)
  }

  from_fixed(sum).times(power_of_two(doublings))
}

// Takes a base above zero. Far outside a float's range, it fails as `exp` does.
pub fn power(base: Ratio, exponent: Ratio) -> Ratio { exp(exponent.times(ln(base))) }

// Takes a number above zero. Returns none unless its root is whole.
fn whole_root(number: Integer, degree: Integer) -> Ratio? {
  if number.to_int() == 1 { return Ratio(1) }
  count = try degree.to_int()
  bits = number.magnitude.bit_length()
  if count >= bits { return none }

  // Newton's method comes down to the root's whole part from any start above it.
  var root = Integer.from_int(1).shl(bits.ceil_div(count))
  while root.pow(count).compare(number) > 0 {
    share = number.div_rem_truncated(root.pow(count - 1)) else panic("the root is at least 1")
    root = divided(root.mul_int(count - 1).add(share.quotient), count)
  }

  if root.pow(count) == number { Ratio.of_integer(root) } else { none }
}

// Takes two numbers above zero. Returns none unless the root is a fraction.
pub fn exact_root(x: Ratio, degree: Integer) -> Ratio? {
  (try whole_root(x.top, degree)).divided_by(try whole_root(x.bottom, degree))
}

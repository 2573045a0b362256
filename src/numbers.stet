// How a worksheet's numbers are read, kept and printed. A number stays an exact fraction until it
// gets very long, and is then rounded as a float would be.
import big { Integer }
import ./fractions { Fraction }
import ./ratio { Ratio }

// A fraction whose parts are no longer than this is well inside a float's range.
pub const max_exact_bits = 1000

// A number that isn't zero has to be within a float's range, about 2.2e-308 to 1.8e308 in size.
// `Operation.calculate` rounds a result that's too close to zero to 0. All else outside is refused.
pub type OutOfRange = too_large | too_close_to_zero

// Users get one message for both ends.
pub const out_of_range = "this number is too large, or too close to zero"

pub type Digits = Int where 1 <= it <= 15

// Says that neither part is longer than 1,000 bits.
pub spec fn is_short(number: Fraction) -> Bool {
  big.bit_size(number.top.abs()) <= 1000 and big.bit_size(number.bottom) <= 1000
}

pub fn is_kept_exactly(number: Ratio) -> Bool {
  claim result == is_short(number.value())

  number.bit_length() <= max_exact_bits
}

pub fn is_in_range(number: Ratio) -> Bool {
  is_kept_exactly(number) or number.to_float() is not none
}

// Returns the nearest float's value, or fails with the end of the range that it's beyond.
pub fn rounded(number: Ratio) -> Ratio {
  if number.to_float() is some(float) { return Ratio.of_float(float) else panic("it's finite") }

  // 1 is inside the range, so comparing with it tells the two ends apart.
  if number.abs().is_less_than(Ratio(1)) { fail OutOfRange.too_close_to_zero }
  fail OutOfRange.too_large
}

// Returns the number as it's kept, or fails if it's out of range. The result depends only on the
// value, and never on the units or the steps that it came from.
pub fn kept(take number: Ratio) -> Ratio {
  claim if is_short(number.value()) { succeeds and result == number }

  // This is a step of the proof that `Operation.calculate` refuses no exact result for being small.
  claim if fails :too_large { number.value().top.abs() >= number.value().bottom }

  if is_kept_exactly(number) { number } else { rounded(number) }
}

// Returns the exact value of a numeral such as 1.5e-3, or none if it's outside a float's range.
pub fn parse(numeral: Str) -> Ratio? {
  lowered = numeral.lower_ascii()
  (significand, exponent) = lowered.cut('e')
  (whole, point) = significand.cut('.')
  fraction = point else ""
  digits = whole + fraction
  number = Ratio.of_integer(try Integer.parse_decimal(digits, digits.size))
  if number.is_zero() { return number }

  // The range is tested first, since a huge power of ten would take all the memory.
  float = try numeral.to_float()
  if not F64.smallest_normal() <= float <= F64.max_value() { return none }
  shift = try (exponent else "0").to_int()
  number.times(try Ratio(10).pow(shift - fraction.size))
}

// Returns 1 unless `count` is above zero.
fn ten_to_the(count: Int) -> Integer { Integer.from_int(10).pow(max(count, 0)) }

// Says that `size` times 10 to the power `shift` has `digits` digits before the point, and that
// `count` is the whole number nearest to it, or the one above if it's halfway.
spec fn is_rounded(size: Fraction, digits: Int, count: Int, shift: Int) -> Bool {
  (top, bottom) = (size.top * big.power(10, shift), size.bottom * big.power(10, -shift))
  bottom * big.power(10, digits - 1) <= top < bottom * big.power(10, digits)
    and (2 * count - 1) * bottom <= 2 * top < (2 * count + 1) * bottom
}

// Takes a number above zero. Moves its point `shift` places to the right, so that it has `digits`
// digits before the point, and returns the nearest whole number and that shift. A half goes up.
fn leading_digits(size: Ratio, digits: Digits) -> (Integer, Int) {
  claim is_rounded(size.value(), digits, result.0.value(), result.1)

  // A bit is worth about 0.3 digits, and the loop mends this guess.
  bits = size.top.magnitude.bit_length() - size.bottom.magnitude.bit_length()
  var shift = digits - 1 - (3 * bits).floor_div(10)
  loop {
    (top, bottom) = (size.top.mul(ten_to_the(shift)), size.bottom.mul(ten_to_the(-shift)))
    least = bottom.mul(ten_to_the(digits - 1))
    if top.compare(least) < 0 {
      shift += 1
    } else if top.compare(least.mul_int(10)) >= 0 {
      shift -= 1
    } else {
      return (top.div_rounded(bottom, :half_up) else panic("a denominator isn't zero"), shift)
    }
  }
}

// Puts a point after this many of the figures, and drops the zeros that end the fraction.
fn with_point(figures: Str, whole_count: Size) -> Text {
  var text = "{figures[..whole_count]}.{figures[whole_count..]}"
  while text.ends_with("0") { _ = text.pop() }
  text.trim_suffix(".")
}

// Rounds a number to this many significant digits, with a half going away from zero, and lays it
// out as printf's %g does.
pub fn format(number: Ratio, digits: Digits) -> Text {
  if number.is_zero() { return "0" }
  sign = if number.is_negative() { "-" } else { "" }
  (count, shift) = leading_digits(number.abs(), digits)
  figures = count.decimal()
  exponent = figures.size - 1 - shift
  if 0 <= exponent < digits { return sign + with_point(figures, exponent + 1) }
  if -4 <= exponent < 0 { return sign + with_point("0".repeat(-exponent) + figures, 1) }
  marker = if exponent < 0 { "e-" } else { "e+" }
  "{sign}{with_point(figures, 1)}{marker}{exponent.abs().zero_pad(2)}"
}

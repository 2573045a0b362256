// How a worksheet's numbers are read, kept and printed. A number stays an exact fraction until it
// gets very long, and is then rounded as a float would be.
import big { Integer }
import printf
import ./fractions { Fraction }
import ./ratio { Ratio }

// A fraction whose parts are no longer than this is well inside a float's range.
pub const max_exact_bits = 1000

pub const out_of_range = "this number is too large, or too close to zero"

pub type Digits = Int where 1 <= it <= 15

// Says that neither part is longer than 1,000 bits.
pub spec fn is_short(number: Fraction) -> Bool {
  big.bit_size(number.top.abs()) <= 1000 and big.bit_size(number.bottom) <= 1000
}

pub fn is_kept_exactly(number: Ratio) -> Bool {
  claim result == is_short(number.value())

  number.bit_length() <= max_exact_bits
}

// Returns the nearest float's value, or none outside a float's range.
pub fn rounded(number: Ratio) -> Ratio? { Ratio.of_float(try number.to_float()) }

// Returns the number as it's kept, or none if it's outside a float's range. The result depends
// only on the value, and never on the units or the steps that it came from.
pub fn kept(take number: Ratio) -> Ratio? {
  claim if is_short(number.value()) { result == number }

  if is_kept_exactly(number) { number } else { rounded(number) }
}

// Takes a number that `kept` returned.
fn float_of(number: Ratio) -> F64 { number.to_float() else panic("a kept number is in range") }

// Returns the exact value of a numeral such as 1.5e-3, or none if it's outside a float's range.
pub fn parse(numeral: Str) -> Ratio? {
  lowered = numeral.lower_ascii()
  (significand, exponent) = lowered.cut('e')
  (whole, point) = significand.cut('.')
  fraction = point else ""
  digits = whole + fraction
  number = Ratio.of_integer(try Integer.parse_decimal(digits, digits.size))
  if number.is_zero() { return number }

  // The range is tested first, since a huge power of ten would take all the memory.
  float = try numeral.to_float()
  if not F64.smallest_normal() <= float <= F64.max_value() { return none }
  shift = try (exponent else "0").to_int()
  number.times(try Ratio(10).pow(shift - fraction.size))
}

// Writes a kept number with at most this many significant digits.
pub fn format(number: Ratio, digits: Digits) -> Text {
  printf.format_double(float_of(number), 'g', digits)
}

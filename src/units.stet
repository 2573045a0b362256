// Units, and the conversion of values to and from SI.
import big { Nat }
import ./dimension { Dimension }
import ./numbers
import ./powers { Powers }
import ./ratio { Ratio }

// `size` is the unit's worth in SI, as a product of powers of primes. That stays exact even under a
// fractional power, so two ways of writing one quantity convert to the very same number.
pub type Unit { pub readonly dimension: Dimension, size: Powers<Nat> }

// What's left after dividing by all up to this is treated as a prime. If it isn't one, the size is
// still right, but a fractional power of it may round differently in its last bit.
const max_trial_divisor = 10_000

// A size that takes more bits than this to write out is reported as out of range.
const max_size_bits = 100_000

fn prime_factors(number: Nat) -> Powers<Nat> {
  require not number.is_zero()

  var factors = Powers.one<Nat>(), rest = copy number
  for candidate in 2..=max_trial_divisor {
    if rest.to_u64() == 1 { break }
    divisor = Nat.from_u64(u64(candidate))
    while rest.div_rem(divisor) is some(division) and division.remainder.is_zero() {
      factors = factors.times(Powers.of(copy divisor))
      rest = division.quotient
    }
  }

  if rest.to_u64() == 1 { factors } else { factors.times(Powers.of(rest)) }
}

// Returns the SI unit of a dimension.
pub fn Unit.standard(take measures: Dimension) -> Unit {
  Unit { dimension: measures, size: Powers.one() }
}

pub fn Unit.one() -> Unit { Unit.standard(dimension.dimensionless()) }

// Returns none unless `number` is above zero.
pub fn Unit.scaled(self, number: Ratio) -> Unit? {
  if number.is_zero() or number.is_negative() { return none }
  factors = prime_factors(number.top.magnitude).divided_by(prime_factors(number.bottom.magnitude))
  Unit { dimension: @dimension, size: @size.times(factors) }
}

pub fn Unit.times(self, other: Unit) -> Unit {
  Unit { dimension: @dimension.times(other.dimension), size: @size.times(other.size) }
}

pub fn Unit.pow(self, power: Ratio) -> Unit {
  Unit { dimension: @dimension.pow(power), size: @size.pow(power) }
}

pub fn Unit.divided_by(self, other: Unit) -> Unit { @times(other.pow(Ratio(-1))) }

// Says whether converting to this unit involves no root, and so no rounding.
pub fn Unit.is_exact(self) -> Bool { @size.exponents.all((_, exponent) => exponent.is_whole()) }

// Returns the unit's worth in SI, or none if that's out of range. The whole part of each prime's
// exponent is applied exactly, and only the root that's left is rounded.
pub fn Unit.worth(self) -> Ratio? {
  var worth = Ratio(1), bits = 0
  for prime, exponent in @size.exponents {
    whole = try exponent.floor().to_int()
    if not -max_size_bits <= whole <= max_size_bits { return none }
    bits += whole.abs() * prime.bit_length()
    if bits > max_size_bits { return none }

    base = Ratio.of_integer(prime.to_integer())
    worth = worth.times(try base.pow(whole))
    if not exponent.is_whole() {
      root = (try base.to_float()).pow(try exponent.minus(Ratio(whole)).to_float())
      worth = worth.times(try Ratio.of_float(root))
    }
  }

  worth
}

// Converts a number of these units to SI. Returns none if that's out of range.
pub fn Unit.to_si(self, number: Ratio) -> Ratio? { numbers.kept(number.times(try @worth())) }

// Converts a value in SI to a number of these units. Returns none if that's out of range.
pub fn Unit.from_si(self, value: Ratio) -> Ratio? {
  numbers.kept(try value.divided_by(try @worth()))
}

// Units, and the conversion of values to and from SI.
import big { Nat }
import ./dimension { Dimension }
import ./fractions
import ./numbers { is_short }
import ./powers { Powers }
import ./primes
import ./ratio { Ratio }
import ./reals

// `size` is the unit's worth in SI, as a product of powers of primes. That stays exact even under a
// fractional power, so two ways of writing one quantity convert to the very same number.
pub type Unit { pub readonly dimension: Dimension, size: Powers<Nat> }

// A number that's too large for an Int is divided by all up to this. If what's left is still too
// large, it stands in for a prime.
const max_trial_divisor = 10_000

// A size that takes more bits than this to write out is reported as out of range.
const max_size_bits = 100_000

fn as_int(number: Nat) -> Int? { Int.of(try number.to_u64()) }

fn prime_factors(number: Nat) -> Powers<Nat> {
  require not number.is_zero()

  var factors = Powers.one<Nat>(), rest = copy number
  for candidate in 2..=max_trial_divisor {
    if as_int(rest) is not none { break }
    divisor = Nat.from_u64(u64(candidate))
    while rest.div_rem(divisor) is some(division) and division.remainder.is_zero() {
      factors = factors.times(Powers.of(copy divisor))
      rest = division.quotient
    }
  }

  small = as_int(rest) else return factors.times(Powers.of(rest))
  for prime in primes.factors(small) {
    factors = factors.times(Powers.of(Nat.from_u64(u64(prime))))
  }

  factors
}

// Returns the SI unit of a dimension.
pub fn Unit.standard(take measures: Dimension) -> Unit {
  Unit { dimension: measures, size: Powers.one() }
}

pub fn Unit.one() -> Unit { Unit.standard(dimension.dimensionless()) }

// Returns none unless `number` is above zero.
pub fn Unit.scaled(self, number: Ratio) -> Unit? {
  if number.is_zero() or number.is_negative() { return none }
  factors = prime_factors(number.top.magnitude).divided_by(prime_factors(number.bottom.magnitude))
  Unit { dimension: @dimension, size: @size.times(factors) }
}

pub fn Unit.times(self, other: Unit) -> Unit {
  Unit { dimension: @dimension.times(other.dimension), size: @size.times(other.size) }
}

pub fn Unit.pow(self, power: Ratio) -> Unit {
  Unit { dimension: @dimension.pow(power), size: @size.pow(power) }
}

pub fn Unit.divided_by(self, other: Unit) -> Unit { @times(other.pow(Ratio(-1))) }

// Says whether converting to this unit involves no root, and so no rounding.
pub fn Unit.is_exact(self) -> Bool { @size.exponents.all((_, exponent) => exponent.is_whole()) }

// Says whether it has a root of a number that may not be prime. Its worth could then depend on how
// it was written.
pub fn Unit.has_unsure_root(self) -> Bool {
  @size.exponents.any((factor, exponent) => as_int(factor) is none and not exponent.is_whole())
}

// Returns the unit's worth in SI, or none if that's out of range. The whole part of each prime's
// exponent is applied exactly, and only the root that's left is rounded.
pub fn Unit.worth(self) -> Ratio? {
  var worth = Ratio(1), bits = 0
  for prime, exponent in @size.exponents {
    whole = try exponent.floor().to_int()
    if not -max_size_bits <= whole <= max_size_bits { return none }
    bits += whole.abs() * prime.bit_length()
    if bits > max_size_bits { return none }

    base = Ratio.of_integer(prime.to_integer())
    worth = worth.times(try base.pow(whole))
    if not exponent.is_whole() {
      root = numbers.rounded(reals.power(base, exponent.minus(Ratio(whole)))) catch _ {
        return none
      }

      worth = worth.times(root)
    }
  }

  worth
}

// Converts a number of these units to SI. Returns none if that's out of range.
pub fn Unit.to_si(self, number: Ratio) -> Ratio? {
  claim if @worth() is some(worth) and is_short(number.value().times(worth.value())) {
    result is some(value) and value.value() == number.value().times(worth.value())
  }

  numbers.kept(number.times(try @worth())) catch _ { return none }
}

// Converts a value in SI to a number of these units. Returns none if that's out of range.
pub fn Unit.from_si(self, value: Ratio) -> Ratio? {
  // Whichever unit a result is asked for in, it's the number of them that makes the same value.
  claim every count: Ratio {
    if @worth() is some(worth)
        and not worth.is_zero()
        and is_short(count.value())
        and count.value().times(worth.value()) == value.value() {
      result == count
    }
  }

  // It's never rounded, however long it is, since printing it would then round it a second time.
  claim if result is some(count) {
    @worth() is some(worth) and count.value().times(worth.value()) == value.value()
  }

  size = try @worth()
  quotient = try value.divided_by(size)
  prove every count: Ratio {
    if count.value().times(size.value()) == value.value() { count == quotient }
  } by {
    fractions.factors_cancel(count.value(), quotient.value(), size.value())
    ratio.equal_just_if_worth_the_same(count, quotient)
  }

  if numbers.is_in_range(quotient) { quotient } else { none }
}

// Converting to SI and back gives the same number, unless it's so long that it's rounded.
pub proof fn to_si_and_back(number: Ratio, unit: Unit) {
  claim if unit.worth() is some(worth)
      and not worth.is_zero()
      and is_short(number.value())
      and is_short(number.value().times(worth.value()))
      and unit.to_si(number) returns some(value)
      and unit.from_si(value) returns back {
    back == number
  }
}

// Two ways of writing one quantity convert to the very same number, even if it's rounded.
pub proof fn one_quantity_has_one_value(m: Ratio, first: Unit, n: Ratio, second: Unit) {
  claim if first.worth() is some(a)
      and second.worth() is some(b)
      and m.value().times(a.value()) == n.value().times(b.value())
      and first.to_si(m) returns one
      and second.to_si(n) returns other {
    one == other
  }

  if first.worth() is some(a)
      and second.worth() is some(b)
      and m.times(a) returns x
      and n.times(b) returns y {
    ratio.equal_just_if_worth_the_same(x, y)
  }
}

// A product of factors, each raised to an exact power, such as length^3 * time^-1.
import ./fractions { Fraction, whole }
import ./ratio { Ratio }

// No exponent is zero, so equal products are `==`.
pub type Powers<K: Key + Copy + Owned> { pub readonly exponents: Map<K, Ratio> }
  claim every _, exponent in @exponents { not exponent.is_zero() }

// The exponent of `factor`, for claims.
pub spec fn Powers.degree(self, factor: K) -> Fraction {
  if @exponents.get(factor) is some(exponent) { exponent.value() } else { whole(0) }
}

pub proof fn Powers.equal_just_if_every_degree_is(self, other: Powers<K>) {
  claim (self == other) == every factor: K { @degree(factor) == other.degree(factor) }

  prove every factor: K {
    (@exponents.get(factor) == other.exponents.get(factor))
      == (@degree(factor) == other.degree(factor))
  } by {
    if @exponents.get(factor) is some(mine) and other.exponents.get(factor) is some(theirs) {
      ratio.equal_just_if_worth_the_same(mine, theirs)
    }
  }
}

pub fn Powers.one<K: Key + Copy + Owned>() -> Powers<K> {
  claim every factor: K { result.degree(factor) == whole(0) }

  Powers { exponents: Map() }
}

pub fn Powers.of<K: Key + Copy + Owned>(take factor: K) -> Powers<K> {
  claim every other: K {
    result.degree(other) == whole(if other == factor { 1 } else { 0 })
  }

  var exponents = Map<K, Ratio>()
  exponents[factor] = Ratio(1)
  Powers { exponents }
}

pub fn Powers.is_one(self) -> Bool {
  claim result == every factor: K { @degree(factor) == whole(0) }

  @exponents.is_empty()
}

pub fn Powers.exponent(self, factor: K) -> Ratio {
  claim result.value() == @degree(factor)

  @exponents.get(factor) else Ratio.zero()
}

pub fn Powers.times(self, other: Powers<K>) -> Powers<K> {
  claim every factor: K {
    result.degree(factor) == @degree(factor).plus(other.degree(factor))
  }

  var exponents = copy @exponents
  for factor, exponent in other.exponents {
    invariant every key: K {
      if other.exponents.has(key) and not _rest.has(key) {
        (exponents.get(key)?.value() else whole(0)) == @degree(key).plus(other.degree(key))
      } else {
        exponents.get(key) == @exponents.get(key)
      }
    }

    sum = @exponent(factor).plus(exponent)
    if sum.is_zero() { _ = exponents.swap_remove(factor) } else { exponents[factor] = sum }
  }

  Powers { exponents }
}

pub fn Powers.pow(self, power: Ratio) -> Powers<K> {
  claim every factor: K {
    result.degree(factor) == @degree(factor).times(power.value())
  }

  var exponents = Map<K, Ratio>()
  for factor, exponent in @exponents {
    invariant every key: K {
      if @exponents.has(key) and not _rest.has(key) {
        (exponents.get(key)?.value() else whole(0)) == @degree(key).times(power.value())
      } else {
        not exponents.has(key)
      }
    }

    product = exponent.times(power)
    if not product.is_zero() { exponents[factor] = product }
  }

  Powers { exponents }
}

pub fn Powers.divided_by(self, other: Powers<K>) -> Powers<K> {
  claim every factor: K {
    result.degree(factor) == @degree(factor).minus(other.degree(factor))
  }

  @times(other.pow(Ratio(-1)))
}

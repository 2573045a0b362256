// A product of factors, each raised to an exact power, such as length^3 * time^-1.
import ./ratio { Ratio, is_product, is_sum }

// No exponent is zero, so equal products are `==`.
pub type Powers<K: Key + Copy + Owned> { pub readonly exponents: Map<K, Ratio> }
  claim every _, exponent in @exponents { not exponent.is_zero() }

pub fn Powers.one<K: Key + Copy + Owned>() -> Powers<K> { Powers { exponents: Map() } }

pub fn Powers.of<K: Key + Copy + Owned>(take factor: K) -> Powers<K> {
  var exponents = Map<K, Ratio>()
  exponents[factor] = Ratio(1)
  Powers { exponents }
}

pub fn Powers.is_one(self) -> Bool { @exponents.is_empty() }

pub fn Powers.exponent(self, factor: K) -> Ratio { @exponents.get(factor) else Ratio.zero() }

pub fn Powers.times(self, other: Powers<K>) -> Powers<K> {
  claim every factor: K {
    is_sum(result.exponent(factor), @exponent(factor), other.exponent(factor))
  }

  var exponents = copy @exponents
  for factor, exponent in other.exponents {
    invariant every key: K {
      if other.exponents.has(key) and not _rest.has(key) {
        is_sum(exponents.get(key) else Ratio.zero(), @exponent(key), other.exponent(key))
      } else {
        exponents.get(key) == @exponents.get(key)
      }
    }

    sum = @exponent(factor).plus(exponent)
    if sum.is_zero() { _ = exponents.swap_remove(factor) } else { exponents[factor] = sum }
  }

  Powers { exponents }
}

pub fn Powers.pow(self, power: Ratio) -> Powers<K> {
  claim every factor: K {
    is_product(result.exponent(factor), @exponent(factor), power)
  }

  var exponents = Map<K, Ratio>()
  for factor, exponent in @exponents {
    invariant every key: K {
      if exponents.get(key) is some(done) {
        @exponents.has(key) and not _rest.has(key) and is_product(done, @exponent(key), power)
      } else {
        _rest.has(key) or not @exponents.has(key) or power.is_zero()
      }
    }

    product = exponent.times(power)
    if not product.is_zero() { exponents[factor] = product }
  }

  Powers { exponents }
}

pub fn Powers.divided_by(self, other: Powers<K>) -> Powers<K> { @times(other.pow(Ratio(-1))) }

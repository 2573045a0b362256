// The dimensions of a formula's parameters, while the formula is checked without a call. Each
// unknown acts as a base dimension until an operator ties it to others. Exponents are fractions, so
// any equation that mentions an unknown can be solved for it.
import ./dimension { Dimension }

pub type Unknowns {
  pub readonly names: List<Text> = [],
  solved: Map<Text, Dimension> = Map(),  // These mention no unknown that's been solved.
}
  claim if @names.is_empty() { @solved.is_empty() }

pub fn Unknowns.new() -> Unknowns { Unknowns {} }

// `name` has to be new, and one that no unit could have.
pub fn Unknowns.add(edit self, name: Str) -> Dimension {
  @names.push(name)
  dimension.base(name)
}

fn substitute(within: Dimension, name: Str, value: Dimension) -> Dimension {
  exponent = within.exponents.get(name) else return within
  within.times(value.divided_by(dimension.base(name)).pow(exponent))
}

// Replaces each unknown that's been solved.
pub fn Unknowns.resolve(self, found: Dimension) -> Dimension {
  if @solved.is_empty() { return found }
  var resolved = copy found
  for name, _ in found.exponents {
    if @solved.get(name) is some(value) { resolved = substitute(resolved, name, value) }
  }

  resolved
}

// Makes the two the same, or returns false if no choice of the unknowns could.
pub fn Unknowns.equate(edit self, a: Dimension, b: Dimension) -> Bool {
  claim @names == old @names
  claim if @names.is_empty() { result == (a == b) }

  if a == b { return true }
  if @names.is_empty() { return false }
  gap = @resolve(a.divided_by(b))
  name = @names.last_where(unknown => gap.exponents.has(unknown)) else return gap.is_one()
  root = gap.exponent(name).inverse() else panic("no exponent is zero")
  value = dimension.base(name).divided_by(gap.pow(root))
  for _, edit earlier in @solved { earlier = substitute(earlier, name, value) }
  @solved[name] = value
  true
}

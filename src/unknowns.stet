// The dimensions of a formula's parameters, while the formula is checked without a call. Each
// unknown acts as a base dimension until an operator ties it to others. Exponents are fractions, so
// any equation that mentions an unknown can be solved for it.
import ./dimension { Dimension }
import ./numbers

pub type Unknowns {
  pub readonly names: List<Text> = [],
  solved: Map<Text, Dimension> = Map(),  // These mention no unknown that's been solved.
}
  claim if @names.is_empty() { @solved.is_empty() }

pub fn Unknowns.new() -> Unknowns { Unknowns {} }

// `name` has to be new, and one that no unit could have.
pub fn Unknowns.add(edit self, name: Str) -> Dimension {
  @names.push(name)
  dimension.base(name)
}

// Adds one for a power that only a real call can settle.
pub fn Unknowns.add_power(edit self) -> Dimension {
  @add("?{@names.count(name => name.starts_with("?")) + 1}")
}

fn substitute(within: Dimension, name: Str, value: Dimension) -> Dimension {
  exponent = within.exponents.get(name) else return within
  within.times(value.divided_by(dimension.base(name)).pow(exponent))
}

// Replaces each unknown that's been solved.
pub fn Unknowns.resolve(self, found: Dimension) -> Dimension {
  if @solved.is_empty() { return found }
  var resolved = copy found
  for name, _ in found.exponents {
    if @solved.get(name) is some(value) { resolved = substitute(resolved, name, value) }
  }

  resolved
}

// Formulas such as `g(x) = f(f(x))` double an exponent's length at each level, so a dimension with
// a very long one is left for a real call to settle.
pub fn Unknowns.shortened(edit self, found: Dimension) -> Dimension {
  is_short = @resolve(found).exponents.all((_, exponent) => numbers.is_kept_exactly(exponent))
  if is_short { found } else { @add_power() }
}

// Makes the two the same, or returns false if no choice of the unknowns could.
pub fn Unknowns.equate(edit self, a: Dimension, b: Dimension) -> Bool {
  claim @names == old @names
  claim if @names.is_empty() { result == (a == b) }

  if a == b { return true }
  if @names.is_empty() { return false }
  gap = @resolve(a.divided_by(b))
  name = @names.last_where(unknown => gap.exponents.has(unknown)) else return gap.is_one()
  root = gap.exponent(name).inverse() else panic("no exponent is zero")
  value = dimension.base(name).divided_by(gap.pow(root))
  for _, edit earlier in @solved { earlier = substitute(earlier, name, value) }
  @solved[name] = value
  true
}

// Says how some dimensions are tied to one another, without naming any unknown. Each is in terms of
// those before it, as in `#0^2*length`, or else is its own place, such as `#1`, if it's free.
pub type Shape = List<Dimension>

fn place(index: Int) -> Text { "#{index}" }

pub fn Unknowns.shape_of(self, dimensions: [Dimension]) -> Shape {
  resolved = dimensions.map(found => @resolve(found))

  // The places come first, since `equate` solves for the last unknown that it can.
  var renamed = Unknowns()
  places = List.filled_by(resolved.size, i => renamed.add(place(i)))
  for name in @names {
    if resolved.any(found => found.exponents.has(name)) { _ = renamed.add(name) }
  }

  for i, found in resolved {
    if not renamed.equate(places[i], found) { panic("a new place can be anything") }
  }

  places.map(found => renamed.resolve(found))
}

// `shape` is what an earlier call left its arguments and then its result in. Ties `arguments` in
// the same way, and returns their result. They need the shape that the earlier arguments began
// with.
pub fn Unknowns.repeat_call(edit self, shape: Shape, arguments: [Dimension]) -> Dimension {
  for i, argument in arguments {
    if not @equate(argument, filled(shape[i], arguments)) { panic("the earlier call passed") }
  }

  last = shape[arguments.size]
  if last.exponents.has(place(arguments.size)) { @add_power() } else { filled(last, arguments) }
}

fn filled(within: Dimension, arguments: [Dimension]) -> Dimension {
  var found = copy within
  for i, argument in arguments { found = substitute(found, place(i), argument) }
  found
}

// A plain model of the language, written from README.md and NOTES.md, for generated worksheets. Of
// the program, it uses only fractions and the list of operations.
import big { Integer }
import ./operations { Operation }
import ./ratio { Ratio }

pub const bases = ["mass", "length", "time", "temperature", "amount", "person"]

// There's one for each of the bases.
pub type Exponents = List<Ratio>

pub data Quantity { si: Ratio, exponents: Exponents, is_exact: Bool }

// An operator or a call has an id, by which a report's place is compared.
pub type Expression =
  | literal(Quantity)
  | parameter(Size)
  | call(id: Int, definition: Size, arguments: List<Expression>)
  | apply(id: Int, operation: Operation, operands: List<Expression>)

pub data Definition { parameter_count: Size, body: Expression }

// A trail has the id of an operator, and then those of the calls that led there.
pub type Outcome =
  | value(Quantity)
  | mismatch(trail: List<Int>, first: Exponents, second: Exponents)
  | no_answer(trail: List<Int>)
  | not_modeled  // A number is so long that the program may round it.

pub fn whole_exponents(counts: [Int]) -> Exponents { counts.map(count => Ratio(count)) }

pub fn plain() -> Exponents { whole_exponents([0; 6]) }

pub fn scaled(exponents: Exponents, factor: Ratio) -> Exponents {
  exponents.map(exponent => exponent.times(factor))
}

pub fn added(a: Exponents, b: Exponents) -> Exponents { List.filled_by(6, i => a[i].plus(b[i])) }

pub fn float(number: Ratio) -> F64 { number.to_float() else panic("it's short") }

fn alike(trail: [Int], first: Exponents, second: Exponents) -> Exponents {
  if first == second { first } else { fail Outcome.mismatch(copy trail, first, second) }
}

fn exponents_of(operation: Operation, x: Quantity, y: Quantity, trail: [Int]) -> Exponents {
  match operation {
    :negate | :abs => x.exponents
    :add | :subtract | :min | :max | :round_up | :round_down =>
      alike(trail, x.exponents, y.exponents)
    :multiply => added(x.exponents, y.exponents)
    :divide => added(x.exponents, scaled(y.exponents, Ratio(-1)))
    :sqrt => scaled(x.exponents, Ratio(1, 2))
    :cbrt => scaled(x.exponents, Ratio(1, 3))
    :ln | :log10 | :exp => alike(trail, x.exponents, plain())
    :power => {
      _ = alike(trail, y.exponents, plain())
      if y.is_exact { scaled(x.exponents, y.si) } else { alike(trail, x.exponents, plain()) }
    }
  }
}

fn exactly(number: F64) -> Ratio { Ratio.of_float(number) else fail Outcome.not_modeled }

fn nearest(number: Ratio) -> Ratio {
  size = number.top.divide_to_float(number.bottom) else fail Outcome.not_modeled
  if size.abs() < F64.smallest_normal() { Ratio(0) } else { exactly(size) }
}

// This is (1 + x/n)^n for n = 2^120, with 384 binary places.
fn exponential(x: Ratio) -> Ratio {
  if x.is_less_than(Ratio(-1000)) { return Ratio(0) }
  if Ratio(1000).is_less_than(x) { fail Outcome.not_modeled }
  one = Integer.from_int(1).shl(384)
  var size = one.add(x.abs().times(Ratio.of_integer(one.shr(120))).floor().top)
  for _ in 0..120 { size = size.mul(size).shr(384) }
  (top, bottom) = if x.is_negative() { (one, size) } else { (size, one) }
  Ratio.of_integer(top).divided_by(Ratio.of_integer(bottom)) else panic("neither is zero")
}

// Newton's method improves on a float's logarithm.
fn logarithm(x: Ratio) -> Ratio {
  var guess = exactly(float(x).ln())
  for _ in 0..2 {
    guess = guess.plus(x.times(exponential(guess.negated())).minus(Ratio(1)))
  }

  guess
}

fn rounded(value: Ratio, step: Ratio, is_up: Bool) -> Ratio? {
  if step.is_negative() { return none }
  below = (try value.divided_by(step)).floor().times(step)
  above = below.plus(step)
  (short, over) = (above.minus(value), value.minus(below))
  if over.is_zero() { return value }
  (nearest, gap) = if over.is_less_than(short) { (below, over) } else { (above, short) }
  if gap.times(Ratio(1_000_000_000_000)).is_less_than(value.abs()) { return nearest }
  if is_up { above } else { below }
}

// Tries each bit of the root in turn.
fn whole_root(number: Integer, degree: Integer) -> Ratio? {
  if number.to_int() == 1 { return Ratio(1) }
  count = try Size.of(try degree.to_int())
  if count > number.magnitude.bit_length() { return none }
  var root = Integer.from_int(0)
  for bit in reverse 0..=number.magnitude.bit_length() / count {
    larger = root.add(Integer.from_int(1).shl(bit))
    if larger.pow(count).compare(number) <= 0 { root = larger }
  }

  if root.pow(count) == number { Ratio.of_integer(root) } else { none }
}

fn power(base: Ratio, exponent: Ratio) -> Ratio? {
  if exponent.is_whole() {
    if Ratio(4).is_less_than(exponent.abs()) { fail Outcome.not_modeled }
    return base.pow(try exponent.to_int())
  }

  if base.is_negative() or (base.is_zero() and exponent.is_negative()) { return none }
  if base.is_zero() or base == Ratio(1) { return base }
  if whole_root(base.top, exponent.bottom) is some(top)
      and whole_root(base.bottom, exponent.bottom) is some(bottom) {
    if exponent.bit_length() > 10 { fail Outcome.not_modeled }
    return top.divided_by(bottom)?.pow(try exponent.top.to_int())
  }

  nearest(exponential(exponent.times(logarithm(base))))
}

// Returns none if there's no answer.
pub fn number_of(operation: Operation, x: Ratio, y: Ratio) -> Ratio? {
  match operation {
    :add => x.plus(y)
    :subtract => x.minus(y)
    :multiply => x.times(y)
    :divide => x.divided_by(y)
    :power => power(x, y)
    :negate => x.negated()
    :abs => x.abs()
    :min => if y.is_less_than(x) { y } else { x }
    :max => if y.is_less_than(x) { x } else { y }
    :round_up | :round_down => rounded(x, y, operation is :round_up)
    :sqrt => power(x, Ratio(1, 2))
    :cbrt if x.is_negative() => power(x.abs(), Ratio(1, 3))?.negated()
    :cbrt => power(x, Ratio(1, 3))
    :ln | :log10 if x.is_negative() or x.is_zero() => none
    :ln => nearest(logarithm(x))
    :log10 => nearest(try logarithm(x).divided_by(logarithm(Ratio(10))))
    :exp => nearest(exponential(x))
  }
}

// It goes on past a calculation with no answer, since a later mismatch is reported first.
type Run { definitions: read List<Definition>, first_fault: List<Int>? = none }

fn Run.apply(edit self, operation: Operation, operands: [Quantity], trail: [Int]) -> Quantity {
  (x, y) = (operands[0], operands[operands.size - 1])
  exponents = exponents_of(operation, x, y, trail)
  si = number_of(operation, x.si, y.si) else {
    if @first_fault is none { @first_fault = copy trail }
    return Quantity { si: Ratio(1), exponents, is_exact: false }
  }

  if si.bit_length() > 400 or exponents.any(exponent => exponent.bit_length() > 8) {
    fail Outcome.not_modeled
  }

  is_rounded = operation is :sqrt | :cbrt | :ln | :log10 | :exp
    or (operation is :power and not y.si.is_whole())
  Quantity { si, exponents, is_exact: x.is_exact and y.is_exact and not is_rounded }
}

fn Run.quantity(edit self, expression: Expression, arguments: [Quantity], calls: [Int]) -> Quantity
    fails Outcome {
  match expression {
    :literal(quantity) => quantity
    :parameter(index) => arguments[index]
    :call(id, definition, inner) => {
      given = inner.map(argument => @quantity(argument, arguments, calls))
      @quantity(@definitions[definition].body, given, [id] + calls)
    }
    :apply(id, operation, inner) => {
      operands = inner.map(operand => @quantity(operand, arguments, calls))
      @apply(operation, operands, [id] + calls)
    }
  }
}

pub fn outcome_of(
  definitions: List<Definition>,
  expression: Expression,
  arguments: [Quantity],
) -> Outcome {
  var run = Run { definitions }
  quantity = run.quantity(expression, arguments, []) catch stop { return stop }
  if run.first_fault is some(trail) { :no_answer(trail) } else { :value(quantity) }
}

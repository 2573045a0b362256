// The operators and built-in functions: what each asks of dimensions, and what it calculates.
import ./numbers
import ./ratio { Ratio }

pub type Rule =
  | keeps  // The result has its operand's dimension.
  | alike  // Both operands have one dimension, which is the result's too.
  | product
  | quotient
  | power
  | square_root
  | cube_root
  | plain_number  // The operand and the result are dimensionless.

pub table Operation | spelling: Str | operand_count: Size | rule: Rule {
  add               | "+"           | 2                   | :alike
  subtract          | "-"           | 2                   | :alike
  multiply          | "*"           | 2                   | :product
  divide            | "/"           | 2                   | :quotient
  power             | "^"           | 2                   | :power
  negate            | "-"           | 1                   | :keeps
  sqrt              | "sqrt"        | 1                   | :square_root
  cbrt              | "cbrt"        | 1                   | :cube_root
  abs               | "abs"         | 1                   | :keeps
  min               | "min"         | 2                   | :alike
  max               | "max"         | 2                   | :alike
  round_up          | "round_up"    | 2                   | :alike
  round_down        | "round_down"  | 2                   | :alike
  ln                | "ln"          | 1                   | :plain_number
  log10             | "log10"       | 1                   | :plain_number
  exp               | "exp"         | 1                   | :plain_number
}

pub table Fault    | message: Str {
  division_by_zero | "division by zero"
  negative_root    | "a negative number has no square root or fractional power"
  bad_logarithm    | "a logarithm needs a number above zero"
  bad_step         | "the step to round to has to be above zero"
  out_of_range     | numbers.out_of_range
}

pub fn built_in(name: Str) -> Operation? {
  Operation.all.first_where(operation => operation.spelling == name)
}

// Counts the steps in `value`. A count within a trillionth of a whole number is taken as that
// number, so that the rounding error in a square root can't turn a 12 inch duct into a 13 inch one.
fn step_count(value: Ratio, step: Ratio) -> Ratio? {
  if step.is_negative() { return none }
  count = try value.divided_by(step)
  nearest = count.plus(Ratio(1, 2)).floor()
  slack = count.abs().times(Ratio(1, 1_000_000_000_000))
  if count.minus(nearest).abs().is_less_than(slack) { nearest } else { count }
}

fn whole_power(base: Ratio, exponent: Ratio) -> Ratio? {
  count = try exponent.to_int()
  limit = 2 * numbers.max_exact_bits / max(base.bit_length(), 1)
  if -limit <= count <= limit { base.pow(count) } else { none }
}

// Returns the result if fractions alone can give it.
fn Operation.exact(self, operands: [Ratio]) -> Ratio? {
  require operands.size == @operand_count

  x = operands[0]
  match self {
    :add => x.plus(operands[1])
    :subtract => x.minus(operands[1])
    :multiply => x.times(operands[1])
    :divide => x.divided_by(operands[1])
    :power => whole_power(x, operands[1])
    :negate => x.negated()
    :abs => x.abs()
    :min => if x.is_less_than(operands[1]) { x } else { operands[1] }
    :max => if x.is_less_than(operands[1]) { operands[1] } else { x }
    :round_up => (try step_count(x, operands[1])).negated().floor().negated().times(operands[1])
    :round_down => (try step_count(x, operands[1])).floor().times(operands[1])
    :sqrt | :cbrt | :ln | :log10 | :exp => none
  }
}

// Returns the result if it involves no rounding. The checker finds exponents by this.
pub fn Operation.kept_exactly(self, operands: [Ratio]) -> Ratio? {
  number = try @exact(operands)
  if numbers.is_kept_exactly(number) { number } else { none }
}

// A zero here has underflowed, since these come from functions that are never zero.
fn in_range(float: F64) -> F64 {
  if F64.smallest_normal() <= float <= F64.max_value() { float } else { fail Fault.out_of_range }
}

fn float_power(base: Ratio, exponent: Ratio) -> F64 {
  if base.is_zero() {
    return if exponent.is_negative() { fail Fault.division_by_zero } else { 0.0 }
  }

  if base.is_negative() and not exponent.is_whole() { fail Fault.negative_root }
  size = in_range(numbers.float_of(base).abs().pow(numbers.float_of(exponent)))
  if base.is_negative() and exponent.top.magnitude.is_odd() { -size } else { size }
}

// Handles the cases in which `exact` returns none.
fn Operation.approximate(self, operands: [Ratio]) -> F64 {
  x = numbers.float_of(operands[0])
  match self {
    :divide => fail Fault.division_by_zero
    :round_up | :round_down => fail Fault.bad_step
    :power => float_power(operands[0], operands[1])
    :sqrt => if x < 0.0 { fail Fault.negative_root } else { x.sqrt() }
    :cbrt => x.cbrt()
    :ln | :log10 if x <= 0.0 => fail Fault.bad_logarithm
    :ln => x.ln()
    :log10 => x.log10()
    :exp => in_range(x.exp())
    :add | :subtract | :multiply | :negate | :abs | :min | :max => panic("these are always exact")
  }
}

// The operands and the result are in SI, and are as `numbers.kept` returns them.
pub fn Operation.calculate(self, operands: [Ratio]) -> Ratio {
  // So the power that the checker tracks is the one that's calculated.
  claim if @kept_exactly(operands) is some(number) { succeeds and result == number }

  number = @exact(operands) else Ratio.of_float(@approximate(operands)) else panic("it's finite")
  numbers.kept(number) else fail Fault.out_of_range
}

// The operators and built-in functions: what each asks of dimensions, and what it calculates.
import ./fractions { Fraction, whole }
import ./numbers { OutOfRange }
import ./ratio { Ratio }
import ./reals

pub type Rule =
  | keeps  // The result has its operand's dimension.
  | alike  // Both operands have one dimension, which is the result's too.
  | product
  | quotient
  | power
  | square_root
  | cube_root
  | plain_number  // The operand and the result are dimensionless.

pub table Operation | spelling: Str | operand_count: Size | rule: Rule {
  add               | "+"           | 2                   | :alike
  subtract          | "-"           | 2                   | :alike
  multiply          | "*"           | 2                   | :product
  divide            | "/"           | 2                   | :quotient
  power             | "^"           | 2                   | :power
  negate            | "-"           | 1                   | :keeps
  sqrt              | "sqrt"        | 1                   | :square_root
  cbrt              | "cbrt"        | 1                   | :cube_root
  abs               | "abs"         | 1                   | :keeps
  min               | "min"         | 2                   | :alike
  max               | "max"         | 2                   | :alike
  round_up          | "round_up"    | 2                   | :alike
  round_down        | "round_down"  | 2                   | :alike
  ln                | "ln"          | 1                   | :plain_number
  log10             | "log10"       | 1                   | :plain_number
  exp               | "exp"         | 1                   | :plain_number
}

pub table Fault    | message: Str {
  division_by_zero | "division by zero"
  negative_root    | "a negative number has no square root or fractional power"
  bad_logarithm    | "a logarithm needs a number above zero"
  bad_step         | "the step to round to has to be above zero"
  too_large        | numbers.out_of_range
}

pub fn built_in(name: Str) -> Operation? {
  Operation.all.first_where(operation => operation.spelling == name)
}

spec fn is_within_a_trillionth(count: Fraction, number: Int) -> Bool {
  (count.top - number * count.bottom).abs() * 1_000_000_000_000 < count.top.abs()
}

spec fn is_within_a_half(count: Fraction, number: Int) -> Bool {
  (count.top - number * count.bottom).abs() * 2 <= count.bottom
}

fn nearest_whole(count: Ratio) -> Ratio {
  claim result.value().bottom == 1 and is_within_a_half(count.value(), result.value().top)

  raised = count.plus(Ratio(1, 2))
  nearest = raised.floor()
  proof {
    (top, bottom) = (2 * count.value().top + count.value().bottom, 2 * count.value().bottom)
    number = nearest.value().top
    fractions.order_goes_by_worth(raised.value(), top, bottom, whole(number), number, 1)
    fractions.order_goes_by_worth(raised.value(), top, bottom, whole(number + 1), number + 1, 1)
  }

  nearest
}

// Takes a count that's within a trillionth of a whole number as that number, so that the rounding
// error in a square root can't turn a 12 inch duct into a 13 inch one.
fn forgiven(count: Ratio) -> Ratio {
  claim if result != count {
    result.value().bottom == 1
      and is_within_a_half(count.value(), result.value().top)
      and is_within_a_trillionth(count.value(), result.value().top)
  }

  nearest = nearest_whole(count)
  gap = count.minus(nearest).abs()
  slack = count.abs().times(Ratio(1, 1_000_000_000_000))
  proof {
    (top, bottom) = (count.value().top, count.value().bottom)
    distance = (top - nearest.value().top * bottom).abs()
    fractions.order_goes_by_worth(
      gap.value(),
      distance,
      bottom,
      slack.value(),
      top.abs(),
      bottom * 1_000_000_000_000,
    )
  }

  if gap.is_less_than(slack) { nearest } else { count }
}

// Says that `number` is the next whole number up from `count`, or is all but equal to it.
spec fn is_ceiling(number: Int, count: Fraction) -> Bool {
  (number - 1) * count.bottom < count.top
    and (count.top <= number * count.bottom or is_within_a_trillionth(count, number))
}

// Says that `number` is the next whole number down from `count`, or is all but equal to it.
spec fn is_floor(number: Int, count: Fraction) -> Bool {
  count.top < (number + 1) * count.bottom
    and (number * count.bottom <= count.top or is_within_a_trillionth(count, number))
}

// Counts the steps in `value`. Returns none unless the step is above zero.
fn step_count(value: Ratio, step: Ratio) -> Ratio? {
  claim (result is none) == (step.value().top <= 0)
  claim if result is some(count) { count.value().times(step.value()) == value.value() }

  if step.is_negative() { none } else { value.divided_by(step) }
}

// A duct is never rounded up to a size that's too small by a trillionth, or a whole step too large.
fn ceiling(count: Ratio) -> Ratio {
  claim result.value().bottom == 1 and is_ceiling(result.value().top, count.value())

  forgiven(count).negated().floor().negated()
}

fn floor(count: Ratio) -> Ratio {
  claim result.value().bottom == 1 and is_floor(result.value().top, count.value())

  forgiven(count).floor()
}

fn whole_power(base: Ratio, exponent: Ratio) -> Ratio? {
  claim if result is some(found) {
    exponent.value().bottom == 1 and base.value().has_power(exponent.value().top, found.value())
  }

  // A power of 0, 1 or -1 never grows, so only the exponent's sign and its being odd matter.
  if base.is_whole() and base.top.to_int() is some(-1..=1) and exponent.is_whole() {
    proof {
      // That goes for the top of the fraction, and for its bottom, which is 1.
      fractions.small_powers_repeat(base.value().top, exponent.value().top.abs())
      fractions.small_powers_repeat(1, exponent.value().top.abs())
    }

    return base.pow(exponent.top.sign() * if exponent.top.magnitude.is_odd() { 1 } else { 2 })
  }

  count = try exponent.to_int()
  limit = 2 * numbers.max_exact_bits / max(base.bit_length(), 1)
  if -limit <= count <= limit { base.pow(count) } else { none }
}

spec fn is_exact_result(operation: Operation, x: Fraction, y: Fraction, found: Fraction?) -> Bool {
  match operation {
    :add => found == x.plus(y)
    :subtract => found == x.minus(y)
    :multiply => found == x.times(y)
    :divide => if found is some(quotient) {
      y.top != 0 and quotient.times(y) == x
    } else {
      y.top == 0
    }
    :negate => found is some(opposite) and opposite.top == -x.top and opposite.bottom == x.bottom
    :abs => found is some(size) and size.top == x.top.abs() and size.bottom == x.bottom
    :min => found == if y.is_below(x) { y } else { x }
    :max => found == if x.is_below(y) { y } else { x }
    :round_up | :round_down if y.top <= 0 => found is none
    :round_up => any count: Fraction, steps: Fraction {
      count.times(y) == x
        and steps.bottom == 1
        and is_ceiling(steps.top, count)
        and found == steps.times(y)
    }
    :round_down => any count: Fraction, steps: Fraction {
      count.times(y) == x
        and steps.bottom == 1
        and is_floor(steps.top, count)
        and found == steps.times(y)
    }
    // That a short one is never left out is only tested.
    :power => if found is some(raised) {
      y.bottom == 1 and x.has_power(y.top, raised)
    } else {
      true
    }
    :sqrt | :cbrt | :ln | :log10 | :exp => found is none
  }
}

// Returns the result if fractions alone can give it, with no root taken.
fn Operation.exact(self, operands: [Ratio]) -> Ratio? {
  require operands.size == @operand_count
  claim is_exact_result(
    self,
    operands[0].value(),
    operands[operands.size - 1].value(),
    result?.value(),
  )

  x = operands[0]
  match self {
    :add => x.plus(operands[1])
    :subtract => x.minus(operands[1])
    :multiply => x.times(operands[1])
    :divide => x.divided_by(operands[1])
    :power => whole_power(x, operands[1])
    :negate => x.negated()
    :abs => x.abs()
    :min => if x.is_less_than(operands[1]) { x } else { operands[1] }
    :max => if x.is_less_than(operands[1]) { operands[1] } else { x }
    :round_up => ceiling(try step_count(x, operands[1])).times(operands[1])
    :round_down => floor(try step_count(x, operands[1])).times(operands[1])
    :sqrt | :cbrt | :ln | :log10 | :exp => none
  }
}

// Returns the result if it involves no root and no rounding. The checker finds exponents by this.
pub fn Operation.kept_exactly(self, operands: [Ratio]) -> Ratio? {
  require operands.size == @operand_count
  claim if result is some(number) {
    is_exact_result(self, operands[0].value(), operands[operands.size - 1].value(), number.value())
  }

  // The dimension rules call this too, so it mustn't give up on a short fraction.
  claim if @exact(operands) is some(number) {
    result == if numbers.is_short(number.value()) { number } else { none }
  }

  number = try @exact(operands)
  if numbers.is_kept_exactly(number) { number } else { none }
}

fn power_of_exact_root(base: Ratio, exponent: Ratio) -> Ratio? {
  whole_power(try reals.exact_root(base, exponent.bottom), Ratio.of_integer(exponent.top))
}

fn any_power(base: Ratio, exponent: Ratio) -> Ratio {
  if base.is_zero() {
    return if exponent.is_negative() { fail Fault.division_by_zero } else { base }
  }

  if base.is_negative() and not exponent.is_whole() { fail Fault.negative_root }
  size = power_of_exact_root(base.abs(), exponent)
    else numbers.rounded(reals.power(base.abs(), exponent))
  if base.is_negative() and exponent.top.magnitude.is_odd() { size.negated() } else { size }
}

// Handles the cases in which `exact` returns none. Fails with a Fault, or if it's out of range.
fn Operation.approximate(self, operands: [Ratio]) -> Ratio {
  x = operands[0]
  match self {
    :divide => fail Fault.division_by_zero
    :round_up | :round_down => fail Fault.bad_step
    :power => any_power(x, operands[1])
    :sqrt => any_power(x, Ratio(1, 2))
    :cbrt if x.is_negative() => any_power(x.abs(), Ratio(1, 3)).negated()
    :cbrt => any_power(x, Ratio(1, 3))
    :ln | :log10 if x.is_negative() or x.is_zero() => fail Fault.bad_logarithm
    :ln => numbers.rounded(reals.ln(x))
    :log10 => numbers.rounded(reals.log10(x))
    :exp => numbers.rounded(reals.exp(x))
    :add | :subtract | :multiply | :negate | :abs | :min | :max => panic("these are always exact")
  }
}

// The operands and the result are in SI, and are as `numbers.kept` returns them. A result that's
// too close to zero for that becomes 0, so that a term which dies away doesn't stop the run.
pub fn Operation.calculate(self, operands: [Ratio]) -> Ratio {
  require operands.size == @operand_count

  // So the power that the checker tracks is the one that's calculated.
  claim if @kept_exactly(operands) is some(number) { succeeds and result == number }

  // No number is made up for these.
  claim if self is :divide and operands[1].value().top == 0 { fails :division_by_zero }
  claim if self is :round_up | :round_down and operands[1].value().top <= 0 { fails :bad_step }
  claim if self is :ln | :log10 and operands[0].value().top <= 0 { fails :bad_logarithm }
  claim if self is :sqrt and operands[0].value().top < 0 { fails :negative_root }
  claim if self is :power and operands[0].value().top < 0 and operands[1].value().bottom != 1 {
    fails :negative_root
  }

  claim if self is :power and operands[0].value().top == 0 and operands[1].value().top < 0 {
    fails :division_by_zero
  }

  // An exact result isn't refused for being small.
  claim if @exact(operands) is some(number) and number.value().top.abs() < number.value().bottom {
    succeeds
  }

  numbers.kept(@exact(operands) else @approximate(operands)) catch OutOfRange(end) {
    match end {
      :too_close_to_zero => Ratio.zero()
      :too_large => fail Fault.too_large
    }
  }
}

// What it means for a worksheet to have no mismatch. The checker is proved against this, so it
// shares none of the checker's code. None of it is built.
//
// Two dimensions differ just if the exponent of some base does. So the rules follow one base, such
// as "length", at a time, and a worksheet has to keep them for every base.
part proofs/dimension_rules

import ./dimension { Dimension }
import ./fractions { Fraction, fraction, whole }
import ./operations { Operation }
import ./problem { Span }
import ./ratio { Ratio }
import ./sheet { Literal, Sheet, Step }

pub spec data Measure {
  degree: Fraction,  // The exponent of the base in an expression's dimension.
  exact: Ratio?,     // The expression's value, if it may be used as an exponent.
}

// Returns none for a mismatch.
spec fn degree_of(operation: Operation, operands: [Measure]) -> Fraction? {
  require operands.size == operation.operand_count

  (first, last) = (operands[0], operands[operands.size - 1])
  match operation {
    :negate | :abs => first.degree
    :add | :subtract | :min | :max | :round_up | :round_down => if first.degree == last.degree {
      first.degree
    } else {
      none
    }
    :multiply => first.degree.plus(last.degree)
    :divide => first.degree.minus(last.degree)
    :sqrt => first.degree.times(fraction(1, 2))
    :cbrt => first.degree.times(fraction(1, 3))
    :ln | :log10 | :exp => if first.degree == whole(0) { whole(0) } else { none }
    :power if last.degree != whole(0) => none
    :power => match last.exact {
      some(exponent) => first.degree.times(exponent.value())
      none => if first.degree == whole(0) { whole(0) } else { none }
    }
  }
}

spec fn exact_of(operation: Operation, operands: [Measure]) -> Ratio? {
  require operands.size == operation.operand_count

  first = try operands[0].exact
  if operands.size == 1 { return operation.kept_exactly([first]) }
  operation.kept_exactly([first, try operands[1].exact])
}

// Returns none for a mismatch.
pub spec fn measure_of(operation: Operation, operands: [Measure]) -> Measure? {
  require operands.size == operation.operand_count

  Measure { degree: try degree_of(operation, operands), exact: exact_of(operation, operands) }
}

// The operands stand for the need, the column that it's compared with and the column that's wanted.
// Returns none for a mismatch.
pub spec fn pick_measure(operands: [Measure]) -> Measure? {
  require operands.size == 3

  if operands[0].degree != operands[1].degree { return none }
  Measure { degree: operands[2].degree, exact: none }
}

// The worksheet, and the base that's being followed through it.
pub data View { sheet: Sheet, base: Text }

pub spec type Stop =
  // The operator, and then the calls that led there, innermost first.
  | mismatch(trail: List<Span>)
  | malformed  // A name, a parameter or an operand is missing.
  | too_deep   // Calls went deeper than `depth`, so nothing is known.

pub spec fn literal_measure(literal: Literal, base: Text) -> Measure {
  is_plain = every any_base: Text { literal.dimension.degree(any_base) == whole(0) }
  Measure {
    degree: literal.dimension.degree(base),
    exact: if literal.is_exact and is_plain { literal.value } else { none },
  }
}

// A call means its definition's body, with the operands for arguments. Nothing is remembered.
spec fn step_measure(
  view: View,
  depth: Int,
  step: Step,
  operands: [Measure],
  arguments: [Measure],
) -> Measure fails Stop {
  decreases (max(depth, 0), 0, 0)

  if operands.size != step.operand_count() { fail :malformed }
  match step.action {
    :literal(literal) => literal_measure(literal, view.base)
    :parameter(index) => arguments.get(index) else fail :malformed
    :apply(operation) => measure_of(operation, operands) else fail :mismatch([step.at])
    :pick(_, _) => pick_measure(operands) else fail :mismatch([step.at])
    :reference(_) => fail :malformed
    :call(name, _) => {
      definition = view.sheet.definitions.get(name) else fail :malformed
      if depth <= 0 { fail :too_deep }
      body_measure(view, depth - 1, definition.body, operands) catch stop {
        fail if stop is :mismatch(trail) { :mismatch(trail + [step.at]) } else { stop }
      }
    }
  }
}

spec fn stack_after(view: View, depth: Int, steps: [Step], arguments: [Measure]) -> [Measure]
    fails Stop {
  decreases (max(depth, 0), 1, steps.size)

  step = steps.last() else return []
  stack = stack_after(view, depth, steps[..steps.size - 1], arguments)
  rest = stack.size - step.operand_count()
  if rest < 0 { fail :malformed }
  stack[..rest] + [step_measure(view, depth, step, stack[rest..], arguments)]
}

spec fn body_measure(view: View, depth: Int, body: [Step], arguments: [Measure]) -> Measure
    fails Stop {
  decreases (max(depth, 0), 2, 0)

  stack_after(view, depth, body, arguments).first() else fail :malformed
}

// Says that an expression outside any formula has this dimension, and no mismatch, however deep its
// calls are followed.
pub spec fn has_dimension(sheet: Sheet, body: [Step], expected: Dimension) -> Bool {
  opaque
  every base: Text, depth: Int {
    view = View { sheet, base }
    body_measure(view, depth, body, []) fails :too_deep
      or body_measure(view, depth, body, []) returns found and found.degree == expected.degree(base)
  }
}

// Says that the rules find a mismatch in `body`, at the operator and by the calls in `trail`.
pub spec fn mismatches(view: View, body: [Step], arguments: [Measure], trail: [Span]) -> Bool {
  opaque
  every depth: Int {
    body_measure(view, depth, body, arguments) fails stop and stop.is_at(trail)
  }
}

spec fn Stop.is_at(self, trail: [Span]) -> Bool { self is :too_deep or self == :mismatch(trail) }

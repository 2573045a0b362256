// What it means for a worksheet to have no mismatch. The checker is proved against this, so it
// shares none of the checker's code. None of it is built.
//
// Two dimensions differ just if the exponent of some base does. So the rules follow one base, such
// as "length", at a time, and a worksheet has to keep them for every base.
import ./fractions { Fraction, fraction, whole }
import ./operations { Operation }
import ./ratio { Ratio }

pub spec data Measure {
  degree: Fraction,  // The exponent of the base in an expression's dimension.
  exact: Ratio?,     // The expression's value, if it may be used as an exponent.
}

// Returns none for a mismatch.
spec fn degree_of(operation: Operation, operands: [Measure]) -> Fraction? {
  require operands.size == operation.operand_count

  (first, last) = (operands[0], operands[operands.size - 1])
  match operation {
    :negate | :abs => first.degree
    :add | :subtract | :min | :max | :round_up | :round_down => if first.degree == last.degree {
      first.degree
    } else {
      none
    }
    :multiply => first.degree.plus(last.degree)
    :divide => first.degree.minus(last.degree)
    :sqrt => first.degree.times(fraction(1, 2))
    :cbrt => first.degree.times(fraction(1, 3))
    :ln | :log10 | :exp => if first.degree == whole(0) { whole(0) } else { none }
    :power if last.degree != whole(0) => none
    :power => match last.exact {
      some(exponent) => first.degree.times(exponent.value())
      none => if first.degree == whole(0) { whole(0) } else { none }
    }
  }
}

spec fn exact_of(operation: Operation, operands: [Measure]) -> Ratio? {
  require operands.size == operation.operand_count

  first = try operands[0].exact
  if operands.size == 1 { return operation.kept_exactly([first]) }
  operation.kept_exactly([first, try operands[1].exact])
}

// Returns none for a mismatch.
pub spec fn measure_of(operation: Operation, operands: [Measure]) -> Measure? {
  require operands.size == operation.operand_count

  Measure { degree: try degree_of(operation, operands), exact: exact_of(operation, operands) }
}

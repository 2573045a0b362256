// The dimension of an operation's result, given its operands'.
import ./dimension { Dimension, describe, dimensionless }
import ./numbers
import ./operations { Operation }
import ./problem { Problem, Span }
import ./ratio { Ratio }

// What's known of an expression's value. It matters only if that's used as an exponent.
pub type Constant = exact(Ratio) | inexact

// What the checker knows about an expression.
pub data Fact { dimension: Dimension, constant: Constant }

fn mismatch(at: Span, message: Str, first: (Str, Dimension), second: (Str, Dimension)) -> Problem {
  width = max(first.0.size, second.0.size) + 1
  details = [first, second].map(((role, found)) => "{"{role}:".pad_end(width)} {describe(found)}")
  Problem(at, message, details)
}

// Fails unless the two dimensions are the same. Each comes with its role, for the report.
pub fn require_same(at: Span, message: Str, first: (Str, Dimension), second: (Str, Dimension)) {
  if first.1 != second.1 { fail mismatch(at, message, first, second) }
}

fn power_dimension(at: Span, base: Dimension, exponent: Fact) -> Dimension {
  require_same(
    at,
    "`^` needs a dimensionless exponent",
    ("exponent", exponent.dimension),
    ("needed", dimensionless()),
  )
  match exponent.constant {
    :exact(power) => base.pow(power)
    :inexact => {
      require_same(
        at,
        "`^` needs a dimensionless base, unless its exponent is an exact fraction such as 0.65 or (1/3)",
        ("base", base),
        ("needed", dimensionless()),
      )
      dimensionless()
    }
  }
}

fn result_dimension(operation: Operation, at: Span, operands: [Fact]) -> Dimension {
  require operands.size == operation.operand_count

  first = operands[0].dimension
  match operation.rule {
    :keeps => first
    :alike => {
      message = "`{operation.spelling}` needs two values of the same dimension"
      require_same(at, message, ("left", first), ("right", operands[1].dimension))
      first
    }
    :product => first.times(operands[1].dimension)
    :quotient => first.divided_by(operands[1].dimension)
    :power => power_dimension(at, first, operands[1])
    :square_root => first.pow(Ratio(1, 2))
    :cube_root => first.pow(Ratio(1, 3))
    :plain_number => {
      message = "`{operation.spelling}` needs a dimensionless value"
      require_same(at, message, ("given", first), ("needed", dimensionless()))
      dimensionless()
    }
  }
}

fn result_constant(operation: Operation, operands: [Fact]) -> Constant {
  known = operands.filter_map(fact => if fact.constant is :exact(number) { number } else { none })
  if known.size < operands.size { return :inexact }
  number = operation.exact(known) else return :inexact
  if numbers.is_kept_exactly(number) { :exact(number) } else { :inexact }
}

// Fails with a problem at `at` if the operands don't suit the operation.
pub fn infer(operation: Operation, at: Span, operands: [Fact]) -> Fact {
  Fact {
    dimension: result_dimension(operation, at, operands),
    constant: result_constant(operation, operands),
  }
}

// The dimension of an operation's result, given its operands'.
import ./dimension { Dimension, describe, dimensionless }
import ./dimension_rules { Measure, measure_of, pick_measure }
import ./fractions { whole }
import ./operations { Operation }
import ./problem { Problem, Span }
import ./ratio { Ratio }
import ./unknowns { Unknowns }

// What's known of an expression's value. It matters only if that's used as an exponent.
pub type Constant =
  | exact(Ratio)
  | inexact
  | pending  // It depends on a parameter of a formula that's being checked without a call.

// What the checker knows about an expression.
pub data Fact { dimension: Dimension, constant: Constant }

pub spec fn Constant.exact_value(self) -> Ratio? {
  if self is :exact(number) { number } else { none }
}

// A fact as the rules for one base see it.
pub spec fn Fact.measure(self, base: Text) -> Measure {
  Measure { degree: @dimension.degree(base), exact: @constant.exact_value() }
}

pub spec fn measures(facts: [Fact], base: Text) -> [Measure] {
  facts.map(fact => fact.measure(base))
}

// Says that these facts come from real arguments, and not from a formula that's checked on its own.
pub spec fn are_known(facts: [Fact]) -> Bool {
  every fact in facts { fact.constant is not :pending }
}

// A dimension, and what to call it in a report.
type Side = (Str, Dimension)

pub fn mismatch(unknowns: Unknowns, at: Span, message: Str, first: Side, second: Side) -> Problem {
  width = max(first.0.size, second.0.size) + 1
  details = [first, second].map(((role, found)) => {
    "{"{role}:".pad_end(width)} {describe(unknowns.resolve(found))}"
  })

  Problem(at, message, details)
}

// Fails unless the two dimensions are the same, or can be made so.
pub fn require_same(edit unknowns: Unknowns, at: Span, message: Str, first: Side, second: Side) {
  claim unknowns.names == (old unknowns).names
  claim if unknowns.names.is_empty() { succeeds == (first.1 == second.1) }
  claim if unknowns.names.is_empty() {
    succeeds == every base: Text { first.1.degree(base) == second.1.degree(base) }
  } by {
    first.1.equal_just_if_every_degree_is(second.1)
  }

  claim if fails problem { problem.at == at and problem.calls.is_empty() }

  if not unknowns.equate(first.1, second.1) { fail mismatch(unknowns, at, message, first, second) }
}

fn require_plain(edit unknowns: Unknowns, at: Span, message: Str, side: Side) {
  claim unknowns.names == (old unknowns).names
  claim if unknowns.names.is_empty() {
    succeeds == every base: Text { side.1.degree(base) == whole(0) }
  }

  claim if fails problem { problem.at == at and problem.calls.is_empty() }

  require_same(edit unknowns, at, message, side, ("needed", dimensionless()))
}

fn power_dimension(
  edit unknowns: Unknowns,
  at: Span,
  base: Dimension,
  exponent: Fact,
) -> Dimension {
  require_plain(
    edit unknowns,
    at,
    "`^` needs a dimensionless exponent",
    ("exponent", exponent.dimension),
  )
  match exponent.constant {
    :exact(power) => base.pow(power)
    :inexact => {
      message = "`^` needs a dimensionless base, unless the exponent is an exact fraction like 0.65 or (1/3)"
      require_plain(edit unknowns, at, message, ("base", base))
      dimensionless()
    }
    :pending if unknowns.resolve(base).is_one() => dimensionless()
    :pending => unknowns.add_power()
  }
}

fn result_dimension(
  edit unknowns: Unknowns,
  operation: Operation,
  at: Span,
  operands: [Fact],
) -> Dimension {
  require operands.size == operation.operand_count

  first = operands[0].dimension
  match operation.rule {
    :keeps => first
    :alike => {
      message = "`{operation.spelling}` needs two values of the same dimension"
      require_same(edit unknowns, at, message, ("left", first), ("right", operands[1].dimension))
      first
    }
    :product => first.times(operands[1].dimension)
    :quotient => first.divided_by(operands[1].dimension)
    :power => power_dimension(edit unknowns, at, first, operands[1])
    :square_root => first.pow(Ratio(1, 2))
    :cube_root => first.pow(Ratio(1, 3))
    :plain_number => {
      message = "`{operation.spelling}` needs a dimensionless value"
      require_plain(edit unknowns, at, message, ("given", first))
      dimensionless()
    }
  }
}

fn result_constant(operation: Operation, operands: [Fact]) -> Constant {
  if operands.any(fact => fact.constant is :inexact) { return :inexact }
  known = operands.filter_map(fact => if fact.constant is :exact(number) { number } else { none })
  if known.size < operands.size { return :pending }
  if operation.kept_exactly(known) is some(number) { :exact(number) } else { :inexact }
}

// Fails with a problem at `at` if the operands don't suit the operation.
pub fn infer(edit unknowns: Unknowns, operation: Operation, at: Span, operands: [Fact]) -> Fact {
  require operands.size == operation.operand_count

  spec is_known = (old unknowns).names.is_empty() and are_known(operands)
  claim if not (old unknowns).names.is_empty() { not unknowns.names.is_empty() }
  claim if is_known { unknowns.names.is_empty() }
  claim if is_known and succeeds { result.constant is not :pending }

  // Every operation gives the dimension that the rules do, and refuses only what they refuse. Only
  // a power needs to know its operands' values for that.
  spec is_settled = is_known or ((old unknowns).names.is_empty() and operation is not :power)
  claim if is_settled and succeeds {
    every base: Text {
      measure_of(operation, measures(operands, base)) == result.measure(base)
    }
  }

  claim if is_settled and fails {
    any base: Text { measure_of(operation, measures(operands, base)) is none }
  }

  claim if fails problem { problem.at == at and problem.calls.is_empty() }

  Fact {
    dimension: result_dimension(edit unknowns, operation, at, operands),
    constant: result_constant(operation, operands),
  }
}

// Fails with a problem at `at` unless the need suits the column that it's compared with.
pub fn infer_pick(edit unknowns: Unknowns, at: Span, operands: [Fact]) -> Fact {
  require operands.size == 3

  spec is_known = (old unknowns).names.is_empty()
  claim unknowns.names == (old unknowns).names
  claim if succeeds { result.constant is :inexact }
  claim if is_known and succeeds {
    every base: Text {
      pick_measure(measures(operands, base)) == result.measure(base)
    }
  }

  claim if is_known and fails {
    any base: Text { pick_measure(measures(operands, base)) is none }
  }

  claim if fails problem { problem.at == at and problem.calls.is_empty() }

  require_same(
    edit unknowns,
    at,
    "the need and the first column of `pick` must have the same dimension",
    ("need", operands[0].dimension),
    ("column", operands[1].dimension),
  )
  Fact { dimension: operands[2].dimension, constant: :inexact }
}

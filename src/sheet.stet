// A worksheet, once it has been read.
import ./dimension { Dimension }
import ./operations { Operation }
import ./problem { Problem, Span }
import ./ratio { Ratio }
import ./units { Unit }

// A number and its unit, converted to SI. Nothing after the parser knows which unit it had.
pub data Literal { value: Ratio, dimension: Dimension, is_exact: Bool }

pub type Action =
  | literal(Literal)
  | parameter(index: Size)
  | call(name: Text, argument_count: Size)  // A named value is a call with no arguments.
  | apply(Operation)

// An expression is a list of steps in postfix order. Each takes its operands from the top of a
// stack and leaves its result there, so even a very long sum needs no recursion.
pub data Step { action: Action, at: Span }

pub fn Step.operand_count(self) -> Size {
  match @action {
    :literal(_) | :parameter(_) => 0
    :call(_, argument_count) => argument_count
    :apply(operation) => operation.operand_count
  }
}

// A formula, or a named value if it has no parameters.
pub data Definition { at: Span, parameters: List<Text>, body: List<Step> }

// A unit that a result is wanted in.
pub data Target { unit: Unit, text: Text, at: Span }

// A `show` line. `label` is the expression as it was written.
pub data Request { label: Text, body: List<Step>, targets: List<Target> }

pub data Sheet { definitions: Map<Text, Definition> = Map(), requests: List<Request> = [] }

// Fails unless `name` was given as many arguments as it takes.
pub fn match_arguments(name: Str, at: Span, wanted: Size, given: Size) {
  if given == wanted { return }
  if wanted == 0 {
    fail Problem(at, "`{name}` isn't a formula. To multiply, write `{name} * (…)`")
  }

  fail Problem(
    at,
    "`{name}` takes {wanted.with_noun("argument", "arguments")}, but has {given} here",
  )
}

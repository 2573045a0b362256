// Follows an expression, and the real calls that it makes, to find its dimension. A call is checked
// by following the formula's body with the dimensions of that call's arguments, so formulas need no
// annotations, and a mismatch is found at the operator itself.
part lone_formulas, proofs/walks

import ./dimension { Dimension }
import ./dimension_rules {
  Measure, View, gives, has_dimension, mismatches, step_gives, step_mismatches, steps_give,
}
import ./inference { Constant, Fact, are_known, measures }
import ./problem { Call, Problem, Span }
import ./ratio { Ratio }
import ./sheet { Literal, Definition, Request, Sheet, Step }
import ./unknowns { Shape, Unknowns }

// Says that `body` really has a mismatch at the operator, and by the calls, that `trail` points to.
pub spec fn is_blamed(sheet: Sheet, body: [Step], arguments: [Fact], trail: [Span]) -> Bool {
  any base: Text {
    mismatches(View { sheet, base }, body, measures(arguments, base), trail)
  }
}

pub spec fn is_bad_request(sheet: Sheet, request: Request, problem: Problem) -> Bool {
  is_blamed(sheet, request.body, [], problem.trail()) or any found: Dimension {
    has_dimension(sheet, request.body, found) and any target in request.targets {
      problem.at == target.at and found != target.unit.dimension
    }
  }
}

pub spec fn can_be_shown(sheet: Sheet, request: Request, found: Dimension) -> Bool {
  has_dimension(sheet, request.body, found)
    and every target in request.targets { found == target.unit.dimension }
}

// A formula's name and all that's known of its arguments, in a form that can be a key.
type CallKey = (Text, List<(List<(Text, Ratio)>, Constant)>)

// The check of one named value or request, or of all the formulas on their own.
pub type Walk {
  sheet: read Sheet,
  values: read Map<Text, Fact>,
  unknowns: Unknowns = Unknowns(),
  // Without these, nested calls could take exponential time.
  finished_calls: Map<CallKey, Fact> = Map(),
  finished_shapes: Map<CallKey, (Shape, Constant)> = Map(),
}

// `values` has the named values that have been checked so far.
pub fn Walk.new(sheet: Sheet, values: Map<Text, Fact>) -> Walk { Walk { sheet, values } }

fn literal_fact(literal: Literal) -> Fact {
  claim result.constant is not :pending
  claim every base: Text {
    result.measure(base) == dimension_rules.literal_measure(literal, base)
  }

  is_constant = literal.is_exact and literal.dimension.is_one()
  Fact {
    dimension: literal.dimension,
    constant: if is_constant { :exact(literal.value) } else { :inexact },
  }
}

pub fn Walk.follow(edit self, body: [Step], arguments: [Fact]) -> Fact {
  claim identical(@sheet, old @sheet)
  claim if (old self).is_sound() and are_known(arguments) and succeeds {
    @is_sound() and is_right(@sheet, body, arguments, result)
  }

  claim if (old self).is_sound() and are_known(arguments) and fails problem {
    is_blamed(@sheet, body, arguments, problem.trail())
  }

  spec (worksheet, is_known) = (@sheet, @is_sound() and are_known(arguments))
  var stack = List<Fact>()
  for done, step in body {
    invariant if is_known {
      @is_sound() and are_known(stack) and is_stacked(worksheet, body[..done], arguments, stack)
    }

    operands = stack.split_off(stack.size - step.operand_count())
    fact = @take_step(step, operands, arguments) catch e {
      proof if is_known {
        body_is_blamed(worksheet, body, done, arguments, stack, operands, e.trail())
      }

      fail e
    }

    proof if is_known {
      stacks_next(worksheet, body, done, arguments, stack, operands, fact)
    }

    stack.push(fact)
  }

  proof if is_known and stack.size > 0 { all_is_stacked(worksheet, body, arguments, stack) }
  stack[0]
}

fn Walk.take_step(edit self, step: Step, operands: [Fact], arguments: [Fact]) -> Fact {
  proved require operands.size == step.operand_count()
  claim identical(@sheet, old @sheet)
  claim if (old self).is_sound() and are_known(operands) and are_known(arguments) and succeeds {
    @is_sound() and is_right_step(@sheet, step, operands, arguments, result)
  } by {
    steps_are_right(@sheet, step, operands, arguments, result)
  }

  claim if (old self).is_sound() and are_known(operands) and fails problem {
    is_blamed_step(@sheet, step, operands, arguments, problem.trail())
  }

  spec is_known = @is_sound() and are_known(operands)
  match step.action {
    :literal(literal) => literal_fact(literal)
    :parameter(index) => arguments[index]
    :call(name, 0) => @values[name]
    :call(name, _) => @call(name, operands) catch e {
      proof if is_known {
        call_is_blamed(@sheet, step, name, operands, arguments, e.trail())
      }

      fail e.inside(Call { at: step.at, text: @call_text(name, operands) })
    }
    :apply(operation) => inference.infer(edit @unknowns, operation, step.at, operands)
    :pick(_, _) => inference.infer_pick(edit @unknowns, step.at, operands)
    :reference(_) => panic("names.resolve leaves no reference")
  }
}

fn call_key(name: Str, arguments: [Fact]) -> CallKey {
  claim result.0 == name
  claim every base: Text { key_measures(result, base) == measures(arguments, base) }

  (name, arguments.map(fact => (dimension.terms(fact.dimension), fact.constant)))
}

fn Walk.call(edit self, name: Str, arguments: [Fact]) -> Fact {
  claim identical(@sheet, old @sheet)
  claim if (old self).is_sound() and are_known(arguments) and succeeds {
    @is_sound() and is_right_call(@sheet, name, arguments, result)
  }

  claim if (old self).is_sound() and are_known(arguments) and fails problem {
    @sheet.definitions.get(name) is some(formula)
      and is_blamed(@sheet, formula.body, arguments, problem.trail())
  }

  if not @unknowns.names.is_empty() { return @call_with_unknowns(name, arguments) }
  key = call_key(name, arguments)
  if @finished_calls.get(key) is some(fact) { return fact }

  formula = @sheet.definitions[name]
  result = @follow(formula.body, arguments)
  @finished_calls[key] = result
  result
}

fn Walk.call_text(self, name: Str, arguments: [Fact]) -> Text {
  parameters = @sheet.definitions[name].parameters
  given = List.filled_by(parameters.size, i => {
    "{parameters[i]}: {dimension.makeup(@unknowns.resolve(arguments[i].dimension))}"
  })

  "{name}({given.join(", ")})"
}

pub fn Walk.check_request(edit self, request: Request) -> Dimension {
  claim if (old self).is_sound() and succeeds { can_be_shown(old @sheet, request, result) }
  claim if (old self).is_sound() and fails problem { is_bad_request(old @sheet, request, problem) }

  spec is_known = @is_sound()
  fact = @follow(request.body, [])
  proof if is_known { right_facts_have_dimensions(@sheet, request.body, fact) }
  found = fact.dimension
  for target in request.targets {
    inference.require_same(
      edit @unknowns,
      target.at,
      "this result can't be shown in {target.text}",
      ("result", copy found),
      ("unit", target.unit.dimension),
    )
  }

  found
}

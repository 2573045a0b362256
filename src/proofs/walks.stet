// Why a walk follows dimension_rules. Each word here says of a Fact, for every base at once, what
// those rules say of a Measure.
part of walks

pub spec fn is_right(sheet: Sheet, body: [Step], arguments: [Fact], fact: Fact) -> Bool {
  fact.constant is not :pending and every base: Text {
    gives(View { sheet, base }, body, measures(arguments, base), fact.measure(base))
  }
}

spec fn is_right_call(sheet: Sheet, name: Text, arguments: [Fact], fact: Fact) -> Bool {
  sheet.definitions.get(name) is some(definition)
    and is_right(sheet, definition.body, arguments, fact)
}

spec fn is_right_step(
  sheet: Sheet,
  step: Step,
  operands: [Fact],
  arguments: [Fact],
  fact: Fact,
) -> Bool {
  fact.constant is not :pending and every base: Text {
    step_gives(
      View { sheet, base },
      step,
      measures(operands, base),
      measures(arguments, base),
      fact.measure(base),
    )
  }
}

spec fn is_stacked(sheet: Sheet, steps: [Step], arguments: [Fact], stack: [Fact]) -> Bool {
  every base: Text {
    steps_give(View { sheet, base }, steps, measures(arguments, base), measures(stack, base))
  }
}

pub spec fn are_right_values(sheet: Sheet, values: Map<Text, Fact>) -> Bool {
  every name, fact in values { is_right_call(sheet, name, [], fact) }
}

spec fn key_measures(key: CallKey, base: Text) -> [Measure] {
  key.1.map(argument => Measure {
    degree: dimension.degree_in(argument.0, base),
    exact: argument.1.exact_value(),
  })
}

// Says that the walk has no unknowns, and that all it remembers is what the rules would find again.
pub spec fn Walk.is_sound(self) -> Bool {
  @unknowns.names.is_empty()
    and are_right_values(@sheet, @values)
    and every key, fact in @finished_calls {
      fact.constant is not :pending
        and @sheet.definitions.get(key.0) is some(formula)
        and every base: Text {
          gives(
            View { sheet: @sheet, base },
            formula.body,
            key_measures(key, base),
            fact.measure(base),
          )
        }
    }
}

proof fn stacks_next(
  sheet: Sheet,
  body: [Step],
  done: Int,
  arguments: [Fact],
  rest: [Fact],
  operands: [Fact],
  fact: Fact,
) {
  require 0 <= done < body.size, operands.size == body[done].operand_count()
  require is_stacked(sheet, body[..done], arguments, rest + operands)
  require is_right_step(sheet, body[done], operands, arguments, fact)
  claim is_stacked(sheet, body[..done + 1], arguments, rest + [fact])

  prove every base: Text {
    steps_give(
      View { sheet, base },
      body[..done + 1],
      measures(arguments, base),
      measures(rest + [fact], base),
    )
  } by {
    prove measures(rest + operands, base) == measures(rest, base) + measures(operands, base)
  }
}

proof fn all_is_stacked(sheet: Sheet, body: [Step], arguments: [Fact], stack: [Fact]) {
  require stack.size > 0, are_known(stack), is_stacked(sheet, body, arguments, stack)
  claim is_right(sheet, body, arguments, stack[0])
}

proof fn steps_are_right(
  sheet: Sheet,
  step: Step,
  operands: [Fact],
  arguments: [Fact],
  fact: Fact,
) {
  require operands.size == step.operand_count(), fact.constant is not :pending
  require match step.action {
    :literal(literal) => every base: Text {
      fact.measure(base) == dimension_rules.literal_measure(literal, base)
    }
    :parameter(index) => index < arguments.size and identical(fact, arguments[index])
    :call(name, _) => is_right_call(sheet, name, operands, fact)
    :apply(operation) => every base: Text {
      dimension_rules.measure_of(operation, measures(operands, base)) == fact.measure(base)
    }
    :pick(_, _) => every base: Text {
      dimension_rules.pick_measure(measures(operands, base)) == fact.measure(base)
    }
    :reference(_) => false
  }

  claim is_right_step(sheet, step, operands, arguments, fact)
}

pub proof fn right_facts_have_dimensions(sheet: Sheet, body: [Step], fact: Fact) {
  require is_right(sheet, body, [], fact)
  claim has_dimension(sheet, body, fact.dimension)

  dimension_rules.measures_make_a_dimension(
    sheet,
    body,
    fact.dimension,
    fact.constant.exact_value(),
  )
}

spec fn is_blamed_step(
  sheet: Sheet,
  step: Step,
  operands: [Fact],
  arguments: [Fact],
  trail: [Span],
) -> Bool {
  any base: Text {
    step_mismatches(
      View { sheet, base },
      step,
      measures(operands, base),
      measures(arguments, base),
      trail,
    )
  }
}

proof fn call_is_blamed(
  sheet: Sheet,
  step: Step,
  name: Text,
  operands: [Fact],
  arguments: [Fact],
  trail: [Span],
) {
  require step.action is :call(callee, count) and callee == name and count == operands.size
  require sheet.definitions.has(name),
    is_blamed(sheet, sheet.definitions[name].body, operands, trail)
  claim is_blamed_step(sheet, step, operands, arguments, trail + [step.at])
}

proof fn body_is_blamed(
  sheet: Sheet,
  body: [Step],
  done: Int,
  arguments: [Fact],
  rest: [Fact],
  operands: [Fact],
  trail: [Span],
) {
  require 0 <= done < body.size, operands.size == body[done].operand_count()
  require is_stacked(sheet, body[..done], arguments, rest + operands)
  require is_blamed_step(sheet, body[done], operands, arguments, trail)
  claim is_blamed(sheet, body, arguments, trail)

  prove every base: Text {
    if step_mismatches(
      View { sheet, base },
      body[done],
      measures(operands, base),
      measures(arguments, base),
      trail,
    ) {
      mismatches(View { sheet, base }, body, measures(arguments, base), trail)
    }
  } by {
    dimension_rules.next_step_mismatches(
      View { sheet, base },
      body,
      done,
      measures(arguments, base),
      measures(rest, base),
      measures(operands, base),
      trail,
    )
  }
}

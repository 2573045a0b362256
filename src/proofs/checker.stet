// Why the checker follows dimension_rules. Each word here says of a Fact, for every base at once,
// what those rules say of a Measure.
part of checker

spec fn is_value(sheet: Sheet, name: Text) -> Bool {
  sheet.definitions.get(name) is some(definition) and definition.parameters.is_empty()
}

spec fn is_right(sheet: Sheet, body: [Step], arguments: [Fact], fact: Fact) -> Bool {
  fact.constant is not :pending and every base: Text {
    gives(View { sheet, base }, body, measures(arguments, base), fact.measure(base))
  }
}

spec fn is_right_call(sheet: Sheet, name: Text, arguments: [Fact], fact: Fact) -> Bool {
  sheet.definitions.get(name) is some(definition)
    and is_right(sheet, definition.body, arguments, fact)
}

spec fn is_right_step(
  sheet: Sheet,
  step: Step,
  operands: [Fact],
  arguments: [Fact],
  fact: Fact,
) -> Bool {
  fact.constant is not :pending and every base: Text {
    step_gives(
      View { sheet, base },
      step,
      measures(operands, base),
      measures(arguments, base),
      fact.measure(base),
    )
  }
}

spec fn is_stacked(sheet: Sheet, steps: [Step], arguments: [Fact], stack: [Fact]) -> Bool {
  every base: Text {
    steps_give(View { sheet, base }, steps, measures(arguments, base), measures(stack, base))
  }
}

spec fn are_right_values(sheet: Sheet, values: Map<Text, Fact>) -> Bool {
  every name, fact in values { is_right_call(sheet, name, [], fact) }
}

spec fn is_odd(top: Text, cell: Text, values: Map<Text, Fact>) -> Bool {
  values.get(top) is some(first)
    and values.get(cell) is some(fact)
    and fact.dimension != first.dimension
}

spec fn has_no_odd_cell(sheet: Sheet, values: Map<Text, Fact>) -> Bool {
  every _, cells in sheet.columns {
    every cell in cells { not is_odd(cells[0], cell, values) }
  }
}

proof fn odd_cell_is_real(
  sheet: Sheet,
  column: Text,
  odd: Text,
  values: Map<Text, Fact>,
  problem: Problem,
) {
  require are_right_values(sheet, values), sheet.definitions.get(odd)?.at == problem.at
  require sheet.columns.get(column) is some(cells)
    and cells.has(odd)
    and is_odd(cells[0], odd, values)
  claim has_odd_cell(sheet, problem)

  top = sheet.columns[column][0]

  // The top cell really has the dimension that was found for it.
  prove value_has_dimension(sheet, top, values[top].dimension) by {
    right_facts_have_dimensions(sheet, sheet.definitions[top].body, values[top])
  }

  // So has the odd one, and the two differ.
  prove value_has_dimension(sheet, odd, values[odd].dimension) by {
    right_facts_have_dimensions(sheet, sheet.definitions[odd].body, values[odd])
  }
}

proof fn columns_are_listed_alike(
  sheet: Sheet,
  values: Map<Text, Fact>,
  signatures: Map<Text, Signature>,
) {
  require has_no_odd_cell(sheet, values)
  require every name: Text {
    if is_value(sheet, name) {
      values.has(name)
        and signatures.has(name)
        and identical(signatures[name].result, values[name].dimension)
    }
  }

  claim has_uniform_columns(sheet, signatures)
}

spec fn key_measures(key: CallKey, base: Text) -> [Measure] {
  key.1.map(argument => Measure {
    degree: dimension.degree_in(argument.0, base),
    exact: argument.1.exact_value(),
  })
}

// Says that the walk has no unknowns, and that all it remembers is what the rules would find again.
spec fn Walk.is_sound(self) -> Bool {
  @unknowns.names.is_empty()
    and are_right_values(@sheet, @values)
    and every key, fact in @finished_calls {
      fact.constant is not :pending
        and @sheet.definitions.get(key.0) is some(formula)
        and every base: Text {
          gives(
            View { sheet: @sheet, base },
            formula.body,
            key_measures(key, base),
            fact.measure(base),
          )
        }
    }
}

proof fn stacks_next(
  sheet: Sheet,
  body: [Step],
  done: Int,
  arguments: [Fact],
  rest: [Fact],
  operands: [Fact],
  fact: Fact,
) {
  require 0 <= done < body.size, operands.size == body[done].operand_count()
  require is_stacked(sheet, body[..done], arguments, rest + operands)
  require is_right_step(sheet, body[done], operands, arguments, fact)
  claim is_stacked(sheet, body[..done + 1], arguments, rest + [fact])

  prove every base: Text {
    steps_give(
      View { sheet, base },
      body[..done + 1],
      measures(arguments, base),
      measures(rest + [fact], base),
    )
  } by {
    prove measures(rest + operands, base) == measures(rest, base) + measures(operands, base)
  }
}

proof fn all_is_stacked(sheet: Sheet, body: [Step], arguments: [Fact], stack: [Fact]) {
  require stack.size > 0, are_known(stack), is_stacked(sheet, body, arguments, stack)
  claim is_right(sheet, body, arguments, stack[0])
}

proof fn steps_are_right(
  sheet: Sheet,
  step: Step,
  operands: [Fact],
  arguments: [Fact],
  fact: Fact,
) {
  require operands.size == step.operand_count(), fact.constant is not :pending
  require match step.action {
    :literal(literal) => every base: Text {
      fact.measure(base) == dimension_rules.literal_measure(literal, base)
    }
    :parameter(index) => index < arguments.size and identical(fact, arguments[index])
    :call(name, _) => is_right_call(sheet, name, operands, fact)
    :apply(operation) => every base: Text {
      dimension_rules.measure_of(operation, measures(operands, base)) == fact.measure(base)
    }
    :pick(_, _) => every base: Text {
      dimension_rules.pick_measure(measures(operands, base)) == fact.measure(base)
    }
    :reference(_) => false
  }

  claim is_right_step(sheet, step, operands, arguments, fact)
}

proof fn right_facts_have_dimensions(sheet: Sheet, body: [Step], fact: Fact) {
  require is_right(sheet, body, [], fact)
  claim has_dimension(sheet, body, fact.dimension)

  dimension_rules.measures_make_a_dimension(
    sheet,
    body,
    fact.dimension,
    fact.constant.exact_value(),
  )
}

spec fn is_blamed_step(
  sheet: Sheet,
  step: Step,
  operands: [Fact],
  arguments: [Fact],
  trail: [Span],
) -> Bool {
  any base: Text {
    step_mismatches(
      View { sheet, base },
      step,
      measures(operands, base),
      measures(arguments, base),
      trail,
    )
  }
}

proof fn call_is_blamed(
  sheet: Sheet,
  step: Step,
  name: Text,
  operands: [Fact],
  arguments: [Fact],
  trail: [Span],
) {
  require step.action is :call(callee, count) and callee == name and count == operands.size
  require sheet.definitions.has(name),
    is_blamed(sheet, sheet.definitions[name].body, operands, trail)
  claim is_blamed_step(sheet, step, operands, arguments, trail + [step.at])
}

proof fn body_is_blamed(
  sheet: Sheet,
  body: [Step],
  done: Int,
  arguments: [Fact],
  rest: [Fact],
  operands: [Fact],
  trail: [Span],
) {
  require 0 <= done < body.size, operands.size == body[done].operand_count()
  require is_stacked(sheet, body[..done], arguments, rest + operands)
  require is_blamed_step(sheet, body[done], operands, arguments, trail)
  claim is_blamed(sheet, body, arguments, trail)

  prove every base: Text {
    if step_mismatches(
      View { sheet, base },
      body[done],
      measures(operands, base),
      measures(arguments, base),
      trail,
    ) {
      mismatches(View { sheet, base }, body, measures(arguments, base), trail)
    }
  } by {
    dimension_rules.next_step_mismatches(
      View { sheet, base },
      body,
      done,
      measures(arguments, base),
      measures(rest, base),
      measures(operands, base),
      trail,
    )
  }
}

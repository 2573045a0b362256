// The rules one step at a time, as the checker's proof needs them.
part of dimension_rules

// Says that `body` has this measure, and no mismatch.
pub spec fn gives(view: View, body: [Step], arguments: [Measure], measure: Measure) -> Bool {
  opaque
  every depth: Int {
    body_measure(view, depth, body, arguments) fails :too_deep
      or body_measure(view, depth, body, arguments) returns found and found == measure
  }
}

pub spec fn step_gives(
  view: View,
  step: Step,
  operands: [Measure],
  arguments: [Measure],
  measure: Measure,
) -> Bool {
  opaque
  every depth: Int {
    step_measure(view, depth, step, operands, arguments) fails :too_deep
      or step_measure(view, depth, step, operands, arguments) returns found and found == measure
  }
}

pub spec fn steps_give(view: View, steps: [Step], arguments: [Measure], stack: [Measure]) -> Bool {
  opaque
  every depth: Int {
    stack_after(view, depth, steps, arguments) fails :too_deep
      or stack_after(view, depth, steps, arguments) returns found and found == stack
  }
}

pub proof fn no_steps_give_nothing(view: View, arguments: [Measure]) {
  claim steps_give(view, [], arguments, [])
}

pub proof fn next_step_gives(
  view: View,
  body: [Step],
  done: Int,
  arguments: [Measure],
  rest: [Measure],
  operands: [Measure],
  measure: Measure,
) {
  require 0 <= done < body.size, operands.size == body[done].operand_count()
  require steps_give(view, body[..done], arguments, rest + operands)
  require step_gives(view, body[done], operands, arguments, measure)
  claim steps_give(view, body[..done + 1], arguments, rest + [measure])

  prove body[..done + 1][..done] == body[..done]
  prove (rest + operands)[..rest.size] == rest and (rest + operands)[rest.size..] == operands

  unfold steps_give(view, body[..done], arguments, rest + operands)
  unfold step_gives(view, body[done], operands, arguments, measure)
  unfold steps_give(view, body[..done + 1], arguments, rest + [measure])
}

pub proof fn all_steps_give(view: View, body: [Step], arguments: [Measure], stack: [Measure]) {
  require stack.size > 0, steps_give(view, body, arguments, stack)
  claim gives(view, body, arguments, stack[0])
}

pub proof fn call_gives(
  view: View,
  step: Step,
  name: Text,
  operands: [Measure],
  arguments: [Measure],
  measure: Measure,
) {
  require step.action is :call(callee, count) and callee == name and count == operands.size
  require view.sheet.definitions.has(name),
    gives(view, view.sheet.definitions[name].body, operands, measure)
  claim step_gives(view, step, operands, arguments, measure)
}

pub proof fn other_steps_give(
  view: View,
  step: Step,
  operands: [Measure],
  arguments: [Measure],
  measure: Measure,
) {
  require operands.size == step.operand_count()
  require match step.action {
    :literal(literal) => measure == literal_measure(literal, view.base)
    :parameter(index) => arguments.get(index) == measure
    :apply(operation) => measure_of(operation, operands) == measure
    :call(_, _) => false
  }

  claim step_gives(view, step, operands, arguments, measure)
}

pub proof fn measures_make_a_dimension(
  sheet: Sheet,
  body: [Step],
  found: Dimension,
  exact: Ratio?,
) {
  require every base: Text {
    gives(View { sheet, base }, body, [], Measure { degree: found.degree(base), exact })
  }

  claim has_dimension(sheet, body, found)
}

pub spec fn step_mismatches(
  view: View,
  step: Step,
  operands: [Measure],
  arguments: [Measure],
  trail: [Span],
) -> Bool {
  opaque
  every depth: Int {
    step_measure(view, depth, step, operands, arguments) fails stop and stop.is_at(trail)
  }
}

pub proof fn operation_mismatches(
  view: View,
  step: Step,
  operands: [Measure],
  arguments: [Measure],
) {
  require operands.size == step.operand_count()
  require step.action is :apply(operation) and measure_of(operation, operands) is none
  claim step_mismatches(view, step, operands, arguments, [step.at])
}

pub proof fn call_mismatches(
  view: View,
  step: Step,
  name: Text,
  operands: [Measure],
  arguments: [Measure],
  trail: [Span],
) {
  require step.action is :call(callee, count) and callee == name and count == operands.size
  require view.sheet.definitions.has(name),
    mismatches(view, view.sheet.definitions[name].body, operands, trail)
  claim step_mismatches(view, step, operands, arguments, trail + [step.at])
}

proof fn a_stop_is_final(
  view: View,
  depth: Int,
  body: [Step],
  done: Int,
  arguments: [Measure],
  trail: [Span],
) {
  require 0 <= done <= body.size
  require stack_after(view, depth, body[..done], arguments) fails stop and stop.is_at(trail)
  decreases body.size
  claim stack_after(view, depth, body, arguments) fails stop and stop.is_at(trail)

  if done < body.size {
    prove body[..body.size - 1][..done] == body[..done]
    a_stop_is_final(view, depth, body[..body.size - 1], done, arguments, trail)
  }
}

pub proof fn next_step_mismatches(
  view: View,
  body: [Step],
  done: Int,
  arguments: [Measure],
  rest: [Measure],
  operands: [Measure],
  trail: [Span],
) {
  require 0 <= done < body.size, operands.size == body[done].operand_count()
  require steps_give(view, body[..done], arguments, rest + operands)
  require step_mismatches(view, body[done], operands, arguments, trail)
  claim mismatches(view, body, arguments, trail)

  prove body[..done + 1][..done] == body[..done]
  prove (rest + operands)[rest.size..] == operands

  unfold steps_give(view, body[..done], arguments, rest + operands)
  unfold step_mismatches(view, body[done], operands, arguments, trail)
  unfold mismatches(view, body, arguments, trail)
  prove every depth: Int {
    stack_after(view, depth, body, arguments) fails stop and stop.is_at(trail)
  } by {
    a_stop_is_final(view, depth, body, done + 1, arguments, trail)
  }
}

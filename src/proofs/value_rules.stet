// The rules one step at a time, as the evaluator's proof needs them.
part of value_rules

pub spec fn step_gives(
  sheet: Sheet,
  step: Step,
  operands: [Ratio],
  arguments: [Ratio],
  value: Ratio,
) -> Bool {
  opaque
  every depth: Int {
    step_value(sheet, depth, step, operands, arguments) fails :too_deep
      or step_value(sheet, depth, step, operands, arguments) returns found and found == value
  }
}

pub spec fn steps_give(sheet: Sheet, steps: [Step], arguments: [Ratio], stack: [Ratio]) -> Bool {
  opaque
  every depth: Int {
    stack_after(sheet, depth, steps, arguments) fails :too_deep
      or stack_after(sheet, depth, steps, arguments) returns found and found == stack
  }
}

pub proof fn no_steps_give_nothing(sheet: Sheet, body: [Step], arguments: [Ratio]) {
  claim steps_give(sheet, body[..0], arguments, [])
}

pub proof fn next_step_gives(
  sheet: Sheet,
  body: [Step],
  done: Int,
  arguments: [Ratio],
  rest: [Ratio],
  operands: [Ratio],
  value: Ratio,
) {
  require 0 <= done < body.size, operands.size == body[done].operand_count()
  require steps_give(sheet, body[..done], arguments, rest + operands)
  require match body[done].action {
    :literal(literal) => value == literal.value
    :parameter(index) => arguments.get(index) == value
    :apply(operation) => answer(operation, operands) == value
    :call(name, _) => call_has_value(sheet, name, operands, value)
    :pick(_, _) => step_gives(sheet, body[done], operands, arguments, value)
  }

  claim steps_give(sheet, body[..done + 1], arguments, rest + [value])
}

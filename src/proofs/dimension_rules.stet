// The rules one step at a time, as the checker's proof needs them.
part of dimension_rules

// Says that `body` has this measure, and no mismatch.
pub spec fn gives(view: View, body: [Step], arguments: [Measure], measure: Measure) -> Bool {
  opaque
  every depth: Int {
    body_measure(view, depth, body, arguments) fails :too_deep
      or body_measure(view, depth, body, arguments) returns found and found == measure
  }
}

pub spec fn step_gives(
  view: View,
  step: Step,
  operands: [Measure],
  arguments: [Measure],
  measure: Measure,
) -> Bool {
  opaque
  every depth: Int {
    step_measure(view, depth, step, operands, arguments) fails :too_deep
      or step_measure(view, depth, step, operands, arguments) returns found and found == measure
  }
}

pub spec fn steps_give(view: View, steps: [Step], arguments: [Measure], stack: [Measure]) -> Bool {
  opaque
  every depth: Int {
    stack_after(view, depth, steps, arguments) fails :too_deep
      or stack_after(view, depth, steps, arguments) returns found and found == stack
  }
}

pub proof fn measures_make_a_dimension(
  sheet: Sheet,
  body: [Step],
  found: Dimension,
  exact: Ratio?,
) {
  require every base: Text {
    gives(View { sheet, base }, body, [], Measure { degree: found.degree(base), exact })
  }

  claim has_dimension(sheet, body, found)
}

pub spec fn step_mismatches(
  view: View,
  step: Step,
  operands: [Measure],
  arguments: [Measure],
  trail: [Span],
) -> Bool {
  opaque
  every depth: Int {
    step_measure(view, depth, step, operands, arguments) fails stop and stop.is_at(trail)
  }
}

proof fn a_stop_is_final(
  view: View,
  depth: Int,
  body: [Step],
  done: Int,
  arguments: [Measure],
  trail: [Span],
) {
  require 0 <= done <= body.size
  require stack_after(view, depth, body[..done], arguments) fails stop and stop.is_at(trail)
  decreases body.size
  claim stack_after(view, depth, body, arguments) fails stop and stop.is_at(trail)

  if done < body.size {
    a_stop_is_final(view, depth, body[..body.size - 1], done, arguments, trail)
  }
}

pub proof fn next_step_mismatches(
  view: View,
  body: [Step],
  done: Int,
  arguments: [Measure],
  rest: [Measure],
  operands: [Measure],
  trail: [Span],
) {
  require 0 <= done < body.size, operands.size == body[done].operand_count()
  require steps_give(view, body[..done], arguments, rest + operands)
  require step_mismatches(view, body[done], operands, arguments, trail)
  claim mismatches(view, body, arguments, trail)

  prove every depth: Int {
    stack_after(view, depth, body, arguments) fails stop and stop.is_at(trail)
  } by {
    a_stop_is_final(view, depth, body, done + 1, arguments, trail)
  }
}

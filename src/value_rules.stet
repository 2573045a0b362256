// What an expression's value is. The evaluator is proved against this, which remembers no call and
// no named value, and never sees a unit. None of it is built.
part proofs/value_rules

import ./operations { Operation }
import ./ratio { Ratio }
import ./sheet { Sheet, Step }
import ./stock { Cell }

spec type Stop =
  | no_answer  // A calculation has none, or a name, a parameter or an operand is missing.
  | too_deep   // Calls went deeper than `depth`, so nothing is known.

pub fn answer(operation: Operation, operands: [Ratio]) -> Ratio? {
  operation.calculate(operands) catch _ { return none }
}

spec fn step_value(
  sheet: Sheet,
  depth: Int,
  step: Step,
  operands: [Ratio],
  arguments: [Ratio],
) -> Ratio fails Stop {
  decreases (max(depth, 0), 0, 0)

  if operands.size != step.operand_count() { fail :no_answer }
  match step.action {
    :literal(literal) => literal.value
    :parameter(index) => arguments.get(index) else fail :no_answer
    :apply(operation) => answer(operation, operands) else fail :no_answer
    :reference(_) => fail :no_answer
    :call(name, _) => {
      definition = sheet.definitions.get(name) else fail :no_answer
      if depth <= 0 { fail :too_deep }
      body_value(sheet, depth - 1, definition.body, operands)
    }
    :pick(compared, wanted) => {
      if depth <= 0 { fail :too_deep }
      pick_value(sheet, depth - 1, operands[0], compared, wanted)
    }
  }
}

spec fn pick_value(sheet: Sheet, depth: Int, need: Ratio, compared: Text, wanted: Text) -> Ratio
    fails Stop {
  decreases (max(depth, 0), 5, 0)

  names = sheet.columns.get(compared) else fail :no_answer
  row = stock.best_row(need, column_cells(sheet, depth, names)) else fail :no_answer
  cell = sheet.columns.get(wanted)?.get(row) else fail :no_answer
  cell_value(sheet, depth, cell)
}

spec fn cell_value(sheet: Sheet, depth: Int, name: Text) -> Ratio fails Stop {
  decreases (max(depth, 0), 3, 0)

  definition = sheet.definitions.get(name) else fail :no_answer
  body_value(sheet, depth, definition.body, [])
}

spec fn column_cells(sheet: Sheet, depth: Int, names: [Text]) -> [Cell] fails Stop {
  decreases (max(depth, 0), 4, names.size)

  name = names.last() else return []
  above = column_cells(sheet, depth, names[..names.size - 1])
  above + [Cell { name, size: cell_value(sheet, depth, name) }]
}

spec fn stack_after(sheet: Sheet, depth: Int, steps: [Step], arguments: [Ratio]) -> [Ratio]
    fails Stop {
  decreases (max(depth, 0), 1, steps.size)

  step = steps.last() else return []
  stack = stack_after(sheet, depth, steps[..steps.size - 1], arguments)
  rest = stack.size - step.operand_count()
  if rest < 0 { fail :no_answer }
  stack[..rest] + [step_value(sheet, depth, step, stack[rest..], arguments)]
}

spec fn body_value(sheet: Sheet, depth: Int, body: [Step], arguments: [Ratio]) -> Ratio fails Stop {
  decreases (max(depth, 0), 2, 0)

  stack_after(sheet, depth, body, arguments).first() else fail :no_answer
}

// Says that `body` has this value, and that every calculation on the way has an answer, however
// deep its calls are followed.
pub spec fn has_value(sheet: Sheet, body: [Step], arguments: [Ratio], value: Ratio) -> Bool {
  opaque
  every depth: Int {
    body_value(sheet, depth, body, arguments) fails :too_deep
      or body_value(sheet, depth, body, arguments) returns found and found == value
  }
}

pub spec fn call_has_value(sheet: Sheet, name: Text, arguments: [Ratio], value: Ratio) -> Bool {
  sheet.definitions.get(name) is some(definition)
    and has_value(sheet, definition.body, arguments, value)
}

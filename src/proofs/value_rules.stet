// The rules one step at a time, as the evaluator's proof needs them.
part of value_rules

pub spec fn steps_give(sheet: Sheet, steps: [Step], arguments: [Ratio], stack: [Ratio]) -> Bool {
  opaque
  every depth: Int {
    stack_after(sheet, depth, steps, arguments) fails :too_deep
      or stack_after(sheet, depth, steps, arguments) returns found and found == stack
  }
}

pub proof fn no_steps_give_nothing(sheet: Sheet, body: [Step], arguments: [Ratio]) {
  claim steps_give(sheet, body[..0], arguments, [])
}

pub proof fn next_step_gives(
  sheet: Sheet,
  body: [Step],
  done: Int,
  arguments: [Ratio],
  rest: [Ratio],
  operands: [Ratio],
  value: Ratio,
) {
  require 0 <= done < body.size, operands.size == body[done].operand_count()
  require steps_give(sheet, body[..done], arguments, rest + operands)
  require match body[done].action {
    :literal(literal) => value == literal.value
    :parameter(index) => arguments.get(index) == value
    :apply(operation) => answer(operation, operands) == value
    :call(name, _) => call_has_value(sheet, name, operands, value)
    :pick(compared, wanted) => pick_gives(sheet, operands[0], compared, wanted, value)
    :reference(_) => false
  }

  claim steps_give(sheet, body[..done + 1], arguments, rest + [value])
}

pub spec fn pick_gives(
  sheet: Sheet,
  need: Ratio,
  compared: Text,
  wanted: Text,
  value: Ratio,
) -> Bool {
  opaque
  every depth: Int {
    pick_value(sheet, depth, need, compared, wanted) fails :too_deep
      or pick_value(sheet, depth, need, compared, wanted) returns found and found == value
  }
}

pub spec fn are_cells(sheet: Sheet, names: [Text], cells: [Cell]) -> Bool {
  cells.size == names.size and every i, name in names {
    cells[i].name == name and call_has_value(sheet, name, [], cells[i].size)
  }
}

proof fn cells_are_found_again(sheet: Sheet, depth: Int, names: [Text], cells: [Cell]) {
  require are_cells(sheet, names, cells)
  decreases names.size
  claim column_cells(sheet, depth, names) fails :too_deep
    or column_cells(sheet, depth, names) returns found and identical(found, cells)

  last = names.size - 1
  if last >= 0 {
    cells_are_found_again(sheet, depth, names[..last], cells[..last])
  }
}

pub proof fn best_row_gives(
  sheet: Sheet,
  need: Ratio,
  compared: Text,
  wanted: Text,
  cells: [Cell],
  value: Ratio,
) {
  require sheet.columns.get(compared) is some(names) and are_cells(sheet, names, cells)
  require stock.best_row(need, cells) is some(row)
    and sheet.columns.get(wanted)?.get(row) is some(cell)
    and call_has_value(sheet, cell, [], value)
  claim pick_gives(sheet, need, compared, wanted, value)

  prove every depth: Int {
    pick_value(sheet, depth, need, compared, wanted) fails :too_deep
      or pick_value(sheet, depth, need, compared, wanted) returns found and found == value
  } by {
    cells_are_found_again(sheet, depth, sheet.columns[compared], cells)
  }
}

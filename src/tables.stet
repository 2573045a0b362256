// Writes out what a worksheet says about whole columns as named values: one for each cell, and one
// for each total. So the checker and the evaluator treat them as if they'd been written by hand.
import ./operations { Operation }
import ./problem { Problem, Span }
import ./sheet { Definition, Sheet, Step, cell_name, column_name }

// A statement such as `ducts.flow = …`. `at` is the part before the `=`.
pub data Calculated { table_name: Text, column: Text, at: Span, body: List<Step> }

// The row that a calculated cell is in.
data Place { table_name: Text, row: Text }

table covering(function: Str) -> Operation? {
  "sum" => :add
  "min" => :min
  "max" => :max
  else  => none
}

fn use_of(name: Str, at: Span) -> Step { Step { action: :call(name, 0), at } }

// Returns `a + b + c`, or the same with another operation. A very long sum is rounded as it goes,
// so its terms are taken in the order of their names, and never in that of the rows.
fn combined(operation: Operation, names: [Text], at: Span) -> List<Step> {
  var body = List<Step>()
  for i, name in names.sorted() {
    body.push(use_of(name, at))
    if i > 0 { body.push(Step { action: :apply(operation), at }) }
  }

  body
}

// If `function(operand)` covers a column, returns the name of a value that's defined as that. All
// its uses share the one value.
fn define_total(edit sheet: Sheet, function: Str, operand: Str, at: Span) -> Text? {
  operation = try covering(function)
  if not sheet.columns.has(operand) { return none }
  name = "{function}({operand})"
  if not sheet.definitions.has(name) {
    body = combined(operation, sheet.columns[operand], at)
    sheet.definitions[name] = Definition { at, body, origin: :total }
  }

  name
}

// `place` is none outside a calculated column. A name that this can't resolve is left as it is, for
// names.stet to refuse.
fn resolved(edit sheet: Sheet, body: [Step], place: Place?) -> List<Step> {
  var steps = List<Step>()
  for i, step in body {
    if step.action is :call(name, 0)
        and place is some(here)
        and sheet.columns.has(column_name(here.table_name, name)) {
      steps.push(use_of(cell_name(here.table_name, here.row, name), step.at))
    } else if step.action is :call(function, 1)
        and not sheet.definitions.has(function)
        and body[i - 1].action is :call(operand, 0)
        and define_total(edit sheet, function, operand, step.at) is some(total) {
      steps[steps.size - 1] = use_of(total, step.at)
    } else {
      steps.push(step)
    }
  }

  steps
}

pub fn write_out(edit sheet: Sheet, calculated: [Calculated]) {
  var places = Map<Text, Place>()
  for each in calculated {
    found = sheet.tables.get(each.table_name)
      else fail Problem(each.at, "there's no table named `{each.table_name}`")
    rows = found.rows.keys()
    sheet.add_column(each.table_name, each.column, each.at)
    for row in rows {
      sheet.add_cell(each.table_name, row, each.column, each.at, each.body)
      places[cell_name(each.table_name, row, each.column)] = Place {
        table_name: each.table_name,
        row,
      }
    }
  }

  if sheet.tables.is_empty() { return }
  for name in sheet.definitions.keys() {
    body = resolved(edit sheet, copy sheet.definitions[name].body, places.get(name))
    sheet.definitions[name].body = body
  }

  for i in 0..sheet.requests.size {
    body = resolved(edit sheet, copy sheet.requests[i].body, none)
    sheet.requests[i].body = body
  }

  // Mistakes are looked for, and columns are listed, in the worksheet's order.
  var entries = sheet.definitions.entry_list()
  entries.sort_by_int(entry => entry.value.at.start)
  sheet.definitions = Map.of(entries, entry => (entry.key, entry.value))
}

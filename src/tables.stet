// Writes out what a worksheet says about whole columns as named values: one for each cell, and one
// for each total. So the checker and the evaluator treat them as if they'd been written by hand.
import ./column_functions { ColumnFunction }
import ./feeds
import ./names { why_unresolved }
import ./operations { Operation }
import ./problem { Problem, Span }
import ./sheet { Action, Definition, Reference, Sheet, Step, cell_name, column_name }

// A statement such as `ducts.flow = …`. `at` is the part before the `=`.
pub data Calculated { table_name: Text, column: Text, at: Span, body: List<Step> }

// The row that a calculated cell is in.
data Place { table_name: Text, row: Text }

// No definition in a worksheet can have such a name.
fn total_name(function: ColumnFunction, operand: Str) -> Text { "{function.name}({operand})" }

fn use_of(name: Str, at: Span) -> Step { Step { action: :call(name, 0), at } }

// Returns `a + b + c`, or the same with another operation. A very long sum is rounded as it goes,
// so its terms are taken in the order of their names, and never in that of the rows.
fn combined(operation: Operation, names: [Text], at: Span) -> List<Step> {
  var body = List<Step>()
  for i, name in names.sorted() {
    body.push(use_of(name, at))
    if i > 0 { body.push(Step { action: :apply(operation), at }) }
  }

  body
}

// Returns the name of a value such as `sum(ducts.flow)`, which all its uses share.
fn column_total(edit sheet: Sheet, function: ColumnFunction, column: Str, at: Span) -> Text {
  name = total_name(function, column)
  if not sheet.definitions.has(name) {
    body = combined(function.operation, sheet.columns[column], at)
    sheet.definitions[name] = Definition { at, body, origin: :column_total }
  }

  name
}

// Returns the name of a value such as `downstream(ducts.east.outlet)`. The first use defines one
// for every row.
fn row_total(
  edit sheet: Sheet,
  function: ColumnFunction,
  place: Place,
  column: Str,
  at: Span,
) -> Text? {
  :own_column(direction) = function.takes else return none
  table_name = place.table_name
  if not sheet.columns.has(column_name(table_name, column)) { return none }
  name = total_name(function, cell_name(table_name, place.row, column))
  if sheet.definitions.has(name) { return name }

  next = feeds.next_rows(sheet.tables[table_name], direction)
  for row in sheet.tables[table_name].rows {
    cell = cell_name(table_name, row, column)
    others = (next.get(row) else []).map(
      other => total_name(function, cell_name(table_name, other, column))
    )
    sheet.definitions[total_name(function, cell)] = Definition {
      at,
      body: combined(function.operation, others + [cell], at),
      origin: :row_total(table_name, row),
    }
  }

  name
}

// Returns none unless `function(operand)` is a total.
fn total(
  edit sheet: Sheet,
  function: ColumnFunction,
  operand: Step,
  place: Place?,
  at: Span,
) -> Text? {
  if operand.action is :call(column, 0) {
    return row_total(edit sheet, function, try place, column, at)
  }

  column = (try operand.whole_column()).column_name()
  if function.takes is not :whole_column or not sheet.columns.has(column) { return none }
  column_total(edit sheet, function, column, at)
}

// Returns the column that an argument of the `pick` at `at` names.
fn picked_column(sheet: Sheet, argument: Step, at: Span) -> Reference {
  reference = argument.whole_column() else fail Problem(at, ColumnFunction.pick.usage())
  if not sheet.columns.has(reference.column_name()) {
    fail Problem(argument.at, why_unresolved(sheet, reference))
  }

  reference
}

// Returns the steps of a `pick` that follow its need. `arguments` should have one for each column.
fn pick_steps(edit sheet: Sheet, arguments: [Step], at: Span) -> List<Step> {
  if arguments.size is not 1 | 2 { fail Problem(at, ColumnFunction.pick.usage()) }
  columns = arguments.map(argument => picked_column(sheet, argument, at))
  (first, last) = (columns[0], columns[columns.size - 1])
  (compared, wanted) = (first.column_name(), last.column_name())
  if first.table_name != last.table_name {
    fail Problem(at, "`pick` needs two columns of one table, but has `{compared}` and `{wanted}`")
  }

  // These totals are named `pick(…)` and not `max(…)`, because the report of a cycle lists them,
  // and should use the word that the worksheet did.
  [
    use_of(column_total(edit sheet, :pick, compared, at), at),
    use_of(column_total(edit sheet, :pick, wanted, at), at),
    Step { action: :pick(compared, wanted), at },
  ]
}

// Stands for the steps of an expression from `first` to `last`: a call, and its columns.
data Replacement { first: Size, last: Size, steps: List<Step> }

// The replacements are in order, and don't overlap.
fn replaced(take body: List<Step>, take replacements: List<Replacement>) -> List<Step> {
  if replacements.is_empty() { return body }
  var steps = List<Step>(), done: Size = 0
  for replacement in take replacements {
    steps.extend(body[done..replacement.first])
    done = replacement.last + 1
    steps.append(replacement.steps)
  }

  steps.extend(body[done..])
  steps
}

// Writes out each call of `pick`, or fails at the first that isn't given columns of one table.
fn with_picks(edit sheet: Sheet, take body: List<Step>) -> List<Step> {
  var picks = List<Replacement>()
  for last, step in body {
    :call(name, count) = step.action else continue
    if count == 0 or column_functions.find(sheet, name) != :pick { continue }
    first = last - (count - 1)
    picks.push(Replacement {
      first,
      last,
      steps: pick_steps(edit sheet, body[first..last], step.at),
    })
  }

  replaced(body, picks)
}

// Turns each call such as `sum(ducts.flow)` or `upstream(length)` into a use of that total.
fn with_totals(edit sheet: Sheet, take body: List<Step>, place: Place?) -> List<Step> {
  var totals = List<Replacement>()
  for last, step in body {
    :call(name, 1) = step.action else continue
    function = column_functions.find(sheet, name) else continue
    found = total(edit sheet, function, body[last - 1], place, step.at) else continue
    totals.push(Replacement { first: last - 1, last, steps: [use_of(found, step.at)] })
  }

  replaced(body, totals)
}

// Returns the name of the one cell that a step means, such as `ducts.east.flow`, or `flow` in a
// calculated column.
fn cell_meant(sheet: Sheet, action: Action, place: Place?) -> Text? {
  name = match action {
    :reference(Reference { table_name, column, extent: :row(row) }) =>
      cell_name(table_name, row, column)
    :reference(reference) if reference.extent is :top_row =>
      return sheet.columns.get(reference.column_name())?.first()
    :call(column, 0) if place is some(here) => cell_name(here.table_name, here.row, column)
    else => return none
  }

  if sheet.definitions.has(name) { name } else { none }
}

// `place` is none outside a calculated column. A name that this can't resolve is left as it is, for
// names.stet to refuse. Cells come last, since `length` is a whole column in `upstream(length)`.
fn resolved(edit sheet: Sheet, take body: List<Step>, place: Place?) -> List<Step> {
  var steps = with_picks(edit sheet, body)
  steps = with_totals(edit sheet, steps, place)
  for edit step in steps {
    if cell_meant(sheet, step.action, place) is some(name) { step.action = :call(name, 0) }
  }

  steps
}

fn require_table(sheet: Sheet, name: Str, at: Span) {
  if not sheet.tables.has(name) { fail Problem(at, "there's no table named `{name}`") }
}

// Gives each row a copy of each calculated column's expression, and returns where those cells are.
fn add_cells(edit sheet: Sheet, calculated: [Calculated]) -> Map<Text, Place> {
  var places = Map<Text, Place>()
  for each in calculated {
    table_name = each.table_name
    require_table(sheet, table_name, each.at)
    sheet.add_column(table_name, each.column, each.at)
    for row in sheet.tables[table_name].rows.keys() {
      sheet.add_cell(table_name, row, each.column, each.at, each.body)
      places[cell_name(table_name, row, each.column)] = Place { table_name, row }
    }
  }

  places
}

// Mistakes are looked for, and columns are listed, in the worksheet's order.
fn in_written_order(take definitions: Map<Text, Definition>) -> Map<Text, Definition> {
  var entries = List<(Text, Definition)>(), sorted = Map<Text, Definition>()
  for name, definition in take definitions { entries.push((name, definition)) }
  entries.sort_by_int(entry => entry.1.at.start)
  for (name, definition) in take entries { sorted[name] = definition }
  sorted
}

// `calculated` has the worksheet's calculated columns, which `sheet` doesn't have yet.
pub fn write_out(edit sheet: Sheet, calculated: [Calculated]) {
  for name, found in sheet.tables { feeds.check(name, found) }
  places = add_cells(edit sheet, calculated)
  for show in sheet.shows {
    if show is :schedule(schedule) { require_table(sheet, schedule.table_name, schedule.at) }
  }

  if sheet.tables.is_empty() { return }  // This only saves time, as the rest would change nothing.
  for name in sheet.definitions.keys() {
    written = replace(edit sheet.definitions[name].body, [])
    body = resolved(edit sheet, written, places.get(name))
    sheet.definitions[name].body = body
  }

  for i in 0..sheet.requests.size {
    written = replace(edit sheet.requests[i].body, [])
    body = resolved(edit sheet, written, none)
    sheet.requests[i].body = body
  }

  sheet.definitions = in_written_order(replace(edit sheet.definitions, Map()))
}

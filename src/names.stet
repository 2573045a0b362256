// Checks that each name refers to a definition, and puts the definitions in an order that works.
import graph
import ./column_functions { whole_column_takers }
import ./problem { Problem }
import ./sheet { Definition, Reference, Sheet, Step, match_arguments }

// Formulas may call one another this deep, which keeps the checker and the evaluator within the
// stack.
const max_call_depth = 1000

// Says what's wrong with a name that has no definition.
fn why_undefined(sheet: Sheet, name: Str) -> Text {
  // tables.stet has refused any wrong call of `pick`, so here that's only a name with no arguments.
  if column_functions.find(sheet, name) is some(function) and function is not :pick {
    return function.usage()
  }

  if sheet.tables.has(name) {
    "`{name}` is a table. {cell_advice(name)}"
  } else {
    "`{name}` isn't defined"
  }
}

// Says what's wrong with a reference that has no value.
pub fn why_unresolved(sheet: Sheet, reference: Reference) -> Text {
  table_name = reference.table_name
  found = sheet.tables.get(table_name) else return "there's no table named `{table_name}`"
  if reference.extent is :row(row) and not found.rows.has(row) {
    return "table `{table_name}` has no row `{row}`"
  }

  column = reference.column_name()
  if not sheet.columns.has(column) {
    return "table `{table_name}` has no column `{reference.column}`"
  }

  "`{column}` is a whole column, which only {whole_column_takers}. {cell_advice(table_name)}"
}

fn cell_advice(table_name: Str) -> Text { "Write `{table_name}.ROW.COLUMN` for one cell" }

fn check_uses(sheet: Sheet, body: [Step]) {
  for step in body {
    if step.action is :reference(reference) {
      fail Problem(step.at, why_unresolved(sheet, reference))
    }

    :call(name, count) = step.action else continue
    definition = sheet.definitions.get(name) else fail Problem(step.at, why_undefined(sheet, name))
    match_arguments(name, step.at, definition.parameters.size, count)
  }
}

pub fn names_used(definition: Definition) -> List<Text> {
  definition.body.filter_map(step => if step.action is :call(name, _) { name } else { none })
}

// Each name in `cycle` uses the next, and the last uses the first. A total may be shared with
// innocent lines, so the report neither names one first nor points into one.
fn cycle_problem(sheet: Sheet, cycle: [Text]) -> Problem {
  start = cycle.find_where(name => is_written(sheet, name)) else panic("totals lead to cells")
  names = cycle[start..] + cycle[..=start]
  last =
    names[..cycle.size].find_last_where(name => is_written(sheet, name)) else panic("the first is")
  closing = sheet.definitions[names[last]].body.first_where(
    step => step.action is :call(name, _) and name == names[last + 1]
  ) else panic("each definition of a cycle uses the next")
  Problem(closing.at, "`{names[0]}` depends on itself", [names.join(" -> ")])
}

fn is_written(sheet: Sheet, name: Str) -> Bool {
  sheet.definitions[name].origin is :statement | :cell(_, _, _)
}

// A named value adds no depth, because it's worked out before anything that uses it.
fn check_depth(sheet: Sheet, order: [Text]) {
  var depths = Map<Text, Int>()
  for name in order {
    definition = sheet.definitions[name]
    depth = 1 + (names_used(definition).map(used => depths[used]).max() else 0)
    is_value = definition.parameters.is_empty()
    if depth > max_call_depth and not is_value {
      fail Problem(definition.at, "formulas call one another more than {max_call_depth} deep here")
    }

    depths[name] = if is_value { 0 } else { depth }
  }
}

// Returns the name of every definition, each after all that it uses.
pub fn resolve(sheet: Sheet) -> List<Text> {
  claim if succeeds {
    every name, _ in sheet.definitions { result.has(name) }
  }

  var edges = List<(Text, Text)>()
  for name, definition in sheet.definitions {
    check_uses(sheet, definition.body)
    for used in names_used(definition) { edges.push((name, used)) }
  }

  for request in sheet.requests { check_uses(sheet, request.body) }

  order = match graph.dependency_order(sheet.definitions.keys(), edges) {
    :sorted(names) => names
    :cycle(names) => fail cycle_problem(sheet, names)
  }

  check_depth(sheet, order)

  // Nothing is proved of graph's order, and a definition that it left out would go unchecked.
  listed = Set.of(order)
  if not sheet.definitions.all((name, _) => listed.has(name)) {
    panic("the order has every definition")
  }

  order
}

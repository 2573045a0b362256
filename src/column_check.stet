// Checks that a column's cells share one dimension.
part proofs/column_check

import ./dimension { Dimension }
import ./dimension_rules { has_dimension }
import ./inference { Fact }
import ./names
import ./problem { Problem }
import ./sheet { Sheet }
import ./unknowns { Unknowns }
import ./walks { Signature, Walk, are_right_values, right_facts_have_dimensions }

pub spec fn is_value(sheet: Sheet, name: Text) -> Bool {
  sheet.definitions.get(name) is some(definition) and definition.parameters.is_empty()
}

spec fn value_has_dimension(sheet: Sheet, name: Text, found: Dimension) -> Bool {
  sheet.definitions.get(name) is some(definition) and has_dimension(sheet, definition.body, found)
}

// Says that `problem` points to a cell whose dimension really isn't that of its column's top cell.
pub spec fn has_odd_cell(sheet: Sheet, problem: Problem) -> Bool {
  any _, cells in sheet.columns {
    any cell in cells {
      sheet.definitions.get(cell)?.at == problem.at and any top: Dimension, found: Dimension {
        value_has_dimension(sheet, cells[0], top)
          and value_has_dimension(sheet, cell, found)
          and found != top
      }
    }
  }
}

pub spec fn has_uniform_columns(sheet: Sheet, signatures: Map<Text, Signature>) -> Bool {
  every _, cells in sheet.columns {
    every cell in cells {
      if is_value(sheet, cells[0]) and is_value(sheet, cell) {
        signatures.get(cells[0]) is some(top)
          and signatures.get(cell) is some(own)
          and own.result == top.result
      }
    }
  }
}

spec fn is_odd(top: Text, cell: Text, values: Map<Text, Fact>) -> Bool {
  values.get(top) is some(first)
    and values.get(cell) is some(fact)
    and fact.dimension != first.dimension
}

pub spec fn has_no_odd_cell(sheet: Sheet, values: Map<Text, Fact>) -> Bool {
  every _, cells in sheet.columns {
    every cell in cells { not is_odd(cells[0], cell, values) }
  }
}

// Returns the first cell whose dimension isn't the top one's. A cell that a mismatch has left with
// no dimension can't be compared.
fn first_odd_cell(cells: [Text], values: Map<Text, Fact>) -> Text? {
  claim (result is none) == every cell in cells { not is_odd(cells[0], cell, values) }
  claim if result is some(odd) {
    any i, cell in cells {
      cell == odd
        and is_odd(cells[0], odd, values)
        and every above in cells[..i] { not is_odd(cells[0], above, values) }
    }
  }

  top = try values.get(try cells.first())
  cells.first_where(cell => values.get(cell) is some(fact) and fact.dimension != top.dimension)
}

fn odd_cell_problem(
  sheet: Sheet,
  column: Str,
  top: Text,
  odd: Text,
  values: Map<Text, Fact>,
) -> Problem {
  claim sheet.definitions.get(odd)?.at == result.at

  definition = sheet.definitions[odd]
  definition.locate(
    inference.mismatch(
      Unknowns(),
      definition.at,
      "the cells of `{column}` need the same dimension",
      ("top row", values[top].dimension),
      ("this row", values[odd].dimension),
    )
  )
}

// One mixed column can spoil others, so this reports the odd cell that's earliest in `order`.
pub fn check_columns(sheet: Sheet, order: [Text], values: Map<Text, Fact>) {
  proved require are_right_values(sheet, values)
  claim if succeeds { has_no_odd_cell(sheet, values) }
  claim if fails problem { has_odd_cell(sheet, problem) }

  var earliest: Problem? = none, earliest_position = order.size
  for column, cells in sheet.columns {
    odd = first_odd_cell(cells, values) else continue
    position = order.find(odd) else panic("the order has every definition")
    if earliest is none or position < earliest_position {
      found = odd_cell_problem(sheet, column, cells[0], odd, values)
      proof odd_cell_is_real(sheet, column, odd, values, found)
      earliest = found
      earliest_position = position
    }
  }

  if earliest is some(found) { fail found }
}

// Compares the columns although `order[failed]` has a mismatch. `values` has the named values
// before that one, and this goes on to find those after it that depend on no mismatch.
pub fn check_columns_past_mismatch(
  sheet: Sheet,
  order: [Text],
  failed: Size,
  take values: Map<Text, Fact>,
) {
  proved require are_right_values(sheet, values)
  claim if fails problem { has_odd_cell(sheet, problem) }

  // With nothing to compare, checking the other values would only delay the report.
  if sheet.columns.is_empty() { return }
  var spoiled = Set.of([order[failed]])
  for name in order[failed + 1..] {
    definition = sheet.definitions[name]
    if names.names_used(definition).any(used => spoiled.has(used)) {
      spoiled.add(name)
      continue
    }

    if not definition.parameters.is_empty() { continue }
    var walk = Walk(sheet, values)
    fact = walk.follow(definition.body, []) catch _ {
      spoiled.add(name)
      continue
    }

    values[name] = fact
  }

  check_columns(sheet, order, values)
}

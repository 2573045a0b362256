// Why the columns that the checker accepts are uniform, and those that it refuses aren't.
part of checker

spec fn is_value(sheet: Sheet, name: Text) -> Bool {
  sheet.definitions.get(name) is some(definition) and definition.parameters.is_empty()
}

spec fn is_odd(top: Text, cell: Text, values: Map<Text, Fact>) -> Bool {
  values.get(top) is some(first)
    and values.get(cell) is some(fact)
    and fact.dimension != first.dimension
}

spec fn has_no_odd_cell(sheet: Sheet, values: Map<Text, Fact>) -> Bool {
  every _, cells in sheet.columns {
    every cell in cells { not is_odd(cells[0], cell, values) }
  }
}

proof fn odd_cell_is_real(
  sheet: Sheet,
  column: Text,
  odd: Text,
  values: Map<Text, Fact>,
  problem: Problem,
) {
  require are_right_values(sheet, values), sheet.definitions.get(odd)?.at == problem.at
  require sheet.columns.get(column) is some(cells)
    and cells.has(odd)
    and is_odd(cells[0], odd, values)
  claim has_odd_cell(sheet, problem)

  top = sheet.columns[column][0]

  // The top cell really has the dimension that was found for it.
  prove value_has_dimension(sheet, top, values[top].dimension) by {
    right_facts_have_dimensions(sheet, sheet.definitions[top].body, values[top])
  }

  // So has the odd one, and the two differ.
  prove value_has_dimension(sheet, odd, values[odd].dimension) by {
    right_facts_have_dimensions(sheet, sheet.definitions[odd].body, values[odd])
  }
}

proof fn columns_are_listed_alike(
  sheet: Sheet,
  values: Map<Text, Fact>,
  signatures: Map<Text, Signature>,
) {
  require has_no_odd_cell(sheet, values)
  require every name: Text {
    if is_value(sheet, name) {
      values.has(name)
        and signatures.has(name)
        and identical(signatures[name].result, values[name].dimension)
    }
  }

  claim has_uniform_columns(sheet, signatures)
}

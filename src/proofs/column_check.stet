// Why the columns that the checker accepts are uniform, and those that it refuses aren't.
part of column_check

proof fn odd_cell_is_real(
  sheet: Sheet,
  column: Text,
  odd: Text,
  values: Map<Text, Fact>,
  problem: Problem,
) {
  require are_right_values(sheet, values), sheet.definitions.get(odd)?.at == problem.at
  require sheet.columns.get(column) is some(cells)
    and cells.has(odd)
    and is_odd(cells[0], odd, values)
  claim has_odd_cell(sheet, problem)

  top = sheet.columns[column][0]

  // The top cell really has the dimension that was found for it.
  prove value_has_dimension(sheet, top, values[top].dimension) by {
    right_facts_have_dimensions(sheet, sheet.definitions[top].body, values[top])
  }

  // So has the odd one, and the two differ.
  prove value_has_dimension(sheet, odd, values[odd].dimension) by {
    right_facts_have_dimensions(sheet, sheet.definitions[odd].body, values[odd])
  }
}

pub proof fn columns_are_listed_alike(
  sheet: Sheet,
  values: Map<Text, Fact>,
  signatures: Map<Text, Signature>,
) {
  require has_no_odd_cell(sheet, values)
  require every name: Text {
    if is_value(sheet, name) {
      values.has(name)
        and signatures.has(name)
        and identical(signatures[name].result, values[name].dimension)
    }
  }

  claim has_uniform_columns(sheet, signatures)
}

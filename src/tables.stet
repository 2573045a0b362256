// Writes out what a worksheet says about whole columns as one named value for each cell. So the
// checker and the evaluator treat a cell just as they would if it had been written by hand.
import ./problem { Problem, Span }
import ./sheet { Sheet, Step, cell_name, column_name }

// A statement such as `ducts.flow = …`. `at` is the part before the `=`.
pub data Calculated { table_name: Text, column: Text, at: Span, body: List<Step> }

// The row that an expression is being written out for.
data Place { table_name: Str, row: Str }

// A name that this can't resolve is left as it is, for names.stet to refuse.
fn resolved(sheet: Sheet, body: [Step], place: Place) -> List<Step> {
  body.map(step => match step.action {
    :call(name, 0) if sheet.columns.has(column_name(place.table_name, name)) => Step {
      action: :call(cell_name(place.table_name, place.row, name), 0),
      at: step.at,
    }
    else => step
  })
}

pub fn write_out(edit sheet: Sheet, calculated: [Calculated]) {
  for each in calculated {
    if not sheet.tables.has(each.table_name) {
      fail Problem(each.at, "there's no table named `{each.table_name}`")
    }

    sheet.add_column(each.table_name, each.column, each.at)
  }

  if sheet.tables.is_empty() { return }
  for each in calculated {
    for row in sheet.tables[each.table_name].rows.keys() {
      body = resolved(sheet, each.body, Place { table_name: each.table_name, row })
      sheet.add_cell(each.table_name, row, each.column, each.at, body)
    }
  }

  // Mistakes are looked for, and columns are listed, in the worksheet's order.
  var entries = sheet.definitions.entry_list()
  entries.sort_by_int(entry => entry.value.at.start)
  sheet.definitions = Map.of(entries, entry => (entry.key, entry.value))
}

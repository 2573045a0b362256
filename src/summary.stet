// Lists the dimensions that the checker inferred.
import ./checker { Checked }
import ./dimension { Dimension, describe, makeup }
import ./sheet { column_name }
import ./walks

// A parameter that can have any dimension is shown by its name alone.
fn parameter_text(name: Str, needed: Dimension) -> Text {
  if needed == dimension.base(walks.unknown_name(name)) { name } else { "{name}: {makeup(needed)}" }
}

// Returns a line for each definition and column, in the worksheet's order, and then one for each
// `show` line that isn't a schedule.
pub fn list_dimensions(checked: Checked) -> Text {
  var output = ""
  for name, definition in checked.sheet.definitions {
    signature = checked.signatures[name]
    parameters = List.filled_by(definition.parameters.size, i => {
      parameter_text(definition.parameters[i], signature.parameters[i])
    })

    heading: Text = match definition.origin {
      :statement => if parameters.is_empty() { name } else { "{name}({parameters.join(", ")})" }
      :cell(table_name, _, column) => {
        whole = column_name(table_name, column)
        if checked.sheet.columns[whole][0] != name { continue }
        whole
      }
      :column_total | :row_total(_, _) => continue
    }

    output.add("{heading}: {describe(signature.result)}\n")
  }

  for show in checked.sheet.shows {
    :single(i) = show else continue
    output.add("show {checked.sheet.requests[i].label}: {describe(checked.result_dimensions[i])}\n")
  }

  output
}

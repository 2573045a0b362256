// Lists the dimensions that the checker inferred.
import ./checker { Checked }
import ./dimension { Dimension, describe, makeup }

// A parameter that can have any dimension is shown by its name alone.
fn parameter_text(name: Str, needed: Dimension) -> Text {
  if needed == dimension.base(checker.unknown_name(name)) {
    name
  } else {
    "{name}: {makeup(needed)}"
  }
}

// Returns a line for each definition, in the worksheet's order, and then one for each request.
pub fn list_dimensions(checked: Checked) -> Text {
  var output = ""
  for name, definition in checked.sheet.definitions {
    signature = checked.signatures[name]
    parameters = List.filled_by(definition.parameters.size, i => {
      parameter_text(definition.parameters[i], signature.parameters[i])
    })

    heading = if parameters.is_empty() { name } else { "{name}({parameters.join(", ")})" }
    output.add("{heading}: {describe(signature.result)}\n")
  }

  for i, request in checked.sheet.requests {
    output.add("show {request.label}: {describe(checked.result_dimensions[i])}\n")
  }

  output
}

// Writes what a worksheet's `show` lines ask for. The evaluator's values are in SI, so this is
// where they're converted to other units, rounded and lined up.
import unicode
import ./checker { Checked }
import ./dimension { Dimension }
import ./evaluator
import ./numbers { Digits }
import ./problem { Problem }
import ./ratio { Ratio }
import ./sheet { Request, Schedule, Sheet, Target }
import ./value_rules { call_has_value, has_value }

fn number_in(target: Target, value: Ratio, digits: Digits) -> Text {
  number = target.unit.from_si(value) else fail Problem(target.at, numbers.out_of_range)
  numbers.format(number, digits)
}

// Writes the value once for each unit that was asked for, or else in SI.
fn result_text(request: Request, value: Ratio, measures: Dimension, digits: Digits) -> Text {
  if request.targets.is_empty() {
    number = numbers.format(value, digits)
    return if dimension.standard_unit(measures) is some(unit) {
      "{number} [{unit}]"
    } else {
      number
    }
  }

  request.targets.map(target => "{number_in(target, value, digits)} {target.text}").join(" = ")
}

fn column_heading(request: Request, measures: Dimension) -> Text {
  if request.targets.first() is some(target) { return "{request.label} {target.text}" }
  unit = dimension.standard_unit(measures) else return request.label
  "{request.label} [{unit}]"
}

fn cell_text(sheet: Sheet, cell: Text, value: Ratio, request: Request, digits: Digits) -> Text {
  target = request.targets.first() else return numbers.format(value, digits)
  number_in(target, value, digits) catch e { fail sheet.definitions[cell].locate(e) }
}

fn schedule_text(
  checked: Checked,
  values: Map<Text, Ratio>,
  schedule: Schedule,
  digits: Digits,
) -> Text {
  sheet = checked.sheet
  headings = schedule.columns.map(column => {
    column_heading(sheet.requests[column.request], checked.result_dimensions[column.request])
  })

  var lines: List<List<Text>> = [[schedule.table_name] + headings]
  for position, row in sheet.tables[schedule.table_name].rows.keys() {
    var line: List<Text> = [row]
    for column in schedule.columns {
      cell = sheet.columns[column.name][position]
      line.push(cell_text(sheet, cell, values[cell], sheet.requests[column.request], digits))
    }

    lines.push(line)
  }

  unicode.format_table(
    lines,
    [unicode.Align.left] + List.filled(headings.size, unicode.Align.right),
  )
}

// Returns what each `show` line asks for. Fails at the first calculation that has no answer, or
// number that doesn't fit its unit.
pub fn list_results(checked: Checked, digits: Digits) -> Text {
  // Each result is what its expression is worth, whatever was calculated before it.
  claim before result_text(request, value, _, _) {
    has_value(checked.sheet, request.body, [], value)
  }

  // And it's labeled with the dimension that the checker found for that line.
  claim before result_text(request, _, measures, _) {
    any i, found in checked.result_dimensions {
      found == measures and checked.sheet.requests.get(i) == request
    }
  }

  // The same goes for each cell of a schedule, and for each heading.
  claim before cell_text(_, cell, value, _, _) { call_has_value(checked.sheet, cell, [], value) }
  claim before column_heading(request, measures) {
    any i, found in checked.result_dimensions {
      found == measures and checked.sheet.requests.get(i) == request
    }
  }

  values = evaluator.named_values(checked)
  var output = ""
  for show in checked.sheet.shows {
    match show {
      :single(i) => {
        request = checked.sheet.requests[i]
        value = evaluator.value_of(checked, values, request.body)
        output.add(
          "{request.label} = {result_text(request, value, checked.result_dimensions[i], digits)}\n"
        )
      }
      :schedule(schedule) => output.add(schedule_text(checked, values, schedule, digits))
    }
  }

  output
}

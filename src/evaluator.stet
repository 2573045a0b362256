// Calculates a checked worksheet. Every value here is a number of SI units.
import unicode
import ./checker { Checked }
import ./dimension { Dimension }
import ./numbers { Digits }
import ./problem { Call, Problem, Span }
import ./ratio { Ratio }
import ./sheet { Request, Schedule, Sheet, Step, Target }
import ./stock { Cell }
import ./value_rules { call_has_value, has_value, steps_give }

// The calculation of one definition or request.
type Calculation {
  sheet: read Sheet,
  values: read Map<Text, Ratio>,
  // Without this, nested calls could take exponential time.
  finished_calls: Map<(Text, List<Ratio>), Ratio> = Map(),
}

spec fn are_right_values(sheet: Sheet, values: Map<Text, Ratio>) -> Bool {
  every name, value in values { call_has_value(sheet, name, [], value) }
}

// Says that all it remembers is what would be calculated again.
spec fn Calculation.is_sound(self) -> Bool {
  are_right_values(@sheet, @values)
    and every key, value in @finished_calls { call_has_value(@sheet, key.0, key.1, value) }
}

fn Calculation.follow(edit self, body: [Step], arguments: [Ratio]) -> Ratio {
  proved require @is_sound()
  claim identical(@sheet, old @sheet)
  claim if succeeds { @is_sound() and has_value(@sheet, body, arguments, result) }

  spec worksheet = @sheet
  proof value_rules.no_steps_give_nothing(worksheet, body, arguments)
  var stack = List<Ratio>()
  for done, step in body {
    invariant identical(@sheet, worksheet) and @is_sound()
    invariant steps_give(worksheet, body[..done], arguments, stack)

    spec before = stack
    operands = stack.split_off(stack.size - step.operand_count())
    prove before == stack + operands
    value = match step.action {
      :literal(literal) => literal.value
      :parameter(index) => arguments[index]
      :call(name, 0) => @values[name]
      :call(name, _) => @call(name, step.at, operands)
      :apply(operation) => operation.calculate(operands) catch fault {
        fail Problem(step.at, fault.message)
      }
      :pick(compared, wanted) => @pick(operands[0], compared, wanted)
        else fail shortfall(step.at, compared, operands[0], operands[1])
      :reference(_) => panic("a checked worksheet has no reference")
    }

    proof value_rules.next_step_gives(worksheet, body, done, arguments, stack, operands, value)
    stack.push(value)
  }

  stack[0]
}

fn Calculation.call(edit self, name: Str, at: Span, arguments: [Ratio]) -> Ratio {
  proved require @is_sound()
  claim identical(@sheet, old @sheet)
  claim if succeeds {
    @is_sound() and call_has_value(@sheet, name, arguments, result)
  }

  key: (Text, List<Ratio>) = (name, copy arguments)
  if @finished_calls.get(key) is some(value) { return value }

  formula = @sheet.definitions[name]
  result = @follow(formula.body, arguments) catch e {
    fail e.inside(Call { at, text: call_text(name, formula.parameters, arguments) })
  }

  @finished_calls[key] = result
  result
}

spec fn cell_has_value(sheet: Sheet, column: Text, row: Int, value: Ratio) -> Bool {
  sheet.columns.get(column)?.get(row) is some(cell) and call_has_value(sheet, cell, [], value)
}

// Returns none if no row is big enough.
fn Calculation.pick(self, need: Ratio, compared: Text, wanted: Text) -> Ratio? {
  proved require @is_sound()
  claim if result is some(value) {
    value_rules.pick_gives(@sheet, need, compared, wanted, value)
  }

  // It's a cell of the wanted column, from a row that's big enough.
  claim if result is some(value) {
    any row: Int, size: Ratio {
      cell_has_value(@sheet, wanted, row, value)
        and cell_has_value(@sheet, compared, row, size)
        and stock.is_big_enough(size.value(), need.value())
    }
  }

  cells = @sheet.columns[compared].map(name => Cell { name, size: @values[name] })
  row = try stock.choose(need, cells)
  value = @values[@sheet.columns[wanted][row]]
  proof value_rules.best_row_gives(@sheet, need, compared, wanted, cells, value)
  value
}

// It takes this many digits to show a shortfall of a trillionth.
fn shortfall(at: Span, column: Str, need: Ratio, largest: Ratio) -> Problem {
  Problem(at, "no cell of `{column}` is big enough", [
    "need:    {numbers.format(need, 15)}, in SI units",
    "largest: {numbers.format(largest, 15)}",
  ])
}

fn call_text(name: Str, parameters: [Text], arguments: [Ratio]) -> Text {
  given =
    List.filled_by(parameters.size, i => "{parameters[i]} = {numbers.format(arguments[i], 6)}")
  "{name}({given.join(", ")}), in SI units"
}

fn number_in(target: Target, value: Ratio, digits: Digits) -> Text {
  number = target.unit.from_si(value) else fail Problem(target.at, numbers.out_of_range)
  numbers.format(number, digits)
}

// Writes the value once for each unit that was asked for, or else in SI.
fn result_text(request: Request, value: Ratio, measures: Dimension, digits: Digits) -> Text {
  if request.targets.is_empty() {
    number = numbers.format(value, digits)
    return if dimension.standard_unit(measures) is some(unit) {
      "{number} [{unit}]"
    } else {
      number
    }
  }

  request.targets.map(target => "{number_in(target, value, digits)} {target.text}").join(" = ")
}

fn column_heading(request: Request, measures: Dimension) -> Text {
  if request.targets.first() is some(target) { return "{request.label} {target.text}" }
  unit = dimension.standard_unit(measures) else return request.label
  "{request.label} [{unit}]"
}

fn cell_text(sheet: Sheet, cell: Text, value: Ratio, request: Request, digits: Digits) -> Text {
  target = request.targets.first() else return numbers.format(value, digits)
  number_in(target, value, digits) catch e { fail sheet.definitions[cell].locate(e) }
}

fn schedule_text(
  checked: Checked,
  values: Map<Text, Ratio>,
  schedule: Schedule,
  digits: Digits,
) -> Text {
  sheet = checked.sheet
  headings = schedule.columns.map(column => {
    column_heading(sheet.requests[column.request], checked.result_dimensions[column.request])
  })

  var lines: List<List<Text>> = [[schedule.table_name] + headings]
  for position, row in sheet.tables[schedule.table_name].rows.keys() {
    var line: List<Text> = [row]
    for column in schedule.columns {
      cell = sheet.columns[column.name][position]
      line.push(cell_text(sheet, cell, values[cell], sheet.requests[column.request], digits))
    }

    lines.push(line)
  }

  unicode.format_table(
    lines,
    [unicode.Align.left] + List.filled(headings.size, unicode.Align.right),
  )
}

// Returns what each `show` line asks for, or fails at the first calculation that has no answer.
pub fn evaluate(checked: Checked, digits: Digits) -> Text {
  // Each result is what its expression is worth, whatever was calculated before it.
  claim before result_text(request, value, _, _) {
    has_value(checked.sheet, request.body, [], value)
  }

  // And it's labeled with the dimension that the checker found for that line.
  claim before result_text(request, _, measures, _) {
    any i, found in checked.result_dimensions {
      found == measures and checked.sheet.requests.get(i) == request
    }
  }

  // The same goes for each cell of a schedule, and for each heading.
  claim before cell_text(_, cell, value, _, _) { call_has_value(checked.sheet, cell, [], value) }
  claim before column_heading(request, measures) {
    any i, found in checked.result_dimensions {
      found == measures and checked.sheet.requests.get(i) == request
    }
  }

  sheet = checked.sheet
  var values = Map<Text, Ratio>()
  for name in checked.order {
    definition = sheet.definitions[name]
    if not definition.parameters.is_empty() { continue }
    var calculation = Calculation { sheet, values }
    value = calculation.follow(definition.body, []) catch e { fail definition.locate(e) }
    values[name] = value
  }

  var output = ""
  for show in sheet.shows {
    match show {
      :single(i) => {
        request = sheet.requests[i]
        var calculation = Calculation { sheet, values }
        value = calculation.follow(request.body, [])
        output.add(
          "{request.label} = {result_text(request, value, checked.result_dimensions[i], digits)}\n"
        )
      }
      :schedule(schedule) => output.add(schedule_text(checked, values, schedule, digits))
    }
  }

  output
}

// Calculates a checked worksheet. Every value here is a number of SI units.
import ./checker { Checked }
import ./numbers
import ./problem { Call, Problem, Span }
import ./ratio { Ratio }
import ./sheet { Sheet, Step }
import ./stock { Cell }
import ./value_rules { call_has_value, has_value, steps_give }

// The calculation of one definition or request.
type Calculation {
  sheet: read Sheet,
  values: read Map<Text, Ratio>,
  // Without this, nested calls could take exponential time.
  finished_calls: Map<(Text, List<Ratio>), Ratio> = Map(),
}

pub spec fn are_right_values(sheet: Sheet, values: Map<Text, Ratio>) -> Bool {
  every name, value in values { call_has_value(sheet, name, [], value) }
}

// Says that all it remembers is what would be calculated again.
spec fn Calculation.is_sound(self) -> Bool {
  are_right_values(@sheet, @values)
    and every key, value in @finished_calls { call_has_value(@sheet, key.0, key.1, value) }
}

fn Calculation.follow(edit self, body: [Step], arguments: [Ratio]) -> Ratio {
  proved require @is_sound()
  claim identical(@sheet, old @sheet)
  claim if succeeds { @is_sound() and has_value(@sheet, body, arguments, result) }

  spec worksheet = @sheet
  proof value_rules.no_steps_give_nothing(worksheet, body, arguments)
  var stack = List<Ratio>()
  for done, step in body {
    invariant identical(@sheet, worksheet) and @is_sound()
    invariant steps_give(worksheet, body[..done], arguments, stack)

    spec before = stack
    operands = stack.split_off(stack.size - step.operand_count())
    prove before == stack + operands
    value = match step.action {
      :literal(literal) => literal.value
      :parameter(index) => arguments[index]
      :call(name, 0) => @values[name]
      :call(name, _) => @call(name, step.at, operands)
      :apply(operation) => operation.calculate(operands) catch fault {
        fail Problem(step.at, fault.message)
      }
      :pick(compared, wanted) => @pick(operands[0], compared, wanted)
        else fail shortfall(step.at, compared, operands[0], operands[1])
      :reference(_) => panic("a checked worksheet has no reference")
    }

    proof value_rules.next_step_gives(worksheet, body, done, arguments, stack, operands, value)
    stack.push(value)
  }

  stack[0]
}

fn Calculation.call(edit self, name: Str, at: Span, arguments: [Ratio]) -> Ratio {
  proved require @is_sound()
  claim identical(@sheet, old @sheet)
  claim if succeeds {
    @is_sound() and call_has_value(@sheet, name, arguments, result)
  }

  key: (Text, List<Ratio>) = (name, copy arguments)
  if @finished_calls.get(key) is some(value) { return value }

  formula = @sheet.definitions[name]
  result = @follow(formula.body, arguments) catch e {
    fail e.inside(Call { at, text: call_text(name, formula.parameters, arguments) })
  }

  @finished_calls[key] = result
  result
}

spec fn cell_has_value(sheet: Sheet, column: Text, row: Int, value: Ratio) -> Bool {
  sheet.columns.get(column)?.get(row) is some(cell) and call_has_value(sheet, cell, [], value)
}

// Returns none if no row is big enough.
fn Calculation.pick(self, need: Ratio, compared: Text, wanted: Text) -> Ratio? {
  proved require @is_sound()
  claim if result is some(value) {
    value_rules.pick_gives(@sheet, need, compared, wanted, value)
  }

  // It's a cell of the wanted column, from a row that's big enough.
  claim if result is some(value) {
    any row: Int, size: Ratio {
      cell_has_value(@sheet, wanted, row, value)
        and cell_has_value(@sheet, compared, row, size)
        and stock.is_big_enough(size.value(), need.value())
    }
  }

  cells = @sheet.columns[compared].map(name => Cell { name, size: @values[name] })
  row = try stock.choose(need, cells)
  value = @values[@sheet.columns[wanted][row]]
  proof value_rules.best_row_gives(@sheet, need, compared, wanted, cells, value)
  value
}

// It takes this many digits to show a shortfall of a trillionth.
fn shortfall(at: Span, column: Str, need: Ratio, largest: Ratio) -> Problem {
  Problem(at, "no cell of `{column}` is big enough", [
    "need:    {numbers.format(need, 15)}, in SI units",
    "largest: {numbers.format(largest, 15)}",
  ])
}

fn call_text(name: Str, parameters: [Text], arguments: [Ratio]) -> Text {
  given =
    List.filled_by(parameters.size, i => "{parameters[i]} = {numbers.format(arguments[i], 6)}")
  "{name}({given.join(", ")}), in SI units"
}

// Calculates every named value and cell, or fails at the first that has no answer.
pub fn named_values(checked: Checked) -> Map<Text, Ratio> {
  claim if succeeds { are_right_values(checked.sheet, result) }

  sheet = checked.sheet
  var values = Map<Text, Ratio>()
  for name in checked.order {
    definition = sheet.definitions[name]
    if not definition.parameters.is_empty() { continue }
    value = value_of(checked, values, definition.body) catch e { fail definition.locate(e) }
    values[name] = value
  }

  values
}

// Calculates an expression that's outside any formula. `values` has the named values that it uses.
pub fn value_of(checked: Checked, values: Map<Text, Ratio>, body: [Step]) -> Ratio {
  proved require are_right_values(checked.sheet, values)
  claim if succeeds { has_value(checked.sheet, body, [], result) }

  var calculation = Calculation { sheet: checked.sheet, values }
  calculation.follow(body, [])
}

// Calculates a checked worksheet. Every value here is a number of SI units.
import ./checker { Checked }
import ./dimension { Dimension }
import ./numbers { Digits }
import ./problem { Call, Problem, Span }
import ./ratio { Ratio }
import ./sheet { Request, Sheet, Step }

// The calculation of one definition or request.
type Calculation {
  sheet: read Sheet,
  values: read Map<Text, Ratio>,
  // Without this, nested calls could take exponential time.
  finished_calls: Map<(Text, List<Ratio>), Ratio> = Map(),
}

fn Calculation.follow(edit self, body: [Step], arguments: [Ratio]) -> Ratio {
  var stack = List<Ratio>()
  for step in body {
    operands = stack.split_off(stack.size - step.operand_count())
    stack.push(match step.action {
      :literal(literal) => literal.value
      :parameter(index) => arguments[index]
      :call(name, 0) => @values[name]
      :call(name, _) => @call(name, step.at, operands)
      :apply(operation) => operation.calculate(operands) catch fault {
        fail Problem(step.at, fault.message)
      }
    })
  }

  stack[0]
}

fn Calculation.call(edit self, name: Str, at: Span, arguments: [Ratio]) -> Ratio {
  key: (Text, List<Ratio>) = (name, copy arguments)
  if @finished_calls.get(key) is some(value) { return value }

  formula = @sheet.definitions[name]
  result = @follow(formula.body, arguments) catch e {
    fail e.inside(Call { at, text: call_text(name, formula.parameters, arguments) })
  }

  @finished_calls[key] = result
  result
}

fn call_text(name: Str, parameters: [Text], arguments: [Ratio]) -> Text {
  given =
    List.filled_by(parameters.size, i => "{parameters[i]} = {numbers.format(arguments[i], 6)}")
  "{name}({given.join(", ")}), in SI units"
}

// Writes the value once for each unit that was asked for, or else in SI.
fn result_text(request: Request, value: Ratio, measures: Dimension, digits: Digits) -> Text {
  if request.targets.is_empty() {
    number = numbers.format(value, digits)
    return if dimension.standard_unit(measures) is some(unit) {
      "{number} [{unit}]"
    } else {
      number
    }
  }

  request.targets
    .map(target => {
      number = target.unit.from_si(value) else fail Problem(target.at, numbers.out_of_range)
      "{numbers.format(number, digits)} {target.text}"
    })
    .join(" = ")
}

// Returns a line for each request, or fails at the first calculation that has no answer.
pub fn evaluate(checked: Checked, digits: Digits) -> Text {
  sheet = checked.sheet
  var values = Map<Text, Ratio>()
  for name in checked.order {
    definition = sheet.definitions[name]
    if not definition.parameters.is_empty() { continue }
    var calculation = Calculation { sheet, values }
    value = calculation.follow(definition.body, [])
    values[name] = value
  }

  var output = ""
  for i, request in sheet.requests {
    var calculation = Calculation { sheet, values }
    value = calculation.follow(request.body, [])
    output.add(
      "{request.label} = {result_text(request, value, checked.result_dimensions[i], digits)}\n"
    )
  }

  output
}

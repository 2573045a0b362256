// Compares the program with the model, on worksheets that have formulas of their own, every
// operation and every base dimension, each written in several sets of units.
import ./checker
import ./dimension { Dimension }
import ./helpers { output }
import ./model { Exponents, Expression, Outcome, Quantity }
import ./numbers
import ./parser
import ./problem { Problem }
import ./sampler { Sampler, Writer }

fn dimension_of(exponents: Exponents) -> Dimension {
  var found = dimension.dimensionless()
  for i, name in model.bases { found = found.times(dimension.base(name).pow(exponents[i])) }
  found
}

fn problem_at(writer: Writer, trail: [Int]) -> Problem {
  _ = output(writer.text, 15) catch found {
    expect [found.at.start] + found.calls.map(call => call.at.start)
      == trail.map(id => writer.offsets[id])
    return found
  }

  panic("this was accepted:\n{writer.text}")
}

// In SI, every digit has to agree. The model's sizes of other units are floats.
fn compare_value(edit writer: Writer, expression: Expression, expected: Quantity) {
  _ = writer.show(expression, [])
  sizes = writer.show(expression, List.filled(3, expected.exponents))
  [in_si, in_units] = output(writer.text, 15)
      .lines()
      .map(line => line.split_text(" = ").map(part => Text(part)))
    else panic("there are two")
  unit = dimension.standard_unit(dimension_of(expected.exponents)).map(name => " [{name}]") else ""
  expect in_si[1] == numbers.format(expected.si, 15) + unit
  expect in_units.size == 4
  for i, size in sizes {
    count = in_units[i + 1].cut(' ').0.to_float() else panic("it's a number")
    expect (count * size - model.float(expected.si)).abs() <= 1e-13 * model.float(expected.si).abs()
  }
}

fn compare(seed: u64) -> Outcome {
  var made = Sampler(seed)
  expression = made.attempt(2, [])
  expected = model.outcome_of(made.definitions, expression, [])
  for units in 0..2 {
    var writer = Writer(made.definitions, seed +% u64(units))
    match expected {
      :value(quantity) => compare_value(edit writer, expression, quantity)
      :mismatch(trail, first, second) => {
        _ = writer.show(expression, [])
        expect problem_at(writer, trail).details.map(line => Text(line.cut(':').1?.trim() else ""))
          == [first, second].map(exponents => dimension.describe(dimension_of(exponents)))
      }
      :no_answer(trail) => {
        _ = writer.show(expression, [])
        expect problem_at(writer, trail).details.is_empty()
      }
      :not_modeled => {}
    }
  }

  expected
}

test "a worksheet gives the model's answer or its refusal, in any units" (seed: u64) {
  _ = compare(seed)
}

test "generated worksheets end in every way, and few are left out" {
  set_time_limit(120s)
  outcomes = List.filled_by(300, seed => compare(u64(seed)))
  expect outcomes.count(outcome => outcome is :value(_)) >= 150
  expect outcomes.count(outcome => outcome is :not_modeled) <= 15
  expect outcomes.any(outcome => outcome is :mismatch(trail, _, _) and trail.size > 2)
  expect outcomes.any(outcome => outcome is :no_answer(trail) and trail.size > 1)
}

fn quantity_of(made: Sampler, expression: Expression) -> Quantity {
  :value(found) = model.outcome_of(made.definitions, expression, []) else panic("it has an answer")
  found
}

test "what --check lists for a formula holds at a real call" (seed: u64) {
  made = Sampler(seed)
  sheet = parser.parse(Writer(made.definitions, seed).text)
  checked = checker.check(sheet)
  for definition in made.definitions {
    :call(_, formula, arguments) = definition.body else continue
    if arguments.is_empty() or definition.parameter_count > 0 { continue }
    given = arguments.map(argument => dimension_of(quantity_of(made, argument).exponents))
    signature = checked.signatures["d{formula}"]
    result = dimension_of(quantity_of(made, definition.body).exponents)
    expect holds(signature.result, given, result)
    for i, needed in signature.parameters { expect holds(needed, given, given[i]) }
  }
}

// One that depends on an exponent which the caller passes could be anything.
fn holds(listed: Dimension, given: [Dimension], actual: Dimension) -> Bool {
  var found = dimension.dimensionless()
  for name, exponent in listed.exponents {
    if name.starts_with("?") { return true }
    index = name.strip_prefix("dim(p")?.trim_suffix(")").to_int()
    found =
      found.times((if index is some(i) { given[i] } else { dimension.base(name) }).pow(exponent))
  }

  found == actual
}

// Finds the dimension of every expression in a worksheet. A call is checked by following the
// formula's body with the dimensions of that call's arguments, so formulas need no annotations, and
// a mismatch is found at the operator itself.
import ./dimension { Dimension }
import ./inference { Constant, Fact }
import ./names
import ./problem { Call, Problem, Span }
import ./ratio { Ratio }
import ./sheet { Literal, Definition, Request, Sheet, Step }
import ./unknowns { Unknowns }

// What a definition needs and gives. A formula's is in terms of its parameters, as in `dim(x)^2`.
pub data Signature { parameters: List<Dimension>, result: Dimension }

// A worksheet with no mismatch. Only `check` can make one, and the evaluator takes nothing else.
pub check Checked {
  pub sheet: read Sheet,
  pub order: List<Text>,  // Each definition comes after those that it uses.
  pub signatures: Map<Text, Signature>,
  pub result_dimensions: List<Dimension>,  // There's one for each request.
}

// A formula's name and all that's known of its arguments, in a form that can be a key.
type CallKey = (Text, List<(List<(Text, Ratio)>, Constant)>)

// The check of one definition or request.
type Walk {
  sheet: read Sheet,
  values: read Map<Text, Fact>,
  unknowns: Unknowns = Unknowns(),
  // Without this, nested calls could take exponential time.
  finished_calls: Map<CallKey, Fact> = Map(),
}

fn literal_fact(literal: Literal) -> Fact {
  is_constant = literal.is_exact and literal.dimension.is_one()
  Fact {
    dimension: literal.dimension,
    constant: if is_constant { :exact(literal.value) } else { :inexact },
  }
}

fn Walk.follow(edit self, body: [Step], arguments: [Fact]) -> Fact {
  var stack = List<Fact>()
  for step in body {
    operands = stack.split_off(stack.size - step.operand_count())
    stack.push(match step.action {
      :literal(literal) => literal_fact(literal)
      :parameter(index) => arguments[index]
      :call(name, 0) => @values[name]
      :call(name, _) => @call(name, step.at, operands)
      :apply(operation) => inference.infer(edit @unknowns, operation, step.at, operands)
    })
  }

  stack[0]
}

fn Walk.call(edit self, name: Str, at: Span, arguments: [Fact]) -> Fact {
  key: CallKey = (name, arguments.map(fact => (dimension.terms(fact.dimension), fact.constant)))
  if @finished_calls.get(key) is some(fact) { return fact }

  formula = @sheet.definitions[name]
  unknown_count = @unknowns.names.size
  result = @follow(formula.body, arguments) catch e {
    fail e.inside(Call { at, text: @call_text(name, formula.parameters, arguments) })
  }

  // A new unknown stands for a power with a pending exponent, which may differ at the next call.
  if @unknowns.names.size == unknown_count { @finished_calls[key] = result }
  result
}

fn Walk.call_text(self, name: Str, parameters: [Text], arguments: [Fact]) -> Text {
  given = List.filled_by(parameters.size, i => {
    "{parameters[i]}: {dimension.makeup(@unknowns.resolve(arguments[i].dimension))}"
  })

  "{name}({given.join(", ")})"
}

fn Walk.check_request(edit self, request: Request) -> Dimension {
  found = @follow(request.body, []).dimension
  for target in request.targets {
    inference.require_same(
      edit @unknowns,
      target.at,
      "this result can't be shown in {target.text}",
      ("result", found),
      ("unit", target.unit.dimension),
    )
  }

  found
}

pub fn unknown_name(parameter: Str) -> Text { "dim({parameter})" }

// Finds a mismatch that no arguments could avoid, so that a formula with no calls is checked too.
fn Walk.check_formula(edit self, name: Str, formula: Definition) -> Signature {
  arguments = formula.parameters.map(parameter => {
    Fact { dimension: @unknowns.add(unknown_name(parameter)), constant: :pending }
  })

  result = @follow(formula.body, arguments) catch e {
    fail Problem { ..e, details: e.details + ["No arguments could make `{name}` work."] }
  }

  Signature {
    parameters: arguments.map(argument => @unknowns.resolve(argument.dimension)),
    result: @unknowns.resolve(result.dimension),
  }
}

// Fails with the first problem that it finds.
pub fn check(sheet: Sheet) -> Checked {
  order = names.resolve(sheet)
  var values = Map<Text, Fact>(), signatures = Map<Text, Signature>()
  for name in order {
    definition = sheet.definitions[name]
    if not definition.parameters.is_empty() { continue }
    var walk = Walk { sheet, values }
    fact = walk.follow(definition.body, [])
    signatures[name] = Signature { parameters: [], result: fact.dimension }
    values[name] = fact
  }

  result_dimensions = sheet.requests.map(request => {
    var walk = Walk { sheet, values }
    walk.check_request(request)
  })

  // This comes last, since a mismatch is easier to read with the dimensions of a real call.
  for name in order {
    formula = sheet.definitions[name]
    if formula.parameters.is_empty() { continue }
    var walk = Walk { sheet, values }
    signatures[name] = walk.check_formula(name, formula)
  }

  Checked { sheet, order, signatures, result_dimensions }
}

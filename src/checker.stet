// Finds the dimension of every expression in a worksheet. A call is checked by following the
// formula's body with the dimensions of that call's arguments, so formulas need no annotations, and
// a mismatch is found at the operator itself.
part proofs/checker

import ./dimension { Dimension }
import ./dimension_rules {
  Measure, View, gives, has_dimension, mismatches, step_gives, step_mismatches, steps_give,
}
import ./inference { Constant, Fact, are_known, measures }
import ./names
import ./problem { Call, Problem, Span }
import ./ratio { Ratio }
import ./sheet { Literal, Definition, Request, Sheet, Step }
import ./unknowns { Shape, Unknowns }

// What a definition needs and gives. A formula's is in terms of its parameters, as in `dim(x)^2`.
pub data Signature { parameters: List<Dimension>, result: Dimension }

// A worksheet with no mismatch. Only `check` can make one, and the evaluator takes nothing else.
pub check Checked {
  pub sheet: read Sheet,
  pub order: List<Text>,  // Each definition comes after those that it uses.
  pub signatures: Map<Text, Signature>,
  pub result_dimensions: List<Dimension>,  // There's one for each request.
}

// Says that `body` really has a mismatch at the operator, and by the calls, that `trail` points to.
spec fn is_blamed(sheet: Sheet, body: [Step], arguments: [Fact], trail: [Span]) -> Bool {
  any base: Text {
    mismatches(View { sheet, base }, body, measures(arguments, base), trail)
  }
}

spec fn has_bad_value(sheet: Sheet, problem: Problem) -> Bool {
  any _, definition in sheet.definitions {
    definition.parameters.is_empty() and is_blamed(sheet, definition.body, [], problem.trail())
  }
}

spec fn value_has_dimension(sheet: Sheet, name: Text, found: Dimension) -> Bool {
  sheet.definitions.get(name) is some(definition) and has_dimension(sheet, definition.body, found)
}

// Says that `problem` points to a cell whose dimension really isn't that of its column's top cell.
spec fn has_odd_cell(sheet: Sheet, problem: Problem) -> Bool {
  any _, cells in sheet.columns {
    any cell in cells {
      sheet.definitions.get(cell)?.at == problem.at and any top: Dimension, found: Dimension {
        value_has_dimension(sheet, cells[0], top)
          and value_has_dimension(sheet, cell, found)
          and found != top
      }
    }
  }
}

spec fn has_uniform_columns(sheet: Sheet, signatures: Map<Text, Signature>) -> Bool {
  every _, cells in sheet.columns {
    every cell in cells {
      if is_value(sheet, cells[0]) and is_value(sheet, cell) {
        signatures.get(cells[0]) is some(top)
          and signatures.get(cell) is some(own)
          and own.result == top.result
      }
    }
  }
}

spec fn is_bad_request(sheet: Sheet, request: Request, problem: Problem) -> Bool {
  is_blamed(sheet, request.body, [], problem.trail()) or any found: Dimension {
    has_dimension(sheet, request.body, found) and any target in request.targets {
      problem.at == target.at and found != target.unit.dimension
    }
  }
}

spec fn can_be_shown(sheet: Sheet, request: Request, found: Dimension) -> Bool {
  has_dimension(sheet, request.body, found)
    and every target in request.targets { found == target.unit.dimension }
}

// A formula's name and all that's known of its arguments, in a form that can be a key.
type CallKey = (Text, List<(List<(Text, Ratio)>, Constant)>)

// The check of one named value or request, or of all the formulas on their own.
type Walk {
  sheet: read Sheet,
  values: read Map<Text, Fact>,
  unknowns: Unknowns = Unknowns(),
  // Without these, nested calls could take exponential time.
  finished_calls: Map<CallKey, Fact> = Map(),
  finished_shapes: Map<CallKey, (Shape, Constant)> = Map(),
}

fn literal_fact(literal: Literal) -> Fact {
  claim result.constant is not :pending
  claim every base: Text {
    result.measure(base) == dimension_rules.literal_measure(literal, base)
  }

  is_constant = literal.is_exact and literal.dimension.is_one()
  Fact {
    dimension: literal.dimension,
    constant: if is_constant { :exact(literal.value) } else { :inexact },
  }
}

fn Walk.follow(edit self, body: [Step], arguments: [Fact]) -> Fact {
  claim identical(@sheet, old @sheet)
  claim if (old self).is_sound() and are_known(arguments) and succeeds {
    @is_sound() and is_right(@sheet, body, arguments, result)
  }

  claim if (old self).is_sound() and are_known(arguments) and fails problem {
    is_blamed(@sheet, body, arguments, problem.trail())
  }

  spec (worksheet, is_known) = (@sheet, @is_sound() and are_known(arguments))
  var stack = List<Fact>()
  for done, step in body {
    invariant if is_known {
      @is_sound() and are_known(stack) and is_stacked(worksheet, body[..done], arguments, stack)
    }

    operands = stack.split_off(stack.size - step.operand_count())
    fact = @take_step(step, operands, arguments) catch e {
      proof if is_known {
        body_is_blamed(worksheet, body, done, arguments, stack, operands, e.trail())
      }

      fail e
    }

    proof if is_known {
      stacks_next(worksheet, body, done, arguments, stack, operands, fact)
    }

    stack.push(fact)
  }

  proof if is_known and stack.size > 0 { all_is_stacked(worksheet, body, arguments, stack) }
  stack[0]
}

fn Walk.take_step(edit self, step: Step, operands: [Fact], arguments: [Fact]) -> Fact {
  proved require operands.size == step.operand_count()
  claim identical(@sheet, old @sheet)
  claim if (old self).is_sound() and are_known(operands) and are_known(arguments) and succeeds {
    @is_sound() and is_right_step(@sheet, step, operands, arguments, result)
  } by {
    steps_are_right(@sheet, step, operands, arguments, result)
  }

  claim if (old self).is_sound() and are_known(operands) and fails problem {
    is_blamed_step(@sheet, step, operands, arguments, problem.trail())
  }

  spec is_known = @is_sound() and are_known(operands)
  match step.action {
    :literal(literal) => literal_fact(literal)
    :parameter(index) => arguments[index]
    :call(name, 0) => @values[name]
    :call(name, _) => @call(name, operands) catch e {
      proof if is_known {
        call_is_blamed(@sheet, step, name, operands, arguments, e.trail())
      }

      fail e.inside(Call { at: step.at, text: @call_text(name, operands) })
    }
    :apply(operation) => inference.infer(edit @unknowns, operation, step.at, operands)
    :pick(_, _) => inference.infer_pick(edit @unknowns, step.at, operands)
    :reference(_) => panic("names.resolve leaves no reference")
  }
}

fn call_key(name: Str, arguments: [Fact]) -> CallKey {
  claim result.0 == name
  claim every base: Text { key_measures(result, base) == measures(arguments, base) }

  (name, arguments.map(fact => (dimension.terms(fact.dimension), fact.constant)))
}

fn Walk.call(edit self, name: Str, arguments: [Fact]) -> Fact {
  claim identical(@sheet, old @sheet)
  claim if (old self).is_sound() and are_known(arguments) and succeeds {
    @is_sound() and is_right_call(@sheet, name, arguments, result)
  }

  claim if (old self).is_sound() and are_known(arguments) and fails problem {
    @sheet.definitions.get(name) is some(formula)
      and is_blamed(@sheet, formula.body, arguments, problem.trail())
  }

  if not @unknowns.names.is_empty() { return @call_with_unknowns(name, arguments) }
  key = call_key(name, arguments)
  if @finished_calls.get(key) is some(fact) { return fact }

  formula = @sheet.definitions[name]
  result = @follow(formula.body, arguments)
  @finished_calls[key] = result
  result
}

// Each call may have other unknowns, so these are remembered by the shape of their arguments.
fn Walk.call_with_unknowns(edit self, name: Str, arguments: [Fact]) -> Fact {
  claim identical(@sheet, old @sheet)

  given = arguments.map(fact => fact.dimension)
  shape = @unknowns.shape_of(given)
  key = call_key(name, List.filled_by(given.size, i => Fact {
    ..arguments[i],
    dimension: shape[i],
  }))

  if @finished_shapes.get(key) is some((finished, constant)) {
    return Fact { dimension: @unknowns.repeat_call(finished, given), constant }
  }

  formula = @sheet.definitions[name]
  found = @follow(formula.body, arguments)
  result = Fact { ..found, dimension: @unknowns.shortened(found.dimension) }
  @finished_shapes[key] = (@unknowns.shape_of(given + [result.dimension]), result.constant)
  result
}

fn Walk.call_text(self, name: Str, arguments: [Fact]) -> Text {
  parameters = @sheet.definitions[name].parameters
  given = List.filled_by(parameters.size, i => {
    "{parameters[i]}: {dimension.makeup(@unknowns.resolve(arguments[i].dimension))}"
  })

  "{name}({given.join(", ")})"
}

fn Walk.check_request(edit self, request: Request) -> Dimension {
  claim if (old self).is_sound() and succeeds { can_be_shown(old @sheet, request, result) }
  claim if (old self).is_sound() and fails problem { is_bad_request(old @sheet, request, problem) }

  spec is_known = @is_sound()
  fact = @follow(request.body, [])
  proof if is_known { right_facts_have_dimensions(@sheet, request.body, fact) }
  found = fact.dimension
  for target in request.targets {
    inference.require_same(
      edit @unknowns,
      target.at,
      "this result can't be shown in {target.text}",
      ("result", copy found),
      ("unit", target.unit.dimension),
    )
  }

  found
}

pub fn unknown_name(parameter: Str) -> Text { "dim({parameter})" }

// Finds a mismatch that no arguments could avoid, so that a formula with no calls is checked too.
fn Walk.check_formula(edit self, name: Str, formula: Definition) -> Signature {
  @unknowns = Unknowns()
  arguments = formula.parameters.map(parameter => {
    Fact { dimension: @unknowns.add(unknown_name(parameter)), constant: :pending }
  })

  result = @follow(formula.body, arguments) catch e {
    fail Problem { ..e, details: e.details + ["No arguments could make `{name}` work."] }
  }

  Signature {
    parameters: arguments.map(argument => @unknowns.resolve(argument.dimension)),
    result: @unknowns.resolve(result.dimension),
  }
}

// Returns the first cell whose dimension isn't the top one's. A cell that a mismatch has left with
// no dimension can't be compared.
fn first_odd_cell(cells: [Text], values: Map<Text, Fact>) -> Text? {
  claim (result is none) == every cell in cells { not is_odd(cells[0], cell, values) }
  claim if result is some(odd) {
    any i, cell in cells {
      cell == odd
        and is_odd(cells[0], odd, values)
        and every above in cells[..i] { not is_odd(cells[0], above, values) }
    }
  }

  top = try values.get(try cells.first())
  cells.first_where(cell => values.get(cell) is some(fact) and fact.dimension != top.dimension)
}

fn odd_cell_problem(
  sheet: Sheet,
  column: Str,
  top: Text,
  odd: Text,
  values: Map<Text, Fact>,
) -> Problem {
  claim sheet.definitions.get(odd)?.at == result.at

  definition = sheet.definitions[odd]
  definition.locate(
    inference.mismatch(
      Unknowns(),
      definition.at,
      "the cells of `{column}` need the same dimension",
      ("top row", values[top].dimension),
      ("this row", values[odd].dimension),
    )
  )
}

// One mixed column can spoil others, so this reports the odd cell that's earliest in `order`.
fn check_columns(sheet: Sheet, order: [Text], values: Map<Text, Fact>) {
  proved require are_right_values(sheet, values)
  claim if succeeds { has_no_odd_cell(sheet, values) }
  claim if fails problem { has_odd_cell(sheet, problem) }

  var earliest: Problem? = none, earliest_position = order.size
  for column, cells in sheet.columns {
    odd = first_odd_cell(cells, values) else continue
    position = order.find(odd) else panic("the order has every definition")
    if earliest is none or position < earliest_position {
      found = odd_cell_problem(sheet, column, cells[0], odd, values)
      proof odd_cell_is_real(sheet, column, odd, values, found)
      earliest = found
      earliest_position = position
    }
  }

  if earliest is some(found) { fail found }
}

// Checks the named values and the columns. `order` has the definitions in an order that works.
fn check_values(sheet: Sheet, order: [Text]) -> Map<Text, Fact> {
  claim if fails problem {
    has_bad_value(sheet, problem) or has_odd_cell(sheet, problem)
  }

  claim if succeeds {
    are_right_values(sheet, result) and has_no_odd_cell(sheet, result)
  }

  claim if succeeds {
    every name in order {
      if is_value(sheet, name) { result.has(name) }
    }
  }

  // A mismatch may only be the effect of a mixed column. So the check goes on with all that doesn't
  // depend on it, and the columns are compared before it's reported.
  var values = Map<Text, Fact>(), first_problem: Problem? = none, spoiled = Set<Text>()
  for done, name in order {
    invariant are_right_values(sheet, values)
    invariant if first_problem is some(found) {
      has_bad_value(sheet, found)
    } else {
      every earlier in order[..done] {
        if is_value(sheet, earlier) { values.has(earlier) }
      }
    }

    definition = sheet.definitions[name]
    if first_problem is not none and names.names_used(definition).any(used => spoiled.has(used)) {
      spoiled.add(name)
      continue
    }

    if not definition.parameters.is_empty() { continue }
    var walk = Walk { sheet, values }
    fact = walk.follow(definition.body, []) catch e {
      if sheet.columns.is_empty() { fail e }
      if first_problem is none { first_problem = definition.locate(e) }
      spoiled.add(name)
      continue
    }

    values[name] = fact
  }

  check_columns(sheet, order, values)
  if first_problem is some(found) { fail found }
  values
}

// Fails with the first problem that it finds.
pub fn check(sheet: Sheet) -> Checked {
  claim if succeeds { identical(result.sheet, sheet) }

  // No named value has a mismatch, in itself or in any call that it leads to.
  claim if succeeds {
    every name, definition in sheet.definitions {
      if definition.parameters.is_empty() {
        result.signatures.get(name) is some(signature)
          and has_dimension(sheet, definition.body, signature.result)
      }
    }
  }

  // A column's cells share one dimension.
  claim if succeeds { has_uniform_columns(sheet, result.signatures) }

  // No `show` line has a mismatch, and each of its units suits its result.
  claim if succeeds {
    result.result_dimensions.size == sheet.requests.size and every i, request in sheet.requests {
      can_be_shown(sheet, request, result.result_dimensions[i])
    }
  }

  // Apart from a mistake in a name or in a formula on its own, only a real mismatch is refused.
  claim if fails problem {
    names.resolve failed _
      or Walk.check_formula failed _
      or has_bad_value(sheet, problem)
      or has_odd_cell(sheet, problem)
      or any request in sheet.requests { is_bad_request(sheet, request, problem) }
  }

  order = names.resolve(sheet)
  values = check_values(sheet, order)
  var result_dimensions = List<Dimension>()
  for done, request in sheet.requests {
    invariant result_dimensions.size == done

    var walk = Walk { sheet, values }
    result_dimensions.push(walk.check_request(request))
  }

  // Formulas come last, since a mismatch is easier to read with the dimensions of a real call.
  var signatures = Map<Text, Signature>(), formula_walk = Walk { sheet, values }
  for done, name in order {
    invariant every earlier in order[..done] {
      if is_value(sheet, earlier) {
        signatures.get(earlier) is some(signature)
          and has_dimension(sheet, sheet.definitions[earlier].body, signature.result)
          and identical(signature.result, values[earlier].dimension)
      }
    }

    definition = sheet.definitions[name]
    signatures[name] = if definition.parameters.is_empty() {
      proof right_facts_have_dimensions(sheet, definition.body, values[name])
      Signature { parameters: [], result: values[name].dimension }
    } else {
      formula_walk.check_formula(name, definition)
    }
  }

  proof columns_are_listed_alike(sheet, values, signatures)
  Checked { sheet, order, signatures, result_dimensions }
}

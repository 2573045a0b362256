// Checks the dimensions of a whole worksheet, and decides which mistake is reported first.
part proofs/checker

import ./dimension { Dimension }
import ./dimension_rules { has_dimension }
import ./inference { Fact }
import ./names
import ./problem { Problem }
import ./sheet { Sheet }
import ./unknowns { Unknowns }
import ./walks {
  Signature, Walk, are_right_values, can_be_shown, is_bad_request, is_blamed,
  right_facts_have_dimensions,
}

// A worksheet with no mismatch. Only `check` can make one, and the evaluator takes nothing else.
pub check Checked {
  pub sheet: read Sheet,
  pub order: List<Text>,  // Each definition comes after those that it uses.
  pub signatures: Map<Text, Signature>,
  pub result_dimensions: List<Dimension>,  // There's one for each request.
}

spec fn has_bad_value(sheet: Sheet, problem: Problem) -> Bool {
  any _, definition in sheet.definitions {
    definition.parameters.is_empty() and is_blamed(sheet, definition.body, [], problem.trail())
  }
}

spec fn value_has_dimension(sheet: Sheet, name: Text, found: Dimension) -> Bool {
  sheet.definitions.get(name) is some(definition) and has_dimension(sheet, definition.body, found)
}

// Says that `problem` points to a cell whose dimension really isn't that of its column's top cell.
spec fn has_odd_cell(sheet: Sheet, problem: Problem) -> Bool {
  any _, cells in sheet.columns {
    any cell in cells {
      sheet.definitions.get(cell)?.at == problem.at and any top: Dimension, found: Dimension {
        value_has_dimension(sheet, cells[0], top)
          and value_has_dimension(sheet, cell, found)
          and found != top
      }
    }
  }
}

spec fn has_uniform_columns(sheet: Sheet, signatures: Map<Text, Signature>) -> Bool {
  every _, cells in sheet.columns {
    every cell in cells {
      if is_value(sheet, cells[0]) and is_value(sheet, cell) {
        signatures.get(cells[0]) is some(top)
          and signatures.get(cell) is some(own)
          and own.result == top.result
      }
    }
  }
}

// Returns the first cell whose dimension isn't the top one's. A cell that a mismatch has left with
// no dimension can't be compared.
fn first_odd_cell(cells: [Text], values: Map<Text, Fact>) -> Text? {
  claim (result is none) == every cell in cells { not is_odd(cells[0], cell, values) }
  claim if result is some(odd) {
    any i, cell in cells {
      cell == odd
        and is_odd(cells[0], odd, values)
        and every above in cells[..i] { not is_odd(cells[0], above, values) }
    }
  }

  top = try values.get(try cells.first())
  cells.first_where(cell => values.get(cell) is some(fact) and fact.dimension != top.dimension)
}

fn odd_cell_problem(
  sheet: Sheet,
  column: Str,
  top: Text,
  odd: Text,
  values: Map<Text, Fact>,
) -> Problem {
  claim sheet.definitions.get(odd)?.at == result.at

  definition = sheet.definitions[odd]
  definition.locate(
    inference.mismatch(
      Unknowns(),
      definition.at,
      "the cells of `{column}` need the same dimension",
      ("top row", values[top].dimension),
      ("this row", values[odd].dimension),
    )
  )
}

// One mixed column can spoil others, so this reports the odd cell that's earliest in `order`.
fn check_columns(sheet: Sheet, order: [Text], values: Map<Text, Fact>) {
  proved require are_right_values(sheet, values)
  claim if succeeds { has_no_odd_cell(sheet, values) }
  claim if fails problem { has_odd_cell(sheet, problem) }

  var earliest: Problem? = none, earliest_position = order.size
  for column, cells in sheet.columns {
    odd = first_odd_cell(cells, values) else continue
    position = order.find(odd) else panic("the order has every definition")
    if earliest is none or position < earliest_position {
      found = odd_cell_problem(sheet, column, cells[0], odd, values)
      proof odd_cell_is_real(sheet, column, odd, values, found)
      earliest = found
      earliest_position = position
    }
  }

  if earliest is some(found) { fail found }
}

// Checks the named values and the columns. `order` has the definitions in an order that works.
fn check_values(sheet: Sheet, order: [Text]) -> Map<Text, Fact> {
  claim if fails problem {
    has_bad_value(sheet, problem) or has_odd_cell(sheet, problem)
  }

  claim if succeeds {
    are_right_values(sheet, result) and has_no_odd_cell(sheet, result)
  }

  claim if succeeds {
    every name in order {
      if is_value(sheet, name) { result.has(name) }
    }
  }

  // A mismatch may only be the effect of a mixed column. So the check goes on with all that doesn't
  // depend on it, and the columns are compared before it's reported.
  var values = Map<Text, Fact>(), first_problem: Problem? = none, spoiled = Set<Text>()
  for done, name in order {
    invariant are_right_values(sheet, values)
    invariant if first_problem is some(found) {
      has_bad_value(sheet, found)
    } else {
      every earlier in order[..done] {
        if is_value(sheet, earlier) { values.has(earlier) }
      }
    }

    definition = sheet.definitions[name]
    if first_problem is not none and names.names_used(definition).any(used => spoiled.has(used)) {
      spoiled.add(name)
      continue
    }

    if not definition.parameters.is_empty() { continue }
    var walk = Walk(sheet, values)
    fact = walk.follow(definition.body, []) catch e {
      if sheet.columns.is_empty() { fail e }
      if first_problem is none { first_problem = definition.locate(e) }
      spoiled.add(name)
      continue
    }

    values[name] = fact
  }

  check_columns(sheet, order, values)
  if first_problem is some(found) { fail found }
  values
}

// Fails with the first problem that it finds.
pub fn check(sheet: Sheet) -> Checked {
  claim if succeeds { identical(result.sheet, sheet) }

  // No named value has a mismatch, in itself or in any call that it leads to.
  claim if succeeds {
    every name, definition in sheet.definitions {
      if definition.parameters.is_empty() {
        result.signatures.get(name) is some(signature)
          and has_dimension(sheet, definition.body, signature.result)
      }
    }
  }

  // A column's cells share one dimension.
  claim if succeeds { has_uniform_columns(sheet, result.signatures) }

  // No `show` line has a mismatch, and each of its units suits its result.
  claim if succeeds {
    result.result_dimensions.size == sheet.requests.size and every i, request in sheet.requests {
      can_be_shown(sheet, request, result.result_dimensions[i])
    }
  }

  // Apart from a mistake in a name or in a formula on its own, only a real mismatch is refused.
  claim if fails problem {
    names.resolve failed _
      or Walk.check_formula failed _
      or has_bad_value(sheet, problem)
      or has_odd_cell(sheet, problem)
      or any request in sheet.requests { is_bad_request(sheet, request, problem) }
  }

  order = names.resolve(sheet)
  values = check_values(sheet, order)
  var result_dimensions = List<Dimension>()
  for done, request in sheet.requests {
    invariant result_dimensions.size == done

    var walk = Walk(sheet, values)
    result_dimensions.push(walk.check_request(request))
  }

  // Formulas come last, since a mismatch is easier to read with the dimensions of a real call.
  var signatures = Map<Text, Signature>(), formula_walk = Walk(sheet, values)
  for done, name in order {
    invariant every earlier in order[..done] {
      if is_value(sheet, earlier) {
        signatures.get(earlier) is some(signature)
          and has_dimension(sheet, sheet.definitions[earlier].body, signature.result)
          and identical(signature.result, values[earlier].dimension)
      }
    }

    definition = sheet.definitions[name]
    signatures[name] = if definition.parameters.is_empty() {
      proof right_facts_have_dimensions(sheet, definition.body, values[name])
      Signature { parameters: [], result: values[name].dimension }
    } else {
      formula_walk.check_formula(name, definition)
    }
  }

  proof columns_are_listed_alike(sheet, values, signatures)
  Checked { sheet, order, signatures, result_dimensions }
}

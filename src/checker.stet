// Checks the dimensions of a whole worksheet, and decides which mistake is reported first.
import ./column_check { has_no_odd_cell, has_odd_cell, has_uniform_columns, is_value }
import ./dimension { Dimension }
import ./dimension_rules { has_dimension }
import ./inference { Fact }
import ./names
import ./problem { Problem }
import ./sheet { Sheet }
import ./walks {
  Signature, Walk, are_right_values, can_be_shown, is_bad_request, is_blamed,
  right_facts_have_dimensions,
}

// A worksheet with no mismatch. Only `check` can make one, and the evaluator takes nothing else.
pub check Checked {
  pub sheet: read Sheet,
  pub order: List<Text>,  // Each definition comes after those that it uses.
  pub signatures: Map<Text, Signature>,
  pub result_dimensions: List<Dimension>,  // There's one for each request.
}

spec fn has_bad_value(sheet: Sheet, problem: Problem) -> Bool {
  any _, definition in sheet.definitions {
    definition.parameters.is_empty() and is_blamed(sheet, definition.body, [], problem.trail())
  }
}

// Checks the named values and the columns. `order` has the definitions in an order that works.
fn check_values(sheet: Sheet, order: [Text]) -> Map<Text, Fact> {
  claim if fails problem {
    has_bad_value(sheet, problem) or has_odd_cell(sheet, problem)
  }

  claim if succeeds {
    are_right_values(sheet, result) and has_no_odd_cell(sheet, result)
  }

  claim if succeeds {
    every name in order {
      if is_value(sheet, name) { result.has(name) }
    }
  }

  var values = Map<Text, Fact>()
  for done, name in order {
    definition = sheet.definitions[name]
    if not definition.parameters.is_empty() { continue }
    var walk = Walk(sheet, values)
    fact = walk.follow(definition.body, []) catch e {
      // The mismatch may only be the effect of a mixed column, so such a column is reported first.
      column_check.check_columns_past_mismatch(sheet, order, done, values)
      fail definition.locate(e)
    }

    values[name] = fact
  }

  column_check.check_columns(sheet, order, values)
  values
}

// Fails with the first problem that it finds.
pub fn check(sheet: Sheet) -> Checked {
  claim if succeeds { identical(result.sheet, sheet) }

  // No named value has a mismatch, in itself or in any call that it leads to.
  claim if succeeds {
    every name, definition in sheet.definitions {
      if definition.parameters.is_empty() {
        result.signatures.get(name) is some(signature)
          and has_dimension(sheet, definition.body, signature.result)
      }
    }
  }

  // A column's cells share one dimension.
  claim if succeeds { has_uniform_columns(sheet, result.signatures) }

  // No `show` line has a mismatch, and each of its units suits its result.
  claim if succeeds {
    result.result_dimensions.size == sheet.requests.size and every i, request in sheet.requests {
      can_be_shown(sheet, request, result.result_dimensions[i])
    }
  }

  // Apart from a mistake in a name or in a formula on its own, only a real mismatch is refused.
  claim if fails problem {
    names.resolve failed _
      or Walk.check_formula failed _
      or has_bad_value(sheet, problem)
      or has_odd_cell(sheet, problem)
      or any request in sheet.requests { is_bad_request(sheet, request, problem) }
  }

  order = names.resolve(sheet)
  values = check_values(sheet, order)
  var result_dimensions = List<Dimension>()
  for done, request in sheet.requests {
    invariant result_dimensions.size == done

    var walk = Walk(sheet, values)
    result_dimensions.push(walk.check_request(request))
  }

  // Formulas come last, since a mismatch is easier to read with the dimensions of a real call.
  var signatures = Map<Text, Signature>(), formula_walk = Walk(sheet, values)
  for done, name in order {
    invariant every earlier in order[..done] {
      if is_value(sheet, earlier) {
        signatures.get(earlier) is some(signature)
          and has_dimension(sheet, sheet.definitions[earlier].body, signature.result)
          and identical(signature.result, values[earlier].dimension)
      }
    }

    definition = sheet.definitions[name]
    signatures[name] = if definition.parameters.is_empty() {
      proof right_facts_have_dimensions(sheet, definition.body, values[name])
      Signature { parameters: [], result: values[name].dimension }
    } else {
      formula_walk.check_formula(name, definition)
    }
  }

  proof column_check.columns_are_listed_alike(sheet, values, signatures)
  Checked { sheet, order, signatures, result_dimensions }
}

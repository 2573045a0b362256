// Checks a formula on its own, with no real call. Each parameter's dimension is an unknown.
part of walks

// What a definition needs and gives. A formula's is in terms of its parameters, as in `dim(x)^2`.
pub data Signature { parameters: List<Dimension>, result: Dimension }

pub fn unknown_name(parameter: Str) -> Text { "dim({parameter})" }

// Finds a mismatch that no arguments could avoid, so that a formula with no calls is checked too.
pub fn Walk.check_formula(edit self, name: Str, formula: Definition) -> Signature {
  @unknowns = Unknowns()
  arguments = formula.parameters.map(parameter => {
    Fact { dimension: @unknowns.add(unknown_name(parameter)), constant: :pending }
  })

  result = @follow(formula.body, arguments) catch e {
    fail Problem { ..e, details: e.details + ["No arguments could make `{name}` work."] }
  }

  Signature {
    parameters: arguments.map(argument => @unknowns.resolve(argument.dimension)),
    result: @unknowns.resolve(result.dimension),
  }
}

// Each call may have other unknowns, so these are remembered by the shape of their arguments.
fn Walk.call_with_unknowns(edit self, name: Str, arguments: [Fact]) -> Fact {
  claim identical(@sheet, old @sheet)

  given = arguments.map(fact => fact.dimension)
  shape = @unknowns.shape_of(given)
  key = call_key(name, List.filled_by(given.size, i => Fact {
    ..arguments[i],
    dimension: shape[i],
  }))

  if @finished_shapes.get(key) is some((finished, constant)) {
    return Fact { dimension: @unknowns.repeat_call(finished, given), constant }
  }

  formula = @sheet.definitions[name]
  found = @follow(formula.body, arguments)
  result = Fact { ..found, dimension: @unknowns.shortened(found.dimension) }
  @finished_shapes[key] = (@unknowns.shape_of(given + [result.dimension]), result.constant)
  result
}

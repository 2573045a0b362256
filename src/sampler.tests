// Makes up worksheets, and writes them out in any units.
import random
import ./model { Definition, Exponents, Expression, Quantity }
import ./operations { Operation }
import ./ratio { Ratio }

// Each definition has an answer, and so has the call that follows each formula.
pub type Sampler {
  rng: random.Rng,
  pub readonly definitions: List<Definition> = [],
  last_id: Int = 0,
}

const numbers = [(1, 1), (2, 1), (3, 1), (1, 2), (1, 3), (13, 20), (0, 1), (12_000_001, 1_000_000)]

const dimensions = [
  [0, 0, 0, 0, 0, 0],
  [0, 1, 0, 0, 0, 0],
  [0, 1, -1, 0, 0, 0],
  [0, 3, -1, 0, 0, -1],
  [1, -1, -2, 0, 0, 0],
  [1, 2, -2, -1, -1, 0],
]

pub fn Sampler.new(seed: u64) -> Sampler {
  var sampler = Sampler { rng: random.new(seed) }
  for _ in 0..4 {
    sampler.add_formula()
    value = sampler.expression(2, [])
    sampler.definitions.push(Definition { parameter_count: 0, body: value })
  }

  sampler
}

fn Sampler.new_id(edit self) -> Int {
  @last_id += 1
  @last_id
}

fn Sampler.quantity(self, expression: Expression, arguments: [Quantity]) -> Quantity? {
  if model.outcome_of(@definitions, expression, arguments) is :value(found) { found } else { none }
}

fn Sampler.add_formula(edit self) {
  given = List.filled_by(1 + @rng.below(3), _ => @leaf([]))
  body = @expression(2, given.filter_map(argument => @quantity(argument, [])))
  @definitions.push(Definition { parameter_count: given.size, body })
  call = Expression.call(@new_id(), @definitions.size - 1, given)
  @definitions.push(Definition { parameter_count: 0, body: call })
}

fn Sampler.literal(edit self, exponents: Exponents) -> Expression {
  (top, bottom) = numbers[@rng.below(numbers.size)]
  :literal(Quantity { si: Ratio(top, bottom), exponents, is_exact: exponents == model.plain() })
}

fn Sampler.leaf(edit self, arguments: [Quantity]) -> Expression {
  if arguments.size > 0 and @rng.below(4) > 0 { return :parameter(@rng.below(arguments.size)) }
  at = @rng.below(2 * @definitions.size + 1)
  if @definitions.get(at)?.parameter_count == 0 { return :call(@new_id(), at, []) }
  @literal(model.whole_exponents(dimensions[max(@rng.below(dimensions.size + 1) - 1, 0)]))
}

// Returns an expression that has an answer.
fn Sampler.expression(edit self, depth: Int, arguments: [Quantity]) -> Expression {
  if depth == 0 { return @leaf(arguments) }
  loop {
    found = @attempt(depth, arguments)
    if @quantity(found, arguments) is not none { return found }
  }
}

// Usually returns a second operand that suits the first.
fn Sampler.partner(
  edit self,
  operation: Operation,
  first: Expression,
  depth: Int,
  arguments: [Quantity],
) -> Expression {
  second = @expression(depth, arguments)
  if operation is :multiply | :divide or @rng.below(4) == 0 { return second }
  wanted = if operation is :power {
    model.plain()
  } else {
    @quantity(first, arguments)?.exponents else panic("it has an answer")
  }

  is_writable = wanted.all(exponent => exponent.is_whole() and exponent.bit_length() <= 2)
  if @quantity(second, arguments)?.exponents == wanted or not is_writable {
    second
  } else {
    @literal(wanted)
  }
}

// Returns an operation or a call, whose operands have answers. It may have none, or a mismatch.
pub fn Sampler.attempt(edit self, depth: Int, arguments: [Quantity]) -> Expression {
  formulas =
    List.filled_by(@definitions.size, i => i).filter(i => @definitions[i].parameter_count > 0)
  if formulas.size > 0 and @rng.below(2) == 0 {
    at = formulas[@rng.below(formulas.size)]
    given = List.filled_by(
      @definitions[at].parameter_count,
      _ => @expression(@rng.below(depth), arguments),
    )
    return :call(@new_id(), at, given)
  }

  operation = Operation.all[@rng.below(Operation.all.size)]
  first = @expression(depth - 1, arguments)
  if operation.operand_count == 1 { return :apply(@new_id(), operation, [first]) }
  second = @partner(operation, first, depth - 1, arguments)
  :apply(@new_id(), operation, [first, second])
}

// A unit is worth `top / bottom` in SI. `base` is the one that it measures, if it's that simple.
table Known | text: Str  | top: Int           | bottom: Int        | base: Int | counts: [Int; 6] {
  kg        | "kg"       | 1                  | 1                  | 0         | [1, 0, 0, 0, 0, 0]
  pound     | "lb"       | 45_359_237         | 100_000_000        | 0         | [1, 0, 0, 0, 0, 0]
  meter     | "m"        | 1                  | 1                  | 1         | [0, 1, 0, 0, 0, 0]
  inch      | "in"       | 254                | 10_000             | 1         | [0, 1, 0, 0, 0, 0]
  foot      | "ft"       | 3048               | 10_000             | 1         | [0, 1, 0, 0, 0, 0]
  second    | "s"        | 1                  | 1                  | 2         | [0, 0, 1, 0, 0, 0]
  minute    | "min"      | 60                 | 1                  | 2         | [0, 0, 1, 0, 0, 0]
  kelvin    | "K"        | 1                  | 1                  | 3         | [0, 0, 0, 1, 0, 0]
  rankine   | "degR"     | 5                  | 9                  | 3         | [0, 0, 0, 1, 0, 0]
  mole      | "mol"      | 1                  | 1                  | 4         | [0, 0, 0, 0, 1, 0]
  kilomole  | "1000 mol" | 1000               | 1                  | -1        | [0, 0, 0, 0, 1, 0]
  person    | "person"   | 1                  | 1                  | 5         | [0, 0, 0, 0, 0, 1]
  crew      | "crew"     | 7                  | 1                  | 5         | [0, 0, 0, 0, 0, 1]
  liter     | "L"        | 1                  | 1000               | -1        | [0, 3, 0, 0, 0, 0]
  cfm       | "cfm"      | 4_719_474_432      | 10_000_000_000_000 | -1        | [0, 3, -1, 0, 0, 0]
  water     | "inH2O"    | 24_908_891         | 100_000            | -1        | [1, -1, -2, 0, 0, 0]
  psi       | "psi"      | 44_482_216_152_605 | 6_451_600_000      | -1        | [1, -1, -2, 0, 0, 0]
  ton       | "ton"      | 105_505_585_262    | 30_000_000         | -1        | [1, 2, -3, 0, 0, 0]
}

const declarations = "unit person\nunit crew = 7 [person]\nunit ton = 12000 [Btu/h]\n"

// `offsets` says where each operator and call was written, by its id.
pub type Writer {
  rng: random.Rng,
  pub readonly text: Text = declarations,
  pub readonly offsets: Map<Int, Int> = Map(),
}

// The seed chooses the units, and the order of the definitions.
pub fn Writer.new(definitions: [Definition], seed: u64) -> Writer {
  var writer = Writer { rng: random.new(seed) }, order = List.filled_by(definitions.size, i => i)
  writer.rng.shuffle(edit order)
  for i in order {
    parameters = List.filled_by(definitions[i].parameter_count, index => "p{index}")
    writer.text.add(
      if parameters.is_empty() { "d{i} = " } else { "d{i}({parameters.join(", ")}) = " }
    )
    writer.write(definitions[i].body)
    writer.text.add("\n")
  }

  writer
}

// Writes a unit of this dimension, and returns its factors.
fn Writer.write_unit(edit self, exponents: Exponents) -> List<(Known, Ratio)> {
  first = Known.all[@rng.below(Known.all.size)]
  var factors: List<(Known, Ratio)> = [(first, Ratio(1))]
  @text.add("[{first.text}")
  for base, exponent in exponents {
    rest = exponent.minus(Ratio(first.counts[base]))
    if rest.is_zero() { continue }
    choices = Known.all.filter(known => known.base == base)
    unit = choices[@rng.below(choices.size)]
    @text.add(
      if @rng.below(2) == 0 { "*{unit.text}^({rest})" } else { "/{unit.text}^({rest.negated()})" }
    )
    factors.push((unit, rest))
  }

  @text.add("]")
  factors
}

fn Writer.write_literal(edit self, quantity: Quantity) {
  start = @text.size
  var count = copy quantity.si
  for (unit, exponent) in @write_unit(quantity.exponents) {
    power = exponent.to_int() else panic("a literal's exponents are whole")
    count = count.times(Ratio(unit.bottom, unit.top).pow(power) else panic("no size is zero"))
  }

  @text.insert(start, "({count.top} ")
  @text.add(" / {count.bottom})")
}

fn Writer.write_call(edit self, id: Int, name: Str, arguments: [Expression]) {
  @offsets[id] = @text.size
  @text.add(name)
  for i, argument in arguments {
    @text.add(if i == 0 { "(" } else { ", " })
    @write(argument)
  }

  if not arguments.is_empty() { @text.add(")") }
}

fn Writer.write(edit self, expression: Expression) {
  match expression {
    :literal(quantity) => @write_literal(quantity)
    :parameter(index) => @text.add("p{index}")
    :call(id, definition, arguments) => @write_call(id, "d{definition}", arguments)
    :apply(id, operation, operands) if operation.spelling.size > 1 =>
      @write_call(id, operation.name, operands)
    :apply(id, operation, operands) => {
      @text.add("(")
      if operands.size == 2 { @write(operands[0]) }
      @offsets[id] = @text.size
      @text.add(operation.spelling)
      @write(operands[operands.size - 1])
      @text.add(")")
    }
  }
}

// Adds a `show` line with a unit of each of these dimensions, and returns their sizes.
pub fn Writer.show(edit self, expression: Expression, targets: [Exponents]) -> List<F64> {
  @text.add("show ")
  @write(expression)
  var sizes = List<F64>()
  for exponents in targets {
    @text.add(if sizes.is_empty() { " in " } else { ", " })
    var size = 1.0
    for (unit, exponent) in @write_unit(exponents) {
      size *= (F64(unit.top) / F64(unit.bottom)).pow(model.float(exponent))
    }

    sizes.push(size)
  }

  @text.add("\n")
  sizes
}

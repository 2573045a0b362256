// Reads a worksheet's text.
//
//     statement = "unit" … | "show" sum ["in" unit,+] | name ["(" name,+ ")"] "=" sum
//               | "table" name ":" name,+ NEWLINE row+ "end" | name "." name "=" sum
//               | "show" name ":" (name ["in" unit]),+
//     row       = name ["from" name] ":" sum,+ NEWLINE
//     sum       = product {("+" | "-") product}
//     product   = signed {("*" | "/") signed}
//     signed    = "-" signed | operand ["^" signed]
//     operand   = number [unit] | name ["(" sum,+ ")"] | name "." name ["." name] | "(" sum ")"
part table_parser

import math
import ./column_functions { ColumnFunction }
import ./dimension
import ./numbers
import ./operations { Operation }
import ./problem { Problem, Span }
import ./ratio { Ratio }
import ./sheet {
  Definition, Feeder, ListedColumn, Literal, Reference, Request, Schedule, Sheet, Step, Table,
  Target,
}
import ./stream { Stream }
import ./tables { Calculated }
import ./tokens { Token }
import ./unit_table { UnitTable }
import ./units { Unit }

type Parser {
  input: Stream,
  known_units: UnitTable,
  sheet: Sheet = Sheet {},
  calculated: List<Calculated> = [],
  parameters: List<Text> = [],  // These two belong to the expression that's being read.
  steps: List<Step> = [],
}

pub fn parse(source: Str) -> Sheet {
  var parser = Parser { input: Stream(source), known_units: UnitTable.built_in() }
  while not parser.input.is_at_end() { parser.read_statement() }
  tables.write_out(edit parser.sheet, parser.calculated)
  parser.sheet
}

fn is_keyword(name: Str) -> Bool { name is "show" | "unit" | "in" }

fn Parser.read_statement(edit self) {
  if @input.eat("unit") {
    @known_units.declare(edit @input)
  } else if @input.eat("show") {
    if @is_at_schedule() { @read_schedule() } else { @read_request() }
  } else if @is_at_table() {
    @read_table()
  } else if @is_at_dotted_name() {
    @read_calculated_column()
  } else {
    @read_definition()
  }

  @input.end_statement()
}

fn Parser.read_new_name(edit self, what: Str) -> Token {
  name = @input.name(what)
  if is_keyword(name.text) or name.text == "pi" or operations.built_in(name.text) is not none {
    fail Problem(name.at, "`{name.text}` is built in, so choose another name")
  }

  name
}

fn Parser.read_unused_name(edit self, what: Str) -> Token {
  name = @read_new_name(what)
  if @sheet.definitions.has(name.text) or @sheet.tables.has(name.text) {
    fail Problem(name.at, "`{name.text}` is already defined")
  }

  name
}

fn Parser.read_definition(edit self) {
  name = @read_unused_name("a definition, `show` or `unit`")
  parameters = if @input.eat("(") { @read_parameters() } else { List<Text>() }
  @input.consume("=")
  body = @read_expression(parameters)
  @sheet.definitions[name.text] = Definition { at: name.at, parameters, body }
}

fn Parser.read_parameters(edit self) -> List<Text> {
  var parameters = List<Text>()
  loop {
    name = @read_new_name("the name of a parameter")
    if parameters.has(name.text) {
      fail Problem(name.at, "`{name.text}` is already a parameter")
    }

    parameters.push(name.text)
    if not @input.eat(",") { break }
  }

  @input.consume(")")
  parameters
}

fn Parser.read_request(edit self) {
  first = @input.position
  body = @read_expression([])
  label = @input.text_since(first)
  var targets = List<Target>()
  while @input.eat(if targets.is_empty() { "in" } else { "," }) { targets.push(@read_target()) }
  @sheet.shows.push(:single(@sheet.requests.size))
  @sheet.requests.push(Request { label, body, targets })
}

fn Parser.read_target(edit self) -> Target {
  first = @input.position
  unit = @known_units.read(edit @input)
  Target { unit, text: @input.text_since(first), at: @input.span_since(first) }
}

fn Parser.read_expression(edit self, take parameters: List<Text>) -> List<Step> {
  @parameters = parameters
  @read_sum() catch TooDeep {} { fail unit_table.too_deep(@input) }
  replace(edit @steps, [])
}

fn Parser.emit(edit self, operation: Operation, at: Span) {
  @steps.push(Step { action: :apply(operation), at })
}

// Consumes the operator of one of these operations, if it comes next.
fn Parser.eat_operator(edit self, choices: [Operation]) -> (Operation, Span)? {
  operation = try choices.first_where(choice => choice.spelling == @input.peek().text)
  (operation, @input.next().at)
}

fn Parser.read_sum(edit self) {
  @read_product()
  while @eat_operator([:add, :subtract]) is some((operation, at)) {
    @read_product()
    @emit(operation, at)
  }
}

fn Parser.read_product(edit self) {
  var factor_start = @input.position
  @read_factor()
  loop {
    if @input.has_quantity_after("/") and not @input.has_name_or_unit_since(factor_start) {
      fail Problem(@input.peek().at, "it's unclear whether the unit is above or below this `/`", [
        "Write `3/4 * 1 [in]` for three quarters of an inch, or `3/(4 [in])` to divide by 4 inches.",
      ])
    }

    (operation, at) = @eat_operator([:multiply, :divide]) else return
    factor_start = @input.position
    @read_factor()
    @emit(operation, at)
  }
}

fn Parser.read_factor(edit self) {
  max_depth unit_table.max_nesting + 1

  if @eat_operator([:negate]) is some((operation, at)) {
    @read_factor()
    @emit(operation, at)
    return
  }

  @read_operand()
  if @input.has_quantity_after("^") {
    fail Problem(
      @input.peek().at,
      "it's unclear whether the unit belongs to this exponent or the whole value",
      ["Write `1e-5 [Pa*s]` or `10^-5 * 1 [Pa*s]`, or else put the exponent in parentheses."],
    )
  }

  (operation, at) = @eat_operator([:power]) else return
  @read_factor()
  @emit(operation, at)
}

fn Parser.read_operand(edit self) {
  if @input.peek().kind == :number {
    @read_literal()
  } else if @input.peek().kind == :name and not is_keyword(@input.peek().text) {
    if @is_at_dotted_name() { @read_reference() } else { @read_use(@input.next()) }
  } else if @input.eat("(") {
    @read_sum()
    @input.consume(")")
  } else {
    fail @input.expected("a number, a name or `(`")
  }

  if @input.peek().text == "[" {
    fail Problem(@input.peek().at, "a unit can only follow a number, as in `x * 1 [m]`")
  }
}

fn Parser.read_literal(edit self) {
  first = @input.position
  number = @input.number()
  next = @input.peek()
  if next.kind == :name and @known_units.has(next.text) and @input.ahead(1).text != "[" {
    fail Problem(next.at, "a unit goes in brackets, as in `5 [{next.text}]`")
  }

  has_unit = next.text == "["
  unit = if has_unit { @known_units.read(edit @input) } else { Unit.one() }
  if has_unit and @input.peek().text == "^" {
    fail Problem(
      @input.peek().at,
      "it's unclear whether this power is of the unit or the whole value",
      ["Write `2 [m^2]` or `(2 [m])^2`."],
    )
  }

  at = @input.span_since(first)
  value = unit.to_si(number) else fail Problem(at, numbers.out_of_range)
  is_exact = unit.is_exact() and unit.worth()?.times(number) == value
  @steps.push(Step { action: :literal(Literal { value, dimension: unit.dimension, is_exact }), at })
}

// Returns how many arguments there were, which is 0 if no `(` comes next.
fn Parser.read_arguments(edit self) -> Size {
  var count: Size = 0
  while @input.eat(if count == 0 { "(" } else { "," }) {
    @read_sum()
    count += 1
  }

  if count > 0 { @input.consume(")") }
  count
}

fn pi() -> Literal {
  value = Ratio.of_float(math.pi) else panic("pi is finite")
  Literal { value, dimension: dimension.dimensionless(), is_exact: false }
}

fn Parser.read_use(edit self, name: Token) {
  count = @read_arguments()
  action: sheet.Action = if @parameters.find(name.text) is some(index) {
    sheet.match_arguments(name.text, name.at, 0, count)
    :parameter(index)
  } else if @has_just_read_total(name.text, count) {
    :call(name.text, count)
  } else if operations.built_in(name.text) is some(operation) {
    sheet.match_arguments(name.text, name.at, operation.operand_count, count)
    :apply(operation)
  } else if name.text == "pi" {
    sheet.match_arguments(name.text, name.at, 0, count)
    :literal(pi())
  } else {
    :call(name.text, count)
  }

  @steps.push(Step { action, at: name.at })
}

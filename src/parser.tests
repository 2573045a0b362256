import server/scenarios { CommandResult }
import ./helpers { outcome }
import ./main { refusal, run_sheet, with_tool }

fn postfix(body: [Step]) -> Text {
  body
    .map(step => match step.action {
      :literal(literal) => "{literal.value}{dimension.standard_unit(literal.dimension) else ""}"
      :parameter(index) => "#{index}"
      :call(name, count) => "{name}/{count}"
      :apply(operation) => Text(operation.name)
      :pick(compared, wanted) => "pick({compared}, {wanted})"
      :reference(reference) => "{reference.column_name()}:{reference.extent}"
    })
    .join(" ")
}

fn steps_of(expression: Str) -> Text {
  postfix(parse("f(x, y) = {expression}").definitions["f"].body)
}

// Returns the text that the problem points to, and its message.
fn syntax_mistake(source: Str) -> Text {
  _ = parse(source) catch e { return "{source[e.at.start..e.at.end]}: {e.message}" }
  "accepted"
}

test "precedence and grouping" {
  expect steps_of("1 - 2 - 3 * 4 / 5") == "1 2 subtract 3 4 multiply 5 divide subtract"
  expect steps_of("-x^2") == "#0 2 power negate"
  expect steps_of("2^3^-y") == "2 3 #1 negate power power"
  expect steps_of("(1 + 2) * g(a, max(y, 3))") == "1 2 add a/0 #1 3 max g/2 multiply"
}

test "a literal is converted to SI, and units have names of their own" {
  expect steps_of("250 [mm] / s") == "1/4m s/0 divide"
  expect steps_of("x^2 / 2 [m] / 4 [s]") == "#0 2 power 2m divide 4s divide"
}

test "a reference says whether it's to a column or a cell" {
  expect steps_of("t.x + t.a.x") == `t.x:whole_column t.x:row("a") add`
}

test "a request keeps its wording" {
  [request] = parse("show (a +  # why\n  2) in [mm], [in]").requests else panic("there's one")
  expect request.label == "(a + 2)"
  expect request.targets.map(target => target.text) == ["[mm]", "[in]"]
  expect syntax_mistake("show 5 in [mm/m]") == "accepted"
}

test "a value that could be read in two ways is refused" {
  expect syntax_mistake(each("a = 3/4 [in]", "a = -3/4 [in]", "a = b * 3 / 4 [in]"))
    == "/: it's unclear whether the unit is above or below this `/`"
  expect syntax_mistake("a = 2 [m]^2")
    == "^: it's unclear whether this power is of the unit or the whole value"
}

test "a unit after a division of plain numbers is refused at the `/`" with scenarios {
  with_tool(() => {
    unclear = "error: it's unclear whether the unit is above or below this `/`"
    expect refusal("show (12 + 8)/2 [g/kg] in [g/kg]\n") == "s.air:1:14: {unclear}"
    expect refusal("air = 2 [kg/s]\nshow air * 2^3/4 [g/kg] in [g/s]\n") == "s.air:2:15: {unclear}"
    expect refusal("show (3)/4 [in]") == "s.air:1:9: {unclear}"
    expect refusal("q = 1 [cfm]\nshow q * (1 + 0.1) / 1000 [fpm]") == "s.air:2:20: {unclear}"
  })
}

test "a division is accepted if it's clear, or has a name or a unit on top" with scenarios {
  with_tool(() => {
    source = """
      flow = 1000 [cfm]
      n = 3
      show (12 + 8)/2 * 1 [g/kg] in [g/kg]
      show (12 [g/kg] + 8 [g/kg])/2 in [g/kg]
      show (12 + 8)/(2 [h]) in [1/h]
      show (1 + 0.1) * flow / 1000 [fpm] in [ft^2]
      show (n + 1)/2 [h] in [1/h]
      show (300 [cfm] + 200 [cfm]) / 1000 [fpm] in [ft^2]

      """
    expect run_sheet(source) == CommandResult {
      stdout: """
        (12 + 8)/2 * 1 [g/kg] = 10 [g/kg]
        (12 [g/kg] + 8 [g/kg])/2 = 10 [g/kg]
        (12 + 8)/(2 [h]) = 10 [1/h]
        (1 + 0.1) * flow / 1000 [fpm] = 1.1 [ft^2]
        (n + 1)/2 [h] = 2 [1/h]
        (300 [cfm] + 200 [cfm]) / 1000 [fpm] = 0.5 [ft^2]

        """,
    }
  })
}

// Something that can stand just before a `/`.
type Factor =
  | number
  | quantity
  | name
  | call(Factor)
  | negated(Factor)
  | grouped(Factor)
  | sum(Factor, Factor)
  | product(Factor, Factor)
  | power(Factor, Factor)

fn Factor.written(self) -> Text {
  match self {
    :number => "1.5e3"
    :quantity => "(2 [g/kg])"
    :name => "x"
    :call(inner) => "sqrt({inner.written()})"
    :negated(inner) => "-{inner.written()}"
    :grouped(inner) => "({inner.written()})"
    :sum(a, b) => "({a.written()} + {b.written()})"
    :product(a, b) => "({a.written()} * {b.written()})"
    :power(a, b) => "{a.written()}^{b.written()}"
  }
}

fn Factor.is_plain(self) -> Bool {
  match self {
    :number => true
    :quantity | :name | :call(_) => false
    :negated(inner) | :grouped(inner) => inner.is_plain()
    :sum(a, b) | :product(a, b) | :power(a, b) => a.is_plain() and b.is_plain()
  }
}

test "a unit goes below the line just if the factor above has a name or a unit" (factor: Factor) {
  top = each("", "y * ", "y / ", "1 [m] + ", "3 * ") + factor.written()
  divisor = each("2 [g/kg]", "-4 [in]")
  if factor.is_plain() {
    before = "a = {top}"
    expect parse("{before}/{divisor}") fails Problem { at, message, .. }
      and at.start == before.size
      and message == "it's unclear whether the unit is above or below this `/`"
  } else {
    expect steps_of("{top}/{divisor}") == steps_of("{top}/({divisor})")
  }
}

test "a unit after a power of ten isn't taken into the exponent" {
  expect syntax_mistake("humidity = 2 * 10^1 [g/kg]")
    == "^: it's unclear whether the unit belongs to this exponent or the whole value"
}

test "a unit at the end of a number that's written with an operator is that whole number's" {
  (first, second) = (each("3", "-3", "5 * 3"), each("2", "-2", "--2"))
  (operator, unit) = (each("*", "/", "^", "^1^"), each("[g/kg]", "[in]"))
  number = "{first}{operator}{second}"
  found = outcome("a = {number} {unit}\nshow a")
  if operator == "*" or not found.contains("error: it's unclear whether the unit") {
    expect found == outcome("a = ({number}) * 1 {unit}\nshow a")
  }
}

test "mistakes in an expression" {
  expect syntax_mistake("a = 5 in") == "in: a unit goes in brackets, as in `5 [in]`"
  expect syntax_mistake("a = b [m]") == "[: a unit can only follow a number, as in `x * 1 [m]`"
  expect syntax_mistake("a = 1 +")
    == ": expected a number, a name or `(`, but found the end of the line"
  expect syntax_mistake("a = 1 b") == "b: expected the end of the line, but found `b`"
  expect syntax_mistake("a = sqrt(1, 2)") == "sqrt: `sqrt` takes 1 argument, but has 2 here"
  expect syntax_mistake("f(x) = x(2)") == "x: `x` isn't a formula. To multiply, write `x * (…)`"
  expect syntax_mistake("a = 1e308 [km]")
    == "1e308 [km]: this number is too large, or too close to zero"
  expect syntax_mistake("show a in mm")
    == "mm: expected a unit in brackets, such as `[m]`, but found `mm`"
  expect syntax_mistake("a = {"-".repeat(300)}1") == "-: this is nested more than 200 levels deep"
}

test "mistakes in a definition" {
  expect syntax_mistake("a = 1\na(x) = 2") == "a: `a` is already defined"
  expect syntax_mistake("f(x, x) = 1") == "x: `x` is already a parameter"
  expect syntax_mistake(each("pi = 3", "f(pi) = 3"))
    == "pi: `pi` is built in, so choose another name"
  expect syntax_mistake("1 + 2") == "1: expected a definition, `show` or `unit`, but found `1`"
}

test "200 pairs of parentheses aren't too many" {
  expect syntax_mistake("a = {"(".repeat(200)}1{")".repeat(200)}") == "accepted"
}

test "every kind of nesting may go 200 deep, and no deeper" {
  depth = each(200, 201)
  closing = ")".repeat(depth)
  expression = each(
    "{"(".repeat(depth)}1{closing}",
    "{"abs(".repeat(depth)}1{closing}",
    "{"-".repeat(depth)}1",
    "{"1^".repeat(depth)}1",
    "1 [{"(".repeat(depth)}m{closing}]",
  )
  expect syntax_mistake("a = {expression}")
    .ends_with(if depth == 200 { "accepted" } else { "this is nested more than 200 levels deep" })
}

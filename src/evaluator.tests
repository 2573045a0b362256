import ./helpers { outcome, output }

test "a duct is sized in mixed units" {
  expect outcome("""
    diameter(q, v) = sqrt(4 * area(q, v) / pi)
    area(q, v) = q / v
    d = diameter(1000 [cfm] + 100 [L/s], 5 [m/s])
    show d in [mm], [in]
    show round_up(d, 2 [in]) in [in]
    """)
    == "d = 381.635 [mm] = 15.025 [in]\nround_up(d, 2 [in]) = 16 [in]"
}

test "a result with no unit named is in SI" {
  expect outcome("show 1 [inH2O]\nshow sqrt(4 [cm])\nshow 1 [ft] / 1 [in]")
    == "1 [inH2O] = 249.089 [Pa]\nsqrt(4 [cm]) = 0.2 [m^(1/2)]\n1 [ft] / 1 [in] = 12"
}

test "mixing units leaves no rounding error" {
  expect outcome("a = 3 * 4 [in] - 1 [ft]\nshow a") == "a = 0 [m]"
  expect outcome("a = round_up(sqrt(1 [ft^2]), 1 [in])\nshow a in [in]") == "a = 12 [in]"
}

test "a coefficient's unit can have a fractional power" {
  expect outcome("q = 6 [cfm/inH2O^0.65] * (2 [inH2O])^0.65\nshow q in [cfm]")
    == "q = 9.41501 [cfm]"
}

test "a calculation with no answer shows where, and the calls that led there" {
  expect outcome("area(q, v) = q / v\nshow 1\nshow area(500 [L/s], 0 [fpm])") == """
    w:1:16: error: division by zero
      1 | area(q, v) = q / v
        |                ^
    w:3:6: in the call area(q = 0.5, v = 0), in SI units
      3 | show area(500 [L/s], 0 [fpm])
        |      ^^^^
    """
}

test "a named value with no answer stops the run, even if it isn't shown" {
  expect outcome("show 1\nunused = 1 / 0").starts_with("w:2:12: error: division by zero")
}

test "a mismatch is found before an earlier line is calculated" {
  expect outcome("a = 1 / 0\nb = 1 [m] + 1 [s]").starts_with("w:2:11: error: `+` needs")
}

test "calls that double at each level are calculated quickly" {
  var source = "show f60(1)\nf0(x) = x\n"
  for i in 1..=60 { source.add("f{i}(x) = f{i - 1}(x) + f{i - 1}(x)\n") }
  expect outcome(source) == "f60(1) = 1.15292e+18"
}

test "a finished call is reused only for the same formula and all the same arguments" {
  expect outcome("f(a, b) = a * b\nshow f(2, 3) + f(2, 5)") == "f(2, 3) + f(2, 5) = 16"
  expect outcome("f(a, b) = a * b\nshow f(3, 2) + f(5, 2)") == "f(3, 2) + f(5, 2) = 16"
  expect outcome("f(a, b) = a - b\nshow f(3, 2) * f(2, 3)") == "f(3, 2) * f(2, 3) = -1"
  expect outcome("f(x) = 2 * x\ng(x) = 3 * x\nshow f(1) + g(1)") == "f(1) + g(1) = 5"
}

test "a formula can pass on an exponent that it has worked out" {
  expect outcome("""
    raise(x, n) = x^n
    f(x, a) = raise(x, a + 1) + raise(x, a) * 1 [m]
    show f(1 [m], 2)
    """)
    == "f(1 [m], 2) = 2 [m^3]"
}

test "a size that's a millionth of an inch over is rounded up" {
  expect outcome("d = round_up(12.000001 [in], 1 [in])\nshow d in [in]") == "d = 13 [in]"
}

test "a unit at the end of a number that's written with an operator is that whole number's" {
  (first, second) = (each("3", "-3", "5 * 3"), each("2", "-2", "--2"))
  (operator, unit) = (each("*", "/", "^", "^1^"), each("[g/kg]", "[in]"))
  number = "{first}{operator}{second}"
  found = outcome("a = {number} {unit}\nshow a")
  if operator == "*" or not found.contains("error: it's unclear whether the unit") {
    expect found == outcome("a = ({number}) * 1 {unit}\nshow a")
  }
}

test "logarithms and large powers of a number near 1 are right" {
  expect outcome("a = ln(1 + 1e-12)\nshow a") == "a = 1e-12"
  expect outcome("a = (1 + 1e-15)^1e15\nshow a") == "a = 2.71828"
  expect outcome("show (1 + 1e-17)^1e30").starts_with("w:1:17: error: this number is too large")
  expect outcome("mean(a, b) = (a - b) / ln(a / b)\nt = mean(20.00000000001 [K], 20 [K])\nshow t")
    == "t = 20 [K]"
}

test "the side of a square duct is exactly the root of its area" {
  gap = "gap = sqrt(144 [in^2]) - 12 [in]\n"
  expect outcome(gap + "a = round_up(gap, 1 [in])\nshow a in [in]") == "a = 0 [in]"
  expect outcome(gap + "show 1 / gap").starts_with("w:2:8: error: division by zero")
  expect outcome(gap + "show sqrt(-gap)") == "sqrt(-gap) = 0 [m^(1/2)]"
}

test "two units of one size agree under a fractional power" {
  source = "unit hg = 3386.388640341 [Pa]\ngap = 1 [hg^0.5] - 1 [inHg^0.5]\n"
  expect outcome(source + "show gap in [Pa^0.5]") == "gap = 0 [Pa^0.5]"
  expect outcome(source + "show 1 / gap").starts_with("w:3:8: error: division by zero")
}

test "the README's formulas for thermometer readings" {
  expect outcome("""
    celsius(reading) = (reading + 273.15) * 1 [K]
    fahrenheit(reading) = (reading + 459.67) * 1 [degR]
    show celsius(20)
    show fahrenheit(-40) - celsius(-40)
    """)
    == "celsius(20) = 293.15 [K]\nfahrenheit(-40) - celsius(-40) = 0 [K]"
}

test "the questions that the owner settled" {
  expect outcome("show 20 [{each("degC", "degF")}]").contains("error: there's no unit named")
  expect outcome("f(n) = (1 [m])^n + 1 [s]\nshow 1") == "1 = 1"
  expect outcome("show sqrt(2)^2 - 2") == "sqrt(2)^2 - 2 = 2.73432e-16"
  expect outcome("cp = 1005 [J/kg/K]\ncv = 718 [J/kg/K]\nshow (1 [L])^(cp/cv)")
    .starts_with("w:3:13: error: `^` needs a dimensionless base")
  expect outcome("show 1 [3/4 in] in [1/in]") == "1 [3/4 in] = 0.75 [1/in]"
}

test "rounding error can stop a square root of zero, and the README's way round it works" {
  source = """
    speed(p) = sqrt(2 * p / (1.2 [kg/m^3]))
    p = 10 [Pa] - 1.2 [kg/m^3] * speed(10 [Pa])^2 / 2

    """
  expect outcome(source + "show speed(p)").starts_with("w:1:12: error: a negative number has no")
  expect outcome(source + "show speed(max(p, 0 [Pa]))") == "speed(max(p, 0 [Pa])) = 0 [m/s]"
}

// The rest compares generated worksheets with a plain model, which calls none of the program.

// Each spelling in a row is the same quantity.
table Quantity | si: F64       | length: Int | time: Int | first: Str   | second: Str          | third: Str {
  foot         | 0.3048        | 1           | 0         | "1 [ft]"     | "12 [in]"            | "304.8 [mm]"
  meter        | 1.0           | 1           | 0         | "1 [m]"      | "1 [L/(10 cm^2)]"    | "10 [cm^0.5*m^0.5]"
  wait         | 90.0          | 0           | 1         | "90 [s]"     | "1.5 [min]"          | "0.025 [h]"
  speed        | 5.08          | 1           | -1        | "1000 [fpm]" | "5.08 [m/s]"         | "200 [in/s]"
  flow         | 0.28316846592 | 3           | -1        | "600 [cfm]"  | "283.16846592 [L/s]" | "1019.406477312 [m^3/h]"
  two          | 2.0           | 0           | 0         | "2"          | "24 [in/ft]"         | "120 [s/min]"
}

type Spelling = Int where 0 <= it <= 2

// A move takes the latest value, and perhaps an earlier one, and defines the next.
type Move =
  | start(Quantity, Spelling)
  | add(earlier: u8)
  | larger(earlier: u8)
  | multiply(earlier: u8)
  | divide(earlier: u8)
  | square_root
  | cube_root
  | raise_to_three_halves

// The lengths are limited so that the model's exponents stay whole, and its floats in range.
type Moves = List<Move> where it.size <= 7

// Exponents are counted in parts of this size.
const parts = 279_936  // 6^7

data Modeled { si: F64, length: Int, time: Int }

const formulas = """
  plus(a, b) = a + b
  add(a, b) = plus(a, b)
  larger(a, b) = max(a, b)
  multiply(a, b) = a * b
  divide(a, b) = multiply(a, 1 / b)
  raise(a, n) = a^n
  v0 = 1 [m]

  """

fn worksheet(moves: [Move], respelling: Spelling) -> Text {
  var source = Text(formulas)
  for i, move in moves {
    expression = match move {
      :start(quantity, spelling) =>
        Text([quantity.first, quantity.second, quantity.third][(spelling + respelling) % 3])
      :add(earlier) => "add(v{i}, v{earlier % (i + 1)})"
      :larger(earlier) => "larger(v{i}, v{earlier % (i + 1)})"
      :multiply(earlier) => "multiply(v{i}, v{earlier % (i + 1)})"
      :divide(earlier) => "divide(v{i}, v{earlier % (i + 1)})"
      :square_root => "sqrt(v{i})"
      :cube_root => "raise(v{i}, 1/3)"
      :raise_to_three_halves => "raise(v{i}, 1.5)"
    }

    source.add("v{i + 1} = {expression}\n")
  }

  source
}

fn Modeled.raised(self, top: Int, bottom: Int) -> Modeled {
  Modeled {
    si: @si.pow(F64(top) / F64(bottom)),
    length: @length * top / bottom,
    time: @time * top / bottom,
  }
}

fn Modeled.times(self, other: Modeled) -> Modeled {
  Modeled { si: @si * other.si, length: @length + other.length, time: @time + other.time }
}

// Returns the values up to the first mismatch.
fn model(moves: [Move]) -> List<Modeled> {
  var values: List<Modeled> = [Modeled { si: 1.0, length: parts, time: 0 }]
  for i, move in moves {
    a = values[i]
    next = match move {
      :start(q, _) => Modeled { si: q.si, length: q.length * parts, time: q.time * parts }
      :add(earlier) | :larger(earlier) => {
        b = values[earlier % (i + 1)]
        if (a.length, a.time) != (b.length, b.time) { return values }
        Modeled { ..a, si: if move is :add(_) { a.si + b.si } else { max(a.si, b.si) } }
      }
      :multiply(earlier) => a.times(values[earlier % (i + 1)])
      :divide(earlier) => a.times(values[earlier % (i + 1)].raised(-1, 1))
      :square_root => a.raised(1, 2)
      :cube_root => a.raised(1, 3)
      :raise_to_three_halves => a.raised(3, 2)
    }

    values.push(next)
  }

  values
}

test "worksheets agree with the model, in any units" (moves: Moves) {
  values = model(moves)
  if values.size <= moves.size {
    report = outcome(worksheet(moves, 0))
    is_sum = moves[values.size - 1] is :add(_)
    expect report.starts_with(if is_sum { "w:1:16: error: `+`" } else { "w:3:16: error: `max`" })
    expect report.count("in the call") == if is_sum { 2 } else { 1 }
    expect report.contains("| v{values.size} = ")
    return
  }

  last = values[moves.size]
  request = "show v{moves.size} in [ft^({last.length}/{parts})*s^({last.time}/{parts})]"
  answers = [0, 1, 2].map(respelling => output(worksheet(moves, respelling) + request, 15))
  expect answers[0] == answers[1] and answers[1] == answers[2]

  expected = last.si / 0.3048.pow(F64(last.length) / F64(parts))
  expect answers[0].words().get(2)?.to_float() is some(got) and (got / expected).is_near(1.0, 1e-11)
}

const every_feature = """
  unit person  # who
  unit rate = 2.5e1 [L/(s*person)/100 ft^(1/2)]
  f(a, n) = -min(a, a)^n / (1 - .5
    + ln(pi))
  x = round_up(f(3 [in], 2), 1 [cm^2])
  show x * 1 [rate] in [m^2*rate], [ft^2*rate]
  """

table Scrap | text: Str {
  nothing   | ""
  line_end  | "\n"
  comment   | "#"
  open      | "("
  close     | ")"
  bracket   | "["
  slash     | "/"
  caret     | "^"
  comma     | ","
  zero      | "0"
  huge      | "1e308"
  name      | "x"
  letter    | "é"
  keyword   | " in "
}

test "a damaged worksheet gives results or a report" (edits: List<(u8, Scrap)>, end: u8?) {
  expect outcome(every_feature).starts_with("x * 1 [rate] = ")
  var pieces = every_feature.chars.map(c => "{c}")
  for (at, scrap) in edits.first_items(4) { pieces[at % pieces.size] = scrap.text }
  if end is some(size) { pieces.truncate(size) }
  text = outcome(pieces.join(""))
  expect text.is_empty() or text.contains(" = ") or text.contains(": error: ")
}

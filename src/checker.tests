import ./helpers { headline, outcome }
import ./parser

// Returns the dimension of each result, or else the report.
fn verdict(source: Str) -> Text {
  {
    sheet = parser.parse(source)
    check(sheet).result_dimensions.map(found => dimension.makeup(found)).join(", ")
  } catch e {
    e.report("w", source)
  }
}

test "airflow over speed is an area, and its root is a length" {
  expect verdict("a = 1200 [cfm] / 5 [m/s]\nshow a\nshow sqrt(4 * a / pi) in [mm], [in]")
    == "length^2, length"
}

test "one formula serves different dimensions" {
  expect verdict("""
    mean(a, b) = (a + b) / 2
    spread(a, b) = abs(a - b) / mean(a, b)
    show mean(1 [m], 2 [in])
    show mean(1 [cfm], 2 [L/s])
    show spread(1 [Pa], 2 [psi])
    """)
    == "length, length^3/time, dimensionless"
}

test "fractional powers are exact" {
  expect verdict("x = 2 [m]\nshow x^(1/3) * cbrt(x) * x^(1 - 2/3) + x") == "length"
  expect verdict("x = 2 [m]\nshow x^0.1 * x^0.2 + x^0.3") == "length^(3/10)"
  expect verdict("x = 2 [m]\nshow (x * x)^0.625 / (x + x)^0.25") == "length"
  expect verdict("show (2 [m])^1e-30") == "length^(1/1000000000000000000000000000000)"
  expect headline("x = 2 [m]\nshow (x^0.333)^3 + x")
    == "w:2:18: error: `+` needs two values of the same dimension"
}

test "an exponent can be named, or passed to a formula" {
  expect verdict("n = 0.65\nraise(x, e) = x^e\nshow raise(1 [s], n) * raise(1 [s], 2)")
    == "time^(53/20)"
}

test "only a plain number can have an exponent that isn't an exact fraction" {
  exponent =
    each("pi", "sqrt(2)", "(1 [m] / 2 [m])", "(1/0)", "(1 + 1e-305)", "(1 [in^0.5/ft^0.5])")
  expect verdict("show 2^{exponent}") == "dimensionless"
  expect headline("show (2 [m])^{exponent}")
    .starts_with("w:1:13: error: `^` needs a dimensionless base")
}

test "a ratio of values that have dimensions isn't an exact exponent" {
  expect outcome("cp = 1005 [J/kg/K]\ncv = 718 [J/kg/K]\nshow (1 [L])^(cp/cv)")
    .starts_with("w:3:13: error: `^` needs a dimensionless base")
}

test "an exponent stops being exact once a part of it is longer than 1,000 bits" {
  expect headline("show (2 [m])^1.{"0".repeat(310)}1")
    .starts_with("w:1:13: error: `^` needs a dimensionless base")
  expect verdict("show (2 [m])^(2^999 / 2^998)") == "length^2"
  expect headline("show (2 [m])^(2^1000 / 2^999)")
    .starts_with("w:1:13: error: `^` needs a dimensionless base")
}

test "a large power of 1 is an exact exponent" {
  expect verdict("show (2 [m])^(1^3000)") == "length"
  expect verdict("show (2 [m])^((-1)^(1e30 + 1))") == "1/length"
}

test "a mismatch shows the operator, both dimensions and the calls that led there" {
  expect verdict("""
    total(a, b) = a + b
    loss(p, v) = 2 * total(p, v^2)
    fine = total(1 [m], 2 [m])
    bad = loss(50 [Pa], 5 [m/s])
    show bad
    """)
    == """
      w:1:17: error: `+` needs two values of the same dimension
        1 | total(a, b) = a + b
          |                 ^
        left:  mass/(length*time^2) (pressure)
        right: length^2/time^2
      w:2:18: in the call total(a: mass/(length*time^2), b: length^2/time^2)
        2 | loss(p, v) = 2 * total(p, v^2)
          |                  ^^^^^
      w:4:7: in the call loss(p: mass/(length*time^2), v: length/time)
        4 | bad = loss(50 [Pa], 5 [m/s])
          |       ^^^^
      """
}

test "each operation that needs like dimensions refuses others" {
  name = each("min", "max", "round_up", "round_down")
  expect headline("show {name}(1 [m], 0)")
    == "w:1:6: error: `{name}` needs two values of the same dimension"
  expect headline("show 1 [m] - 1 [s]")
    == "w:1:12: error: `-` needs two values of the same dimension"
}

test "logarithms and exponents are of plain numbers" {
  name = each("ln", "log10", "exp")
  expect verdict("show {name}(1 [m] / 1 [in])") == "dimensionless"
  expect headline("show {name}(1 [m])") == "w:1:6: error: `{name}` needs a dimensionless value"
  expect headline("show 2^(1 [s])") == "w:1:7: error: `^` needs a dimensionless exponent"
}

test "a result's units have to suit it" {
  expect verdict("show 1 [cfm] in [L/s], [fpm]") == """
    w:1:24: error: this result can't be shown in [fpm]
      1 | show 1 [cfm] in [L/s], [fpm]
        |                        ^^^^^
      result: length^3/time (airflow)
      unit:   length/time (speed)
    """
}

test "every unit that's asked for is compared with the result, wherever it is in the list" {
  var targets: List<Text> = ["[L/s]", "[m^3/h]", "[cfm]", "[gal/min]"]
  targets.insert(each(0..=4), "[fpm]")
  expect headline("show 1 [cfm] in {targets.join(", ")}")
    .ends_with("error: this result can't be shown in [fpm]")
}

test "a finished call is reused only for the same formula, dimensions and exponents" {
  formulas = "f(a, b) = a * b\ng(a, b) = a / b\nraise(x, n) = x^n\n"
  expect verdict(formulas + "show f(1 [m], 1 [s]) * f(1 [m], 1 [kg])") == "mass*length^2*time"
  expect verdict(formulas + "show f(1 [m], 1 [s]) * g(1 [m], 1 [s])") == "length^2"
  expect verdict(formulas + "show raise(1 [m], 2) * raise(1 [m], 3)") == "length^5"
}

test "calls that double at each level are checked quickly" {
  var source = "show f60(1 [m])\nf0(x) = x\n"
  for i in 1..=60 { source.add("f{i}(x) = f{i - 1}(x) + f{i - 1}(x)\n") }
  expect verdict(source) == "length"
}

test "formulas that pass an exponent on to two others are checked quickly" {
  var source = "show f30(1 [m], 2)\nf0(x, n) = x^n\nf1(x, n) = x^n\n"
  for i in 2..=30 {
    source.add("f{i}(x, n) = max(f{i - 1}(x, n), f{i - 2}(x, n))\n")
  }

  expect verdict(source) == "length^2"
}

// The real calls all pass 1, so only the check of each formula on its own could be slow.
test "layers of formulas are checked quickly, whatever each passes to the next" {
  passed = ["x", "x * x", "sqrt(x)", "x^n", "x^(n + 1)", "below(x, n)"]
  layer = "below({passed[each(0..6)]}, n) {each("*", "/")} below({passed[each(0..6)]}, n)"
  var source = "show f40(1, 1)\nf0(x, n) = {each("x", "x^n")}\n"
  for i in 1..=40 {
    source.add("f{i}(x, n) = {layer.replace("below", "f{i - 1}")}\n")
  }

  expect verdict(source) == "dimensionless"
}

test "a formula that could never work is refused, even with no call" {
  expect verdict("total(a, b) = a + b\ngrow(x) = total(x, x * 1 [m])") == """
    w:1:17: error: `+` needs two values of the same dimension
      1 | total(a, b) = a + b
        |                 ^
      left:  dim(x)
      right: length*dim(x)
      No arguments could make `grow` work.
    w:2:11: in the call total(a: dim(x), b: length*dim(x))
      2 | grow(x) = total(x, x * 1 [m])
        |           ^^^^^
    """
  expect headline("f(x) = (x + 1 [m]) * (x - 1 [s])").starts_with("w:1:25: error: `-`")
  expect headline("f(x, y) = ln(x / y) * (x + 1 [m]) * max(y, 1 [s])")
    .starts_with("w:1:37: error: `max`")
}

test "if such a formula is called, the report has the call" {
  expect verdict("grow(x) = x + x * 1 [m]\nshow grow(1 [s])").contains("in the call grow(x: time)")
}

test "a formula that some arguments suit is accepted" {
  expect verdict("f(x) = x + x^2\ng(x) = x^2 + 1 [m]\nh(x, n) = x^n + 1 [m]") == ""
  expect verdict("""
    raise(x, n) = x^n
    f(x, a, b) = raise(x, a) + raise(x, b) * 1 [m]
    show f(1 [m], 3, 2)
    """)
    == "length^3"
}

test "an unused formula that can't be checked in full is accepted" {
  expect outcome("f(n) = (1 [m])^n + 1 [s]\nshow 1") == "1 = 1"
}

test "two calls that pass different unknown exponents needn't have the same dimension" {
  expect verdict("raise(x, n) = x^n\nf(x, a) = raise(x, a + 1) + raise(x, a) * 1 [m]") == ""
}

test "any power of a plain number is plain, even with no call" {
  expect headline("f(n) = 2^n + 1 [m]").starts_with("w:1:12: error: `+`")
}

test "a formula on its own is checked with what's been learned of its parameters" {
  expect headline("f(x, n) = ln(x) * x^n + 1 [m]").starts_with("w:1:23: error: `+`")
  expect headline("f(n) = (2 [m])^(n * pi)")
    .starts_with("w:1:15: error: `^` needs a dimensionless base")
  report = verdict("total(a, b) = a + b\nf(x) = (x + 1 [m]) * total(x, 1 [s])")
  expect report.contains("left:  length\n  right: time\n")
  expect report.contains("in the call total(a: length, b: time)")
}

// In these, A, B and N stand for the arguments.
table Body | text: Str {
  sum      | "A + B"
  product  | "A * B"
  power    | "A^N * B"
  fan_law  | "(A / B)^N"
  tied     | "A^N + B"
  plain    | "ln(A) * B^N"
}

table Argument | text: Str {
  x            | "x"
  y            | "y"
  square       | "(x * x)"
  longer       | "(x * 1 [m])"
  length       | "(1 [m])"
  number       | "2"
}

data Use { a: Argument, b: Argument, is_squared: Bool, is_added: Bool }

fn Use.written(self, template: Str) -> Text {
  term = template
    .replace("A", @a.text)
    .replace("B", @b.text)
    .replace("N", if @is_squared { "2" } else { "n" })
  " {if @is_added { "+" } else { "*" }} ({term})"
}

test "a formula on its own is refused just if it would be with its calls written out" (
  body: Body,
  calls: [Use; 3],
) {
  // The second formula finds all its calls remembered.
  with_calls = calls.map(call => call.written("f(A, B, N)")).join("")
  written_out = calls.map(call => call.written(body.text)).join("")
  ending = each("", " + 1", " + 1 [m]", " + x", " * (x + 1 [s])", " * (x + y)")
  expect verdict(
    "f(A, B, N) = {body.text}\ng(x, y, n) = 1{with_calls}\nh(x, y, n) = (1{with_calls}){ending}"
  ).is_empty() == verdict("h(x, y, n) = (1{written_out}){ending}").is_empty()
}

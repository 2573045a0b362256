import ./parser

// Returns the results, or else the report.
fn outcome(source: Str) -> Text {
  { evaluate(checker.check(parser.parse(source)), 6).trim_end() } catch e { e.report("w", source) }
}

test "a duct is sized in mixed units" {
  expect outcome("""
    diameter(q, v) = sqrt(4 * area(q, v) / pi)
    area(q, v) = q / v
    d = diameter(1000 [cfm] + 100 [L/s], 5 [m/s])
    show d in [mm], [in]
    show round_up(d, 2 [in]) in [in]
    """)
    == "d = 381.635 [mm] = 15.025 [in]\nround_up(d, 2 [in]) = 16 [in]"
}

test "a result with no unit named is in SI" {
  expect outcome("show 1 [inH2O]\nshow sqrt(4 [cm])\nshow 1 [ft] / 1 [in]")
    == "1 [inH2O] = 249.089 [Pa]\nsqrt(4 [cm]) = 0.2 [m^(1/2)]\n1 [ft] / 1 [in] = 12"
}

test "mixing units leaves no rounding error" {
  expect outcome("a = 3 * 4 [in] - 1 [ft]\nshow a") == "a = 0 [m]"
  expect outcome("a = round_up(sqrt(1 [ft^2]), 1 [in])\nshow a in [in]") == "a = 12 [in]"
}

test "a coefficient's unit can have a fractional power" {
  expect outcome("q = 6 [cfm/inH2O^0.65] * (2 [inH2O])^0.65\nshow q in [cfm]")
    == "q = 9.41501 [cfm]"
}

test "a calculation with no answer shows where, and the calls that led there" {
  expect outcome("area(q, v) = q / v\nshow 1\nshow area(500 [L/s], 0 [fpm])") == """
    w:1:16: error: division by zero
      1 | area(q, v) = q / v
        |                ^
    w:3:6: in the call area(q = 0.5, v = 0), in SI units
      3 | show area(500 [L/s], 0 [fpm])
        |      ^^^^
    """
}

test "a result too large for its unit is refused" {
  expect outcome("show 1e308 [m] in [mm]").starts_with("w:1:19: error: this number is too large")
}

test "a mismatch is found before an earlier line is calculated" {
  expect outcome("a = 1 / 0\nb = 1 [m] + 1 [s]").starts_with("w:2:11: error: `+` needs")
}

test "calls that double at each level are calculated quickly" {
  var source = "show f60(1)\nf0(x) = x\n"
  for i in 1..=60 { source.add("f{i}(x) = f{i - 1}(x) + f{i - 1}(x)\n") }
  expect outcome(source) == "f60(1) = 1.15292e+18"
}

import ./helpers { outcome }

test "a duct is sized in mixed units" {
  expect outcome("""
    diameter(q, v) = sqrt(4 * area(q, v) / pi)
    area(q, v) = q / v
    d = diameter(1000 [cfm] + 100 [L/s], 5 [m/s])
    show d in [mm], [in]
    show round_up(d, 2 [in]) in [in]
    """)
    == "d = 381.635 [mm] = 15.025 [in]\nround_up(d, 2 [in]) = 16 [in]"
}

test "units of your own and a general formula work together" {
  expect outcome("""
    unit person
    unit ton = 12000 [Btu/h]
    mean(a, b) = (a + b) / 2
    show 40 [person] * 10 [L/s/person] in [m^3/h]
    show 30 [m^2] / 4 [person]
    show 2 [ton] in [kW]
    show mean(1 [ft], 6 [in]) in [mm], [in]
    show mean(100 [Pa], 0.3 [kPa])
    show 6 [cfm/inH2O^0.5] * sqrt(4 [inH2O]) in [cfm]
    """)
    == """
      40 [person] * 10 [L/s/person] = 1440 [m^3/h]
      30 [m^2] / 4 [person] = 7.5 [m^2/person]
      2 [ton] = 7.03371 [kW]
      mean(1 [ft], 6 [in]) = 228.6 [mm] = 9 [in]
      mean(100 [Pa], 0.3 [kPa]) = 200 [Pa]
      6 [cfm/inH2O^0.5] * sqrt(4 [inH2O]) = 12 [cfm]
      """
}

test "mixing units leaves no rounding error" {
  expect outcome("a = 3 * 4 [in] - 1 [ft]\nshow a") == "a = 0 [m]"
  expect outcome("a = round_up(sqrt(1 [ft^2]), 1 [in])\nshow a in [in]") == "a = 12 [in]"
}

test "a coefficient's unit can have a fractional power" {
  expect outcome("q = 6 [cfm/inH2O^0.65] * (2 [inH2O])^0.65\nshow q in [cfm]")
    == "q = 9.41501 [cfm]"
}

test "a calculation with no answer shows where, and the calls that led there" {
  expect outcome("area(q, v) = q / v\nshow 1\nshow area(500 [L/s], 0 [fpm])") == """
    w:1:16: error: division by zero
      1 | area(q, v) = q / v
        |                ^
    w:3:6: in the call area(q = 0.5, v = 0), in SI units
      3 | show area(500 [L/s], 0 [fpm])
        |      ^^^^
    """
}

test "a named value with no answer stops the run, even if it isn't shown" {
  expect outcome("show 1\nunused = 1 / 0").starts_with("w:2:12: error: division by zero")
}

test "a mismatch is found before an earlier line is calculated" {
  expect outcome("a = 1 / 0\nb = 1 [m] + 1 [s]").starts_with("w:2:11: error: `+` needs")
}

test "calls that double at each level are calculated quickly" {
  var source = "show f60(1)\nf0(x) = x\n"
  for i in 1..=60 { source.add("f{i}(x) = f{i - 1}(x) + f{i - 1}(x)\n") }
  expect outcome(source) == "f60(1) = 1.15292e+18"
}

test "a finished call is reused only for the same formula and all the same arguments" {
  expect outcome("f(a, b) = a * b\nshow f(2, 3) + f(2, 5)") == "f(2, 3) + f(2, 5) = 16"
  expect outcome("f(a, b) = a * b\nshow f(3, 2) + f(5, 2)") == "f(3, 2) + f(5, 2) = 16"
  expect outcome("f(a, b) = a - b\nshow f(3, 2) * f(2, 3)") == "f(3, 2) * f(2, 3) = -1"
  expect outcome("f(x) = 2 * x\ng(x) = 3 * x\nshow f(1) + g(1)") == "f(1) + g(1) = 5"
}

test "a formula can pass on an exponent that it has worked out" {
  expect outcome("""
    raise(x, n) = x^n
    f(x, a) = raise(x, a + 1) + raise(x, a) * 1 [m]
    show f(1 [m], 2)
    """)
    == "f(1 [m], 2) = 2 [m^3]"
}

test "a size that's a millionth of an inch over is rounded up" {
  expect outcome("d = round_up(12.000001 [in], 1 [in])\nshow d in [in]") == "d = 13 [in]"
}

test "logarithms and large powers of a number near 1 are right" {
  expect outcome("a = ln(1 + 1e-12)\nshow a") == "a = 1e-12"
  expect outcome("a = (1 + 1e-15)^1e15\nshow a") == "a = 2.71828"
  expect outcome("show (1 + 1e-17)^1e30").starts_with("w:1:17: error: this number is too large")
  expect outcome("mean(a, b) = (a - b) / ln(a / b)\nt = mean(20.00000000001 [K], 20 [K])\nshow t")
    == "t = 20 [K]"
}

test "the side of a square duct is exactly the root of its area" {
  gap = "gap = sqrt(144 [in^2]) - 12 [in]\n"
  expect outcome(gap + "a = round_up(gap, 1 [in])\nshow a in [in]") == "a = 0 [in]"
  expect outcome(gap + "show 1 / gap").starts_with("w:2:8: error: division by zero")
  expect outcome(gap + "show sqrt(-gap)") == "sqrt(-gap) = 0 [m^(1/2)]"
}

test "two units of one size agree under a fractional power" {
  source = "unit hg = 3386.388640341 [Pa]\ngap = 1 [hg^0.5] - 1 [inHg^0.5]\n"
  expect outcome(source + "show gap in [Pa^0.5]") == "gap = 0 [Pa^0.5]"
  expect outcome(source + "show 1 / gap").starts_with("w:3:8: error: division by zero")
}

test "rounding error isn't flagged" {
  expect outcome("show sqrt(2)^2 - 2") == "sqrt(2)^2 - 2 = 2.73432e-16"
}

test "rounding error can stop a square root of zero, and the README's way round it works" {
  source = """
    speed(p) = sqrt(2 * p / (1.2 [kg/m^3]))
    p = 10 [Pa] - 1.2 [kg/m^3] * speed(10 [Pa])^2 / 2

    """
  expect outcome(source + "show speed(p)").starts_with("w:1:12: error: a negative number has no")
  expect outcome(source + "show speed(max(p, 0 [Pa]))") == "speed(max(p, 0 [Pa])) = 0 [m/s]"
}

import ./helpers { outcome }
import ./numbers

// Returns the unit's size and dimension, after the declarations.
fn meaning(written: Str, declarations: Str = "") -> Text {
  var known = UnitTable.built_in(), input = Stream(written)
  known.declare_all(declarations)
  unit = known.read(edit input)
  worth = unit.worth() else panic("it's in range")
  "{numbers.format(worth, 7)} {dimension.standard_unit(unit.dimension) else ""}".trim()
}

fn unit_mistake(written: Str, declarations: Str = "") -> Text {
  meaning(written, declarations) catch problem { problem.message }
}

// The sizes are those of NIST Special Publication 811, appendix B.
test "every built-in unit has its published size" {
  published: List<(Str, Str)> = [
    ("kg", "1 kg"),
    ("m", "1 m"),
    ("s", "1 s"),
    ("K", "1 K"),
    ("mol", "1 mol"),
    ("km", "1000 m"),
    ("cm", "0.01 m"),
    ("mm", "0.001 m"),
    ("um", "1e-06 m"),
    ("in", "0.0254 m"),
    ("ft", "0.3048 m"),
    ("yd", "0.9144 m"),
    ("mi", "1609.344 m"),
    ("g", "0.001 kg"),
    ("lb", "0.4535924 kg"),
    ("min", "60 s"),
    ("h", "3600 s"),
    ("degR", "0.5555556 K"),
    ("L", "0.001 m^3"),
    ("gal", "0.003785412 m^3"),
    ("cfm", "0.0004719474 m^3/s"),
    ("fpm", "0.00508 m/s"),
    ("N", "1 N"),
    ("lbf", "4.448222 N"),
    ("Pa", "1 Pa"),
    ("hPa", "100 Pa"),
    ("kPa", "1000 Pa"),
    ("mbar", "100 Pa"),
    ("bar", "100000 Pa"),
    ("atm", "101325 Pa"),
    ("psi", "6894.757 Pa"),
    ("mmH2O", "9.80665 Pa"),
    ("inH2O", "249.0889 Pa"),
    ("inwg", "249.0889 Pa"),
    ("inHg", "3386.389 Pa"),
    ("J", "1 J"),
    ("kJ", "1000 J"),
    ("Btu", "1055.056 J"),
    ("W", "1 W"),
    ("kW", "1000 W"),
    ("hp", "745.6999 W"),
  ]
  expect UnitTable.built_in().by_name.size == published.size
  for (name, size) in published { expect meaning("[{name}]") == size }
}

// Seven digits would miss a slip further on. These are the sizes that aren't short decimals, worked
// out from the units' definitions.
test "the longer sizes are right to 15 digits" {
  sizes: List<(Str, Str)> = [
    ("lb", "0.45359237"),
    ("degR", "0.555555555555556"),
    ("gal", "0.003785411784"),
    ("cfm", "0.0004719474432"),
    ("lbf", "4.4482216152605"),
    ("psi", "6894.75729316836"),
    ("inH2O", "249.08891"),
    ("inwg", "249.08891"),
    ("inHg", "3386.388640341"),
    ("Btu", "1055.05585262"),
    ("hp", "745.69987158227"),
  ]
  known = UnitTable.built_in()
  for (name, size) in sizes {
    expect known.by_name[name].worth().map(worth => numbers.format(worth, 15)) == size
  }
}

test "the unit that a result is printed in by default is SI's" {
  known = UnitTable.built_in()
  var input = Stream("[kg^{each(0, 1)}*m^{each(-3..=3)}*s^{each(-3..=0)}]")
  measures = known.read(edit input).dimension
  input = Stream("[{dimension.standard_unit(measures) else "1"}]")
  printed = known.read(edit input)
  expect printed.dimension == measures and printed.worth() == Ratio(1)
}

test "units combine" {
  expect meaning("[L/s/m^2]") == "0.001 m/s"
  expect meaning("[kJ/(kg*K)]") == "1000 m^2/(s^2*K)"
  expect meaning(each("[1/h]", "[h^-1]")) == "0.0002777778 1/s"
  expect meaning("[inH2O/100 ft]") == "8.172208 Pa/m"
  expect meaning("[100 ft^2]") == "9.290304 m^2"
  expect meaning(each("[cm^0.5]", "[cm^(1/2)]", "[1/cm^(-1/2)]")) == "0.1 m^(1/2)"
  expect meaning("[in/ft]") == "0.08333333"
}

test "a number after a `/` goes with the unit that follows it" {
  expect outcome("show 1 [3/4 in] in [1/in]") == "1 [3/4 in] = 0.75 [1/in]"
}

test "a worksheet declares units, and base dimensions" {
  expect meaning("[ton]", "unit ton = 12000 [Btu/h]") == "3516.853 W"
  expect meaning("[L/s/pair]", "unit person\nunit pair = 2 [person]") == "0.0005 m^3/(s*person)"
}

test "mistakes in a unit" {
  expect unit_mistake("[furlong]") == "there's no unit named `furlong`"
  expect unit_mistake("[degC]") == "there's no unit named `degC`"
  expect unit_mistake("[m^1/2]") == "this needs parentheses, as in `[m^(1/2)]` or `[m^3/(100 s)]`"
  expect unit_mistake("[]") == "expected the name of a unit, but found `]`"
  expect unit_mistake("[N m]") == "expected `]`, but found `m`"
  expect unit_mistake("[m^(1/0)]") == "division by zero"
  expect unit_mistake("[0 m]") == "a unit's size can't be zero"
  expect unit_mistake("[{"(".repeat(300)}m{")".repeat(300)}]")
    == "this is nested more than 200 levels deep"
}

test "Celsius and Fahrenheit are refused as units" {
  expect outcome("show 20 [{each("degC", "degF")}]").contains("error: there's no unit named")
}

test "the README's formulas for thermometer readings" {
  expect outcome("""
    celsius(reading) = (reading + 273.15) * 1 [K]
    fahrenheit(reading) = (reading + 459.67) * 1 [degR]
    show celsius(20)
    show fahrenheit(-40) - celsius(-40)
    """)
    == "celsius(20) = 293.15 [K]\nfahrenheit(-40) - celsius(-40) = 0 [K]"
}

test "a fractional power needs a size that can be split into primes" {
  expect meaning("[(0.999999999999999989e-100 m)^0.5]") == "1e-50 m^(1/2)"
  long = "unit long = 1.00000000000000000039 [m]"
  expect meaning(each("[long]", "[(long^2)^0.5]"), long) == "1 m"
  expect unit_mistake("[long^0.5]", long)
    == "this unit's size has too many digits for a fractional power"
}

test "mistakes in a declaration" {
  expect unit_mistake("[m]", "unit ft = 0.3 [m]") == "there's already a unit named `ft`"
  expect unit_mistake("[m]", "unit loop = [loop]") == "there's no unit named `loop`"
  expect unit_mistake("[m]", "unit length")
    == "`length` is the name of a dimension, so it can't be a unit"
}

test "a unit can't be named as a plain number's dimension is" {
  expect unit_mistake("[m]", "unit dimensionless")
    == "`dimensionless` is the name of a dimension, so it can't be a unit"
}

test "no new base dimension reads like the dimension of a built-in unit, or of a plain number" {
  known = UnitTable.built_in()
  for unit in known.by_name.values() + [Unit.one()] {
    var trial = copy known
    expect trial.declare_all("unit {dimension.makeup(unit.dimension)}") fails Problem { .. }
  }
}

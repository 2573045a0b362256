// What a quantity is made of, such as length^3/time, and how that's shown to people.
import ./fractions { Fraction, whole }
import ./powers { Powers }
import ./ratio { Ratio }

// Each base dimension is known by its name, such as "length".
pub type Dimension = Powers<Text>

data Base { name: Str, unit: Str }

// They're shown in this order, and any other comes after them.
const si_bases = [
  Base { name: "mass", unit: "kg" },
  Base { name: "length", unit: "m" },
  Base { name: "time", unit: "s" },
  Base { name: "temperature", unit: "K" },
  Base { name: "amount", unit: "mol" },
]

const plain_name = "dimensionless"

table Familiar | mass: Int | length: Int | time: Int | title: Str            | unit: Str {
  area         | 0         | 2           | 0         | "area"                | "m^2"
  volume       | 0         | 3           | 0         | "volume"              | "m^3"
  speed        | 0         | 1           | -1        | "speed"               | "m/s"
  airflow      | 0         | 3           | -1        | "airflow"             | "m^3/s"
  density      | 1         | -3          | 0         | "density"             | "kg/m^3"
  force        | 1         | 1           | -2        | "force"               | "N"
  pressure     | 1         | -1          | -2        | "pressure"            | "Pa"
  friction     | 1         | -2          | -2        | "pressure per length" | "Pa/m"
  energy       | 1         | 2           | -2        | "energy"              | "J"
  power        | 1         | 2           | -3        | "power"               | "W"
}

pub fn dimensionless() -> Dimension { Powers.one() }

pub fn base(name: Str) -> Dimension { Powers.of(Text(name)) }

// Returns the SI base units, each with the name of what it measures.
pub fn si_units() -> List<(Str, Str)> { si_bases.map(si => (si.unit, si.name)) }

// Says whether a new base of this name would read like another dimension.
pub fn is_reserved(name: Str) -> Bool { name == plain_name or si_bases.any(si => si.name == name) }

fn Familiar.dimension(self) -> Dimension {
  base("mass")
    .pow(Ratio(@mass))
    .times(base("length").pow(Ratio(@length)))
    .times(base("time").pow(Ratio(@time)))
}

fn familiar(dimension: Dimension) -> Familiar? {
  Familiar.all.first_where(kind => kind.dimension() == dimension)
}

pub spec fn degree_in(listed: [(Text, Ratio)], name: Text) -> Fraction {
  if listed.find_where(term => term.0 == name) is some(at) {
    listed[at].1.value()
  } else {
    whole(0)
  }
}

// Lists the bases and their exponents, in the same order for equal dimensions.
pub fn terms(dimension: Dimension) -> List<(Text, Ratio)> {
  claim every name: Text { degree_in(result, name) == dimension.degree(name) }

  var names = dimension.exponents.keys()
  names.sort_by(name => (si_bases.find_where(si => si.name == name) else si_bases.size, name[..]))
  names.map(name => (name, dimension.exponent(name)))
}

fn spell_power(name: Str, exponent: Ratio) -> Text {
  if exponent == Ratio(1) { return name }
  if exponent.is_whole() { "{name}^{exponent}" } else { "{name}^({exponent})" }
}

// Writes a product as a worksheet would, such as `kg/(m*s^2)`.
fn spell(factors: [(Text, Ratio)]) -> Text {
  var above = List<Text>(), below = List<Text>()
  for (name, exponent) in factors {
    edit side = if exponent.is_negative() { below } else { above }
    side.push(spell_power(name, exponent.abs()))
  }

  top = if above.is_empty() { "1" } else { above.join("*") }
  match below {
    [] => top
    [only] => "{top}/{only}"
    else => "{top}/({below.join("*")})"
  }
}

// Returns the dimension's makeup, such as "length/time".
pub fn makeup(dimension: Dimension) -> Text {
  if dimension.is_one() { plain_name } else { spell(terms(dimension)) }
}

// Returns its makeup, and its everyday name if it has one, as in "length/time (speed)".
pub fn describe(dimension: Dimension) -> Text {
  kind = familiar(dimension) else return makeup(dimension)
  "{makeup(dimension)} ({kind.title})"
}

// Returns the unit that values of this dimension are held in, or none for a plain number.
pub fn standard_unit(dimension: Dimension) -> Text? {
  if dimension.is_one() { return none }
  if familiar(dimension) is some(kind) { return kind.unit }
  spell(terms(dimension).map(((name, exponent)) => {
    (Text(si_bases.first_where(si => si.name == name)?.unit else name), exponent)
  }))
}

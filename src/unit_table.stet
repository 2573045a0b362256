// The units that a worksheet knows by name, and the syntax for writing and declaring them.
import ./dimension
import ./problem { Problem }
import ./ratio { Ratio }
import ./stream { Stream }
import ./tokens { Token }
import ./units { Unit }

const built_in_declarations: [u8] = embed "built_in_units.air"

// Parentheses may nest this deep, which keeps the parsers within the stack. They take one more
// call, for the outermost level.
pub const max_nesting = 200

pub type UnitTable { by_name: Map<Text, Unit> }

pub fn UnitTable.built_in() -> UnitTable {
  var known = UnitTable { by_name: Map() }
  for (name, base) in dimension.si_units() {
    known.by_name[name] = Unit.standard(dimension.base(base))
  }

  known.declare_all(built_in_declarations.utf8_lossy()) catch _ {
    panic("the built-in units are well formed")
  }

  known
}

fn UnitTable.declare_all(edit self, source: Str) {
  var input = Stream(source)
  while not input.is_at_end() {
    input.consume("unit")
    @declare(edit input)
    input.end_statement()
  }
}

pub fn UnitTable.has(self, name: Str) -> Bool { @by_name.has(name) }

// Reads what follows `unit`: `NAME = NUMBER [UNITS]`, or a name alone for a new base dimension.
pub fn UnitTable.declare(edit self, edit input: Stream) {
  name = input.name("a name for the unit")
  if @has(name.text) {
    fail Problem(name.at, "there's already a unit named `{name.text}`")
  }

  if dimension.is_reserved(name.text) {
    fail Problem(name.at, "`{name.text}` is the name of a dimension, so it can't be a unit")
  }

  var unit = Unit.standard(dimension.base(name.text))
  if input.eat("=") {
    count = if input.peek().kind == :number { read_count(edit input) } else { Unit.one() }
    unit = count.times(@read(edit input))
  }

  @by_name[name.text] = unit
}

// Reads a unit in brackets, such as `[inH2O/100 ft]`.
pub fn UnitTable.read(self, edit input: Stream) -> Unit {
  if not input.eat("[") { fail input.expected("a unit in brackets, such as `[m]`") }
  unit = @read_product(edit input) catch TooDeep {} { fail too_deep(input) }
  input.consume("]")
  unit
}

pub fn too_deep(input: Stream) -> Problem {
  Problem(input.peek().at, "this is nested more than {max_nesting} levels deep")
}

fn UnitTable.read_product(self, edit input: Stream) -> Unit {
  max_depth max_nesting + 1

  var unit = @read_factor(edit input)
  loop {
    if input.eat("*") {
      unit = unit.times(@read_factor(edit input))
    } else if input.eat("/") {
      unit = unit.divided_by(@read_factor(edit input))
    } else {
      return unit
    }
  }
}

// Reads a number, a power of a unit, or both, as in `100 ft^2`.
fn UnitTable.read_factor(self, edit input: Stream) -> Unit {
  var count = Unit.one()
  if input.peek().kind == :number {
    count = read_count(edit input)
    if input.peek().kind != :name { return count }
  }

  unit = if input.eat("(") {
    inner = @read_product(edit input)
    input.consume(")")
    inner
  } else {
    @look_up(input.name("the name of a unit"))
  }

  at = input.peek().at
  if not input.eat("^") { return count.times(unit) }
  raised = unit.pow(read_exponent(edit input))
  if raised.has_unsure_root() {
    fail Problem(at, "this unit's size has too many digits for a fractional power", [
      "Write each number in it with at most 18 significant digits.",
    ])
  }

  count.times(raised)
}

fn read_count(edit input: Stream) -> Unit {
  at = input.peek().at
  Unit.one().scaled(input.number()) else fail Problem(at, "a unit's size can't be zero")
}

fn read_signed(edit input: Stream) -> Ratio {
  if input.eat("-") { input.number().negated() } else { input.number() }
}

// Reads an exponent such as `2`, `-0.65` or `(1/3)`.
fn read_exponent(edit input: Stream) -> Ratio {
  has_parentheses = input.eat("(")
  var exponent = read_signed(edit input)
  at = input.peek().at
  if not has_parentheses {
    // Otherwise `[m^1/2]` would quietly mean half a meter.
    if input.is_at_denominator() {
      fail Problem(at, "this needs parentheses, as in `[m^(1/2)]` or `[m^3/(100 s)]`")
    }

    return exponent
  }

  if input.eat("/") {
    exponent = exponent.divided_by(input.number()) else fail Problem(at, "division by zero")
  }

  input.consume(")")
  exponent
}

fn UnitTable.look_up(self, name: Token) -> Unit {
  @by_name.get(name.text)
    else fail Problem(name.at, "there's no unit named `{name.text}`", [@advice(name.text)])
}

fn UnitTable.advice(self, unknown: Str) -> Text {
  if unknown is "C" | "F" | "degC" | "degF" {
    return "Use K or degR. A reading of 20 C is (20 + 273.15) * 1 [K], and a rise of 20 C is 20 [K]."
  }

  "The units so far are {@by_name.keys().join(" ")}. Declare another above this line with `unit`."
}

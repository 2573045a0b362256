// Compares chains of calls, in several spellings of their units, with a plain model in floats that
// calls none of the program. generated.tests tries more of the language, against an exact model.
import ./helpers { outcome, output }

// Each spelling in a row is the same quantity.
table Quantity | si: F64       | length: Int | time: Int | first: Str   | second: Str          | third: Str {
  foot         | 0.3048        | 1           | 0         | "1 [ft]"     | "12 [in]"            | "304.8 [mm]"
  meter        | 1.0           | 1           | 0         | "1 [m]"      | "1 [L/(10 cm^2)]"    | "10 [cm^0.5*m^0.5]"
  wait         | 90.0          | 0           | 1         | "90 [s]"     | "1.5 [min]"          | "0.025 [h]"
  speed        | 5.08          | 1           | -1        | "1000 [fpm]" | "5.08 [m/s]"         | "200 [in/s]"
  flow         | 0.28316846592 | 3           | -1        | "600 [cfm]"  | "283.16846592 [L/s]" | "1019.406477312 [m^3/h]"
  two          | 2.0           | 0           | 0         | "2"          | "24 [in/ft]"         | "120 [s/min]"
}

type Spelling = Int where 0 <= it <= 2

// A move takes the latest value, and perhaps an earlier one, and defines the next.
type Move =
  | start(Quantity, Spelling)
  | add(earlier: u8)
  | larger(earlier: u8)
  | multiply(earlier: u8)
  | divide(earlier: u8)
  | square_root
  | cube_root
  | raise_to_three_halves

// The lengths are limited so that the model's exponents stay whole, and its floats in range.
type Moves = List<Move> where it.size <= 7

// Exponents are counted in parts of this size.
const parts = 279_936  // 6^7

data Modeled { si: F64, length: Int, time: Int }

const formulas = """
  plus(a, b) = a + b
  add(a, b) = plus(a, b)
  larger(a, b) = max(a, b)
  multiply(a, b) = a * b
  divide(a, b) = multiply(a, 1 / b)
  raise(a, n) = a^n
  v0 = 1 [m]

  """

fn worksheet(moves: [Move], respelling: Spelling) -> Text {
  var source = Text(formulas)
  for i, move in moves {
    expression = match move {
      :start(quantity, spelling) =>
        Text([quantity.first, quantity.second, quantity.third][(spelling + respelling) % 3])
      :add(earlier) => "add(v{i}, v{earlier % (i + 1)})"
      :larger(earlier) => "larger(v{i}, v{earlier % (i + 1)})"
      :multiply(earlier) => "multiply(v{i}, v{earlier % (i + 1)})"
      :divide(earlier) => "divide(v{i}, v{earlier % (i + 1)})"
      :square_root => "sqrt(v{i})"
      :cube_root => "raise(v{i}, 1/3)"
      :raise_to_three_halves => "raise(v{i}, 1.5)"
    }

    source.add("v{i + 1} = {expression}\n")
  }

  source
}

fn Modeled.raised(self, top: Int, bottom: Int) -> Modeled {
  Modeled {
    si: @si.pow(F64(top) / F64(bottom)),
    length: @length * top / bottom,
    time: @time * top / bottom,
  }
}

fn Modeled.times(self, other: Modeled) -> Modeled {
  Modeled { si: @si * other.si, length: @length + other.length, time: @time + other.time }
}

// Returns the values up to the first mismatch.
fn model(moves: [Move]) -> List<Modeled> {
  var values: List<Modeled> = [Modeled { si: 1.0, length: parts, time: 0 }]
  for i, move in moves {
    a = values[i]
    next = match move {
      :start(q, _) => Modeled { si: q.si, length: q.length * parts, time: q.time * parts }
      :add(earlier) | :larger(earlier) => {
        b = values[earlier % (i + 1)]
        if (a.length, a.time) != (b.length, b.time) { return values }
        Modeled { ..a, si: if move is :add(_) { a.si + b.si } else { max(a.si, b.si) } }
      }
      :multiply(earlier) => a.times(values[earlier % (i + 1)])
      :divide(earlier) => a.times(values[earlier % (i + 1)].raised(-1, 1))
      :square_root => a.raised(1, 2)
      :cube_root => a.raised(1, 3)
      :raise_to_three_halves => a.raised(3, 2)
    }

    values.push(next)
  }

  values
}

test "worksheets agree with the model, in any units" (moves: Moves) {
  values = model(moves)
  if values.size <= moves.size {
    report = outcome(worksheet(moves, 0))
    is_sum = moves[values.size - 1] is :add(_)
    expect report.starts_with(if is_sum { "w:1:16: error: `+`" } else { "w:3:16: error: `max`" })
    expect report.count("in the call") == if is_sum { 2 } else { 1 }
    expect report.contains("| v{values.size} = ")
    return
  }

  last = values[moves.size]
  request = "show v{moves.size} in [ft^({last.length}/{parts})*s^({last.time}/{parts})]"
  answers = [0, 1, 2].map(respelling => output(worksheet(moves, respelling) + request, 15))
  expect answers[0] == answers[1] and answers[1] == answers[2]

  expected = last.si / 0.3048.pow(F64(last.length) / F64(parts))
  expect answers[0].words().get(2)?.to_float() is some(got) and (got / expected).is_near(1.0, 1e-11)
}

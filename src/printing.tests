// How numbers are rounded when they're printed.
import printf
import server/scenarios { CommandResult }
import ./helpers { output }
import ./main { run_sheet, with_tool }
import ./numbers { Digits }
import ./ratio { Ratio }

test "a half is printed away from zero, in any unit" with scenarios {
  with_tool(() => {
    source = """
      show 0.125 [in] in [mm], [cm]
      show -1.015
      show 3.17499999999999999999
      show 3.17500000000000000001
      show 1205
      show 999.5
      table ducts: flow
        main: 112.5 [L/s]
        back: -20.25 [L/s]
      end
      show ducts: flow in [L/s], flow

      """
    expect run_sheet(source, "--digits 3") == CommandResult {
      stdout: """
        0.125 [in] = 3.18 [mm] = 0.318 [cm]
        -1.015 = -1.02
        3.17499999999999999999 = 3.17
        3.17500000000000000001 = 3.18
        1205 = 1.21e+03
        999.5 = 1e+03
        ducts  flow [L/s]  flow [m^3/s]
        main          113         0.113
        back        -20.3       -0.0203

        """,
    }
  })
}

test "a half in a table with mixed line ends" with scenarios {
  with_tool(() => {
    source = "# my sheet\rtable ducts: length # two rows\r  main: 12.0625 [in]\r\n"
      + "  east from main: (1 [m] # goes on\r    + 50 [cm])\nend\r"
      + "show ducts.main.length in [mm] # a half\rshow ducts.east.length\r"
    expect run_sheet(source)
      == CommandResult { stdout: "ducts.main.length = 306.388 [mm]\nducts.east.length = 1.5 [m]\n" }
  })
}

test "a number just short of a half goes down, even if it's long in its unit" with scenarios {
  with_tool(() => {
    expect run_sheet("a = 0.125 [m] - 1e-300 [m]\nshow a in [m], [km]", "--digits 2")
      == CommandResult { stdout: "a = 0.12 [m] = 0.00012 [km]\n" }
  })
}

// The rest print numbers that are made from their digits, so that the right rounding is known
// beforehand.

// What follows the digits that are printed. A nudge then moves it very slightly in size.
table Tail    | text: Str | nudge: Int | rounds_away: Bool {
  nothing     | "0"       | 0          | false
  just_over   | "0"       | 1          | false
  low         | "37"      | 0          | false
  nearly_half | "5"       | -1         | false
  half        | "5"       | 0          | true
  over_half   | "5"       | 1          | true
  high        | "96"      | 0          | true
}

// `nines` draws the largest head, which gains a digit if it's rounded up.
type Head = nines | drawn(u64)

data Sample { is_negative: Bool, head: Head, tail: Tail }

fn Sample.sign(self) -> Str {
  if @is_negative { "-" } else { "" }
}

fn Sample.leading_digits(self, digits: Digits) -> Int {
  least = 10.pow(digits - 1)
  match @head {
    :nines => 10 * least - 1
    :drawn(seed) => least + Int(seed % u64(9 * least))
  }
}

// Leaves out the sign and the nudge. The first digit is worth 10 to the power `place`.
fn Sample.numeral(self, digits: Digits, place: Int) -> Text {
  "{@leading_digits(digits)}.{@tail.text}e{place - digits + 1}"
}

// A float keeps 15 digits, so printf only lays out a number that has already been rounded.
fn Sample.printed(self, digits: Digits, place: Int) -> Text {
  count = @leading_digits(digits) + if @tail.rounds_away { 1 } else { 0 }
  float = "{@sign()}{count}e{place - digits + 1}".to_float() else panic("it's a numeral")
  printf.format_double(float, 'g', digits)
}

type AnyPlace = Int where -307 <= it <= 307

test "a number of any size is rounded to the nearest, with a half away from zero" (
  sample: Sample,
  digits: Digits,
  drawn_place: AnyPlace,
) {
  for place in [drawn_place, -5, -4, -1, 0, digits - 1, digits] {
    written = numbers.parse(sample.numeral(digits, place)) else panic("it's in range")
    nudge = Ratio(10).pow(place - 400) else panic("10 isn't zero")
    size = written.plus(nudge.times(Ratio(sample.tail.nudge)))
    expect numbers.format(if sample.is_negative { size.negated() } else { size }, digits)
      == sample.printed(digits, place)
  }
}

// `place` is that of the first digit of its size in meters.
table Length | unit: Str   | place: Int {
  meter      | "[m]"       | 0
  millimeter | "[mm]"      | -3
  inch       | "[in]"      | -2
  mile       | "[mi]"      | 3
  vast       | "[1e20 km]" | 23
}

// The nudge is about as slight as it can be while the calculation stays exact.
fn Sample.expression(self, digits: Digits, place: Int, length: Length) -> Text {
  nudge = "{@tail.nudge}e-{295 - max(place + length.place, 0)} [m]"
  "{@sign()}({@numeral(digits, place)} {length.unit} + {nudge})"
}

type Place = Int where -20 <= it <= 20

test "results and schedules are rounded once, in the unit that they're printed in" (
  sample: Sample,
  digits: Digits,
  place: Place,
  length: Length,
) {
  target = if length is :meter { each("", " in [m]") } else { " in {length.unit}" }
  cells = "table t: x\nr: {sample.expression(digits, place, length)}\nend\n"
  printed = sample.printed(digits, place)
  expect output(cells + "show t.r.x{target}", digits) == "t.r.x = {printed} {length.unit}\n"
  expect output(cells + "show t: x{target}", digits).words().last() == printed
}

test "the numbers in a report are rounded in the same way" (sample: Sample, place: Place) {
  expect output("f(x) = x / 0\nshow f({sample.expression(6, place, :meter)})", 3) fails problem
    and problem.calls[0].text == "f(x = {sample.printed(6, place)}), in SI units"

  (need, cell) = (Sample { ..sample, is_negative: false }, Sample { ..sample, is_negative: true })
  source = """
    table t: x
      r: {cell.expression(15, place, :meter)}
    end
    show pick({need.expression(15, place, :meter)}, t.x)
    """
  expect output(source, 3) fails shortfall
    and shortfall.details
      == ["need:    {need.printed(15, place)}, in SI units", "largest: {cell.printed(15, place)}"]
}

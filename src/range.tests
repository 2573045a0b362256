// Whole worksheets whose numbers reach the ends of the range. operations.tests tries each operation
// there.
import server/scenarios { CommandResult }
import ./helpers { headline, outcome }
import ./main { full_refusal, refusal, run_sheet, with_tool }

test "a term that dies away becomes 0, and the run goes on" with scenarios {
  with_tool(() => {
    source = """
      table rooms: changes
        store: 0.125 [1/h]
        clean: 40 [1/h]
      end
      rooms.co2 = 400 + 600 * exp(-changes * 24 [h])
      show rooms: co2
      show 400 + 1e-6 * exp(-700)
      show 400 + 0.5^2000
      show -1e-200 [Pa] * 1e-200 in [Pa]
      show 1e-150 * 1e-150

      """
    expect run_sheet(source) == CommandResult {
      stdout: """
        rooms      co2
        store  429.872
        clean      400
        400 + 1e-6 * exp(-700) = 400
        400 + 0.5^2000 = 400
        -1e-200 [Pa] * 1e-200 = 0 [Pa]
        1e-150 * 1e-150 = 1e-300

        """,
    }
  })
}

test "a number that was rounded to 0 is a zero, but not an exact exponent" with scenarios {
  with_tool(() => {
    for tiny in ["exp(-960)", "exp(-1e300)", "0.5^2000", "1e-200 * 1e-200", "3e-308 - 2.9e-308"] {
      expect refusal("left = {tiny}\nshow 1 / left\n") == "s.air:2:8: error: division by zero"
      expect refusal("left = {tiny}\nshow ln(left)")
        == "s.air:2:6: error: a logarithm needs a number above zero"
      expect refusal("left = {tiny}\nshow (2 [m])^left")
        .starts_with("s.air:2:13: error: `^` needs a dimensionless base")
    }
  })
}

test "a sum that's too close to zero becomes 0" with scenarios {
  with_tool(() => {
    source = """
      table t: x
        a: 3e-308 [m]
        b from a: -2.9e-308 [m]
      end
      t.up = upstream(x)
      t.down = downstream(x)
      show sum(t.x)
      show t.b.up
      show t.a.down in [km]
      """
    expect run_sheet(source)
      == CommandResult { stdout: "sum(t.x) = 0 [m]\nt.b.up = 0 [m]\nt.a.down = 0 [km]\n" }
  })
}

test "a sum that's out of range is refused, but only if it's used" {
  source = "table t: x\na: 1e308\nb: 1e308\nend\n"
  expect outcome(source + "show max(t.x)") == "max(t.x) = 1e+308"
  expect headline(source + "show sum(t.x)").starts_with("w:5:6: error: this number is too large")
}

test "a sum along rows that's out of range names its row" {
  expect outcome("table t: x\na: 1e308\nb from a: 1e308\nend\nt.y = upstream(x)") == """
    w:5:7: error: this number is too large, or too close to zero
      5 | t.y = upstream(x)
        |       ^^^^^^^^
      in row `b` of table `t`
    """
}

test "a result too large for its unit is refused" {
  expect outcome("show 1e308 [m] in [mm]").starts_with("w:1:19: error: this number is too large")
}

test "a cell that's too large for its unit names its row" {
  report = outcome("table t: x\na: 1 [m]\nb: 1e308 [m]\nend\nshow t: x in [mm]")
  expect report.starts_with("w:5:14: error: this number is too large")
  expect report.ends_with("in row `b` of table `t`")
}

test "a cell that's too small for its unit names its row, and no schedule is printed"
    with scenarios {
  with_tool(() => {
    source = """
      table gaps: width
        wide: 1 [m]
        hair: 1e-307 [m]
      end
      show gaps: width
      show gaps: width in [km]
      """
    expect full_refusal(source).contains("in row `hair` of table `gaps`")
  })
}

test "each `show` line is converted to its unit before the next is calculated" {
  expect headline("show 1e308 [m] in [mm]\nshow 1 / 0").starts_with("w:1:19: error: this number")
}

test "everything else that's out of range is refused" with scenarios {
  with_tool(() => {
    error = "error: this number is too large, or too close to zero"
    expect refusal("show 1e200 * 1e200") == "s.air:1:12: {error}"
    expect refusal("show exp(960)") == "s.air:1:6: {error}"
    expect refusal("show 0.5^-2000") == "s.air:1:9: {error}"
    expect refusal("show 400 + 1e-400") == "s.air:1:12: {error}"
    expect refusal("show 1e-306 [mm]") == "s.air:1:6: {error}"
    expect refusal("show 1e-306 [m] in [km]") == "s.air:1:20: {error}"
  })
}

// These tests run the real main on a simulated machine. Other files' tests use these helpers too.
import server/scenarios { CommandResult, run_command, start_command, write_file }

pub fn with_tool(scene: fn()) {
  scenarios.run(main, autostart: false, files: [("a.air", "d = 1 [m]\nshow d in [in]\n")], scene)
}

// Runs the command on a worksheet that's saved as s.air.
pub fn run_sheet(source: Str, options: Str = "") -> CommandResult {
  write_file("s.air", source)
  run_command("{options} s.air")
}

// Expects a mistake to stop the run with no results, and returns the report.
pub fn full_refusal(source: Str) -> Text {
  ended = run_sheet(source)
  expect ended.exit_code == 1 and ended.stdout == ""
  ended.stderr
}

// Does the same, and returns the first line of the report.
pub fn refusal(source: Str) -> Text { full_refusal(source).cut('\n').0 }

test "a worksheet comes from a file or from standard input" with scenarios {
  with_tool(() => {
    expect run_command("a.air") == CommandResult { stdout: "d = 39.3701 [in]\n" }
    expect run_command("a.air --digits 3") == CommandResult { stdout: "d = 39.4 [in]\n" }
    expect run_command("a.air --digits 15")
      == CommandResult { stdout: "d = 39.3700787401575 [in]\n" }
    expect run_command("-", input: "\u{feff}show 1\r\n") == CommandResult { stdout: "1 = 1\n" }
    expect run_command("-", input: "") == CommandResult {}
  })
}

test "--check lists dimensions, and calculates nothing" with scenarios {
  with_tool(() => {
    expect run_command("--check -", input: "a = 1 [m] / 0")
      == CommandResult { stdout: "a: length\n" }
    expect run_command("--check -", input: "a = 1 [m] + 0").exit_code == 1
  })
}

test "a mistake gives exit code 1, and no results at all" with scenarios {
  with_tool(() => {
    expect run_command("-", input: "show 1\nshow 1 [m] + 2") == CommandResult {
      exit_code: 1,
      stderr: """
        -:2:12: error: `+` needs two values of the same dimension
          2 | show 1 [m] + 2
            |            ^
          left:  length
          right: dimensionless

        """,
    }

    expect run_command("-", input: "show 1\nshow 1/0") == CommandResult {
      exit_code: 1,
      stderr: "-:2:7: error: division by zero\n  2 | show 1/0\n    |       ^\n",
    }
  })
}

test "a bad command line or an unreadable file gives exit code 2" with scenarios {
  with_tool(() => {
    expect run_command("x")
      == CommandResult { exit_code: 2, stderr: "airflow: \"x\": no such file or folder\n" }
    write_file("binary", [u8(0xff)])
    expect run_command("binary").exit_code == 2
    expect run_command("").exit_code == 2
    expect run_command("a.air --digits 0").exit_code == 2
    expect run_command("--help").stdout.contains("usage")
  })
}

test "lost output gives exit code 3" with scenarios {
  with_tool(() => {
    process = start_command("a.air")
    process.close_output()
    expect process.wait_for_exit(1m) == 3
  })
}

const office: Str = embed "../examples/office.air"

// These results were also worked out separately, with plain floats.
test "the office example" with scenarios {
  with_tool(() => {
    expect run_sheet(office).stdout == """
      flow = 1197.55 [cfm] = 565.182 [L/s]
      needed = 376.372 [mm] = 14.8178 [in]
      chosen = 400 [mm]
      speed = 4.49757 [m/s] = 885.349 [fpm]
      friction_rate(speed, chosen) = 0.562635 [Pa/m] = 0.0688474 [inH2O/100 ft]
      loss = 44.1627 [Pa] = 0.177297 [inH2O]
      flow * loss / 0.6 = 41.5999 [W]
      equivalent_diameter(20 [in], 300 [mm]) = 423.113 [mm]

      """
  })
}

const schedule: Str = embed "../examples/schedule.air"

test "the schedule example" with scenarios {
  with_tool(() => {
    expect run_sheet(schedule, "--digits 4") == CommandResult {
      stdout: """
        ducts   flow [cfm]  d [in]  speed [fpm]  run [Pa]  damper [Pa]
        main          1441      18        815.3     10.63        68.76
        office         250       8        716.2     44.82        34.58
        east         840.7      14        786.4     25.36        54.04
        lab          190.7       6        971.2      79.4            0
        west           600      12        763.9     28.71        50.69
        max(ducts.run) = 79.4 [Pa] = 0.3188 [inH2O]
        ducts.main.flow * max(ducts.run) / 0.6 = 89.98 [W]

        """,
    }
  })
}

test "a table may come last, with several systems and cells that use others" with scenarios {
  with_tool(() => {
    source = """
      show t: length in [ft], length, run in [in], share
      show sum(t.length) in [ft]
      show min(t.run) in [in]
      t.share = downstream(length) / sum(t.length)
      t.run = upstream(length)
      table t: length
        end from supply: 24 [in]
        supply: 3 [ft]
        exhaust: t.supply.length + t.end.length
      end

      """
    expect run_sheet(source) == CommandResult {
      stdout: """
        t        length [ft]  length [m]  run [in]  share
        end                2      0.6096        60    0.2
        supply             3      0.9144        36    0.5
        exhaust            5       1.524        60    0.5
        sum(t.length) = 10 [ft]
        min(t.run) = 36 [in]

        """,
    }
  })
}

test "a worksheet's own definitions win over the words for tables" with scenarios {
  with_tool(() => {
    source = """
      table = 2
      end = 3
      from = 4
      sum(a, b) = a + b
      speed = 5 [m/s]
      area(flow) = flow / speed
      table rooms: flow, speed
        hall: 500 [L/s], 1.25 [m/s]
        shop: 1 [m^3/s], speed - 1 [m/s]
      end
      rooms.area = area(flow)
      rooms.own = flow / speed
      show rooms: area, own
      show sum(table, end) * from

      """
    expect run_sheet(source) == CommandResult {
      stdout: """
        rooms  area [m^2]  own [m^2]
        hall          0.1        0.4
        shop          0.2       0.25
        sum(table, end) * from = 20

        """,
    }
  })
}

test "--check lists columns among the values" with scenarios {
  with_tool(() => {
    source = """
      ducts.run = upstream(length)
      limit = 100 [ft]
      table ducts: outlet, length
        main: 0 [cfm], 40 [ft]
        east from main: 400 [cfm], 6 [m]
      end
      ducts.spread = length / outlet * 1 [m^2/s]
      show ducts: run in [ft]
      show max(ducts.run) / limit

      """
    expect run_sheet(source, "--check") == CommandResult {
      stdout: """
        ducts.run: length
        limit: length
        ducts.outlet: length^3/time (airflow)
        ducts.length: length
        ducts.spread: dimensionless
        show max(ducts.run) / limit: dimensionless

        """,
    }
  })
}

test "a mixed column stops the run" with scenarios {
  with_tool(() => {
    source = """
      show 1 [m]
      table ducts: outlet, length
        main: 0 [cfm], 40 [ft]
        east from main: 200 [L/s], 6 [m]
        west from main: 400 [fpm], 25 [ft]
      end

      """
    expect full_refusal(source).contains("s.air:5:")
  })
}

test "a cell with no answer stops the run" with scenarios {
  with_tool(() => {
    source = """
      table ducts: outlet, length
        main: 100 [cfm], 40 [ft]
        capped from main: 0 [cfm], 2 [ft]
      end
      ducts.flow = downstream(outlet)
      ducts.ratio = length / flow
      show ducts: flow in [cfm]

      """
    expect full_refusal(source).contains("capped")
  })
}

test "rows that feed one another in a circle stop the run" with scenarios {
  with_tool(() => {
    source = """
      table ducts: length
        main: 40 [ft]
        east from west: 6 [m]
        west from east: 25 [ft]
      end
      show sum(ducts.length)

      """
    expect full_refusal(source).contains("east")
  })
}

test "a cell that depends on itself stops the run" with scenarios {
  with_tool(() => {
    source = """
      table ducts: length
        main: 40 [ft]
        east from main: sum(ducts.length) / 4
      end
      show ducts: length

      """
    expect full_refusal(source).contains("itself")
  })
}

const stock: Str = embed "../examples/stock.air"

test "the stock example" with scenarios {
  with_tool(() => {
    expect run_sheet(stock) == CommandResult {
      stdout: """
        ducts  need [mm]  d [mm]  steel [kg]
        main     304.616     315        57.6
        east     233.653     250     19.5072
        lab      155.036     200        23.4
        west     195.441     200        19.5
        sum(ducts.steel) = 120.007 [kg]

        """,
    }
  })
}

test "a unit after a division of plain numbers is refused at the `/`" with scenarios {
  with_tool(() => {
    unclear = "error: it's unclear whether the unit is above or below this `/`"
    expect refusal("show (12 + 8)/2 [g/kg] in [g/kg]\n") == "s.air:1:14: {unclear}"
    expect refusal("air = 2 [kg/s]\nshow air * 2^3/4 [g/kg] in [g/s]\n") == "s.air:2:15: {unclear}"
    expect refusal("show (3)/4 [in]") == "s.air:1:9: {unclear}"
    expect refusal("q = 1 [cfm]\nshow q * (1 + 0.1) / 1000 [fpm]") == "s.air:2:20: {unclear}"
  })
}

test "a division is accepted if it's clear, or has a name or a unit on top" with scenarios {
  with_tool(() => {
    source = """
      flow = 1000 [cfm]
      n = 3
      show (12 + 8)/2 * 1 [g/kg] in [g/kg]
      show (12 [g/kg] + 8 [g/kg])/2 in [g/kg]
      show (12 + 8)/(2 [h]) in [1/h]
      show (1 + 0.1) * flow / 1000 [fpm] in [ft^2]
      show (n + 1)/2 [h] in [1/h]
      show (300 [cfm] + 200 [cfm]) / 1000 [fpm] in [ft^2]

      """
    expect run_sheet(source) == CommandResult {
      stdout: """
        (12 + 8)/2 * 1 [g/kg] = 10 [g/kg]
        (12 [g/kg] + 8 [g/kg])/2 = 10 [g/kg]
        (12 + 8)/(2 [h]) = 10 [1/h]
        (1 + 0.1) * flow / 1000 [fpm] = 1.1 [ft^2]
        (n + 1)/2 [h] = 2 [1/h]
        (300 [cfm] + 200 [cfm]) / 1000 [fpm] = 0.5 [ft^2]

        """,
    }
  })
}

test "a CR alone ends a line, and a comment" with scenarios {
  with_tool(() => {
    expect run_sheet("# my sheet\rshow 1 [m] + 1 [s]\r") == CommandResult {
      exit_code: 1,
      stderr: """
        s.air:2:12: error: `+` needs two values of the same dimension
          2 | show 1 [m] + 1 [s]
            |            ^
          left:  length
          right: time

        """,
    }

    expect refusal("# my sheet\ra = 1 [m] # a length\r\n\rb = 2 [s]\nshow a + b\r")
      .starts_with("s.air:5:8:")
  })
}

table LineEnd | text: Str {
  lf          | "\n"
  cr          | "\r"
  cr_lf       | "\r\n"
}

// Each has one or more lines, with a `|` between them.
table Passage | lines: Str {
  blank       | ""
  comment     | "# show 0"
  result      | "show 1 [ft] in [mm] # a foot"
  continued   | "show (1 + # goes on||  2)"
  schedule    | "table t: x # one column|  a: 1|  b from a: 2|end|show t: x"
  mismatch    | "f(x) = x + 1 [m]|show f(1 [s])"
  no_answer   | "show (1|  / 0) # none"
  unfinished  | "show 1 +"
  unclosed    | "show (1"
  stray       | "show 2 × 3"
}

type Passages = List<Passage> where it.size <= 5

// The lines take these ends in turn.
type LineEnds = List<LineEnd> where 1 <= it.size <= 5

test "the kind of line ends changes no result and no report" (passages: Passages, ends: LineEnds)
    with scenarios {
  var plain = "", mixed = ""
  for i, line in passages.map(passage => passage.lines).join("|").split('|').list() {
    // After a CR, an LF with nothing before it wouldn't be a line of its own.
    end = ends[i % ends.size]
    if line.is_empty() and end is :lf and mixed.ends_with("\r") { mixed.add(" ") }
    mixed.add(line + end.text)
    plain.add(line + "\n")
  }

  with_tool(() => {
    for options in ["", "--check"] {
      expect run_sheet(mixed, options) == run_sheet(plain, options)
    }
  })
}

test "a half is printed away from zero, in any unit" with scenarios {
  with_tool(() => {
    source = """
      show 0.125 [in] in [mm], [cm]
      show -1.015
      show 3.17499999999999999999
      show 3.17500000000000000001
      show 1205
      show 999.5
      table ducts: flow
        main: 112.5 [L/s]
        back: -20.25 [L/s]
      end
      show ducts: flow in [L/s], flow

      """
    expect run_sheet(source, "--digits 3") == CommandResult {
      stdout: """
        0.125 [in] = 3.18 [mm] = 0.318 [cm]
        -1.015 = -1.02
        3.17499999999999999999 = 3.17
        3.17500000000000000001 = 3.18
        1205 = 1.21e+03
        999.5 = 1e+03
        ducts  flow [L/s]  flow [m^3/s]
        main          113         0.113
        back        -20.3       -0.0203

        """,
    }
  })
}

test "a half in a table with mixed line ends" with scenarios {
  with_tool(() => {
    source = "# my sheet\rtable ducts: length # two rows\r  main: 12.0625 [in]\r\n"
      + "  east from main: (1 [m] # goes on\r    + 50 [cm])\nend\r"
      + "show ducts.main.length in [mm] # a half\rshow ducts.east.length\r"
    expect run_sheet(source)
      == CommandResult { stdout: "ducts.main.length = 306.388 [mm]\nducts.east.length = 1.5 [m]\n" }
  })
}

test "a number just short of a half goes down, even if it's long in its unit" with scenarios {
  with_tool(() => {
    expect run_sheet("a = 0.125 [m] - 1e-300 [m]\nshow a in [m], [km]", "--digits 2")
      == CommandResult { stdout: "a = 0.12 [m] = 0.00012 [km]\n" }
  })
}

test "a term that dies away becomes 0, and the run goes on" with scenarios {
  with_tool(() => {
    source = """
      table rooms: changes
        store: 0.125 [1/h]
        clean: 40 [1/h]
      end
      rooms.co2 = 400 + 600 * exp(-changes * 24 [h])
      show rooms: co2
      show 400 + 1e-6 * exp(-700)
      show 400 + 0.5^2000
      show -1e-200 [Pa] * 1e-200 in [Pa]
      show 1e-150 * 1e-150

      """
    expect run_sheet(source) == CommandResult {
      stdout: """
        rooms      co2
        store  429.872
        clean      400
        400 + 1e-6 * exp(-700) = 400
        400 + 0.5^2000 = 400
        -1e-200 [Pa] * 1e-200 = 0 [Pa]
        1e-150 * 1e-150 = 1e-300

        """,
    }
  })
}

test "a number that was rounded to 0 is a zero, but not an exact exponent" with scenarios {
  with_tool(() => {
    for tiny in ["exp(-960)", "exp(-1e300)", "0.5^2000", "1e-200 * 1e-200", "3e-308 - 2.9e-308"] {
      expect refusal("left = {tiny}\nshow 1 / left\n") == "s.air:2:8: error: division by zero"
      expect refusal("left = {tiny}\nshow ln(left)")
        == "s.air:2:6: error: a logarithm needs a number above zero"
      expect refusal("left = {tiny}\nshow (2 [m])^left")
        .starts_with("s.air:2:13: error: `^` needs a dimensionless base")
    }
  })
}

test "a sum that's too close to zero becomes 0" with scenarios {
  with_tool(() => {
    source = """
      table t: x
        a: 3e-308 [m]
        b from a: -2.9e-308 [m]
      end
      t.up = upstream(x)
      t.down = downstream(x)
      show sum(t.x)
      show t.b.up
      show t.a.down in [km]
      """
    expect run_sheet(source)
      == CommandResult { stdout: "sum(t.x) = 0 [m]\nt.b.up = 0 [m]\nt.a.down = 0 [km]\n" }
  })
}

test "everything else that's out of range is refused" with scenarios {
  with_tool(() => {
    error = "error: this number is too large, or too close to zero"
    expect refusal("show exp(960)") == "s.air:1:6: {error}"
    expect refusal("show 0.5^-2000") == "s.air:1:9: {error}"
    expect refusal("show 400 + 1e-400") == "s.air:1:12: {error}"
    expect refusal("show 1e-306 [mm]") == "s.air:1:6: {error}"
    expect refusal("show 1e-306 [m] in [km]") == "s.air:1:20: {error}"
  })
}

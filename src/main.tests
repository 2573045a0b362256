// These tests run the real main on a simulated machine. Other files' tests use these helpers too.
import server/scenarios { CommandResult, run_command, start_command, write_file }

pub fn with_tool(scene: fn()) {
  scenarios.run(main, autostart: false, files: [("a.air", "d = 1 [m]\nshow d in [in]\n")], scene)
}

// Runs the command on a worksheet that's saved as s.air.
pub fn run_sheet(source: Str, options: Str = "") -> CommandResult {
  write_file("s.air", source)
  run_command("{options} s.air")
}

// Expects a mistake to stop the run with no results, and returns the report.
pub fn full_refusal(source: Str) -> Text {
  ended = run_sheet(source)
  expect ended.exit_code == 1 and ended.stdout == ""
  ended.stderr
}

// Does the same, and returns the first line of the report.
pub fn refusal(source: Str) -> Text { full_refusal(source).cut('\n').0 }

test "a worksheet comes from a file or from standard input" with scenarios {
  with_tool(() => {
    expect run_command("a.air") == CommandResult { stdout: "d = 39.3701 [in]\n" }
    expect run_command("a.air --digits 3") == CommandResult { stdout: "d = 39.4 [in]\n" }
    expect run_command("a.air --digits 15")
      == CommandResult { stdout: "d = 39.3700787401575 [in]\n" }
    expect run_command("-", input: "\u{feff}show 1\r\n") == CommandResult { stdout: "1 = 1\n" }
    expect run_command("-", input: "") == CommandResult {}
  })
}

test "--check lists dimensions, and calculates nothing" with scenarios {
  with_tool(() => {
    expect run_command("--check -", input: "a = 1 [m] / 0")
      == CommandResult { stdout: "a: length\n" }
    expect run_command("--check -", input: "a = 1 [m] + 0").exit_code == 1
  })
}

test "a mistake gives exit code 1, and no results at all" with scenarios {
  with_tool(() => {
    expect run_command("-", input: "show 1\nshow 1 [m] + 2") == CommandResult {
      exit_code: 1,
      stderr: """
        -:2:12: error: `+` needs two values of the same dimension
          2 | show 1 [m] + 2
            |            ^
          left:  length
          right: dimensionless

        """,
    }

    expect run_command("-", input: "show 1\nshow 1/0") == CommandResult {
      exit_code: 1,
      stderr: "-:2:7: error: division by zero\n  2 | show 1/0\n    |       ^\n",
    }
  })
}

test "a bad command line or an unreadable file gives exit code 2" with scenarios {
  with_tool(() => {
    expect run_command("x")
      == CommandResult { exit_code: 2, stderr: "airflow: \"x\": no such file or folder\n" }
    write_file("binary", [u8(0xff)])
    expect run_command("binary").exit_code == 2
    expect run_command("").exit_code == 2
    expect run_command("a.air --digits 0").exit_code == 2
    expect run_command("--help").stdout.contains("usage")
  })
}

test "lost output gives exit code 3" with scenarios {
  with_tool(() => {
    process = start_command("a.air")
    process.close_output()
    expect process.wait_for_exit(1m) == 3
  })
}

const duct: Str = embed "../examples/duct.air"

test "the duct example, which README.md starts with" with scenarios {
  with_tool(() => {
    expect run_sheet(duct)
      == CommandResult { stdout: "d = 381.635 [mm] = 15.025 [in]\nround_up(d, 2 [in]) = 16 [in]\n" }
  })
}

const office: Str = embed "../examples/office.air"

// These results were also worked out separately, with plain floats.
test "the office example" with scenarios {
  with_tool(() => {
    expect run_sheet(office).stdout == """
      flow = 1197.55 [cfm] = 565.182 [L/s]
      needed = 376.372 [mm] = 14.8178 [in]
      chosen = 400 [mm]
      speed = 4.49757 [m/s] = 885.349 [fpm]
      friction_rate(speed, chosen) = 0.562635 [Pa/m] = 0.0688474 [inH2O/100 ft]
      loss = 44.1627 [Pa] = 0.177297 [inH2O]
      flow * loss / 0.6 = 41.5999 [W]
      equivalent_diameter(20 [in], 300 [mm]) = 423.113 [mm]

      """
  })
}

const schedule: Str = embed "../examples/schedule.air"

test "the schedule example" with scenarios {
  with_tool(() => {
    expect run_sheet(schedule, "--digits 4") == CommandResult {
      stdout: """
        ducts   flow [cfm]  d [in]  speed [fpm]  run [Pa]  damper [Pa]
        main          1441      18        815.3     10.63        68.76
        office         250       8        716.2     44.82        34.58
        east         840.7      14        786.4     25.36        54.04
        lab          190.7       6        971.2      79.4            0
        west           600      12        763.9     28.71        50.69
        max(ducts.run) = 79.4 [Pa] = 0.3188 [inH2O]
        ducts.main.flow * max(ducts.run) / 0.6 = 89.98 [W]

        """,
    }
  })
}

const stock: Str = embed "../examples/stock.air"

test "the stock example" with scenarios {
  with_tool(() => {
    expect run_sheet(stock) == CommandResult {
      stdout: """
        ducts  need [mm]  d [mm]  steel [kg]
        main     304.616     315        57.6
        east     233.653     250     19.5072
        lab      155.036     200        23.4
        west     195.441     200        19.5
        sum(ducts.steel) = 120.007 [kg]

        """,
    }
  })
}

test "a CR alone ends a line, and a comment" with scenarios {
  with_tool(() => {
    expect run_sheet("# my sheet\rshow 1 [m] + 1 [s]\r") == CommandResult {
      exit_code: 1,
      stderr: """
        s.air:2:12: error: `+` needs two values of the same dimension
          2 | show 1 [m] + 1 [s]
            |            ^
          left:  length
          right: time

        """,
    }

    expect refusal("# my sheet\ra = 1 [m] # a length\r\n\rb = 2 [s]\nshow a + b\r")
      .starts_with("s.air:5:8:")
  })
}

table LineEnd | text: Str {
  lf          | "\n"
  cr          | "\r"
  cr_lf       | "\r\n"
}

// Each has one or more lines, with a `|` between them.
table Passage | lines: Str {
  blank       | ""
  comment     | "# show 0"
  result      | "show 1 [ft] in [mm] # a foot"
  continued   | "show (1 + # goes on||  2)"
  schedule    | "table t: x # one column|  a: 1|  b from a: 2|end|show t: x"
  mismatch    | "f(x) = x + 1 [m]|show f(1 [s])"
  no_answer   | "show (1|  / 0) # none"
  unfinished  | "show 1 +"
  unclosed    | "show (1"
  stray       | "show 2 × 3"
}

type Passages = List<Passage> where it.size <= 5

// The lines take these ends in turn.
type LineEnds = List<LineEnd> where 1 <= it.size <= 5

test "the kind of line ends changes no result and no report" (passages: Passages, ends: LineEnds)
    with scenarios {
  var plain = "", mixed = ""
  for i, line in passages.map(passage => passage.lines).join("|").split('|').list() {
    // After a CR, an LF with nothing before it wouldn't be a line of its own.
    end = ends[i % ends.size]
    if line.is_empty() and end is :lf and mixed.ends_with("\r") { mixed.add(" ") }
    mixed.add(line + end.text)
    plain.add(line + "\n")
  }

  with_tool(() => {
    for options in ["", "--check"] {
      expect run_sheet(mixed, options) == run_sheet(plain, options)
    }
  })
}

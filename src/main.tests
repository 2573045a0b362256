// These tests run the real main on a simulated machine.
import server/scenarios { CommandResult, run_command, start_command, write_file }

fn with_tool(scene: fn()) {
  scenarios.run(main, autostart: false, files: [("a.air", "d = 1 [m]\nshow d in [in]\n")], scene)
}

test "a worksheet comes from a file or from standard input" with scenarios {
  with_tool(() => {
    expect run_command("a.air") == CommandResult { stdout: "d = 39.3701 [in]\n" }
    expect run_command("a.air --digits 3") == CommandResult { stdout: "d = 39.4 [in]\n" }
    expect run_command("a.air --digits 15")
      == CommandResult { stdout: "d = 39.3700787401575 [in]\n" }
    expect run_command("-", input: "\u{feff}show 1\r\n") == CommandResult { stdout: "1 = 1\n" }
    expect run_command("-", input: "") == CommandResult {}
  })
}

test "--check lists dimensions, and calculates nothing" with scenarios {
  with_tool(() => {
    expect run_command("--check -", input: "a = 1 [m] / 0")
      == CommandResult { stdout: "a: length\n" }
    expect run_command("--check -", input: "a = 1 [m] + 0").exit_code == 1
  })
}

test "a mistake gives exit code 1, and no results at all" with scenarios {
  with_tool(() => {
    expect run_command("-", input: "show 1\nshow 1 [m] + 2") == CommandResult {
      exit_code: 1,
      stderr: """
        -:2:12: error: `+` needs two values of the same dimension
          2 | show 1 [m] + 2
            |            ^
          left:  length
          right: dimensionless

        """,
    }

    expect run_command("-", input: "show 1\nshow 1/0") == CommandResult {
      exit_code: 1,
      stderr: "-:2:7: error: division by zero\n  2 | show 1/0\n    |       ^\n",
    }
  })
}

test "a bad command line or an unreadable file gives exit code 2" with scenarios {
  with_tool(() => {
    expect run_command("x")
      == CommandResult { exit_code: 2, stderr: "airflow: \"x\": no such file or folder\n" }
    write_file("binary", [u8(0xff)])
    expect run_command("binary").exit_code == 2
    expect run_command("").exit_code == 2
    expect run_command("a.air --digits 0").exit_code == 2
    expect run_command("--help").stdout.contains("usage")
  })
}

test "lost output gives exit code 3" with scenarios {
  with_tool(() => {
    process = start_command("a.air")
    process.close_output()
    expect process.wait_for_exit(1m) == 3
  })
}

const office: [u8] = embed "../examples/office.air"

// These results were also worked out separately, with plain floats.
test "the office example" with scenarios {
  with_tool(() => {
    write_file("office.air", office)
    expect run_command("office.air").stdout == """
      flow = 1197.55 [cfm] = 565.182 [L/s]
      needed = 376.372 [mm] = 14.8178 [in]
      chosen = 400 [mm]
      speed = 4.49757 [m/s] = 885.349 [fpm]
      friction_rate(speed, chosen) = 0.562635 [Pa/m] = 0.0688474 [inH2O/100 ft]
      loss = 44.1627 [Pa] = 0.177297 [inH2O]
      flow * loss / 0.6 = 41.5999 [W]
      equivalent_diameter(20 [in], 300 [mm]) = 423.113 [mm]

      """
  })
}

// Whole worksheets that have tables.
import server/scenarios { CommandResult }
import ./helpers { headline, listing, outcome }
import ./main { full_refusal, run_sheet, with_tool }

const ducts = """
  table ducts: outlet, length
    main: 0 [cfm], 40 [ft]
    east: 400 [cfm], 6 [m]
  end

  """

test "a cell can be used in any expression, above or below its table" {
  expect outcome("""
    show longer(t.a.x)
    longer(x) = x + t.b.x
    table t: x, n  # a comment

      a: t.b.x * max(2,
        3), 2
      # another
      b: 1 [m], 3
    end  # and another
    show t.a.x^t.a.n
    """)
    == "longer(t.a.x) = 4 [m]\nt.a.x^t.a.n = 9 [m^2]"
}

test "a table may come last, with several systems and cells that use others" with scenarios {
  with_tool(() => {
    source = """
      show t: length in [ft], length, run in [in], share
      show sum(t.length) in [ft]
      show min(t.run) in [in]
      t.share = downstream(length) / sum(t.length)
      t.run = upstream(length)
      table t: length
        end from supply: 24 [in]
        supply: 3 [ft]
        exhaust: t.supply.length + t.end.length
      end

      """
    expect run_sheet(source) == CommandResult {
      stdout: """
        t        length [ft]  length [m]  run [in]  share
        end                2      0.6096        60    0.2
        supply             3      0.9144        36    0.5
        exhaust            5       1.524        60    0.5
        sum(t.length) = 10 [ft]
        min(t.run) = 36 [in]

        """,
    }
  })
}

test "a row may have any name, which belongs to its table alone" {
  name = each("end", "from", "table", "show", "unit", "in", "pi", "max", "x", "t", "v")
  expect outcome(
    "v = 4\ntable t: x\n{name}: 1\nend\ntable u: x\n{name}: 2\nend\na = t.{name}.x + u.{name}.x + v\nshow a"
  ) == "a = 7"
}

test "`table` and `end` can still be defined" {
  expect outcome("table(x) = 2 * x\nend = 3\nshow table(end)") == "table(end) = 6"
  expect outcome("table table: end\nend: 2\nend\nshow table.end.end") == "table.end.end = 2"
}

test headline {
  "table t:\nend"               => "w:1:9: error: expected the name of a column, but found the end of the line"
  "table t: x\nend"             => "w:1:7: error: table `t` needs at least one row"
  "table t: x, x\na: 1, 2\nend" => "w:1:13: error: table `t` already has a column `x`"
  "table t: x\na: 1\na: 2\nend" => "w:3:1: error: table `t` already has a row `a`"
  "table t: x, y\na: 1\nend"    => "w:2:1: error: row `a` needs 2 cells, but has 1"
  "table t: x\na: 1, 2\nend"    => "w:2:1: error: row `a` needs 1 cell, but has 2"
  "table t: x, y\na: 1 2\nend"  => "w:2:6: error: expected `,` or the end of the line, but found `2`"
  "table t: pi\na: 1\nend"      => "w:1:10: error: `pi` is built in, so choose another name"
  "table t: x\na: 1"            => "w:1:7: error: table `t` has no `end`"
}

test "a statement inside a table means that its `end` is missing" {
  statement = each("show 1", "end = 1", "end t", "unit person", "table u: x", "t.y = x")
  expect headline("table t: x\na: 1\n{statement}\nend")
    .starts_with("w:3:1: error: expected a row such as `name: 1, 2`, or the `end` of table `t`")
}

test "a worksheet's own definitions win over the words for tables" with scenarios {
  with_tool(() => {
    source = """
      table = 2
      end = 3
      from = 4
      sum(a, b) = a + b
      speed = 5 [m/s]
      area(flow) = flow / speed
      table rooms: flow, speed
        hall: 500 [L/s], 1.25 [m/s]
        shop: 1 [m^3/s], speed - 1 [m/s]
      end
      rooms.area = area(flow)
      rooms.own = flow / speed
      show rooms: area, own
      show sum(table, end) * from

      """
    expect run_sheet(source) == CommandResult {
      stdout: """
        rooms  area [m^2]  own [m^2]
        hall          0.1        0.4
        shop          0.2       0.25
        sum(table, end) * from = 20

        """,
    }
  })
}

test "a table can't be named like another definition" {
  other = each("ducts = 1", "ducts(x) = x")
  expect headline("{other}\n{ducts}") == "w:2:7: error: `ducts` is already defined"
  expect headline(ducts + other) == "w:5:1: error: `ducts` is already defined"
  expect headline(ducts + ducts) == "w:5:7: error: `ducts` is already defined"
}

fn headline_for_expression(expression: Str) -> Text {
  headline("{ducts}show {expression}").trim_prefix("w:5:")
}

test headline_for_expression {
  "pipes.east.length"      => "6: error: there's no table named `pipes`"
  "ducts.west.length"      => "6: error: table `ducts` has no row `west`"
  "ducts.east.width"       => "6: error: table `ducts` has no column `width`"
  "ducts.east"             => "6: error: table `ducts` has no column `east`"
  "east"                   => "6: error: `east` isn't defined"
  "ducts"                  => "6: error: `ducts` is a table. Write `ducts.ROW.COLUMN` for one cell"
  "sum(ducts.width)"       => "10: error: table `ducts` has no column `width`"
  "max(ducts.width)"       => "10: error: table `ducts` has no column `width`"
  "sum(ducts.east.length)" => "6: error: `sum` takes one whole column, as in `sum(TABLE.COLUMN)`"
  "max(ducts.east.length)" => "6: error: `max` takes 2 arguments, but has 1 here"
}

test "a written row doesn't see its table's columns" {
  expect headline("table t: x, y\na: 1, x\nend") == "w:2:7: error: `x` isn't defined"
  expect outcome("x = 5\ntable t: x, y\na: 1, x\nend\nshow t.a.y") == "t.a.y = 5"
}

test "a cell can't depend on itself" {
  expect outcome("table t: x\na: v\nb: t.a.x\nend\nv = t.b.x") == """
    w:3:4: error: `t.a.x` depends on itself
      3 | b: t.a.x
        |    ^^^^^
      t.a.x -> v -> t.b.x -> t.a.x
    """
}

test "a cell that depends on itself stops the run" with scenarios {
  with_tool(() => {
    source = """
      table ducts: length
        main: 40 [ft]
        east from main: sum(ducts.length) / 4
      end
      show ducts: length

      """
    expect full_refusal(source).contains("itself")
  })
}

test "a mismatch or a missing answer in a cell names its row, even if it isn't shown" {
  expect outcome("f(x) = x + 1 [m]\ntable t: x\na: f(1 [m])\nb: f(1 [s])\nend") == """
    w:1:10: error: `+` needs two values of the same dimension
      1 | f(x) = x + 1 [m]
        |          ^
      left:  time
      right: length
      in row `b` of table `t`
    w:4:4: in the call f(x: time)
      4 | b: f(1 [s])
        |    ^
    """
  expect outcome("table t: x\na: 1\nb: 1 / 0\nend").ends_with("in row `b` of table `t`")
}

test "--check lists each column once, where it's defined" {
  expect listing("a = 1\n{ducts}b = 1 [s]")
    == "a: dimensionless\nducts.outlet: length^3/time (airflow)\nducts.length: length\nb: time"
  expect listing("t.y = x^2\na = 1\ntable t: x\na: 1 [s]\nb: 2 [s]\nend\nt.z = y / x\nb = 1")
    == "t.y: time^2\na: dimensionless\nt.x: time\nt.z: time\nb: dimensionless"
}

test "--check lists columns among the values" with scenarios {
  with_tool(() => {
    source = """
      ducts.run = upstream(length)
      limit = 100 [ft]
      table ducts: outlet, length
        main: 0 [cfm], 40 [ft]
        east from main: 400 [cfm], 6 [m]
      end
      ducts.spread = length / outlet * 1 [m^2/s]
      show ducts: run in [ft]
      show max(ducts.run) / limit

      """
    expect run_sheet(source, "--check") == CommandResult {
      stdout: """
        ducts.run: length
        limit: length
        ducts.outlet: length^3/time (airflow)
        ducts.length: length
        ducts.spread: dimensionless
        show max(ducts.run) / limit: dimensionless

        """,
    }
  })
}

test "a mixed column stops the run" with scenarios {
  with_tool(() => {
    source = """
      show 1 [m]
      table ducts: outlet, length
        main: 0 [cfm], 40 [ft]
        east from main: 200 [L/s], 6 [m]
        west from main: 400 [fpm], 25 [ft]
      end

      """
    expect full_refusal(source).contains("s.air:5:")
  })
}

test "a mixed column is reported at the first cell that differs from the top one" {
  expect outcome("table t: n, x\na: 1, 1 [m]\nb: 2, 2 [ft]\nc: 3, 3 [fpm]\nd: 4, 4 [s]\nend") == """
    w:4:7: error: the cells of `t.x` need the same dimension
      4 | c: 3, 3 [fpm]
        |       ^^^^^^^
      top row:  length
      this row: length/time (speed)
      in row `c` of table `t`
    """
  expect headline("table t: x\na: 0\nb: 1 [m]\nc: 2 [m]\nend")
    .starts_with("w:3:4: error: the cells")
  expect headline("v = t.c.x\ntable t: x\na: 1\nb: v\nc: 2 [m]\nend")
    .starts_with("w:4:4: error: the cells")
}

test "a mixed column is reported ahead of what it spoils" {
  spoiled = each(
    "v = t.a.x + t.c.x",
    "v = f(1)\nf(n) = n * w\nw = t.a.x + t.c.x",
    "table u: y\na: t.a.x\nb: t.b.x\nend",
  )
  expect headline("{spoiled}\ntable t: x\na: 1 [m]\nb: 1 [s]\nc: 1 [s]\nend")
    .ends_with("error: the cells of `t.x` need the same dimension")
}

test "a mixed column is reported ahead of an earlier mismatch that has nothing to do with it" {
  expect headline(
    "bad = 1 [m] + 1 [s]\ntable ducts: length\n  main: 40 [ft]\n  east: 6 [Pa]\nend\n"
  ) == "w:4:9: error: the cells of `ducts.length` need the same dimension"
}

test "with no mixed column, the first mismatch is reported" {
  expect headline("v = 1 + 1 [m]\ntable t: x\na: v\nb: 1 - 1 [s]\nc: 1\nend")
    .starts_with("w:1:7: error: `+`")
}

test "a calculated column gives each row a cell, wherever it's written" {
  expect outcome("""
    ducts.share = padded / ducts.main.padded
    {ducts}
    ducts.padded = length + 1 [m]
    show ducts.east.padded
    show ducts.east.share
    """)
    == "ducts.east.padded = 7 [m]\nducts.east.share = 0.530625"
}

test "a column hides a value but not a formula, and a called formula doesn't see it" {
  source = "x = 100\nf(n) = n + x\ntable t: x, f\na: 1, 2\nend\n"
  expect outcome(source + "t.y = x + f\nshow t.a.y") == "t.a.y = 3"
  expect outcome(source + "t.y = f(f)\nshow t.a.y") == "t.a.y = 102"
  expect outcome(source + "table u: z\na: 1\nend\nu.y = x\nshow u.a.y") == "u.a.y = 100"
  expect headline(source + "t.y = g(1)\ng(n) = y") == "w:7:8: error: `y` isn't defined"
}

fn headline_for_statements(statements: Str) -> Text {
  headline(ducts + statements).trim_prefix("w:")
}

test headline_for_statements {
  "pipes.x = 1"                => "5:1: error: there's no table named `pipes`"
  "ducts.length = 1"           => "5:1: error: table `ducts` already has a column `length`"
  "ducts.x = 1\nducts.x = 2"   => "6:1: error: table `ducts` already has a column `x`"
  "ducts.east.x = 1"           => "5:11: error: expected `=`, but found `.`"
  "ducts.x = width"            => "5:11: error: `width` isn't defined"
  "ducts.x = x"                => "5:11: error: `ducts.main.x` depends on itself"
  "ducts.x = ducts.east.x"     => "5:11: error: `ducts.east.x` depends on itself"
  "ducts.x = 1 / 0\nv = 1 / 0" => "5:13: error: division by zero"
}

test "a calculated column's mistakes name the row" {
  expect outcome(ducts + "ducts.x = length / outlet") == """
    w:5:18: error: division by zero
      5 | ducts.x = length / outlet
        |                  ^
      in row `main` of table `ducts`
    """
  expect outcome("t.z = 2 * y\nt.y = (1 [m])^n\ntable t: n\na: 1\nb: 1\nc: 2\nd: 3\nend") == """
    w:2:1: error: the cells of `t.y` need the same dimension
      2 | t.y = (1 [m])^n
        | ^^^
      top row:  length
      this row: length^2 (area)
      in row `c` of table `t`
    """
}

test "a cell with no answer stops the run" with scenarios {
  with_tool(() => {
    source = """
      table ducts: outlet, length
        main: 100 [cfm], 40 [ft]
        capped from main: 0 [cfm], 2 [ft]
      end
      ducts.flow = downstream(outlet)
      ducts.ratio = length / flow
      show ducts: flow in [cfm]

      """
    expect full_refusal(source).contains("capped")
  })
}

test "sum, min and max cover a column, in any expression" {
  expect outcome("""
    table t: x
      a: 3 [m]
      b: -1 [m]
      c: 6 [m]
    end
    table u: y
      only: min(t.x)
    end
    share(x) = x / sum(t.x)
    t.spare = max(t.x) - x
    show share(t.c.x)
    show t.b.spare
    show max(sum(u.y), min(t.spare))
    """)
    == "share(t.c.x) = 0.75\nt.b.spare = 7 [m]\nmax(sum(u.y), min(t.spare)) = 0 [m]"
  expect listing("table t: n\na: 1\nb: 2\nend\nv = (1 [m])^sum(t.n)")
    == "t.n: dimensionless\nv: length^3 (volume)"
}

test "a whole column is refused elsewhere" {
  use = each(
    "C",
    "2 * C",
    "abs(C)",
    "f(C)",
    "max(C, 1 [m])",
    "max(1 [m], C)",
    "sum(2 * C)",
    "sum(C, C)",
  )
  statement = each("show ", "v = ", "g(x) = ", "ducts.x = ")
  expect headline("{ducts}f(x) = x\n{statement}{use.replace("C", "ducts.length")}")
    .contains("error: `ducts.length` is a whole column")
}

test "a worksheet's own `sum` wins, wherever it's defined" {
  expect outcome(ducts + "show sum(ducts.east.length)\nsum(x) = 2 * x")
    == "sum(ducts.east.length) = 12 [m]"
  expect headline(ducts + "show sum(ducts.length)\n{each("sum(x) = x", "sum = 1")}")
    .starts_with("w:5:10: error: `ducts.length` is a whole column, which only the built-in `sum`")
  expect headline("show sum(1)") == "w:1:6: error: `sum` isn't defined"
}

test "a cycle through a total is reported in the cell, and not at another use of that total" {
  expect outcome("v = sum(t.x)\ntable t: x\na: 1\nb: sum(t.x) / 4\nend") == """
    w:4:4: error: `t.b.x` depends on itself
      4 | b: sum(t.x) / 4
        |    ^^^
      t.b.x -> sum(t.x) -> t.b.x
    """
}

test "a total of a mixed column is reported as that column" {
  expect headline("v = sum(t.x)\ntable t: x\nc: 1\nb: 1 [m]\na: 1 [s]\nend")
    == "w:4:4: error: the cells of `t.x` need the same dimension"
}

// Each cell is a different power of ten, so a sum's digits say how often it counted each row.
const systems = """
  table t: x
    office from east: 1
    main: 10
    east from main: 100
    lab from east: 1000
    west from main: 10000
    exhaust: 100000
  end

  """

fn along(expression: Str) -> Text {
  shown = ["office", "main", "east", "lab", "west", "exhaust"].map(row => "show t.{row}.y\n")
  outcome("{systems}t.y = {expression}\n{shown.join("")}")
    .lines()
    .map(line => Text(line.cut_last(' ').1 else ""))
    .join(" ")
}

test along {
  "downstream(x)"                                   => "1 11111 1101 1000 10000 100000"
  "upstream(x)"                                     => "111 10 110 1110 10010 100000"
  "downstream(x) + upstream(x) - downstream(x) - x" => "110 0 10 110 10 0"
}

test "a row's feeder has to be a row of its table, and not in a circle" {
  expect headline("table u: x\nb: 1\nend\ntable t: x\na from b: 1\nend")
    == "w:5:8: error: table `t` has no row `b`"
  expect headline("table t: x\na from a: 1\nend") == "w:2:8: error: row `a` is fed in a circle"
  expect outcome("table t: x\nspur from a: 1\na from b: 1\nb from c: 1\nc from a: 1\nend") == """
    w:3:8: error: row `a` is fed in a circle
      3 | a from b: 1
        |        ^
      a from b from c from a
    """
}

test "rows that feed one another in a circle stop the run" with scenarios {
  with_tool(() => {
    source = """
      table ducts: length
        main: 40 [ft]
        east from west: 6 [m]
        west from east: 25 [ft]
      end
      show sum(ducts.length)

      """
    expect full_refusal(source).contains("east")
  })
}

test "`from` and `end` can be rows that feed one another" {
  expect outcome("table t: x\nend from from: 1\nfrom: 2\nend\nt.y = upstream(x)\nshow t.end.y")
    == "t.end.y = 3"
}

test "upstream and downstream take only a column's name, and only in a calculated column" {
  function = each("upstream", "downstream")
  statement = each(
    "show F(v)",
    "t.y = F(v)",
    "t.y = F(2 * x)",
    "t.y = F(x, x)",
    "t.y = F(t.main.x)",
    "t.y = f(x)\nf(x) = F(x)",
    "table u: v\na: F(v)\nend",
  )
  expect headline("{systems}v = 1\n{statement.replace("F", function)}")
    .contains("error: `{function}` is only for a calculated column")
  expect headline("{systems}t.y = {function}(t.x)").contains("error: `t.x` is a whole column")
  expect headline("{systems}t.y = {function}(y)").contains("depends on itself")
}

test "a worksheet's own upstream or downstream wins" {
  function = each("upstream", "downstream")
  expect along("{function}(x)\n{function}(a) = 2 * a") == "2 20 200 2000 20000 200000"
  expect headline("{systems}t.y = {function}(x)\n{function} = 2").contains("isn't a formula")
}

test "a cell may use a sum along rows that doesn't cover it" {
  source = "table t: x\na: 2\nb from a: 3 * t.a.y\nend\nshow t.b.y\n"
  expect outcome(source + "t.y = upstream(x)") == "t.b.y = 8"
  expect headline(source + "t.y = downstream(x)").contains("depends on itself")
}

test "a sum along a mixed column is reported at the first odd cell" {
  expect headline(
    "t.y = {each("upstream", "downstream")}(x)\ntable t: x\na from d: 1\nb: t.a.x * 1 [m]\nc from a: 1 [s]\nd: 1 [s]\nend"
  ) == "w:4:4: error: the cells of `t.x` need the same dimension"
}

test headline_for_statements {
  "show pipes: length"                         => "5:6: error: there's no table named `pipes`"
  "show ducts: length, width"                  => "5:21: error: table `ducts` has no column `width`"
  "show ducts:"                                => "5:12: error: expected the name of a column, but found the end of the line"
  "show ducts: length in [m], [ft]"            => "5:28: error: expected the name of a column, but found `[`"
  "show ducts: length in [m], outlet in [fpm]" => "5:38: error: this result can't be shown in [fpm]"
}

test "a schedule needs a table, even in a worksheet that has none" {
  expect headline("t = 1\nshow t: x") == "w:2:6: error: there's no table named `t`"
}

test "--check lists nothing for a schedule, but checks its units" {
  source = "table t: x\na: 1 [m]\nend\n"
  expect listing(source + "show t: x, x\nshow 1") == "t.x: length\nshow 1: dimensionless"
  expect listing(source + "show t: x in [s]") fails _
}

// Whole worksheets that pick from a table.
import random
import ./helpers { headline, listing, outcome }

const stock = """
  table stock: d, weight
    s200: 200 [mm], 2.6 [kg/m]
    s250: 250 [mm], 3.2 [kg/m]
    s315: 315 [mm], 4.8 [kg/m]
  end

  """

test "pick works in any expression, on written and calculated columns" {
  statements = each(
    "v = pick(9 [in], stock.d)",
    "v = pick(3 [kg/m], stock.weight, stock.d)",
    "v = pick(pick(0 [m], stock.d) + 1 [mm], stock.d, stock.d)",
    "v = f(9 [in])\nf(stock) = pick(stock, stock.d)",
    "v = t.a.x\ntable t: x\na: pick(9 [in], stock.d)\nend",
    "v = stock.s315.below\nstock.below = pick(0.7 * d, stock.d)",
    "v = pick(11 [cm], stock.r, stock.twice) / 2\nstock.r = d / 2\nstock.twice = 2 * d",
  )
  expect outcome("show v\n{statements}\n{stock}") == "v = 0.25 [m]"
}

test "a need may use totals, and a schedule may list what was picked" {
  expect outcome("""
    table stock: d, weight
      wide: 315 [mm], 4.8 [kg/m]
      light: 254 [mm], 3.2 [kg/m]
      heavy: 10 [in], 5 [kg/m]
      narrow: 200 [mm], 2.6 [kg/m]
    end
    table ducts: step
      main: 100 [mm]
      east from main: 120 [mm]
      lab from east: 60 [mm]
    end
    ducts.weight = pick(upstream(step), stock.d, stock.weight)
    ducts.d = pick(max(downstream(step), min(stock.d)), stock.d)
    show ducts: d in [mm], weight, d
    show pick(sum(ducts.step), stock.d) in [mm]
    """)
    == """
      ducts  d [mm]  weight [kg/m]  d [m]
      main      315            2.6  0.315
      east      200              5    0.2
      lab       200            4.8    0.2
      pick(sum(ducts.step), stock.d) = 315 [mm]
      """
}

test "if no row is big enough, the report points to that pick, with its row and its calls" {
  expect outcome("""
    {stock}v = pick(1 [mm], stock.d)
    f(x) = pick(x, stock.d, stock.weight)
    stock.next = f(d + 1e-9 [mm])
    """)
    == """
      w:7:8: error: no cell of `stock.d` is big enough
        7 | f(x) = pick(x, stock.d, stock.weight)
          |        ^^^^
        need:    0.315000000001, in SI units
        largest: 0.315
        in row `s315` of table `stock`
      w:8:14: in the call f(x = 0.315), in SI units
        8 | stock.next = f(d + 1e-9 [mm])
          |              ^
      """
}

test "a need that doesn't suit the first column is a mismatch at that pick" {
  expect outcome("""
    {stock}v = pick(9 [m], stock.d)
    f(x) = pick(x, stock.d, stock.weight)
    show f(3 [kg/m])
    """)
    == """
      w:7:8: error: the need and the first column of `pick` must have the same dimension
        7 | f(x) = pick(x, stock.d, stock.weight)
          |        ^^^^
        need:   mass/length
        column: length
      w:8:6: in the call f(x: mass/length)
        8 | show f(3 [kg/m])
          |      ^
      """
  expect outcome(stock + "f(x) = pick(x + 1 [s], stock.d)").ends_with("could make `f` work.")
}

test "what's picked isn't an exact exponent" {
  source = "table t: n\na: 2\nend\n"
  expect outcome(source + "show 3^pick(1, t.n)") == "3^pick(1, t.n) = 9"
  expect headline(source + each("show (3 [m])^pick(1, t.n)", "f(x) = (3 [m])^pick(x, t.n, t.n)"))
    .contains("error: `^` needs a dimensionless base")
}

test "anything else in a column's place is refused" {
  other = each("1 [m]", "d", "stock", "stock.s200.d", "2 * stock.d", "-stock.d", "max(stock.d)")
  arguments = each("X", "X, stock.d", "stock.d, X").replace("X", other)
  expect headline("{stock}{each("show     ", "f(d)    =", "stock.x =")} pick(1 [m], {arguments})")
    .starts_with("w:6:11: error: `pick` takes a need and then one or two whole columns")
}

test "pick takes two or three arguments" {
  expect headline("{stock}show pick({each("1", "stock.d", "1 [m], stock.d, stock.d, stock.d")})")
    .starts_with("w:6:6: error: `pick` takes a need and then one or two whole columns")
}

fn headline_for_arguments(arguments: Str) -> Text {
  headline("show pick({arguments})\ntable t: x\na: 1\nend\ntable u: x\na: 1\nend")
    .trim_prefix("w:1:")
}

test headline_for_arguments {
  "1, t.x, u.x" => "6: error: `pick` needs two columns of one table, but has `t.x` and `u.x`"
  "1, v.x"      => "14: error: there's no table named `v`"
  "1, t.y, t.x" => "14: error: table `t` has no column `y`"
  "1, t.x, t.y" => "19: error: table `t` has no column `y`"
  "y, t.x"      => "11: error: `y` isn't defined"
}

test "the need can't be a whole column" {
  expect headline_for_arguments(each("t.x, t.x", "u.x, t.x, t.x")).contains(".x` is a whole column")
}

test "`pick` is an undefined name if there's no table, or if it has no arguments" {
  expect headline("show pick(1, 2)") == "w:1:6: error: `pick` isn't defined"
  expect headline(stock + "show pick") == "w:6:6: error: `pick` isn't defined"
}

test "a wrong pick is reported ahead of an undefined name" {
  expect headline(stock + "v = nothing\nshow pick(1, 2)").starts_with("w:7:6: error: `pick` takes")
}

test "a worksheet's own `pick` wins, wherever it's defined" {
  expect outcome(stock + "show pick(1, 2)\npick(a, b) = a + b") == "pick(1, 2) = 3"
  expect outcome(stock + "show f(pick)\npick = 2\nf(pick) = 3 * pick") == "f(pick) = 6"
  expect headline(stock + "show pick(1 [mm], stock.d)\n{each("pick(a, b) = a", "pick = 1")}")
    .starts_with("w:6:19: error: `stock.d` is a whole column")
}

test "a table, a row, a column or a unit named `pick` doesn't replace it" {
  expect outcome("""
    unit pick
    table pick: pick
      pick: 2 [pick]
    end
    pick.x = pick(pick / 2, pick.pick)
    show pick.pick.x
    """)
    == "pick.pick.x = 2 [pick]"
}

test "a pick depends on every cell of both its columns" {
  use = "pick(0, {each("t.y", "t.y, t.x", "t.x, t.y")})"
  expect outcome("v = {use}\ntable t: x, y\na: 1, 1\nb: 2, {use}\nend")
    .starts_with("w:4:7: error: `t.b.y` depends on itself")
  expect headline("v = {use}\ntable t: x, y\na: 1, 1\nb: 2, 2 [m]\nend")
    == "w:4:7: error: the cells of `t.y` need the same dimension"
}

test "a cycle through a pick is spelled out with that word" {
  expect outcome("table stock: d\n  small: 200 [mm]\n  large: 2 * pick(1 [mm], stock.d)\nend\n")
    .ends_with("stock.large.d -> pick(stock.d) -> stock.large.d")
}

test "a need in any unit gets the first size that's big enough" {
  expect outcome("""
    show pick(10 [in], stock.d) in [mm]
    show pick(25 [cm], stock.d) in [mm]
    show pick(250.000001 [mm], stock.d) in [mm]
    show pick(0 [m], stock.d) in [mm]
    show pick(-1 [ft], stock.d) in [mm]
    show pick(0.315 [m], stock.d) in [mm]
    show pick(sqrt(2)^2 * 100 [mm], stock.d) in [mm]
    show pick(315.0000000001 [mm], stock.d) in [mm]
    show pick(10 [in], stock.d, stock.weight)
    {stock}
    """)
    == """
      pick(10 [in], stock.d) = 315 [mm]
      pick(25 [cm], stock.d) = 250 [mm]
      pick(250.000001 [mm], stock.d) = 315 [mm]
      pick(0 [m], stock.d) = 200 [mm]
      pick(-1 [ft], stock.d) = 200 [mm]
      pick(0.315 [m], stock.d) = 315 [mm]
      pick(sqrt(2)^2 * 100 [mm], stock.d) = 200 [mm]
      pick(315.0000000001 [mm], stock.d) = 315 [mm]
      pick(10 [in], stock.d, stock.weight) = 4.8 [kg/m]
      """
}

test "a formula may pick by a calculated column" {
  expect outcome("""
    table boxes: inlet, limit
      small: 6 [in], 1000 [fpm]
      medium: 200 [mm], 6 [m/s]
      large: 10 [in], 1500 [fpm]
    end
    boxes.capacity = limit * pi * inlet^2 / 4
    inlet_for(flow) = pick(flow, boxes.capacity, boxes.inlet)
    show inlet_for(190 [cfm]) in [in]
    show inlet_for(200 [cfm]) in [in], [mm]
    show pick(200 [L/s], boxes.capacity) in [cfm]
    """)
    == """
      inlet_for(190 [cfm]) = 6 [in]
      inlet_for(200 [cfm]) = 7.87402 [in] = 200 [mm]
      pick(200 [L/s], boxes.capacity) = 818.123 [cfm]
      """
}

test "--check lists a pick's dimensions, and picks nothing" {
  expect listing("""
    {stock}weight_for(need) = pick(need, stock.d, stock.weight)
    show pick(2 [m], stock.d)
    """)
    == """
      stock.d: length
      stock.weight: mass/length
      weight_for(need: length): mass/length
      show pick(2 [m], stock.d): length
      """
}

test "a need that's too large stops the run, even if it isn't shown" {
  expect headline("""
    {stock}table ducts: need
      branch: 9 [in]
      riser: 315.001 [mm]
    end
    ducts.d = pick(need, stock.d)
    show ducts.branch.d
    """)
    .starts_with("w:10:11: error: no cell of `stock.d` is big enough")
}

test "each call's need is checked" {
  expect headline("""
    {stock}size(need) = pick(need, stock.d)
    show size(9 [in])
    show size(400 [cfm] / 1000 [fpm])
    """)
    .starts_with("w:6:14: error: the need and the first column")
}

test "columns of two tables are refused, even if their rows are named alike" {
  expect headline("""
    {stock}table lagging: thickness
      s200: 25 [mm]
      s250: 40 [mm]
      s315: 50 [mm]
    end
    show pick(9 [in], stock.d, lagging.thickness)
    """)
    .starts_with("w:11:6: error: `pick` needs two columns of one table")
}

test "a worksheet's own `pick` can fill a column of that name" {
  expect outcome("""
    {stock}pick(a, b) = (a + b) / 2
    stock.pick = pick(d, max(stock.d))
    show stock: pick in [mm]
    """)
    == """
      stock  pick [mm]
      s200       257.5
      s250       282.5
      s315         315
      """
}

data Row { name: Text, inches: Int, price: Int }

fn in_any_unit(edit rng: random.Rng, inches: Int) -> Text {
  ["{inches} [in]", "{inches} [ft] / 12", "{inches * 25_400} [um]"][rng.below(3)]
}

test "in any order and units, it's the first row big enough in the sorted catalogue" (seed: u64) {
  var rng = random.new(seed)
  var names = ["a", "a1", "a_1", "ab", "Z", "s90", "s100", "é"]
  rng.shuffle(edit names)
  rows = List.filled_by(1 + rng.below(names.size), i => Row {
    name: names[i],
    inches: rng.below(7) - 3,
    price: i,
  })

  lines = rows.map(row => "{row.name}: {in_any_unit(edit rng, row.inches)}, {row.price}\n")
  catalogue = rows.sorted_by(row => (row.inches, row.name[..]))
  for need in -4..=4 {
    found = outcome("""
      d = pick(need, t.d)
      price = pick(need, t.d, t.price)
      need = {in_any_unit(edit rng, need)} * sqrt(2)^2 / 2
      table t: d, price
      {lines.join("")}end
      show d in [in]
      show price
      """)
    if catalogue.first_where(row => row.inches >= need) is some(first) {
      expect found == "d = {first.inches} [in]\nprice = {first.price}"
    } else {
      expect found.starts_with("w:1:5: error: no cell of `t.d` is big enough")
    }
  }
}

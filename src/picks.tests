// Whole worksheets that pick from a table.
import ./schedules { headline, listing, outcome }

const stock = """
  table stock: d, weight
    s200: 200 [mm], 2.6 [kg/m]
    s250: 250 [mm], 3.2 [kg/m]
    s315: 315 [mm], 4.8 [kg/m]
  end

  """

test "pick works in any expression, on written and calculated columns" {
  statements = each(
    "v = pick(9 [in], stock.d)",
    "v = pick(3 [kg/m], stock.weight, stock.d)",
    "v = pick(pick(0 [m], stock.d) + 1 [mm], stock.d, stock.d)",
    "v = f(9 [in])\nf(stock) = pick(stock, stock.d)",
    "v = t.a.x\ntable t: x\na: pick(9 [in], stock.d)\nend",
    "v = stock.s315.below\nstock.below = pick(0.7 * d, stock.d)",
    "v = pick(11 [cm], stock.r, stock.twice) / 2\nstock.r = d / 2\nstock.twice = 2 * d",
  )
  expect outcome("show v\n{statements}\n{stock}") == "v = 0.25 [m]"
}

test "if no row is big enough, the report points to that pick, with its row and its calls" {
  expect outcome("""
    {stock}v = pick(1 [mm], stock.d)
    f(x) = pick(x, stock.d, stock.weight)
    stock.next = f(d + 1e-9 [mm])
    """)
    == """
      w:7:8: error: no cell of `stock.d` is big enough
        7 | f(x) = pick(x, stock.d, stock.weight)
          |        ^^^^
        need:    0.315000000001, in SI units
        largest: 0.315
        in row `s315` of table `stock`
      w:8:14: in the call f(x = 0.315), in SI units
        8 | stock.next = f(d + 1e-9 [mm])
          |              ^
      """
}

test "a need that doesn't suit the first column is a mismatch at that pick" {
  expect outcome("""
    {stock}v = pick(9 [m], stock.d)
    f(x) = pick(x, stock.d, stock.weight)
    show f(3 [kg/m])
    """)
    == """
      w:7:8: error: the need and the first column of `pick` must have the same dimension
        7 | f(x) = pick(x, stock.d, stock.weight)
          |        ^^^^
        need:   mass/length
        column: length
      w:8:6: in the call f(x: mass/length)
        8 | show f(3 [kg/m])
          |      ^
      """
  expect outcome(stock + "f(x) = pick(x + 1 [s], stock.d)").ends_with("could make `f` work.")
}

test "what's picked isn't an exact exponent" {
  source = "table t: n\na: 2\nend\n"
  expect outcome(source + "show 3^pick(1, t.n)") == "3^pick(1, t.n) = 9"
  expect headline(source + each("show (3 [m])^pick(1, t.n)", "f(x) = (3 [m])^pick(x, t.n, t.n)"))
    .contains("error: `^` needs a dimensionless base")
}

test "anything else in a column's place is refused" {
  other = each("1 [m]", "d", "stock", "stock.s200.d", "2 * stock.d", "-stock.d", "max(stock.d)")
  arguments = each("X", "X, stock.d", "stock.d, X").replace("X", other)
  expect headline("{stock}{each("show     ", "f(d)    =", "stock.x =")} pick(1 [m], {arguments})")
    .starts_with("w:6:11: error: `pick` takes a need and then one or two whole columns")
}

test "pick takes two or three arguments" {
  expect headline("{stock}show pick({each("1", "stock.d", "1 [m], stock.d, stock.d, stock.d")})")
    .starts_with("w:6:6: error: `pick` takes a need and then one or two whole columns")
}

fn complaint(arguments: Str) -> Text {
  headline("show pick({arguments})\ntable t: x\na: 1\nend\ntable u: x\na: 1\nend")
    .trim_prefix("w:1:")
}

test complaint {
  "1, t.x, u.x" => "6: error: `pick` needs two columns of one table, but has `t.x` and `u.x`"
  "1, v.x"      => "14: error: there's no table named `v`"
  "1, t.y, t.x" => "14: error: table `t` has no column `y`"
  "1, t.x, t.y" => "19: error: table `t` has no column `y`"
  "y, t.x"      => "11: error: `y` isn't defined"
}

test "the need can't be a whole column" {
  expect complaint(each("t.x, t.x", "u.x, t.x, t.x")).contains(".x` is a whole column")
}

test "a worksheet's own `pick` wins, wherever it's defined" {
  expect outcome(stock + "show pick(1, 2)\npick(a, b) = a + b") == "pick(1, 2) = 3"
  expect outcome(stock + "show f(pick)\npick = 2\nf(pick) = 3 * pick") == "f(pick) = 6"
  expect headline(stock + "show pick(1 [mm], stock.d)\n{each("pick(a, b) = a", "pick = 1")}")
    .starts_with("w:6:19: error: `stock.d` is a whole column")
}

test "a table, a row, a column or a unit named `pick` doesn't replace it" {
  expect outcome("""
    unit pick
    table pick: pick
      pick: 2 [pick]
    end
    pick.x = pick(pick / 2, pick.pick)
    show pick.pick.x
    """)
    == "pick.pick.x = 2 [pick]"
}

test "a pick depends on every cell of both its columns" {
  use = "pick(0, {each("t.y", "t.y, t.x", "t.x, t.y")})"
  expect outcome("v = {use}\ntable t: x, y\na: 1, 1\nb: 2, {use}\nend")
    .starts_with("w:4:7: error: `t.b.y` depends on itself")
  expect headline("v = {use}\ntable t: x, y\na: 1, 1\nb: 2, 2 [m]\nend")
    == "w:4:7: error: the cells of `t.y` need the same dimension"
}

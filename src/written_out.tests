// Compares generated schedules with the same worksheets written out by hand, which have no tables,
// and with the same schedules in another order.
import random
import ./helpers { output }

// Each row has the position of its feeder, and an expression for each written column.
data Row { name: Text, feeder: Int?, cells: List<Text> }

// `c0` and `c1` are written, and each of the `calculated` is the next column after them.
data Plan { rows: List<Row>, calculated: List<Text> }

const row_names = ["end", "from", "a", "a_1", "ab", "Z", "c0"]
const plain_numbers = ["0", "1", "2", "2", "-3", "0.25"]
const short_lengths = ["1 [m]", "3 [ft]", "-7 [in]", "2 [mm] / 3", "0 [m]", "c0", "f(5 [cm])"]

// Sums of these are rounded, so the order that they're added in matters.
const long_lengths = ["1e200 [m]", "-1e200 [m]", "1e-200 [m]", "1 [m] / 3^400", "1 [m] / 7^300"]

// A and B stand for earlier columns of lengths, and ROW for any row. `c1` has plain numbers.
const templates = [
  "downstream(A)",
  "upstream(A)",
  "downstream(A) - upstream(B)",
  "A * upstream(c1)",
  "A / c1",
  "max(t.A) - B",
  "min(t.A) + sum(t.B)",
  "f(A) + t.ROW.B",
  "max(A, B) * 2^downstream(c1)",
]

const common = "c0 = 11 [m]\nf(x) = x + c0\n"

fn pick(edit rng: random.Rng, choices: [Str]) -> Text { choices[rng.below(choices.size)] }

fn make_plan(edit rng: random.Rng, lengths: [Str]) -> Plan {
  var names = row_names.map(name => Text(name))
  rng.shuffle(edit names)
  rows = List.filled_by(1 + rng.below(names.size), i => Row {
    name: names[i],
    feeder: if i == 0 or rng.below(4) == 0 { none } else { rng.below(i) },
    cells: [pick(edit rng, lengths), pick(edit rng, plain_numbers)],
  })

  var calculated = List<Text>(), earlier: List<Text> = ["c0"]
  for column in 2..6 {
    (a, b) = (earlier[rng.below(earlier.size)], earlier[rng.below(earlier.size)])
    row = rows[rng.below(rows.size)].name
    calculated.push(pick(edit rng, templates).replace("A", a).replace("B", b).replace("ROW", row))
    earlier.push("c{column}")
  }

  Plan { rows, calculated }
}

fn Plan.shows(self, separator: Str) -> Text {
  var text = ""
  for row in @rows {
    for column in 0..6 {
      text.add("show t{separator}{row.name}{separator}c{column}\n")
    }
  }

  text
}

// The rows and the statements come in any order.
fn Plan.as_table(self, edit rng: random.Rng) -> Text {
  var rows = @rows.map(row => {
    feeder = row.feeder.map(i => " from {@rows[i].name}") else ""
    "{row.name}{feeder}: {row.cells.join(", ")}\n"
  })

  rng.shuffle(edit rows)
  var statements = List.filled_by(@calculated.size, i => "t.c{i + 2} = {@calculated[i]}\n")
  statements.push("table t: c0, c1\n{rows.join("")}end\n")
  rng.shuffle(edit statements)
  common + statements.join("") + @shows(".")
}

fn Plan.leads_to(self, first: Int, last: Int) -> Bool {
  first == last or (@rows[last].feeder is some(feeder) and @leads_to(first, feeder))
}

fn Plan.cells_where(self, column: Str, covers: fn(Int) -> Bool) -> List<Text> {
  List.filled_by(@rows.size, i => i).filter(i => covers(i)).map(i => "t_{@rows[i].name}_{column}")
}

fn nested(function: Str, cells: [Text]) -> Text {
  "{function}(".repeat(cells.size - 1) + cells[0] + cells[1..].map(cell => ", {cell})").join("")
}

// Spells out every sum term by term.
fn Plan.spelled_out(self, expression: Str, row: Int) -> Text {
  var text = Text(expression)
  for number in 0..6 {
    column = "c{number}"
    whole = @cells_where(column, _ => true)
    below = @cells_where(column, other => @leads_to(row, other))
    above = @cells_where(column, other => @leads_to(other, row))
    text = text
      .replace("downstream({column})", "({below.join(" + ")})")
      .replace("upstream({column})", "({above.join(" + ")})")
      .replace("sum(t.{column})", "({whole.join(" + ")})")
      .replace("min(t.{column})", nested("min", whole))
      .replace("max(t.{column})", nested("max", whole))
  }

  // What's left of the columns' names is this row's cells.
  own = "t_{@rows[row].name}_c"
  " {text}".replace(".", "_").replace(" c", " {own}").replace("(c", "({own}")
}

fn Plan.by_hand(self) -> Text {
  var text = Text(common)
  for i, row in @rows {
    for column, body in row.cells + @calculated.map(body => @spelled_out(body, i)) {
      text.add("t_{row.name}_c{column} = {body}\n")
    }
  }

  text + @shows("_")
}

// Returns each result without its label, or else the problem's message.
fn results(source: Str) -> List<Text> {
  printed = output(source, 15) catch e { return [e.message] }
  printed.lines().map(line => Text(line.cut('=').1 else panic("a result has a label")))
}

test "each cell is what it would be as a named value" (seed: u64) {
  var rng = random.new(seed)
  plan = make_plan(edit rng, short_lengths)
  expected = results(plan.by_hand())
  expect expected.size == 6 * plan.rows.size or expected == ["division by zero"]
  expect results(plan.as_table(edit rng)) == expected
}

test "reordering rows changes no number, even where sums are rounded" (seed: u64) {
  var rng = random.new(seed)
  plan = make_plan(edit rng, long_lengths)
  first = results(plan.as_table(edit rng))
  expect first.size == 6 * plan.rows.size or first == ["division by zero"]
  for _ in 0..3 { expect results(plan.as_table(edit rng)) == first }
}

test "a sum that's rounded is the same in every order" {
  var rows: List<Text> = ["a from top: 1e200", "b from top: 1e-200", "c from top: -1e200"]
  rows.swap(0, each(0..3))
  rows.swap(1, each(1..3))
  rows.insert(each(0..4), "top: 0")
  source = "table t: x\n{rows.join("\n")}\nend\nt.y = downstream(x)\nshow t.top.y\nshow sum(t.x)"
  expect results(source) == results("show 1e200 + 1e-200 + -1e200\n".repeat(2))
}

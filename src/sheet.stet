// A worksheet, once it has been read.
import ./dimension { Dimension }
import ./operations { Operation }
import ./problem { Problem, Span }
import ./ratio { Ratio }
import ./units { Unit }

// A number and its unit, converted to SI. Nothing after the parser knows which unit it had.
pub data Literal { value: Ratio, dimension: Dimension, is_exact: Bool }

// Which of a column's cells are meant. Only a schedule refers to the top one without naming its
// row.
pub type Extent = whole_column | row(Text) | top_row

// A column such as `ducts.flow`, or a cell such as `ducts.east.flow`. It may not exist.
pub data Reference { table_name: Text, column: Text, extent: Extent }

pub fn Reference.column_name(self) -> Text { column_name(@table_name, @column) }

pub type Action =
  | literal(Literal)
  | parameter(index: Size)
  | call(name: Text, argument_count: Size)  // A named value is a call with no arguments.
  | apply(Operation)
  // Its operands are the need and then the largest cell of each of these two columns, which may be
  // the same one. Those give it the columns' dimensions, and make it depend on all their cells.
  | pick(compared: Text, wanted: Text)
  // tables.stet turns these into calls and picks, and names.stet refuses any that are left.
  | reference(Reference)

// An expression is a list of steps in postfix order. Each takes its operands from the top of a
// stack and leaves its result there, so even a very long sum needs no recursion.
pub data Step { action: Action, at: Span }

pub fn Step.operand_count(self) -> Size {
  match @action {
    :literal(_) | :parameter(_) | :reference(_) => 0
    :call(_, argument_count) => argument_count
    :apply(operation) => operation.operand_count
    :pick(_, _) => 3
  }
}

pub fn Step.whole_column(self) -> read Reference? {
  if @action is :reference(reference) and reference.extent is :whole_column {
    reference
  } else {
    none
  }
}

pub type Origin =
  | statement
  | cell(table_name: Text, row: Text, column: Text)
  // These two are written only where they're used.
  | column_total
  | row_total(table_name: Text, row: Text)

// A formula, or a named value if it has no parameters. Each cell of a table is a named value too.
pub data Definition {
  at: Span,
  parameters: List<Text> = [],
  body: List<Step>,
  origin: Origin = :statement,
}

// Adds the row that this definition belongs to, if any, to a problem that was found in it.
pub fn Definition.locate(self, take found: Problem) -> Problem {
  claim result.at == found.at and result.trail() == found.trail()

  (table_name, row) = match @origin {
    :cell(table_name, row, _) | :row_total(table_name, row) => (table_name, row)
    :statement | :column_total => return found
  }

  Problem { ..found, details: found.details + ["in row `{row}` of table `{table_name}`"] }
}

// The name after a row's `from`.
pub data Feeder { row: Text, at: Span }

// The rows are in the order that they're written in, and `feeders` has those with a `from`.
pub data Table { rows: Set<Text> = Set(), feeders: Map<Text, Feeder> = Map() }

// These are the names that a worksheet writes, so nothing else can have them. They're for looking
// things up and for reports, and are never taken apart.
pub fn column_name(table_name: Str, column: Str) -> Text { "{table_name}.{column}" }
pub fn cell_name(table_name: Str, row: Str, column: Str) -> Text { "{table_name}.{row}.{column}" }

// A unit that a result is wanted in.
pub data Target { unit: Unit, text: Text, at: Span }

// An expression, and the units that it has to suit. `label` is only wording to print.
pub data Request { label: Text, body: List<Step>, targets: List<Target> }

// A column that a schedule lists, by its full name. A unit suits a whole column if it suits the top
// cell, so that cell is the expression of its request.
pub data ListedColumn { name: Text, request: Size }

// A line such as `show ducts: flow, run`. `at` is the table's name.
pub data Schedule { table_name: Text, at: Span, columns: List<ListedColumn> }

// A `show` line, with the positions of its requests in the sheet.
pub type Show = single(request: Size) | schedule(Schedule)

pub data Sheet {
  definitions: Map<Text, Definition> = Map(),
  requests: List<Request> = [],
  shows: List<Show> = [],
  tables: Map<Text, Table> = Map(),
  columns: Map<Text, List<Text>> = Map(),  // The names of each column's cells, from the top.
}

// Adds a column that has no cells yet.
pub fn Sheet.add_column(edit self, table_name: Str, column: Str, at: Span) {
  name = column_name(table_name, column)
  if @columns.has(name) {
    fail Problem(at, "table `{table_name}` already has a column `{column}`")
  }

  @columns[name] = []
}

// Adds a cell at the bottom of its column.
pub fn Sheet.add_cell(
  edit self,
  table_name: Str,
  row: Str,
  column: Str,
  at: Span,
  take body: List<Step>,
) {
  name = cell_name(table_name, row, column)
  @definitions[name] = Definition { at, body, origin: :cell(table_name, row, column) }
  @columns[column_name(table_name, column)].push(name)
}

// Fails unless `name` was given as many arguments as it takes.
pub fn match_arguments(name: Str, at: Span, wanted: Size, given: Size) {
  if given == wanted { return }
  if wanted == 0 {
    fail Problem(at, "`{name}` isn't a formula. To multiply, write `{name} * (…)`")
  }

  fail Problem(
    at,
    "`{name}` takes {wanted.with_noun("argument", "arguments")}, but has {given} here",
  )
}

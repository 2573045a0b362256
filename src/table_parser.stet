// Reads tables, and the names that refer to them.
part of parser

// `table` and `end` aren't keywords, so a worksheet may still define them.
fn Parser.is_at_table(self) -> Bool {
  @input.peek().text == "table" and @input.ahead(1).kind == :name
}

fn Parser.is_at_table_end(self) -> Bool {
  @input.peek().text == "end" and @input.ahead(1).kind == :line_end
}

fn Parser.is_at_row(self) -> Bool {
  @input.peek().kind == :name and @input.ahead(1).text is ":" | "from"
}

fn Parser.read_table(edit self) {
  @input.consume("table")
  name = @read_unused_name("the name of a table")
  @input.consume(":")
  columns = @read_heading(name.text)
  @input.end_statement()

  var found = Table {}
  loop {
    if @input.is_at_end() { fail Problem(name.at, "table `{name.text}` has no `end`") }
    if @is_at_table_end() { break }
    if not @is_at_row() {
      fail @input.expected("a row such as `name: 1, 2`, or the `end` of table `{name.text}`")
    }

    @read_row(name.text, columns, edit found)
    @input.end_statement()
  }

  if found.rows.is_empty() {
    fail Problem(name.at, "table `{name.text}` needs at least one row")
  }

  @input.consume("end")
  @sheet.tables[name.text] = found
}

fn Parser.read_heading(edit self, table_name: Str) -> List<Text> {
  var columns = List<Text>()
  loop {
    column = @read_new_name("the name of a column")
    @sheet.add_column(table_name, column.text, column.at)
    columns.push(column.text)
    if not @input.eat(",") { return columns }
  }
}

fn Parser.read_row(edit self, table_name: Str, columns: [Text], edit found: Table) {
  row = @input.next()
  if found.rows.has(row.text) {
    fail Problem(row.at, "table `{table_name}` already has a row `{row.text}`")
  }

  found.rows.add(row.text)
  if @input.eat("from") {
    feeder = @input.name("the name of a row")
    found.feeders[row.text] = Feeder { row: feeder.text, at: feeder.at }
  }

  @input.consume(":")
  var cells = List<(Span, List<Step>)>()
  loop {
    first = @input.position
    body = @read_expression([])
    cells.push((@input.span_since(first), body))
    if not @input.eat(",") { break }
  }

  // Otherwise a missing comma would be reported as a missing cell.
  if @input.peek().kind != :line_end { fail @input.expected("`,` or the end of the line") }
  if cells.size != columns.size {
    wanted = columns.size.with_noun("cell", "cells")
    fail Problem(row.at, "row `{row.text}` needs {wanted}, but has {cells.size}")
  }

  for i, (at, body) in take cells { @sheet.add_cell(table_name, row.text, columns[i], at, body) }
}

fn Parser.is_at_dotted_name(self) -> Bool {
  @input.peek().kind == :name and @input.ahead(1).text == "."
}

fn Parser.read_calculated_column(edit self) {
  first = @input.position
  table_name = @input.next().text
  @input.consume(".")
  column = @read_new_name("the name of a column").text
  at = @input.span_since(first)
  @input.consume("=")
  body = @read_expression([])
  @calculated.push(Calculated { table_name, column, at, body })
}

// Reads a column such as `ducts.flow`, or a cell such as `ducts.east.flow`.
fn Parser.read_reference(edit self) {
  first = @input.position
  table_name = @input.next().text
  @input.consume(".")
  what = "the name of a row or a column"
  second = @input.name(what).text
  reference = if @input.eat(".") {
    Reference { table_name, column: @input.name(what).text, extent: :row(second) }
  } else {
    Reference { table_name, column: second, extent: :whole_column }
  }

  @steps.push(Step { action: :reference(reference), at: @input.span_since(first) })
}

// Tells a total such as `max(ducts.run)` from the operation of the same name.
fn Parser.has_just_read_total(self, function: Str, argument_count: Size) -> Bool {
  argument_count == 1
    and @steps.last()?.whole_column() is not none
    and ColumnFunction.from_name(function)?.takes is some(:whole_column)
}

fn Parser.is_at_schedule(self) -> Bool {
  @input.peek().kind == :name and @input.ahead(1).text == ":"
}

fn Parser.read_schedule(edit self) {
  name = @input.next()
  @input.consume(":")
  var columns: List<ListedColumn> = [@read_listed_column(name.text)]
  while @input.eat(",") { columns.push(@read_listed_column(name.text)) }
  @sheet.shows.push(:schedule(Schedule { table_name: name.text, at: name.at, columns }))
}

fn Parser.read_listed_column(edit self, table_name: Str) -> ListedColumn {
  column = @input.name("the name of a column")
  targets: List<Target> = if @input.eat("in") { [@read_target()] } else { [] }
  top_cell = Reference { table_name, column: column.text, extent: :top_row }
  listed = ListedColumn { name: top_cell.column_name(), request: @sheet.requests.size }
  body: List<Step> = [Step { action: :reference(top_cell), at: column.at }]
  @sheet.requests.push(Request { label: column.text, body, targets })
  listed
}

// Which rows of a table feed which.
import graph
import ./problem { Problem }
import ./sheet { Table }

pub type Direction = downstream | upstream

// Fails unless each `from` names a row, and no rows feed one another in a circle.
pub fn check(table_name: Str, found: Table) {
  for _, feeder in found.feeders {
    if not found.rows.has(feeder.row) {
      fail Problem(feeder.at, "table `{table_name}` has no row `{feeder.row}`")
    }
  }

  edges = found.feeders.map((row, feeder) => (row, feeder.row))
  :cycle(rows) = graph.dependency_order(found.rows.keys(), edges) else return
  fail Problem(found.feeders[rows[0]].at, "row `{rows[0]}` is fed in a circle", [
    "{rows.join(" from ")} from {rows[0]}",
  ])
}

// Returns the rows that are one step from each row, if it has any. A row's total is its own cell
// plus their totals, so even a long chain takes one addition for each row.
pub fn next_rows(found: Table, direction: Direction) -> Map<Text, List<Text>> {
  var next = Map<Text, List<Text>>()
  for row, feeder in found.feeders {
    match direction {
      :downstream => next.get_or_insert(feeder.row, []).push(row)
      :upstream => next[row] = [feeder.row]
    }
  }

  next
}

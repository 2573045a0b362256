// Which rows of a table feed which.
part proofs/feeds

import graph
import ./problem { Problem }
import ./sheet { Table }

pub type Direction = downstream | upstream

// Fails unless each `from` names a row, and no rows feed one another in a circle.
pub fn check(table_name: Str, found: Table) {
  for _, feeder in found.feeders {
    if not found.rows.has(feeder.row) {
      fail Problem(feeder.at, "table `{table_name}` has no row `{feeder.row}`")
    }
  }

  edges = found.feeders.map((row, feeder) => (row, feeder.row))
  :cycle(rows) = graph.dependency_order(found.rows.keys(), edges) else return
  fail Problem(found.feeders[rows[0]].at, "row `{rows[0]}` is fed in a circle", [
    "{rows.join(" from ")} from {rows[0]}",
  ])
}

// Returns the rows that are one step from each row, if it has any. A row's total is its own cell
// plus their totals, so even a long chain takes one addition for each row.
pub fn next_rows(found: Table, direction: Direction) -> Map<Text, List<Text>> {
  claim lists_next_rows(found, direction, result)

  var next = Map<Text, List<Text>>()
  for row, feeder in found.feeders {
    invariant every first: Text, second: Text {
      listed(next, first).count_of(second) == once_if(
        is_next(found, direction, first, second)
          and not _rest.has(if direction is :downstream { second } else { first })
      )
    }

    match direction {
      :downstream => next.get_or_insert(feeder.row, []).push(row)
      :upstream => next[row] = [feeder.row]
    }
  }

  next
}

spec fn once_if(is_counted: Bool) -> Int {
  if is_counted { 1 } else { 0 }
}

spec fn feeder_of(found: Table, row: Text) -> Text? { found.feeders.get(row)?.row }

spec fn is_next(found: Table, direction: Direction, row: Text, other: Text) -> Bool {
  if direction is :downstream {
    feeder_of(found, other) == row
  } else {
    feeder_of(found, row) == other
  }
}

spec fn listed(next: Map<Text, List<Text>>, row: Text) -> [Text] {
  if next.get(row) is some(rows) { rows } else { [] }
}

spec fn lists_next_rows(found: Table, direction: Direction, next: Map<Text, List<Text>>) -> Bool {
  every row: Text, other: Text {
    listed(next, row).count_of(other) == once_if(is_next(found, direction, row, other))
  }
}

spec fn number_for(numbers: Map<Text, Int>, row: Text) -> Int { numbers.get(row) else 0 }

// Says that each row is one level below its feeder. Rows have such levels unless there's a circle.
spec fn are_levels(found: Table, levels: Map<Text, Int>, deepest: Int) -> Bool {
  every row: Text {
    0 <= number_for(levels, row) <= deepest
      and if feeder_of(found, row) is some(feeder) {
        number_for(levels, row) == number_for(levels, feeder) + 1
      }
  }
}

// Says that `first` is `last`, or feeds it, directly or not. The levels only show that this ends.
spec fn leads_to(found: Table, levels: Map<Text, Int>, first: Text, last: Text) -> Bool {
  decreases max(number_for(levels, last), 0)

  first == last
    or (feeder_of(found, last) is some(feeder)
      and 0 <= number_for(levels, feeder) < number_for(levels, last)
      and leads_to(found, levels, first, feeder))
}

// Says that `times` has how often each row's total counts the cell of `counted`, if a total is its
// row's own cell plus the totals of its next rows.
spec fn are_counts(next: Map<Text, List<Text>>, counted: Text, times: Map<Text, Int>) -> Bool {
  every row: Text {
    number_for(times, row)
      == once_if(row == counted) + listed(next, row).sum(other => number_for(times, other))
  }
}

// Adding up by `next_rows` counts each row that a sum covers exactly once, and no other.
pub proof fn each_covered_row_counts_once(
  found: Table,
  direction: Direction,
  levels: Map<Text, Int>,
  deepest: Int,
  next: Map<Text, List<Text>>,
  counted: Text,
  times: Map<Text, Int>,
  row: Text,
) {
  require are_levels(found, levels, deepest), lists_next_rows(found, direction, next)
  require are_counts(next, counted, times)
  claim number_for(times, row) == once_if(match direction {
    :downstream => leads_to(found, levels, row, counted)
    :upstream => leads_to(found, levels, counted, row)
  })

  match direction {
    :downstream => downstream_counts_once(found, levels, deepest, next, counted, times, row)
    :upstream => upstream_counts_once(found, levels, deepest, next, counted, times, row)
  }
}

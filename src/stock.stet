// Which row of a catalogue `pick` takes.
part proofs/stock

import ./fractions { Fraction }
import ./ratio { Ratio }

const trillion = 1_000_000_000_000

// A cell of the column that's compared with the need.
pub data Cell { name: Str, size: read Ratio }

// Says that `size` is at least the need, or falls short by less than a trillionth of it.
pub spec fn is_big_enough(size: Fraction, need: Fraction) -> Bool {
  opaque

  short_by = need.top * size.bottom - size.top * need.bottom
  short_by <= 0 or short_by * 1_000_000_000_000 < need.top.abs() * size.bottom
}

// Says that `cell` is smaller than `other`, or ties with it and has an earlier name.
spec fn beats(cell: Cell, other: Cell) -> Bool {
  opaque
  cell.size.value().is_below(other.size.value())
    or (cell.size == other.size and cell.name < other.name)
}

spec fn is_best(need: Ratio, cells: [Cell], cell: Cell) -> Bool {
  is_big_enough(cell.size.value(), need.value()) and every other in cells {
    if is_big_enough(other.size.value(), need.value()) { not beats(other, cell) }
  }
}

pub spec fn best_row(need: Ratio, cells: [Cell]) -> Int? {
  cells.find_where(cell => is_best(need, cells, cell))
}

// A tie goes by name, and never by position, so that moving a row can't change a number.
fn Cell.is_before(self, other: Cell) -> Bool {
  claim result == beats(self, other)

  if @size == other.size { @name < other.name } else { @size.is_less_than(other.size) }
}

// Returns the largest size that isn't big enough, except that zero is enough for a need of zero.
fn cutoff(need: Ratio) -> Ratio {
  claim is_cutoff(result, need)

  share = if need.is_negative() { trillion + 1 } else { trillion - 1 }
  need.times(Ratio(share, trillion))
}

// Returns the position of the smallest cell that's big enough.
pub fn choose(need: Ratio, cells: [Cell]) -> Size? {
  claim result == best_row(need, cells)

  // The row is never too small, and there's an answer whenever some row is big enough.
  claim if result is some(row) {
    row < cells.size and is_big_enough(cells[row].size.value(), need.value())
  }

  claim (result is none)
    == every cell in cells { not is_big_enough(cell.size.value(), need.value()) }

  too_small = cutoff(need)
  var best: Size? = none
  for i, cell in cells {
    invariant if best is some(row) {
      row < i and is_best(need, cells[..i], cells[row]) and every above in cells[..row] {
        if is_big_enough(above.size.value(), need.value()) { beats(cells[row], above) }
      }
    } else {
      every above in cells[..i] { not is_big_enough(above.size.value(), need.value()) }
    }

    proof cutoff_decides(too_small, need, cell.size)
    if cell.size != need and not too_small.is_less_than(cell.size) { continue }
    if best is some(found) and not cell.is_before(cells[found]) { continue }
    proof if best is some(found) { beats_the_rest(cell, cells[found], cells[..i]) }
    best = i
  }

  best
}

// Reordering the rows changes neither whether one is chosen, nor which.
pub proof fn order_is_ignored(need: Ratio, cells: [Cell], reordered: [Cell]) {
  require is_permutation(cells, reordered)
  claim match best_row(need, cells) {
    some(row) => best_row(need, reordered) is some(moved) and reordered[moved] == cells[row]
    none => best_row(need, reordered) is none
  }

  if best_row(need, cells) is some(row) and best_row(need, reordered) is some(moved) {
    ratio.equal_just_if_worth_the_same(cells[row].size, reordered[moved].size)
  }
}

// If each row is larger than those above it, the first that's big enough is chosen.
pub proof fn sorted_gives_the_first(need: Ratio, cells: [Cell]) {
  require every i, cell in cells {
    every above in cells[..i] { above.size.value().is_below(cell.size.value()) }
  }

  claim best_row(need, cells)
    == cells.find_where(cell => is_big_enough(cell.size.value(), need.value()))
}

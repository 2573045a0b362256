// Which row of a catalogue `pick` takes.
import ./fractions { Fraction }
import ./ratio { Ratio }

// A cell of the column that's compared with the need.
pub data Cell { name: Str, size: read Ratio }

// Says that `size` is at least the need, or falls short by less than a trillionth of it.
pub spec fn is_big_enough(size: Fraction, need: Fraction) -> Bool {
  short_by = need.top * size.bottom - size.top * need.bottom
  short_by <= 0 or short_by * 1_000_000_000_000 < need.top.abs() * size.bottom
}

// Says that `cell` is big enough, and that no other such cell is smaller, or ties with it and has
// an earlier name.
spec fn is_best(need: Ratio, cells: [Cell], cell: Cell) -> Bool {
  is_big_enough(cell.size.value(), need.value()) and every other in cells {
    if is_big_enough(other.size.value(), need.value()) {
      cell.size.value().is_below(other.size.value())
        or (cell.size == other.size and cell.name <= other.name)
    }
  }
}

pub spec fn best_row(need: Ratio, cells: [Cell]) -> Int? {
  cells.find_where(cell => is_best(need, cells, cell))
}

// A tie goes by name, and never by position, so that moving a row can't change a number.
fn Cell.is_before(self, other: Cell) -> Bool {
  if @size == other.size { @name < other.name } else { @size.is_less_than(other.size) }
}

// Returns the largest size that isn't big enough, except that zero is enough for a need of zero.
fn cutoff(need: Ratio) -> Ratio { need.minus(need.abs().times(Ratio(1, 1_000_000_000_000))) }

// Returns the position of the smallest cell that's big enough.
pub fn choose(need: Ratio, cells: [Cell]) -> Size? {
  too_small = cutoff(need)
  var best: Size? = none
  for i, cell in cells {
    if cell.size != need and not too_small.is_less_than(cell.size) { continue }
    if best is some(found) and not cell.is_before(cells[found]) { continue }
    best = i
  }

  best
}

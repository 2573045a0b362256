// Which row of a catalogue `pick` takes.
import ./ratio { Ratio }

// A cell of the column that's compared with the need.
pub data Cell { name: Str, size: read Ratio }

// A tie goes by name, and never by position, so that moving a row can't change a number.
fn Cell.is_before(self, other: Cell) -> Bool {
  if @size == other.size { @name < other.name } else { @size.is_less_than(other.size) }
}

// Returns the largest size that isn't big enough, except that zero is enough for a need of zero.
fn cutoff(need: Ratio) -> Ratio { need.minus(need.abs().times(Ratio(1, 1_000_000_000_000))) }

// Returns the position of the smallest cell that's big enough.
pub fn choose(need: Ratio, cells: [Cell]) -> Size? {
  too_small = cutoff(need)
  var best: Size? = none
  for i, cell in cells {
    if cell.size != need and not too_small.is_less_than(cell.size) { continue }
    if best is some(found) and not cell.is_before(cells[found]) { continue }
    best = i
  }

  best
}

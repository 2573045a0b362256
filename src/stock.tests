fn chosen(need: Int, rows: [(Str, Int)]) -> Text? {
  sizes = rows.map(row => Ratio(row.1))
  cells = List.filled_by(rows.size, i => Cell { name: rows[i].0, size: sizes[i] })
  rows[try choose(Ratio(need), cells)].0
}

test "the smallest cell that's big enough is chosen, and a tie goes by name, in any order" {
  var rows = [("z", 200), ("heavy", 250), ("light", 250), ("a", 315)]
  rows.swap(0, each(0..4))
  rows.swap(1, each(1..4))
  rows.swap(2, each(2..4))
  for need in [-1, 0, 200] { expect chosen(need, rows) == "z" }
  for need in [201, 250] { expect chosen(need, rows) == "heavy" }
  for need in [251, 315] { expect chosen(need, rows) == "a" }
  expect chosen(316, rows) is none
}

fn meets(size: Int, need: Int) -> Bool { chosen(need, [("a", size)]) is not none }

test "a cell may fall short by less than a trillionth of the need, whatever its sign" {
  limit = 1_000_000_000_000
  expect meets(limit, limit + 1)
  expect not meets(limit - 1, limit)
  expect meets(-limit - 2, -limit - 1)
  expect not meets(-limit - 1, -limit)
  expect meets(0, 0)
  expect not meets(-1, 0)
}

// The arithmetic behind the choice of a row.
part of stock

spec fn is_cutoff(found: Ratio, need: Ratio) -> Bool {
  opaque

  top = need.value().top
  ratio.is_worth(found, top * trillion - top.abs(), need.value().bottom * trillion)
}

proof fn cutoff_decides(too_small: Ratio, need: Ratio, size: Ratio) {
  require is_cutoff(too_small, need)
  claim is_big_enough(size.value(), need.value())
    == (size == need or too_small.value().is_below(size.value()))

  (wanted, found) = (need.value(), size.value())
  (top, bottom) = (wanted.top * trillion - wanted.top.abs(), wanted.bottom * trillion)
  fractions.order_goes_by_worth(too_small.value(), top, bottom, found, found.top, found.bottom)
  ratio.equal_just_if_worth_the_same(size, need)
}

proof fn beats_another(cell: Cell, best: Cell, other: Cell) {
  require beats(cell, best)
  claim beats(other, best) or beats(cell, other)

  ratio.equal_just_if_worth_the_same(best.size, other.size)
}

// A cell that beats the best so far also beats each of those that didn't.
proof fn beats_the_rest(cell: Cell, best: Cell, others: [Cell]) {
  require beats(cell, best)
  claim every other in others { beats(other, best) or beats(cell, other) } by {
    beats_another(cell, best, other)
  }
}

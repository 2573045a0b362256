type Factor = a | b | c
type Bottom = Int where 1 <= it <= 6
type Term = (Factor, i8, Bottom)

fn product(terms: [Term]) -> Powers<Factor> {
  var result = Powers.one<Factor>()
  for (factor, top, bottom) in terms {
    result = result.times(Powers.of(factor).pow(Ratio(top, bottom)))
  }

  result
}

test "equal products are ==, however they were built" (left: List<Term>, right: List<Term>) {
  expect product(left + right) == product(right.reversed()).times(product(left))
  expect product(left + right).divided_by(product(right)) == product(left)
  expect product(left).divided_by(product(left)).is_one()
}

test "three cube roots make the whole, but three of ^0.333 don't" {
  expect product([(:a, 1, 3), (:a, 1, 3), (:a, 1, 3)]) == Powers.of(Factor.a)
  expect Powers.of(Factor.a).pow(Ratio(333, 1000)).pow(Ratio(3)) != Powers.of(Factor.a)
}

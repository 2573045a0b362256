type Count = Int where 1 <= it <= 1_000_000

fn meters(top: Int, bottom: Int = 1) -> Unit {
  Unit.standard(dimension.base("length")).scaled(Ratio(top, bottom)) else panic("it's above zero")
}

test "a foot is exactly twelve inches" {
  expect meters(3048, 10_000).to_si(Ratio(1)) == meters(254, 10_000).to_si(Ratio(12))
}

test "a conversion multiplies by the unit's size, and the way back undoes it" (
  top: Count,
  bottom: Count,
  number: i32,
) {
  unit = meters(top, bottom)
  in_si = Ratio(number * top, bottom)
  expect unit.to_si(Ratio(number)) == in_si
  expect unit.from_si(in_si) == Ratio(number)
}

test "one quantity converts to one number, even under a root" (size: Count, number: i16) {
  root = Ratio(1, 2)
  expect meters(size * 9).pow(root).to_si(Ratio(number))
    == meters(size).pow(root).to_si(Ratio(Int(number) * 3))
}

test "a root is taken exactly of any prime's square" {
  prime = each(2, 101, 9973, 10_009)
  expect meters(prime * prime * 10_007).pow(Ratio(1, 2)).to_si(Ratio(1))
    == meters(10_007).pow(Ratio(1, 2)).to_si(Ratio(prime))
}

type Factor = Int where 1 <= it <= 1_000_000_000

test "a unit's worth under any power depends only on its size, however that's made up" (
  a: Factor,
  b: Factor,
  twentieths: i8,
) {
  power = Ratio(twentieths, 20)
  for other in [a, b] {
    (joined, apart) = (meters(a * other).pow(power), meters(a).times(meters(other)).pow(power))
    expect joined.worth() == apart.worth() and joined.is_exact() == apart.is_exact()
  }
}

test "combining units combines their sizes" (a: (Count, Count), b: (Count, Count), power: i8) {
  (first, second) = (meters(a.0, a.1), meters(b.0, b.1))
  expect first.times(second).worth() == Ratio(a.0 * b.0, a.1 * b.1)
  expect first.divided_by(second).worth() == Ratio(a.0 * b.1, a.1 * b.0)
  expect first.pow(Ratio(power)).worth() == Ratio(a.0, a.1).pow(power)
  expect first.pow(Ratio(power, 3)).pow(Ratio(3)).worth() == Ratio(a.0, a.1).pow(power)
}

test "a root of a unit has the right size" {
  unit = meters(254, 10_000).pow(Ratio(-13, 20))
  expect not unit.is_exact()
  expect unit.worth()?.to_float() is some(worth) and worth.is_near(0.0254.pow(-0.65), 1e-13)
}

test "a unit's size is above zero" { expect Unit.one().scaled(Ratio(each(0, -1))) is none }

test "an absurd power of a unit is out of range" {
  expect meters(3).pow(Ratio(each(1000, -1000, Int.max_value(), Int.min_value()))).to_si(Ratio(1))
    is none
}

test "a unit's size may take 100,000 bits in all" {
  expect meters(2, 3).pow(Ratio(25_000)).worth() is not none
  expect meters(2, 3).pow(Ratio(25_001)).worth() is none
}

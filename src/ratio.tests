type Bottom = Int where 1 <= it <= 1000

test "equal fractions are ==" (top: i16, bottom: Bottom, factor: Bottom) {
  expect Ratio(Int(top) * factor, bottom * factor) == Ratio(top, bottom)
}

test "subtraction and division undo addition and multiplication" (
  a: (i16, Bottom),
  b: (i16, Bottom),
) {
  x = Ratio(a.0, a.1)
  y = Ratio(b.0, b.1)
  expect x.plus(y).minus(y) == x
  expect x.times(y).divided_by(y) == if b.0 == 0 { none } else { x }
  expect x.is_less_than(y) == (Int(a.0) * b.1 < Int(b.0) * a.1)
  expect x.floor().to_int() == Int(a.0).floor_div(a.1)
}

test "fractions print in lowest terms" {
  expect "{Ratio(-6, 4)} {Ratio(8, 4)} {Ratio(0, 7)}" == "-3/2 2 0"
}

test "whole powers" {
  expect Ratio(-2, 3).pow(-3) == Ratio(-27, 8)
  expect Ratio(0).pow(0) == Ratio(1)
  expect Ratio(0).pow(-1) is none
}

test "a float survives the round trip" (float: F64) {
  is_normal = float == 0.0 or (float.is_finite() and float.abs() >= F64.smallest_normal())
  expect Ratio.of_float(float)?.to_float() == if is_normal { float } else { none }
}

test "a fraction outside a float's range has no float" {
  expect Ratio(10).pow(each(309, -309))?.to_float() is none
}

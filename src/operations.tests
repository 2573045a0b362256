import ./model

fn number(numeral: Str) -> Ratio {
  size = numbers.parse(numeral.trim_prefix("-")) else panic("it's a numeral")
  numbers.kept(if numeral.starts_with("-") { size.negated() } else { size })
}

fn result(operation: Operation, operands: Str) -> Text {
  numbers.format(operation.calculate(operands.words().map(word => number(word))), 12)
}

test "arithmetic is exact" {
  expect Operation.add.calculate([number("0.1"), number("0.2")]) == number("0.3")
  expect Operation.divide.calculate([Ratio(1), Ratio(-3)]) == Ratio(-1, 3)
  expect Operation.power.calculate([number("-0.1"), Ratio(-3)]) == Ratio(-1000)
}

test "each operation" {
  expect result(:subtract, "1 3") == "-2"
  expect result(:multiply, "1.5 3") == "4.5"
  expect result(:negate, "2") == "-2"
  expect result(:power, "32 0.2") == "2"
  expect result(:power, "0 0.5") == "0"
  expect result(:power, "1.0009765625 1000") == "2.65404787102"
  expect result(:power, "-1 100000000000000000001") == "-1"
  expect result(:power, "-1 100000000000000000000") == "1"
  expect result(:sqrt, "2") == "1.41421356237"
  expect result(:cbrt, "-27") == "-3"
  expect result(:abs, "-2") == "2"
  expect result(:min, each("1 -2", "-2 1")) == "-2"
  expect result(:max, each("1 -2", "-2 1")) == "1"
  expect result(:ln, "10") == "2.30258509299"
  expect result(:log10, "1000") == "3"
  expect result(:exp, "1") == "2.71828182846"
}

test "rounding to a step" {
  expect result(:round_up, each("250.001 50", "300 50", "300.00000000000006 50")) == "300"
  expect result(:round_down, each("349.999 50", "300 50", "299.99999999999994 50")) == "300"
  expect result(:round_up, "1e-30 50") == "50"
  expect result(:round_up, "-70 50") == "-50"
  expect result(:round_down, "-70 50") == "-100"
}

test "rounding forgives less than a trillionth of the value, and no more" {
  expect result(:round_up, "1.000000000001 1") == "1"
  expect result(:round_up, "1.000000000001001 1") == "2"
  expect result(:round_down, "0.999999999999001 1") == "1"
  expect result(:round_down, "0.999999999999 1") == "0"
  expect result(:round_up, "1000.0000000009 1") == "1000"
  expect result(:round_up, "1000.0000000011 1") == "1001"
}

test "a calculation with no answer fails" {
  expect result(:divide, "1 0") fails :division_by_zero
  expect result(:power, each("0 -1", "0 -0.5")) fails :division_by_zero
  expect result(:sqrt, "-1") fails :negative_root
  expect result(:power, "-8 0.2") fails :negative_root
  expect result(each(:ln, :log10), each("0", "-1")) fails :bad_logarithm
  expect result(each(:round_up, :round_down), each("1 0", "1 -1")) fails :bad_step
  expect result(:multiply, "1e200 1e200") fails Fault.too_large
  expect result(:power, each("10 400", "10 400.5", "2 1e300")) fails Fault.too_large
  expect result(:exp, "1000") fails Fault.too_large
}

test "a result that's too close to zero is 0" {
  expect result(:multiply, "1e-200 1e-200") == "0"
  expect result(:power, "10 -400.5") == "0"
  expect result(:exp, "-1000") == "0"
}

test "any operands give a number in range, or a fault" (operation: Operation, x: F64, y: F64) {
  operands =
    [x, y].filter_map(float => numbers.kept(try Ratio.of_float(float)) catch _ { return none })
  if operands.size < operation.operand_count { return }
  answer = operation.calculate(operands[..operation.operand_count]) catch _ { return }
  expect answer.to_float() is not none
}

// Returns none if it's refused as too large.
fn answer(operation: Operation, operands: [Ratio]) -> Ratio? {
  operation.calculate(operands) catch :too_large { return none }
}

type Lead = Int where 100 <= it <= 999
type Far = Int where 290 <= it <= 500

// The range runs from 2.225e-308 to 1.798e308.
test "a result is 0 just if it's too close to zero, and is refused just if it's too large" (
  lead: Lead,
  far: Far,
) {
  (head, sign) = (Ratio(lead, 100), Ratio(each(1, -1)))
  for place in [-far, -309, -308, -307, 307, 308, 309, far] {
    (half, rest) = (place / 2, place - place / 2)
    factor = number("1e{half}").times(head)
    logarithm = reals.ln(factor).plus(reals.ln(number("1e{rest}")))
    answers = [
      answer(:multiply, [factor.times(sign), number("1e{rest}")]),
      answer(:divide, [factor.times(sign), number("1e{-rest}")]),
      answer(:exp, [logarithm])?.times(sign),
      answer(:power, [Ratio(1, 10), reals.log10(head).plus(Ratio(place)).negated()])?.times(sign),
    ]
    for found in answers {
      if (place, lead) > (308, 179) {
        expect found is none
      } else if (place, lead) < (-308, 223) {
        expect found == Ratio(0)
      } else {
        expect found?.to_float() == "{sign.top.mul_int(lead)}e{place - 2}".to_float()
      }
    }
  }
}

test "a difference is 0 just if it's too close to zero" (a: Lead, b: Lead) {
  unit = Ratio(2).pow(-1029) else panic("2 isn't zero")  // The range starts at 128 of these.
  (x, y) = (unit.times(Ratio(a + 28)), unit.times(Ratio(b + 28)))
  expected = if (a - b).abs() < 128 { Ratio(0) } else { unit.times(Ratio(a - b)) }
  expect answer(:subtract, [x, y]) == expected and answer(:add, [x, y.negated()]) == expected
}

test "a whole power dies away to 0, however far it goes" {
  base = Ratio(each(1, -1), 2)
  expect answer(:power, [base, Ratio(1022)]) == Ratio(2).pow(-1022)
  count = number(each("1023", "1443", "2001", "1e300"))
  expect answer(:power, [base, count]) == Ratio(0)
  expect answer(:power, [base, count.negated().minus(Ratio(1))]) is none
}

type Places = Int where 0 <= it <= 30

fn compare_with_model(operation: Operation, x: Ratio, y: Ratio = Ratio(0)) {
  found = operation.calculate([x, y][..operation.operand_count])
  expect model.number_of(operation, x, y) == found
}

test "a result that has to be rounded is the float nearest to the true one" (
  digits: i16,
  places: Places,
  count: i8,
) {
  near_one = Ratio(1).plus(number("{digits}e-{places + 5}"))
  compare_with_model(:power, near_one, number("{count}e{places}").plus(Ratio(13, 20)))
  compare_with_model(:exp, Ratio(digits, 50))
  compare_with_model(:exp, Ratio(-Int(digits).abs(), 25))
  for x in [near_one, number("{Int(digits).abs() + 1}e{count}")] {
    for operation in [Operation.sqrt, :cbrt, :ln, :log10] { compare_with_model(operation, x) }
    compare_with_model(:power, x, Ratio(2 * Int(count) + 1, 200))
  }
}

type Part = Int where 1 <= it <= 1_000_000_000
type Degree = Int where 1 <= it <= 25

test "a root or a fractional power is exact whenever its answer is a fraction" (
  top: Part,
  bottom: Part,
  degree: Degree,
  count: Degree,
) {
  root = Ratio(top, bottom)
  expect Operation.sqrt.calculate([root.times(root)]) == root
  expect Operation.cbrt.calculate([root.times(root).times(root).negated()]) == root.negated()
  base = root.pow(degree) else panic("it isn't zero")
  for signed in [count, -count] {
    expect Operation.power.calculate([base, Ratio(signed, degree)]) == root.pow(signed)
  }
}

test "a whole power counts as exact just if its result is short" {
  base = Ratio(each(-4..=4), each(1, 3))
  count = each(0, 1, 499, 500, 630, 631, 999, 1000, 2001, 3000) * each(1, -1)
  power = base.pow(count)
  expect Operation.power.kept_exactly([base, Ratio(count)])
    == if power is some(found) and found.bit_length() <= 1000 { power } else { none }
}

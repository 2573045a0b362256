test "a numeral is read exactly" {
  expect parse("0.1") == Ratio(1, 10)
  expect parse(".5") == Ratio(1, 2)
  expect parse("1.5E-3") == Ratio(3, 2000)
  expect parse("0.123456789012345678") == Ratio(123_456_789_012_345_678, 1_000_000_000_000_000_000)
  expect parse("25e+1") == Ratio(250)
  expect parse("0e99999999999999999999") == Ratio(0)
}

test "a numeral outside a float's range is refused" {
  expect parse(each("1e309", "1e-309", "1e99999999999999999999", "1e-99999999999999999999")) is none
}

test "a short fraction is kept exactly, and a long one is rounded" {
  expect kept(Ratio(1, 3)) == Ratio(1, 3)
  tiny = Ratio(3).pow(-700) else panic("3 isn't zero")
  expect kept(Ratio(1).plus(tiny)) == Ratio(1)
  expect kept(tiny) fails :too_close_to_zero
}

test "a number that's out of range is refused with the end that it's beyond" {
  sign = Ratio(each(1, -1))
  for place in [-309, -307, 0, 308, 309] {
    number = Ratio(10).pow(place)?.times(sign) else panic("10 isn't zero")
    expect is_in_range(number) == (place.abs() < 309)
    match place {
      -309 => expect kept(number) fails :too_close_to_zero
      309 => expect kept(number) fails :too_large
      else => expect kept(number).to_float() == number.to_float()
    }
  }
}

test "printing" {
  expect format(Ratio(2, 3), 6) == "0.666667"
  expect format(Ratio(-1200), 6) == "-1200"
  expect format(Ratio(1234567), 3) == "1.23e+06"
  expect format(Ratio(0), 6) == "0"
}

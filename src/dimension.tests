fn power(name: Str, top: Int, bottom: Int = 1) -> Dimension { base(name).pow(Ratio(top, bottom)) }

test "a familiar dimension has its name and its unit" {
  pressure = power("time", -2).times(power("length", -1)).times(base("mass"))
  expect describe(pressure) == "mass/(length*time^2) (pressure)"
  expect standard_unit(pressure) == "Pa"
}

test "fractional and negative powers are spelled exactly" {
  odd = power("time", -1, 3).times(power("length", 5, 2))
  expect describe(odd) == "length^(5/2)/time^(1/3)"
  expect standard_unit(odd) == "m^(5/2)/s^(1/3)"
  expect describe(power("time", -1)) == "1/time"
}

test "other bases come after SI's" {
  expect standard_unit(base("person").times(base("time")).times(base("fan"))) == "s*fan*person"
}

test "a plain number has no unit" {
  expect describe(dimensionless()) == "dimensionless"
  expect standard_unit(dimensionless()) is none
}

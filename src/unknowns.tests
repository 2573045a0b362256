import ./ratio { Ratio }

type Exponent = Int where -3 <= it <= 3

// The exponents of x, y, z and length.
type Product = [Exponent; 4]

fn product(exponents: Product) -> Dimension {
  var result = dimension.dimensionless()
  for i, name in ["x", "y", "z", "length"] {
    result = result.times(dimension.base(name).pow(Ratio(exponents[i])))
  }

  result
}

fn three_unknowns() -> Unknowns {
  var unknowns = Unknowns()
  for name in ["x", "y", "z"] { _ = unknowns.add(name) }
  unknowns
}

test "an unknown can be a root" {
  var unknowns = three_unknowns()
  expect unknowns.equate(product([2, 0, 0, 0]), dimension.base("length"))
  expect dimension.makeup(unknowns.resolve(dimension.base("x"))) == "length^(1/2)"
  expect not unknowns.equate(dimension.base("x"), dimension.base("length"))
}

test "every equation that was accepted still holds at the end" (pairs: List<(Product, Product)>) {
  var unknowns = three_unknowns(), accepted = List<(Product, Product)>()
  for (a, b) in pairs {
    if unknowns.equate(product(a), product(b)) { accepted.push((a, b)) }
  }

  for (a, b) in accepted {
    expect unknowns.resolve(product(a)) == unknowns.resolve(product(b))
  }
}

test "equations that have a solution are all accepted" (
  lengths: [Exponent; 3],
  sides: List<Product>,
) {
  var unknowns = three_unknowns()
  for side in sides {
    total = side[0] * lengths[0] + side[1] * lengths[1] + side[2] * lengths[2] + side[3]
    expect unknowns.equate(product(side), dimension.base("length").pow(Ratio(total)))
  }
}

import big { Integer }

fn big_joined(parts: [i128]) -> Integer {
  var total = Integer.from_int(0)
  for part in parts {
    total = total.mul_int(1_000_000_000_000).add(Integer.from_i128(part))
  }

  total
}

fn Modulus.big_units(self) -> Integer { big_joined([@coarse.units, @fine, @finest]) }

test "products are exact, and are ordered as big integers are" (
  one: Modulus,
  other: Modulus,
  factor: Factor,
) {
  product = one.times(factor)
  exact = one.big_units().mul(Integer.from_i128(factor))
  expect big_joined([product.0, product.1, product.2]) == exact
  expect (product <= other.times(1)) == (exact.compare(other.big_units()) <= 0)
}

test "a modulus is positive if its value is" (modulus: Modulus) {
  expect modulus.is_positive() == (modulus.big_units().sign() > 0)
}

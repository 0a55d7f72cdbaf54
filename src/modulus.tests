import big { Integer }

fn big_joined(parts: [i128]) -> Integer {
  var total = Integer.from_int(0)
  for part in parts {
    total = total.mul_int(1_000_000_000_000).add(Integer.from_i128(part))
  }

  total
}

fn Modulus.big_units(self) -> Integer { big_joined([@coarse.units, @fine, @finest]) }

test "products are exact, and are ordered as big integers are" (
  one: Modulus,
  other: Modulus,
  factor: Factor,
) {
  product = one.times(factor)
  exact = one.big_units().mul(Integer.from_i128(factor))
  expect big_joined([product.0, product.1, product.2]) == exact
  expect (product <= other.times(1)) == (exact.compare(other.big_units()) <= 0)
}

test "a modulus is positive if its value is" (modulus: Modulus) {
  expect modulus.is_positive() == (modulus.big_units().sign() > 0)
}

fn units_read(text: Str) -> Text? { Modulus.read(text).map(read => "{read.big_units()}") }

test "a modulus is read exactly, however it's written" {
  (text, units) = each(
    ("3.21456E-03", "3214560000000000000000000000"),
    ("1234.5678901234567", "1234567890123456700000000000000000"),
    ("-7.65432E-05", "-76543200000000000000000000"),
    ("+.1234567", "123456700000000000000000000000"),
    ("1.5E+0003", "1500000000000000000000000000000000"),
    ("1e-30", "1"),
    ("-100.0e-32", "-1"),
    ("0.0000000000000000000000000000000001e4", "1"),
    ("0e-99999999999999999999", "0"),
    ("0e99999999999999999999", "0"),
  )
  expect units_read(text) == units
}

test "zeros at either end don't count, however many there are" {
  zeros = "0".repeat(10_000)
  expect units_read(each("{zeros}1.{zeros}e-30", "1{zeros}e-10030", ".{zeros}1e9971")) == "1"
}

test "a 31st place is refused, and so is what isn't a number" {
  expect Modulus.read(each("1.5e-30", "-1e-31", "1e-99999999999999999999")) is none
  expect Modulus.read(
    each("", ".", "-", "e5", "1e", "1e+", "--1", "1.2.3", "1,5", "1_0", "0x1", "NaN", "inf", "1 Pa")
  ) is none
}

test "the range is that of a Coarse, to the last place" {
  (nines, zeros) = ("9".repeat(24), "0".repeat(23))
  for limit in ["9223372036854.775807", "-9223372036854.775808"] {
    expect units_read(limit + each("", "e0000")) == limit.replace(".", "") + zeros + "0"
    expect Modulus.read(limit + zeros + "1") is none
  }

  for inside in ["9223372036854.775806", "-9223372036854.775807"] {
    expect units_read(inside + nines) == inside.replace(".", "") + nines
  }

  expect Modulus.read(
    each("9223372036854.775808", "-9223372036854.775809", "1e13", "1e99999999999999999999")
  ) is none
}

type Digit = Int where 0 <= it <= 9
type Exponent = Int where -50 <= it <= 20

test "reading agrees with scaling a big integer" (
  whole: List<Digit>,
  fraction: List<Digit>,
  exponent: Exponent,
) {
  sign = each("", "+", "-")
  (before, after) = (whole.map(d => "{d}").join(""), fraction.map(d => "{d}").join(""))
  ten = Integer.from_int(10)
  digits = Integer.parse_decimal("{sign}0{before}{after}") else panic("they're digits")
  scaled = digits.mul(ten.pow(exponent + 50)).div_rem_floor(ten.pow(after.size + 20))
    else panic("a power of ten isn't 0")
  units = scaled.quotient
  is_in_range = big_joined([Int.min_value(), 0, 0]).compare(units) <= 0
    and units.compare(big_joined([Int.max_value(), 0, 0])) <= 0

  expect Modulus.read("{sign}0{before}.{after}E{exponent}").map(read => read.big_units())
    == if scaled.remainder.is_zero() and is_in_range { units } else { none }
}

// Storage moduli, which are kept exactly. One has too many digits for an Int, so it's cut in three:
//
//     1234567890123.123456 123456789012 123456789012
//     |------coarse------| |---fine---| |--finest--|
import decimal

const whole_digits = 13  // No Coarse has more before the point.
const coarse_places = 6
const piece_digits = 12
const places = coarse_places + 2 * piece_digits

// Where each part lies among the digits, once they're padded with zeros to that layout.
const fine_start = whole_digits + coarse_places
const finest_start = fine_start + piece_digits
const all_digits = whole_digits + places

// The claims have their own count of places, from README.md, so that they'd catch a wrong layout.
const promised_places = 30

// What `Modulus.read` accepts, for a message about what it doesn't.
pub const modulus_rule = "a number below 9e12, with at most {places} decimal places"

// It has `coarse_places`, which a Decimal needs written out. Its range is the range of a modulus.
pub type Coarse = Decimal(6)

// The fine or the finest digits. Any longer, and one times a Factor wouldn't fit in an i128.
type Piece = Int where -piece_base < it < piece_base
const piece_base = 1_000_000_000_000  // This has a zero for each of `piece_digits`.

// In pascals. A rheometer can report zero or less once a sample has yielded.
pub data Modulus { coarse: Coarse, fine: Piece = 0, finest: Piece = 0 }

// The exact value, in units of 1e-30 Pa. Each field has its own sign.
pub spec fn Modulus.units(self) -> Int { joined(@coarse.units, @fine, @finest) }

spec fn joined(coarse: Int, fine: Int, finest: Int) -> Int {
  (coarse * piece_base + fine) * piece_base + finest
}

pub fn Modulus.read(text: Str) -> Modulus? {
  // A number that fits in a Coarse takes the quick way below, which the next claim leaves out. It's
  // never refused, and has exactly that Coarse's value.
  claim if Coarse.read(text) is some(coarse) {
    result is some(read) and read.units() == coarse.units * piece_base * piece_base
  }

  // Any other number is refused for a 31st place or for its size, and is otherwise kept exactly.
  claim if Coarse.read(text) is none {
    if decimal.split(text) is some(written) {
      is_reading(result, written.is_negative, written.significant().0, written.significant().1)
    } else {
      result is none
    }
  }

  // This is the quicker way, since it allocates nothing.
  if Coarse.read(text) is some(coarse) { return Modulus { coarse } }

  written = try decimal.split(text)
  (digits, scale) = written.significant()
  from_digits(written.is_negative, digits, scale)
}

// The number is these digits, which have no zero at either end, times 10 to the power `scale`.
fn from_digits(is_negative: Bool, digits: [u8], scale: Int) -> Modulus? {
  proved require are_significant(digits, scale)
  claim is_reading(result, is_negative, digits, scale)

  if scale < -places { return none }
  if scale > whole_digits - digits.size {
    proof is_too_large(digits, scale)
    return none
  }

  before = List.filled(whole_digits - digits.size - scale, u8('0'))
  after = List.filled(scale + places, u8('0'))
  proof zeros_are_nothing(before)  // Neither padding has a value of its own.
  proof zeros_are_nothing(after)
  proof digits_join(before, digits)  // The zeros before add nothing, and those after scale it.
  proof digits_join(before + digits, after)
  from_all_digits(is_negative, before + digits + after)
}

// The digits fill the whole layout, and have no point among them.
fn from_all_digits(is_negative: Bool, digits: [u8]) -> Modulus? {
  proved require digits.size == all_digits and are_digits(digits)
  claim is_kept(result, is_negative, value_of_digits(digits, 10))

  proof digits_split(digits)
  sign = if is_negative { -1 } else { 1 }
  coarse = try Int.of(i128(try digits[..fine_start].parse_digits_u64(10)) * sign)
  fine = try digits[fine_start..finest_start].parse_digits(10)
  finest = try digits[finest_start..].parse_digits(10)

  is_at_limit = coarse == Int.min_value() or coarse == Int.max_value()
  if is_at_limit and (fine, finest) != (0, 0) { return none }

  Modulus { coarse: Coarse.units(coarse), fine: fine * sign, finest: finest * sign }
}

// There's room for a million plus or minus any Int.
pub type Factor = i128 where -10_000_000_000_000_000_000 <= it <= 10_000_000_000_000_000_000

// Products are ordered as their values are, since only the first part can be negative.
type Product = (i128, i128, i128)

// It's inline so that a loop over a sweep works out the first point's products just once.
pub inline fn Modulus.times(self, factor: Factor) -> Product {
  claim never panics
  claim joined(result.0, result.1, result.2) == @units() * factor
  claim 0 <= result.1 < piece_base and 0 <= result.2 < piece_base

  finest = @finest * factor
  fine = @fine * factor + finest.floor_div(piece_base)
  prove -(1 << 63) * 10_000_000_000_000_000_000
    <= @coarse.units * factor
    <= (1 << 63) * 10_000_000_000_000_000_000
  coarse = @coarse.units * factor + fine.floor_div(piece_base)
  (coarse, fine.floor_mod(piece_base), finest.floor_mod(piece_base))
}

pub fn Modulus.is_positive(self) -> Bool {
  claim result == (@units() > 0)

  (@coarse.units, @fine, @finest) > (0, 0, 0)
}

spec fn are_significant(digits: [u8], scale: Int) -> Bool {
  are_digits(digits) and if digits.size == 0 { scale == 0 } else { digits[0] != '0' }
}

spec fn are_digits(digits: [u8]) -> Bool {
  every c in digits { '0' <= c <= '9' }
}

spec fn is_reading(found: Modulus?, is_negative: Bool, digits: [u8], scale: Int) -> Bool {
  if scale < -promised_places { return found is none }

  is_kept(found, is_negative, value_of_digits(digits, 10) * Int(10).power(scale + promised_places))
}

// A number that's in range is kept exactly, and any other is refused.
spec fn is_kept(found: Modulus?, is_negative: Bool, magnitude: Int) -> Bool {
  units = if is_negative { -magnitude } else { magnitude }
  if joined(Int.min_value(), 0, 0) <= units <= joined(Int.max_value(), 0, 0) {
    found is some(modulus) and modulus.units() == units
  } else {
    found is none
  }
}

proof fn digits_join(left: [u8], right: [u8]) {
  claim value_of_digits(left + right, 10)
    == value_of_digits(left, 10) * Int(10).power(right.size) + value_of_digits(right, 10)

  if right.size > 0 { digits_join(left, right[..right.size - 1]) }
}

proof fn zeros_are_nothing(zeros: [u8]) {
  require every c in zeros { c == '0' }
  claim value_of_digits(zeros, 10) == 0
}

proof fn digits_fit(digits: [u8]) {
  claim if are_digits(digits) { value_of_digits(digits, 10) < Int(10).power(digits.size) }
}

proof fn digits_split(digits: [u8]) {
  require digits.size == all_digits
  claim value_of_digits(digits, 10) == joined(
    value_of_digits(digits[..fine_start], 10),
    value_of_digits(digits[fine_start..finest_start], 10),
    value_of_digits(digits[finest_start..], 10),
  )
  claim if are_digits(digits) {
    value_of_digits(digits[fine_start..finest_start], 10) < piece_base
      and value_of_digits(digits[finest_start..], 10) < piece_base
  }

  digits_join(digits[..fine_start], digits[fine_start..finest_start])  // Join at each cut.
  digits_join(digits[..finest_start], digits[finest_start..])
  digits_fit(digits[fine_start..finest_start])  // The fine digits make a Piece,
  digits_fit(digits[finest_start..])            // and so do the finest.
}

proof fn is_too_large(digits: [u8], scale: Int) {
  require are_significant(digits, scale),
    scale >= -promised_places,
    digits.size + scale > whole_digits
  claim value_of_digits(digits, 10) * Int(10).power(scale + promised_places) > joined(1 << 63, 0, 0)

  digits_join(digits[..1], digits[1..])
  prove value_of_digits(digits[..1], 10) >= 1
  power_of_sum(10, digits.size - 1, scale + promised_places)
  power_grows_with_exponent(10, all_digits, digits.size - 1 + scale + promised_places)
  prove Int(10).power(all_digits) > joined(1 << 63, 0, 0)
}

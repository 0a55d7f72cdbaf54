// Storage moduli, which are kept exactly to 30 decimal places.
import decimal

const places = 30

// What `Modulus.read` accepts, for a message about what it doesn't.
pub const modulus_rule = "a number below 9e12, with at most {places} decimal places"

// The digits down to the 6th decimal place. Its range is the range of a modulus.
pub type Coarse = Decimal(6)

// Twelve more places. Any longer, and one times a Factor wouldn't fit in an i128.
type Piece = Int where -piece_base < it < piece_base
const piece_base = 1_000_000_000_000

// In pascals. A rheometer can report zero or less once a sample has yielded.
pub data Modulus { coarse: Coarse, fine: Piece = 0, finest: Piece = 0 }

// The exact value, in units of 1e-30 Pa. Each field has its own sign.
pub spec fn Modulus.units(self) -> Int { joined(@coarse.units, @fine, @finest) }

spec fn joined(coarse: Int, fine: Int, finest: Int) -> Int {
  (coarse * piece_base + fine) * piece_base + finest
}

pub fn Modulus.read(text: Str) -> Modulus? {
  // This is the quicker way, since it allocates nothing.
  if Coarse.read(text) is some(coarse) { return Modulus { coarse } }

  written = try decimal.split(text)
  (digits, scale) = written.significant()
  from_digits(written.is_negative, digits, scale)
}

// The number is these digits, which have no zero at either end, times 10 to the power `scale`.
fn from_digits(is_negative: Bool, digits: Str, scale: Int) -> Modulus? {
  // No Coarse has more than 13 digits before the point.
  if scale < -places or scale > 13 - digits.size { return none }

  in_full = (digits + "0".repeat(scale + places)).pad_start(13 + places, '0').into_bytes()
  sign = if is_negative { -1 } else { 1 }
  coarse = try Int.of(i128(try in_full[..19].to_u64()) * sign)
  fine = try in_full[19..31].parse_digits(10)
  finest = try in_full[31..].parse_digits(10)

  is_at_limit = coarse == Int.min_value() or coarse == Int.max_value()
  if is_at_limit and (fine, finest) != (0, 0) { return none }

  Modulus { coarse: Coarse.units(coarse), fine: fine * sign, finest: finest * sign }
}

// There's room for a million plus or minus any Int.
pub type Factor = i128 where -10_000_000_000_000_000_000 <= it <= 10_000_000_000_000_000_000

// Products are ordered as their values are, since only the first part can be negative.
type Product = (i128, i128, i128)

pub fn Modulus.times(self, factor: Factor) -> Product {
  claim never panics
  claim joined(result.0, result.1, result.2) == @units() * factor
  claim 0 <= result.1 < piece_base and 0 <= result.2 < piece_base

  finest = @finest * factor
  fine = @fine * factor + finest.floor_div(piece_base)
  coarse = @coarse.units * factor + fine.floor_div(piece_base)
  (coarse, fine.floor_mod(piece_base), finest.floor_mod(piece_base))
}

pub fn Modulus.is_positive(self) -> Bool {
  claim result == (@units() > 0)

  (@coarse.units, @fine, @finest) > (0, 0, 0)
}

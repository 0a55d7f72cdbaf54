// Storage moduli, which are kept exactly to 30 decimal places.

// The digits down to the 6th decimal place. Its range is the range of a modulus.
pub type Coarse = Decimal(6)

// Twelve more places. Any longer, and one times a Factor wouldn't fit in an i128.
type Piece = Int where -piece_base < it < piece_base
const piece_base = 1_000_000_000_000

// In pascals. A rheometer can report zero or less once a sample has yielded.
pub data Modulus { coarse: Coarse, fine: Piece = 0, finest: Piece = 0 }

// The exact value, in units of 1e-30 Pa. Each field has its own sign.
pub spec fn Modulus.units(self) -> Int { joined(@coarse.units, @fine, @finest) }

spec fn joined(coarse: Int, fine: Int, finest: Int) -> Int {
  (coarse * piece_base + fine) * piece_base + finest
}

pub fn Modulus.read(text: Str) -> Modulus? { Modulus { coarse: try Coarse.read(text) } }

// There's room for a million plus or minus any Int.
pub type Factor = i128 where -10_000_000_000_000_000_000 <= it <= 10_000_000_000_000_000_000

// Products are ordered as their values are, since only the first part can be negative.
type Product = (i128, i128, i128)

pub fn Modulus.times(self, factor: Factor) -> Product {
  claim never panics
  claim joined(result.0, result.1, result.2) == @units() * factor
  claim 0 <= result.1 < piece_base and 0 <= result.2 < piece_base

  finest = @finest * factor
  fine = @fine * factor + finest.floor_div(piece_base)
  coarse = @coarse.units * factor + fine.floor_div(piece_base)
  (coarse, fine.floor_mod(piece_base), finest.floor_mod(piece_base))
}

pub fn Modulus.is_positive(self) -> Bool {
  claim result == (@units() > 0)

  (@coarse.units, @fine, @finest) > (0, 0, 0)
}

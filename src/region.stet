// Works out an amplitude sweep's linear region.
import ./modulus { Modulus }

// In parts per million.
pub type Strain = Int where it >= 1, "must be 1 or more"

pub type Percent = Decimal(4)
pub type Tolerance = Percent where it >= 0, "can't be negative"

pub fn percentage(tolerance: Tolerance) -> Text { "{tolerance.text().without_trailing_zeros()}%" }

// An amplitude sweep's points: the modulus that was measured at each strain, in any order.
pub type Points = Map<Strain, Modulus>

// Both bounds are measured strains, and belong to the region.
pub data Region { low: Strain, high: Strain }

pub fn Region.contains(self, strain: Strain) -> Bool { @low <= strain <= @high }

pub fn Region.bounds(self) -> Text { "{@low} to {@high} ppm" }

// Returns the strains that lie in both regions, if there are any.
pub fn Region.overlap(self, other: Region) -> Region? {
  (low, high) = (max(@low, other.low), min(@high, other.high))
  if low <= high { Region { low, high } } else { none }
}

// The modulus is from (100 - tolerance)% to (100 + tolerance)% of the first. A Percent's units are
// millionths of the whole.
spec fn stays_within(modulus: Modulus, first: Modulus, tolerance: Tolerance) -> Bool {
  first.units() * (1_000_000 - tolerance.units)
    <= modulus.units() * 1_000_000
    <= first.units() * (1_000_000 + tolerance.units)
}

fn is_flat(modulus: Modulus, first: Modulus, tolerance: Tolerance) -> Bool {
  claim never panics
  claim result == stays_within(modulus, first, tolerance)

  allowed = i128(tolerance.units)
  first.times(1_000_000 - allowed) <= modulus.times(1_000_000) <= first.times(1_000_000 + allowed)
}

// Returns none if there are no points or the first modulus isn't positive, since there is then no
// plateau to take a percentage of.
pub fn linear_region(points: Points, tolerance: Tolerance) -> Region? {
  claim (result is none) == every strain, modulus in points {
    if is_lowest(strain, points) { modulus.units() <= 0 }
  }

  // The region runs from the lowest measured strain to a measured strain.
  claim if result is some(region) {
    points.has(region.low) and is_lowest(region.low, points) and points.has(region.high)
  }

  // It holds just the points that are reached without passing one whose modulus has strayed.
  claim if result is some(region) {
    every strain, _ in points {
      (strain <= region.high) == is_flat_up_to(strain, points, points[region.low], tolerance)
    }
  }

  low = try points.keys().min()
  first = points[low]
  if not first.is_positive() { return none }

  departure = first_departure(points, first, tolerance)
  prove stays_within(first, first, tolerance)  // So any departure is above `low`.
  var high = low
  for strain, _ in points {
    invariant points.has(high) and if departure is some(limit) { high < limit }

    if departure is some(limit) and strain >= limit { continue }
    high = max(high, strain)
  }

  Region { low, high }
}

// Returns the lowest strain at which the modulus has strayed from the first.
fn first_departure(points: Points, first: Modulus, tolerance: Tolerance) -> Strain? {
  claim if result is some(found) {
    points.has(found) and not stays_within(points[found], first, tolerance)
  }

  claim every strain, modulus in points {
    stays_within(modulus, first, tolerance) or (result is some(found) and found <= strain)
  }

  var lowest: Strain? = none
  for strain, modulus in points {
    if not is_flat(modulus, first, tolerance) { lowest = min(strain, lowest else strain) }
  }

  lowest
}

spec fn is_lowest(strain: Int, points: Points) -> Bool {
  every other, _ in points { strain <= other }
}

spec fn is_flat_up_to(limit: Int, points: Points, first: Modulus, tolerance: Tolerance) -> Bool {
  every strain, modulus in points {
    if strain <= limit { stays_within(modulus, first, tolerance) }
  }
}

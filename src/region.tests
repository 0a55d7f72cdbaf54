import ./modulus { Coarse }

fn region_of(points: [(Strain, Coarse)], tolerance: Tolerance) -> (Int, Int)? {
  var measured = Points()
  for (strain, coarse) in points { measured[strain] = Modulus { coarse } }
  region = try linear_region(measured, tolerance)
  (region.low, region.high)
}

test "the region ends before the first point that strays, up or down" {
  expect region_of([(10, 100), (20, 103), (30, 96), (40, 80)], 5) == (10, 30)
  expect region_of([(10, 100), (20, 103), (30, 120), (40, 80)], 5) == (10, 20)
}

test "a modulus that comes back doesn't extend the region" {
  expect region_of([(10, 100), (20, 100), (30, 90), (40, 100), (50, 100)], 5) == (10, 20)
}

test "each point is compared with the first, and not with the one before it" {
  expect region_of([(10, 100), (20, 97), (30, 94), (40, 91)], 5) == (10, 20)
}

test "exactly the stated percentage is within it, and a millionth of a pascal more isn't" {
  expect region_of([(10, 0.3), (20, 0.33), (30, 0.27), (40, 0.269999)], 10) == (10, 30)
  expect region_of([(10, 1000), (20, 1025.000001)], 2.5) == (10, 10)
  expect region_of([(10, 7), (20, 7), (30, 7.000001)], 0) == (10, 20)
}

test "the points may come in any order" {
  expect region_of([(40, 50), (20, 99), (10, 100), (30, 98)], 5) == (10, 30)
}

test "one point is a region, but none isn't, and nor is a first modulus of zero" {
  expect region_of([(10, 100)], 5) == (10, 10)
  expect region_of([], 5) is none
  expect region_of([(20, 100), (10, 0)], 5) is none
}

test "the largest numbers don't overflow" {
  (most, least) = (Coarse.units(Int.max_value()), Coarse.units(Int.min_value()))
  points: List<(Strain, Coarse)> = [(1, most), (Int.max_value(), least)]
  expect region_of(points, 200) == (1, 1)
  expect region_of(points, Percent.units(Int.max_value())) == (1, Int.max_value())
}

type Small = Int where 1 <= it <= 20

test "agrees with walking along the sorted points" (points: List<(Small, Small)>, percent: Small) {
  var moduli = Map<Int, Int>()
  for (strain, offset) in points { moduli[strain] = 90 + offset }
  strains = moduli.keys().sorted()
  low = strains.first() else return
  var high = low
  for strain in strains {
    if (moduli[strain] - moduli[low]).abs() * 100 > moduli[low] * percent { break }
    high = strain
  }

  expect region_of(
    points.map(((strain, offset)) => (strain, Coarse(90 + offset))),
    Percent(percent),
  ) == (low, high)
}

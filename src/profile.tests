import ./samples

fn gel() -> Profile { samples.regions_by_temperature()["gel"] }

test "a measured temperature has its own sweep's region" {
  expect gel().region_at(-5) == Region { low: 50, high: 90 }
  expect gel().region_at(25) == Region { low: 100, high: 10_000 }
  expect gel().region_at(100) == Region { low: 1000, high: 5000 }
}

test "between two sweeps, the region is the strains that both have, even if that's only one" {
  expect gel().region_at(each(25.01, 40, 79.99)) == Region { low: 200, high: 1000 }
  expect gel().region_at(90) == Region { low: 1000, high: 1000 }
  expect gel().region_at(10) fails :disjoint(10, -5, 25)
}

test "there's no region beyond the measured temperatures, or without a temperature" {
  temperature: Celsius = each(-273.15, -5.01, 100.01, 9e16)
  expect gel().region_at(temperature) fails :beyond(_, -5, 100)
  expect samples.profile([(25, 10, 500)]).region_at(temperature) fails :beyond(_, 25, 25)
  expect gel().region_at(none) fails :unset
}

test "a sweep with no temperature holds at every one" (temperature: Celsius?) {
  expect samples.profile([(none, 10, 500)]).region_at(temperature) == Region { low: 10, high: 500 }
}

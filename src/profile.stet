// Works out a material's linear region at any temperature, from those of its amplitude sweeps.
import ./region { Region }
import ./temperature { Celsius }

// `regions` has each sweep's region, by its temperature. One that has none holds at every
// temperature. `temperatures` has the other keys in rising order, for a binary search.
pub type Profile {
  pub readonly regions: Map<Celsius?, Region>,
  pub readonly temperatures: List<Celsius>,
}
  claim @temperatures.is_sorted()
  claim every measured: Celsius { @temperatures.has(measured) == @regions.has(measured) }

// Why a material has no region.
pub type Gap =
  | unset
  | beyond(temperature: Celsius, lowest: Celsius, highest: Celsius)
  | disjoint(temperature: Celsius, below: Celsius, above: Celsius)

pub fn Profile.new(take regions: Map<Celsius?, Region>) -> Profile {
  require not regions.is_empty()
  claim identical(result.regions, old regions)

  temperatures = regions.keys().filter_map(temperature => temperature).sorted()
  Profile { regions, temperatures }
}

pub fn Profile.depends_on_temperature(self) -> Bool { not @temperatures.is_empty() }

// Returns the temperature to show beside a region, which is none if it holds at every one.
pub fn Profile.shown(self, temperature: Celsius?) -> Celsius? {
  if @depends_on_temperature() { temperature } else { none }
}

// These are the nearest measured temperatures on each side. If this one was measured, it's both.
spec fn Profile.are_nearest(self, below: Celsius, temperature: Celsius, above: Celsius) -> Bool {
  @regions.has(below)
    and @regions.has(above)
    and below <= temperature <= above
    and every other: Celsius {
      if @regions.has(other) {
        not (below < other <= temperature or temperature <= other < above)
      }
    }
}

// The strain is in the material's region at this temperature.
pub spec fn Profile.allows(self, temperature: Celsius?, strain: Int) -> Bool {
  if @regions.get(none) is some(region) { return is_inside(strain, region) }

  temperature is some(set) and any below: Celsius, above: Celsius {
    @are_nearest(below, set, above)
      and is_inside(strain, @regions[below])
      and is_inside(strain, @regions[above])
  }
}

pub spec fn is_inside(strain: Int, region: Region) -> Bool { region.low <= strain <= region.high }

pub fn Profile.region_at(self, temperature: Celsius?) -> Region {
  claim every strain: Int {
    @allows(temperature, strain) == (succeeds and is_inside(strain, result))
  }

  // A sweep's own region is never narrowed by its neighbors.
  claim if @regions.get(temperature) is some(own) and not @regions.has(none) {
    succeeds and result == own
  }

  if @regions.get(none) is some(region) { return region }
  set = temperature else fail Gap.unset
  if @regions.get(set) is some(region) { return region }

  next = @temperatures.partition_point(measured => measured < set)
  if next == 0 or next == @temperatures.size {
    fail Gap.beyond(set, @temperatures[0], @temperatures[@temperatures.size - 1])
  }

  (below, above) = (@temperatures[next - 1], @temperatures[next])
  @regions[below].overlap(@regions[above]) else fail Gap.disjoint(set, below, above)
}

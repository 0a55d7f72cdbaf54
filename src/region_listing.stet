// Words the materials' linear regions, for `regions` and for the notes in a draft.
import ./materials { Regions, depend_on_temperature, label }
import ./temperature { Celsius }

const nothing_measured = "No material has been measured."

// Returns a line for each amplitude sweep, in order of name and then of temperature.
pub fn describe(regions: Regions) -> List<Text> {
  if regions.is_empty() { return [nothing_measured] }

  var lines = List<Text>()
  for material in regions.keys().sorted() {
    profile = regions[material]
    if profile.regions.get(none) is some(region) { lines.push("{material}: {region.bounds()}") }
    for temperature in profile.temperatures {
      lines.push("{label(material, temperature)}: {profile.regions[temperature].bounds()}")
    }
  }

  lines
}

// Returns a line for each material's region at this temperature, in order of name.
pub fn describe_at(regions: Regions, temperature: Celsius?) -> List<Text> {
  if regions.is_empty() { return [nothing_measured] }
  if temperature is none and depend_on_temperature(regions) {
    return ["No temperature is set, since no conditioning step comes before this one."]
  }

  regions.keys().sorted().map(material => {
    profile = regions[material]
    bounds = profile.region_at(temperature).bounds() catch _ { "none" }
    "{label(material, profile.shown(temperature))}: {bounds}"
  })
}

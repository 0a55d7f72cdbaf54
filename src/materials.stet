// Reads the lab's amplitude sweeps, and finds each material's linear region.
import csv
import unicode
import ./profile { Profile }
import ./region { Modulus, Strain, Sweep, Tolerance }
import ./spelling { LookAlike, Names }
import ./temperature { Celsius, degrees }

// A name has to come back unchanged from a line of a step's settings, and be safe to print.
pub type Material = Text
  where is_name(it), "must be a name, with no control characters and no spaces around it"

fn is_name(text: Str) -> Bool {
  not text.is_empty()
    and unicode.trim(text) == text
    and not text.chars.any(c => c.is_unsafe_to_print())
}

pub type Regions = Map<Text, Profile>

// The modulus is read as text, since instruments write 1.2e3, which csv doesn't take for a Decimal.
data Point { material: Material, strain_ppm: Strain, storage_modulus_pa: Text }
Point is csv.Csv

pub type Unusable =
  | bad_modulus(line: Int)
  | repeated(line: Int, material: Text, strain: Int)
  | look_alike(line: Int, material: Text, earlier: LookAlike)
  | no_plateau(material: Text)

pub Unusable is Shown {
  fn text(self) -> Text {
    match self {
      :bad_modulus(line) =>
        "line {line}: storage_modulus_pa must be a number below 9e12, with at most 6 decimal places"
      :repeated(line, material, strain) =>
        "line {line}: {material} already has a point at {strain} ppm"
      :look_alike(
        line, material, earlier,
      ) => "line {line}: {material} looks like the name on line {earlier.line}, "
        + if earlier.has_other_case { "apart from its case" } else { "but has other characters" }
      :no_plateau(material) => "the modulus of {material} at its lowest strain must be above 0"
    }
  }
}

pub fn read_regions(text: Str, tolerance: Tolerance) -> Regions {
  // Each material that was measured has the region of its own sweep, and no other has a region.
  claim if succeeds {
    last read_sweeps(text) returned sweeps and every material: Text {
      if sweeps.get(material) is some(sweep) {
        result.has(material)
          and region.linear_region(sweep, tolerance) == result[material].regions.get(none)
      } else {
        not result.has(material)
      }
    }
  }

  var regions = Regions()
  for material, sweep in read_sweeps(text) {
    found = region.linear_region(sweep, tolerance) else fail Unusable.no_plateau(material)
    regions[material] = Profile(Map.of_pairs([(none, found)]))
  }

  regions
}

fn read_sweeps(text: Str) -> Map<Text, Sweep> {
  // Each point that's read is in its own material's sweep.
  claim if succeeds {
    every csv.Reader.decode<Point>(_, _) returned point { has_point(result, point) }
  }

  // A sweep has no other points.
  claim if succeeds {
    every material, sweep in result {
      every strain, _ in sweep { was_read(material, strain) }
    }
  }

  // No row is skipped. The header and the end of the text each take one call of `next`.
  claim if succeeds {
    last csv.Reader.next returned false
      and csv.Reader.decode<Point> never failed
      and csv.Reader.decode<Point>.calls.size == csv.Reader.next.calls.size - 2
  }

  var sweeps = Map<Text, Sweep>(), rows = csv.named_reader(text, ','), names = Names()
  while rows.next() {
    point = rows.decode<Point>(csv.RecordOptions { trim_cells: true })
    modulus = Modulus.read(point.storage_modulus_pa) else fail Unusable.bad_modulus(rows.line)

    // A row that went to a look-alike would be missed by its material, and might widen its region.
    if not sweeps.has(point.material) and names.add(point.material, rows.line) is some(earlier) {
      fail Unusable.look_alike(rows.line, point.material, earlier)
    }

    edit sweep = sweeps.get_or_insert(point.material, Sweep())
    if sweep.has(point.strain_ppm) {
      fail Unusable.repeated(rows.line, point.material, point.strain_ppm)
    }

    sweep[point.strain_ppm] = modulus
  }

  sweeps
}

spec fn has_point(sweeps: Map<Text, Sweep>, point: Point) -> Bool {
  sweeps.get(point.material) is some(sweep)
    and sweep.get(point.strain_ppm) is some(modulus)
    and Modulus.read(point.storage_modulus_pa) == modulus
}

spec fn was_read(material: Str, strain: Int) -> Bool {
  any csv.Reader.decode<Point>(_, _) returned point {
    point.material == material and point.strain_ppm == strain
  }
}

// Such as "gel at 25 C", or just "gel".
pub fn label(material: Str, temperature: Celsius?) -> Text {
  if temperature is some(set) { "{material} at {degrees(set)} C" } else { material }
}

// Returns a line for each material, in order of name.
pub fn describe(regions: Regions) -> List<Text> {
  if regions.is_empty() { return ["No material has been measured."] }
  regions.keys().sorted().map(material => "{material}: {regions[material].regions[none].bounds()}")
}

// Works out each material's linear regions from its amplitude sweeps.
import ./materials { Regions, label }
import ./profile { Profile }
import ./region { Region, Tolerance }
import ./sweeps_csv { SweepsByMaterial, SweepsByTemperature, read_sweeps }
import ./temperature { Celsius }

// Why a sweep whose rows are all good can't be used. A `sweep_label` names it as `label` does.
pub type BadSweep = no_plateau(sweep_label: Text) | one_point(line: Int, sweep_label: Text)

pub BadSweep is Shown {
  fn text(self) -> Text {
    match self {
      :no_plateau(sweep_label) =>
        "the modulus of {sweep_label} at its lowest strain must be above 0"
      :one_point(line, sweep_label) => "line {line}: the sweep of {sweep_label} has only one point"
    }
  }
}

pub fn read_regions(text: Str, tolerance: Tolerance) -> Regions {
  // Each material that was measured has the regions of its own sweeps, and no other has any.
  claim if succeeds {
    last read_sweeps(text) returned measured and every material: Text {
      if measured.get(material) is some(sweeps) {
        result.has(material) and is_profile_of(result[material], sweeps, tolerance)
      } else {
        not result.has(material)
      }
    }
  }

  // No row is alone in its sweep, as one with a slip in its name or its temperature would be.
  claim if succeeds {
    last read_sweeps(text) returned measured and every _, sweeps in measured {
      every _, sweep in sweeps { sweep.points.size >= 2 }
    }
  }

  measured = read_sweeps(text)
  var regions = Regions()
  for material, sweeps in measured { regions[material] = profile_of(material, sweeps, tolerance) }
  if first_lone_row(measured) is some((line, lone)) { fail BadSweep.one_point(line, lone) }
  regions
}

// Returns the earliest line whose sweep has no other, and that sweep's label.
fn first_lone_row(measured: SweepsByMaterial) -> (Int, Text)? {
  claim (result is none) == every _, sweeps in measured {
    every _, sweep in sweeps { sweep.points.size >= 2 }
  }

  var first: (Int, Text)? = none
  for material, sweeps in measured {
    for temperature, sweep in sweeps {
      if sweep.points.size >= 2 { continue }
      if first is some((line, _)) and line < sweep.first_line { continue }
      first = (sweep.first_line, label(material, temperature))
    }
  }

  first
}

spec fn is_profile_of(profile: Profile, sweeps: SweepsByTemperature, tolerance: Tolerance) -> Bool {
  every temperature: Celsius? {
    if sweeps.get(temperature) is some(sweep) {
      profile.regions.has(temperature)
        and region.linear_region(sweep.points, tolerance) == profile.regions[temperature]
    } else {
      not profile.regions.has(temperature)
    }
  }
}

fn profile_of(material: Str, sweeps: SweepsByTemperature, tolerance: Tolerance) -> Profile {
  claim if succeeds { is_profile_of(result, sweeps, tolerance) }

  var regions = Map<Celsius?, Region>()
  for temperature, sweep in sweeps {
    regions[temperature] = region.linear_region(sweep.points, tolerance)
      else fail BadSweep.no_plateau(label(material, temperature))
  }

  Profile(regions)
}

// Steps and regions that several modules' tests use.
import ./materials { Material, Regions }
import ./profile { Profile }
import ./region { Region, Strain }
import ./step { AmplitudeSweep, Conditioning, FrequencySweep, Seconds, Step }
import ./temperature { Celsius }

// Each sweep is a temperature and its region's bounds.
pub fn profile(sweeps: [(Celsius?, Strain, Strain)]) -> Profile {
  Profile(Map.of(sweeps, ((temperature, low, high)) => (temperature, Region { low, high })))
}

pub fn regions() -> Regions {
  Map.of_pairs([("gel", profile([(none, 100, 10_000)])), ("wax", profile([(none, 10, 50)]))])
}

pub fn regions_by_temperature() -> Regions {
  gel = profile([(80, 200, 1000), (25, 100, 10_000), (100, 1000, 5000), (-5, 50, 90)])
  Map.of_pairs([("gel", gel), ("wax", profile([(25, 10, 500)]))])
}

pub fn conditioning(duration_s: Seconds) -> Step {
  :conditioning(Conditioning { temperature_c: 25, duration_s })
}

pub fn conditioning_at(temperature_c: Celsius) -> Step {
  :conditioning(Conditioning { temperature_c, duration_s: 60 })
}

pub fn amplitude(material: Material) -> Step {
  :amplitude(AmplitudeSweep {
    material,
    frequency_hz: 1,
    start_strain_ppm: 10,
    end_strain_ppm: 1_000_000,
  })
}

pub fn frequency(material: Material, strain_ppm: Strain) -> Step {
  :frequency(FrequencySweep { material, strain_ppm, start_hz: 100, end_hz: 0.1 })
}

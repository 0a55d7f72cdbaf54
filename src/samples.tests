// Steps and regions that several modules' tests use.
import ./materials { Material, Regions }
import ./region { Region, Strain }
import ./step { AmplitudeSweep, Conditioning, FrequencySweep, Seconds, Step }

pub fn regions() -> Regions {
  Map.of_pairs([("gel", Region { low: 100, high: 10_000 }), ("wax", Region { low: 10, high: 50 })])
}

pub fn conditioning(duration_s: Seconds) -> Step {
  :conditioning(Conditioning { temperature_c: 25, duration_s })
}

pub fn amplitude(material: Material) -> Step {
  :amplitude(AmplitudeSweep {
    material,
    frequency_hz: 1,
    start_strain_ppm: 10,
    end_strain_ppm: 1_000_000,
  })
}

pub fn frequency(material: Material, strain_ppm: Strain) -> Step {
  :frequency(FrequencySweep { material, strain_ppm, start_hz: 100, end_hz: 0.1 })
}

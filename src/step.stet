// The kinds of step, and the rule that a frequency sweep stays inside its linear region.
import json { Json }
import ./materials { Material, Regions }
import ./region { Region, Strain }
import ./temperature { Celsius, degrees }

pub type Hertz = Decimal(6)
pub type Frequency = Hertz where it > 0, "must be above 0"
pub type Seconds = Int where it >= 1, "must be 1 or more"

pub data Conditioning { temperature_c: Celsius, duration_s: Seconds }

pub data AmplitudeSweep {
  material: Material,
  frequency_hz: Frequency,
  start_strain_ppm: Strain,
  end_strain_ppm: Strain,
}

pub data FrequencySweep {
  material: Material,
  strain_ppm: Strain,
  start_hz: Frequency,
  end_hz: Frequency,
}

pub type Step = conditioning(Conditioning) | amplitude(AmplitudeSweep) | frequency(FrequencySweep)

pub Step is Json { tag = :member("kind") }

pub type Kind = conditioning | amplitude | frequency

pub fn Step.kind(self) -> Kind {
  match self {
    :conditioning(_) => :conditioning
    :amplitude(_) => :amplitude
    :frequency(_) => :frequency
  }
}

pub fn Step.summary(self) -> Text {
  match self {
    :conditioning(hold) => "conditioning at {degrees(hold.temperature_c)} C for {hold.duration_s} s"
    :amplitude(sweep) => "amplitude sweep of {sweep.material} at {hertz(sweep.frequency_hz)} Hz, "
      + "from {sweep.start_strain_ppm} to {sweep.end_strain_ppm} ppm"
    :frequency(sweep) => "frequency sweep of {sweep.material} at {sweep.strain_ppm} ppm, "
      + "from {hertz(sweep.start_hz)} to {hertz(sweep.end_hz)} Hz"
  }
}

pub fn hertz(frequency: Frequency) -> Text { frequency.text().without_trailing_zeros() }

pub type Rejection =
  | unmeasured(material: Text)
  | outside(material: Text, strain: Strain, region: Region)

pub Rejection is Shown {
  fn text(self) -> Text {
    match self {
      :unmeasured(material) => "no amplitude sweep has been measured for {material}"
      :outside(material, strain, region) =>
        "{strain} ppm is outside the linear region of {material}, {region.bounds()}"
    }
  }
}

// Only a frequency sweep needs a region. An amplitude sweep is how a new material gets one.
pub spec fn is_meaningful(step: Step, regions: Regions) -> Bool {
  if step is :frequency(sweep) {
    regions.get(sweep.material) is some(region) and region.low <= sweep.strain_ppm <= region.high
  } else {
    true
  }
}

pub fn Step.rejection(self, regions: Regions) -> Rejection? {
  claim (result is none) == is_meaningful(self, regions)

  // A strain that's outside a region is rejected with that region.
  claim if result is some(rejection) and self is :frequency(sweep) {
    if regions.get(sweep.material) is some(region) {
      rejection == :outside(sweep.material, sweep.strain_ppm, region)
    }
  }

  :frequency(sweep) = self else return none
  region = regions.get(sweep.material) else return :unmeasured(sweep.material)
  if region.contains(sweep.strain_ppm) { return none }
  :outside(sweep.material, sweep.strain_ppm, region)
}

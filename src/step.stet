// The kinds of step, and the rule that a frequency sweep stays inside its linear region.
import json { Json }
import ./materials { Material, Regions, label }
import ./profile { Gap }
import ./region { Region, Strain }
import ./temperature { Celsius, degrees }

pub type Hertz = Decimal(6)
pub type Frequency = Hertz where it > 0, "must be above 0"
pub type Seconds = Int where it >= 1, "must be 1 or more"

pub data Conditioning { temperature_c: Celsius, duration_s: Seconds }

pub data AmplitudeSweep {
  material: Material,
  frequency_hz: Frequency,
  start_strain_ppm: Strain,
  end_strain_ppm: Strain,
}

pub data FrequencySweep {
  material: Material,
  strain_ppm: Strain,
  start_hz: Frequency,
  end_hz: Frequency,
}

pub type Step = conditioning(Conditioning) | amplitude(AmplitudeSweep) | frequency(FrequencySweep)

pub Step is Json { tag = :member("kind") }

pub type Kind = conditioning | amplitude | frequency

pub fn Step.kind(self) -> Kind {
  match self {
    :conditioning(_) => :conditioning
    :amplitude(_) => :amplitude
    :frequency(_) => :frequency
  }
}

pub fn Step.summary(self) -> Text {
  match self {
    :conditioning(hold) => "conditioning at {degrees(hold.temperature_c)} C for {hold.duration_s} s"
    :amplitude(sweep) => "amplitude sweep of {sweep.material} at {hertz(sweep.frequency_hz)} Hz, "
      + "from {sweep.start_strain_ppm} to {sweep.end_strain_ppm} ppm"
    :frequency(sweep) => "frequency sweep of {sweep.material} at {sweep.strain_ppm} ppm, "
      + "from {hertz(sweep.start_hz)} to {hertz(sweep.end_hz)} Hz"
  }
}

pub fn hertz(frequency: Frequency) -> Text { frequency.text().without_trailing_zeros() }

pub type Rejection =
  | unmeasured(material: Text)
  | no_region(material: Text, gap: Gap)
  // It has no temperature if the region is the same at every one.
  | outside(material: Text, temperature: Celsius?, strain: Strain, region: Region)

pub Rejection is Shown {
  fn text(self) -> Text {
    match self {
      :unmeasured(material) => "no amplitude sweep has been measured for {material}"
      :no_region(_, :unset) => "no conditioning step before it sets the temperature"
      :no_region(material, :beyond(temperature, lowest, highest)) =>
        "{material} has no linear region at {degrees(temperature)} C: " + measured(lowest, highest)
      :no_region(material, :disjoint(temperature, below, above)) =>
        "{material} has no linear region at {degrees(temperature)} C: "
          + "those at {degrees(below)} and {degrees(above)} C don't overlap"
      :outside(material, temperature, strain, region) =>
        "{strain} ppm is outside the linear region of {label(material, temperature)}, "
          + region.bounds()
    }
  }
}

fn measured(lowest: Celsius, highest: Celsius) -> Text {
  if lowest == highest { return "it was measured only at {degrees(lowest)} C" }
  "it was measured from {degrees(lowest)} to {degrees(highest)} C"
}

// Only a frequency sweep needs a region. An amplitude sweep is how a new material gets one.
pub spec fn is_meaningful(step: Step, regions: Regions, temperature: Celsius?) -> Bool {
  if step is :frequency(sweep) {
    regions.get(sweep.material) is some(profile) and profile.allows(temperature, sweep.strain_ppm)
  } else {
    true
  }
}

// `temperature` is the one that the steps before this one set.
pub fn Step.rejection(self, regions: Regions, temperature: Celsius?) -> Rejection? {
  claim (result is none) == is_meaningful(self, regions, temperature)

  // A strain that's outside a region is rejected with that region.
  claim if result is some(rejection) and self is :frequency(sweep) {
    if regions.get(sweep.material) is some(profile)
        and profile.region_at(temperature) returns region {
      rejection is :outside(material, _, strain, bounds)
        and (material, strain, bounds) == (sweep.material, sweep.strain_ppm, region)
    }
  }

  :frequency(sweep) = self else return none
  profile = regions.get(sweep.material) else return :unmeasured(sweep.material)
  region = profile.region_at(temperature) catch gap { return :no_region(sweep.material, gap) }
  if region.contains(sweep.strain_ppm) { return none }
  :outside(sweep.material, profile.shown(temperature), sweep.strain_ppm, region)
}

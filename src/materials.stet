// The materials that the lab has measured, and their linear regions.
import unicode
import ./profile { Profile }
import ./temperature { Celsius, degrees }

// A name has to come back unchanged from a line of a step's settings, and be safe to print.
pub type Material = Text
  where is_name(it), "must be a name, with no control characters and no spaces around it"

fn is_name(text: Str) -> Bool {
  not text.is_empty()
    and unicode.trim(text) == text
    and not text.chars.any(c => c.is_unsafe_to_print())
}

pub type Regions = Map<Text, Profile>

// Such as "gel at 25 C", or just "gel".
pub fn label(material: Str, temperature: Celsius?) -> Text {
  if temperature is some(set) { "{material} at {degrees(set)} C" } else { material }
}

pub fn depend_on_temperature(regions: Regions) -> Bool {
  regions.any((_, profile) => profile.depends_on_temperature())
}

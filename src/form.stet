// A step's settings as the technician edits them: a line of `name = value` for each.
import unicode
import ./materials { Material }
import ./step { AmplitudeSweep, Conditioning, Frequency, FrequencySweep, Hertz, Kind, Step, hertz }
import ./temperature { Celsius, celsius_rule, degrees, read_celsius }

fn names(kind: Kind) -> List<Text> {
  match kind {
    :conditioning => ["temperature_c", "duration_s"]
    :amplitude => ["material", "frequency_hz", "start_strain_ppm", "end_strain_ppm"]
    :frequency => ["material", "strain_ppm", "start_hz", "end_hz"]
  }
}

// These are in the order of `names`.
fn values(step: Step) -> List<Text> {
  match step {
    :conditioning(hold) => [degrees(hold.temperature_c), "{hold.duration_s}"]
    :amplitude(sweep) => [
      sweep.material,
      hertz(sweep.frequency_hz),
      "{sweep.start_strain_ppm}",
      "{sweep.end_strain_ppm}",
    ]
    :frequency(sweep) => [
      sweep.material,
      "{sweep.strain_ppm}",
      hertz(sweep.start_hz),
      hertz(sweep.end_hz),
    ]
  }
}

// A new step has no default values, so that none gets into a protocol unnoticed.
pub fn blank(kind: Kind) -> Text { names(kind).map(name => "{name} = \n").join("") }

pub fn filled(step: Step) -> Text {
  settings = values(step)
  var text = ""
  for index, name in names(step.kind()) { text.add("{name} = {settings[index]}\n") }
  text
}

pub type Mistake =
  | not_a_setting(line: Text)
  | unknown(name: Text)
  | repeated(name: Text)
  | missing(name: Text)
  | invalid(name: Text, expected: Text)
  | garbled(name: Text)

pub Mistake is Shown {
  fn text(self) -> Text {
    match self {
      :not_a_setting(line) => "expected name = value, but found: {line}"
      :unknown(name) => "this kind of step has no setting called {name}"
      :repeated(name) => "{name} is set twice"
      :missing(name) => "{name} needs a value"
      :invalid(name, expected) => "{name} must be {expected}"
      :garbled(name) => "{name} has a character that couldn't be read; your editor must write UTF-8"
    }
  }
}

// Returns the lines that aren't blank or comments. A comment is a whole line, since a material's
// name may have a # in it.
pub fn setting_lines(text: Str) -> List<Str> {
  lines = text.trim_prefix("\u{feff}").lines().map(line => unicode.trim(line))
  lines.filter(line => not line.is_empty() and not line.starts_with("#"))
}

pub fn parse(kind: Kind, text: Str) -> Step {
  claim if succeeds { result.kind() == kind }

  settings = Settings.read(kind, text)
  match kind {
    :conditioning => :conditioning(Conditioning {
      temperature_c: settings.temperature("temperature_c"),
      duration_s: settings.whole_number("duration_s"),
    })
    :amplitude => :amplitude(AmplitudeSweep {
      material: settings.new_material("material"),
      frequency_hz: settings.frequency("frequency_hz"),
      start_strain_ppm: settings.whole_number("start_strain_ppm"),
      end_strain_ppm: settings.whole_number("end_strain_ppm"),
    })
    :frequency => :frequency(FrequencySweep {
      material: settings.material("material"),
      strain_ppm: settings.whole_number("strain_ppm"),
      start_hz: settings.frequency("start_hz"),
      end_hz: settings.frequency("end_hz"),
    })
  }
}

type Settings { values: Map<Text, Text> }

fn Settings.read(kind: Kind, text: Str) -> Settings {
  var found = Map<Text, Text>()
  for line in setting_lines(text) {
    (before, some(after)) = line.cut('=') else fail Mistake.not_a_setting(line)
    name = unicode.trim(before)
    if not names(kind).has(name) { fail Mistake.unknown(name) }
    if found.has(name) { fail Mistake.repeated(name) }
    found[name] = unicode.trim(after)
  }

  for name in names(kind) {
    if found.get(name) is none | some("") { fail Mistake.missing(name) }
  }

  Settings { values: found }
}

fn Settings.material(self, name: Str) -> Material {
  Material.of(@values[name]) else fail Mistake.invalid(name, "a name with no control characters")
}

// For a material that needn't have been measured, so that nothing else would notice a garbled name.
// Bytes that aren't UTF-8 are read as U+FFFD.
fn Settings.new_material(self, name: Str) -> Material {
  if @values[name].contains("\u{fffd}") { fail Mistake.garbled(name) }
  @material(name)
}

fn Settings.whole_number(self, name: Str) -> Int {
  claim if succeeds { result >= 1 }

  if @values[name].to_int() is some(number) and number >= 1 { return number }
  fail Mistake.invalid(name, "a whole number from 1 to {Int.max_value()}")
}

fn Settings.temperature(self, name: Str) -> Celsius {
  read_celsius(@values[name]) else fail Mistake.invalid(name, celsius_rule)
}

fn Settings.frequency(self, name: Str) -> Frequency {
  if Hertz.read(@values[name]) is some(number) and Frequency.of(number) is some(valid) {
    return valid
  }

  fail Mistake.invalid(name, "a number above 0, with at most 6 decimal places")
}

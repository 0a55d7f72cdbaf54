// Reads the lab's CSV, and sorts its rows into amplitude sweeps.
import csv
import ./materials { Material, label }
import ./modulus { Modulus, modulus_rule }
import ./region { Points, Strain }
import ./set_points { SetPoint, SetPoints }
import ./spelling { LookAlike, Names }
import ./temperature { Celsius, celsius_rule, degrees, read_celsius }

// One amplitude sweep: the rows of one material at one temperature.
pub data Sweep { first_line: Int, points: Points }

// Without the column temperature_c, a material has just one sweep, which is under none.
pub type SweepsByTemperature = Map<Celsius?, Sweep>
pub type SweepsByMaterial = Map<Text, SweepsByTemperature>

// Decimals are read as text, since instruments write 1.2e3, which csv doesn't take for one.
data Row { material: Material, temperature_c: Text?, strain_ppm: Strain, storage_modulus_pa: Text }

Row is csv.Csv

const row_options = csv.RecordOptions { trim_cells: true, allow_missing: ["temperature_c"] }

fn Row.temperature(self) -> Celsius? { read_celsius(try @temperature_c) }

// A row whose cells have all been read.
data Point {
  line: Int,
  material: Material,
  temperature: Celsius?,
  strain: Strain,
  modulus: Modulus,
}

fn Point.sweep_label(self) -> Text { label(@material, @temperature) }

// A `sweep_label` names a sweep as `label` does.
pub type Unusable =
  | spans_lines(line: Int)
  | look_alike_column(name: Text)
  | bad_modulus(line: Int)
  | bad_temperature(line: Int)
  | repeated(line: Int, sweep_label: Text, strain: Int)
  | too_close(line: Int, sweep_label: Text, earlier: SetPoint)
  | look_alike(line: Int, material: Text, earlier: LookAlike)

pub Unusable is Shown {
  fn text(self) -> Text {
    match self {
      :spans_lines(line) => "line {line}: a quoted cell runs on to the next line"
      :look_alike_column(name) => "{name} looks like the column temperature_c"
      :bad_modulus(line) => "line {line}: storage_modulus_pa must be {modulus_rule}"
      :bad_temperature(line) => "line {line}: temperature_c must be {celsius_rule}"
      :repeated(line, sweep_label, strain) =>
        "line {line}: {sweep_label} already has a point at {strain} ppm"
      :too_close(line, sweep_label, earlier) =>
        "line {line}: {sweep_label} is less than 1 C from the "
          + "{degrees(earlier.temperature)} C on line {earlier.line}"
      :look_alike(
        line, material, earlier,
      ) => "line {line}: {material} looks like the name on line {earlier.line}, "
        + if earlier.has_other_case { "apart from its case" } else { "but has other characters" }
    }
  }
}

pub fn read_sweeps(text: Str) -> SweepsByMaterial {
  claim if succeeds {
    last read_rows(text) returned measured and identical(result, measured)
  }

  // No row is hidden in a cell of the header.
  claim if succeeds {
    csv.named_reader(text, ',') returns header and is_one_line(header.names)
  }

  check_header(text)
  read_rows(text)
}

fn check_header(text: Str) {
  var rows = csv.named_reader(text, ',')
  check_one_line(rows.names, rows.line)

  // If a look-alike were ignored, the sweeps at all its temperatures would be merged.
  var reserved = Names()
  _ = reserved.add("temperature_c", rows.line)
  for column in columns(rows.names) {
    if column != "temperature_c" and reserved.look_alike(column) is not none {
      fail Unusable.look_alike_column(column)
    }
  }

  // csv refuses a missing or doubled column as it decodes the first row. If there's none, decoding
  // the whole text gets the same refusal.
  if not rows.next() { _ = csv.decode<Row>(text, ',', row_options) }
}

// A Row can't tell a blank cell from a missing column.
fn has_temperature_column(names: [Text]) -> Bool { columns(names).has("temperature_c") }

// Trims the header's names as csv does.
fn columns(names: [Text]) -> List<Str> { names.map(name => name.trim_chars(blank)) }

const blank = ascii_set(" \t")

// CSV allows such a cell, but two ditto marks would make one of all the rows between them.
fn check_one_line(cells: [Text], line: Int) {
  if cells.any(cell => cell.has('\n') or cell.has('\r')) { fail Unusable.spans_lines(line) }
}

spec fn is_one_line(cells: [Text]) -> Bool {
  every cell in cells { not cell.has('\n') and not cell.has('\r') }
}

fn read_rows(text: Str) -> SweepsByMaterial {
  // Each row that's read is a point in the sweep of its own material and temperature.
  claim if succeeds {
    every csv.Reader.decode<Row>(_, _) returned row { has_point(result, row) }
  }

  // A sweep has no other points.
  claim if succeeds {
    every material, sweeps in result {
      every temperature, sweep in sweeps {
        every strain, _ in sweep.points { was_read(material, temperature, strain) }
      }
    }
  }

  // A sweep that holds at every temperature is never mixed in with those that have one.
  claim if succeeds {
    last has_temperature_column returned has_temperatures
      and every material: Text, temperature: Celsius? {
        if has_sweep(result, material, temperature) {
          (temperature is not none) == has_temperatures
        }
      }
  }

  // No row is skipped. The header and the end of the text each take one call of `next`.
  claim if succeeds {
    last csv.Reader.next returned false
      and csv.Reader.decode<Row> never failed
      and csv.Reader.decode<Row>.calls.size == csv.Reader.next.calls.size - 2
  }

  // Nor is one hidden in another row's cell.
  claim before csv.Reader.decode<Row>(reader, _) { is_one_line(reader.row) }

  var measured = SweepsByMaterial(), rows = csv.named_reader(text, ',')
  var near_misses = NearMisses { names: Names(), set_points: SetPoints() }
  has_temperatures = has_temperature_column(rows.names)
  while rows.next() {
    invariant every csv.Reader.decode<Row>(_, _) returned row { has_point(measured, row) }
    invariant every material: Text, temperature: Celsius?, strain: Strain {
      if modulus_at(measured, material, temperature, strain) is not none {
        was_read(material, temperature, strain)
      }
    }

    invariant every material: Text, temperature: Celsius? {
      if has_sweep(measured, material, temperature) {
        (temperature is not none) == has_temperatures
      }
    }

    point = read_point(rows, has_temperatures)
    near_misses.check(point, measured)
    if not add_point(edit measured, point) {
      fail Unusable.repeated(point.line, point.sweep_label(), point.strain)
    }
  }

  measured
}

// Refuses a row that's bad in itself, whatever the others are.
fn read_point(rows: csv.Reader, has_temperatures: Bool) -> Point {
  check_one_line(rows.row, rows.line)
  row = rows.decode<Row>(row_options)
  modulus = Modulus.read(row.storage_modulus_pa) else fail Unusable.bad_modulus(rows.line)
  temperature = row.temperature()
  if (temperature is not none) != has_temperatures { fail Unusable.bad_temperature(rows.line) }
  Point { line: rows.line, material: row.material, temperature, strain: row.strain_ppm, modulus }
}

// The names and temperatures so far, which a new sweep's must be told apart from.
type NearMisses { names: Names, set_points: SetPoints }

// Refuses a point that would start a sweep of its own, though it's probably of an earlier one. That
// sweep would miss it, and its region might come out too wide.
fn NearMisses.check(edit self, point: Point, measured: SweepsByMaterial) {
  if not measured.has(point.material) and @names.add(point.material, point.line) is some(earlier) {
    fail Unusable.look_alike(point.line, point.material, earlier)
  }

  if point.temperature is some(set)
      and not has_sweep(measured, point.material, set)
      and @set_points.add(point.material, set, point.line) is some(earlier) {
    fail Unusable.too_close(point.line, point.sweep_label(), earlier)
  }
}

fn has_sweep(measured: SweepsByMaterial, material: Str, temperature: Celsius?) -> Bool {
  measured.get(material) is some(sweeps) and sweeps.has(temperature)
}

// Returns false if its sweep already has a point at that strain.
fn add_point(edit measured: SweepsByMaterial, point: Point) -> Bool {
  claim result
    == (modulus_at(old measured, point.material, point.temperature, point.strain) is none)
  claim if result {
    every m: Text, t: Celsius?, s: Strain {
      modulus_at(measured, m, t, s)
        == if m == point.material and t == point.temperature and s == point.strain {
          point.modulus
        } else {
          modulus_at(old measured, m, t, s)
        }
    }
  }

  claim every m: Text, t: Celsius? {
    has_sweep(measured, m, t)
      == (has_sweep(old measured, m, t) or (m == point.material and t == point.temperature))
  }

  edit sweeps = measured.get_or_insert(point.material, SweepsByTemperature())
  edit sweep =
    sweeps.get_or_insert(point.temperature, Sweep { first_line: point.line, points: Points() })
  sweep.points.put(point.strain, point.modulus) is none
}

spec fn modulus_at(
  measured: SweepsByMaterial,
  material: Str,
  temperature: Celsius?,
  strain: Strain,
) -> Modulus? {
  sweeps = try measured.get(material)
  (try sweeps.get(temperature)).points.get(strain)
}

spec fn has_point(measured: SweepsByMaterial, row: Row) -> Bool {
  modulus_at(measured, row.material, row.temperature(), row.strain_ppm) is some(modulus)
    and Modulus.read(row.storage_modulus_pa) == modulus
}

spec fn was_read(material: Str, temperature: Celsius?, strain: Int) -> Bool {
  any csv.Reader.decode<Row>(_, _) returned row {
    row.material == material and row.temperature() == temperature and row.strain_ppm == strain
  }
}

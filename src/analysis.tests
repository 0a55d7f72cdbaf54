// These go from a CSV's text to its listing, so they cover src/sweeps_csv.stet too.
import unicode
import ./materials { Material }
import ./region_listing { describe, describe_at }
import ./sweeps_csv { Unusable }

const header = "material,strain_ppm,storage_modulus_pa\n"

fn described(text: Str) -> Text {
  describe(read_regions(text, 5)).join("; ") catch e { "{e}" }
}

// Gives each sweep two points, and the region 10 to 20 ppm. A sweep is the first cells of its rows.
fn flat(sweeps: [Text]) -> Text { sweeps.map(sweep => "{sweep},10,5\n{sweep},20,5\n").join("") }

test "each material gets its own region, however the rows are mixed" {
  expect described(header + "wax,50,9\ngel,1000,96\ngel,100,100\nwax,5,9.2\ngel,5000,60\n")
    == "gel: 100 to 1000 ppm; wax: 5 to 50 ppm"
}

test "an instrument's export may have other columns, spaces, exponents and CR LF" {
  text = "\u{feff}strain_ppm, note, storage_modulus_pa, material\r\n10, a, 1.2e3, gel A\r\n20, , 1190, gel A\r\n"
  expect described(text) == "gel A: 10 to 20 ppm"
}

test "a cell may be quoted within its line" {
  rows = [
    "material,strain_ppm,storage_modulus_pa,note,temperature",
    `gel,100,1000,"fresh, 1"" plate",25.02`,
    `gel,1000,990,"""",24.98`,
    `gel,2000,500,"""",25.01`,
    "gel,10000,990,reloaded,25",
  ]
  expect described(rows.join("\r\n") + "\r\n") == "gel: 100 to 1000 ppm"
}

test "a yielded sample's modulus may be negative, but not its first" {
  expect described(header + "gel,10,5\ngel,20,-0.1\n") == "gel: 10 to 10 ppm"
  expect described(header + "gel,10,0\ngel,20,5\n")
    == "the modulus of gel at its lowest strain must be above 0"
}

test "a lab may have measured nothing yet" {
  text =
    each(header, with_temperatures, "storage_modulus_pa,material, temperature_c\t,strain_ppm\n")
  expect described(text) == "No material has been measured."
  expect describe_at(read_regions(text, 5), each(none, 25)) == ["No material has been measured."]
}

type Column = material | strain_ppm | storage_modulus_pa | temperature_c | note

test "a header is refused for the first column that it lacks, with or without rows" (
  columns: Set<Column>,
  has_rows: Bool,
) {
  var text = columns.map(column => column.name).join(",") + "\n"
  if has_rows {
    for strain in [10, 20] {
      text.add(
        columns.map(column => if column is :strain_ppm { "{strain}" } else { "5" }).join(",")
      )
      text.add("\n")
    }
  }

  needed: List<Column> = [:material, :strain_ppm, :storage_modulus_pa]
  if needed.first_where(column => not columns.has(column)) is some(missing) {
    expect described(text).starts_with("{missing.name}: there's no column with this name")
  } else {
    expect read_regions(text, 5).size == Int(has_rows)
  }
}

test "a first row that isn't one valid line is reported before a column that's missing" {
  expect described("foo,bar\n1,2,3\n")
    == "a row has a different number of cells than the header, on line 2"
  expect described("foo,bar\n\"1\n\",2\n") == "line 2: a quoted cell runs on to the next line"
  expect described("material,strain_ppm\ngel,x\n")
    == "storage_modulus_pa: there's no column with this name, on line 2"
}

test "a second point at one strain is refused" {
  expect described(header + "gel,10,5\nwax,10,5\ngel,10,6\n")
    == "line 4: gel already has a point at 10 ppm"
}

test "names that only look the same are refused, and ones that can be told apart aren't" {
  expect described(header + "gel A,10,5\nwax,10,5\ngel\u{a0}A,20,5\n")
    == "line 4: gel\u{a0}A looks like the name on line 2, but has other characters"
  expect described(header + flat(["gel", "g\u{e9}l", "w\u{200c}ax"]))
    == "gel: 10 to 20 ppm; g\u{e9}l: 10 to 20 ppm; w\u{200c}ax: 10 to 20 ppm"
}

test "a dotted and a dotless i are two letters, but I may be the capital of either" {
  expect described(header + flat(["kil", "kıl"])) == "kil: 10 to 20 ppm; kıl: 10 to 20 ppm"
  expect described(header + flat(["KIL", "KİL"])) == "KIL: 10 to 20 ppm; KİL: 10 to 20 ppm"
  expect described(header + flat(["kıl", "KİL"])) == "KİL: 10 to 20 ppm; kıl: 10 to 20 ppm"
  expect described(header + "kıl,10,5\nkil,20,5\nKİL,30,5\n")
    == "line 4: KİL looks like the name on line 3, apart from its case"
}

test "a bad cell is refused with its line and column, and is never rounded" {
  (row, column) = each(
    ("gel,10.5,5", "strain_ppm"),
    ("gel,0,5", "strain_ppm"),
    ("gel,99999999999999999999,5", "strain_ppm"),
    ("gel,10,5.0000000000000000000000000000001", "storage_modulus_pa"),
    ("gel,10,NaN", "storage_modulus_pa"),
    ("gel,10,", "storage_modulus_pa"),
    (",10,5", "material"),
    ("g\u{1b}el,10,5", "material"),
  )
  message = described(header + row)
  expect message.contains("line 2") and message.contains(column)
}

test "the 30th decimal place decides whether a point has strayed, up or down" {
  (edge, beyond) =
    each(("1.05", "1.050000000000000000000000000001"), ("0.95", "0.949999999999999999999999999999"))
  expect described(header + "gel,10,1\ngel,20,{edge}\ngel,30,{beyond}\n") == "gel: 10 to 20 ppm"
}

test "the percentage of a tiny first modulus isn't rounded" {
  expect described(header + "gel,10,20e-30\ngel,20,21e-30\ngel,30,19e-30\ngel,40,22e-30\n")
    == "gel: 10 to 30 ppm"
  expect described(header + "gel,10,19e-30\ngel,20,19e-30\ngel,30,{each(18, 20)}e-30\n")
    == "gel: 10 to 20 ppm"
}

test "the least first modulus is 1e-30" {
  expect described(header + "gel,10,1e-30\ngel,20,0\n") == "gel: 10 to 10 ppm"
  expect described(header + "gel,10,{each("-1e-30", "0.0E-40", "-0e-1000")}\ngel,20,5\n")
    == "the modulus of gel at its lowest strain must be above 0"
}

const with_temperatures = "material,temperature_c,strain_ppm,storage_modulus_pa\n"

test "a material's rows at one temperature are one sweep, however that's written" {
  rows =
    "gel,100,10,5\ngel,25,10,100\ngel,25.00,30,100\ngel,-5,7,1\ngel, 2.5e1 ,20,50\ngel,100,30,5\n"
  expect described(with_temperatures + rows + "gel,-5.0,8,0\n")
    == "gel at -5 C: 7 to 7 ppm; gel at 25 C: 10 to 10 ppm; gel at 100 C: 10 to 30 ppm"
}

test "the rules for points apply to each sweep" {
  expect described(with_temperatures + "gel,25,10,5\ngel,80,10,5\ngel,25.0,10,6\n")
    == "line 4: gel at 25 C already has a point at 10 ppm"
  expect described(with_temperatures + "gel,25,10,5\ngel,80,20,0\n")
    == "the modulus of gel at 80 C at its lowest strain must be above 0"
  expect described(with_temperatures + "gel,25,10,5\nGel,80,10,5\n")
    == "line 3: Gel looks like the name on line 2, apart from its case"
}

test "a temperature that's blank, or wouldn't do for a conditioning step, makes a bad row" {
  heading = with_temperatures.replace("temperature_c", each("temperature_c", " temperature_c\t"))
  cell = each("", " ", `""`, "-273.16", "25.001", "warm", "1e17")
  expect described(heading + "gel,{cell},10,5\n")
    == "line 2: temperature_c must be a number from -273.15 up, with at most 2 decimal places"
}

test "a column whose name can be told from temperature_c is ignored" {
  name = each("temperature", "temperature c", "temp\u{e9}rature_c", "Temperature_F")
  heading = with_temperatures.replace("temperature_c", name)
  expect described(heading + "gel,25,10,5\ngel,80,20,5\ngel,,30,5\n") == "gel: 10 to 30 ppm"
}

test "two temperatures of one material that are under 1 C apart are refused, with both lines" {
  expect described(with_temperatures + "gel,25,100,1000\ngel,25,1000,990\ngel,24.01,5000,800\n")
    == "line 4: gel at 24.01 C is less than 1 C from the 25 C on line 2"
  expect described(with_temperatures + flat(["gel,25", "gel,26", "wax,25.5"]))
    == "gel at 25 C: 10 to 20 ppm; gel at 26 C: 10 to 20 ppm; wax at 25.5 C: 10 to 20 ppm"
}

type Hundredths = Int where -300 <= it <= 300

test "temperatures are refused just if some two are too close, in any order" (
  offsets: List<Hundredths>,
) {
  center = each(-27_015, 0, Int.max_value() - 300)
  var text: Text = with_temperatures
  for index, offset in offsets + offsets { text.add("gel,{center + offset}e-2,{index + 1},5\n") }

  are_too_close = offsets.any(one => offsets.any(other => 0 < one - other < 100))
  if are_too_close {
    expect read_regions(text, 5) fails Unusable.too_close(_, _, _)
  } else {
    expect describe(read_regions(text, 5)).count(line => line.starts_with("gel"))
      == Set.of(offsets).size
  }
}

// The middle rows are where the modulus strays, so without them the region would reach 30 ppm.
fn expect_refused(name: Str, disguised: Str) {
  for (usual, odd) in [(name, disguised), (disguised, name)] {
    rows = "{usual},10,100\n{odd},20,50\n{odd},25,50\n{usual},30,100\n"
    expect read_regions(header + rows, 5) fails _
  }
}

test "no character that can't be seen takes a row away from its material" {
  (before, after) = each(("", "gel"), ("g", "el"), ("gel", ""), ("gel ", ""))
  for code in 0..0x11_0000 {
    if Char.of(u32(code)) is some(c) and unicode.is_default_ignorable(c) {
      expect_refused("gel", "{before}{c}{after}")
    }
  }
}

test "no other way of writing a letter or a space takes a row away from its material" {
  (name, disguised) = each(
    ("\u{d6}l", "O\u{308}l"),
    ("gel A", "gel\u{a0}A"),
    ("5 \u{b5}m", "5 \u{3bc}m"),
    ("5 \u{212b}", "5 \u{c5}"),
    ("filler", "\u{fb01}ller"),
    ("\u{d6}l", "O\u{200b}\u{308}l"),
  )
  expect_refused(name, disguised)
}

test "no letter's other case, however that's written, takes a row away from its material" {
  for code in 0..0x11_0000 {
    c = Char.of(u32(code)) else continue
    letter = "{c}"
    for other in [unicode.upper(letter), unicode.lower(letter), "{unicode.title_char(c)}"] {
      if other == letter { continue }
      for written in [other, unicode.nfd(other), unicode.nfkc(other), "\u{200b}{other}"] {
        expect_refused("gel{letter}", "gel{written}")
      }
    }
  }
}

test "no case that depends on the language, or on the rest of the word, takes a row away" {
  (name, disguised) = each(
    ("ışık", "IŞIK"),
    ("ipek", "İPEK"),
    ("ipek", "I\u{307}pek"),
    ("ı\u{307}pek", "İPEK"),
    ("silikon yağı", "SİLİKON YAĞI"),
    ("silikon yağı", "SILIKON YAĞI"),
    ("Gießharz", "GIESSHARZ"),
    ("Gießharz", "GIEẞHARZ"),
    ("πηλός", "ΠΗΛΌΣ"),
    ("20 \u{2103}", "20 °c"),
  )
  expect_refused(name, disguised)
}

test "any name is refused beside its own capitals or small letters" (name: Material) {
  decomposed = unicode.nfd(name)  // So that each accent stays with its own letter.
  other = each(unicode.upper(decomposed), unicode.lower(decomposed))
  if other == name { return }
  (quoted, other_quoted) = (name.replace(`"`, `""`), other.replace(`"`, `""`))
  expect_refused("\"{quoted}\"", "\"{other_quoted}\"")
}

type Sample = gel | gle | wax
type Rows = List<(Sample, Bool)> where it.size <= 16  // A row is at 26 C if it's true, or else 25.

test "measurements are refused just if a row is alone in its sweep, with the earliest such line" (
  rows: Rows,
  has_temperatures: Bool,
) {
  var text: Text = if has_temperatures { with_temperatures } else { header }, sweeps = List<Text>()
  for index, (sample, is_warm) in rows {
    temperature = if is_warm { 26 } else { 25 }
    (cell, suffix): (Text, Text) = if has_temperatures {
      (",{temperature}", " at {temperature} C")
    } else {
      ("", "")
    }

    text.add("{sample.name}{cell},{index + 1},5\n")
    sweeps.push(sample.name + suffix)
  }

  if sweeps.find_where(sweep => sweeps.count(other => other == sweep) == 1) is some(lone) {
    expect described(text) == "line {lone + 2}: the sweep of {sweeps[lone]} has only one point"
  } else {
    expect read_regions(text, 5).values().sum(found => found.regions.size) == Set.of(sweeps).size
  }
}

test "any other fault is reported before a sweep of one point" {
  (rows, reason) = each(
    ("wax,10,0\nwax,20,5\n", "the modulus of wax at its lowest strain must be above 0"),
    ("wax,10,0\n", "the modulus of wax at its lowest strain must be above 0"),
    ("wax,10,5\nwax,10,5\n", "line 4: wax already has a point at 10 ppm"),
    ("Gel,10,5\n", "line 3: Gel looks like the name on line 2, apart from its case"),
  )
  expect described(header + "gel,10,5\n" + rows) == reason
}

test "a cell that spans lines is refused wherever it is, with the line where its row starts" {
  var rows: List<List<Text>> = [
    ["material", "temperature_c", "strain_ppm", "storage_modulus_pa", "note"],
    ["gel", "25", "10", "5", "fresh"],
    ["gel", "25", "20", "5", ""],
  ]
  (row, column, line_break) = (each(0..3), each(0..5), each("\n", "\r\n", "\r"))
  rows[row][column] = "\"{rows[row][column]}{line_break}{each("", "gel,25,15,1,")}\""

  // Each row comes after a blank line.
  expect described(rows.map(cells => "\n{cells.join(",")}\n").join(""))
    == "line {2 * row + 2}: a quoted cell runs on to the next line"
}

// Tries the character in place of each one of the column's name, and at each place in it.
fn expect_like_materials(c: Char) {
  column = "temperature_c"
  for at in 0..=column.size {
    for rest in [at, min(at + 1, column.size)] {
      name = "{column[..at]}{c}{column[rest..]}"
      if name == column or Material.of(name) is none { continue }
      is_refused = described(header + flat([column, name])).contains("looks like the name")
      expect described(header.replace("\n", ",{name}\n") + "gel,10,5,25\ngel,20,5,80\n")
        == if is_refused {
          "{name} looks like the column temperature_c"
        } else {
          "gel: 10 to 20 ppm"
        }
    }
  }
}

test "a column is taken for temperature_c just if a material of that name would be" {
  for code in 0..0x2_0000 {
    c = Char.of(u32(code)) else continue
    if c is ',' | '"' { continue }
    is_near = code < 0x500 or unicode.nfkc("{c}").is_ascii() or unicode.is_default_ignorable(c)
    if is_near { expect_like_materials(c) }
  }
}

test "a look-alike column is refused with or without rows, and beside the real one" {
  name = each("TEMPERATURE_C", "\u{3000}temperature_c", "temperature_c\u{200e}")
  heading = "{each(header, with_temperatures).trim()}, {name}\t\n"
  rows = if heading.starts_with(header.trim()) { "gel,10,5,25\n" } else { "gel,25,10,5,25\n" }
  expect described(heading + each("", rows)) == "{name} looks like the column temperature_c"
}

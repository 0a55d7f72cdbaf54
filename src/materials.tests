const header = "material,strain_ppm,storage_modulus_pa\n"

fn described(text: Str) -> Text {
  describe(read_regions(text, 5)).join("; ") catch e { "{e}" }
}

test "each material gets its own region, however the rows are mixed" {
  expect described(header + "wax,50,9\ngel,1000,96\ngel,100,100\nwax,5,9.2\ngel,5000,60\n")
    == "gel: 100 to 1000 ppm; wax: 5 to 50 ppm"
}

test "an instrument's export may have other columns, spaces, exponents and CR LF" {
  text = "\u{feff}strain_ppm, note, storage_modulus_pa, material\r\n10, a, 1.2e3, gel A\r\n20, , 1190, gel A\r\n"
  expect described(text) == "gel A: 10 to 20 ppm"
}

test "a yielded sample's modulus may be negative, but not its first" {
  expect described(header + "gel,10,5\ngel,20,-0.1\n") == "gel: 10 to 10 ppm"
  expect described(header + "gel,10,0\ngel,20,5\n")
    == "the modulus of gel at its lowest strain must be above 0"
}

test "a lab may have measured nothing yet" {
  expect described(each("", header)) == "No material has been measured."
}

test "a second point at one strain is refused" {
  expect described(header + "gel,10,5\nwax,10,5\ngel,10,6\n")
    == "line 4: gel already has a point at 10 ppm"
}

test "a bad cell is refused with its line and column, and is never rounded" {
  (row, column) = each(
    ("gel,10.5,5", "strain_ppm"),
    ("gel,0,5", "strain_ppm"),
    ("gel,99999999999999999999,5", "strain_ppm"),
    ("gel,10,5.0000001", "storage_modulus_pa"),
    ("gel,10,NaN", "storage_modulus_pa"),
    ("gel,10,", "storage_modulus_pa"),
    (",10,5", "material"),
    ("g\u{1b}el,10,5", "material"),
  )
  message = described(header + row)
  expect message.contains("line 2") and message.contains(column)
}

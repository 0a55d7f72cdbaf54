// Measurements that are accepted, and those that are refused.
import server/scenarios { CommandResult, read_file, run_command, write_file }
import /src/main {
  enter, gel_settings, in_lab, lines, narrowed, start_at_terminal, sweeps, three_steps, type_in,
  will_type,
}

const bad_modulus = "storage_modulus_pa must be a number below 9e12, with at most 30 decimal places"

// Lists the regions of these measurements, in a new protocol.
fn list_regions(heading: Str, rows: [Text]) -> CommandResult {
  write_file("sweeps.csv", "material,{heading},storage_modulus_pa\n" + lines(rows))
  run_command("new.json sweeps.csv --tolerance 5", input: "regions\n")
}

// Checks that these measurements stop a start, and stop a save without changing the regions.
fn expect_unusable(measurements: Str, reason: Str) {
  run = start_at_terminal()
  _ = enter(run, "delete 1")
  write_file("sweeps.csv", measurements)
  expect type_in("regions")
    == CommandResult { exit_code: 2, stderr: "oscillate: sweeps.csv: {reason}\n" }

  expect enter(run, "save\nsave!") == "error: not saved: sweeps.csv: {reason}\n".repeat(2)
  expect read_file("p.json") == three_steps
  expect enter(run, "regions") == "gel: 100 to 10000 ppm\nwax: 10 to 50 ppm\n"
}

test "moduli are accepted as the rheometer writes them" with scenarios {
  in_lab(() => {
    expect list_regions("strain_ppm", [
      "gel,100,1.20345E+02", "gel,1000,1.19872E+02", "gel,10000,1.16210E+02",
      "gel,100000,4.10233E+01", "gel,1000000,3.21456E-03", "gel,5000000,-7.65432E-05",
    ]) == CommandResult { stdout: "New protocol.\ngel: 100 to 10000 ppm\n" }

    expect list_regions("strain_ppm", [
      "wax,10,1234.5678901234567", "wax,50,1251.0987654321098", "wax,500,1199.3333333333333",
      "wax,5000,802.14285714285714", "wax,50000,3.2145600000000002e-05",
      "serum,1000,0.12345678901234568", "serum,10000,0.1219876543210988",
      "serum,100000,0.09876543210987654",
    ]) == CommandResult { stdout: "New protocol.\nserum: 1000 to 10000 ppm\nwax: 10 to 500 ppm\n" }

    expect list_regions("strain_ppm", [
      "gel,100,1000", "gel,1000,990.123456789123456789123456789123",
      "gel,2000,985.50000000000000000000000000000000000000000", "gel,10000,1e-30",
    ]) == CommandResult { stdout: "New protocol.\ngel: 100 to 2000 ppm\n" }
  })
}

test "long moduli don't let a bad row through" with scenarios {
  in_lab(() => {
    refusals: List<(Text, List<Text>, Text)> = [
      (
        "strain_ppm",
        ["gel,100,1000", "gel,1000,990.1234567", "gel,10000,1.5e-30"],
        "line 4: {bad_modulus}",
      ),
      ("strain_ppm", ["gel,100,1.20345678E+02", "gel,1000,NaN"], "line 3: {bad_modulus}"),
      (
        "strain_ppm",
        ["gel,100,-3.21456E-03", "gel,1000,1000.1234567"],
        "the modulus of gel at its lowest strain must be above 0",
      ),
      (
        "temperature_c,strain_ppm",
        ["gel,25,100,1000.1234567", "gel,80.123,100,100.1234567"],
        "line 3: temperature_c must be a number from -273.15 up, with at most 2 decimal places",
      ),
    ]
    for (heading, rows, reason) in refusals {
      expect list_regions(heading, rows)
        == CommandResult { exit_code: 2, stderr: "oscillate: sweeps.csv: {reason}\n" }
    }
  })
}

test "a save reads a modulus to its 30th place, and refuses a 31st" with scenarios {
  in_lab(() => {
    run = start_at_terminal()
    (modulus, answer) = each(
      ("950.{"0".repeat(29)}1", "Saved 3 steps."),
      ("949.{"9".repeat(30)}", "error: not saved: step 3: {narrowed}"),
      ("950.{"0".repeat(30)}1", "error: not saved: sweeps.csv: line 9: {bad_modulus}"),
    )
    write_file("sweeps.csv", sweeps + "\ngel,2000,{modulus}")
    expect enter(run, "save") == lines([answer])
  })
}

test "a byte-order mark inside the measurements doesn't hide the point that strays" with scenarios {
  in_lab(() => {
    // As when a second export is appended to the file.
    write_file("sweeps.csv", sweeps + "\n\u{feff}gel,2000,900\n\u{feff}gel,3000,900")
    will_type([gel_settings(10_000)])
    expect type_in("insert frequency\nsave").exit_code == 2
    expect read_file("p.json") == three_steps
  })
}

test "a capital letter in the measurements doesn't hide the point that strays" with scenarios {
  in_lab(() => {
    (rows, name): (Text, Text) = each(
      ("gel,100,1000\ngel,1000,990\nGel,5000,800\ngel,10000,950\n", "Gel"),
      ("Öl,100,20\nwax,100,5000\nöl,1000,12\nÖl,10000,19.5\n", "öl"),
    )
    write_file("sweeps.csv", "material,strain_ppm,storage_modulus_pa\n" + rows)
    expect type_in("regions") == CommandResult {
      exit_code: 2,
      stderr: "oscillate: sweeps.csv: line 4: {name} looks like the name on line 2, apart from its case\n",
    }
  })
}

test "a row that has strayed from its sweep is refused" with scenarios {
  in_lab(() => {
    name = each("g\u{435}l", "gle")
    expect_unusable(
      lines([
        "material,strain_ppm,storage_modulus_pa",
        "gel,100,1000",
        "gel,1000,990",
        "{name},2000,500",
        "gel,10000,990",
        "agar,100,70",
      ]),
      "line 4: the sweep of {name} has only one point",
    )
  })
}

test "a row that's alone at its temperature is refused" with scenarios {
  in_lab(() => {
    (rows, reason): (Text, Text) = each(
      (
        "2000,500,gel,26\n10000,990,gel,25\n",
        "line 4: the sweep of gel at 26 C has only one point",
      ),
      (
        "100,900,gel,26\n1000,700,gel,26\n100,5000,wax,25.5\n",
        "line 6: the sweep of wax at 25.5 C has only one point",
      ),
    )
    heading = "strain_ppm,storage_modulus_pa,material,temperature_c\n"
    expect_unusable(heading + "100,1000,gel,25\n1000,990,gel,25\n" + rows, reason)
  })
}

test "a repeated point is reported before an earlier row that's alone" with scenarios {
  in_lab(() => {
    expect_unusable(
      lines([
        "material,strain_ppm,storage_modulus_pa",
        "gle,100,1000",
        "wax,10,5000",
        "wax,50,4900",
        "wax,10,5100",
      ]),
      "line 5: wax already has a point at 10 ppm",
    )
  })
}

test "ditto marks don't hide the row between them" with scenarios {
  in_lab(() => {
    expect_unusable(
      """
        material,strain_ppm,storage_modulus_pa,note
        gel,100,1000,fresh
        gel,1000,990,"
        gel,2000,500,"
        gel,10000,990,reloaded
        """,
      "line 3: a quoted cell runs on to the next line",
    )
  })
}

test "a column that only looks like temperature_c doesn't merge the sweeps" with scenarios {
  in_lab(() => {
    name = each("Temperature_C", "temperature_c\u{a0}")
    expect_unusable(
      lines([
        "material,{name},strain_ppm,storage_modulus_pa",
        "gel,25,100,1000",
        "gel,25,10000,990",
        "gel,80,200,1000",
        "gel,80,1000,990",
        "gel,80,20000,400",
      ]),
      "{name} looks like the column temperature_c",
    )
  })
}

test "an empty file, or a wrong header with no rows, isn't taken for measurements" with scenarios {
  in_lab(() => {
    (text, column, hint): (Text, Text, Text) = each(
      ("", "material", ""),
      ("foo,bar\n", "material", " (no field matches 'foo' or 'bar')"),
      (
        "material,strain_ppm,loss_modulus_pa\n",
        "storage_modulus_pa",
        " (no field matches 'loss_modulus_pa')",
      ),
    )
    expect_unusable(text, "{column}: there's no column with this name{hint}, on line 1")
  })
}

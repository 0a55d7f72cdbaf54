// Measurements with the column temperature_c, and the warnings that a change can then bring.
import server/scenarios { CommandResult, read_file, write_file }
import /src/main {
  conditioning, enter, frequency, gel_settings, gel_summary, gel_sweep, in_lab, lines,
  protocol_json, question, start_at_terminal, stopped, sweeps, type_in, will_type,
}
import /src/samples { conditioning_at }
import /src/step { Step }

// At 5%, gel's regions are 50 to 90 ppm at -5 C, 100 to 10000 at 25 C, 200 to 1000 at 80 C and 1000
// to 5000 at 100 C. Wax's is 10 to 500 ppm at 25 C.
const by_temperature = """
  material,temperature_c,strain_ppm,storage_modulus_pa
  wax,25,10,5000
  gel,80,200,100
  gel,80,1000,96
  gel,80,10000,60
  gel,25,100,1000
  gel,25.00,1000,990
  gel,25,10000,950
  gel,25,100000,400
  gel,100,1000,10
  gel,100,5000,10.5
  gel,100,50000,3
  gel,-5,50,9000
  gel,-5,90,8900
  gel,-5,1000,5000
  wax,25,500,4900
  """

// The measurements have temperatures, and the protocol has these steps.
fn in_heated_lab(steps: [Step], scene: fn()) {
  in_lab(() => {
    write_file("sweeps.csv", by_temperature)
    write_file("p.json", protocol_json(steps))
    scene()
  })
}

fn hot_then_cool() -> List<Step> {
  [conditioning_at(80), gel_sweep(500), conditioning_at(25), gel_sweep(5000)]
}

const unset = "no conditioning step before it sets the temperature"

fn too_hot(strain: Int, temperature: Int) -> Text {
  "{strain} ppm is outside the linear region of gel at {temperature} C, 200 to 1000 ppm"
}

test "regions lists each amplitude sweep, by name and then by temperature" with scenarios {
  in_heated_lab([], () => {
    expect type_in("regions") == CommandResult {
      stdout: lines([
        "Opened 0 steps.",
        "gel at -5 C: 50 to 90 ppm",
        "gel at 25 C: 100 to 10000 ppm",
        "gel at 80 C: 200 to 1000 ppm",
        "gel at 100 C: 1000 to 5000 ppm",
        "wax at 25 C: 10 to 500 ppm",
      ]),
    }
  })
}

test "regions at T gives each material's region there, if T could be a temperature" with scenarios {
  in_heated_lab([], () => {
    asked = ["25.0", "37.50", "90", "10", "-5.01", "-300"].map(word => "regions at {word}")
    expect type_in(lines(asked) + "regions") == CommandResult {
      exit_code: 1,
      stdout: """
        Opened 0 steps.
        gel at 25 C: 100 to 10000 ppm
        wax at 25 C: 10 to 500 ppm
        gel at 37.5 C: 200 to 1000 ppm
        wax at 37.5 C: none
        gel at 90 C: 1000 to 1000 ppm
        wax at 90 C: none
        gel at 10 C: none
        wax at 10 C: none
        gel at -5.01 C: none
        wax at -5.01 C: none

        """,
      stderr: lines(["error: that isn't a command; type help for the list", stopped]),
    }
  })
}

test "the temperatures may be in any column, and just 1 C apart" with scenarios {
  in_heated_lab([], () => {
    write_file(
      "sweeps.csv",
      """
        strain_ppm,storage_modulus_pa,material,temperature_c
        100,1000,gel,25
        1000,990,gel,25
        100,900,gel,26
        1000,700,gel,26
        100,5000,wax,25.5
        1000,3000,wax,25.5
        """,
    )
    expect type_in("regions\nregions at 25.5") == CommandResult {
      stdout: lines([
        "Opened 0 steps.",
        "gel at 25 C: 100 to 1000 ppm",
        "gel at 26 C: 100 to 100 ppm",
        "wax at 25.5 C: 100 to 100 ppm",
        "gel at 25.5 C: 100 to 100 ppm",
        "wax at 25.5 C: 100 to 100 ppm",
      ]),
    }
  })
}

test "without the column, regions at T prints what regions does" with scenarios {
  in_lab(() => {
    expect type_in("regions at 80") == type_in("regions")
    expect type_in("regions at -300").exit_code == 1
  })
}

test "long moduli may have temperatures" with scenarios {
  steps = [conditioning_at(40), gel_sweep(500), gel_sweep(5000)]
  in_heated_lab(steps, () => {
    write_file("sweeps.csv", lines([
      "material,temperature_c,strain_ppm,storage_modulus_pa",
      "gel,25,100,1000.1234567", "gel,25,10000,980.7654321", "gel,25,100000,400.0000001",
      "gel,80,200,1.23456E-01", "gel,80,1000,1.21987654E-01", "gel,80,10000,6.54321E-02",
    ]))
    reason = "5000 ppm is outside the linear region of gel at 40 C, 200 to 1000 ppm"
    expect type_in("regions at 40\nlist\ndelete 3\nsave\nquit\n") == CommandResult {
      stdout: lines([
        "Opened 3 steps.",
        "gel at 40 C: 200 to 1000 ppm",
        "1. conditioning at 40 C for 60 s",
        "2. frequency sweep of gel at 500 ppm, from 100 to 0.1 Hz",
        "3. {frequency} [rejected: {reason}]",
        "Deleted step 3: {frequency}",
        "Saved 2 steps.",
      ]),
      stderr: lines(["warning: step 3: {reason}"]),
    }
  })
}

test "it doesn't start with a blank temperature, or two that would split a sweep" with scenarios {
  in_heated_lab([], () => {
    (row, reason): (Text, Text) = each(
      (
        "wax,,100,5000",
        "temperature_c must be a number from -273.15 up, with at most 2 decimal places",
      ),
      ("gel,24.01,5000,800", "gel at 24.01 C is less than 1 C from the 25 C on line 6"),
    )
    write_file("sweeps.csv", by_temperature + "\n{row}")
    expect type_in("regions")
      == CommandResult { exit_code: 2, stderr: "oscillate: sweeps.csv: line 17: {reason}\n" }
  })
}

test "opening, list and save judge each sweep at its own temperature" with scenarios {
  wax = samples.frequency("wax", 500)
  verdicts: List<(Step, Text?)> = [
    (samples.frequency("oil", 300), "no amplitude sweep has been measured for oil"),
    (gel_sweep(5000), unset),
    (conditioning_at(25), none),
    (samples.amplitude("gel"), none),
    (gel_sweep(10_000), none),
    (wax, none),
    (conditioning_at(40), none),
    (gel_sweep(200), none),
    (gel_sweep(5000), too_hot(5000, 40)),
    (wax, "wax has no linear region at 40 C: it was measured only at 25 C"),
    (conditioning_at(10), none),
    (gel_sweep(90), "gel has no linear region at 10 C: those at -5 and 25 C don't overlap"),
    (conditioning_at(100.5), none),
    (gel_sweep(1000), "gel has no linear region at 100.5 C: it was measured from -5 to 100 C"),
  ]

  var stdout = "Opened 14 steps.\n", stderr = ""
  for index, (step, verdict) in verdicts {
    stdout.add("{index + 1}. {step.summary()}")
    if verdict is some(reason) {
      stdout.add(" [rejected: {reason}]")
      stderr.add("warning: step {index + 1}: {reason}\n")
    }

    stdout.add("\n")
  }

  stderr.add(lines([
    "error: not saved: step 1: no amplitude sweep has been measured for oil",
    stopped,
  ]))
  in_heated_lab(verdicts.map(((step, _)) => step), () => {
    expect type_in("list\nsave") == CommandResult { exit_code: 1, stdout, stderr }
  })
}

test "a draft's notes give the regions at its place's temperature, or say that none is set"
    with scenarios {
  in_heated_lab([gel_sweep(500), conditioning_at(40), conditioning_at(25)], () => {
    will_type([":q"])
    (command, regions): (Text, Text) = each(
      ("edit 1", "No temperature is set, since no conditioning step comes before this one."),
      ("insert 3 frequency", "gel at 40 C: 200 to 1000 ppm\n#: wax at 40 C: none"),
      ("insert frequency", "gel at 25 C: 100 to 10000 ppm\n#: wax at 25 C: 10 to 500 ppm"),
    )
    expect type_in(command).exit_code == 0
    expect (read_file("shown/1") else "").ends_with("\n#: Linear regions:\n#: {regions}\n")
  })
}

test "a draft is judged at the place that it will take" with scenarios {
  in_heated_lab([conditioning_at(25), gel_sweep(500), conditioning_at(80), gel_sweep(500)], () => {
    will_type([gel_settings(5000)])
    (command, verdict): (Text, Text?) = each(
      ("insert 1 frequency", unset),
      ("insert 2 frequency", none),
      ("insert 3 frequency", none),
      ("insert 4 frequency", too_hot(5000, 80)),
      ("insert frequency", too_hot(5000, 80)),
      ("edit 2", none),
      ("edit 4", too_hot(5000, 80)),
    )
    result = type_in("{command}\n{if verdict is none { "" } else { "n" }}\nsave")
    expect result.exit_code == 0
    expect result.stderr == (verdict.map(reason => lines(["rejected: {reason}", question])) else "")
    expect result.stdout.contains(frequency) == (verdict is none)
  })
}

test "a save goes by temperatures that were added while the protocol was open" with scenarios {
  in_heated_lab([conditioning_at(40), gel_sweep(5000)], () => {
    write_file("sweeps.csv", sweeps)
    run = start_at_terminal()
    write_file("sweeps.csv", by_temperature)
    expect enter(run, each("save", "save!")) == "error: not saved: step 2: {too_hot(5000, 40)}\n"

    write_file("sweeps.csv", by_temperature + "\ngel,40,100,500\ngel,40,5000,490")
    expect enter(run, "save") == "Saved 2 steps.\n"
  })
}

test "a deletion that leaves a sweep too hot is carried out with a warning, and blocks the save"
    with scenarios {
  in_heated_lab(hot_then_cool(), () => {
    opened = read_file("p.json")
    reason = too_hot(5000, 80)
    expect type_in("delete 3\nlist\nsave\n") == CommandResult {
      exit_code: 1,
      stdout: lines([
        "Opened 4 steps.",
        "Deleted step 3: {conditioning}",
        "1. conditioning at 80 C for 60 s",
        "2. {gel_summary(500)}",
        "3. {frequency} [rejected: {reason}]",
      ]),
      stderr: lines(["warning: step 3: {reason}", "error: not saved: step 3: {reason}", stopped]),
    }

    expect read_file("p.json") == opened
  })
}

test "a script carries on after a warning, and can save once the sweeps are put right"
    with scenarios {
  in_heated_lab(hot_then_cool(), () => {
    expect type_in("move 4 2\nlist\nmove 4 1\nmove 3 2\nlist\nsave\nquit\n") == CommandResult {
      stdout: lines([
        "Opened 4 steps.",
        "Step 4 is now step 2.",
        "1. conditioning at 80 C for 60 s",
        "2. {frequency} [rejected: {too_hot(5000, 80)}]",
        "3. {gel_summary(500)}",
        "4. {conditioning}",
        "Step 4 is now step 1.",
        "Step 3 is now step 2.",
        "1. {conditioning}",
        "2. {frequency}",
        "3. conditioning at 80 C for 60 s",
        "4. {gel_summary(500)}",
        "Saved 4 steps.",
      ]),
      stderr: "warning: step 2: {too_hot(5000, 80)}\n",
    }

    // Without the column, a sweep needs no temperature.
    write_file("sweeps.csv", sweeps)
    expect type_in("delete 1\nlist\nsave\nquit\n") == CommandResult {
      stdout: lines([
        "Opened 4 steps.",
        "Deleted step 1: {conditioning}",
        "1. {frequency}",
        "2. conditioning at 80 C for 60 s",
        "3. {gel_summary(500)}",
        "Saved 3 steps.",
      ]),
    }
  })
}

test "a conditioning step that's inserted or edited needs no question, and its warnings follow it"
    with scenarios {
  in_heated_lab([conditioning_at(25), gel_sweep(5000), gel_sweep(500), gel_sweep(100)], () => {
    will_type(["temperature_c = 40\nduration_s = 60"])
    (command, done, first) =
      each(("edit 1", "Changed step 1", 2), ("insert 2 conditioning", "Inserted step 2", 3))
    expect enter(start_at_terminal(), command) == lines([
      "{done}: conditioning at 40 C for 60 s",
      "warning: step {first}: {too_hot(5000, 40)}",
      "warning: step {first + 2}: {too_hot(100, 40)}",
    ])
  })
}

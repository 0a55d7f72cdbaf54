// These tests run the real main on a simulated machine.
import server/scenarios {
  CommandResult, becomes_true, check_all_or_nothing, read_file, run_command, start_command,
  write_file,
}

// At 5%, gel's region is 100 to 10000 ppm and wax's is 10 to 50 ppm.
const sweeps = """
  material,strain_ppm,storage_modulus_pa
  gel,100,1000
  gel,1000,990
  gel,10000,950
  gel,100000,400
  wax,10,52000
  wax,50,51000
  wax,200,30000
  """

const three_steps = """
  \{"steps": [
    \{"number": 1, "step": \{"kind": "conditioning", "temperature_c": 25, "duration_s": 60}},
    \{"number": 2, "step": \{"kind": "amplitude", "material": "gel", "frequency_hz": 1,
      "start_strain_ppm": 100, "end_strain_ppm": 100000}},
    \{"number": 3, "step": \{"kind": "frequency", "material": "gel", "strain_ppm": 5000,
      "start_hz": 100, "end_hz": 0.1}}
  ]}
  """

const conditioning = "conditioning at 25 C for 60 s"
const amplitude = "amplitude sweep of gel at 1 Hz, from 100 to 100000 ppm"
const frequency = "frequency sweep of gel at 5000 ppm, from 100 to 0.1 Hz"
const usual = "p.json sweeps.csv -t 5"

fn in_lab(scene: fn()) {
  scenarios.run(
    main,
    autostart: false,
    files: [("sweeps.csv", sweeps), ("p.json", three_steps)],
    scene,
  )
}

fn lines(texts: [Text]) -> Text { texts.map(text => text + "\n").join("") }

fn type_in(commands: Str) -> CommandResult { run_command(usual, input: commands) }

// Lists the saved protocol, in a session of its own.
fn saved_steps() -> List<Text> { type_in("list").stdout.lines()[1..].map(line => Text(line)) }

test "the regions depend on the stated percentage" with scenarios {
  in_lab(() => {
    expect run_command("new.json sweeps.csv -t 5", input: "regions")
      == CommandResult { stdout: "New protocol.\ngel: 100 to 10000 ppm\nwax: 10 to 50 ppm\n" }
    expect run_command("new.json sweeps.csv -t 1.5", input: "regions")
      == CommandResult { stdout: "New protocol.\ngel: 100 to 1000 ppm\nwax: 10 to 10 ppm\n" }
    expect read_file("new.json") is none
  })
}

test "it doesn't start without a tolerance and usable files" with scenarios {
  in_lab(() => {
    expect run_command("p.json sweeps.csv").exit_code == 2
    expect run_command("p.json sweeps.csv --tolerance=-1").exit_code == 2
    expect run_command("p.json lost.csv -t 5")
      == CommandResult { exit_code: 2, stderr: "oscillate: lost.csv: no such file or folder\n" }
    expect run_command("sweeps.csv sweeps.csv -t 5", input: "save!").exit_code == 2
    expect read_file("sweeps.csv") == sweeps

    write_file("sweeps.csv", sweeps + "\nwax,50,1")
    expect type_in("") == CommandResult {
      exit_code: 2,
      stderr: "oscillate: sweeps.csv: line 9: wax already has a point at 50 ppm\n",
    }
  })
}

test "steps are renumbered after a move and a deletion, and saved that way" with scenarios {
  in_lab(() => {
    expect type_in("move 3 1\nlist\n\ndelete 2\nsave\nquit\nlist\n") == CommandResult {
      stdout: lines([
        "Opened 3 steps.",
        "Step 3 is now step 1.",
        "1. {frequency}",
        "2. {conditioning}",
        "3. {amplitude}",
        "Deleted step 2: {conditioning}",
        "Saved 2 steps.",
      ]),
    }

    expect saved_steps() == ["1. {frequency}", "2. {amplitude}"]
  })
}

test "a refused command changes nothing, and the session goes on" with scenarios {
  in_lab(() => {
    expect type_in("delete 4\nmove 1 0\nundo\nlist\nquit") == CommandResult {
      exit_code: 1,
      stdout: lines(["Opened 3 steps.", "1. {conditioning}", "2. {amplitude}", "3. {frequency}"]),
      stderr: lines([
        "error: 4 isn't a step number from 1 to 3",
        "error: 0 isn't a step number from 1 to 3",
        "error: that isn't a command; type help for the list",
      ]),
    }
  })
}

test "unsaved changes are never discarded silently" with scenarios {
  in_lab(() => {
    ended = type_in("delete 1\nquit")
    expect ended.exit_code == 1
    expect ended.stderr == lines([
      "error: there are unsaved changes; type save, or quit! to discard them",
      "oscillate: the input ended, and unsaved changes were discarded",
    ])
    expect type_in("delete 1\nquit!").exit_code == 0
    expect read_file("p.json") == three_steps
  })
}

test "a sweep whose region has shrunk is flagged, and has to go before a save" with scenarios {
  in_lab(() => {
    write_file("sweeps.csv", sweeps + "\ngel,2000,900")
    reason = "5000 ppm is outside the linear region of gel, 100 to 1000 ppm"
    refused = type_in("delete 1\nlist\n{each("save", "save!")}\nquit!")
    expect refused.stdout.ends_with("2. {frequency} [rejected: {reason}]\n")
    expect refused.stderr == "warning: step 3: {reason}\nerror: not saved: step 2: {reason}\n"
    expect read_file("p.json") == three_steps

    expect type_in("delete 3\nsave").exit_code == 0
    expect saved_steps() == ["1. {conditioning}", "2. {amplitude}"]
  })
}

test "of two technicians who save at once, one is told, and no change is mixed in" with scenarios {
  in_lab(() => {
    (first, second) = (start_command(usual), start_command(usual))
    first.type_text("delete 1\n")
    second.type_text("delete 3\n")
    expect becomes_true(1s, () => [first, second].all(run => run.stdout().contains("Deleted")))
    for run in [first, second] { run.type_text("save\nquit!\n") }

    codes = [first, second].map(run => run.wait_for_exit(1m) else -1)
    expect codes.sorted() == [0, 1]
    (loser, kept) = if codes[0] == 0 {
      (second, [amplitude, frequency])
    } else {
      (first, [conditioning, amplitude])
    }

    expect loser.stderr()
      == "error: not saved: the file has changed since it was read; type save! to replace it\n"
    expect saved_steps() == ["1. {kept[0]}", "2. {kept[1]}"]
  })
}

test "whatever fails during a save, the protocol is the old one or the new one" with scenarios {
  in_lab(() => check_all_or_nothing(usual, input: "delete 3\nsave\nquit!"))
}

test "a reader that goes away ends the tool with 141" with scenarios {
  in_lab(() => {
    process = start_command(usual)
    process.close_output()
    expect process.wait_for_exit(1m) == 141
  })
}

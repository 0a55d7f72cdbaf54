// Starting a session, moving and deleting its steps, and leaving it.
import server/scenarios { CommandResult, read_file, remove_file, run_command, write_file }
import /src/main {
  amplitude, conditioning, discarded, enter, frequency, gel_settings, in_lab, lines, protocol_json,
  saved_steps, start_at_terminal, stopped, sweeps, three_steps, type_in, unsaved, will_type,
}
import /src/samples { conditioning_at }
import /src/step { AmplitudeSweep, FrequencySweep }

// Its amplitude sweep runs down, and is of a material that hasn't been measured. Its frequency
// sweep runs up, and is at the very end of its region.
const mud_protocol: Text = protocol_json([
  conditioning_at(25),
  :amplitude(AmplitudeSweep {
    material: "mud",
    frequency_hz: 1.5,
    start_strain_ppm: 100_000,
    end_strain_ppm: 10,
  }),
  :frequency(FrequencySweep { material: "gel", strain_ppm: 10_000, start_hz: 0.1, end_hz: 100 }),
])

const falling = "amplitude sweep of mud at 1.5 Hz, from 100000 to 10 ppm"
const rising = "frequency sweep of gel at 10000 ppm, from 0.1 to 100 Hz"

test "it doesn't start without a tolerance and usable files" with scenarios {
  in_lab(() => {
    expect run_command("p.json sweeps.csv").exit_code == 2
    expect run_command("p.json sweeps.csv --tolerance=-1").exit_code == 2
    expect run_command("p.json lost.csv -t 5")
      == CommandResult { exit_code: 2, stderr: "oscillate: lost.csv: no such file or folder\n" }
    expect run_command("sweeps.csv sweeps.csv -t 5", input: "save!").exit_code == 2
    expect read_file("sweeps.csv") == sweeps

    write_file("sweeps.csv", sweeps + "\nwax,50,1")
    expect type_in("") == CommandResult {
      exit_code: 2,
      stderr: "oscillate: sweeps.csv: line 9: wax already has a point at 50 ppm\n",
    }
  })
}

test "a misnumbered protocol isn't opened, and is left as it is" with scenarios {
  in_lab(() => {
    misnumbered = each(three_steps, mud_protocol).replace(`"number": 2`, `"number": 4`)
    write_file("p.json", misnumbered)
    expect type_in("save!")
      == CommandResult { exit_code: 2, stderr: "oscillate: p.json: step 2 is numbered 4\n" }
    expect read_file("p.json") == misnumbered
  })
}

test "help lists every command" with scenarios {
  in_lab(() => {
    help = type_in("help").stdout
    listed = help.lines()[1..].map(line => Text(line.cut(' ').0))
    expect listed.join(" ") == "list regions regions insert edit move delete save quit help"
    expect help.contains("\nregions at T ")
  })
}

test "blank lines and spaces are skipped, and nothing after quit is run" with scenarios {
  in_lab(() => {
    remove_file("p.json")
    expect type_in("\nhelp\n  list \nquit\nlist\n") == CommandResult {
      stdout: lines([
        "New protocol.",
        "list             list the steps",
        "regions          list each amplitude sweep's linear region",
        "regions at T     list each material's linear region at T degrees Celsius",
        "insert [N] KIND  write a new step N, or a last one; "
          + "KIND is conditioning, amplitude or frequency",
        "edit N           open step N in your editor",
        "move N TO        move step N, so that it becomes step TO",
        "delete N         delete step N",
        "save             save the protocol; save! does so even if someone else has changed the file",
        "quit             leave; quit! does so even if there are unsaved changes",
        "help             show this list",
        "The protocol has no steps.",
      ]),
    }

    expect read_file("p.json") is none
  })
}

test "steps are renumbered after a move and a deletion, and saved that way" with scenarios {
  in_lab(() => {
    expect type_in("move 3 1\nlist\n\ndelete 2\nsave\nquit\nlist\n") == CommandResult {
      stdout: lines([
        "Opened 3 steps.",
        "Step 3 is now step 1.",
        "1. {frequency}",
        "2. {conditioning}",
        "3. {amplitude}",
        "Deleted step 2: {conditioning}",
        "Saved 2 steps.",
      ]),
    }

    expect saved_steps() == ["1. {frequency}", "2. {amplitude}"]
  })
}

test "unsaved changes are never discarded silently" with scenarios {
  in_lab(() => {
    will_type([gel_settings(500), gel_settings(500), gel_settings(500)])
    change = each("delete 1", "move 1 2", "edit 3", "insert frequency")
    expect enter(start_at_terminal(), "{change}\nquit").ends_with(lines([unsaved]))
    ended = type_in(change)
    expect ended.exit_code == 1
    expect ended.stderr == lines([discarded])
    expect type_in("{change}\nquit!").exit_code == 0
    expect read_file("p.json") == three_steps
  })
}

test "a change that has been undone needs no save" with scenarios {
  in_lab(() => expect type_in("move 1 3\nmove 3 1\nquit").exit_code == 0)
}

test "each way of leaving without a save has its own answer, and writes nothing" with scenarios {
  in_lab(() => {
    write_file("p.json", mud_protocol)
    expect type_in("delete 1\nquit\nsave\n") == CommandResult {
      exit_code: 1,
      stdout: lines(["Opened 3 steps.", "Deleted step 1: {conditioning}"]),
      stderr: lines([unsaved, stopped]),
    }

    expect type_in("move 3 1\n") == CommandResult {
      exit_code: 1,
      stdout: lines(["Opened 3 steps.", "Step 3 is now step 1."]),
      stderr: lines([discarded]),
    }

    expect type_in("delete 2\nquit!\n")
      == CommandResult { stdout: lines(["Opened 3 steps.", "Deleted step 2: {falling}"]) }
    expect type_in("move 1 3\nlist\nmove 3 1\nquit\n") == CommandResult {
      stdout: lines([
        "Opened 3 steps.",
        "Step 1 is now step 3.",
        "1. {falling}",
        "2. {rising}",
        "3. {conditioning}",
        "Step 3 is now step 1.",
      ]),
    }

    expect read_file("p.json") == mud_protocol
  })
}

test "once every step is deleted, the save has just the tolerance, and there's nothing to edit"
    with scenarios {
  in_lab(() => {
    write_file("p.json", mud_protocol)
    expect type_in("delete 3\ndelete 1\ndelete 1\nsave!\nedit 1\n") == CommandResult {
      exit_code: 1,
      stdout: lines([
        "Opened 3 steps.",
        "Deleted step 3: {rising}",
        "Deleted step 1: {conditioning}",
        "Deleted step 1: {falling}",
        "Saved 0 steps.",
      ]),
      stderr: lines(["error: the protocol has no steps", stopped]),
    }

    expect read_file("p.json") == "\{\n  \"tolerance_percent\": 5.0000,\n  \"steps\": []\n}\n"
  })
}

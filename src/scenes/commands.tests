// Starting a session, moving and deleting its steps, and leaving it.
import server/scenarios { CommandResult, read_file, run_command, write_file }
import /src/main {
  amplitude, conditioning, discarded, enter, frequency, gel_settings, in_lab, lines, saved_steps,
  start_at_terminal, sweeps, three_steps, type_in, unsaved, will_type,
}

test "it doesn't start without a tolerance and usable files" with scenarios {
  in_lab(() => {
    expect run_command("p.json sweeps.csv").exit_code == 2
    expect run_command("p.json sweeps.csv --tolerance=-1").exit_code == 2
    expect run_command("p.json lost.csv -t 5")
      == CommandResult { exit_code: 2, stderr: "oscillate: lost.csv: no such file or folder\n" }
    expect run_command("sweeps.csv sweeps.csv -t 5", input: "save!").exit_code == 2
    expect read_file("sweeps.csv") == sweeps

    write_file("sweeps.csv", sweeps + "\nwax,50,1")
    expect type_in("") == CommandResult {
      exit_code: 2,
      stderr: "oscillate: sweeps.csv: line 9: wax already has a point at 50 ppm\n",
    }
  })
}

test "a misnumbered protocol isn't opened, and is left as it is" with scenarios {
  in_lab(() => {
    misnumbered = three_steps.replace(`"number": 2`, `"number": 4`)
    write_file("p.json", misnumbered)
    expect type_in("save!")
      == CommandResult { exit_code: 2, stderr: "oscillate: p.json: step 2 is numbered 4\n" }
    expect read_file("p.json") == misnumbered
  })
}

test "help lists every command" with scenarios {
  in_lab(() => {
    help = type_in("help").stdout
    listed = help.lines()[1..].map(line => Text(line.cut(' ').0))
    expect listed.join(" ") == "list regions regions insert edit move delete save quit help"
    expect help.contains("\nregions at T ")
  })
}

test "steps are renumbered after a move and a deletion, and saved that way" with scenarios {
  in_lab(() => {
    expect type_in("move 3 1\nlist\n\ndelete 2\nsave\nquit\nlist\n") == CommandResult {
      stdout: lines([
        "Opened 3 steps.",
        "Step 3 is now step 1.",
        "1. {frequency}",
        "2. {conditioning}",
        "3. {amplitude}",
        "Deleted step 2: {conditioning}",
        "Saved 2 steps.",
      ]),
    }

    expect saved_steps() == ["1. {frequency}", "2. {amplitude}"]
  })
}

test "unsaved changes are never discarded silently" with scenarios {
  in_lab(() => {
    will_type([gel_settings(500), gel_settings(500), gel_settings(500)])
    change = each("delete 1", "move 1 2", "edit 3", "insert frequency")
    expect enter(start_at_terminal(), "{change}\nquit").ends_with(lines([unsaved]))
    ended = type_in(change)
    expect ended.exit_code == 1
    expect ended.stderr == lines([discarded])
    expect type_in("{change}\nquit!").exit_code == 0
    expect read_file("p.json") == three_steps
  })
}

test "a change that has been undone needs no save" with scenarios {
  in_lab(() => expect type_in("move 1 3\nmove 3 1\nquit").exit_code == 0)
}

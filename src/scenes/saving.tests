// Saves that succeed, that fail, and that meet someone else's change.
import server/scenarios {
  CommandResult, becomes_true, check_all_or_nothing, main_host, read_file, remove_file,
  start_command, write_file,
}
import /src/main {
  amplitude, conditioning, discarded, disk_full, enter, expect_quit, file_changed, frequency,
  in_lab, lines, saved_steps, set_free_space, start_at_terminal, stopped, sweeps, three_listed,
  three_steps, type_in, unsaved, usual,
}

test "a protocol with no steps is saved like any other" with scenarios {
  in_lab(() => {
    expect type_in("delete 1\ndelete 1\ndelete 1\nsave\nquit").stdout.ends_with("Saved 0 steps.\n")
    expect type_in("list\ndelete 1") == CommandResult {
      exit_code: 1,
      stdout: "Opened 0 steps.\nThe protocol has no steps.\n",
      stderr: lines(["error: the protocol has no steps", stopped]),
    }

    remove_file("p.json")
    expect type_in("save").stdout == "New protocol.\nSaved 0 steps.\n"
    expect type_in("").stdout == "Opened 0 steps.\n"
  })
}

test "after a save that's refused, the changes are still unsaved" with scenarios {
  in_lab(() => {
    write_file("sweeps.csv", sweeps + "\ngel,2000,900")
    run = start_at_terminal()
    expect enter(run, "delete 1\n{each("save", "save!")}\nquit").ends_with(lines([unsaved]))
    run.close_input()
    expect run.wait_for_exit(1m) == 1
    expect run.stderr().ends_with(lines([discarded]))
  })
}

test "after a save that fails, the changes are still unsaved, and can be saved later"
    with scenarios {
  in_lab(() => {
    run = start_at_terminal()
    _ = enter(run, "delete 3")
    set_free_space(0)
    expect enter(run, "{each("save", "save!")}\nquit") == lines([disk_full, unsaved])
    expect read_file("p.json") == three_steps

    set_free_space(1_000_000)
    expect enter(run, "save") == "Saved 2 steps.\n"
    expect_quit(run)
    expect saved_steps() == three_listed[..2]
  })
}

test "a save that fails with nothing to lose doesn't hold up quit" with scenarios {
  in_lab(() => {
    run = start_at_terminal()
    set_free_space(0)
    expect enter(run, "save") == lines([disk_full])
    expect_quit(run)
  })
}

test "after a save that may have been written, undoing the change still needs a save"
    with scenarios {
  in_lab(() => {
    run = start_at_terminal()
    _ = enter(run, "move 1 3")

    // The new file is synced and put in place, but its folder can't be synced.
    main_host().edit_disk(disk => disk.syncs_before_failure = 1)
    expect enter(run, "save").starts_with("error: the save failed")
    main_host().edit_disk(disk => disk.syncs_before_failure = none)
    expect saved_steps() == ["1. {amplitude}", "2. {frequency}", "3. {conditioning}"]

    expect enter(run, "move 3 1\nquit").ends_with(lines([unsaved]))
    expect enter(run, "save!") == "Saved 3 steps.\n"
    expect_quit(run)
    expect saved_steps() == three_listed
  })
}

test "whatever fails during a save, the protocol is the old one or the new one" with scenarios {
  in_lab(() => check_all_or_nothing(usual, input: "delete 3\nsave\nquit!"))
}

test "save! replaces someone else's change, and save doesn't" with scenarios {
  in_lab(() => {
    run = start_at_terminal()
    _ = enter(run, "delete 3")
    expect type_in("delete 1\nsave").exit_code == 0
    expect enter(run, "save\nsave\nquit") == lines([file_changed, file_changed, unsaved])
    expect saved_steps() == ["1. {amplitude}", "2. {frequency}"]

    expect enter(run, "save!") == "Saved 2 steps.\n"
    expect_quit(run)
    expect saved_steps() == three_listed[..2]
  })
}

test "a save! that fails doesn't let a later save replace someone else's change" with scenarios {
  in_lab(() => {
    run = start_at_terminal()
    _ = enter(run, "delete 3")
    expect type_in("delete 1\nsave").exit_code == 0
    set_free_space(0)
    expect enter(run, "save!") == lines([disk_full])

    set_free_space(1_000_000)
    expect enter(run, "save") == lines([file_changed])
    expect saved_steps() == ["1. {amplitude}", "2. {frequency}"]
  })
}

test "of two technicians who save at once, one is told, and no change is mixed in" with scenarios {
  in_lab(() => {
    (first, second) = (start_command(usual), start_command(usual))
    first.type_text("delete 1\n")
    second.type_text("delete 3\n")
    expect becomes_true(1s, () => [first, second].all(run => run.stdout().contains("Deleted")))
    for run in [first, second] { run.type_text("save\nquit!\n") }

    codes = [first, second].map(run => run.wait_for_exit(1m) else -1)
    expect codes.sorted() == [0, 1]
    (loser, kept) = if codes[0] == 0 {
      (second, [amplitude, frequency])
    } else {
      (first, [conditioning, amplitude])
    }

    expect loser.stderr() == lines([file_changed, stopped])
    expect saved_steps() == ["1. {kept[0]}", "2. {kept[1]}"]
  })
}

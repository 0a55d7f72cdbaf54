// What becomes of a protocol when the lab measures its material again.
import server/scenarios { read_file, remove_file, write_file }
import /src/main {
  amplitude, conditioning, enter, file_changed, frequency, gel_settings, in_lab, lines, narrowed,
  question, saved_steps, start_at_terminal, stopped, sweeps, three_steps, type_in, unsaved,
  will_type,
}

test "a sweep whose region has shrunk is flagged, and has to go before a save" with scenarios {
  in_lab(() => {
    write_file("sweeps.csv", sweeps + "\ngel,2000,900")
    reason = "5000 ppm is outside the linear region of gel, 100 to 1000 ppm"
    refused = type_in("delete 1\nlist\n{each("save", "save!")}\nquit!")
    expect refused.stdout.ends_with("2. {frequency} [rejected: {reason}]\n")
    expect refused.stderr
      == lines(["warning: step 3: {reason}", "error: not saved: step 2: {reason}", stopped])
    expect refused.exit_code == 1
    expect read_file("p.json") == three_steps

    expect type_in("delete 3\nsave").exit_code == 0
    expect saved_steps() == ["1. {conditioning}", "2. {amplitude}"]
  })
}

test "a save is judged by a point that was measured while the protocol was open" with scenarios {
  in_lab(() => {
    run = start_at_terminal()
    write_file("sweeps.csv", sweeps + "\ngel,2000,800")
    expect enter(run, each("save", "save!")) == "error: not saved: step 3: {narrowed}\n"
    expect read_file("p.json") == three_steps
  })
}

test "a refused save's regions stay in force for regions, list and every draft" with scenarios {
  in_lab(() => {
    will_type([gel_settings(2000), gel_settings(1000)])
    run = start_at_terminal()
    write_file("sweeps.csv", sweeps + "\ngel,2000,800")
    expect enter(run, "regions") == "gel: 100 to 10000 ppm\nwax: 10 to 50 ppm\n"
    _ = enter(run, "save")

    expect enter(run, "regions") == "gel: 100 to 1000 ppm\nwax: 10 to 50 ppm\n"
    expect enter(run, "list").ends_with("3. {frequency} [rejected: {narrowed}]\n")
    expect enter(run, "edit 3") == lines(["rejected: {narrowed.replace("5000", "2000")}", question])
    expect (read_file("shown/1") else "").contains("#: gel: 100 to 1000 ppm\n")
    expect enter(run, "y\nsave").ends_with("Saved 3 steps.\n")
  })
}

test "a newly measured material can be used after a save, even one that's refused" with scenarios {
  in_lab(() => {
    will_type([gel_settings(500).replace("gel", "mud")])
    run = start_at_terminal()
    write_file("sweeps.csv", sweeps + "\nmud,100,20\nmud,500,19\nmud,900,18.9")
    is_refused = each(false, true)
    if is_refused { write_file("p.json", "someone else's") }
    expect enter(run, "save") == lines([if is_refused { file_changed } else { "Saved 3 steps." }])

    expect enter(run, "regions").contains("mud: 100 to 500 ppm\n")
    expect enter(run, "insert frequency\nsave!").ends_with("Saved 4 steps.\n")
  })
}

test "measurements that wouldn't do for a start hold up a save until they're mended"
    with scenarios {
  in_lab(() => {
    run = start_at_terminal()
    _ = enter(run, "delete 1")
    row: Text? = each(none, "gel,20", "gel,100,7", "Gel,5000,800", "mud,1,0")
    if row is some(bad) {
      write_file("sweeps.csv", sweeps + "\n{bad}")
    } else {
      remove_file("sweeps.csv")
    }

    reason = type_in("").stderr.strip_prefix("oscillate: sweeps.csv: ") else panic("it started")

    expect enter(run, each("save", "save!")) == "error: not saved: sweeps.csv: {reason}"
    expect read_file("p.json") == three_steps
    expect enter(run, "regions\nquit")
      == lines(["gel: 100 to 10000 ppm", "wax: 10 to 50 ppm", unsaved])

    write_file("sweeps.csv", sweeps)
    expect enter(run, "save") == "Saved 2 steps.\n"
    expect saved_steps() == ["1. {amplitude}", "2. {frequency}"]
  })
}

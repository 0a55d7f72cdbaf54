// The percentage on the command line, and the one that a save records.
import server/scenarios { CommandResult, read_file, run_command, write_file }
import /src/main {
  conditioning, frequency, gel_sweep, in_lab, lines, narrowed, protocol_json, stopped, three_steps,
  type_in,
}
import /src/samples { conditioning_at }
import /src/step { Conditioning, Step }

fn recording(percent: Str) -> Text {
  three_steps.replace(`"steps"`, "\"tolerance_percent\": {percent}, \"steps\"")
}

fn other_tolerance(was: Str, now: Str) -> Text {
  "warning: the protocol was saved with a tolerance of {was}%, and is now judged by {now}%"
}

test "the regions depend on the stated percentage" with scenarios {
  in_lab(() => {
    expect run_command("new.json sweeps.csv -t 5", input: "regions")
      == CommandResult { stdout: "New protocol.\ngel: 100 to 10000 ppm\nwax: 10 to 50 ppm\n" }
    expect run_command("new.json sweeps.csv -t 1.5", input: "regions")
      == CommandResult { stdout: "New protocol.\ngel: 100 to 1000 ppm\nwax: 10 to 10 ppm\n" }
    expect read_file("new.json") is none
  })
}

test "each save records the command line's percentage, which is the one that judges"
    with scenarios {
  in_lab(() => {
    warm: Step = :conditioning(Conditioning { temperature_c: 40, duration_s: 30 })
    write_file("p.json", protocol_json([conditioning_at(25), gel_sweep(5000), warm]))
    expect type_in("delete 3\nsave\nlsit\ndelete 1\nsave\n") == CommandResult {
      exit_code: 1,
      stdout: lines([
        "Opened 3 steps.",
        "Deleted step 3: conditioning at 40 C for 30 s",
        "Saved 2 steps.",
      ]),
      stderr: lines(["error: that isn't a command; type help for the list", stopped]),
    }

    expect run_command("p.json sweeps.csv -t 60", input: "regions\nlist\nquit\n") == CommandResult {
      stdout: lines([
        "Opened 2 steps.",
        "gel: 100 to 100000 ppm",
        "wax: 10 to 200 ppm",
        "1. {conditioning}",
        "2. {frequency}",
      ]),
      stderr: lines([other_tolerance("5", "60")]),
    }

    expect run_command("p.json sweeps.csv -t 7.50", input: "{each("save", "save!")}\nquit\n")
      == CommandResult {
        stdout: "Opened 2 steps.\nSaved 2 steps.\n",
        stderr: lines([other_tolerance("5", "7.5")]),
      }

    saved = read_file("p.json")
    expect run_command("p.json sweeps.csv -t 1", input: "regions\nsave\nlist\n") == CommandResult {
      exit_code: 1,
      stdout: "Opened 2 steps.\ngel: 100 to 1000 ppm\nwax: 10 to 10 ppm\n",
      stderr: lines([
        other_tolerance("7.5", "1"),
        "warning: step 2: {narrowed}",
        "error: not saved: step 2: {narrowed}",
        stopped,
      ]),
    }

    expect read_file("p.json") == saved
  })
}

test "another recorded percentage gets a warning, which is no failure and no change"
    with scenarios {
  in_lab(() => {
    (recorded, shown) = each(("5", "5"), ("100.0", "100"), ("0", "0"), ("7.5001", "7.5001"))
    write_file("p.json", recording(recorded))
    expect run_command("p.json sweeps.csv -t 7.50", input: "quit") == CommandResult {
      stdout: "Opened 3 steps.\n",
      stderr: lines([other_tolerance(shown, "7.5")]),
    }

    expect read_file("p.json") == recording(recorded)
  })
}

test "the same percentage, however it's written, or none gets no warning" with scenarios {
  in_lab(() => {
    write_file("p.json", each(three_steps, recording(each("5", "5.0", "5.00000000", "0.5e1"))))
    expect run_command("p.json sweeps.csv -t {each("5", "5.00")}", input: "quit")
      == CommandResult { stdout: "Opened 3 steps.\n" }
  })
}

test "a protocol that records what can't be a tolerance isn't opened" with scenarios {
  in_lab(() => {
    damaged = recording(each("-1", "5.00001", "true"))
    write_file("p.json", damaged)
    result = type_in("save!")
    expect result.exit_code == 2 and result.stderr.contains("tolerance_percent")
    expect read_file("p.json") == damaged
  })
}

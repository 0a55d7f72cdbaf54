// Commands that are piped in, which stop at the first failure.
import server/scenarios { CommandResult, read_file, start_command }
import /src/main {
  disk_full, gel_settings, in_lab, lines, question, saved_steps, set_free_space, stopped,
  three_listed, three_steps, too_high, type_in, unsaved, usual, will_type,
}

test "piped input stops at any kind of failure, and an earlier save stands" with scenarios {
  in_lab(() => {
    (command, error): (Text, Text) = each(
      ("lsit", "error: that isn't a command; type help for the list"),
      ("insert 4 frequency", "error: 4 isn't a step number from 1 to 3"),
      ("edit 3", "error: 3 isn't a step number from 1 to 2"),
      ("move 1 0", "error: 0 isn't a step number from 1 to 2"),
      ("delete 3", "error: 3 isn't a step number from 1 to 2"),
      ("quit", unsaved),
      ("save", disk_full),
      ("save!", disk_full),
    )
    run = start_command(usual)
    run.type_text("delete 3\nsave\nmove 1 2\n")
    expect run.wait_for_exit(1s) is none
    if error == disk_full { set_free_space(0) }

    run.type_text("{command}\ndelete 1\nsave\n")
    expect run.wait_for_exit(1m) == 1
    expect run.stdout().ends_with("Saved 2 steps.\nStep 1 is now step 2.\n")
    expect run.stderr() == lines([error, stopped])
    expect saved_steps() == three_listed[..2]
  })
}

test "a script doesn't delete the wrong step after a move or an insertion fails" with scenarios {
  in_lab(() => {
    will_type([":cq"])
    (command, error): (Text, Text) = each(
      ("move 4 1", "error: 4 isn't a step number from 1 to 3"),
      ("insert 1 frequency", "error: the editor exited with code 1, so the protocol is unchanged"),
    )
    expect type_in("{command}\ndelete 2\nsave\nquit\n") == CommandResult {
      exit_code: 1,
      stdout: "Opened 3 steps.\n",
      stderr: lines([error, stopped]),
    }

    expect read_file("p.json") == three_steps
  })
}

test "piped commands aren't swallowed by a question that they didn't expect" with scenarios {
  in_lab(() => {
    will_type([gel_settings(10_001)])
    expect type_in("edit 3\ndelete 1\n{each("", "n\n")}delete 2\nsave\nquit") == CommandResult {
      exit_code: 1,
      stdout: "Opened 3 steps.\n",
      stderr: lines([
        "rejected: {too_high}",
        question,
        "error: expected y or n, but found: delete 1",
        stopped,
      ]),
    }

    expect read_file("p.json") == three_steps
  })
}

test "a step is dropped if the input ends at the question" with scenarios {
  in_lab(() => {
    will_type([gel_settings(10_001)])
    expect type_in("edit 3") == CommandResult {
      stdout: "Opened 3 steps.\nThe protocol is unchanged.\n",
      stderr: lines(["rejected: {too_high}", question]),
    }
  })
}

test "a reader that goes away ends the tool with 141" with scenarios {
  in_lab(() => {
    process = start_command(usual)
    process.close_output()
    expect process.wait_for_exit(1m) == 141
  })
}

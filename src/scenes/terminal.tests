// What a terminal adds: the question's default answer, Ctrl-C and Ctrl-D, and going on after a
// failure. test/terminal.py presses the real keys.
import server/scenarios { becomes_true, read_file }
import /src/main {
  amplitude, conditioning, enter, expect_quit, frequency, gel_settings, in_lab, lines, question,
  saved_steps, start_at_terminal, three_listed, too_high, will_type,
}

const question_with_default = "Edit the step again? If not, it's dropped. [Y/n]"

test "a refused command changes nothing, and a terminal's session goes on" with scenarios {
  in_lab(() => {
    run = start_at_terminal()
    expect enter(run, "delete 4\nmove 1 0\nundo") == lines([
      "error: 4 isn't a step number from 1 to 3",
      "error: 0 isn't a step number from 1 to 3",
      "error: that isn't a command; type help for the list",
    ])
    expect enter(run, "list") == lines(three_listed)
    expect_quit(run)
  })
}

type Dropping = no | ctrl_c | ctrl_d

test "at a terminal, Enter edits a rejected step again, and n, Ctrl-C or Ctrl-D drops it"
    with scenarios {
  in_lab(() => {
    will_type([gel_settings(10_001), gel_settings(99)])
    run = start_at_terminal(term: none)
    expect enter(run, "edit 3") == lines(["rejected: {too_high}", question_with_default])
    expect enter(run, "").starts_with("rejected: 99 ppm is outside")

    // The simulated terminal doesn't act on those keys, so this does what a real one would.
    way = each(Dropping.all)
    match way {
      :no => _ = enter(run, "n")
      :ctrl_c => run.signal(:int)
      :ctrl_d => run.close_input()
    }

    expect becomes_true(5s, () => run.terminal_output().contains("The protocol is unchanged."))
    if way is not :ctrl_d {
      expect enter(run, "oops").contains("that isn't a command")
      expect_quit(run)
    }

    expect run.wait_for_exit(5s) == 0
  })
}

test "a dumb terminal asks again after Enter alone, as after anything else that's no answer"
    with scenarios {
  in_lab(() => {
    will_type([gel_settings(10_001)])
    run = start_at_terminal("dumb")
    expect enter(run, "edit 3") == lines(["rejected: {too_high}", question])
    expect enter(run, "perhaps") == lines([question])
    expect enter(run, "") == lines([question])
    expect read_file("shown/2") is none
    expect enter(run, "n") == "The protocol is unchanged.\n"
    expect_quit(run)
  })
}

test "lines that come with the answer are run in order" with scenarios {
  in_lab(() => {
    will_type([gel_settings(10_001)])
    run = start_at_terminal(each("dumb", "xterm"))
    expect enter(run, "delete 1").starts_with("Deleted")
    expect enter(run, "edit 2").ends_with("/n]\n")
    expect enter(run, "n\ndelete 1\nsave\nquit").ends_with(lines([
      "The protocol is unchanged.",
      "Deleted step 1: {amplitude}",
      "Saved 1 step.",
    ]))
    expect run.exit_code() == 0
  })
}

test "Ctrl-C at the question drops the step, and keeps unsaved changes" with scenarios {
  in_lab(() => {
    will_type([gel_settings(10_001), gel_settings(10_001)])
    (term, asked): (Text, Text) = each(("dumb", question), ("xterm", question_with_default))
    run = start_at_terminal(term)
    expect enter(run, "delete 1").starts_with("Deleted")
    for _ in 0..2 {
      expect enter(run, "edit 2").ends_with(lines([asked]))
      run.signal(:int)
      expect run.wait_for_exit(1m) is none
    }

    kept: List<Text> = ["1. {amplitude}", "2. {frequency}"]
    expect enter(run, "list") == lines(kept)
    expect enter(run, "save") == "Saved 2 steps.\n"
    expect_quit(run)
    expect saved_steps() == kept
  })
}

test "Ctrl-C at the prompt doesn't lose unsaved changes" with scenarios {
  in_lab(() => {
    run = start_at_terminal(term: none)
    expect enter(run, "delete 3").starts_with("Deleted")
    run.signal(:int)
    expect enter(run, "save") == "Saved 2 steps.\n"
    run.signal(:int)
    expect run.wait_for_exit(5s) == 130
  })
}

test "Ctrl-C cancels the part of a line that Ctrl-D has already sent" with scenarios {
  in_lab(() => {
    run = start_at_terminal(term: none)
    expect enter(run, "move 1 3") == "Step 1 is now step 3.\n"
    run.type_text("delete 1")
    expect run.wait_for_exit(1s) is none
    run.signal(:int)
    expect run.wait_for_exit(1s) is none
    expect enter(run, "\nsave") == "Saved 3 steps.\n"
    expect saved_steps() == ["1. {amplitude}", "2. {frequency}", "3. {conditioning}"]
  })
}

test "SIGTERM ends the program, even at the question" with scenarios {
  in_lab(() => {
    will_type([gel_settings(10_001)])
    run = start_at_terminal(term: none)
    expect enter(run, "edit 3").ends_with(lines([question_with_default]))
    run.signal(:term)
    expect run.wait_for_exit(1s) == 143
  })
}

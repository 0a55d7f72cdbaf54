// Writing a step in the editor, having it rejected, and abandoning it.
import server/scenarios { CommandResult, read_file, remove_file, run_command, write_file }
import /src/main {
  amplitude, conditioning, enter, expect_quit, frequency, gel_settings, in_lab, lines, question,
  saved_steps, start_at_terminal, stopped, three_listed, three_steps, too_high, type_in, usual,
  will_type,
}

const amplitude_settings = "\nfrequency_hz = 1\nstart_strain_ppm = 100\nend_strain_ppm = 100000\n"
const not_utf8 = "material has a character that couldn't be read; your editor must write UTF-8"

test "a protocol is written from nothing, a step at a time" with scenarios {
  in_lab(() => {
    remove_file("p.json")
    will_type([
      gel_settings(5000),
      "temperature_c = 25\nduration_s = 60",
      "material = gel\nfrequency_hz = 1\nstart_strain_ppm = 100\nend_strain_ppm = 100000",
    ])
    expect type_in("insert frequency\ninsert 1 conditioning\ninsert 2 amplitude\nsave")
      == CommandResult {
        stdout: lines([
          "New protocol.",
          "Inserted step 1: {frequency}",
          "Inserted step 1: {conditioning}",
          "Inserted step 2: {amplitude}",
          "Saved 3 steps.",
        ]),
      }

    expect saved_steps() == three_listed
  })
}

test "each kind of step opens on its own settings, and a valid change needs no question"
    with scenarios {
  in_lab(() => {
    (number, settings, was, now) = each(
      (1, "temperature_c = 25\nduration_s = 60\n", "25", "37.5"),
      (
        2,
        "material = gel\nfrequency_hz = 1\nstart_strain_ppm = 100\nend_strain_ppm = 100000\n",
        "gel",
        "mud",
      ),
      (3, gel_settings(5000), "5000", "100"),
    )
    will_type([settings.replace(was, now)])
    expect type_in("edit {number}\nsave").stderr == ""
    expect (read_file("shown/1") else "").contains(settings)

    var expected = copy three_listed
    expected[number - 1] = three_listed[number - 1].replace(was, now)
    expect saved_steps() == expected
  })
}

test "the editor isn't opened for a step that can't be there, or if none is set" with scenarios {
  in_lab(() => {
    expect enter(start_at_terminal(), "insert 5 frequency\nedit 4")
      == "error: 5 isn't a step number from 1 to 4\nerror: 4 isn't a step number from 1 to 3\n"
    expect run_command("EDITOR= {usual}", input: "edit 1").stderr
      == lines(["error: set VISUAL or EDITOR to your editor's command, and start again", stopped])
    expect read_file("shown/1") is none
  })
}

test "a rejected sweep is opened again as it was typed, under the region's bounds" with scenarios {
  in_lab(() => {
    heading = "#: Step 3 (frequency). To abandon this edit, delete every line.\n"
    footer = "#: Linear regions:\n#: gel: 100 to 10000 ppm\n#: wax: 10 to 50 ppm\n"
    will_type([heading + "# mine\n" + gel_settings(10_001) + footer, ":q", gel_settings(10_000)])
    changed = frequency.replace("5000", "10000")
    expect type_in("edit 3\n\ny\nYes\nsave") == CommandResult {
      stdout: lines(["Opened 3 steps.", "Changed step 3: {changed}", "Saved 3 steps."]),
      stderr: lines(["rejected: {too_high}", question, question, "rejected: {too_high}", question]),
    }

    expect read_file("shown/1") == heading + gel_settings(5000) + footer
    for run in [2, 3] {
      expect read_file("shown/{run}")
        == heading + "#: Rejected: {too_high}\n# mine\n" + gel_settings(10_001) + footer
    }

    expect saved_steps() == ["1. {conditioning}", "2. {amplitude}", "3. {changed}"]
  })
}

test "a mistyped setting or an unmeasured material is rejected with the question" with scenarios {
  in_lab(() => {
    will_type([gel_settings(0), gel_settings(500).replace("gel", "mud")])
    expect type_in("insert frequency\ny\nn").stderr == lines([
      "rejected: strain_ppm must be a whole number from 1 to 9223372036854775807",
      question,
      "rejected: no amplitude sweep has been measured for mud",
      question,
    ])
  })
}

test "a rejection names the setting that's at fault" with scenarios {
  in_lab(() => {
    (draft, reason): (Text, Text) = each(
      (gel_settings(500) + "slowly", "expected name = value, but found: slowly"),
      (gel_settings(500) + "duration_s = 9", "this kind of step has no setting called duration_s"),
      (gel_settings(500) + "end_hz = 1", "end_hz is set twice"),
      ("material = gel", "strain_ppm needs a value"),
    )
    will_type([draft])
    expect type_in("edit 3\nn").stderr == lines(["rejected: {reason}", question])
  })
}

test "a material that's written in Latin-1 is rejected, and in UTF-8 it's accepted" with scenarios {
  in_lab(() => {
    remove_file("p.json")
    write_file("typed/1", concat(["material = ", [0xd6, 0x6c], amplitude_settings]))
    expect type_in("insert amplitude\nn\nlist") == CommandResult {
      stdout: lines(["New protocol.", "The protocol is unchanged.", "The protocol has no steps."]),
      stderr: lines(["rejected: {not_utf8}", question]),
    }

    write_file("typed/2", "material = Öl" + amplitude_settings)
    expect type_in("insert amplitude\nquit!") == CommandResult {
      stdout: lines(["New protocol.", "Inserted step 1: {amplitude.replace("gel", "Öl")}"]),
    }
  })
}

test "a protocol that already has a garbled name still opens and saves" with scenarios {
  in_lab(() => {
    write_file(
      "p.json",
      three_steps.replace(`"amplitude", "material": "gel"`, `"amplitude", "material": "\ufffdl"`),
    )
    will_type([":q"])
    expect type_in("edit 2\ndelete 1\nsave").stderr == ""
    expect saved_steps() == ["1. {amplitude.replace("gel", "\u{fffd}l")}", "2. {frequency}"]
  })
}

type Abandonment =
  | dropped
  | left_unsaved
  | emptied
  | emptied_after_rejection
  | editor_failed
  | editor_failed_after_saving

test "however a step is abandoned, the protocol is as it was" (way: Abandonment, is_new: Bool)
    with scenarios {
  in_lab(() => {
    (drafts, answers, exit_code): (List<Text>, Text, Int) = match way {
      :dropped => ([gel_settings(99)], "n\n", 0)
      :left_unsaved => ([":q"], "", 0)
      :emptied => (["# nothing\n"], "", 0)
      :emptied_after_rejection => ([gel_settings(99), ""], "y\n", 0)
      :editor_failed => ([":cq"], "", 1)
      :editor_failed_after_saving => ([gel_settings(500) + "# :cq"], "", 1)
    }

    will_type(drafts)

    typed = "{if is_new { "insert 1 frequency" } else { "edit 3" }}\n{answers}list"
    if each(true, false) {
      run = start_at_terminal()
      shown = enter(run, typed)
      expect shown.ends_with(lines(three_listed))
      expect shown.contains("your draft is in") == (way is :editor_failed_after_saving)
      expect_quit(run)
    } else {
      result = type_in("{typed}\nquit")
      expect result.exit_code == exit_code
      expect result.stdout.ends_with(lines(three_listed)) == (exit_code == 0)
      expect result.stderr.contains("your draft is in") == (way is :editor_failed_after_saving)
    }

    expect read_file("p.json") == three_steps
  })
}

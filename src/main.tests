// A simulated lab in which to run the real main, and the helpers that its tests share. Those tests
// are in src/scenes, with a file for each subject.
import io
import server/scenarios { CommandResult, HostProcess, main_host, run_command, start_command }
import ./samples { conditioning_at }
import ./step { AmplitudeSweep, Step, hertz }
import ./temperature { degrees }

// ## Steps

// The steps of `three_steps`, as they're listed.
pub const conditioning = "conditioning at 25 C for 60 s"
pub const amplitude = "amplitude sweep of gel at 1 Hz, from 100 to 100000 ppm"
pub const frequency = "frequency sweep of gel at 5000 ppm, from 100 to 0.1 Hz"
pub const three_listed: List<Text> = ["1. {conditioning}", "2. {amplitude}", "3. {frequency}"]

// A frequency sweep of gel at this strain, as a step, as its settings and as it's listed.
pub fn gel_sweep(strain: Int) -> Step { samples.frequency("gel", strain) }

pub fn gel_settings(strain: Int) -> Text {
  "material = gel\nstrain_ppm = {strain}\nstart_hz = 100\nend_hz = 0.1\n"
}

pub fn gel_summary(strain: Int) -> Text { frequency.replace("5000", "{strain}") }

fn step_members(step: Step) -> Text {
  match step {
    :conditioning(hold) => """
      "kind": "conditioning", "temperature_c": {degrees(hold.temperature_c)},
      "duration_s": {hold.duration_s}
      """
    :amplitude(sweep) => """
      "kind": "amplitude", "material": "{sweep.material}",
      "frequency_hz": {hertz(sweep.frequency_hz)}, "start_strain_ppm": {sweep.start_strain_ppm},
      "end_strain_ppm": {sweep.end_strain_ppm}
      """
    :frequency(sweep) => """
      "kind": "frequency", "material": "{sweep.material}", "strain_ppm": {sweep.strain_ppm},
      "start_hz": {hertz(sweep.start_hz)}, "end_hz": {hertz(sweep.end_hz)}
      """
  }
}

// A protocol's file, with no tolerance recorded. It's spelled out here, and not left to the
// program's own encoder, so that the tests notice if the format changes.
pub fn protocol_json(steps: [Step]) -> Text {
  entries = List.filled_by(steps.size, index => """
    \{"number": {index + 1}, "step": \{{step_members(steps[index])}}}
    """)
  "\{\"steps\": [{entries.join(",\n")}]}"
}

// ## Messages

pub const question = "Edit the step again? If not, it's dropped. [y/n]"
pub const too_high = "10001 ppm is outside the linear region of gel, 100 to 10000 ppm"
pub const narrowed = "5000 ppm is outside the linear region of gel, 100 to 1000 ppm"
pub const unsaved = "error: there are unsaved changes; type save, or quit! to discard them"
pub const discarded = "oscillate: the input ended, and unsaved changes were discarded"
pub const stopped = "oscillate: stopped there, and any unsaved changes were discarded"
pub const disk_full = "error: the save failed: p.json: the disk is full"

pub const file_changed =
  "error: not saved: the file has changed since it was read; type save! to replace it"

pub fn lines(texts: [Text]) -> Text { texts.map(text => text + "\n").join("") }

// ## The editor

// Sets what the technician saves in each run of the editor. With ":q" they leave without saving.
pub fn will_type(drafts: [Text]) {
  main_host().edit_disk(
    disk => for index, draft in drafts { disk.files["typed/{index + 1}"] = copy draft.bytes }
  )
}

// Stands for the technician's editor, which the shell starts. It moves the text that it's given to
// shown/N, and saves typed/N in its place, where N counts its runs. It fails if that has ":cq".
fn fake_editor(_program: Str) -> u8 {
  play_editor() catch e { panic("the fake editor failed: {e}") }
}

fn play_editor() -> u8 {
  [name] = io.list_names(".").filter(name => name.ends_with(".conf"))
    else panic("one step is open at a time")
  path: Path = "./{name}"
  io.make_folders("shown")
  run = io.list_names("shown").size + 1
  io.save("shown/{run}", io.read(path))
  bytes = io.read("typed/{run}")
  typed = bytes.utf8_lossy()
  if typed != ":q" and typed != ":cq" { io.save(path, bytes) }
  if typed.contains(":cq") { 1 } else { 0 }
}

// ## The lab

// At 5%, gel's region is 100 to 10000 ppm and wax's is 10 to 50 ppm.
pub const sweeps = """
  material,strain_ppm,storage_modulus_pa
  gel,100,1000
  gel,1000,990
  gel,10000,950
  gel,100000,400
  wax,10,52000
  wax,50,51000
  wax,200,30000
  """

pub const three_steps: Text = protocol_json([
  conditioning_at(25),
  :amplitude(AmplitudeSweep {
    material: "gel",
    frequency_hz: 1,
    start_strain_ppm: 100,
    end_strain_ppm: 100_000,
  }),
  gel_sweep(5000),
])

pub const usual = "p.json sweeps.csv -t 5"

// Plays the scene on a machine whose sweeps.csv is `sweeps`, and whose p.json is `three_steps`.
pub fn in_lab(scene: fn()) {
  scenarios.run(
    main,
    autostart: false,
    settings: ["EDITOR=vi", "TMPDIR=."],
    other_programs: fake_editor,
    files: [("sweeps.csv", sweeps), ("p.json", three_steps)],
    scene,
  )
}

pub fn set_free_space(bytes: Int) { main_host().edit_disk(disk => disk.free_bytes = bytes) }

// Lists the saved protocol, in a session of its own.
pub fn saved_steps(arguments: Str = usual) -> List<Text> {
  run_command(arguments, input: "list").stdout.lines()[1..].map(line => Text(line))
}

// ## Typing commands

// Pipes the commands to a session of their own.
pub fn type_in(commands: Str) -> CommandResult { run_command(usual, input: commands) }

// Only at a terminal does a session go on after a failure. `term` is the value of TERM, if it's
// set. At a dumb terminal, Enter alone is no answer, so the question is worded as it is for piped
// input.
pub fn start_at_terminal(term: Str? = "dumb") -> HostProcess {
  setting = if term is some(name) { "TERM={name} " } else { "" }
  run = start_command(setting + usual, has_terminal: true)
  expect run.wait_for_exit(1s) is none
  run
}

// Types the lines, pressing Enter after each, and lets the program carry them out. Returns what it
// printed, without the prompts.
pub fn enter(run: HostProcess, typed: Str) -> Text {
  shown = run.terminal_output().size
  run.type_text("{typed}\n".replace("\n", "\r"))
  _ = run.wait_for_exit(1s)
  run.terminal_output()[shown..].replace("\r\n", "\n").replace("> ", "")
}

pub fn expect_quit(run: HostProcess) {
  expect enter(run, "quit") == ""
  expect run.exit_code() == 0
}

// These tests run the real main on a simulated machine.
import io
import server/scenarios {
  CommandResult, HostProcess, main_host, read_file, run_command, start_command, write_file,
}
import ./samples { conditioning_at }
import ./step { AmplitudeSweep, Step, hertz }
import ./temperature { degrees }

// ## The lab

// At 5%, gel's region is 100 to 10000 ppm and wax's is 10 to 50 ppm.
pub const sweeps = """
  material,strain_ppm,storage_modulus_pa
  gel,100,1000
  gel,1000,990
  gel,10000,950
  gel,100000,400
  wax,10,52000
  wax,50,51000
  wax,200,30000
  """

pub const three_steps: Text = protocol_json([
  conditioning_at(25),
  :amplitude(AmplitudeSweep {
    material: "gel",
    frequency_hz: 1,
    start_strain_ppm: 100,
    end_strain_ppm: 100_000,
  }),
  gel_sweep(5000),
])

pub const usual = "p.json sweeps.csv -t 5"

pub fn in_lab(scene: fn()) {
  scenarios.run(
    main,
    autostart: false,
    settings: ["EDITOR=vi", "TMPDIR=."],
    other_programs: fake_editor,
    files: [("sweeps.csv", sweeps), ("p.json", three_steps)],
    scene,
  )
}

pub fn set_free_space(bytes: Int) { main_host().edit_disk(disk => disk.free_bytes = bytes) }

// Lists the saved protocol, in a session of its own.
pub fn saved_steps(arguments: Str = usual) -> List<Text> {
  run_command(arguments, input: "list").stdout.lines()[1..].map(line => Text(line))
}

// ## Steps

pub const conditioning = "conditioning at 25 C for 60 s"
pub const amplitude = "amplitude sweep of gel at 1 Hz, from 100 to 100000 ppm"
pub const frequency = "frequency sweep of gel at 5000 ppm, from 100 to 0.1 Hz"
pub const three_listed: List<Text> = ["1. {conditioning}", "2. {amplitude}", "3. {frequency}"]

// A frequency sweep of gel at this strain, as a step, as its settings and as it's listed.
pub fn gel_sweep(strain: Int) -> Step { samples.frequency("gel", strain) }

pub fn gel_settings(strain: Int) -> Text {
  "material = gel\nstrain_ppm = {strain}\nstart_hz = 100\nend_hz = 0.1\n"
}

pub fn gel_summary(strain: Int) -> Text { frequency.replace("5000", "{strain}") }

// A protocol's file, with no tolerance recorded. It's spelled out here, and not left to the
// program's own encoder, so that the tests notice if the format changes.
pub fn protocol_json(steps: [Step]) -> Text {
  entries = List.filled_by(steps.size, index => """
    \{"number": {index + 1}, "step": \{{step_members(steps[index])}}}
    """)
  "\{\"steps\": [{entries.join(",\n")}]}"
}

fn step_members(step: Step) -> Text {
  match step {
    :conditioning(hold) => """
      "kind": "conditioning", "temperature_c": {degrees(hold.temperature_c)},
      "duration_s": {hold.duration_s}
      """
    :amplitude(sweep) => """
      "kind": "amplitude", "material": "{sweep.material}",
      "frequency_hz": {hertz(sweep.frequency_hz)}, "start_strain_ppm": {sweep.start_strain_ppm},
      "end_strain_ppm": {sweep.end_strain_ppm}
      """
    :frequency(sweep) => """
      "kind": "frequency", "material": "{sweep.material}", "strain_ppm": {sweep.strain_ppm},
      "start_hz": {hertz(sweep.start_hz)}, "end_hz": {hertz(sweep.end_hz)}
      """
  }
}

// ## Messages

pub const question = "Edit the step again? If not, it's dropped. [y/n]"
pub const too_high = "10001 ppm is outside the linear region of gel, 100 to 10000 ppm"
pub const narrowed = "5000 ppm is outside the linear region of gel, 100 to 1000 ppm"
pub const unsaved = "error: there are unsaved changes; type save, or quit! to discard them"
pub const discarded = "oscillate: the input ended, and unsaved changes were discarded"
pub const stopped = "oscillate: stopped there, and any unsaved changes were discarded"
pub const disk_full = "error: the save failed: p.json: the disk is full"

pub const file_changed =
  "error: not saved: the file has changed since it was read; type save! to replace it"

pub fn lines(texts: [Text]) -> Text { texts.map(text => text + "\n").join("") }

// ## The editor

// Sets what the technician saves in each run of the editor. With ":q" they leave without saving.
pub fn will_type(drafts: [Text]) {
  main_host().edit_disk(
    disk => for index, draft in drafts { disk.files["typed/{index + 1}"] = copy draft.bytes }
  )
}

// Stands for the technician's editor, which the shell starts. It moves the text that it's given to
// shown/N, and saves typed/N in its place, where N counts its runs. It fails if that has ":cq".
fn fake_editor(_program: Str) -> u8 {
  play_editor() catch e { panic("the fake editor failed: {e}") }
}

fn play_editor() -> u8 {
  [name] = io.list_names(".").filter(name => name.ends_with(".conf"))
    else panic("one step is open at a time")
  path: Path = "./{name}"
  io.make_folders("shown")
  run = io.list_names("shown").size + 1
  io.save("shown/{run}", io.read(path))
  bytes = io.read("typed/{run}")
  typed = bytes.utf8_lossy()
  if typed != ":q" and typed != ":cq" { io.save(path, bytes) }
  if typed.contains(":cq") { 1 } else { 0 }
}

// ## Typing commands

pub fn type_in(commands: Str) -> CommandResult { run_command(usual, input: commands) }

// Only at a terminal does a session go on after a failure. `term` is the value of TERM, if it's
// set. At a dumb terminal, Enter alone is no answer, so the question is worded as it is for piped
// input.
pub fn start_at_terminal(term: Str? = "dumb") -> HostProcess {
  setting = if term is some(name) { "TERM={name} " } else { "" }
  run = start_command(setting + usual, has_terminal: true)
  expect run.wait_for_exit(1s) is none
  run
}

// Types the lines, pressing Enter after each, and lets the program carry them out. Returns what it
// printed, without the prompts.
pub fn enter(run: HostProcess, typed: Str) -> Text {
  shown = run.terminal_output().size
  run.type_text("{typed}\n".replace("\n", "\r"))
  _ = run.wait_for_exit(1s)
  run.terminal_output()[shown..].replace("\r\n", "\n").replace("> ", "")
}

pub fn expect_quit(run: HostProcess) {
  expect enter(run, "quit") == ""
  expect run.exit_code() == 0
}

// ## Tests

test "it doesn't start without a tolerance and usable files" with scenarios {
  in_lab(() => {
    expect run_command("p.json sweeps.csv").exit_code == 2
    expect run_command("p.json sweeps.csv --tolerance=-1").exit_code == 2
    expect run_command("p.json lost.csv -t 5")
      == CommandResult { exit_code: 2, stderr: "oscillate: lost.csv: no such file or folder\n" }
    expect run_command("sweeps.csv sweeps.csv -t 5", input: "save!").exit_code == 2
    expect read_file("sweeps.csv") == sweeps

    write_file("sweeps.csv", sweeps + "\nwax,50,1")
    expect type_in("") == CommandResult {
      exit_code: 2,
      stderr: "oscillate: sweeps.csv: line 9: wax already has a point at 50 ppm\n",
    }
  })
}

test "steps are renumbered after a move and a deletion, and saved that way" with scenarios {
  in_lab(() => {
    expect type_in("move 3 1\nlist\n\ndelete 2\nsave\nquit\nlist\n") == CommandResult {
      stdout: lines([
        "Opened 3 steps.",
        "Step 3 is now step 1.",
        "1. {frequency}",
        "2. {conditioning}",
        "3. {amplitude}",
        "Deleted step 2: {conditioning}",
        "Saved 2 steps.",
      ]),
    }

    expect saved_steps() == ["1. {frequency}", "2. {amplitude}"]
  })
}

test "a misnumbered protocol isn't opened, and is left as it is" with scenarios {
  in_lab(() => {
    misnumbered = three_steps.replace(`"number": 2`, `"number": 4`)
    write_file("p.json", misnumbered)
    expect type_in("save!")
      == CommandResult { exit_code: 2, stderr: "oscillate: p.json: step 2 is numbered 4\n" }
    expect read_file("p.json") == misnumbered
  })
}

test "help lists every command" with scenarios {
  in_lab(() => {
    help = type_in("help").stdout
    listed = help.lines()[1..].map(line => Text(line.cut(' ').0))
    expect listed.join(" ") == "list regions regions insert edit move delete save quit help"
    expect help.contains("\nregions at T ")
  })
}

test "unsaved changes are never discarded silently" with scenarios {
  in_lab(() => {
    will_type([gel_settings(500), gel_settings(500), gel_settings(500)])
    change = each("delete 1", "move 1 2", "edit 3", "insert frequency")
    expect enter(start_at_terminal(), "{change}\nquit").ends_with(lines([unsaved]))
    ended = type_in(change)
    expect ended.exit_code == 1
    expect ended.stderr == lines([discarded])
    expect type_in("{change}\nquit!").exit_code == 0
    expect read_file("p.json") == three_steps
  })
}

test "a change that has been undone needs no save" with scenarios {
  in_lab(() => expect type_in("move 1 3\nmove 3 1\nquit").exit_code == 0)
}

type Position = Int where 0 <= it <= 3  // The protocol starts with two steps.

table Strain | ppm: Int {
  too_low    | 99
  lowest     | 100
  highest    | 10_000
  too_high   | 10_001
}

// What the lab may leave in its file, and where gel's region then ends.
table Measured | last_row: Str   | high: Int? {
  as_at_first  | ""              | 10_000
  narrower     | "gel,2000,800"  | 1000
  wider        | "gel,10001,960" | 10_001
  half_written | "gel,20"        | none
}

type Action =
  | insert(Position, Strain)
  | change(Position, Strain)
  | move(Position, Position)
  | delete(Position)
  | save(overwrites: Bool)
  | quit
  | rival_saves  // Someone else puts a protocol of their own in the file.
  | lab_writes(Measured)

type Actions = List<Action> where it.size <= 12

// A session as the notes describe it. Each step is a frequency sweep of gel, known by its strain.
type Model {
  steps: List<Int> = [200, 300],
  saved: List<Int> = [200, 300],
  file: List<Int> = [200, 300],
  is_file_changed: Bool = false,
  has_quit: Bool = false,
  drafts: Int = 0,
  measured: Measured = :as_at_first,
  high: Int = 10_000,  // The end of the region that's in force.
}

fn Model.has_step(self, number: Int) -> Bool { 1 <= number <= @steps.size }

fn Model.write_protocol(self) {
  write_file("p.json", protocol_json(@file.map(strain => gel_sweep(strain))))
}

// Has the editor save this strain. Returns whether the program should accept it.
fn Model.draft(edit self, strain: Strain) -> Bool {
  @drafts += 1
  write_file("typed/{@drafts}", gel_settings(strain.ppm))
  100 <= strain.ppm <= @high
}

// Carries out the action, and returns what the technician types for it.
fn Model.apply(edit self, action: Action) -> Text {
  match action {
    :insert(number, strain) => {
      typed = "insert {number} frequency\n"
      if not (1 <= number <= @steps.size + 1) { return typed }
      if not @draft(strain) { return typed + "n\n" }
      @steps.insert(number - 1, strain.ppm)
      typed
    }
    :change(number, strain) => {
      typed = "edit {number}\n"
      if not @has_step(number) { return typed }
      if not @draft(strain) { return typed + "n\n" }
      @steps[number - 1] = strain.ppm
      typed
    }
    :move(source, target) => {
      if @has_step(source) and @has_step(target) {
        strain = @steps.remove(source - 1)
        @steps.insert(target - 1, strain)
      }

      "move {source} {target}\n"
    }
    :delete(number) => {
      if @has_step(number) { @steps.remove(number - 1) }
      "delete {number}\n"
    }
    :save(overwrites) => {
      if @measured.high is some(high) {
        @high = high
        if @steps.all(strain => strain <= high) and (overwrites or not @is_file_changed) {
          (@saved, @file, @is_file_changed) = (@steps, @steps, false)
        }
      }

      if overwrites { "save!\n" } else { "save\n" }
    }
    :quit => {
      @has_quit = @steps == @saved
      "quit\n"
    }
    :rival_saves => {
      (@file, @is_file_changed) = ([777], true)
      @write_protocol()
      ""
    }
    :lab_writes(measured) => {
      @measured = measured
      write_file("sweeps.csv", sweeps + "\n{measured.last_row}")
      ""
    }
  }
}

fn listing(strains: [Int], high: Int) -> List<Text> {
  if strains.is_empty() { return ["The protocol has no steps."] }
  List.filled_by(strains.size, index => {
    strain = strains[index]
    flag = " [rejected: {strain} ppm is outside the linear region of gel, 100 to {high} ppm]"
    "{index + 1}. {gel_summary(strain)}{if strain > high { flag } else { "" }}"
  })
}

test "a session agrees with a plain model of its steps and its file" (actions: Actions)
    with scenarios {
  in_lab(() => {
    var model = Model {}
    model.write_protocol()
    write_file("first.csv", sweeps)
    run = start_at_terminal()
    for action in actions {
      run.type_text(model.apply(action))
      expect (run.wait_for_exit(1s) is not none) == model.has_quit
      expect saved_steps("p.json first.csv -t 5") == listing(model.file, 10_000)
      if model.has_quit { return }

      expect enter(run, "list") == lines(listing(model.steps, model.high))
    }

    run.close_input()
    expect run.wait_for_exit(1s) is not none
    expect run.stderr().contains(discarded) == (model.steps != model.saved)
  })
}

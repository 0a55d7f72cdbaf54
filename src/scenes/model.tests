// Compares generated sessions with a plain model, which shares no rule with the program.
import server/scenarios { write_file }
import /src/main {
  discarded, enter, gel_settings, gel_summary, gel_sweep, in_lab, lines, protocol_json, saved_steps,
  start_at_terminal, sweeps, too_high,
}

type Position = Int where 0 <= it <= 3  // The protocol starts with two steps.

table Strain | ppm: Int {
  too_low    | 99
  lowest     | 100
  highest    | 10_000
  too_high   | 10_001
}

// What the lab may leave in its file, and where gel's region then ends.
table Measured | last_row: Str   | high: Int? {
  as_at_first  | ""              | 10_000
  narrower     | "gel,2000,800"  | 1000
  wider        | "gel,10001,960" | 10_001
  half_written | "gel,20"        | none
}

type Action =
  | insert(Position, Strain)
  | edit_step(Position, Strain)
  | move(Position, Position)
  | delete(Position)
  | save(overwrites: Bool)
  | quit
  | rival_saves  // Someone else puts a protocol of their own in the file.
  | lab_writes(Measured)

type Actions = List<Action> where it.size <= 12

// A session as the notes describe it. Each step is a frequency sweep of gel, known by its strain.
type Model {
  steps: List<Int> = [200, 300],
  saved: List<Int> = [200, 300],
  file: List<Int> = [200, 300],
  is_file_changed: Bool = false,
  has_quit: Bool = false,
  drafts: Int = 0,
  measured: Measured = :as_at_first,
  high: Int = 10_000,  // The end of the region that's in force.
}

fn Model.has_step(self, number: Int) -> Bool { 1 <= number <= @steps.size }

fn Model.write_protocol(self) {
  write_file("p.json", protocol_json(@file.map(strain => gel_sweep(strain))))
}

// Has the editor save this strain. Returns whether the program should accept it.
fn Model.draft(edit self, strain: Strain) -> Bool {
  @drafts += 1
  write_file("typed/{@drafts}", gel_settings(strain.ppm))
  100 <= strain.ppm <= @high
}

// Carries out the action, and returns what the technician types for it.
fn Model.apply(edit self, action: Action) -> Text {
  match action {
    :insert(number, strain) => {
      typed = "insert {number} frequency\n"
      if not (1 <= number <= @steps.size + 1) { return typed }
      if not @draft(strain) { return typed + "n\n" }
      @steps.insert(number - 1, strain.ppm)
      typed
    }
    :edit_step(number, strain) => {
      typed = "edit {number}\n"
      if not @has_step(number) { return typed }
      if not @draft(strain) { return typed + "n\n" }
      @steps[number - 1] = strain.ppm
      typed
    }
    :move(source, target) => {
      if @has_step(source) and @has_step(target) {
        strain = @steps.remove(source - 1)
        @steps.insert(target - 1, strain)
      }

      "move {source} {target}\n"
    }
    :delete(number) => {
      if @has_step(number) { @steps.remove(number - 1) }
      "delete {number}\n"
    }
    :save(overwrites) => {
      if @measured.high is some(high) {
        @high = high
        if @steps.all(strain => strain <= high) and (overwrites or not @is_file_changed) {
          (@saved, @file, @is_file_changed) = (@steps, @steps, false)
        }
      }

      if overwrites { "save!\n" } else { "save\n" }
    }
    :quit => {
      @has_quit = @steps == @saved
      "quit\n"
    }
    :rival_saves => {
      (@file, @is_file_changed) = ([777], true)
      @write_protocol()
      ""
    }
    :lab_writes(measured) => {
      @measured = measured
      write_file("sweeps.csv", sweeps + "\n{measured.last_row}")
      ""
    }
  }
}

fn listing(strains: [Int], high: Int) -> List<Text> {
  if strains.is_empty() { return ["The protocol has no steps."] }
  List.filled_by(strains.size, index => {
    strain = strains[index]
    flag = " [rejected: {strain} ppm is outside the linear region of gel, 100 to {high} ppm]"
    "{index + 1}. {gel_summary(strain)}{if strain > high { flag } else { "" }}"
  })
}

test "a session agrees with a plain model of its steps and its file" (actions: Actions)
    with scenarios {
  in_lab(() => {
    var model = Model {}
    model.write_protocol()
    write_file("first.csv", sweeps)
    run = start_at_terminal()
    for action in actions {
      run.type_text(model.apply(action))
      expect (run.wait_for_exit(1s) is not none) == model.has_quit
      expect saved_steps("p.json first.csv -t 5") == listing(model.file, 10_000)
      if model.has_quit { return }

      expect enter(run, "list") == lines(listing(model.steps, model.high))
    }

    run.close_input()
    expect run.wait_for_exit(1s) is not none
    expect run.stderr().contains(discarded) == (model.steps != model.saved)
  })
}

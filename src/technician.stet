// The ways of hearing from the technician: a line of input, a question, and their editor.
import exec { ExitStatus }
import io
import sockets { SignalQueue }
import system
import tasks
import user

pub fn is_at_terminal() -> Bool { Terminal.is_terminal(:input) }

// Returns none when the input has ended. It reads nothing ahead, since the editor shares the input.
fn read_line() -> Text? { (try io.read_stdin_line(system.no_limit)).utf8_lossy() }

// At a terminal, Ctrl-C would end the program and lose any unsaved changes. So inside `work` it's
// ignored, except by the prompt, the question and the editor.
pub fn ignoring_ctrl_c<R, E>(work: fn() -> R fails E) -> R {
  if is_at_terminal() { sockets.ignore_signals([:int], work) } else { work() }
}

// Ctrl-C also ends a program that the output is piped to, such as tee, and a plain print would then
// end this one. So at a terminal, a line that can't go down the pipe goes to standard error.
pub fn print(line: Str) {
  if not Terminal.is_terminal(:input) or Terminal.is_terminal(:output) {
    return Console.print(line)
  }

  io.write_stdout("{line}\n") catch e {
    if e.reason is :closed { io.print_error(line) } else { Console.print(line) }
  }
}

// At a terminal this shows a prompt, and Ctrl-C only cancels the line while there's work to lose.
pub fn read_command(has_unsaved_changes: Bool) -> Text? {
  if not is_at_terminal() { return read_line() }

  _ = Stdout.flush()
  _ = Stderr.write("> ")
  typed = sockets.receive_signals([:int], ctrl_cs => {
    loop {
      attempt = read_typed_line(ctrl_cs)
      if attempt is not :ctrl_c or not has_unsaved_changes { return attempt }
    }
  })

  if typed is :line(line) { return line }
  if typed is :ctrl_c { Signals.exit_with_signal(:int) }
  io.print_error("")  // Neither Ctrl-C nor Ctrl-D ends the prompt's line.
  none
}

type Typed = line(Text) | ctrl_c | ended

// This goes byte by byte, so that Ctrl-C cancels what Ctrl-D has already sent of a line, and
// nothing that's typed after it.
fn read_typed_line(ctrl_cs: SignalQueue) -> Typed {
  var line = List<u8>()
  loop {
    input = read_byte(ctrl_cs) else return :ctrl_c
    match input {
      :ok(byte) => if byte == "\n".bytes { break } else { line.extend(byte) }
      :closed => if line.is_empty() { return :ended } else { break }
      else => fail TerminalLost {}
    }
  }

  :line(line.utf8_lossy())
}

// Returns none at a Ctrl-C.
fn read_byte(ctrl_cs: SignalQueue) -> Stdin.read? {
  if Backlog.remove() is some(early) { return early }
  (input, signal) = tasks.race(
    () => Stdin.read(1),
    () => {
      received = ctrl_cs.next()

      // A read that's canceled just as it finds a Ctrl-D loses it, so let one that has come finish.
      _ = tasks.sleep(10ms)
      received
    },
  )

  // The read can win even with a key that was pressed after a Ctrl-C. This takes any that's still
  // queued, which would otherwise cancel that key too.
  overtaken = ctrl_cs.next(wait: 0s)
  if signal is none and overtaken is none { return input }
  if input is not :canceled { Backlog.put(input) }
  none
}

// Keeps what was read along with a Ctrl-C, since it belongs to the next command.
port Backlog {
  put(input: Stdin.read)
  remove() -> Stdin.read?
}

type HeldInput { input: Stdin.read? = none }

HeldInput is Backlog {
  fn put(edit self, input: Stdin.read) { @input = input }
  fn remove(edit self) -> Stdin.read? { @input.take() }
}

default Backlog = HeldInput {}

pub data TerminalLost {}

pub TerminalLost is Shown {
  fn text(self) -> Text { "the terminal can't be read" }
}

const question = "Edit the step again? If not, it's dropped."

// Prints the rejection, and asks. Ctrl-C, Ctrl-D and the end of the input drop the step.
pub fn wants_to_edit_again(rejection: Str) -> Bool {
  // No piped command is thrown away as a mistyped answer.
  claim if succeeds and is_at_terminal never returned true {
    every read_line returned input {
      if input is some(line) { line.trim().lower_ascii() is "" | "y" | "yes" | "n" | "no" }
    }
  }

  if not is_at_terminal() {
    io.print_error(rejection)
    return ask_pipe()
  }

  // A Ctrl-C counts from the moment that the rejection can be seen.
  sockets.receive_signals([:int], ctrl_cs => {
    io.print_error(rejection)
    ask_terminal(ctrl_cs)
  })
}

fn ask_pipe() -> Bool {
  loop {
    io.print_error("{question} [y/n]")
    answer = read_line() else return false
    match answer.trim().lower_ascii() {
      "y" | "yes" => return true
      "n" | "no" => return false
      "" => {}
      else => fail NotAnAnswer { line: answer }
    }
  }
}

fn ask_terminal(ctrl_cs: SignalQueue) -> Bool {
  enter_means_yes = not (Env.get("TERM") is some(name) and name == "dumb")
  loop {
    show_question("{question} {if enter_means_yes { "[Y/n]" } else { "[y/n]" }}")
    :line(answer) = read_typed_line(ctrl_cs) else return false
    match answer.trim().lower_ascii() {
      "y" | "yes" => return true
      "n" | "no" => return false
      "" if enter_means_yes => return true
      else => {}
    }
  }
}

// Prints the line at the terminal, even if standard error goes elsewhere.
fn show_question(line: Str) {
  if Terminal.is_terminal(:output) and not Terminal.is_terminal(:error) {
    print(line)
  } else {
    io.print_error(line)
  }
}

// The piped input didn't expect the question, so its later commands count on a step that was
// rejected.
pub data NotAnAnswer { line: Text }

pub NotAnAnswer is Shown {
  fn text(self) -> Text { "expected y or n, but found: {@line}" }
}

pub type EditorProblem = not_set | failed(ExitStatus) | draft_left(ExitStatus, path: Text)

pub EditorProblem is Shown {
  fn text(self) -> Text {
    match self {
      :not_set => "set VISUAL or EDITOR to your editor's command, and start again"
      :failed(status) => "the editor {ending(status)}, so the protocol is unchanged"
      :draft_left(status, path) =>
        "the editor {ending(status)}, so the protocol is unchanged; your draft is in {path}"
    }
  }
}

fn ending(status: ExitStatus) -> Text {
  match status {
    :exited(code) => "exited with code {code}"
    :killed(signal) => "was killed by signal {signal}"
    else => "couldn't be run"
  }
}

// Opens the text in the technician's editor, and returns what they saved.
pub fn edit_text(text: Str) -> Text {
  match user.any_editor(text, io.temp_folder(), ".conf") {
    :saved(edited) => edited
    :no_editor => fail EditorProblem.not_set
    :failed(status) => fail EditorProblem.failed(status)
    :draft_left(path, status) => fail EditorProblem.draft_left(status, path.display())
  }
}

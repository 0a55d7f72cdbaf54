// The ways of hearing from the technician: a line of input, a question, and their editor.
import exec { ExitStatus }
import io
import screen_io
import sockets
import system
import terminal
import user
import extra/prompt

pub fn is_at_terminal() -> Bool { Terminal.is_terminal(:input) }

// Returns none when the input has ended. It reads nothing ahead, since the editor shares the input.
fn read_line() -> Text? { (try io.read_stdin_line(system.no_limit)).utf8_lossy() }

// At a terminal, Ctrl-C would end the program and lose any unsaved changes. So inside `work` it's
// ignored, except by the prompt, the question and the editor.
pub fn ignoring_ctrl_c<R, E>(work: fn() -> R fails E) -> R {
  if is_at_terminal() { sockets.ignore_signals([:int], work) } else { work() }
}

// At a terminal this shows a prompt, and Ctrl-C only cancels the line while there's work to lose.
pub fn read_command(has_unsaved_changes: Bool) -> Text? {
  if not is_at_terminal() { return read_line() }

  _ = Stdout.flush()
  _ = Stderr.write("> ")
  line = read_typed_line(has_unsaved_changes)
  if line is none { io.print_error("") }  // Neither Ctrl-C nor Ctrl-D ends the prompt's line.
  line
}

// This goes byte by byte, so that Ctrl-C cancels what Ctrl-D has already sent of a line, and
// nothing that's typed after it.
fn read_typed_line(has_unsaved_changes: Bool) -> Text? {
  var line = List<u8>()
  loop {
    (typed, signal) = sockets.until_signal([:int], 5s, () => Stdin.read(1))
    if signal is some(ctrl_c) {
      if not has_unsaved_changes {
        Signals.exit_with_signal(ctrl_c)
        return none
      }

      line.clear()
    }

    match typed {
      :ok(byte) => if byte == "\n".bytes { return line.utf8_lossy() } else { line.extend(byte) }
      :closed => return if line.is_empty() { none } else { line.utf8_lossy() }
      :canceled if signal is not none => {}
      else => fail TerminalLost {}
    }
  }
}

pub data TerminalLost {}

pub TerminalLost is Shown {
  fn text(self) -> Text { "the terminal can't be read" }
}

const question = "Edit the step again? If not, it's dropped."

// Ctrl-C, Ctrl-D and the end of the input drop the step.
pub fn wants_to_edit_again() -> Bool {
  // No piped command is thrown away as a mistyped answer.
  claim if succeeds and is_at_terminal never returned true {
    every read_line returned input {
      if input is some(line) { line.trim().lower_ascii() is "" | "y" | "yes" | "n" | "no" }
    }
  }

  if not is_at_terminal() { return ask_in_plain_lines() }

  terminal.prompt(screen => with screen_io.ScreenIo = screen {
    prompt.confirm(question, true) catch _ { false }
  }) catch terminal.NoTerminal(_) {
    ask_at_dumb_terminal()
  }
}

// Here Ctrl-C is a signal, which would end the program and lose any unsaved changes.
fn ask_at_dumb_terminal() -> Bool {
  (answer, signal) = sockets.until_signal([:int], 5s, () => {
    ask_in_plain_lines() catch io.Error { reason: :canceled, .. } { false }
  })

  answer and signal is none
}

fn ask_in_plain_lines() -> Bool {
  loop {
    io.print_error("{question} [y/n]")
    answer = read_line() else return false
    match answer.trim().lower_ascii() {
      "y" | "yes" => return true
      "n" | "no" => return false
      "" => {}
      else => if not is_at_terminal() { fail NotAnAnswer { line: answer } }
    }
  }
}

// The piped input didn't expect the question, so its later commands count on a step that was
// rejected.
pub data NotAnAnswer { line: Text }

pub NotAnAnswer is Shown {
  fn text(self) -> Text { "expected y or n, but found: {@line}" }
}

pub type EditorProblem = not_set | failed(ExitStatus) | draft_left(ExitStatus, path: Text)

pub EditorProblem is Shown {
  fn text(self) -> Text {
    match self {
      :not_set => "set VISUAL or EDITOR to your editor's command, and start again"
      :failed(status) => "the editor {ending(status)}, so the protocol is unchanged"
      :draft_left(status, path) =>
        "the editor {ending(status)}, so the protocol is unchanged; your draft is in {path}"
    }
  }
}

fn ending(status: ExitStatus) -> Text {
  match status {
    :exited(code) => "exited with code {code}"
    :killed(signal) => "was killed by signal {signal}"
    else => "couldn't be run"
  }
}

// Opens the text in the technician's editor, and returns what they saved.
pub fn edit_text(text: Str) -> Text {
  match user.any_editor(text, io.temp_folder(), ".conf") {
    :saved(edited) => edited
    :no_editor => fail EditorProblem.not_set
    :failed(status) => fail EditorProblem.failed(status)
    :draft_left(path, status) => fail EditorProblem.draft_left(status, path.display())
  }
}

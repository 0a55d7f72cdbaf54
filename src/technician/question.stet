// Asks the technician whether to edit a rejected step again.
import io
import sockets { SignalQueue }
import ./input { is_at_terminal, read_piped_line, read_terminal_line }
import ./output { print }

const question = "Edit the step again? If not, it's dropped."

// Prints the rejection, and asks. Ctrl-C, Ctrl-D and the end of the input drop the step.
pub fn wants_to_edit_again(rejection: Str) -> Bool {
  // No piped command is thrown away as a mistyped answer.
  claim if succeeds and is_at_terminal never returned true {
    every read_piped_line returned input {
      if input is some(line) { line.trim().lower_ascii() is "" | "y" | "yes" | "n" | "no" }
    }
  }

  if not is_at_terminal() {
    io.print_error(rejection)
    return ask_pipe()
  }

  // A Ctrl-C counts from the moment that the rejection can be seen.
  sockets.receive_signals([:int], ctrl_cs => {
    io.print_error(rejection)
    ask_terminal(ctrl_cs)
  })
}

fn ask_pipe() -> Bool {
  loop {
    io.print_error("{question} [y/n]")
    line = read_piped_line() else return false
    if yes_or_no(line) is some(is_yes) { return is_yes }
    if not line.trim().is_empty() { fail NotAnAnswer { line } }
  }
}

fn ask_terminal(ctrl_cs: SignalQueue) -> Bool {
  enter_means_yes = not (Env.get("TERM") is some(name) and name == "dumb")
  loop {
    show_question("{question} {if enter_means_yes { "[Y/n]" } else { "[y/n]" }}")
    :line(line) = read_terminal_line(ctrl_cs) else return false
    if yes_or_no(line) is some(is_yes) { return is_yes }
    if enter_means_yes and line.trim().is_empty() { return true }
  }
}

// Returns true for a yes, false for a no, and none for any other line.
fn yes_or_no(line: Str) -> Bool? {
  match line.trim().lower_ascii() {
    "y" | "yes" => true
    "n" | "no" => false
    else => none
  }
}

expect yes_or_no(each("y", "Y", " yes\t", "YES")) == true
expect yes_or_no(each("n", "N", " no\t", "No")) == false
expect yes_or_no(each("", "ye", "nope", "y n")) is none

// Prints the line at the terminal, even if standard error goes elsewhere.
fn show_question(line: Str) {
  if Terminal.is_terminal(:output) and not Terminal.is_terminal(:error) {
    print(line)
  } else {
    io.print_error(line)
  }
}

// The piped input didn't expect the question, so its later commands count on a step that was
// rejected.
pub data NotAnAnswer { line: Text }

pub NotAnAnswer is Shown {
  fn text(self) -> Text { "expected y or n, but found: {@line}" }
}

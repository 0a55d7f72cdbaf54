// Reads a line of standard input, from a pipe or a terminal, for the prompt and the question.
import io
import sockets { SignalQueue }
import system
import tasks

pub fn is_at_terminal() -> Bool { Terminal.is_terminal(:input) }

// At a terminal, Ctrl-C would end the program and lose any unsaved changes. So inside `work` it's
// ignored, except by the prompt, the question and the editor.
pub fn ignoring_ctrl_c<R, E>(work: fn() -> R fails E) -> R {
  if is_at_terminal() { sockets.ignore_signals([:int], work) } else { work() }
}

// Returns none when the input has ended. It reads nothing ahead, since the editor shares the input.
pub fn read_piped_line() -> Text? { (try io.read_stdin_line(system.no_limit)).utf8_lossy() }

pub type Typed = line(Text) | ctrl_c | ended

// This goes byte by byte, so that Ctrl-C cancels what Ctrl-D has already sent of a line, and
// nothing that's typed after it.
pub fn read_terminal_line(ctrl_cs: SignalQueue) -> Typed {
  var line = List<u8>()
  loop {
    input = read_byte(ctrl_cs) else return :ctrl_c
    match input {
      :ok(byte) => if byte == "\n".bytes { break } else { line.extend(byte) }
      :closed => if line.is_empty() { return :ended } else { break }
      else => fail TerminalLost {}
    }
  }

  :line(line.utf8_lossy())
}

// Returns none at a Ctrl-C.
fn read_byte(ctrl_cs: SignalQueue) -> Stdin.read? {
  if Backlog.remove() is some(early) { return early }
  (input, signal) = tasks.race(
    () => Stdin.read(1),
    () => {
      received = ctrl_cs.next()

      // A read that's canceled just as it finds a Ctrl-D loses it, so let one that has come finish.
      _ = tasks.sleep(10ms)
      received
    },
  )

  // The read can win even with a key that was pressed after a Ctrl-C. This takes any that's still
  // queued, which would otherwise cancel that key too.
  overtaken = ctrl_cs.next(wait: 0s)
  if signal is none and overtaken is none { return input }
  if input is not :canceled { Backlog.put(input) }
  none
}

// Keeps what was read along with a Ctrl-C, since it belongs to the next command. The question may
// read it and the prompt need it, and there are no globals. So without a port, this one byte would
// have to be passed through the session and the drafting, and through their claims.
port Backlog {
  put(input: Stdin.read)
  remove() -> Stdin.read?
}

type HeldInput { input: Stdin.read? = none }

HeldInput is Backlog {
  fn put(edit self, input: Stdin.read) { @input = input }
  fn remove(edit self) -> Stdin.read? { @input.take() }
}

default Backlog = HeldInput {}

pub data TerminalLost {}

pub TerminalLost is Shown {
  fn text(self) -> Text { "the terminal can't be read" }
}

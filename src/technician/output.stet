// All that a session prints to standard output goes through here.
import io

// Ctrl-C also ends a program that the output is piped to, such as tee, and a plain print would then
// end this one. So at a terminal, a line that can't go down the pipe goes to standard error.
pub fn print(line: Str) {
  if not Terminal.is_terminal(:input) or Terminal.is_terminal(:output) {
    return Console.print(line)
  }

  io.write_stdout("{line}\n") catch e {
    if e.reason is :closed { io.print_error(line) } else { Console.print(line) }
  }
}

// All that a session prints to standard output goes through here.
import io

// Ctrl-C also ends a program that the output is piped to, such as tee, and a plain print would then
// end this one. So at a terminal, a line that can't go down the pipe goes to standard error.
pub fn print(line: Str) {
  // This doesn't call `input.is_at_terminal`, since the claims in src/main.stet keep track of those
  // calls. With one in every print, the proof of `run_commands` reaches its limit.
  if not Terminal.is_terminal(:input) or Terminal.is_terminal(:output) {
    return Console.print(line)
  }

  io.write_stdout("{line}\n") catch e {
    // Any other failure, such as a full disk, mustn't lose output unnoticed. So the line is printed
    // again by Console, whose own failure is reported and gives exit code 101.
    if e.reason is :closed { io.print_error(line) } else { Console.print(line) }
  }
}

// Asks the technician for their next command.
import io
import sockets
import ./input { is_at_terminal, read_piped_line, read_terminal_line }

// At a terminal this shows a prompt, and Ctrl-C only cancels the line while there's work to lose.
pub fn ask_for_command(has_unsaved_changes: Bool) -> Text? {
  if not is_at_terminal() { return read_piped_line() }

  _ = Stdout.flush()
  _ = Stderr.write("> ")
  typed = sockets.receive_signals([:int], ctrl_cs => {
    loop {
      attempt = read_terminal_line(ctrl_cs)
      if attempt is not :ctrl_c or not has_unsaved_changes { return attempt }
    }
  })

  if typed is :line(line) { return line }
  if typed is :ctrl_c { Signals.exit_with_signal(:int) }
  io.print_error("")  // Neither Ctrl-C nor Ctrl-D ends the prompt's line.
  none
}

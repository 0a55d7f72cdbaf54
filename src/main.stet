// Reads the command line and the files, and then runs one command for each line of input.
import cli
import file_changes
import io
import sockets
import system
import user
import ./analysis
import ./command
import ./drafting
import ./materials { Regions }
import ./measurements { Measurements }
import ./protocol_file { ProtocolFile }
import ./region { Tolerance }
import ./session { Next, Refusal, Session }
import ./technician/input
import ./technician/output
import ./technician/prompt

// Nothing is written except by a save, which has its own claims, and for the editor.
claim never uses files except [files.read, ProtocolFile.save, user.any_editor]

// The regions are worked out only from the file and the tolerance on the command line.
claim never uses analysis.read_regions except [Measurements.read]

claim before Measurements.read(file, tolerance) {
  last cli.read<Options> returned options
    and file.path() == options.sweeps.path()
    and tolerance == options.tolerance
}

// A save records that same tolerance.
claim before ProtocolFile.save(_, _, _, tolerance, _) {
  last cli.read<Options> returned options and tolerance == options.tolerance
}

// Every draft and every save is judged by the latest reading that succeeded.
claim before drafting.draft_step(_, _, _, regions, _) { are_latest(regions) }
claim before ProtocolFile.save(_, _, regions, _, _) { are_latest(regions) }

spec fn are_latest(regions: Regions) -> Bool {
  Measurements.read returned _
    and after Measurements.read(_, _) returned found {
      identical(found.regions, regions) or Measurements.read returned _
    }
}

// For a save, that reading was made after the save was typed, unless it was of a pipe or a device.
claim before ProtocolFile.save(_, _, _, _, _) {
  was_streamed() or after command.parse(_) returned _ { Measurements.read returned _ }
}

spec fn was_streamed() -> Bool {
  any Measurements.read(_, _) returned found { found.is_stream }
}

// The session is given only the commands that were typed, and nothing is saved unless one says so.
claim before Session.run(_, typed) { last command.parse returned some(parsed) and parsed == typed }

claim before ProtocolFile.save(_, _, _, _, overwrites) {
  last command.parse returned some(parsed) and parsed == :save(overwrites)
}

// Except at a terminal, no command is run after one has failed or wasn't understood.
claim before Session.run(_, _) {
  input.is_at_terminal returned true or (Session.run never failed and command.parse never failed)
}

// A save goes to the protocol that the command line names.
claim before file_changes.Snapshot.replace_if_unchanged(_, path, _, _) {
  last cli.read<Options> returned options and path == options.protocol.path()
}

// No Ctrl-C can end the program unasked. `Signals.catch` may, since a second one cuts short the
// cleanup after the first, so it's only used to ignore them.
claim never uses Signals.catch except [sockets.ignore_signals, user.any_editor]
claim never uses Signals.exit_with_signal except [next_line]

// Input is read only by these, which leave the lines after theirs for whoever reads next.
claim never uses Stdin except [input.read_piped_line, input.read_terminal_line]

// Edits a rheometer test protocol. Once it has started, type help for the commands.
data Options {
  protocol: cli.File,  // the protocol, which the first save creates
  // measured amplitude sweeps, as CSV: material,strain_ppm,storage_modulus_pa[,temperature_c]
  sweeps: cli.File,
  tolerance: Tolerance,  // how far the modulus may stray from its first value in the linear region
}

Options is cli.Cli {
  protocol as "PROTOCOL", sweeps as "SWEEPS", tolerance as "-t --tolerance PERCENT"
}

type CannotStart { message: Text }

fn start(options: Options) -> Session {
  measurements = Measurements.read(options.sweeps, options.tolerance) catch e {
    fail CannotStart { message: e.message }
  }

  file = ProtocolFile.open(options.protocol.path()) catch e {
    fail CannotStart { message: e.unquoted() }
  }

  Session.start(file, measurements) catch e {
    fail CannotStart { message: "{options.protocol.text()}: {e}" }
  }
}

fn run_line(edit session: Session, line: Str) -> Next {
  // No command is skipped, and no failure is hidden.
  claim if succeeds {
    last command.parse(line) returned parsed
      and if parsed is some(typed) { Session.run(_, typed) returned _ }
  }

  session.run(command.parse(line) else return :carry_on)
}

// Returns the exit code.
fn run_commands(edit session: Session) -> u8 {
  // It never reports success with changes unsaved, unless the technician typed quit!.
  claim if succeeds and result == 0 {
    session.is_on_disk() or last command.parse returned some(:quit(true))
  }

  // Nor if a piped line was read and wasn't carried out.
  claim if succeeds and result == 0 and input.is_at_terminal never returned true {
    after prompt.ask_for_command(_) returned entered {
      if entered is some(line) { run_line(_, line) returned _ }
    }
  }

  // A draft is judged by the regions that the session began with, until there's a new reading.
  claim before drafting.draft_step(_, _, _, regions, _) {
    if Measurements.read returned _ {
      are_latest(regions)
    } else {
      identical(regions, (old session).measurements.regions)
    }
  }

  // No print can end the session because a Ctrl-C has ended the output's reader.
  claim never uses Console except [output.print]

  while next_line(session) is some(line) {
    invariant identical(session.measurements.file, (old session).measurements.file)
    invariant session.measurements.tolerance == (old session).measurements.tolerance
    invariant input.is_at_terminal returned true
      or (Session.run never failed and command.parse never failed)
    invariant if Measurements.read returned _ {
      are_latest(session.measurements.regions)
        and (was_streamed() or not session.measurements.is_stream)
    } else {
      identical(session.measurements, (old session).measurements)
    }

    next = run_line(edit session, line) catch e {
      io.print_error("error: {e}")
      if input.is_at_terminal() { continue }

      // A script's later commands count on this one.
      return io.report(1, "oscillate: stopped there, and any unsaved changes were discarded")
    }

    if next is :quit { return 0 }
  }

  if session.has_unsaved_changes() {
    return io.report(1, "oscillate: the input ended, and unsaved changes were discarded")
  }

  0
}

// At a terminal, it takes a second Ctrl-D to discard unsaved changes.
fn next_line(session: Session) -> Text? {
  // A Ctrl-C ends the program only if there's nothing to lose.
  claim if session.has_unsaved_changes() { Signals.exit_with_signal never called }

  is_unsaved = session.has_unsaved_changes()
  line = prompt.ask_for_command(is_unsaved)
  if line is not none or not is_unsaved or not input.is_at_terminal() { return line }
  io.print_error("warning: {Refusal.unsaved}")
  prompt.ask_for_command(is_unsaved)
}

fn main() -> u8 {
  options = cli.read<Options>("oscillate") catch e { return cli.report(e) }
  var session = start(options) catch e {
    return io.report(2, "oscillate: {system.unquoted_line(e.message)}")
  }

  input.ignoring_ctrl_c(() => run_commands(edit session)) catch e { io.report(1, "oscillate: {e}") }
}

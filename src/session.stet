// A protocol that's being edited, and what each command does to it.
import io
import ./change { Change }
import ./command { Command }
import ./drafting { draft_step }
import ./form
import ./measurements { Measurements, Unreadable }
import ./protocol {
  Protocol, RejectedStep, is_accepted, rejected_steps, temperature_before, with_step, without_step,
}
import ./protocol_file { ProtocolFile }
import ./region { percentage }
import ./region_listing
import ./step { Kind, Step }
import ./technician/output { print }

// `saved` is the protocol as it was opened or last saved, or none if a failed save left that in
// doubt.
pub type Session {
  protocol: Protocol,
  saved: Protocol?,
  file: ProtocolFile,
  pub readonly measurements: Measurements,
}
  claim if @saved is some(saved) { @file.holds(saved) }
  claim every method {
    identical(@measurements.file, old @measurements.file)
      and @measurements.tolerance == old @measurements.tolerance
  }

// Leaving now would lose nothing.
pub spec fn Session.is_on_disk(self) -> Bool { @file.holds(@protocol) }

pub type Next = carry_on | quit

pub type Refusal =
  | unsaved
  | unreadable(Unreadable)
  | rejected(RejectedStep)
  | changed
  | not_written(io.Error)

pub Refusal is Shown {
  fn text(self) -> Text {
    match self {
      :unsaved => "there are unsaved changes; type save, or quit! to discard them"
      :unreadable(problem) => "not saved: {problem.message}"
      :rejected(step) => "not saved: {step}"
      :changed => "not saved: the file has changed since it was read; type save! to replace it"
      :not_written(reason) => "the save failed: {reason.unquoted()}"
    }
  }
}

pub fn Session.start(take file: ProtocolFile, take measurements: Measurements) -> Session {
  claim if succeeds { not result.has_unsaved_changes() }

  found = file.stored()
  protocol = found?.protocol else Protocol {}
  print(if found is none { "New protocol." } else { "Opened {count(protocol)}." })
  if found?.tolerance is some(recorded) and recorded != measurements.tolerance {
    io.print_error(
      "warning: the protocol was saved with a tolerance of {percentage(recorded)}, "
        + "and is now judged by {percentage(measurements.tolerance)}"
    )
  }

  for step in rejected_steps(protocol, measurements.regions) { warn(step) }
  Session { protocol, saved: protocol, file, measurements }
}

fn warn(step: RejectedStep) {
  claim io.print_error called

  io.print_error("warning: {step}")
}

fn count(protocol: Protocol) -> Text { protocol.steps.size.with_noun("step", "steps") }

pub fn Session.has_unsaved_changes(self) -> Bool {
  claim result or @is_on_disk()

  @protocol != @saved
}

pub fn Session.run(edit self, typed: Command) -> Next {
  // A command that's refused, or a step that's abandoned, leaves the protocol as it was.
  claim if fails or draft_step returned none { @protocol == old @protocol }

  // Otherwise it makes just the change that was asked for.
  claim if succeeds and not draft_step returned none {
    is_carried_out(typed, old @protocol.steps, @protocol.steps)
  }

  // No step goes from accepted to rejected without a warning that gives its new number.
  claim if succeeds and not draft_step returned none {
    every number in 1..=(old @protocol.steps.size) {
      if new_number(typed, number) is some(now)
          and is_accepted(old @protocol.steps, number - 1, old @measurements.regions)
          and not is_accepted(@protocol.steps, now - 1, old @measurements.regions) {
        was_warned(now)
      }
    }
  }

  // A command is refused for a number that's out of range. Apart from save and quit, nothing else
  // refuses one but a failure while its step is being edited.
  claim if typed is not (:save(_) | :quit(_)) {
    succeeds == (is_in_range(typed, old @protocol.steps.size) and draft_step never failed)
  }

  // The editor is opened once, and on the step that was asked for.
  claim before draft_step(number, kind, settings, _, _) {
    spec steps = old @protocol.steps
    draft_step never called and is_in_range(typed, steps.size) and match typed {
      :insert(asked, new_kind) => number == (asked else (steps.size + 1))
        and kind == new_kind
        and settings == form.blank(kind)
      :edit_step(asked) => number == asked
        and kind == steps[number - 1].kind()
        and settings == form.filled(steps[number - 1])
      else => false
    }
  }

  // A draft is judged at the place that it will take.
  claim before draft_step(number, _, _, _, temperature) {
    temperature == temperature_before(old @protocol.steps, number - 1)
  }

  // Only quit ends a session, and only quit! does so with unsaved changes.
  claim if typed is :quit(discards) {
    succeeds == (discards or not (old self).has_unsaved_changes())
  }

  claim if succeeds { (result is :quit) == (typed is :quit(_)) }

  // Only save and save! write, and only save! may overwrite. Neither fails unreported, and
  // neither is skipped unless the measurements can't be read.
  claim before ProtocolFile.save(file, written, _, _, overwrites) {
    typed == :save(overwrites) and file == old @file and written == old @protocol
  }

  claim if typed is :save(_) {
    (ProtocolFile.save called or Measurements.read failed _)
      and succeeds == (ProtocolFile.save returned _)
      and if succeeds { not @has_unsaved_changes() }
  } else {
    @file == old @file and @saved == old @saved and Measurements.read never called
  }

  // The regions are replaced only by reading the same file again, with the same tolerance, and
  // never by reading a pipe twice.
  claim before draft_step(_, _, _, regions, _) {
    Measurements.read never called and identical(regions, old @measurements.regions)
  }

  claim before Measurements.read(file, tolerance) {
    not old @measurements.is_stream
      and identical(file, old @measurements.file)
      and tolerance == old @measurements.tolerance
  }

  claim if Measurements.read returned _ {
    Measurements.read.calls.size == 1
      and last Measurements.read returned found
      and identical(@measurements, found)
  } else {
    identical(@measurements, old @measurements)
  }

  match typed {
    :list => @list()
    :regions => print_lines(region_listing.describe(@measurements.regions))
    :regions_at(temperature) =>
      print_lines(region_listing.describe_at(@measurements.regions, temperature))
    :insert(number, kind) => @insert(number else (@protocol.steps.size + 1), kind)
    :edit_step(number) => @edit_step(number)
    :move(source, target) =>
      @carry_out(:move(source, target), "Step {source} is now step {target}.")
    :delete(number) => {
      summary = @protocol.get(number).summary()
      @carry_out(:delete(number), "Deleted step {number}: {summary}")
    }
    :save(overwrites) => @save(overwrites)
    :quit(discards) => {
      if @has_unsaved_changes() and not discards { fail Refusal.unsaved }
      return :quit
    }
    :help => print(command.help)
  }

  :carry_on
}

spec fn is_in_range(typed: Command, last: Int) -> Bool {
  match typed {
    :insert(number, _) => 1 <= (number else 1) <= last + 1
    :edit_step(number) | :delete(number) => 1 <= number <= last
    :move(source, target) => 1 <= source <= last and 1 <= target <= last
    :list | :regions | :regions_at(_) | :save(_) | :quit(_) | :help => true
  }
}

// A step that's inserted or edited is the one that came back from the editor.
spec fn is_carried_out(typed: Command, was: [Step], now: [Step]) -> Bool {
  is_in_range(typed, was.size) and match typed {
    :insert(number, _) => last draft_step returned some(step)
      and now == with_step(was, number else (was.size + 1), step)
    :edit_step(number) =>
      last draft_step returned some(step) and now == was[..number - 1] + [step] + was[number..]
    :move(source, target) => now == with_step(without_step(was, source), target, was[source - 1])
    :delete(number) => now == without_step(was, number)
    :list | :regions | :regions_at(_) | :save(_) | :quit(_) | :help => now == was
  }
}

// The number that a step has after the command, or none if it was deleted.
spec fn new_number(typed: Command, number: Int) -> Int? {
  match typed {
    :insert(some(added), _) if added <= number => number + 1
    :delete(deleted) if deleted == number => none
    :delete(deleted) if deleted < number => number - 1
    :move(source, target) if source == number => target
    :move(source, target) if source < number <= target => number - 1
    :move(source, target) if target <= number < source => number + 1
    else => number
  }
}

spec fn was_warned(number: Int) -> Bool {
  any warn(step) returned _ { step.number == number }
}

fn Session.list(self) {
  if @protocol.steps.is_empty() { return print("The protocol has no steps.") }
  temperatures = @protocol.temperatures()
  var lines = List<Text>()
  for index, entry in @protocol.numbered() {
    rejection = entry.step.rejection(@measurements.regions, temperatures[index])
    flag = if rejection is some(reason) { " [rejected: {reason}]" } else { "" }
    lines.push("{entry.number}. {entry.step.summary()}{flag}")
  }

  print_lines(lines)
}

fn print_lines(lines: [Text]) { print(lines.join("\n")) }

const unchanged = "The protocol is unchanged."

fn Session.draft(self, number: Int, kind: Kind, settings: Str) -> Step? {
  draft_step(number, kind, settings, @measurements.regions, @protocol.temperature_at(number))
}

fn Session.insert(edit self, number: Int, kind: Kind) {
  @protocol.check_insertion(number)
  step = @draft(number, kind, form.blank(kind)) else return print(unchanged)
  @carry_out(:insert(number, step), "Inserted step {number}: {step.summary()}")
}

fn Session.edit_step(edit self, number: Int) {
  current = @protocol.get(number)
  step = @draft(number, current.kind(), form.filled(current)) else return print(unchanged)
  @carry_out(:edit_step(number, step), "Changed step {number}: {step.summary()}")
}

// Makes the change, confirms it, and warns of each sweep that it upsets.
fn Session.carry_out(edit self, change: Change, confirmation: Str) {
  spec steps = old @protocol.steps
  claim succeeds == change.fits(steps.size)
  claim @protocol.steps == change.outcome(steps)
  claim if succeeds {
    every i in 0..@protocol.steps.size {
      if change.upsets(i, steps, @protocol.steps, @measurements.regions) { was_warned(i + 1) }
    }
  }

  rejected = change.apply_and_judge(edit @protocol, @measurements.regions)
  print(confirmation)
  for index, step in rejected {
    invariant every earlier in rejected[..index] { was_warned(earlier.number) }

    warn(step)
  }
}

fn Session.save(edit self, overwrites: Bool) {
  @measurements.read_again() catch e { fail Refusal.unreadable(e) }
  @file.save(@protocol, @measurements.regions, @measurements.tolerance, overwrites) catch e {
    fail match e {
      RejectedStep(step) => Refusal.rejected(step)
      io.Error(failure) => if failure.reason is :changed {
        Refusal.changed
      } else {
        // A write can fail after it has replaced the file, so undoing the changes won't do now.
        if @has_unsaved_changes() { @saved = none }
        Refusal.not_written(failure)
      }
    }
  }

  @saved = @protocol
  print("Saved {count(@protocol)}.")
}

// Changes a protocol, and finds the frequency sweeps that the change leaves outside their regions.
import ./materials { Regions, depend_on_temperature }
import ./protocol {
  Protocol, RejectedStep, is_accepted, temperature_before, skip_sweep, with_step, without_step,
}
import ./step { Step }

// What one of the four commands that change the steps does, once any step has come back from the
// editor.
pub type Change =
  | insert(number: Int, step: Step)
  | edit_step(number: Int, step: Step)
  | move(source: Int, target: Int)
  | delete(number: Int)

// Returns the steps that were accepted before the change and aren't after it, by their new numbers.
// A step that comes with the change isn't judged here, since it was as a draft.
pub fn Change.apply_and_judge(
  self,
  edit protocol: Protocol,
  regions: Regions,
) -> List<RejectedStep> {
  spec steps = old protocol.steps

  claim succeeds == @fits(steps.size)
  claim protocol.steps == @outcome(steps)

  // No sweep is left out.
  claim if succeeds {
    every i in 0..protocol.steps.size {
      if @upsets(i, steps, protocol.steps, regions) {
        any found in result { found.number == i + 1 }
      }
    }
  }

  // No other step is reported, and each has the reason that it's rejected for now.
  claim if succeeds {
    every found in result {
      spec i = found.number - 1
      @upsets(i, steps, protocol.steps, regions)
        and protocol.steps[i].rejection(regions, temperature_before(protocol.steps, i))
          == found.rejection
    }
  }

  claim if succeeds {
    every i in 1..result.size { result[i - 1].number < result[i].number }
  }

  // This spares most changes a pass over the whole protocol.
  if not (@may_change_temperatures(protocol) and depend_on_temperature(regions)) {
    @update_steps(edit protocol)
    prove every i in 0..protocol.steps.size { not @upsets(i, steps, protocol.steps, regions) } by {
      if depend_on_temperature(regions) {
        match self {
          :insert(number, _) => skip_sweep(protocol.steps, number, steps)
          :edit_step(number, _) => {
            skip_sweep(steps, number, without_step(steps, number))
            skip_sweep(protocol.steps, number, without_step(steps, number))
          }
          :move(_, _) => {}
          :delete(number) => skip_sweep(steps, number, protocol.steps)
        }
      }
    }

    return []
  }

  before = protocol.temperatures()
  @update_steps(edit protocol)
  after = protocol.temperatures()

  prove every i in 0..protocol.steps.size {
    if @origin(i) is some(earlier) {
      0 <= earlier < steps.size and steps[earlier] == protocol.steps[i]
    }
  }

  var rejected = List<RejectedStep>()
  for index, step in protocol.steps {
    invariant every i in 0..index {
      if @upsets(i, steps, protocol.steps, regions) {
        any found in rejected { found.number == i + 1 }
      }
    }

    was = before[@origin(index) else continue]
    if was != after[index]
        and step.rejection(regions, after[index]) is some(rejection)
        and step.rejection(regions, was) is none {
      rejected.push(RejectedStep { number: index + 1, rejection })
    }
  }

  rejected
}

// Its numbers are in range for a protocol of this many steps.
pub spec fn Change.fits(self, last: Int) -> Bool {
  match self {
    :insert(number, _) => 1 <= number <= last + 1
    :edit_step(number, _) | :delete(number) => 1 <= number <= last
    :move(source, target) => 1 <= source <= last and 1 <= target <= last
  }
}

pub spec fn Change.outcome(self, was: [Step]) -> [Step] {
  if not @fits(was.size) { return was }
  match self {
    :insert(number, step) => with_step(was, number, step)
    :edit_step(number, step) => was[..number - 1] + [step] + was[number..]
    :move(source, target) => with_step(without_step(was, source), target, was[source - 1])
    :delete(number) => without_step(was, number)
  }
}

// The step that's now at this index was accepted before the change, and no longer is.
pub spec fn Change.upsets(self, index: Int, was: [Step], now: [Step], regions: Regions) -> Bool {
  0 <= index < now.size
    and @origin(index) is some(earlier)
    and is_accepted(was, earlier, regions)
    and not is_accepted(now, index, regions)
}

fn Change.update_steps(self, edit protocol: Protocol) {
  match self {
    :insert(number, step) => protocol.insert(number, step)
    :edit_step(number, step) => protocol.replace(number, step)
    :move(source, target) => protocol.move(source, target)
    :delete(number) => protocol.delete(number)
  }
}

fn Change.may_change_temperatures(self, protocol: Protocol) -> Bool {
  match self {
    :insert(_, step) => step is :conditioning(_)
    :edit_step(number, step) => step is :conditioning(_) or protocol.get(number) is :conditioning(_)
    :move(_, _) => true
    :delete(number) => protocol.get(number) is :conditioning(_)
  }
}

// Returns the index that the step at this one had before the change, or none if it came with it.
fn Change.origin(self, index: Int) -> Int? {
  number = index + 1
  match self {
    :insert(added, _) => if number == added {
      none
    } else if number > added {
      index - 1
    } else {
      index
    }
    :edit_step(edited, _) => if number == edited { none } else { index }
    :move(source, target) => {
      if number == target { return source - 1 }
      if source <= number < target { return index + 1 }
      if target < number <= source { index - 1 } else { index }
    }
    :delete(deleted) => if number >= deleted { index + 1 } else { index }
  }
}

// A protocol's steps, and which of them are rejected. A step's number is its position, counting
// from 1, so none is stored here.
import json { Json }
import ./materials { Regions }
import ./step { Rejection, Step, is_meaningful }
import ./temperature { Celsius }

pub data Protocol { steps: List<Step> = [] }

// A step as it's listed and saved.
pub data Numbered { number: Int, step: Step }
pub Numbered is Json

pub data NoSuchPosition { number: Int, last: Int }

pub NoSuchPosition is Shown {
  fn text(self) -> Text {
    if @last == 0 {
      "the protocol has no steps"
    } else {
      "{@number} isn't a step number from 1 to {@last}"
    }
  }
}

pub data RejectedStep { number: Int, rejection: Rejection }

pub RejectedStep is Shown {
  fn text(self) -> Text { "step {@number}: {@rejection}" }
}

fn index_of(number: Int, last: Int) -> Int {
  if not (1 <= number <= last) { fail NoSuchPosition { number, last } }
  number - 1
}

// The entries are these steps, in order, numbered 1 to n without gaps.
pub spec fn is_numbering(entries: [Numbered], steps: [Step]) -> Bool {
  entries.size == steps.size
    and every i in 0..steps.size { entries[i].number == i + 1 and entries[i].step == steps[i] }
}

pub fn Protocol.numbered(self) -> List<Numbered> {
  claim is_numbering(result, @steps)

  List.filled_by(@steps.size, i => Numbered { number: i + 1, step: @steps[i] })
}

// The temperature of the nearest conditioning step before this index.
pub spec fn temperature_before(steps: [Step], index: Int) -> Celsius? {
  if not (1 <= index <= steps.size) { return none }
  if steps[index - 1] is :conditioning(hold) { return hold.temperature_c }
  temperature_before(steps, index - 1)
}

// The step at this index is in its region, at the temperature that the steps before it set.
pub spec fn is_accepted(steps: [Step], index: Int, regions: Regions) -> Bool {
  0 <= index < steps.size and is_meaningful(steps[index], regions, temperature_before(steps, index))
}

// Returns the temperature that each step starts at.
pub fn Protocol.temperatures(self) -> List<Celsius?> {
  claim result.size == @steps.size
  claim every i in 0..@steps.size { result[i] == temperature_before(@steps, i) }

  var temperatures = List<Celsius?>(), current: Celsius? = none
  for step in @steps {
    temperatures.push(current)
    if step is :conditioning(hold) { current = hold.temperature_c }
  }

  temperatures
}

// Returns the temperature that a step with this number starts at. It may be a new last step.
pub fn Protocol.temperature_at(self, number: Int) -> Celsius? {
  require 1 <= number <= @steps.size + 1
  claim result == temperature_before(@steps, number - 1)

  for index in reverse 0..number - 1 {
    if @steps[index] is :conditioning(hold) { return hold.temperature_c }
  }

  none
}

pub spec fn are_accepted(protocol: Protocol, regions: Regions) -> Bool {
  every i in 0..protocol.steps.size { is_accepted(protocol.steps, i, regions) }
}

// Returns the steps that keep this protocol from being saved.
pub fn rejected_steps(protocol: Protocol, regions: Regions) -> List<RejectedStep> {
  claim result.is_empty() == are_accepted(protocol, regions)

  temperatures = protocol.temperatures()
  var rejected = List<RejectedStep>()
  for index, step in protocol.steps {
    if step.rejection(regions, temperatures[index]) is some(rejection) {
      rejected.push(RejectedStep { number: index + 1, rejection })
    }
  }

  rejected
}

pub fn Protocol.get(self, number: Int) -> Step { @steps[index_of(number, @steps.size)] }

// Fails unless a new step can be given this number.
pub fn Protocol.check_insertion(self, number: Int) { _ = index_of(number, @steps.size + 1) }

// The new step gets this number, and the steps from there on move down.
pub fn Protocol.insert(edit self, number: Int, take step: Step) {
  spec before = old @steps
  claim succeeds == (1 <= number <= before.size + 1)
  claim @steps == if succeeds { with_step(before, number, old step) } else { before }

  @steps.insert(index_of(number, @steps.size + 1), step)
}

pub fn Protocol.replace(edit self, number: Int, take step: Step) {
  spec before = old @steps
  claim succeeds == (1 <= number <= before.size)
  claim @steps
    == if succeeds { before[..number - 1] + [old step] + before[number..] } else { before }

  index = index_of(number, @steps.size)
  @steps[index] = step
}

pub fn Protocol.delete(edit self, number: Int) {
  spec before = old @steps
  claim succeeds == (1 <= number <= before.size)
  claim @steps == if succeeds { without_step(before, number) } else { before }

  @steps.remove(index_of(number, @steps.size))
}

// Afterwards, the step that was numbered `source` is numbered `target`.
pub fn Protocol.move(edit self, source: Int, target: Int) {
  spec before = old @steps
  claim succeeds == (1 <= source <= before.size and 1 <= target <= before.size)
  claim @steps
    == if succeeds {
      with_step(without_step(before, source), target, before[source - 1])
    } else {
      before
    }

  source_index = index_of(source, @steps.size)
  target_index = index_of(target, @steps.size)
  step = @steps.remove(source_index)
  @steps.insert(target_index, step)
}

pub spec fn with_step(steps: [Step], number: Int, step: Step) -> [Step] {
  steps[..number - 1] + [step] + steps[number - 1..]
}

pub spec fn without_step(steps: [Step], number: Int) -> [Step] {
  steps[..number - 1] + steps[number..]
}

// Taking out a step that isn't a conditioning step leaves every other one's temperature as it was.
pub proof fn skip_sweep(steps: [Step], number: Int, rest: [Step]) {
  require 1 <= number <= steps.size and steps[number - 1] is not :conditioning(_)
  require rest == without_step(steps, number)
  claim every i in 0..steps.size {
    temperature_before(rest, i) == temperature_before(steps, if i < number { i } else { i + 1 })
  }
}

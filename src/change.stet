// Changes a protocol, and finds the frequency sweeps that the change leaves outside their regions.
import ./materials { Regions, depend_on_temperature }
import ./protocol { Protocol }
import ./protocol_file { RejectedStep }
import ./step { Step }

pub type Change =
  | insert(number: Int, step: Step)
  | replace(number: Int, step: Step)
  | move(source: Int, target: Int)
  | delete(number: Int)

// Returns the steps that were accepted before the change and aren't after it, by their new numbers.
// A step that comes with the change isn't judged here, since it was as a draft.
pub fn Change.apply(self, edit protocol: Protocol, regions: Regions) -> List<RejectedStep> {
  // This spares most changes a pass over the whole protocol.
  if not (@may_change_temperatures(protocol) and depend_on_temperature(regions)) {
    @make(edit protocol)
    return []
  }

  before = protocol.temperatures()
  @make(edit protocol)
  after = protocol.temperatures()

  var rejected = List<RejectedStep>()
  for index, step in protocol.steps {
    was = before[@origin(index) else continue]
    if was != after[index]
        and step.rejection(regions, after[index]) is some(rejection)
        and step.rejection(regions, was) is none {
      rejected.push(RejectedStep { number: index + 1, rejection })
    }
  }

  rejected
}

fn Change.make(self, edit protocol: Protocol) {
  match self {
    :insert(number, step) => protocol.insert(number, step)
    :replace(number, step) => protocol.replace(number, step)
    :move(source, target) => protocol.move(source, target)
    :delete(number) => protocol.delete(number)
  }
}

fn Change.may_change_temperatures(self, protocol: Protocol) -> Bool {
  match self {
    :insert(_, step) => step is :conditioning(_)
    :replace(number, step) => step is :conditioning(_) or protocol.get(number) is :conditioning(_)
    :move(source, _) => protocol.get(source) is not :amplitude(_)
    :delete(number) => protocol.get(number) is :conditioning(_)
  }
}

// Returns the index that the step at this one had before the change, or none if it came with it.
fn Change.origin(self, index: Int) -> Int? {
  number = index + 1
  match self {
    :insert(added, _) => if number == added {
      none
    } else if number > added {
      index - 1
    } else {
      index
    }
    :replace(replaced, _) => if number == replaced { none } else { index }
    :move(source, target) => {
      if number == target { return source - 1 }
      if source <= number < target { return index + 1 }
      if target < number <= source { index - 1 } else { index }
    }
    :delete(deleted) => if number >= deleted { index + 1 } else { index }
  }
}

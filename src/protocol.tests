import ./samples
import ./step { Seconds }

// The steps are told apart by their durations.
fn protocol_of(durations: [Seconds]) -> Protocol {
  Protocol { steps: durations.map(duration => samples.conditioning(duration)) }
}

test "a step can be inserted first, between two others or last" {
  var protocol = Protocol {}
  protocol.insert(1, samples.conditioning(10))
  protocol.insert(1, samples.conditioning(20))
  protocol.insert(2, samples.conditioning(30))
  protocol.insert(4, samples.conditioning(40))
  expect protocol == protocol_of([20, 30, 10, 40])
}

test "a moved step gets the number that was asked for, in either direction" {
  var protocol = protocol_of([10, 20, 30, 40])
  protocol.move(1, 3)
  expect protocol == protocol_of([20, 30, 10, 40])
  protocol.move(4, 1)
  expect protocol == protocol_of([40, 20, 30, 10])
  protocol.move(2, 2)
  expect protocol == protocol_of([40, 20, 30, 10])
}

test "a deletion leaves no gap" {
  var protocol = protocol_of([10, 20, 30])
  protocol.delete(2)
  expect protocol.numbered().map(entry => entry.number) == [1, 2]
  expect protocol.get(2) == samples.conditioning(30)
}

test "a number that's out of range changes nothing" {
  var protocol = protocol_of([10, 20])
  number = each(Int.min_value(), 0, 4, Int.max_value())
  expect protocol.insert(number, samples.conditioning(1)) fails NoSuchPosition { last: 3, .. }
  expect protocol.replace(number, samples.conditioning(1)) fails NoSuchPosition { last: 2, .. }
  expect protocol.delete(number) fails NoSuchPosition { .. }
  expect protocol.move(number, 1) fails NoSuchPosition { .. }
  expect protocol.move(1, number) fails NoSuchPosition { .. }
  expect protocol == protocol_of([10, 20])
}

test "a step's temperature is that of the nearest conditioning step before it" {
  sweep = samples.frequency("gel", 500)
  protocol = Protocol {
    steps: [
      sweep,
      samples.conditioning_at(25),
      samples.amplitude("gel"),
      sweep,
      samples.conditioning_at(80),
    ],
  }

  expect protocol.temperatures() == [none, none, 25, 25, 25]
  expect List.filled_by(6, i => protocol.temperature_at(i + 1)) == [none, none, 25, 25, 25, 80]
}

import ./samples { conditioning_at }

// Gel takes 500 ppm at 25 and 80 C, and 5000 ppm at 25 and 100 C.
fn gel(strain: Int) -> Step { samples.frequency("gel", strain) }

fn upset_by(change: Change, take steps: List<Step>) -> List<Int> {
  var protocol = Protocol { steps }
  change.apply_and_judge(edit protocol, samples.regions_by_temperature())
    .map(rejected => rejected.number)
}

test "each kind of change reports the sweeps that it upsets, in order, by their new numbers" {
  steps: List<Step> = [
    conditioning_at(25),
    gel(5000),
    gel(500),
    gel(5000),
    conditioning_at(100),
    gel(5000),
  ]
  expect upset_by(:insert(2, conditioning_at(80)), steps) == [3, 5]
  expect upset_by(:edit_step(1, conditioning_at(80)), steps) == [2, 4]
  expect upset_by(:delete(1), steps) == [1, 2, 3]
  expect upset_by(:move(1, 3), steps) == [1, 2]
  expect upset_by(:move(5, 2), steps) == [4]
}

test "a sweep that's moved out of its region is itself reported" {
  steps: List<Step> = [conditioning_at(25), gel(5000), conditioning_at(80), gel(500)]
  expect upset_by(:move(2, 4), steps) == [4]
  expect upset_by(:move(4, 1), steps) == [1]
  expect upset_by(:move(4, 2), steps) == []
}

test "a sweep that was already rejected isn't reported, though its twin is" {
  steps: List<Step> = [conditioning_at(80), gel(5000), conditioning_at(25), gel(5000)]
  expect upset_by(:delete(3), steps) == [3]
  expect upset_by(:delete(1), steps) == []
  expect upset_by(:move(4, 2), steps) == [2]
  expect upset_by(:move(2, 1), steps) == []
}

test "a moved conditioning step is judged by where it ends up, and not on its way there" {
  steps: List<Step> = [conditioning_at(25), samples.amplitude("gel"), gel(5000)]
  expect upset_by(:move(1, each(1, 2)), steps) == []
}

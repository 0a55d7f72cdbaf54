import ./samples

fn verdict(step: Step) -> Text {
  if step.rejection(samples.regions()) is some(rejection) { "{rejection}" } else { "accepted" }
}

test "a region includes both of its bounds, and nothing beyond them" {
  expect verdict(samples.frequency("gel", each(100, 101, 10_000))) == "accepted"
  strain = each(99, 10_001)
  expect verdict(samples.frequency("gel", strain))
    == "{strain} ppm is outside the linear region of gel, 100 to 10000 ppm"
}

test "a frequency sweep is judged by its own material" {
  expect verdict(samples.frequency("wax", 100))
    == "100 ppm is outside the linear region of wax, 10 to 50 ppm"
  expect verdict(samples.frequency("Gel", 100)) == "no amplitude sweep has been measured for Gel"
}

test "other steps need no region" {
  expect verdict(samples.amplitude(each("gel", "new"))) == "accepted"
  expect verdict(samples.conditioning(60)) == "accepted"
}

test "a summary has all of a step's settings" {
  expect samples.conditioning(60).summary() == "conditioning at 25 C for 60 s"
  expect samples.amplitude("gel").summary()
    == "amplitude sweep of gel at 1 Hz, from 10 to 1000000 ppm"
  expect samples.frequency("gel", 500).summary()
    == "frequency sweep of gel at 500 ppm, from 100 to 0.1 Hz"
}

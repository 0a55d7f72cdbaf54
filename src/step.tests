import ./samples

// These regions hold at every temperature.
fn verdict(step: Step) -> Text { verdict_by(samples.regions(), step, each(none, 80)) }

fn verdict_by(regions: Regions, step: Step, temperature: Celsius?) -> Text {
  if step.rejection(regions, temperature) is some(rejection) { "{rejection}" } else { "accepted" }
}

test "a region includes both of its bounds, and nothing beyond them" {
  expect verdict(samples.frequency("gel", each(100, 101, 10_000))) == "accepted"
  strain = each(99, 10_001)
  expect verdict(samples.frequency("gel", strain))
    == "{strain} ppm is outside the linear region of gel, 100 to 10000 ppm"
}

test "a frequency sweep is judged by its own material" {
  expect verdict(samples.frequency("wax", 100))
    == "100 ppm is outside the linear region of wax, 10 to 50 ppm"
  expect verdict(samples.frequency("Gel", 100)) == "no amplitude sweep has been measured for Gel"
}

test "at a temperature, a sweep is rejected for the first reason that applies" {
  (material, temperature, expected): (Material, Celsius?, Text) = each(
    ("oil", none, "no amplitude sweep has been measured for oil"),
    ("gel", none, "no conditioning step before it sets the temperature"),
    ("gel", 100.5, "gel has no linear region at 100.5 C: it was measured from -5 to 100 C"),
    ("wax", 90, "wax has no linear region at 90 C: it was measured only at 25 C"),
    ("gel", 10, "gel has no linear region at 10 C: those at -5 and 25 C don't overlap"),
    ("gel", 40, "5000 ppm is outside the linear region of gel at 40 C, 200 to 1000 ppm"),
    ("gel", 25, "accepted"),
  )
  sweep = samples.frequency(material, 5000)
  expect verdict_by(samples.regions_by_temperature(), sweep, temperature) == expected
}

test "other steps need no region" {
  expect verdict(samples.amplitude(each("gel", "new"))) == "accepted"
  expect verdict(samples.conditioning(60)) == "accepted"
}

test "a summary has all of a step's settings" {
  expect samples.conditioning(60).summary() == "conditioning at 25 C for 60 s"
  expect samples.amplitude("gel").summary()
    == "amplitude sweep of gel at 1 Hz, from 10 to 1000000 ppm"
  expect samples.frequency("gel", 500).summary()
    == "frequency sweep of gel at 500 ppm, from 100 to 0.1 Hz"
}

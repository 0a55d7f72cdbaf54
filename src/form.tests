import ./samples

const sweep = "material = gel\nstrain_ppm = 500\nstart_hz = 100\nend_hz = 0.1\n"

expect filled(samples.frequency("gel", 500)) == sweep
expect blank(:conditioning) == "temperature_c = \nduration_s = \n"

test "any step's settings read back as that step, unless its new material is garbled" (step: Step) {
  if step is :amplitude(drafted) and drafted.material.contains("\u{fffd}") {
    expect parse(:amplitude, filled(step)) fails :garbled("material")
  } else {
    expect parse(step.kind(), filled(step)) == step
  }
}

test "U+FFFD is a mistake only in an amplitude sweep's material" {
  name: Material = each("\u{fffd}", "\u{fffd}l", "gel \u{fffd} A", "caf\u{fffd}")
  expect parse(:amplitude, filled(samples.amplitude(name))) fails :garbled("material")
  expect parse(:frequency, filled(samples.frequency(name, 5))) == samples.frequency(name, 5)
  expect parse(:amplitude, "# {name}\n" + filled(samples.amplitude("gel")))
    == samples.amplitude("gel")
}

test "a material's name may have spaces, # and =" {
  step = samples.amplitude("#4 gel, pH = 7 é")
  expect parse(:amplitude, filled(step)) == step
}

test "order, spacing, comments and line endings don't matter" {
  text =
    "\u{feff}# note\r\n end_hz=1e-1\r\n\r\nstrain_ppm\t= 500 \nstart_hz = 100.0\nmaterial = gel"
  expect parse(:frequency, text) == samples.frequency("gel", 500)
}

test "each setting has to be given once, and no other" {
  expect parse(:frequency, blank(:frequency)) fails :missing("material")
  expect parse(:frequency, sweep.replace("end_hz", "# end_hz")) fails :missing("end_hz")
  expect parse(:frequency, sweep + "strain_ppm = 9") fails :repeated("strain_ppm")
  expect parse(:frequency, sweep + "duration_s = 9") fails :unknown("duration_s")
  expect parse(:frequency, sweep + "slowly") fails :not_a_setting("slowly")
}

test "a strain is a whole number of parts per million" {
  strain = each("500.5", "5%", "0", "-500", "1,000", "500 # low", "9223372036854775808")
  expect parse(:frequency, sweep.replace("500", strain)) fails :invalid("strain_ppm", _)
}

test "other values are checked too, and never rounded" {
  expect parse(:frequency, sweep.replace("0.1", each("0", "0.1000001", "inf"))) fails :invalid(
    "end_hz",
    _,
  )
  expect parse(:frequency, sweep.replace("gel", "g\tel")) fails :invalid("material", _)
  expect parse(
    :conditioning,
    "temperature_c = {each("-273.16", "20.001")}\nduration_s = 1",
  ) fails :invalid("temperature_c", _)
  expect parse(:conditioning, "temperature_c = -273.15\nduration_s = 0") fails :invalid(
    "duration_s",
    _,
  )
}

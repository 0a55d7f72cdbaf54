import io
import system { FakeDisk }
import ./samples
import ./step { Step }

with Fs, Disk, FileInfo, FileControl = FakeDisk.new()

fn load() -> Protocol? { ProtocolFile.open("p.json").stored()?.protocol }

fn save(protocol: Protocol) {
  var file = ProtocolFile.open("p.json")
  file.save(protocol, samples.regions(), 5, overwrites: false)
}

const good = Protocol {
  steps: [
    samples.conditioning(60),
    samples.amplitude("a \"new\" gel"),
    samples.frequency("gel", 100),
  ],
}

test "a saved protocol reads back" {
  expect load() is none
  save(good)
  expect load() == good
}

test "any step that's saved reads back exactly" (step: Step) {
  var regions = Regions()
  if step is :frequency(sweep) {
    regions[sweep.material] = samples.profile([(none, sweep.strain_ppm, sweep.strain_ppm)])
  }

  var file = ProtocolFile.open("p.json")
  file.save(Protocol { steps: [step] }, regions, 5, overwrites: false)
  expect load() == Protocol { steps: [step] }
}

test "any tolerance that's saved reads back exactly" (tolerance: Tolerance) {
  var file = ProtocolFile.open("p.json")
  file.save(good, samples.regions(), tolerance, overwrites: false)
  expect ProtocolFile.open("p.json").stored() == Stored { protocol: good, tolerance }
}

test "a protocol with a sweep outside its region isn't saved" {
  save(good)
  bad = Protocol { steps: good.steps + [samples.frequency(each("wax", "new"), 51)] }
  expect save(bad) fails RejectedStep { number: 4, .. }
  expect load() == good
}

test "a save judges each sweep at the temperature that the steps before it set" {
  var file = ProtocolFile.open("p.json")
  regions = samples.regions_by_temperature()
  sweep = samples.frequency("gel", 5000)
  cool = Protocol { steps: [samples.conditioning_at(25), sweep, samples.conditioning_at(80)] }
  file.save(cool, regions, 5, overwrites: false)

  (steps, number) = each((cool.steps + [sweep], 4), ([sweep] + cool.steps, 1))
  expect file.save(Protocol { steps }, regions, 5, overwrites: false) fails RejectedStep(rejected)
    and rejected.number == number
  expect load() == cool
}

test "someone else's change is only replaced on request" {
  var mine = ProtocolFile.open("p.json")
  mine.save(Protocol {}, samples.regions(), 5, overwrites: false)
  mine.save(Protocol {}, samples.regions(), 5, overwrites: false)
  save(good)

  expect mine.save(Protocol {}, samples.regions(), 5, overwrites: false) fails io.Error {
    reason: :changed,
    ..,
  }

  expect load() == good
  mine.save(Protocol {}, samples.regions(), 5, overwrites: true)
  expect load() == Protocol {}
}

test "a file that's damaged or misnumbered isn't taken for a protocol" {
  save(good)
  text = io.read_text("p.json")
  io.save("p.json", text.replace(`"number": 2`, `"number": 3`))
  expect load() fails Misnumbered { expected: 2, found: 3 }

  io.save(
    "p.json",
    each("", "\{}", text.first_bytes(40), text.replace("60", "0"), text.replace("end_hz", "hz")),
  )
  expect load() fails json.Error { .. }
}

// Reads and saves a protocol, as JSON. This is the only module that writes the protocol's file.
import file_changes { Snapshot }
import json { Json }
import ./materials { Regions }
import ./protocol { Numbered, Protocol, is_numbering }
import ./step { Rejection, is_meaningful }

data Contents { steps: List<Numbered> }
Contents is Json { is_saved = true }

// `seen` is what the file held when this program last read or wrote it.
pub type ProtocolFile { path: Path, seen: Snapshot }

pub data Misnumbered { expected: Int, found: Int }

pub Misnumbered is Shown {
  fn text(self) -> Text { "step {@expected} is numbered {@found}" }
}

pub data RejectedStep { number: Int, rejection: Rejection }

pub RejectedStep is Shown {
  fn text(self) -> Text { "step {@number}: {@rejection}" }
}

pub fn ProtocolFile.open(path: Path) -> ProtocolFile {
  ProtocolFile { path, seen: file_changes.snapshot(path) }
}

// Returns none if the file doesn't exist yet. Regions aren't checked here, so that a protocol can
// be opened and corrected after its material has been measured again.
pub fn ProtocolFile.protocol(self) -> Protocol? {
  contents = json.decode_saved<Contents>(try @seen.bytes)
  for index, entry in contents.steps {
    if entry.number != index + 1 {
      fail Misnumbered { expected: index + 1, found: entry.number }
    }
  }

  Protocol { steps: contents.steps.map(entry => entry.step) }
}

// Unless `overwrites` is true, this fails if someone else has changed the file.
pub fn ProtocolFile.save(edit self, protocol: Protocol, regions: Regions, overwrites: Bool) {
  // The bytes that are written hold just these steps, numbered 1 to n, and each is in its region.
  claim before Snapshot.replace_if_unchanged(_, _, bytes, _) {
    any written: Contents {
      json.means(bytes, written)
        and is_numbering(written.steps, protocol.steps)
        and every entry in written.steps { is_meaningful(entry.step, regions) }
    }
  }

  claim never uses files except [files.read, Snapshot.replace_if_unchanged]

  if rejected_steps(protocol, regions).first() is some(rejected) { fail rejected }
  contents = Contents { steps: protocol.numbered() }
  text = json.pretty(json.encode(contents)) + "\n"

  // `seen` isn't updated yet, or a save! that failed would let the next save overwrite too.
  replaced = if overwrites { file_changes.snapshot(@path) } else { @seen }
  replaced.replace_if_unchanged(@path, text)
  @seen = Snapshot { bytes: text.into_bytes() }
}

// Returns the steps that keep this protocol from being saved.
pub fn rejected_steps(protocol: Protocol, regions: Regions) -> List<RejectedStep> {
  claim result.is_empty() == every step in protocol.steps { is_meaningful(step, regions) }

  var rejected = List<RejectedStep>()
  for index, step in protocol.steps {
    if step.rejection(regions) is some(rejection) {
      rejected.push(RejectedStep { number: index + 1, rejection })
    }
  }

  rejected
}

// Reads and saves a protocol, as JSON. This is the only module that writes the protocol's file.
import file_changes { Snapshot }
import io
import json { Json }
import ./materials { Regions }
import ./protocol { Numbered, Protocol, RejectedStep, are_accepted, is_numbering, rejected_steps }
import ./region { Tolerance }

// Earlier versions didn't record the tolerance.
data Contents { tolerance_percent: Tolerance?, steps: List<Numbered> }
Contents is Json { is_saved = true }

// `seen` is what the file held when this program last read or wrote it.
pub type ProtocolFile { path: Path, seen: Snapshot }

// A protocol as it was saved, with the tolerance that it was checked by.
pub data Stored { protocol: Protocol, tolerance: Tolerance? }

pub data Misnumbered { expected: Int, found: Int }

pub Misnumbered is Shown {
  fn text(self) -> Text { "step {@expected} is numbered {@found}" }
}

// The file had just these steps, numbered 1 to n, when this program last read or wrote it. A file
// that doesn't exist has no steps.
pub spec fn ProtocolFile.holds(self, protocol: Protocol) -> Bool {
  if @seen.bytes is some(bytes) {
    any contents: Contents {
      (json.means(bytes, contents) or json.means_as_saved(json.unmarked(bytes), contents))
        and is_numbering(contents.steps, protocol.steps)
    }
  } else {
    protocol.steps.is_empty()
  }
}

pub fn ProtocolFile.open(path: Path) -> ProtocolFile {
  claim if succeeds {
    result.path == path and any file_changes.snapshot(from, _) returned found {
      from == path and found == result.seen
    }
  }

  ProtocolFile { path, seen: file_changes.snapshot(path) }
}

// Returns none if the file doesn't exist yet. Regions aren't checked here, so that a protocol can
// be opened and corrected after its material has been measured again.
pub fn ProtocolFile.stored(self) -> Stored? {
  claim if succeeds { @holds(result?.protocol else Protocol {}) }

  contents = json.decode_saved<Contents>(try @seen.bytes)
  for index, entry in contents.steps {
    if entry.number != index + 1 {
      fail Misnumbered { expected: index + 1, found: entry.number }
    }
  }

  protocol = Protocol { steps: contents.steps.map(entry => entry.step) }
  Stored { protocol, tolerance: contents.tolerance_percent }
}

// Unless `overwrites` is true, this fails if someone else has changed the file.
pub fn ProtocolFile.save(
  edit self,
  protocol: Protocol,
  regions: Regions,
  tolerance: Tolerance,
  overwrites: Bool,
) {
  // The bytes that are written hold this tolerance and just these steps, numbered 1 to n, and each
  // is in its region, at the temperature that those before it set.
  claim before Snapshot.replace_if_unchanged(_, _, bytes, _) {
    any written: Contents {
      json.means(bytes, written)
        and written.tolerance_percent == tolerance
        and is_numbering(written.steps, protocol.steps)
        and are_accepted(protocol, regions)
    }
  }

  claim never uses files except [files.read, Snapshot.replace_if_unchanged]

  // It replaces only what it last saw in its own file, or on request, whatever is there now.
  claim before Snapshot.replace_if_unchanged(expected, path, _, _) {
    path == old @path
      and if overwrites {
        any file_changes.snapshot(from, _) returned found { from == path and found == expected }
      } else {
        expected == old @seen
      }
  }

  // Only a step outside its region, or the disk, stands in the way of a save.
  claim (fails RejectedStep) == not are_accepted(protocol, regions)
  claim if fails io.Error {
    Snapshot.replace_if_unchanged failed _ or file_changes.snapshot failed _
  }

  claim if succeeds {
    @holds(protocol)
      and @path == old @path
      and any Snapshot.replace_if_unchanged(_, _, bytes, _) returned _ { @seen.bytes == bytes }
  } else {
    self == old self
  }

  if rejected_steps(protocol, regions).first() is some(rejected) { fail rejected }
  contents = Contents { tolerance_percent: tolerance, steps: protocol.numbered() }
  text = json.pretty(json.encode(contents)) + "\n"

  // `seen` isn't updated yet, or a save! that failed would let the next save overwrite too.
  replaced = if overwrites { file_changes.snapshot(@path) } else { @seen }
  replaced.replace_if_unchanged(@path, text)
  @seen = Snapshot { bytes: text.into_bytes() }
}

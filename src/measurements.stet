// The lab's file of amplitude sweeps, and the regions that it gave when it was last read.
import cli
import io
import ./analysis
import ./materials { Regions }
import ./region { Tolerance }

pub type Measurements {
  pub readonly file: cli.File,
  pub readonly is_stream: Bool,  // A pipe or a device can only be read once.
  pub readonly tolerance: Tolerance,
  pub readonly regions: Regions,
}

pub data Unreadable { message: Text }

pub fn Measurements.read(file: cli.File, tolerance: Tolerance) -> Measurements {
  // The regions come from what the file holds now.
  claim if succeeds {
    identical(result.file, file)
      and result.tolerance == tolerance
      and last io.read_text(path, _) returned contents
      and path == file.path()
      and last analysis.read_regions(contents, tolerance) returned regions
      and identical(result.regions, regions)
  }

  // No ordinary file is taken for a pipe, and it fails only if a step of the reading does.
  claim if succeeds {
    last io.stat(path) returned stat
      and path == file.path()
      and result.is_stream == (stat is some(found) and found.kind is :pipe | :socket | :char_device)
  }

  claim if fails {
    io.stat failed _ or io.read_text failed _ or analysis.read_regions failed _
  }

  // This comes first, since a named pipe may be removed as soon as it has been written.
  stat = io.stat(file.path()) catch e { fail Unreadable { message: e.unquoted() } }
  is_stream = stat is some(found) and found.kind is :pipe | :socket | :char_device

  text = io.read_text(file.path()) catch e { fail Unreadable { message: e.unquoted() } }
  regions = analysis.read_regions(text, tolerance) catch e {
    fail Unreadable { message: "{file.text()}: {e}" }
  }

  Measurements { file, is_stream, tolerance, regions }
}

pub fn Measurements.read_again(edit self) {
  claim if fails { identical(self, old self) }
  claim if old @is_stream { succeeds and Measurements.read never called }

  if not @is_stream { self = Measurements.read(@file, @tolerance) }
}

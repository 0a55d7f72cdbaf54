// oscillate SWEEPS --tolerance PERCENT
import cli
import io
import system
import ./materials { Regions }
import ./region { Tolerance }

// Prints each material's linear region.
data Options {
  sweeps: cli.File,  // measured amplitude sweeps, as CSV: material,strain_ppm,storage_modulus_pa
  tolerance: Tolerance,  // how far the modulus may stray from its first value in the linear region
}

Options is cli.Cli { sweeps as "SWEEPS", tolerance as "-t --tolerance PERCENT" }

type CannotStart { message: Text }

fn load_regions(file: cli.File, tolerance: Tolerance) -> Regions {
  text = io.read_text(file.path()) catch e { fail CannotStart { message: e.unquoted() } }
  materials.read_regions(text, tolerance) catch e {
    fail CannotStart { message: "{file.text()}: {e}" }
  }
}

fn main() -> u8 {
  options = cli.read<Options>("oscillate") catch e { return cli.report(e) }
  regions = load_regions(options.sweeps, options.tolerance) catch e {
    return io.report(2, "oscillate: {system.unquoted_line(e.message)}")
  }

  for line in materials.describe(regions) { Console.print(line) }
  0
}

// These tests run the real main on a simulated machine.
import server/scenarios { CommandResult, run_command, write_file }

// At 5%, gel's region is 100 to 10000 ppm and wax's is 10 to 50 ppm.
const sweeps = """
  material,strain_ppm,storage_modulus_pa
  gel,100,1000
  gel,1000,990
  gel,10000,950
  gel,100000,400
  wax,10,52000
  wax,50,51000
  wax,200,30000
  """

fn in_lab(scene: fn()) {
  scenarios.run(main, autostart: false, files: [("sweeps.csv", sweeps)], scene)
}

test "the regions depend on the stated percentage" with scenarios {
  in_lab(() => {
    expect run_command("sweeps.csv -t 5")
      == CommandResult { stdout: "gel: 100 to 10000 ppm\nwax: 10 to 50 ppm\n" }
    expect run_command("sweeps.csv -t 1.5")
      == CommandResult { stdout: "gel: 100 to 1000 ppm\nwax: 10 to 10 ppm\n" }
  })
}

test "it doesn't start without a tolerance and usable data" with scenarios {
  in_lab(() => {
    expect run_command("sweeps.csv").exit_code == 2
    expect run_command("sweeps.csv --tolerance=-1").exit_code == 2
    expect run_command("lost.csv -t 5")
      == CommandResult { exit_code: 2, stderr: "oscillate: lost.csv: no such file or folder\n" }

    write_file("sweeps.csv", sweeps + "\nwax,50,1")
    expect run_command("sweeps.csv -t 5") == CommandResult {
      exit_code: 2,
      stderr: "oscillate: sweeps.csv: line 9: wax already has a point at 50 ppm\n",
    }
  })
}

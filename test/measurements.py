#!/usr/bin/env python3
"""Saves with $PROGRAM after its measurements have changed on a real disk, or came from a pipe."""
import os
import subprocess

from support import write

FIRST = "material,strain_ppm,storage_modulus_pa\ngel,100,1000\ngel,1000,990\ngel,10000,950\n"
NARROWER = FIRST + "gel,2000,800\n"
PROTOCOL = """{"steps": [{"number": 1, "step":
    {"kind": "frequency", "material": "gel", "strain_ppm": 5000, "start_hz": 100, "end_hz": 1}}]}"""
OUTSIDE = "error: not saved: step 1: 5000 ppm is outside the linear region of gel, 100 to 1000 ppm\n"


def start(sweeps, **options):
    write("p.json", PROTOCOL)
    return subprocess.Popen(
        [os.environ["PROGRAM"], "p.json", sweeps, "-t", "5"],
        stdin=subprocess.PIPE, stdout=subprocess.PIPE, stderr=subprocess.PIPE, text=True, **options)


def wait_until_open(run):
    assert run.stdout.readline() == "Opened 1 step.\n", run.stderr.read()


def finish(run, commands):
    try:
        return run.communicate(commands, timeout=30) + (run.returncode,)
    finally:
        run.kill()


def expect_refusal(sweeps, change):
    run = start(sweeps)
    wait_until_open(run)
    change()
    output, errors, code = finish(run, "save\n")
    assert (output, code) == ("", 1) and errors.startswith(OUTSIDE), (output, errors, code)
    assert open("p.json").read() == PROTOCOL


def expect_saves(run):
    result = finish(run, "save\nsave!\nregions\nquit\n")
    assert result == ("Saved 1 step.\nSaved 1 step.\ngel: 100 to 10000 ppm\n", "", 0), result


# The lab's file may be written in place, replaced, or be a link to the latest export.
write("sweeps.csv", FIRST)
expect_refusal("sweeps.csv", lambda: write("sweeps.csv", NARROWER))

write("sweeps.csv", FIRST)
write("new.csv", NARROWER)
expect_refusal("sweeps.csv", lambda: os.replace("new.csv", "sweeps.csv"))

write("first.csv", FIRST)
write("second.csv", NARROWER)
os.symlink("first.csv", "latest.csv")
os.symlink("second.csv", "new.csv")
expect_refusal("latest.csv", lambda: os.replace("new.csv", "latest.csv"))

# A pipe with no name, as from the shell's <(...).
reader, writer = os.pipe()
os.write(writer, FIRST.encode())
os.close(writer)
run = start(f"/dev/fd/{reader}", pass_fds=[reader])
wait_until_open(run)
expect_saves(run)

# A named pipe, whose writer may remove it afterwards.
os.mkfifo("pipe.csv")
for is_removed in [False, True]:
    run = start("pipe.csv")
    write("pipe.csv", FIRST)
    if is_removed:
        os.remove("pipe.csv")
    wait_until_open(run)
    expect_saves(run)

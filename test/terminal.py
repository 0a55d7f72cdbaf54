#!/usr/bin/env python3
"""Uses the built program, $PROGRAM, at a real terminal, with an editor that reads from it too."""
import itertools
import json
import os
import pty
import select
import signal
import sys
import time

with open("sweeps.csv", "w") as sweeps:
    sweeps.write("material,strain_ppm,storage_modulus_pa\ngel,100,1000\ngel,1000,950\ngel,5000,400\n")
with open("editor.sh", "w") as editor:
    editor.write(r"""printf 'strain? '; read strain
printf 'material = gel\nstrain_ppm = %s\nstart_hz = 100\nend_hz = 0.1\n' "$strain" > "$1"
""")


def start(term, editor="sh editor.sh", redirection=""):
    """Returns the program's process id and its terminal."""
    child, terminal = pty.fork()
    if child == 0:
        signal.signal(signal.SIGINT, signal.SIG_DFL)  # A background job inherits an ignored one.
        os.environ.update(VISUAL=editor, TERM=term)
        os.execvp("bash", ["bash", "-c", f'exec "$PROGRAM" p.json sweeps.csv -t 5 {redirection}'])
    return child, terminal


def write_protocol(size):
    steps = [
        {"number": n, "step": {"kind": "conditioning", "temperature_c": 25, "duration_s": n}}
        for n in range(1, size + 1)
    ]
    with open("p.json", "w") as protocol:
        json.dump({"steps": steps}, protocol)


def press(keys, *expected):
    """Types the keys, and waits until each expected text has been shown, in order."""
    os.write(terminal, keys.encode())
    shown = b""
    for text in expected:
        while text.encode() not in shown:
            if not select.select([terminal], [], [], 30)[0]:
                sys.exit(f"after {keys!r}, expected {text!r}, but got {shown!r}")
            try:
                shown += os.read(terminal, 4096)
            except OSError:
                sys.exit(f"after {keys!r}, expected {text!r}, but the program ended")
        shown = shown.split(text.encode(), 1)[1]


child, terminal = start("xterm")
press("", "New protocol.", "> ")
press("insert frequency\r", "strain? ")
press("1001\r", "outside the linear region of gel, 100 to 1000 ppm", "[Y/n]")
press("y\r", "strain? ")
press("1000\r", "Inserted step 1", "> ")

# Neither Ctrl-C, wherever it's pressed, nor one Ctrl-D loses that step.
press("edit 1\r", "strain? ")
press("\x03", "the protocol is unchanged", "> ")
press("edit 1\r", "strain? ")
press("99\r", "[Y/n]")
press("\x03", "The protocol is unchanged.", "> ")
press("delete 1\x03", "^C")
press("\x04", "there are unsaved changes", "> ")
press("list\r", "1. frequency sweep of gel at 1000 ppm", "> ")
press("save\r", "Saved 1 step.", "> ")

press("delete 1\r", "Deleted step 1", "> ")
press("\x04", "there are unsaved changes", "> ")
press("\x04", "unsaved changes were discarded")
assert os.waitstatus_to_exitcode(os.waitpid(child, 0)[1]) == 1
assert '"strain_ppm": 1000' in open("p.json").read()

# Ctrl-C or Ctrl-D at the question drops just that edit, however the question is asked. The unsaved
# step is kept, and the next Ctrl-D still counts as the first.
for term, question in [("xterm", "[Y/n]"), ("dumb", "[y/n]")]:
    for key in ["\x04", "\x03"]:
        os.remove("p.json")
        child, terminal = start(term)
        press("", "New protocol.", "> ")
        press("insert frequency\r", "strain? ")
        press("500\r", "Inserted step 1", "> ")
        press("edit 1\r", "strain? ")
        press("99\r", question)
        press(key, "The protocol is unchanged.", "> ")
        press("\x04", "there are unsaved changes", "> ")
        press("save\r", "Saved 1 step.", "> ")
        press("quit\r")
        assert os.waitstatus_to_exitcode(os.waitpid(child, 0)[1]) == 0
        assert '"strain_ppm": 500' in open("p.json").read()

# Ctrl-C during a listing that's too long for the terminal to take at once keeps unsaved changes.
write_protocol(5000)
child, terminal = start("xterm")
press("", "Opened 5,000 steps.", "> ")
press("delete 1\r", "Deleted step 1", "> ")
press("list\r", "1. conditioning")
press("\x03", "> ")
press("save\r", "Saved 4,999 steps.", "> ")
press("quit\r")
assert os.waitstatus_to_exitcode(os.waitpid(child, 0)[1]) == 0

# Whatever command is running, Ctrl-C loses no change: neither an earlier one, nor the command's
# own. Ctrl-S holds each command at its first print while the signal is sent, and Ctrl-Q lets it go.
with open("quick.sh", "w") as editor:
    editor.write(r"""printf 'temperature_c = 37\nduration_s = 1\n' > "$1" """)
changes = ["insert conditioning", "edit 1", "move 1 2", "delete 1"]
others = ["list", "regions", "save", "save!", "quit", "help", "oops"]
for earlier, command in [("delete 3", c) for c in changes + others] + [("", c) for c in changes]:
    saved = []
    for is_interrupted in [False, True]:
        write_protocol(3)
        child, terminal = start("xterm", "sh quick.sh")
        press("", "Opened 3 steps.", "> ")
        press(f"{earlier}\r", "> ")
        if is_interrupted:
            press(f"\x13{command}\r")
            time.sleep(0.5)
            os.kill(child, signal.SIGINT)
            press("\x11", "> ")
        else:
            press(f"{command}\r", "> ")
        press("save\r", "Saved", "> ")
        press("quit\r")
        assert os.waitstatus_to_exitcode(os.waitpid(child, 0)[1]) == 0, (earlier, command)
        saved.append(open("p.json").read())
    assert saved[0] == saved[1], (earlier, command)

with open("too_high.sh", "w") as editor:
    editor.write(r"""if grep -q 500 "$1"; then strain=5000; else strain=500; fi
printf 'material = gel\nstrain_ppm = %s\nstart_hz = 100\nend_hz = 0.1\n' "$strain" > "$1"
""")


def start_unsaved(term):
    """Starts with an unsaved step at 500 ppm, every edit of which is rejected."""
    global child, terminal
    write_protocol(0)
    child, terminal = start(term, "sh too_high.sh")
    press("insert frequency\r", "Inserted step 1", "> ")


def expect_saved():
    assert os.waitstatus_to_exitcode(os.waitpid(child, 0)[1]) == 0
    assert [entry["step"]["strain_ppm"] for entry in json.load(open("p.json"))["steps"]] == [500]
    os.close(terminal)


def spin(seconds):
    """Waits for less time than a sleep can."""
    end = time.perf_counter() + seconds
    while time.perf_counter() < end:
        pass


# A burst of Ctrl-Cs at the question drops just that edit.
start_unsaved("xterm")
for _ in range(20):
    press("edit 1\r", "[Y/n]")
    for _ in range(30):
        os.write(terminal, b"\x03")
        spin(50e-6)
    press("list\r", "1. frequency sweep of gel at 500 ppm", "> ")

# Lines that come with the answer are run.
press("edit 1\r", "[Y/n]")
press("n\rsave\rquit\r", "The protocol is unchanged.", "Saved 1 step.")
expect_saved()

# From the moment that "rejected" appears, Ctrl-C drops the edit and does nothing else, however it
# comes and however often. What's typed right after it goes to the prompt.
DROPPED, KEPT = "The protocol is unchanged.", "1. frequency sweep of gel at 500 ppm"
interrupts = [lambda: os.write(terminal, b"\x03"), lambda: os.kill(child, signal.SIGINT)]
for term in ["xterm", "dumb"]:
    start_unsaved(term)
    for interrupt, count, delay in itertools.product(interrupts, [1, 2, 30], range(0, 500, 20)):
        press("edit 1\r", "rejected")
        spin(delay * 1e-6)
        for _ in range(count):
            interrupt()
            spin(50e-6)
        # Ctrl-C makes a terminal discard output, so only the list's is sure to be shown.
        press("list\r", KEPT, "> ")

    for _ in range(20):
        press("edit 1\r", "/n]")
        press("\x03list\r", DROPPED, KEPT, "> ")
        press("edit 1\r", "/n]")
        press("\x03\x04", DROPPED, "there are unsaved changes", "> ")

    # It's no different if Ctrl-S holds up the rejection, or the question when it's asked again.
    for is_asked in [False, True]:
        if is_asked:
            press("edit 1\r", "/n]")
        press("\x13perhaps\r" if is_asked else "\x13edit 1\r")
        for _ in range(3):
            time.sleep(0.5)
            os.kill(child, signal.SIGINT)
        press("\x11", DROPPED, "> ")

    press("save\rquit\r", "Saved 1 step.")
    expect_saved()

# The question is shown even if the messages go to a file.
child, terminal = start("xterm", "sh too_high.sh", "2> errors.txt")
press("edit 1\r", "[Y/n]")
press("n\rquit\r", DROPPED)
expect_saved()

# Ctrl-C also ends a program that the output is piped to, such as tee. The session outlives it.
for term, redirection in itertools.product(["xterm", "dumb"], ["> >(exec cat)", "&> >(exec cat)"]):
    write_protocol(0)
    child, terminal = start(term, "sh too_high.sh", redirection)
    press("insert frequency\redit 1\r", "/n]")
    press("\x03", "^C")
    time.sleep(0.5)
    shown = [] if redirection.startswith("&") else [KEPT, "Saved 1 step."]
    press("list\rsave\rquit\r", *shown)
    expect_saved()

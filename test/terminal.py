#!/usr/bin/env python3
"""Uses the built program, $PROGRAM, at a real terminal, with an editor that reads from it too."""
import itertools
import os
import pty
import select
import signal
import sys
import time

from support import read_protocol, write, write_protocol

CTRL_C, CTRL_D, CTRL_Q, CTRL_S = "\x03", "\x04", "\x11", "\x13"
QUESTIONS = {"xterm": "[Y/n]", "dumb": "[y/n]"}  # How the question ends at each kind of terminal.
DROPPED = "The protocol is unchanged."
UNSAVED = "there are unsaved changes"
KEPT = "1. frequency sweep of gel at 500 ppm"

# Gel's region is 100 to 1000 ppm.
SWEEPS = "material,strain_ppm,storage_modulus_pa\ngel,100,1000\ngel,1000,950\ngel,5000,400\n"

SAVE_SWEEP = r"""
printf 'material = gel\nstrain_ppm = %s\nstart_hz = 100\nend_hz = 0.1\n' "$strain" > "$1"
"""

# The editors, as shell scripts. The first asks for a strain at the terminal. The second writes a new
# sweep at 500 ppm, and makes every edit of that one too high. The third writes a conditioning step.
ASKING_EDITOR = "printf 'strain? '; read strain" + SAVE_SWEEP
TOO_HIGH_EDITOR = """if grep -q 500 "$1"; then strain=5000; else strain=500; fi""" + SAVE_SWEEP
CONDITIONING_EDITOR = r"""printf 'temperature_c = 37\nduration_s = 1\n' > "$1" """


class Session:
    """The program at a terminal of its own. Without `steps`, its protocol doesn't exist yet."""

    def __init__(self, term, editor, steps=None, redirection=""):
        write("sweeps.csv", SWEEPS)
        write("editor.sh", editor)
        if steps is not None:
            write_protocol(steps)
        elif os.path.exists("p.json"):
            os.remove("p.json")

        self.child, self.terminal = pty.fork()
        if self.child == 0:
            signal.signal(signal.SIGINT, signal.SIG_DFL)  # A background job inherits an ignored one.
            os.environ.update(VISUAL="sh editor.sh", TERM=term)
            os.execvp("bash", ["bash", "-c", f'exec "$PROGRAM" p.json sweeps.csv -t 5 {redirection}'])

    def press(self, keys, *expected):
        """Types the keys, and waits until each expected text has been shown, in order."""
        os.write(self.terminal, keys.encode())
        shown = b""
        for text in expected:
            while text.encode() not in shown:
                if not select.select([self.terminal], [], [], 30)[0]:
                    sys.exit(f"after {keys!r}, expected {text!r}, but got {shown!r}")
                try:
                    shown += os.read(self.terminal, 4096)
                except OSError:
                    sys.exit(f"after {keys!r}, expected {text!r}, but the program ended")
            shown = shown.split(text.encode(), 1)[1]

    def press_ctrl_c(self):
        self.press(CTRL_C)

    def send_sigint(self):
        os.kill(self.child, signal.SIGINT)

    def wait_for_exit(self):
        """Returns the exit code."""
        code = os.waitstatus_to_exitcode(os.waitpid(self.child, 0)[1])
        os.close(self.terminal)
        return code


def start_unsaved(term):
    """Starts with an unsaved step at 500 ppm, every edit of which is rejected."""
    session = Session(term, TOO_HIGH_EDITOR, steps=[])
    session.press("insert frequency\r", "Inserted step 1", "> ")
    return session


def conditioning_steps(count):
    return [{"kind": "conditioning", "temperature_c": 25, "duration_s": n + 1} for n in range(count)]


def saved_strains():
    return [entry["step"]["strain_ppm"] for entry in read_protocol()["steps"]]


def expect_ends_saved(session):
    """Checks that the session ends well, and that the protocol has just the step at 500 ppm."""
    assert session.wait_for_exit() == 0
    assert saved_strains() == [500]


def save_and_quit(session):
    session.press("save\rquit\r", "Saved 1 step.")
    expect_ends_saved(session)


def spin(seconds):
    """Waits for less time than a sleep can."""
    end = time.perf_counter() + seconds
    while time.perf_counter() < end:
        pass


def only_a_second_ctrl_d_loses_unsaved_work():
    session = Session("xterm", ASKING_EDITOR)
    session.press("", "New protocol.", "> ")
    session.press("insert frequency\r", "strain? ")
    session.press("1001\r", "outside the linear region of gel, 100 to 1000 ppm", "[Y/n]")
    session.press("y\r", "strain? ")
    session.press("1000\r", "Inserted step 1", "> ")

    # Neither Ctrl-C, wherever it's pressed, nor one Ctrl-D loses that step.
    session.press("edit 1\r", "strain? ")
    session.press(CTRL_C, "the protocol is unchanged", "> ")
    session.press("edit 1\r", "strain? ")
    session.press("99\r", "[Y/n]")
    session.press(CTRL_C, DROPPED, "> ")
    session.press("delete 1" + CTRL_C, "^C")
    session.press(CTRL_D, UNSAVED, "> ")
    session.press("list\r", "1. frequency sweep of gel at 1000 ppm", "> ")
    session.press("save\r", "Saved 1 step.", "> ")

    session.press("delete 1\r", "Deleted step 1", "> ")
    session.press(CTRL_D, UNSAVED, "> ")
    session.press(CTRL_D, "unsaved changes were discarded")
    assert session.wait_for_exit() == 1
    assert saved_strains() == [1000]


def a_key_at_the_question_drops_just_that_edit(term, key):
    """The unsaved step is kept, and the next Ctrl-D still counts as the first."""
    session = Session(term, ASKING_EDITOR)
    session.press("", "New protocol.", "> ")
    session.press("insert frequency\r", "strain? ")
    session.press("500\r", "Inserted step 1", "> ")
    session.press("edit 1\r", "strain? ")
    session.press("99\r", QUESTIONS[term])
    session.press(key, DROPPED, "> ")
    session.press(CTRL_D, UNSAVED, "> ")
    session.press("save\r", "Saved 1 step.", "> ")
    session.press("quit\r")
    expect_ends_saved(session)


def ctrl_c_during_a_long_listing_keeps_unsaved_changes():
    """The listing is too long for the terminal to take at once."""
    session = Session("xterm", ASKING_EDITOR, conditioning_steps(5000))
    session.press("", "Opened 5,000 steps.", "> ")
    session.press("delete 1\r", "Deleted step 1", "> ")
    session.press("list\r", "1. conditioning")
    session.press(CTRL_C, "> ")
    session.press("save\r", "Saved 4,999 steps.", "> ")
    session.press("quit\r")
    assert session.wait_for_exit() == 0


def ctrl_c_during_a_command_loses_no_change(earlier, command):
    """Neither the earlier change nor the command's own is lost."""
    saved = []
    for is_interrupted in [False, True]:
        session = Session("xterm", CONDITIONING_EDITOR, conditioning_steps(3))
        session.press("", "Opened 3 steps.", "> ")
        session.press(f"{earlier}\r", "> ")
        if is_interrupted:
            # Ctrl-S holds the command at its first print while the signal is sent.
            session.press(f"{CTRL_S}{command}\r")
            time.sleep(0.5)
            session.send_sigint()
            session.press(CTRL_Q, "> ")
        else:
            session.press(f"{command}\r", "> ")
        session.press("save\r", "Saved", "> ")
        session.press("quit\r")
        assert session.wait_for_exit() == 0, (earlier, command)
        saved.append(open("p.json").read())
    assert saved[0] == saved[1], (earlier, command)


def bursts_of_ctrl_c_drop_just_the_edit_and_lines_with_an_answer_are_run():
    session = start_unsaved("xterm")
    for _ in range(20):
        session.press("edit 1\r", "[Y/n]")
        for _ in range(30):
            session.press_ctrl_c()
            spin(50e-6)
        session.press("list\r", KEPT, "> ")

    session.press("edit 1\r", "[Y/n]")
    session.press("n\rsave\rquit\r", DROPPED, "Saved 1 step.")
    expect_ends_saved(session)


def ctrl_c_is_safe_from_the_moment_of_the_rejection(term):
    """It drops the edit and does nothing else, however it comes and however often."""
    session = start_unsaved(term)
    interrupts = [session.press_ctrl_c, session.send_sigint]
    for interrupt, count, delay in itertools.product(interrupts, [1, 2, 30], range(0, 500, 20)):
        session.press("edit 1\r", "rejected")
        spin(delay * 1e-6)
        for _ in range(count):
            interrupt()
            spin(50e-6)
        # Ctrl-C makes a terminal discard output, so only the list's is sure to be shown.
        session.press("list\r", KEPT, "> ")
    save_and_quit(session)


def keys_right_after_ctrl_c_go_to_the_prompt(term):
    session = start_unsaved(term)
    for _ in range(20):
        session.press("edit 1\r", QUESTIONS[term])
        session.press(CTRL_C + "list\r", DROPPED, KEPT, "> ")
        session.press("edit 1\r", QUESTIONS[term])
        session.press(CTRL_C + CTRL_D, DROPPED, UNSAVED, "> ")
    save_and_quit(session)


def ctrl_c_is_safe_while_ctrl_s_holds_up_the_rejection_or_the_question(term):
    session = start_unsaved(term)
    for is_asked_again in [False, True]:
        if is_asked_again:
            session.press("edit 1\r", QUESTIONS[term])
        session.press(CTRL_S + ("perhaps\r" if is_asked_again else "edit 1\r"))
        for _ in range(3):
            time.sleep(0.5)
            session.send_sigint()
        session.press(CTRL_Q, DROPPED, "> ")
    save_and_quit(session)


def the_question_is_shown_even_if_messages_go_to_a_file():
    sweep = {"kind": "frequency", "material": "gel", "strain_ppm": 500, "start_hz": 100, "end_hz": 0.1}
    session = Session("xterm", TOO_HIGH_EDITOR, [sweep], redirection="2> errors.txt")
    session.press("edit 1\r", "[Y/n]")
    session.press("n\rquit\r", DROPPED)
    expect_ends_saved(session)


def the_session_outlives_the_reader_of_its_output(term, redirection):
    """Ctrl-C also ends a program that the output is piped to, such as tee."""
    session = Session(term, TOO_HIGH_EDITOR, steps=[], redirection=redirection)
    session.press("insert frequency\redit 1\r", QUESTIONS[term])
    session.press(CTRL_C, "^C")
    time.sleep(0.5)
    shown = [] if redirection.startswith("&") else [KEPT, "Saved 1 step."]
    session.press("list\rsave\rquit\r", *shown)
    expect_ends_saved(session)


def main():
    only_a_second_ctrl_d_loses_unsaved_work()
    ctrl_c_during_a_long_listing_keeps_unsaved_changes()
    bursts_of_ctrl_c_drop_just_the_edit_and_lines_with_an_answer_are_run()
    the_question_is_shown_even_if_messages_go_to_a_file()

    changes = ["insert conditioning", "edit 1", "move 1 2", "delete 1"]
    for command in changes + ["list", "regions", "save", "save!", "quit", "help", "oops"]:
        ctrl_c_during_a_command_loses_no_change("delete 3", command)
    for command in changes:
        ctrl_c_during_a_command_loses_no_change("", command)

    for term in QUESTIONS:
        for key in [CTRL_D, CTRL_C]:
            a_key_at_the_question_drops_just_that_edit(term, key)
        ctrl_c_is_safe_from_the_moment_of_the_rejection(term)
        keys_right_after_ctrl_c_go_to_the_prompt(term)
        ctrl_c_is_safe_while_ctrl_s_holds_up_the_rejection_or_the_question(term)
        for redirection in ["> >(exec cat)", "&> >(exec cat)"]:
            the_session_outlives_the_reader_of_its_output(term, redirection)


main()

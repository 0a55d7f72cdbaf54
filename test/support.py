"""What the scripts share. It has no #! line, so it isn't run as a test, and it holds no rule."""
import json
import os
import subprocess


def write(path, text):
    with open(path, "w") as file:
        file.write(text)


def protocol(steps):
    """Returns what the protocol's file holds for these steps, apart from the tolerance."""
    return {"steps": [{"number": number, "step": step} for number, step in enumerate(steps, 1)]}


def write_protocol(steps):
    write("p.json", json.dumps(protocol(steps)))


def read_protocol():
    with open("p.json") as file:
        return json.load(file)


# This editor copies the next line of the input, which it shares with the program, to the step. The
# extra space keeps an edit that changes nothing from counting as abandoned.
LINE_EDITOR = """read -r typed; printf '%b' "$typed" | sed 's/=/= /' > "$1"\n"""


def draft_line(settings):
    """Returns the line that has LINE_EDITOR save these settings."""
    return r"\n".join(f"{name} = {value}" for name, value in settings.items())


def run_piped(commands, tolerance):
    """Pipes the commands to a session on p.json and sweeps.csv, whose editor is LINE_EDITOR."""
    write("editor.sh", LINE_EDITOR)
    return subprocess.run(
        [os.environ["PROGRAM"], "p.json", "sweeps.csv", "--tolerance", tolerance],
        input="\n".join(commands), env={**os.environ, "VISUAL": "sh editor.sh"},
        capture_output=True, text=True, timeout=60)

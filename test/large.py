#!/usr/bin/env python3
"""Runs each command of $PROGRAM on a large lab's data, and compares it with a plain model."""
import json
import os
import random
import subprocess
from decimal import Decimal
from fractions import Fraction
from itertools import takewhile

MATERIALS, POINTS, STEPS, TOLERANCE = 500, 200, 20_000, "2.5"
random.seed(1)

rows, regions = [], {}
for index in range(MATERIALS):
    name, first = f"m{index:04}", Decimal(random.randrange(1, 10**12)) / 100
    edge = first * Decimal(TOLERANCE) / 100
    # Most points are exactly on the edge, and a few are just beyond it.
    changes = [0, edge, -edge] * 30 + [edge + Decimal("1e-6"), -edge - Decimal("1e-6")]
    moduli = [first] + random.choices([first + change for change in changes], k=POINTS - 1)
    points = list(zip(sorted(random.sample(range(1, 10**7), POINTS)), moduli))
    run = list(takewhile(
        lambda point: abs(Fraction(point[1]) / Fraction(first) - 1) * 100 <= Fraction(TOLERANCE), points))
    regions[name] = (run[0][0], run[-1][0])
    rows += [f"{name},{strain},{modulus}\n" for strain, modulus in points]
random.shuffle(rows)
with open("sweeps.csv", "w") as sweeps:
    sweeps.writelines(["material,strain_ppm,storage_modulus_pa\n"] + rows)


def sweep(name, strain):
    return {"kind": "frequency", "material": name, "strain_ppm": strain, "start_hz": 100, "end_hz": 1}


def numbered(steps):
    return {"steps": [{"number": index + 1, "step": step} for index, step in enumerate(steps)]}


names = list(regions)
steps = [sweep(name, random.randint(*regions[name])) for name in random.choices(names, k=STEPS)]
with open("p.json", "w") as protocol:
    json.dump(numbered(steps), protocol)

# The editor copies the next line of the input, which it shares with the program, to the step.
with open("editor.sh", "w") as editor:
    editor.write("""read -r typed; printf '%b' "$typed" > "$1"\n""")

commands = []
for _ in range(200):
    number, target = random.randint(1, len(steps)), random.randint(1, len(steps))
    action = random.choice(["insert", "edit", "move", "delete"])
    if action == "move":
        commands.append(f"move {number} {target}")
        steps.insert(target - 1, steps.pop(number - 1))
    elif action == "delete":
        commands.append(f"delete {number}")
        del steps[number - 1]
    else:
        name = random.choice(names)
        low, high = regions[name]
        strain = random.choice([low - 1, low, high, high + 1])
        commands.append(f"insert {number} frequency" if action == "insert" else f"edit {number}")
        commands.append(rf"material = {name}\nstrain_ppm = {strain}\nstart_hz = 100\nend_hz = 1")
        if not low <= strain <= high:
            commands.append("n")
        elif action == "insert":
            steps.insert(number - 1, sweep(name, strain))
        else:
            steps[number - 1] = sweep(name, strain)

output = subprocess.run(
    [os.environ["PROGRAM"], "p.json", "sweeps.csv", "--tolerance", TOLERANCE],
    input="\n".join(commands + ["regions", "list", "save"]),
    env={**os.environ, "VISUAL": "sh editor.sh"},
    capture_output=True, text=True, check=True,
).stdout.splitlines()

expected = [f"{name}: {low} to {high} ppm" for name, (low, high) in regions.items()]
expected += [
    f"{index + 1}. frequency sweep of {step['material']} at {step['strain_ppm']} ppm, from 100 to 1 Hz"
    for index, step in enumerate(steps)
]
expected.append(f"Saved {len(steps):,} steps.")
assert output[-len(expected):] == expected
assert json.load(open("p.json")) == {"tolerance_percent": float(TOLERANCE), **numbered(steps)}

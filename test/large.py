#!/usr/bin/env python3
"""Runs each command of $PROGRAM on a large lab's data, and compares it with a plain model."""
import random
from decimal import Decimal
from fractions import Fraction
from itertools import takewhile

from support import draft_line, protocol, read_protocol, run_piped, write_protocol

MATERIALS, POINTS, STEPS, TOLERANCE = 500, 200, 20_000, "2.5"
random.seed(1)

rows, regions = [], {}
for index in range(MATERIALS):
    name, first = f"m{index:04}", Decimal(random.randrange(1, 10**12)) / 100
    edge = first * Decimal(TOLERANCE) / 100
    # Most points are exactly on the edge, and a few are just beyond it.
    changes = [0, edge, -edge] * 30 + [edge + Decimal("1e-6"), -edge - Decimal("1e-6")]
    moduli = [first] + random.choices([first + change for change in changes], k=POINTS - 1)
    points = list(zip(sorted(random.sample(range(1, 10**7), POINTS)), moduli))
    run = list(takewhile(
        lambda point: abs(Fraction(point[1]) / Fraction(first) - 1) * 100 <= Fraction(TOLERANCE), points))
    regions[name] = (run[0][0], run[-1][0])
    rows += [f"{name},{strain},{modulus}\n" for strain, modulus in points]
random.shuffle(rows)
with open("sweeps.csv", "w") as sweeps:
    sweeps.writelines(["material,strain_ppm,storage_modulus_pa\n"] + rows)


def settings(name, strain):
    return {"material": name, "strain_ppm": strain, "start_hz": 100, "end_hz": 1}


def sweep(name, strain):
    return {"kind": "frequency", **settings(name, strain)}


names = list(regions)
steps = [sweep(name, random.randint(*regions[name])) for name in random.choices(names, k=STEPS)]
write_protocol(steps)

commands = []
for _ in range(200):
    number, target = random.randint(1, len(steps)), random.randint(1, len(steps))
    action = random.choice(["insert", "edit", "move", "delete"])
    if action == "move":
        commands.append(f"move {number} {target}")
        steps.insert(target - 1, steps.pop(number - 1))
    elif action == "delete":
        commands.append(f"delete {number}")
        del steps[number - 1]
    else:
        name = random.choice(names)
        low, high = regions[name]
        strain = random.choice([low - 1, low, high, high + 1])
        commands.append(f"insert {number} frequency" if action == "insert" else f"edit {number}")
        commands.append(draft_line(settings(name, strain)))
        if not low <= strain <= high:
            commands.append("n")
        elif action == "insert":
            steps.insert(number - 1, sweep(name, strain))
        else:
            steps[number - 1] = sweep(name, strain)

result = run_piped(commands + ["regions", "list", "save"], TOLERANCE)
assert result.returncode == 0, result.stderr[-2000:]

expected = [f"{name}: {low} to {high} ppm" for name, (low, high) in regions.items()]
expected += [
    f"{index + 1}. frequency sweep of {step['material']} at {step['strain_ppm']} ppm, from 100 to 1 Hz"
    for index, step in enumerate(steps)
]
expected.append(f"Saved {len(steps):,} steps.")
assert result.stdout.splitlines()[-len(expected):] == expected
assert read_protocol() == {"tolerance_percent": float(TOLERANCE), **protocol(steps)}

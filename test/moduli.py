#!/usr/bin/env python3
"""Opens a million long moduli with $PROGRAM, and compares its regions with a plain model's."""
import os
import random
import subprocess
from itertools import takewhile

SWEEPS, POINTS = 20_000, 50
PLACES, LARGEST = 30, (2**63 - 1) * 10**24  # The model counts whole units of 1e-30 Pa.
random.seed(1)


def written(units):
    """Writes a modulus in full, or with its point moved and an exponent to make up for it."""
    exponent = random.choice([0, random.randint(-29, 15)])
    whole, fraction = divmod(abs(units), 10 ** (PLACES + exponent))
    text = f"{'-' * (units < 0)}{whole}.{fraction:0{PLACES + exponent}}"
    text = random.choice([text, text.rstrip("0"), text + "000"])
    return text + f"{random.choice('eE')}{exponent:+03}" if exponent else text


def measure(percent):
    """Returns a sweep in which most points are at the very edge, and a few are one unit beyond it."""
    first = random.randint(1, 10 ** random.randint(1, 42)) * random.choice([1, 1, 10**6, 10**24])
    first = min(first, LARGEST)
    edge = first * round(percent * 10**4) // 10**6
    changes = random.choices([0, edge, -edge] * 15 + [edge + 1, -edge - 1], k=POINTS - 1)
    return [first] + [max(-LARGEST, min(first + change, LARGEST)) for change in changes]


def check(percent, sweep_count, has_temperatures):
    rows, expected = [], ["New protocol."]
    for index in range(sweep_count):
        name, moduli = f"m{index:05}", measure(percent)
        first = moduli[0]
        run = list(takewhile(
            lambda modulus: abs(modulus - first) * 10**6 <= first * round(percent * 10**4), moduli))
        expected.append(f"{name}{' at 25 C' * has_temperatures}: 1 to {len(run)} ppm")
        rows += [
            f"{name},{strain},{written(modulus)}{',25' * has_temperatures}\n"
            for strain, modulus in enumerate(moduli, 1)
        ]
    random.shuffle(rows)
    with open("sweeps.csv", "w") as file:
        file.write(f"material,strain_ppm,storage_modulus_pa{',temperature_c' * has_temperatures}\n")
        file.writelines(rows)

    # The save reads them all again.
    output = subprocess.run(
        [os.environ["PROGRAM"], "p.json", "sweeps.csv", "--tolerance", str(percent)],
        input="regions\nsave\n", capture_output=True, text=True, check=True, timeout=30,
    ).stdout.splitlines()
    assert output == expected + ["Saved 0 steps."]
    os.remove("p.json")


check(2.5, SWEEPS, has_temperatures=False)
for percent in [0, 0.0001, 33.3333, 100, 250]:
    check(percent, SWEEPS // 50, has_temperatures=True)

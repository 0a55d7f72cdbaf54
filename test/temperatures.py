#!/usr/bin/env python3
"""Compares $PROGRAM with a plain model of temperatures, in small sessions and on 200,000 steps."""
import random
from decimal import Decimal
from functools import cache

from support import draft_line, protocol, read_protocol, run_piped, write_protocol

random.seed(1)
TOLERANCE = "5"
QUESTION = "Edit the step again? If not, it's dropped. [y/n]"
STOPPED = "oscillate: stopped there, and any unsaved changes were discarded"


def degrees(hundredths):
    return f"{Decimal(hundredths).scaleb(-2).normalize():f}"


# A step is told from its twins by its identity. Temperatures are in hundredths of a degree.
class Conditioning:
    kind = "conditioning"

    def __init__(self, temperature):
        self.temperature = temperature
        self.settings = {"temperature_c": temperature / 100, "duration_s": 60}
        self.summary = f"conditioning at {degrees(temperature)} C for 60 s"


class Frequency:
    kind = "frequency"

    def __init__(self, material, strain):
        self.material, self.strain = material, strain
        self.settings = {"material": material, "strain_ppm": strain, "start_hz": 100, "end_hz": 1}
        self.summary = f"frequency sweep of {material} at {strain} ppm, from 100 to 1 Hz"


def measure(regions):
    """Writes sweeps that have these regions, and returns the rule that judges by them."""
    rows = [
        f"{material},{degrees(temperature)},{strain},{modulus}\n"
        for material, sweeps in regions.items()
        for temperature, (low, high) in sweeps.items()
        for strain, modulus in {low: 100, high: 100, high + 1: 50}.items()
    ]
    random.shuffle(rows)
    with open("sweeps.csv", "w") as file:
        file.writelines(["material,temperature_c,strain_ppm,storage_modulus_pa\n"] + rows)

    @cache
    def reason(material, strain, temperature):
        if material not in regions:
            return f"no amplitude sweep has been measured for {material}"
        if temperature is None:
            return "no conditioning step before it sets the temperature"
        sweeps, at = regions[material], f"at {degrees(temperature)} C"
        lowest, highest = degrees(min(sweeps)), degrees(max(sweeps))
        if not min(sweeps) <= temperature <= max(sweeps):
            span = f"only at {lowest}" if len(sweeps) == 1 else f"from {lowest} to {highest}"
            return f"{material} has no linear region {at}: it was measured {span} C"
        below = max(measured for measured in sweeps if measured <= temperature)
        above = min(measured for measured in sweeps if measured >= temperature)
        first, second = (set(range(low, high + 1)) for low, high in [sweeps[below], sweeps[above]])
        shared = first & second
        if not shared:
            pair = f"{degrees(below)} and {degrees(above)}"
            return f"{material} has no linear region {at}: those at {pair} C don't overlap"
        if strain not in shared:
            bounds = f"{min(shared)} to {max(shared)} ppm"
            return f"{strain} ppm is outside the linear region of {material} {at}, {bounds}"

    return reason


def judge(steps, reason):
    """Returns each rejected step's number and reason."""
    rejected, temperature = {}, None
    for number, step in enumerate(steps, 1):
        if step.kind == "conditioning":
            temperature = step.temperature
        elif why := reason(step.material, step.strain, temperature):
            rejected[step] = f"step {number}: {why}"
    return rejected


def without_number(rejection):
    return rejection.split(": ", 1)[1]


def as_json(steps):
    return [{"kind": step.kind, **step.settings} for step in steps]


def random_change(steps, new_step):
    """Returns what's typed, the steps that it asks for, any new step, and the confirmation."""
    action = random.choice(["insert", "edit", "move", "delete"]) if len(steps) > 1 else "insert"
    number, changed = random.randint(1, len(steps) + (action == "insert")), list(steps)
    if action == "move":
        target = random.randint(1, len(steps))
        changed.insert(target - 1, changed.pop(number - 1))
        return f"move {number} {target}", changed, None, f"Step {number} is now step {target}."
    if action == "delete":
        gone = changed.pop(number - 1)
        return f"delete {number}", changed, None, f"Deleted step {number}: {gone.summary}"

    if action == "insert":
        step = new_step(random.choice(["conditioning", "frequency"]))
        changed.insert(number - 1, step)
        command, done = f"insert {number} {step.kind}", "Inserted"
    else:
        step = changed[number - 1] = new_step(steps[number - 1].kind)
        command, done = f"edit {number}", "Changed"
    typed = f"{command}\n{draft_line(step.settings)}"
    return typed, changed, step, f"{done} step {number}: {step.summary}"


def check_session(reason, steps, new_step, changes):
    """Opens the steps, changes them, lists them and saves. Returns whether they were saved."""
    opened = as_json(steps)
    write_protocol(opened)

    rejected = judge(steps, reason)
    commands, output = [], [f"Opened {len(steps):,} steps."]
    errors = [f"warning: {rejection}" for rejection in rejected.values()]
    for _ in range(changes):
        typed, changed, draft, confirmation = random_change(steps, new_step)
        commands.append(typed)
        now = judge(changed, reason)
        if draft in now:
            commands.append("n")
            output.append("The protocol is unchanged.")
            errors += [f"rejected: {without_number(now[draft])}", QUESTION]
        else:
            output.append(confirmation)
            errors += [f"warning: {now[step]}" for step in now if step not in rejected]
            steps, rejected = changed, now

    for number, step in enumerate(steps, 1):
        flag = f" [rejected: {without_number(rejected[step])}]" if step in rejected else ""
        output.append(f"{number}. {step.summary}{flag}")
    if rejected:
        errors += [f"error: not saved: {next(iter(rejected.values()))}", STOPPED]
    else:
        output.append(f"Saved {len(steps):,} step{'s' * (len(steps) != 1)}.")

    result = run_piped(commands + ["list", "save"], TOLERANCE)
    assert result.stderr.splitlines() == errors, (commands, result.stderr[-2000:], errors[-20:])
    assert result.stdout.splitlines() == output, (commands, result.stdout[-2000:], output[-20:])
    assert result.returncode == (1 if rejected else 0)
    saved = protocol(opened) if rejected else {"tolerance_percent": 5, **protocol(as_json(steps))}
    assert read_protocol() == saved
    return not rejected


def small_step(kind):
    if kind == "conditioning":
        return Conditioning(random.choice([-101, -100, 0, 1, 100, 250, 2500, 2501]))
    return Frequency(random.choice(["gel"] * 8 + ["wax", "oil"]), random.randint(2, 4))


saves = 0
for _ in range(200):
    reason = measure({
        material: {
            temperature: random.choice([(1, 5), (1, 5), (1, 3), (3, 5), (4, 4)])
            for temperature in random.sample([-100, 0, 100, 2500], random.randint(1, 4))
        }
        for material in ["gel", "wax"]
    })
    kinds = random.choices(["conditioning", "frequency"], k=random.randint(2, 8))
    saves += check_session(reason, [small_step(kind) for kind in kinds], small_step, changes=12)
assert 0 < saves < 200

# Neither many temperatures nor a long way back to the conditioning step may slow a step down.
reason = measure({"gel": {100 * n: (1 + n % 2, 4 + n % 3) for n in range(30_000)}})
TEMPERATURES = [random.randrange(100 * 29_999) for _ in range(50)]


def large_step(kind):
    if kind == "conditioning":
        return Conditioning(random.choice(TEMPERATURES))
    return Frequency("gel", random.randint(2, 4))


kinds = ["conditioning"] + ["frequency"] * 149_999 + ["conditioning", "frequency"] * 25_000
steps = [large_step(kind) for kind in kinds]
assert check_session(reason, steps, large_step, changes=20)

# One deletion can leave most of the protocol with no temperature.
write_protocol(as_json(steps))
warnings = run_piped(["delete 1", "quit!"], TOLERANCE).stderr.splitlines()
assert warnings == [f"warning: {rejection}" for rejection in judge(steps[1:], reason).values()]
assert len(warnings) == 149_999

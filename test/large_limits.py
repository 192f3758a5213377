#!/usr/bin/env python3
"""Runs $PROGRAM on twenty quantities and thirty limits, arranged to give it the most work.

The required combinations all conflict together, so each one's drop has to be tried, and leaves many
settings free. Every combination has most of the quantities in it, and every bound has many factors.
"""
import os
import random
import subprocess

NAMES = [f"q{at}" for at in range(20)]
NEAR_ONE = "1." + "0" * 39 + "1"


def product(bases, exponents):
    return " * ".join(f"{base}^{exponent}" for base, exponent in zip(bases, exponents) if exponent)


def report(required, room, ends=(), seconds=15):
    """The limits are `room` away from a hidden model, which matches all that's required but C0."""
    rng = random.Random(required)
    hidden = [NEAR_ONE, "1"] + [f"{rng.uniform(0.5, 2):.15f}" for _ in range(9)] * 2
    rows = [[rng.randint(-3, 3) for _ in NAMES] for _ in NAMES]
    for row in rows[1:required]:
        row[0], row[11:] = 0, [-exponent for exponent in row[2:11]]
    rows[0] = [(at == 0) - sum(row[at] for row in rows[1:required]) for at in range(20)]

    lines = [f"quantity {name} 1 = {rng.uniform(1, 9):.5f} [m]" for name in NAMES]
    lines += [f"combination C{at} = {product(NAMES, row)}" for at, row in enumerate(rows)]
    lines.append(f"scale q0 = {NEAR_ONE}")
    dropped = {f"C{at}": rows[at] for at in range(required, 20)}
    values = {name: product([f"({each})" for each in hidden], row) for name, row in dropped.items()}
    values |= dict(zip(NAMES[1:], hidden[1:]))
    for name, value in (list(values.items()) * 2)[:30]:
        sign, operator = rng.choice([("<=", "*"), (">=", "/")])
        lines.append(f"limit scale({name}) {sign} {value} {operator} {room}")

    command = [os.environ["PROGRAM"], "-", *(word for name in dropped for word in ["--drop", name]), *ends]
    result = subprocess.run(command, input="\n".join(lines), capture_output=True, text=True, timeout=seconds)
    assert (result.returncode, result.stderr) == (1, "")
    return result.stdout


for required in [4, 7, 10]:
    assert report(required, "1e9").count("Within the limits") == required

    # Floats can't tell these two apart: limits that nearly meet at one point, and ones that do.
    assert report(required, "1." + "0" * 29 + "1").count("Within the limits") == required
    assert report(required, "1").count("Within the limits") == 1

# With an option for every quantity, each table's free settings are settled one after another.
ENDS = [word for at, name in enumerate(NAMES) for word in ["--min" if at % 3 else "--max", name]]
for room in ["1e9", "1." + "0" * 29 + "1"]:
    settled = report(7, room, ENDS, seconds=60)
    assert settled.count("would allow") == 7 and " free " not in settled
    assert settled.count(" max ") + settled.count(" min ") == 7 * 13 and settled.count("has no effect") == 7 * 7

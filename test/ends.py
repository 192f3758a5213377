#!/usr/bin/env python3
"""Checks --max and --min on random experiments.

The ends are worked out by the slow model in support/. Each table has to be the one that $PROGRAM
prints when they're given on `scale` lines, but for its notes and its warning. The warning, and the
rest of the report, have to stay as they are without those options.
"""
import re
from collections import Counter
from dataclasses import replace

from support.drawing import Limit, draw_experiment
from support.harness import check_seeds, expect_kinds, run
from support.listing import check_listing
from support.model import can_match, range_of, refusal, without
from support.products import read, write

KINDS = [
    "the verdict's table", "a drop's table",
    "an end of its own", "a nearer end", "a new end", "no effect",
    "a warning", "a warning that scale lines would lose",
]


def end_of(name, end, required, experiment, givens):
    """Returns None if the quantity is given, needs no free setting, or is unbounded that way."""
    unheard_of = Counter({11: 1})  # No given has this prime, so only a free setting could bring it in.
    if name in givens or not can_match(required, givens | {name: unheard_of}):
        return None
    least, most = range_of(Counter({name: 1}), Counter(), required, experiment.limits, givens)
    return most if end == "max" else least


def ends_for(options, required, experiment):
    """Each turn goes to the first option that has an end within what the earlier turns left."""
    found = {}
    while True:
        for name, end in options.items():
            if (scale := end_of(name, end, required, experiment, experiment.givens | found)) is not None:
                break
        else:
            return found
        found[name] = scale


def notes_for(options, found, required, experiment, seen):
    """An option goes without a note just if its quantity is at that end of its whole range."""
    listed = [line.split()[1] for line in experiment.lines if line.startswith("quantity")]
    for name in filter(options.get, listed):
        if name not in found:
            seen["no effect"] += 1
            yield f"  Note: --{options[name]} {name} has no effect here."
            continue
        alone = end_of(name, options[name], required, experiment, experiment.givens)
        seen["an end of its own" if alone == found[name] else "a new end" if alone is None else "a nearer end"] += 1
        if alone != found[name]:
            yield f"  Note: --{options[name]} {name} gives way to the other options."


def pieces_of(lines):
    """A long product is read for its value, since its form depends on how a `scale` line is typed."""
    between = r"  +| ~ | [<>]= | is dropped, and scales by | \[|\.$"
    return [[read(piece) if "^" in piece else piece for piece in re.split(between, line)] for line in lines]


def warning_in(section):
    return "".join(re.findall(r"^  Warning: .*\n.*\n", section + "\n", re.M))


def with_warning(table, warning):
    """Puts this warning in place of the table's own, before any ranges."""
    rows, heading, ranges = (table.rstrip("\n") + "\n").partition("  Within the limits")
    return rows.removesuffix(warning_in(rows)) + warning + heading + ranges


def check_table(section, warning, experiment, combinations, dropped, options, seen):
    required = without(combinations, dropped).values()
    found = ends_for(options, required, experiment)
    lines = experiment.lines + [f"scale {name} = {write(scale)}" for name, scale in found.items()]
    expected = run(replace(experiment, lines=lines), dropped).stdout.split("\n\n")[1]
    if warning:
        seen["a warning" if warning_in(expected) else "a warning that scale lines would lose"] += 1
    expected = with_warning(expected, warning)
    for name in found:
        expected = re.sub(rf"^(  {name} +)given", rf"\1{options[name]}  ", expected, flags=re.M)
        assert read(re.search(rf"^  {name} +m..  +(.*?)( ~ |  |$)", section, re.M)[1]) == found[name]

    notes = list(notes_for(options, found, required, experiment, seen))
    assert pieces_of(section.splitlines()[1:]) == pieces_of(expected.splitlines()[1:] + notes)


def check(rng, seen, limits_a_drop):
    experiment = draw_experiment(rng, has_limits=True)
    if refusal(experiment) or (limits_a_drop and not experiment.own):
        return

    # Ends seldom compete unless several quantities are bounded.
    for name in rng.sample(list(experiment.units), rng.choice([0, 4])):
        for symbol, sign, bound in [("<=", 1, "300"), (">=", -1, "1/200")]:
            experiment.limits.append(Limit("", Counter({name: 1}), sign, read(bound), Counter()))
            experiment.lines.append(f"limit scale({name}) {symbol} {bound}")

    combinations = check_listing(run(experiment, []).stdout.split("\n\n")[0], experiment)
    dropped = rng.sample(list(combinations), min(len(combinations), rng.choice([0, 0, 1, 2])))

    # The ends seldom make a dropped combination match, unless it's limited to 1.
    if limits_a_drop:
        dropped = [rng.choice(list(experiment.own))]
        for symbol, sign in rng.sample([("<=", 1), (">=", -1)], rng.randint(1, 2)):
            experiment.limits.append(Limit("", experiment.own[dropped[0]], sign, Counter(), Counter()))
            experiment.lines.append(f"limit scale({dropped[0]}) {symbol} 1")

    names = rng.sample(list(experiment.units), rng.randint(1, len(experiment.units)))
    options = {name: rng.choice(["max", "min"]) for name in names}
    plain = run(experiment, dropped)
    result = run(experiment, dropped, [word for name, end in options.items() for word in [f"--{end}", name]])
    assert (result.returncode, result.stderr) == (plain.returncode, "")
    for section, before in zip(result.stdout.split("\n\n"), plain.stdout.split("\n\n"), strict=True):
        heading = before.splitlines()[0]
        if "\n  Quantity  " not in before:
            assert section == before
            continue
        further = re.findall(r"Dropping (\w+)", heading)
        seen["a drop's table" if further else "the verdict's table"] += 1
        assert section.startswith(heading + "\n")
        check_table(section, warning_in(before), experiment, combinations, dropped + further, options, seen)


if __name__ == "__main__":
    total = check_seeds(check, range(400), limits_a_drop=False)
    total += check_seeds(check, range(400, 1000), limits_a_drop=True)
    expect_kinds(total, KINDS, more_than=10)

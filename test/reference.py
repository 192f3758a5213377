#!/usr/bin/env python3
"""Checks what $PROGRAM prints for random experiments, with arithmetic that shares nothing with it."""
import re
from collections import Counter
from decimal import ROUND_CEILING, ROUND_FLOOR, Decimal
from itertools import takewhile

from support.drawing import draw_experiment
from support.harness import check_seeds, expect_kinds, run
from support.listing import check_listing
from support.model import can_hold, can_match, range_of, refusal, warning_about, without
from support.products import PRIMES, logarithm_of, multiply, rank, read, substitute, to_six_digits

KINDS = [
    # Lines of the file, and refusals
    "quantity line", "prefer line", "combination line", "scale line", "same line", "model line", "limit line",
    "isn't unitless", "can be built",
    # Verdicts, and what comes of a drop
    "Similar:", "Similar apart from", "No combination is required", "conflict", "conflict after a drop",
    "a set with combinations", "a set of limits alone", "would allow", "isn't enough", "is out of reach",
    # Settings and ranges
    "given", "solved", "free", "rounded", "one end", "two ends", "exact ends",
    # Warnings
    "warning", "distorted, with no warning", "a set with a warning", "a set that needs no warning",
    "conflicts with a warning", "conflicts of the engineer's choice",
]


def check_rounded(text, scale, seen):
    """The text has at most six digits, and is within half of the sixth. A tie may go either way."""
    logarithm = logarithm_of(scale)
    if any(base not in PRIMES for base in scale) or abs(logarithm) > 300:
        assert read(text) == scale
        return
    seen["rounded"] += 1
    value, shown = 10**logarithm, Decimal(text)
    assert len(shown.as_tuple().digits) <= 6
    assert abs(shown - value) <= Decimal("0.5" + "0" * 40 + "1").scaleb(value.adjusted() - 5)


def read_shown(text, seen):
    """Reads `exact ~ rounded`. The digits are there unless they add nothing, or can't be had."""
    exact, _, digits = text.partition(" ~ ")
    scale = read(exact)
    if digits or not exact.isdigit():
        check_rounded(digits or exact, scale, seen)
    return scale


def check_end(text, scale, digits):
    if scale is None:
        assert text is None
    elif digits is None:
        assert read(text) == scale
    else:
        assert text == f"{float(digits):.6g}"


def check_ranges(lines, experiment, combinations, dropped, scales, seen):
    """Returns the names of those that have a range."""
    subjects = {name: Counter({name: 1}) for name in scales}
    subjects |= {name: each for name, each in combinations.items() if name in dropped}
    required, lines, limited = without(combinations, dropped).values(), iter(lines), []
    for name, subject in subjects.items():
        real = experiment.reals.get(name, Counter())
        least, most = range_of(subject, real, required, experiment.limits, experiment.givens)
        if set(substitute(subject, scales)) <= set(PRIMES) or (least is None and most is None):
            continue
        limited.append(name)
        label = re.escape(name if name in experiment.reals else f"scale({name})")
        unit = re.escape(f" [{experiment.labels[name]}]" if experiment.labels.get(name) else "")
        form = "(?P<low>.+) <= {} <= (?P<high>.+)"
        form = "{} <= (?P<high>.+)" if least is None else "{} >= (?P<low>.+)" if most is None else form
        shown = re.fullmatch(f"    {form.format(label)}{unit}", next(lines)).groupdict()
        low, high = to_six_digits(least, ROUND_CEILING), to_six_digits(most, ROUND_FLOOR)
        if low and high and low > high:
            low = high = None
        seen["one end" if len(shown) == 1 else "two ends" if low else "exact ends"] += 1
        check_end(shown.get("low"), least, low)
        check_end(shown.get("high"), most, high)
    assert not list(lines)
    return limited


def check_out_of_reach(section, experiment, required, seen, is_after_drop):
    """The set can't hold, and needs all of its members. Returns the combinations in it."""
    heading, *rest = section.splitlines()[1:]
    lines = list(takewhile(lambda line: line.startswith("    "), rest))
    names = re.findall(r"^    (\w+) matches$", section, re.M)
    assert heading == "  These can't all hold:" and names == [name for name in required if name in names]
    missed = [re.fullmatch(r"    (.*), which would have to be (.*)", line).groups() for line in lines[len(names) :]]
    in_order = iter(experiment.limits)
    limits = [next(limit for limit in in_order if limit.text == text) for text, _ in missed]
    members, givens = {name: required[name] for name in names}, experiment.givens
    seen["a set with combinations" if names else "a set of limits alone"] += 1
    warning = warning_about(members, experiment)
    if warning:
        seen["a set with a warning" if is_after_drop else "a set that needs no warning"] += 1
    assert rest[len(lines) :] == (warning if is_after_drop else [])

    assert not can_hold(members.values(), limits, givens)
    assert all(can_hold(without(members, [name]).values(), limits, givens) for name in names)
    for limit, (_, shown) in zip(limits, missed):
        others = [each for each in limits if each is not limit]
        assert can_hold(members.values(), others, givens)
        least, most = range_of(limit.subject, limit.real, members.values(), others, givens)
        needed, rounding = (least, ROUND_CEILING) if limit.sign == 1 else (most, ROUND_FLOOR)
        check_end(shown, needed, to_six_digits(needed, rounding))
    return names


def read_table(section):
    heading, *rows = takewhile(lambda line: " is dropped, " not in line, section.splitlines()[1:])
    starts = [match.start() for match in re.finditer(r"(?<=  )\S", heading)]
    cells = [[row[start:end].strip() for start, end in zip(starts, starts[1:] + [None])] for row in rows]
    return {name: rest for name, *rest in cells}


def expected_warning(experiment, required, is_distorted, seen):
    if not is_distorted:
        return []
    warning = warning_about(required, experiment)
    seen["warning" if warning else "distorted, with no warning"] += 1
    return warning


def check_settings(section, experiment, combinations, dropped, seen):
    section, has_ranges, ranges = section.partition("  Within the limits, each taken alone:\n")
    rows, scales = read_table(section), {}
    assert rows.keys() == experiment.units.keys()
    for name, (kind, text, *values) in rows.items():
        seen[kind] += 1
        assert (kind == "given") == (name in experiment.givens) and (kind == "free") == (text in ["any", "limited"])
        scales[name] = read(f"scale({name})") if kind == "free" else read_shown(text, seen)
        if name not in experiment.reals:
            assert not any(values)
            continue
        real, in_model, label = values
        assert label == experiment.labels[name]
        check_rounded(real, experiment.reals[name], seen)
        if kind == "free":
            assert in_model == text
        else:
            check_rounded(in_model, multiply([(experiment.reals[name], 1), (scales[name], 1)]), seen)

    assert all(scales[name] == scale for name, scale in experiment.givens.items())
    distortions = dict(re.findall(r"(\w+) is dropped, and scales by (.*)\.$", section, re.M))
    assert list(distortions) == [name for name in combinations if name in dropped]
    for name, combination in combinations.items():
        assert substitute(combination, scales) == read_shown(distortions.get(name, "1"), seen)

    is_distorted = any(substitute(combinations[name], scales) for name in dropped)
    ending = section.splitlines()[2 + len(rows) + len(distortions) :]
    assert ending == expected_warning(experiment, without(combinations, dropped), is_distorted, seen)

    # A setting is free only if it can be chosen, and all that can be chosen are.
    unknowns = [name for name in rows if name not in experiment.givens]
    required = without(combinations, dropped).values()
    tied = rank(multiply(({name: 1}, each[name]) for name in unknowns) for each in required)
    free = [name for name in unknowns if rows[name][0] == "free"]
    assert len(free) == len(unknowns) - tied
    assert {base for scale in scales.values() for base in scale} <= {*PRIMES, *(f"scale({name})" for name in free)}

    limited = experiment.limits and check_ranges(ranges.splitlines(), experiment, combinations, dropped, scales, seen)
    assert bool(has_ranges) == bool(limited)
    assert all(rows[name][1] == ("limited" if name in limited else "any") for name in free)


def names_in(text):
    return re.split(", | and ", text)


def check_conflicts(section, required, givens):
    """Each conflict that the section names is real, and needs all of its members."""
    conflicts = [names_in(text) for text in re.findall(r"^  (.*) can't match", section, re.M)]
    assert conflicts
    for names in conflicts:
        members = {name: required[name] for name in names}
        assert not can_match(members.values(), givens)
        assert all(can_match(without(members, [name]).values(), givens) for name in names)
    return conflicts


def check_warning_on_conflicts(section, conflicts, experiment, required, seen, is_after_drop):
    """Returns the section without its warning, which has to come last."""
    members = {name: each for name, each in required.items() if any(name in names for names in conflicts)}
    warning = warning_about(members, experiment) if is_after_drop else []
    if is_after_drop:
        seen["conflicts with a warning" if warning else "conflicts of the engineer's choice"] += 1
    lines = section.splitlines()
    rest = list(takewhile(lambda line: not line.startswith("  Warning"), lines))
    assert lines[len(rest) :] == warning
    return "\n".join(rest)


def check_trial(experiment, combinations, dropped, result, seen):
    _, verdict, *alternatives = result.stdout.split("\n\n")
    required, givens = without(combinations, dropped), experiment.givens

    def is_enough(names):
        return can_match(without(required, names).values(), givens)

    def is_in_reach(names):
        return is_enough(names) and can_hold(without(required, names).values(), experiment.limits, givens)

    if is_in_reach([]):
        heading = "No combination is required" if not required else "Similar apart from" if dropped else "Similar:"
        seen[heading] += 1
        assert result.returncode == 0 and verdict.startswith(heading) and not alternatives
        check_settings(verdict, experiment, combinations, dropped, seen)
        return

    assert result.returncode == 1
    if is_enough([]):
        assert verdict.startswith("Out of reach: no settings match within the limits.\n")
        names = check_out_of_reach(verdict, experiment, required, seen, is_after_drop=bool(dropped))
        assert names == [each.split()[1] for each in alternatives]
    else:
        seen["conflict after a drop" if dropped else "conflict"] += 1
        assert verdict.startswith("Not similar")
        conflicts = check_conflicts(verdict, required, givens)
        check_warning_on_conflicts(verdict, conflicts, experiment, required, seen, is_after_drop=bool(dropped))
        products = re.findall(r"    (.*) = (.*)\n.* scales it by (.*)\.", verdict)
        for names, (left, right, scale) in zip(conflicts, products, strict=True):
            assert set(read(left)) == set(names) and substitute(read(left), required) == read(right)
            assert substitute(read(right), givens) == read_shown(scale, seen) != Counter()

    allowed, proviso = [], ", limits aside" if experiment.limits else ""
    for section in alternatives:
        name, outcome = re.match(r"Dropping (\w+) (.*):", section).groups()
        seen[outcome] += 1
        if outcome == "would allow":
            allowed.append(name)
            check_settings(section, experiment, combinations, dropped + [name], seen)
        elif outcome == "is out of reach":
            assert is_enough([name])
            check_out_of_reach(section, experiment, without(required, [name]), seen, is_after_drop=True)
        else:
            conflicts = check_conflicts(section, without(required, [name]), givens)
            advice = check_warning_on_conflicts(section, conflicts, experiment, required, seen, is_after_drop=True)
            further = names_in(re.search(rf"It would be if (.*) went too{proviso}\.$", advice)[1])
            assert is_enough([name] + further)
            assert not any(is_enough({name, *further} - {kept}) for kept in further)
    assert allowed == [name for name in required if is_in_reach([name])]


def check(rng, seen, has_limits):
    experiment = draw_experiment(rng, has_limits)
    result = run(experiment, [])
    if message := refusal(experiment):
        seen[message.split(maxsplit=3)[3]] += 1
        assert (result.returncode, result.stdout) == (2, "") and message in result.stderr
        return

    seen.update({line.split()[0] + " line" for line in experiment.lines})
    listing = result.stdout.split("\n\n")[0]
    combinations = check_listing(listing, experiment)
    check_trial(experiment, combinations, [], result, seen)

    dropped = rng.sample(list(combinations), min(len(combinations), rng.randint(1, 2)))
    result = run(experiment, dropped)
    assert result.stdout.startswith(listing + "\n\n")
    check_trial(experiment, combinations, dropped, result, seen)


if __name__ == "__main__":
    total = check_seeds(check, range(600), has_limits=False)
    total += check_seeds(check, range(600, 1200), has_limits=True)
    expect_kinds(total, KINDS, more_than=20)

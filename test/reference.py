#!/usr/bin/env python3
"""Checks what $PROGRAM prints for random experiments, with arithmetic that shares nothing with it.

A product is a Counter from each name or prime to its exponent.
"""
import ast
import os
import random
import re
import subprocess
from collections import Counter
from concurrent.futures import ProcessPoolExecutor
from dataclasses import dataclass, field
from decimal import Decimal, getcontext
from fractions import Fraction
from itertools import takewhile
from math import lcm

getcontext().prec = 60
PRIMES = [2, 3, 5, 7]
POWERS = [0, 0, 0, 1, 1, -1, -1, 2, -2, -3, Fraction(1, 2), Fraction(-2, 3)]

# How a number is written in the file, and its value in a form that `read` accepts.
NUMBERS = {text: text for text in ["1", "1/4", "1/20", "6", "3/7", "(1/20)^(1/2)", "12^(2/3)"]}
NUMBERS |= {"0.25": "1/4", "1:8": "1/8", "1.8e-5": "18/10^6", "2.4E+4": "24000", "5^-0.5": "1/5^(1/2)"}


def multiply(powers):
    total = Counter()
    for product, power in powers:
        for base, exponent in product.items():
            total[base] += exponent * power
    return Counter({base: exponent for base, exponent in total.items() if exponent})


def fraction(node):
    if isinstance(node, ast.BinOp):
        return Fraction(node.left.value, node.right.value)
    return Fraction(node.value)


def evaluate(node):
    if isinstance(node, ast.Constant):
        number, primes = node.value, Counter()
        for prime in PRIMES:
            while number % prime == 0:
                number //= prime
                primes[prime] += 1
        assert number == 1
        return primes
    if not isinstance(node, ast.BinOp):
        return Counter({ast.unparse(node): 1})
    if isinstance(node.op, ast.Pow):
        return multiply([(evaluate(node.left), fraction(node.right))])
    sign = 1 if isinstance(node.op, ast.Mult) else -1
    return multiply([(evaluate(node.left), 1), (evaluate(node.right), sign)])


def read(text):
    return evaluate(ast.parse(text.replace("^", "**"), mode="eval").body)


def substitute(product, values):
    return multiply((values[name], exponent) for name, exponent in product.items())


def rank(products):
    rows, count = list(products), 0
    while rows := [row for row in rows if row]:
        pivot = rows.pop()
        key = next(iter(pivot))
        rows = [multiply([(row, 1), (pivot, -Fraction(row[key]) / pivot[key])]) for row in rows]
        count += 1
    return count


def can_match(required, givens):
    """The equations have a solution if their right sides don't raise their rank."""
    left = [Counter({name: n for name, n in each.items() if name not in givens}) for each in required]
    whole = [multiply((givens.get(name, {name: 1}), n) for name, n in each.items()) for each in required]
    return rank(left) == rank(whole)


def unitless_products(units):
    """Returns enough whole products to build every unitless one."""
    products = [Counter({name: 1}) for name in units]
    for dimension in "MLT":
        powers = [substitute(each, units)[dimension] for each in products]
        if at := [at for at, power in enumerate(powers) if power]:
            pivot, unit = products.pop(at[0]), powers.pop(at[0])
            products = [multiply([(each, 1), (pivot, -Fraction(n) / unit)]) for each, n in zip(products, powers)]
    return [multiply([(each, lcm(*(n.denominator for n in each.values())))]) for each in products]


def write(product):
    return " * ".join(f"{base}^({exponent})" for base, exponent in product.items()) or "1"


@dataclass
class Experiment:
    lines: list = field(default_factory=list)
    units: dict = field(default_factory=dict)
    reals: dict = field(default_factory=dict)
    labels: dict = field(default_factory=dict)
    givens: dict = field(default_factory=dict)
    own: dict = field(default_factory=dict)
    favorites: list = field(default_factory=list)


def draw_number(rng):
    text = rng.choice(list(NUMBERS))
    return text, read(NUMBERS[text])


def draw_given(rng, name, experiment, unit_scales):
    """Returns a line that fixes the quantity's scale, and that scale."""
    text, number = draw_number(rng)
    if unit_scales:
        near_miss = read("4375/4374" if rng.random() < 0.05 else "1")
        scale = multiply([(substitute(experiment.units[name], unit_scales), 1), (near_miss, 1)])
        return f"scale {name} = {write(scale)}", scale
    if rng.random() < 0.35:
        return f"same {name}", Counter()
    if name in experiment.reals and rng.random() < 0.7:
        scale = multiply([(number, 1), (experiment.reals[name], -1)])
        return f"model {name} = {text} [{experiment.labels[name]}]", scale
    return f"scale {name} = {text}", number


def draw_experiment(rng):
    experiment = Experiment()
    names = [f"q{at}" for at in range(rng.randint(4, 9))]
    for name in names:
        experiment.units[name] = multiply(({each: 1}, rng.choice(POWERS)) for each in "MLT")
        line = f"quantity {name} {write(experiment.units[name])}"
        if rng.random() < 0.4:
            text, experiment.reals[name] = draw_number(rng)
            experiment.labels[name] = rng.choice(["", "m/s"])
            line += f" = {text} [{experiment.labels[name]}]"
        experiment.lines.append(line)

    # A change of units is always a similar model, however many of its scales are given.
    unit_scales = {each: draw_number(rng)[1] for each in "MLT"} if rng.random() < 0.2 else None
    for name in rng.sample(names, rng.randint(1, len(names))):
        line, experiment.givens[name] = draw_given(rng, name, experiment, unit_scales)
        experiment.lines.append(line)

    # Some of the engineer's combinations have units, and some can be built from the others.
    unitless = unitless_products(experiment.units)
    for name in rng.sample(["Re", "Ma", "Pi2"], rng.choice([0, 0, 1, 1, 2, 3])):
        pool = unitless + ([Counter({rng.choice(names): 1})] if rng.random() < 0.1 else [])
        if product := multiply((each, rng.choice([0, 0, 1, -1, 2])) for each in pool):
            experiment.own[name] = product
            experiment.lines.append(f"combination {name} = {write(product)}")

    experiment.favorites = rng.sample(names, rng.randint(0, 4))
    experiment.lines += [f"prefer {name}" for name in experiment.favorites]
    rng.shuffle(experiment.lines)
    return experiment


def check_rounded(text, scale):
    """The text has at most six digits, and is within half of the sixth. A tie may go either way."""
    logarithm = logarithm_of(scale)
    if any(base not in PRIMES for base in scale) or abs(logarithm) > 300:
        assert read(text) == scale
        return
    seen["rounded"] += 1
    value, shown = 10**logarithm, Decimal(text)
    assert len(shown.as_tuple().digits) <= 6
    assert abs(shown - value) <= Decimal("0.5" + "0" * 40 + "1").scaleb(value.adjusted() - 5)


def logarithm_of(scale):
    return sum(Decimal(p).log10() * scale[p].numerator / scale[p].denominator for p in PRIMES)


def read_shown(text):
    """Reads `exact ~ rounded`. The digits are there unless they add nothing, or can't be had."""
    exact, _, digits = text.partition(" ~ ")
    scale = read(exact)
    if digits or not exact.isdigit():
        check_rounded(digits or exact, scale)
    return scale


def read_table(section):
    heading, *rows = takewhile(lambda line: " is dropped, " not in line, section.splitlines()[1:])
    starts = [match.start() for match in re.finditer(r"(?<=  )\S", heading)]
    cells = [[row[start:end].strip() for start, end in zip(starts, starts[1:] + [None])] for row in rows]
    return {name: rest for name, *rest in cells}


def is_engineers_choice(name, combination, experiment):
    favorites = experiment.favorites
    are_independent = rank(experiment.units[each] for each in favorites) == len(favorites)
    return name in experiment.own or (len(set(combination) - set(favorites)) == 1 and are_independent)


def expected_warning(experiment, required, is_distorted):
    chosen = [name for name, each in required.items() if not is_engineers_choice(name, each, experiment)]
    if not is_distorted:
        return []
    if not chosen:
        seen["distorted, with no warning"] += 1
        return []
    seen["warning"] += 1
    names = " and ".join(filter(None, [", ".join(chosen[:-1]), chosen[-1]]))
    return [
        f"  Warning: the program chose {names}, and another choice could give other settings.",
        "  Name the combinations that you mean to keep.",
    ]


def check_settings(section, experiment, combinations, dropped):
    rows, scales = read_table(section), {}
    assert rows.keys() == experiment.units.keys()
    for name, (kind, text, *values) in rows.items():
        seen[kind] += 1
        assert (kind == "given") == (name in experiment.givens) and (kind == "free") == (text == "any")
        scales[name] = read(f"scale({name})") if kind == "free" else read_shown(text)
        if name not in experiment.reals:
            assert not any(values)
            continue
        real, in_model, label = values
        assert label == experiment.labels[name]
        check_rounded(real, experiment.reals[name])
        if kind == "free":
            assert in_model == "any"
        else:
            check_rounded(in_model, multiply([(experiment.reals[name], 1), (scales[name], 1)]))

    assert all(scales[name] == scale for name, scale in experiment.givens.items())
    distortions = dict(re.findall(r"(\w+) is dropped, and scales by (.*)\.$", section, re.M))
    assert list(distortions) == [name for name in combinations if name in dropped]
    for name, combination in combinations.items():
        assert substitute(combination, scales) == read_shown(distortions.get(name, "1"))

    is_distorted = any(substitute(combinations[name], scales) for name in dropped)
    ending = section.splitlines()[2 + len(rows) + len(distortions) :]
    assert ending == expected_warning(experiment, without(combinations, dropped), is_distorted)

    # A setting is free only if it can be chosen, and all that can be chosen are.
    unknowns = [name for name in rows if name not in experiment.givens]
    required = without(combinations, dropped).values()
    tied = rank(multiply(({name: 1}, each[name]) for name in unknowns) for each in required)
    free = [name for name in unknowns if rows[name][0] == "free"]
    assert len(free) == len(unknowns) - tied
    assert {base for scale in scales.values() for base in scale} <= {*PRIMES, *(f"scale({name})" for name in free)}


def without(combinations, dropped):
    return {name: each for name, each in combinations.items() if name not in dropped}


def names_in(text):
    return re.split(", | and ", text)


def check_conflicts(section, required, givens):
    """Each conflict that the section names is real, and needs all of its members."""
    conflicts = [names_in(text) for text in re.findall(r"^  (.*) can't match", section, re.M)]
    assert conflicts
    for names in conflicts:
        members = {name: required[name] for name in names}
        assert not can_match(members.values(), givens)
        assert all(can_match(without(members, [name]).values(), givens) for name in names)
    return conflicts


def run(experiment, dropped):
    arguments = [word for name in dropped for word in ["--drop", name]]
    text = "\n".join(experiment.lines)
    return subprocess.run([os.environ["PROGRAM"], "-", *arguments], input=text, capture_output=True, text=True)


def refusal(experiment):
    """Returns how the message about the first unsuitable combination has to begin, if there is one."""
    earlier = []
    for at, line in enumerate(experiment.lines):
        keyword, name = line.split()[:2]
        if keyword == "combination":
            earlier.append(experiment.own[name])
            if substitute(earlier[-1], experiment.units):
                return f"line {at + 1}: {name} isn't unitless"
            if rank(earlier) < len(earlier):
                return f"line {at + 1}: {name} can be built"


def check_listing(listing, experiment):
    pairs = re.findall(r"(\w+) = (.*)", listing)
    combinations, units = {name: read(text) for name, text in pairs}, experiment.units
    assert all(combinations[name] == each for name, each in experiment.own.items())
    assert not any(substitute(each, units) for each in combinations.values())
    assert len(pairs) == rank(combinations.values()) == len(units) - rank(units.values())
    unused = {name for name in units if not any(each[name] for each in combinations.values())}
    assert set(re.findall(r"Note: (\w+) is in no combination", listing)) == unused
    return combinations


def check_trial(experiment, combinations, dropped, result):
    _, verdict, *alternatives = result.stdout.split("\n\n")
    required, givens = without(combinations, dropped), experiment.givens
    if can_match(required.values(), givens):
        heading = "No combination is required" if not required else "Similar apart from" if dropped else "Similar:"
        seen[heading] += 1
        assert result.returncode == 0 and verdict.startswith(heading) and not alternatives
        check_settings(verdict, experiment, combinations, dropped)
        return

    seen["conflict after a drop" if dropped else "conflict"] += 1
    assert result.returncode == 1 and verdict.startswith("Not similar")
    conflicts = check_conflicts(verdict, required, givens)
    products = re.findall(r"    (.*) = (.*)\n.* scales it by (.*)\.", verdict)
    for names, (left, right, scale) in zip(conflicts, products, strict=True):
        assert set(read(left)) == set(names) and substitute(read(left), required) == read(right)
        assert substitute(read(right), givens) == read_shown(scale) != Counter()

    def is_enough(names):
        return can_match(without(required, names).values(), givens)

    allowed = []
    for section in alternatives:
        name, outcome = re.match(r"Dropping (\w+) (.*):", section).groups()
        seen[outcome] += 1
        if outcome == "would allow":
            allowed.append(name)
            check_settings(section, experiment, combinations, dropped + [name])
        else:
            check_conflicts(section, without(required, [name]), givens)
            further = names_in(re.search(r"It would be if (.*) went too", section)[1])
            assert is_enough([name] + further)
            assert not any(is_enough({name, *further} - {kept}) for kept in further)
    assert allowed == [name for name in required if is_enough([name])]


def check(seed):
    rng = random.Random(seed)
    experiment = draw_experiment(rng)
    result = run(experiment, [])
    if message := refusal(experiment):
        seen[message.split(maxsplit=3)[3]] += 1
        assert (result.returncode, result.stdout) == (2, "") and message in result.stderr
        return

    seen.update({line.split()[0] + " line" for line in experiment.lines})
    listing = result.stdout.split("\n\n")[0]
    combinations = check_listing(listing, experiment)
    check_trial(experiment, combinations, [], result)

    dropped = rng.sample(list(combinations), min(len(combinations), rng.randint(1, 2)))
    result = run(experiment, dropped)
    assert result.stdout.startswith(listing + "\n\n")
    check_trial(experiment, combinations, dropped, result)


seen = Counter()


def kinds_checked(seed):
    seen.clear()
    try:
        check(seed)
    except Exception as error:
        raise AssertionError(f"seed {seed} failed") from error
    return seen.copy()


if __name__ == "__main__":
    with ProcessPoolExecutor(4) as pool:
        total = sum(pool.map(kinds_checked, range(600)), Counter())

    # Every kind of line, setting, verdict, warning and refusal came up often enough to have been tested.
    assert len(total) == 21 and min(total.values()) > 20, total

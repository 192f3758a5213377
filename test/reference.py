#!/usr/bin/env python3
"""Checks what $PROGRAM prints for random experiments, with arithmetic that shares nothing with it.

A product is a Counter from each name or prime to its exponent.
"""
import ast
import re
from collections import Counter
from dataclasses import dataclass, field, replace
from decimal import ROUND_CEILING, ROUND_FLOOR, Context, Decimal, getcontext
from fractions import Fraction
from itertools import takewhile
from math import lcm

from support.harness import check_seeds, expect_kinds, run

KINDS = [
    # Lines of the file, and refusals
    "quantity line", "prefer line", "combination line", "scale line", "same line", "model line", "limit line",
    "isn't unitless", "can be built",
    # Verdicts, and what comes of a drop
    "Similar:", "Similar apart from", "No combination is required", "conflict", "conflict after a drop",
    "a set with combinations", "a set of limits alone", "would allow", "isn't enough", "is out of reach",
    # Settings and ranges
    "given", "solved", "free", "rounded", "one end", "two ends", "exact ends",
    # Warnings
    "warning", "distorted, with no warning", "a set with a warning", "a set that needs no warning",
    "conflicts with a warning", "conflicts of the engineer's choice",
]

getcontext().prec = 60
PRIMES = [2, 3, 5, 7]
LOGARITHMS = {prime: Decimal(prime).log10() for prime in PRIMES}
POWERS = [0, 0, 0, 1, 1, -1, -1, 2, -2, -3, Fraction(1, 2), Fraction(-2, 3)]

# How a number is written in the file, and its value in a form that `read` accepts.
NUMBERS = {text: text for text in ["1", "1/4", "1/20", "6", "3/7", "(1/20)^(1/2)", "12^(2/3)"]}
NUMBERS |= {"0.25": "1/4", "1:8": "1/8", "1.8e-5": "18/10^6", "2.4E+4": "24000", "5^-0.5": "1/5^(1/2)"}


def multiply(powers):
    total = Counter()
    for product, power in powers:
        for base, exponent in product.items():
            total[base] += exponent * power
    return Counter({base: exponent for base, exponent in total.items() if exponent})


def fraction(node):
    if isinstance(node, ast.BinOp):
        return Fraction(node.left.value, node.right.value)
    return Fraction(node.value)


def evaluate(node):
    if isinstance(node, ast.Constant):
        number, primes = node.value, Counter()
        for prime in PRIMES:
            while number % prime == 0:
                number //= prime
                primes[prime] += 1
        assert number == 1
        return primes
    if not isinstance(node, ast.BinOp):
        return Counter({ast.unparse(node): 1})
    if isinstance(node.op, ast.Pow):
        return multiply([(evaluate(node.left), fraction(node.right))])
    sign = 1 if isinstance(node.op, ast.Mult) else -1
    return multiply([(evaluate(node.left), 1), (evaluate(node.right), sign)])


def read(text):
    return evaluate(ast.parse(text.replace("^", "**"), mode="eval").body)


def substitute(product, values):
    return multiply((values[name], exponent) for name, exponent in product.items())


def rank(products):
    rows, count = list(products), 0
    while rows := [row for row in rows if row]:
        pivot = rows.pop()
        key = next(iter(pivot))
        rows = [multiply([(row, 1), (pivot, -Fraction(row[key]) / pivot[key])]) for row in rows]
        count += 1
    return count


def can_match(required, givens):
    """The equations have a solution if their right sides don't raise their rank."""
    left = [Counter({name: n for name, n in each.items() if name not in givens}) for each in required]
    whole = [multiply((givens.get(name, {name: 1}), n) for name, n in each.items()) for each in required]
    return rank(left) == rank(whole)


def unitless_products(units):
    """Returns enough whole products to build every unitless one."""
    products = [Counter({name: 1}) for name in units]
    for dimension in "MLT":
        powers = [substitute(each, units)[dimension] for each in products]
        if at := [at for at, power in enumerate(powers) if power]:
            pivot, unit = products.pop(at[0]), powers.pop(at[0])
            products = [multiply([(each, 1), (pivot, -Fraction(n) / unit)]) for each, n in zip(products, powers)]
    return [multiply([(each, lcm(*(n.denominator for n in each.values())))]) for each in products]


def write(product):
    return " * ".join(f"{base}^({exponent})" for base, exponent in product.items()) or "1"


@dataclass
class Experiment:
    lines: list = field(default_factory=list)
    units: dict = field(default_factory=dict)
    reals: dict = field(default_factory=dict)
    labels: dict = field(default_factory=dict)
    givens: dict = field(default_factory=dict)
    own: dict = field(default_factory=dict)
    favorites: list = field(default_factory=list)
    limits: list = field(default_factory=list)


@dataclass
class Limit:
    text: str
    subject: Counter  # a product of quantities
    sign: int  # 1 for <=, and -1 for >=
    bound: Counter
    real: Counter  # what the subject's scale is multiplied by, to be compared with the bound

    def excess(self):
        return multiply([(self.subject, self.sign), (self.real, self.sign), (self.bound, -self.sign)])


def draw_number(rng):
    text = rng.choice(list(NUMBERS))
    return text, read(NUMBERS[text])


def draw_given(rng, name, experiment, unit_scales):
    """Returns a line that fixes the quantity's scale, and that scale."""
    text, number = draw_number(rng)
    if unit_scales:
        near_miss = read("4375/4374" if rng.random() < 0.05 else "1")
        scale = multiply([(substitute(experiment.units[name], unit_scales), 1), (near_miss, 1)])
        return f"scale {name} = {write(scale)}", scale
    if rng.random() < 0.35:
        return f"same {name}", Counter()
    if name in experiment.reals and rng.random() < 0.7:
        scale = multiply([(number, 1), (experiment.reals[name], -1)])
        return f"model {name} = {text} [{experiment.labels[name]}]", scale
    return f"scale {name} = {text}", number


def draw_limit(rng, experiment):
    name = rng.choice([*experiment.units, *experiment.own])
    subject = experiment.own.get(name, Counter({name: 1}))
    symbol, sign = rng.choice([("<=", 1), (">=", -1)])
    text, bound = draw_number(rng) if rng.random() < 0.7 else ("1", Counter())
    if sign == 1 and rng.random() < 0.5:
        text, bound = f"1/({text})", multiply([(bound, -1)])
    if name in experiment.reals and rng.random() < 0.7:
        unit = rng.choice(["", f" [{experiment.labels[name]}]"])
        return Limit(f"{name} {symbol} {text}{unit}", subject, sign, bound, experiment.reals[name])
    return Limit(f"scale({name}){symbol}{text}", subject, sign, bound, Counter())


def draw_experiment(rng, has_limits):
    experiment = Experiment()
    names = [f"q{at}" for at in range(rng.randint(4, 9))]
    for name in names:
        experiment.units[name] = multiply(({each: 1}, rng.choice(POWERS)) for each in "MLT")
        line = f"quantity {name} {write(experiment.units[name])}"
        if rng.random() < 0.4:
            text, experiment.reals[name] = draw_number(rng)
            experiment.labels[name] = rng.choice(["", "m/s"])
            line += f" = {text} [{experiment.labels[name]}]"
        experiment.lines.append(line)

    # A change of units is always a similar model, however many of its scales are given.
    unit_scales = {each: draw_number(rng)[1] for each in "MLT"} if rng.random() < 0.2 else None
    for name in rng.sample(names, rng.randint(0, 4) if has_limits else rng.randint(1, len(names))):
        line, experiment.givens[name] = draw_given(rng, name, experiment, unit_scales)
        experiment.lines.append(line)

    # Some of the engineer's combinations have units, and some can be built from the others.
    unitless = unitless_products(experiment.units)
    for name in rng.sample(["Re", "Ma", "Pi2"], rng.choice([0, 0, 1, 1, 2, 3])):
        pool = unitless + ([Counter({rng.choice(names): 1})] if rng.random() < 0.1 else [])
        if product := multiply((each, rng.choice([0, 0, 1, -1, 2])) for each in pool):
            experiment.own[name] = product
            experiment.lines.append(f"combination {name} = {write(product)}")

    experiment.favorites = rng.sample(names, rng.randint(0, 4))
    experiment.lines += [f"prefer {name}" for name in experiment.favorites]
    rng.shuffle(experiment.lines)

    experiment.limits = [draw_limit(rng, experiment) for _ in range(rng.randint(1, 6))] if has_limits else []
    if has_limits and rng.random() < 0.2:  # This leaves just one value.
        first = experiment.limits[0]
        text = first.text.translate(str.maketrans("<>", "><"))
        experiment.limits.append(replace(first, text=text, sign=-first.sign))
    at = 0
    for limit in experiment.limits:
        at = rng.randint(at, len(experiment.lines)) + 1
        experiment.lines.insert(at - 1, f"limit {limit.text}{rng.choice(['', '  # a note'])}")
    return experiment


def check_rounded(text, scale, seen):
    """The text has at most six digits, and is within half of the sixth. A tie may go either way."""
    logarithm = logarithm_of(scale)
    if any(base not in PRIMES for base in scale) or abs(logarithm) > 300:
        assert read(text) == scale
        return
    seen["rounded"] += 1
    value, shown = 10**logarithm, Decimal(text)
    assert len(shown.as_tuple().digits) <= 6
    assert abs(shown - value) <= Decimal("0.5" + "0" * 40 + "1").scaleb(value.adjusted() - 5)


def logarithm_of(scale):
    return sum(LOGARITHMS[p] * scale[p].numerator / scale[p].denominator for p in PRIMES)


def read_shown(text, seen):
    """Reads `exact ~ rounded`. The digits are there unless they add nothing, or can't be had."""
    exact, _, digits = text.partition(" ~ ")
    scale = read(exact)
    if digits or not exact.isdigit():
        check_rounded(digits or exact, scale, seen)
    return scale


def about_target(required, limits, givens, target=None):
    """Returns products of primes and `t` that are all at most 1 just when the target can scale by `t`.

    The equations are substituted, and the other unknowns go by Fourier-Motzkin elimination.
    """

    def known(product):
        return multiply((givens.get(name, {name: 1}), n) for name, n in product.items())

    def unknown_in(products):
        return next((name for each in products for name in each if name not in [*PRIMES, "t"]), None)

    def cancel(name, product, other):
        return multiply([(product, 1), (other, -Fraction(product[name]) / other[name])])

    equations = [known(each) for each in required] + ([known({**target, "t": -1})] if target else [])
    products = [known(limit.excess()) for limit in limits]
    while equations:
        equation = equations.pop()
        if name := unknown_in([equation]):
            equations = [cancel(name, each, equation) for each in equations]
            products = [cancel(name, each, equation) for each in products]
        else:
            products += [equation, multiply([(equation, -1)])]

    # After k eliminations, a product that's made from more than k + 1 of these follows from the
    # rest. That's Chernikov's rule, without which there could be millions.
    rows, eliminated = [(each, {at}) for at, each in enumerate(products)], 0
    while name := unknown_in(each for each, _ in rows):
        eliminated += 1
        rows = [(each, sources) for each, sources in rows if not each[name]] + [
            (cancel(name, a, b), of_a | of_b)
            for a, of_a in rows
            for b, of_b in rows
            if a[name] > 0 > b[name] and len(of_a | of_b) <= eliminated + 1
        ]
    return [each for each, _ in rows]


def can_hold(required, limits, givens):
    return all(logarithm_of(each) <= 0 for each in about_target(required, limits, givens))


def range_of(target, real, required, limits, givens):
    """Returns the least and the most of the target's scale times `real`, with None for no bound."""
    ends = {True: [], False: []}
    for each in about_target(required, limits, givens, target):
        if power := each.pop("t", 0):
            ends[power > 0].append(multiply([(each, -1 / Fraction(power)), (real, 1)]))
    return max(ends[False], key=logarithm_of, default=None), min(ends[True], key=logarithm_of, default=None)


def to_six_digits(scale, rounding):
    """Returns None if there's no scale, or it's too extreme to be rounded."""
    if scale is not None and abs(logarithm_of(scale)) <= 300:
        return Context(6, rounding).plus(Context(45).plus(Decimal(10) ** logarithm_of(scale)))


def check_end(text, scale, digits):
    if scale is None:
        assert text is None
    elif digits is None:
        assert read(text) == scale
    else:
        assert text == f"{float(digits):.6g}"


def check_ranges(lines, experiment, combinations, dropped, scales, seen):
    """Returns the names of those that have a range."""
    subjects = {name: Counter({name: 1}) for name in scales}
    subjects |= {name: each for name, each in combinations.items() if name in dropped}
    required, lines, limited = without(combinations, dropped).values(), iter(lines), []
    for name, subject in subjects.items():
        real = experiment.reals.get(name, Counter())
        least, most = range_of(subject, real, required, experiment.limits, experiment.givens)
        if set(substitute(subject, scales)) <= set(PRIMES) or (least is None and most is None):
            continue
        limited.append(name)
        label = re.escape(name if name in experiment.reals else f"scale({name})")
        unit = re.escape(f" [{experiment.labels[name]}]" if experiment.labels.get(name) else "")
        form = "(?P<low>.+) <= {} <= (?P<high>.+)"
        form = "{} <= (?P<high>.+)" if least is None else "{} >= (?P<low>.+)" if most is None else form
        shown = re.fullmatch(f"    {form.format(label)}{unit}", next(lines)).groupdict()
        low, high = to_six_digits(least, ROUND_CEILING), to_six_digits(most, ROUND_FLOOR)
        if low and high and low > high:
            low = high = None
        seen["one end" if len(shown) == 1 else "two ends" if low else "exact ends"] += 1
        check_end(shown.get("low"), least, low)
        check_end(shown.get("high"), most, high)
    assert not list(lines)
    return limited


def check_out_of_reach(section, experiment, required, seen, is_after_drop):
    """The set can't hold, and needs all of its members. Returns the combinations in it."""
    heading, *rest = section.splitlines()[1:]
    lines = list(takewhile(lambda line: line.startswith("    "), rest))
    names = re.findall(r"^    (\w+) matches$", section, re.M)
    assert heading == "  These can't all hold:" and names == [name for name in required if name in names]
    missed = [re.fullmatch(r"    (.*), which would have to be (.*)", line).groups() for line in lines[len(names) :]]
    in_order = iter(experiment.limits)
    limits = [next(limit for limit in in_order if limit.text == text) for text, _ in missed]
    members, givens = {name: required[name] for name in names}, experiment.givens
    seen["a set with combinations" if names else "a set of limits alone"] += 1
    warning = warning_about(members, experiment)
    if warning:
        seen["a set with a warning" if is_after_drop else "a set that needs no warning"] += 1
    assert rest[len(lines) :] == (warning if is_after_drop else [])

    assert not can_hold(members.values(), limits, givens)
    assert all(can_hold(without(members, [name]).values(), limits, givens) for name in names)
    for limit, (_, shown) in zip(limits, missed):
        others = [each for each in limits if each is not limit]
        assert can_hold(members.values(), others, givens)
        least, most = range_of(limit.subject, limit.real, members.values(), others, givens)
        needed, rounding = (least, ROUND_CEILING) if limit.sign == 1 else (most, ROUND_FLOOR)
        check_end(shown, needed, to_six_digits(needed, rounding))
    return names


def read_table(section):
    heading, *rows = takewhile(lambda line: " is dropped, " not in line, section.splitlines()[1:])
    starts = [match.start() for match in re.finditer(r"(?<=  )\S", heading)]
    cells = [[row[start:end].strip() for start, end in zip(starts, starts[1:] + [None])] for row in rows]
    return {name: rest for name, *rest in cells}


def is_engineers_choice(name, combination, experiment):
    favorites = experiment.favorites
    are_independent = rank(experiment.units[each] for each in favorites) == len(favorites)
    return name in experiment.own or (len(set(combination) - set(favorites)) == 1 and are_independent)


def warning_about(combinations, experiment):
    chosen = [name for name, each in combinations.items() if not is_engineers_choice(name, each, experiment)]
    if not chosen:
        return []
    names = " and ".join(filter(None, [", ".join(chosen[:-1]), chosen[-1]]))
    return [
        f"  Warning: the program chose {names}, and another choice could give other settings.",
        "  Name the combinations that you mean to keep.",
    ]


def expected_warning(experiment, required, is_distorted, seen):
    if not is_distorted:
        return []
    warning = warning_about(required, experiment)
    seen["warning" if warning else "distorted, with no warning"] += 1
    return warning


def check_settings(section, experiment, combinations, dropped, seen):
    section, has_ranges, ranges = section.partition("  Within the limits, each taken alone:\n")
    rows, scales = read_table(section), {}
    assert rows.keys() == experiment.units.keys()
    for name, (kind, text, *values) in rows.items():
        seen[kind] += 1
        assert (kind == "given") == (name in experiment.givens) and (kind == "free") == (text in ["any", "limited"])
        scales[name] = read(f"scale({name})") if kind == "free" else read_shown(text, seen)
        if name not in experiment.reals:
            assert not any(values)
            continue
        real, in_model, label = values
        assert label == experiment.labels[name]
        check_rounded(real, experiment.reals[name], seen)
        if kind == "free":
            assert in_model == text
        else:
            check_rounded(in_model, multiply([(experiment.reals[name], 1), (scales[name], 1)]), seen)

    assert all(scales[name] == scale for name, scale in experiment.givens.items())
    distortions = dict(re.findall(r"(\w+) is dropped, and scales by (.*)\.$", section, re.M))
    assert list(distortions) == [name for name in combinations if name in dropped]
    for name, combination in combinations.items():
        assert substitute(combination, scales) == read_shown(distortions.get(name, "1"), seen)

    is_distorted = any(substitute(combinations[name], scales) for name in dropped)
    ending = section.splitlines()[2 + len(rows) + len(distortions) :]
    assert ending == expected_warning(experiment, without(combinations, dropped), is_distorted, seen)

    # A setting is free only if it can be chosen, and all that can be chosen are.
    unknowns = [name for name in rows if name not in experiment.givens]
    required = without(combinations, dropped).values()
    tied = rank(multiply(({name: 1}, each[name]) for name in unknowns) for each in required)
    free = [name for name in unknowns if rows[name][0] == "free"]
    assert len(free) == len(unknowns) - tied
    assert {base for scale in scales.values() for base in scale} <= {*PRIMES, *(f"scale({name})" for name in free)}

    limited = experiment.limits and check_ranges(ranges.splitlines(), experiment, combinations, dropped, scales, seen)
    assert bool(has_ranges) == bool(limited)
    assert all(rows[name][1] == ("limited" if name in limited else "any") for name in free)


def without(combinations, dropped):
    return {name: each for name, each in combinations.items() if name not in dropped}


def names_in(text):
    return re.split(", | and ", text)


def check_conflicts(section, required, givens):
    """Each conflict that the section names is real, and needs all of its members."""
    conflicts = [names_in(text) for text in re.findall(r"^  (.*) can't match", section, re.M)]
    assert conflicts
    for names in conflicts:
        members = {name: required[name] for name in names}
        assert not can_match(members.values(), givens)
        assert all(can_match(without(members, [name]).values(), givens) for name in names)
    return conflicts


def check_warning_on_conflicts(section, conflicts, experiment, required, seen, is_after_drop):
    """Returns the section without its warning, which has to come last."""
    members = {name: each for name, each in required.items() if any(name in names for names in conflicts)}
    warning = warning_about(members, experiment) if is_after_drop else []
    if is_after_drop:
        seen["conflicts with a warning" if warning else "conflicts of the engineer's choice"] += 1
    lines = section.splitlines()
    rest = list(takewhile(lambda line: not line.startswith("  Warning"), lines))
    assert lines[len(rest) :] == warning
    return "\n".join(rest)


def refusal(experiment):
    """Returns how the message about the first unsuitable combination has to begin, if there is one."""
    earlier = []
    for at, line in enumerate(experiment.lines):
        keyword, name = line.split()[:2]
        if keyword == "combination":
            earlier.append(experiment.own[name])
            if substitute(earlier[-1], experiment.units):
                return f"line {at + 1}: {name} isn't unitless"
            if rank(earlier) < len(earlier):
                return f"line {at + 1}: {name} can be built"


def check_listing(listing, experiment):
    pairs = re.findall(r"(\w+) = (.*)", listing)
    combinations, units = {name: read(text) for name, text in pairs}, experiment.units
    assert all(combinations[name] == each for name, each in experiment.own.items())
    assert not any(substitute(each, units) for each in combinations.values())
    assert len(pairs) == rank(combinations.values()) == len(units) - rank(units.values())
    unused = {name for name in units if not any(each[name] for each in combinations.values())}
    assert set(re.findall(r"Note: (\w+) is in no combination", listing)) == unused
    return combinations


def check_trial(experiment, combinations, dropped, result, seen):
    _, verdict, *alternatives = result.stdout.split("\n\n")
    required, givens = without(combinations, dropped), experiment.givens

    def is_enough(names):
        return can_match(without(required, names).values(), givens)

    def is_in_reach(names):
        return is_enough(names) and can_hold(without(required, names).values(), experiment.limits, givens)

    if is_in_reach([]):
        heading = "No combination is required" if not required else "Similar apart from" if dropped else "Similar:"
        seen[heading] += 1
        assert result.returncode == 0 and verdict.startswith(heading) and not alternatives
        check_settings(verdict, experiment, combinations, dropped, seen)
        return

    assert result.returncode == 1
    if is_enough([]):
        assert verdict.startswith("Out of reach: no settings match within the limits.\n")
        names = check_out_of_reach(verdict, experiment, required, seen, is_after_drop=bool(dropped))
        assert names == [each.split()[1] for each in alternatives]
    else:
        seen["conflict after a drop" if dropped else "conflict"] += 1
        assert verdict.startswith("Not similar")
        conflicts = check_conflicts(verdict, required, givens)
        check_warning_on_conflicts(verdict, conflicts, experiment, required, seen, is_after_drop=bool(dropped))
        products = re.findall(r"    (.*) = (.*)\n.* scales it by (.*)\.", verdict)
        for names, (left, right, scale) in zip(conflicts, products, strict=True):
            assert set(read(left)) == set(names) and substitute(read(left), required) == read(right)
            assert substitute(read(right), givens) == read_shown(scale, seen) != Counter()

    allowed, proviso = [], ", limits aside" if experiment.limits else ""
    for section in alternatives:
        name, outcome = re.match(r"Dropping (\w+) (.*):", section).groups()
        seen[outcome] += 1
        if outcome == "would allow":
            allowed.append(name)
            check_settings(section, experiment, combinations, dropped + [name], seen)
        elif outcome == "is out of reach":
            assert is_enough([name])
            check_out_of_reach(section, experiment, without(required, [name]), seen, is_after_drop=True)
        else:
            conflicts = check_conflicts(section, without(required, [name]), givens)
            advice = check_warning_on_conflicts(section, conflicts, experiment, required, seen, is_after_drop=True)
            further = names_in(re.search(rf"It would be if (.*) went too{proviso}\.$", advice)[1])
            assert is_enough([name] + further)
            assert not any(is_enough({name, *further} - {kept}) for kept in further)
    assert allowed == [name for name in required if is_in_reach([name])]


def check(rng, seen, has_limits):
    experiment = draw_experiment(rng, has_limits)
    result = run(experiment, [])
    if message := refusal(experiment):
        seen[message.split(maxsplit=3)[3]] += 1
        assert (result.returncode, result.stdout) == (2, "") and message in result.stderr
        return

    seen.update({line.split()[0] + " line" for line in experiment.lines})
    listing = result.stdout.split("\n\n")[0]
    combinations = check_listing(listing, experiment)
    check_trial(experiment, combinations, [], result, seen)

    dropped = rng.sample(list(combinations), min(len(combinations), rng.randint(1, 2)))
    result = run(experiment, dropped)
    assert result.stdout.startswith(listing + "\n\n")
    check_trial(experiment, combinations, dropped, result, seen)


if __name__ == "__main__":
    total = check_seeds(check, range(600), has_limits=False)
    total += check_seeds(check, range(600, 1200), has_limits=True)
    expect_kinds(total, KINDS, more_than=20)

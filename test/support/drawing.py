"""Draws random experiments, each as the lines of its file and as what those mean."""
from collections import Counter
from dataclasses import dataclass, field, replace
from fractions import Fraction
from math import lcm

from .products import multiply, read, substitute, write

POWERS = [0, 0, 0, 1, 1, -1, -1, 2, -2, -3, Fraction(1, 2), Fraction(-2, 3)]

# How a number is written in the file, and its value in a form that `read` accepts.
NUMBERS = {text: text for text in ["1", "1/4", "1/20", "6", "3/7", "(1/20)^(1/2)", "12^(2/3)"]}
NUMBERS |= {"0.25": "1/4", "1:8": "1/8", "1.8e-5": "18/10^6", "2.4E+4": "24000", "5^-0.5": "1/5^(1/2)"}


@dataclass
class Experiment:
    lines: list = field(default_factory=list)
    units: dict = field(default_factory=dict)
    reals: dict = field(default_factory=dict)
    labels: dict = field(default_factory=dict)
    givens: dict = field(default_factory=dict)
    own: dict = field(default_factory=dict)
    favorites: list = field(default_factory=list)
    limits: list = field(default_factory=list)


@dataclass
class Limit:
    text: str
    subject: Counter  # a product of quantities
    sign: int  # 1 for <=, and -1 for >=
    bound: Counter
    real: Counter  # what the subject's scale is multiplied by, to be compared with the bound

    def excess(self):
        return multiply([(self.subject, self.sign), (self.real, self.sign), (self.bound, -self.sign)])


def unitless_products(units):
    """Returns enough whole products to build every unitless one."""
    products = [Counter({name: 1}) for name in units]
    for dimension in "MLT":
        powers = [substitute(each, units)[dimension] for each in products]
        if at := [at for at, power in enumerate(powers) if power]:
            pivot, unit = products.pop(at[0]), powers.pop(at[0])
            products = [multiply([(each, 1), (pivot, -Fraction(n) / unit)]) for each, n in zip(products, powers)]
    return [multiply([(each, lcm(*(n.denominator for n in each.values())))]) for each in products]


def draw_number(rng):
    text = rng.choice(list(NUMBERS))
    return text, read(NUMBERS[text])


def draw_given(rng, name, experiment, unit_scales):
    """Returns a line that fixes the quantity's scale, and that scale."""
    text, number = draw_number(rng)
    if unit_scales:
        near_miss = read("4375/4374" if rng.random() < 0.05 else "1")
        scale = multiply([(substitute(experiment.units[name], unit_scales), 1), (near_miss, 1)])
        return f"scale {name} = {write(scale)}", scale
    if rng.random() < 0.35:
        return f"same {name}", Counter()
    if name in experiment.reals and rng.random() < 0.7:
        scale = multiply([(number, 1), (experiment.reals[name], -1)])
        return f"model {name} = {text} [{experiment.labels[name]}]", scale
    return f"scale {name} = {text}", number


def draw_limit(rng, experiment):
    name = rng.choice([*experiment.units, *experiment.own])
    subject = experiment.own.get(name, Counter({name: 1}))
    symbol, sign = rng.choice([("<=", 1), (">=", -1)])
    text, bound = draw_number(rng) if rng.random() < 0.7 else ("1", Counter())
    if sign == 1 and rng.random() < 0.5:
        text, bound = f"1/({text})", multiply([(bound, -1)])
    if name in experiment.reals and rng.random() < 0.7:
        unit = rng.choice(["", f" [{experiment.labels[name]}]"])
        return Limit(f"{name} {symbol} {text}{unit}", subject, sign, bound, experiment.reals[name])
    return Limit(f"scale({name}){symbol}{text}", subject, sign, bound, Counter())


def draw_experiment(rng, has_limits):
    experiment = Experiment()
    names = [f"q{at}" for at in range(rng.randint(4, 9))]
    for name in names:
        experiment.units[name] = multiply(({each: 1}, rng.choice(POWERS)) for each in "MLT")
        line = f"quantity {name} {write(experiment.units[name])}"
        if rng.random() < 0.4:
            text, experiment.reals[name] = draw_number(rng)
            experiment.labels[name] = rng.choice(["", "m/s"])
            line += f" = {text} [{experiment.labels[name]}]"
        experiment.lines.append(line)

    # A change of units is always a similar model, however many of its scales are given.
    unit_scales = {each: draw_number(rng)[1] for each in "MLT"} if rng.random() < 0.2 else None
    for name in rng.sample(names, rng.randint(0, 4) if has_limits else rng.randint(1, len(names))):
        line, experiment.givens[name] = draw_given(rng, name, experiment, unit_scales)
        experiment.lines.append(line)

    # Some of the engineer's combinations have units, and some can be built from the others.
    unitless = unitless_products(experiment.units)
    for name in rng.sample(["Re", "Ma", "Pi2"], rng.choice([0, 0, 1, 1, 2, 3])):
        pool = unitless + ([Counter({rng.choice(names): 1})] if rng.random() < 0.1 else [])
        if product := multiply((each, rng.choice([0, 0, 1, -1, 2])) for each in pool):
            experiment.own[name] = product
            experiment.lines.append(f"combination {name} = {write(product)}")

    experiment.favorites = rng.sample(names, rng.randint(0, 4))
    experiment.lines += [f"prefer {name}" for name in experiment.favorites]
    rng.shuffle(experiment.lines)

    experiment.limits = [draw_limit(rng, experiment) for _ in range(rng.randint(1, 6))] if has_limits else []
    if has_limits and rng.random() < 0.2:  # This leaves just one value.
        first = experiment.limits[0]
        text = first.text.translate(str.maketrans("<>", "><"))
        experiment.limits.append(replace(first, text=text, sign=-first.sign))
    at = 0
    for limit in experiment.limits:
        at = rng.randint(at, len(experiment.lines)) + 1
        experiment.lines.insert(at - 1, f"limit {limit.text}{rng.choice(['', '  # a note'])}")
    return experiment

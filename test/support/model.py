"""A slow model of the program's answers, worked out by other methods than its own."""
from collections import Counter
from fractions import Fraction

from .products import PRIMES, logarithm_of, multiply, rank, substitute


def without(combinations, dropped):
    return {name: each for name, each in combinations.items() if name not in dropped}


def refusal(experiment):
    """Returns how the message about the first unsuitable combination has to begin, if there is one."""
    earlier = []
    for at, line in enumerate(experiment.lines):
        keyword, name = line.split()[:2]
        if keyword == "combination":
            earlier.append(experiment.own[name])
            if substitute(earlier[-1], experiment.units):
                return f"line {at + 1}: {name} isn't unitless"
            if rank(earlier) < len(earlier):
                return f"line {at + 1}: {name} can be built"


def can_match(required, givens):
    """The equations have a solution if their right sides don't raise their rank."""
    left = [Counter({name: n for name, n in each.items() if name not in givens}) for each in required]
    whole = [multiply((givens.get(name, {name: 1}), n) for name, n in each.items()) for each in required]
    return rank(left) == rank(whole)


def about_target(required, limits, givens, target=None):
    """Returns products of primes and `t` that are all at most 1 just when the target can scale by `t`.

    The equations are substituted, and the other unknowns go by Fourier-Motzkin elimination.
    """

    def known(product):
        return multiply((givens.get(name, {name: 1}), n) for name, n in product.items())

    def unknown_in(products):
        return next((name for each in products for name in each if name not in [*PRIMES, "t"]), None)

    def cancel(name, product, other):
        return multiply([(product, 1), (other, -Fraction(product[name]) / other[name])])

    equations = [known(each) for each in required] + ([known({**target, "t": -1})] if target else [])
    products = [known(limit.excess()) for limit in limits]
    while equations:
        equation = equations.pop()
        if name := unknown_in([equation]):
            equations = [cancel(name, each, equation) for each in equations]
            products = [cancel(name, each, equation) for each in products]
        else:
            products += [equation, multiply([(equation, -1)])]

    # After k eliminations, a product that's made from more than k + 1 of these follows from the
    # rest. That's Chernikov's rule, without which there could be millions.
    rows, eliminated = [(each, {at}) for at, each in enumerate(products)], 0
    while name := unknown_in(each for each, _ in rows):
        eliminated += 1
        rows = [(each, sources) for each, sources in rows if not each[name]] + [
            (cancel(name, a, b), of_a | of_b)
            for a, of_a in rows
            for b, of_b in rows
            if a[name] > 0 > b[name] and len(of_a | of_b) <= eliminated + 1
        ]
    return [each for each, _ in rows]


def can_hold(required, limits, givens):
    return all(logarithm_of(each) <= 0 for each in about_target(required, limits, givens))


def range_of(target, real, required, limits, givens):
    """Returns the least and the most of the target's scale times `real`, with None for no bound."""
    ends = {True: [], False: []}
    for each in about_target(required, limits, givens, target):
        if power := each.pop("t", 0):
            ends[power > 0].append(multiply([(each, -1 / Fraction(power)), (real, 1)]))
    return max(ends[False], key=logarithm_of, default=None), min(ends[True], key=logarithm_of, default=None)


def is_engineers_choice(name, combination, experiment):
    favorites = experiment.favorites
    are_independent = rank(experiment.units[each] for each in favorites) == len(favorites)
    return name in experiment.own or (len(set(combination) - set(favorites)) == 1 and are_independent)


def warning_about(combinations, experiment):
    chosen = [name for name, each in combinations.items() if not is_engineers_choice(name, each, experiment)]
    if not chosen:
        return []
    names = " and ".join(filter(None, [", ".join(chosen[:-1]), chosen[-1]]))
    return [
        f"  Warning: the program chose {names}, and another choice could give other settings.",
        "  Name the combinations that you mean to keep.",
    ]

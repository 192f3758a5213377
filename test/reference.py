#!/usr/bin/env python3
"""Checks what $PROGRAM prints for random experiments, with arithmetic that shares nothing with it.

A product is a Counter from each name or prime to its exponent.
"""
import ast
import os
import random
import re
import subprocess
from collections import Counter
from fractions import Fraction

PRIMES = [2, 3, 5, 7]
GIVENS = ["1", "1", "1", "1/4", "1/20", "6", "3/7", "(1/20)^(1/2)", "12^(2/3)"]


def multiply(powers):
    total = Counter()
    for product, power in powers:
        for base, exponent in product.items():
            total[base] += exponent * power
    return Counter({base: exponent for base, exponent in total.items() if exponent})


def fraction(node):
    if isinstance(node, ast.BinOp):
        return Fraction(node.left.value, node.right.value)
    return Fraction(node.value)


def evaluate(node):
    if isinstance(node, ast.Constant):
        number, primes = node.value, Counter()
        for prime in PRIMES:
            while number % prime == 0:
                number //= prime
                primes[prime] += 1
        assert number == 1
        return primes
    if not isinstance(node, ast.BinOp):
        return Counter({ast.unparse(node): 1})
    if isinstance(node.op, ast.Pow):
        return multiply([(evaluate(node.left), fraction(node.right))])
    sign = 1 if isinstance(node.op, ast.Mult) else -1
    return multiply([(evaluate(node.left), 1), (evaluate(node.right), sign)])


def read(text):
    return evaluate(ast.parse(text.split(" ~ ")[0].replace("^", "**"), mode="eval").body)


def substitute(product, values):
    return multiply((values[name], exponent) for name, exponent in product.items())


def rank(products):
    rows, count = list(products), 0
    while rows := [row for row in rows if row]:
        pivot = rows.pop()
        key = next(iter(pivot))
        rows = [multiply([(row, 1), (pivot, -Fraction(row[key]) / pivot[key])]) for row in rows]
        count += 1
    return count


def can_match(required, givens):
    """The equations have a solution if their right sides don't raise their rank."""
    left = [Counter({name: n for name, n in each.items() if name not in givens}) for each in required]
    whole = [multiply((givens.get(name, {name: 1}), n) for name, n in each.items()) for each in required]
    return rank(left) == rank(whole)


def check_settings(section, combinations, dropped, givens):
    rows = re.findall(r"^  (q\d+) +(given|solved|free) +(.*)$", section, re.M)
    scales = {name: read(f"scale({name})" if kind == "free" else text) for name, kind, text in rows}
    assert all(scales[name] == scale for name, scale in givens.items())
    distortions = dict(re.findall(r"(\w+) is dropped, and scales by (.*)\.$", section, re.M))
    assert list(distortions) == dropped
    for name, combination in combinations.items():
        assert substitute(combination, scales) == read(distortions.get(name, "1"))


def check(seed, seen):
    rng = random.Random(seed)
    names = [f"q{at}" for at in range(rng.randint(4, 9))]
    powers = [0, 0, 0, 1, 1, -1, -1, 2, -2, -3, Fraction(1, 2)]
    units = {name: multiply(({each: 1}, rng.choice(powers)) for each in "MLT") for name in names}
    written = {name: rng.choice(GIVENS) for name in rng.sample(names, rng.randint(1, len(names)))}
    givens = {name: read(text) for name, text in written.items()}
    lines = [f"quantity {name} " + " ".join(f"{each}^({units[name][each]})" for each in "MLT") for name in names]
    lines += [f"scale {name} = {text}" for name, text in written.items()]
    lines += [f"prefer {name}" for name in rng.sample(names, rng.randint(0, 4))]
    run = subprocess.run([os.environ["PROGRAM"], "-"], input="\n".join(lines), capture_output=True, text=True)
    listing, verdict, *alternatives = run.stdout.split("\n\n")

    combinations = {name: read(text) for name, text in re.findall(r"(Pi\d+) = (.*)", listing)}
    assert not any(substitute(each, units) for each in combinations.values())
    assert len(combinations) == rank(combinations.values()) == len(names) - rank(units.values())

    is_similar = can_match(combinations.values(), givens)
    assert (run.returncode, verdict.startswith("Similar")) == ((0, True) if is_similar else (1, False))
    if is_similar:
        seen["similar"] += 1
        check_settings(verdict, combinations, [], givens)

    for left, right, scale in re.findall(r"    (.*) = (.*)\n.* scales it by (.*)\.", verdict):
        seen["conflict"] += 1
        assert substitute(read(left), combinations) == read(right)
        assert substitute(read(right), givens) == read(scale) != Counter()

    for section in alternatives:
        dropped, outcome = re.match(r"Dropping (\w+) (.*):", section).groups()
        seen[outcome] += 1
        rest = [each for name, each in combinations.items() if name != dropped]
        assert can_match(rest, givens) == (outcome == "would allow")
        if outcome == "would allow":
            check_settings(section, combinations, [dropped], givens)


seen = Counter()
for seed in range(400):
    try:
        check(seed, seen)
    except Exception:
        print(f"seed {seed} failed")
        raise
assert len(seen) == 4 and min(seen.values()) > 50, seen

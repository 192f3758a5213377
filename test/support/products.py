"""Arithmetic on products of powers, which shares nothing with the program's.

A product is a Counter from each name or prime to its exponent.
"""
import ast
from collections import Counter
from decimal import Context, Decimal, getcontext
from fractions import Fraction

getcontext().prec = 60
PRIMES = [2, 3, 5, 7]
LOGARITHMS = {prime: Decimal(prime).log10() for prime in PRIMES}


def multiply(powers):
    total = Counter()
    for product, power in powers:
        for base, exponent in product.items():
            total[base] += exponent * power
    return Counter({base: exponent for base, exponent in total.items() if exponent})


def substitute(product, values):
    return multiply((values[name], exponent) for name, exponent in product.items())


def fraction(node):
    if isinstance(node, ast.BinOp):
        return Fraction(node.left.value, node.right.value)
    return Fraction(node.value)


def evaluate(node):
    if isinstance(node, ast.Constant):
        number, primes = node.value, Counter()
        for prime in PRIMES:
            while number % prime == 0:
                number //= prime
                primes[prime] += 1
        assert number == 1
        return primes
    if not isinstance(node, ast.BinOp):
        return Counter({ast.unparse(node): 1})
    if isinstance(node.op, ast.Pow):
        return multiply([(evaluate(node.left), fraction(node.right))])
    sign = 1 if isinstance(node.op, ast.Mult) else -1
    return multiply([(evaluate(node.left), 1), (evaluate(node.right), sign)])


def read(text):
    return evaluate(ast.parse(text.replace("^", "**"), mode="eval").body)


def write(product):
    return " * ".join(f"{base}^({exponent})" for base, exponent in product.items()) or "1"


def rank(products):
    rows, count = list(products), 0
    while rows := [row for row in rows if row]:
        pivot = rows.pop()
        key = next(iter(pivot))
        rows = [multiply([(row, 1), (pivot, -Fraction(row[key]) / pivot[key])]) for row in rows]
        count += 1
    return count


def logarithm_of(scale):
    return sum(LOGARITHMS[p] * scale[p].numerator / scale[p].denominator for p in PRIMES)


def to_six_digits(scale, rounding):
    """Returns None if there's no scale, or it's too extreme to be rounded."""
    if scale is not None and abs(logarithm_of(scale)) <= 300:
        return Context(6, rounding).plus(Context(45).plus(Decimal(10) ** logarithm_of(scale)))

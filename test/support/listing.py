"""Checks the list that a report begins with, and reads its combinations."""
import re

from .products import rank, read, substitute


def check_listing(listing, experiment):
    pairs = re.findall(r"(\w+) = (.*)", listing)
    combinations, units = {name: read(text) for name, text in pairs}, experiment.units
    assert all(combinations[name] == each for name, each in experiment.own.items())
    assert not any(substitute(each, units) for each in combinations.values())
    assert len(pairs) == rank(combinations.values()) == len(units) - rank(units.values())
    unused = {name for name in units if not any(each[name] for each in combinations.values())}
    assert set(re.findall(r"Note: (\w+) is in no combination", listing)) == unused
    return combinations

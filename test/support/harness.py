"""Runs $PROGRAM, and checks it on many seeds.

A check counts each kind of case that it meets in `seen`, so that a test can tell if one is rare.
"""
import os
import random
import subprocess
from collections import Counter
from concurrent.futures import ProcessPoolExecutor
from functools import partial


def run(experiment, dropped, options=()):
    arguments = [*(word for name in dropped for word in ["--drop", name]), *options]
    text = "\n".join(experiment.lines)
    return subprocess.run([os.environ["PROGRAM"], "-", *arguments], input=text, capture_output=True, text=True)


def check_seed(check, choices, seed):
    seen = Counter()
    try:
        check(random.Random(seed), seen, **choices)
    except Exception as error:
        raise AssertionError(f"seed {seed} failed, with {choices}") from error
    return seen


def check_seeds(check, seeds, **choices):
    """Calls `check(rng, seen, **choices)` for each seed, and returns all that they saw."""
    with ProcessPoolExecutor(4) as pool:
        return sum(pool.map(partial(check_seed, check, choices), seeds), Counter())


def expect_kinds(seen, kinds, more_than):
    """Just these kinds came up, and each often enough to have been tested."""
    assert set(seen) == set(kinds), set(seen) ^ set(kinds)
    assert min(seen.values()) > more_than, seen

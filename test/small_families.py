#!/usr/bin/env python3
"""Runs the built program on small families, where one job in the wrong hands matters the most.

Like households.py, it needs an optimized build.
"""
import random

from costs import cost_of
from program import run
from samples import DAYS, teenagers


def cost_with_seed(family, seed):
    return cost_of(family, run(family, "--seed", seed).chart).as_printed


ELEVEN_CHORES = DAYS | {"oven": [13], "windows": [6, 20]}


def no_seed_gives_ben_the_oven():
    """Ben hates the oven, and Ann doesn't. With her doing it, loads of 388 and 655 cost
    1,816,818."""
    family = teenagers([
        [2, 1, 5, 5, 7, 3, 6, 50, 2, 6, 50],
        [5, 9, 3, 1, 7, 3, 6, 100, 2, 100, 100],
    ], ELEVEN_CHORES)
    found = [cost_with_seed(family, seed) for seed in range(1, 11)]
    assert max(found) <= 1.05 * 1_816_818, found


def hating_sheet(rng):
    """Scores one to three of the last four chores 50 or 100, and the rest from 1 to 10."""
    sheet = [rng.randint(1, 10) for _ in ELEVEN_CHORES]
    for at in rng.sample(range(7, 11), rng.randint(1, 3)):
        sheet[at] = rng.choice([50, 100])
    return sheet


def no_seed_is_much_worse_than_others():
    """At most 1 chart in 300 costs 5% more than three other seeds'."""
    rng = random.Random(1)
    for size, count in [(2, 150), (3, 30)]:
        unlucky = []
        for _ in range(count):
            family = teenagers([hating_sheet(rng) for _ in range(size)], ELEVEN_CHORES)
            found = [cost_with_seed(family, seed) for seed in range(1, 5)]
            unlucky += [round(cost / min(found), 2) for cost in found if cost > 1.05 * min(found)]
        assert len(unlucky) <= 4 * count // 300, (size, unlucky)


no_seed_gives_ben_the_oven()
no_seed_is_much_worse_than_others()

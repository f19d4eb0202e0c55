#!/usr/bin/env python3
"""Runs the built program on small families, where one job in the wrong hands matters the most.

Like households.py, it needs an optimized build.
"""
import random

from checks import judge
from program import read, run
from samples import DAYS, household


def cost_with_seed(family, seed):
    return judge(*read(run(*family, ["--seed", str(seed)]), family), family)[1]


ELEVEN_CHORES = {
    chore: (days, 0) for chore, days in (DAYS | {"oven": [13], "windows": [6, 20]}).items()
}

# Ben hates the oven, and Ann doesn't. With her doing it, loads of 388 and 655 cost 1,816,818.
family = household([17, 17], ELEVEN_CHORES, [
    [2, 1, 5, 5, 7, 3, 6, 50, 2, 6, 50],
    [5, 9, 3, 1, 7, 3, 6, 100, 2, 100, 100],
])
found = [cost_with_seed(family, seed) for seed in range(1, 11)]
assert max(found) <= 1.05 * 1_816_818, found


def hating_sheet(rng):
    """Scores one to three of the last four chores 50 or 100, and the rest from 1 to 10."""
    sheet = [rng.randint(1, 10) for _ in ELEVEN_CHORES]
    for at in rng.sample(range(7, 11), rng.randint(1, 3)):
        sheet[at] = rng.choice([50, 100])
    return sheet


# No seed is much worse than others. At most 1 chart in 300 costs 5% more than three other seeds'.
rng = random.Random(1)
for size, count in [(2, 150), (3, 30)]:
    unlucky = []
    for _ in range(count):
        family = household([17] * size, ELEVEN_CHORES, [hating_sheet(rng) for _ in range(size)])
        found = [cost_with_seed(family, seed) for seed in range(1, 5)]
        unlucky += [round(cost / min(found), 2) for cost in found if cost > 1.05 * min(found)]
    assert len(unlucky) <= 4 * count // 300, (size, unlucky)

#!/usr/bin/env python3
"""Runs the built program on families with a small child, whose credits depend on refunds.

Like households.py, it needs an optimized build.
"""
import calendar
import random
from datetime import date
from pathlib import Path

from checks import check, judge
from program import keeps_lines, read, run
from samples import DAYS, household


def toys_family(month, credits=None):
    """Cleo can only do the toys, which Ben hates."""
    days = range(1, calendar.monthrange(2027, month)[1] + 1)
    saturdays = [day for day in days if date(2027, month, day).weekday() == 5]
    chores = {"toys": (saturdays, 0), "cook": (days, 12), "dishes": (days, 8)}
    _, *rest, no_credits = household([16, 9, 4], chores, [[4, 10, 2], [10, 1, 2], [2, 3, 9]])
    return date(2027, month, 1), *rest, credits or no_credits


# She gets them, and a mend doesn't take them away again.
family = toys_family(3)
Path("saved").write_text(run(*family, [], keeps_lines({"toys": "Cleo"})))
for options in [], ["--mend", "saved", "--after", "0"]:
    output = run(*family, options)
    credits, _ = check(output, *family)
    listed, _ = read(output, family)
    assert sum(owner == "Cleo" for _, _, owner in listed) >= 2 and credits["Cleo"] >= -300, output

# Nor does her debt pile up.
credits = None
for month in range(3, 13):
    family = toys_family(month, credits)
    credits, _ = check(run(*family, []), *family)
    assert credits["Cleo"] >= -700, (month, credits)


def with_small_child(rng):
    """There are three to six chores, and the youngest can only do the first."""
    ages = rng.choice([[16, 9, 4], [16, 13, 9, 4]])
    chores = {
        f"c{at}": (rng.choice(list(DAYS.values())), rng.choice([8, 12]) if at else 0)
        for at in range(rng.randint(3, 6))
    }
    return household(ages, chores, [[rng.randint(1, 10) for _ in chores] for _ in ages])


# Giving the youngest all of her chore is never both more even and over 5% cheaper, whether the
# other jobs stay where they are or are searched again.
rng, unfair = random.Random(1), []
for _ in range(250):
    family = with_small_child(rng)
    *_, youngest = family[1]
    output = run(*family, [])
    listed, can_do = read(output, family)
    squares, cost = judge(listed, can_do, family)
    given = [(chore, day, youngest if chore == "c0" else owner) for chore, day, owner in listed]
    kept, _ = read(run(*family, [], keeps_lines({"c0": youngest})), family)
    for rival in given, kept:
        rival_squares, rival_cost = judge(rival, can_do, family)
        if rival_squares < squares and cost > 1.05 * rival_cost:
            unfair.append(round(cost / rival_cost, 2))

    # With nothing changed, a mend leaves every job where it is.
    Path("saved").write_text(output)
    assert read(run(*family, ["--mend", "saved", "--after", "0"]), family)[0] == listed, output
assert not unfair, unfair

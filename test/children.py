#!/usr/bin/env python3
"""Runs the built program on families with a small child, whose credits depend on refunds.

Like households.py, it needs an optimized build.
"""
import calendar
from datetime import date
from pathlib import Path

from families import check, household, keeps_lines, read, run


def toys_family(month, credits=None):
    """Cleo can only do the toys, which Ben hates."""
    days = range(1, calendar.monthrange(2027, month)[1] + 1)
    saturdays = [day for day in days if date(2027, month, day).weekday() == 5]
    chores = {"toys": (saturdays, 0), "cook": (days, 12), "dishes": (days, 8)}
    _, *rest, no_credits = household([16, 9, 4], chores, [[4, 10, 2], [10, 1, 2], [2, 3, 9]])
    return date(2027, month, 1), *rest, credits or no_credits


# She gets them, and a mend doesn't take them away again.
family = toys_family(3)
Path("saved").write_text(run(*family, [], keeps_lines({"toys": "Cleo"})))
for options in [], ["--mend", "saved", "--after", "0"]:
    output = run(*family, options)
    credits, _ = check(output, *family)
    listed, _ = read(output, family)
    assert sum(owner == "Cleo" for _, _, owner in listed) >= 2 and credits["Cleo"] >= -300, output

# Nor does her debt pile up.
credits = None
for month in range(3, 13):
    family = toys_family(month, credits)
    credits, _ = check(run(*family, []), *family)
    assert credits["Cleo"] >= -700, (month, credits)

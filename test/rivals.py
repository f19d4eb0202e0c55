#!/usr/bin/env python3
"""Runs the built program on households whose best chart is plain to see.

The siblings take turns to be the one who minds a chore least, and each should get just those.
"""
from datetime import date

from family import Chore, Family, Sibling, days_of
from program import run
from samples import NAMES

EARLY, LATE = [6, 20], [13, 27]  # These are Saturdays.


def rivals(size, saturdays, least, small_count):
    """Returns a family, and who minds each chore least. There's a big chore for each pair of
    Saturdays, which that sibling scores `least` and the others 100."""
    siblings = {name: Sibling(date(2010 + who, 1, 1), {}) for who, name in enumerate(NAMES[:size])}
    family, keenest = Family(date(2027, 2, 1), siblings, {}), {}

    def add(chore, days, at, low, high):
        family.chores[chore], keenest[chore] = Chore(days), NAMES[at % size]
        for name, sibling in siblings.items():
            sibling.scores[chore] = low if name == keenest[chore] else high

    for at, days in enumerate(saturdays):
        add(f"big{at + 1}", days, at, least, 100)
    for at in range(small_count):
        add(f"small{at + 1}", [at % 14 + 1, at % 14 + 15], at, 1, 5)
    return family, keenest


def check_whole_output(output, family, keenest, load_row, own_load, others_load):
    names = list(family.siblings)

    def cell(name, day):
        due = [job.chore for job in family.jobs() if job.day == day]
        return ", ".join(chore for chore in due if keenest[chore] == name) or "-"

    days = [[str(day)] + [cell(name, day) for name in names] for day in days_of(family.month)]
    assert output.rows("Chores")[1:] == days, output.text
    assert output.rows("Loads")[1:] == [[name, *load_row.split()] for name in names]
    views = [[a] + [own_load if a == b else others_load for b in names] for a in names]
    assert output.rows("How heavy")[1:] == views
    _chart, _loads, _views, trades, _credits = output.sections
    assert trades == "Nobody would want to trade lists."
    assert output.rows("Credits") == [[f"credit {name} 0"] for name in names]


def two_get_what_they_mind_least():
    family, keenest = rivals(2, [EARLY, EARLY, LATE, LATE, EARLY, EARLY], least=40, small_count=20)
    for output in run(family), run(family, "--seed", 2, "--searches", 64, "--plain"):
        check_whole_output(output, family, keenest, "28 26 260 960 27%", "260", "700")


def four_get_what_they_mind_least():
    family, keenest = rivals(4, [EARLY] * 4 + [LATE] * 4, least=45, small_count=32)
    output = run(family, "--seed", 3)
    check_whole_output(output, family, keenest, "28 20 196 1636 12%", "196", "480")


two_get_what_they_mind_least()
four_get_what_they_mind_least()

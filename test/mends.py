#!/usr/bin/env python3
"""Mends drawn families' charts with the built program, and checks what it prints against the rules.

Like households.py, it needs an optimized build.
"""
import random
from copy import copy

from checks import check_mend, check_wastes
from costs import waste
from program import run, run_mend
from samples import MARCH, NAMES, any_family, any_keepers, teenagers


def mend(family, saved, after, *options, corrections={}):
    """Returns the output, once it has been checked."""
    output = run_mend(family, saved, after, *options, corrections=corrections)
    check_mend(output, family, saved, after, corrections)
    return output


def go_away(rng, family, after):
    """Gives someone two more days away, among those to come."""
    name = rng.choice(NAMES)
    at_home = [day for day in range(after + 1, 32) if family.is_home(name, day)]
    first = rng.randrange(len(at_home) - 1)
    family.siblings[name].away += [MARCH.replace(day=day) for day in at_home[first : first + 2]]


def change_everything(rng, family, saved, after, corrections):
    """Changes the family, and settles the jobs that are over wherever that's needed."""
    sibling, chore_name = family.siblings[rng.choice(NAMES)], rng.choice(list(family.chores))
    sibling.away += [MARCH.replace(day=rng.randint(1, 31)) for _ in range(3)]
    sibling.scores[chore_name] = rng.choice([1, 10, 100])
    sibling.credit += rng.randint(-300, 300)
    chore = family.chores[chore_name]
    days = {*chore.days, rng.randint(1, 31)}
    chore.days = [day for day in days if day <= after or rng.random() < 0.8]
    chore.min_age = rng.choice([0, 12, 16])

    for job in family.jobs():
        if job.day <= after:
            able, doer = family.candidates(job), corrections.get(job, saved.chart.get(job))
            if doer not in (able or [None]) or rng.random() < 0.1:
                corrections[job] = rng.choice([None, *able])


def any_mending_days(rng):
    return [0, *sorted(rng.sample(range(1, 31), 3)), 31]


def a_chart_is_mended_again_and_again(rng):
    for _ in range(15):
        family, corrections = any_family(rng), {}
        saved = run(family, "--tries", 16)
        for after in any_mending_days(rng):
            change_everything(rng, family, saved, after, corrections)
            saved = mend(family, saved, after, "--tries", 16, corrections=corrections)


def few_jobs_move_that_need_not(rng):
    """If nothing has changed, no job moves. Two more days away move few beyond those that have
    to."""
    extra_moves = []
    for _ in range(40):
        family, after = any_family(rng), rng.choice([0, 7, 14, 21])
        saved = run(family)
        unchanged = mend(family, saved, after)
        assert unchanged.text.replace("No job changes hands.\n\n", "") == saved.text
        go_away(rng, family, after)
        now = mend(family, saved, after).chart
        moved = [(was, job) for job, was in saved.chart.items() if was and now[job] != was]
        extra_moves.append(sum(family.can_do(was, job) for was, job in moved))
    assert sum(extra_moves) <= 2 * len(extra_moves), extra_moves


def heavy_jobs_stay_put_if_nothing_has_changed():
    """The best chart leaves some of them with those who mind them more."""
    family = teenagers([
        [7, 10, 8, 10, 1, 30, 7, 50, 100],
        [2, 8, 10, 6, 3, 50, 5, 50, 2],
        [1, 7, 9, 9, 1, 100, 3, 30, 50],
        [4, 3, 9, 8, 10, 50, 50, 10, 50],
    ])
    assert mend(family, run(family), 0).rows("Changes") == []


def a_mend_is_close_to_the_best_if_some_come_to_hate_a_chore(rng):
    wastes = []
    for _ in range(15):
        family, after = any_family(rng), rng.choice([0, 7, 14])
        saved = run(family)
        for sibling in rng.sample(list(family.siblings.values()), 2):
            sibling.scores[rng.choice(["trash", "laundry", "vacuum", "bathroom"])] = 100
        wastes.append(waste(family, mend(family, saved, after).chart, saved.chart, after))
    check_wastes(wastes, most=5, most_on_average=2)


def a_huge_chart_is_mended(rng):
    """Forty times the chores make about 6,000 jobs. Then a third of them come to be kept."""
    family, corrections = any_family(rng), {}
    family.chores = {
        f"{name}{n}": copy(chore) for name, chore in family.chores.items() for n in range(40)
    }
    for sibling in family.siblings.values():
        sibling.scores = {chore: rng.randint(1, 10) for chore in family.chores}
    saved = run(family, "--searches", 16)
    change_everything(rng, family, saved, 14, corrections)
    mend(family, saved, 14, "--searches", 16, corrections=corrections)
    family.keepers = {chore: rng.choice(NAMES) for chore in list(family.chores)[::3]}
    mend(family, saved, 14, "--searches", 16, corrections=corrections)


def keepers_come_and_go_while_everything_else_changes(rng):
    for _ in range(10):
        family, corrections = any_family(rng).with_keepers(any_keepers(rng)), {}
        saved = run(family, "--tries", 16)
        for after in any_mending_days(rng):
            change_everything(rng, family, saved, after, corrections)
            family.keepers = any_keepers(rng)
            saved = mend(family, saved, after, "--tries", 16, corrections=corrections)


def a_mend_for_new_keepers_is_close_to_the_best_and_then_stays_put(rng):
    wastes = []
    for _ in range(15):
        family, keepers, after = any_family(rng), any_keepers(rng), rng.choice([0, 7, 14])
        saved = run(family)
        family.keepers = keepers
        output = mend(family, saved, after)
        wastes.append(waste(family, output.chart, saved.chart, after, by_credits=True))
        assert mend(family, output, after).rows("Changes") == []
    check_wastes(wastes, most=5, most_on_average=2)


heavy_jobs_stay_put_if_nothing_has_changed()

# These share their dice, so add a new one at the end, or the others will get new families.
rng = random.Random(1)
a_chart_is_mended_again_and_again(rng)
few_jobs_move_that_need_not(rng)
a_mend_is_close_to_the_best_if_some_come_to_hate_a_chore(rng)
a_huge_chart_is_mended(rng)
keepers_come_and_go_while_everything_else_changes(rng)
a_mend_for_new_keepers_is_close_to_the_best_and_then_stays_put(rng)

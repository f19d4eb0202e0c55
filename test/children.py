#!/usr/bin/env python3
"""Runs the built program on families with a small child, whose credits depend on refunds.

Like households.py, it needs an optimized build.
"""
import random
from datetime import date

from checks import check
from costs import cost_of
from family import Chore, days_of
from program import run, run_mend
from samples import DAYS, MARCH, household


def toys_family(month):
    """Cleo can only do the toys, which Ben hates."""
    days = days_of(month)
    saturdays = [day for day in days if month.replace(day=day).weekday() == 5]
    chores = {"toys": Chore(saturdays), "cook": Chore(days, 12), "dishes": Chore(days, 8)}
    return household([16, 9, 4], chores, [[4, 10, 2], [10, 1, 2], [2, 3, 9]], month)


def with_small_child(rng):
    """There are three to six chores, and the youngest can only do the first."""
    ages = rng.choice([[16, 9, 4], [16, 13, 9, 4]])
    chores = {
        f"c{at}": Chore(rng.choice(list(DAYS.values())), rng.choice([8, 12]) if at else 0)
        for at in range(rng.randint(3, 6))
    }
    return household(ages, chores, [[rng.randint(1, 10) for _ in chores] for _ in ages])


def cleo_gets_the_toys_and_a_mend_leaves_them_with_her():
    family = toys_family(MARCH)
    saved = run(family.with_keepers({"toys": "Cleo"}))
    for output in run(family), run_mend(family, saved, 0):
        check(output, family)
        job_count = list(output.chart.values()).count("Cleo")
        assert job_count >= 2 and output.credits["Cleo"] >= -300, output.text


def cleos_debt_does_not_pile_up():
    credits = {}
    for month in range(3, 13):
        family = toys_family(date(2027, month, 1))
        family.carry_over(credits)
        output = run(family)
        check(output, family)
        credits = output.credits
        assert credits["Cleo"] >= -700, (month, credits)


def the_youngest_is_not_shut_out_of_her_chore():
    """Giving the youngest all of her chore is never both more even and over 5% cheaper, whether the
    other jobs stay where they are or are searched again."""
    rng, unfair = random.Random(1), []
    for _ in range(250):
        family = with_small_child(rng)
        *_, youngest = family.siblings
        output = run(family)
        cost = cost_of(family, output.chart)
        given = output.chart | {job: youngest for job in output.chart if job.chore == "c0"}
        for rival in given, run(family.with_keepers({"c0": youngest})).chart:
            other = cost_of(family, rival)
            if other.unevenness < cost.unevenness and cost.as_printed > 1.05 * other.as_printed:
                unfair.append(round(cost.as_printed / other.as_printed, 2))

        # With nothing changed, a mend leaves every job where it is.
        assert run_mend(family, output, 0).chart == output.chart, output.text
    assert not unfair, unfair


cleo_gets_the_toys_and_a_mend_leaves_them_with_her()
cleos_debt_does_not_pile_up()
the_youngest_is_not_shut_out_of_her_chore()

#!/usr/bin/env python3
"""Runs the built program on whole households, and checks what it prints against the rules alone.

It uses the default settings, so it takes seconds on an optimized build and minutes on any other.
"""
import random
from datetime import date
from itertools import groupby

from checks import check, check_wastes
from costs import waste
from family import Chore, Family, Sibling, days_of
from program import run
from samples import AGES_16_TO_8, NAMES, any_family, any_keepers, any_trip, teenagers


def longest_run(family, chart):
    """Returns the longest run at one chore that someone could have broken."""
    turns = [(job.chore, chart[job]) if len(family.candidates(job)) > 1 else None for job in chart]
    return max((len(list(same)) for turn, same in groupby(turns) if turn), default=1)


def play(months, birth_years, min_ages, options=(), agreed_scores=()):
    """Yields each month's largest credit or debt and its longest run, carrying credits forward."""
    rng = random.Random(1)
    births = [date(year, rng.randint(1, 12), 15) for year in birth_years]
    siblings = {}
    for name, born in zip(NAMES, births):
        scores = {f"c{i}": rng.randint(1, 10) for i in range(len(min_ages))}
        siblings[name] = Sibling(born, scores | dict(zip(scores, agreed_scores)))
    for number in range(1, months + 1):
        month = date(2027, number, 1)
        chores = {
            f"c{i}": Chore(days_of(month)[:: [1, 1, 2, 7][i % 4]], age)
            for i, age in enumerate(min_ages)
        }
        for sibling in siblings.values():
            sibling.away = any_trip(rng, month, 10)
        family = Family(month, siblings, chores)
        output = run(family, *options)
        check(output, family)
        yield max(map(abs, output.credits.values())), longest_run(family, output.chart)
        family.carry_over(output.credits)


def nobody_ends_a_month_half_a_job_out():
    for credit, run_length in play(12, AGES_16_TO_8, [0, 0, 8, 10, 0, 12, 0, 14]):
        assert credit < 50 and run_length <= 3, (credit, run_length)


def a_small_child_neither_sinks_into_debt_nor_gets_every_turn():
    """The child can only do one chore."""
    for credit, run_length in play(12, [2010, 2012, 2015, 2022], [0, 8, 8, 8, 8, 8, 8, 8]):
        assert credit < 300 and run_length <= 3, (credit, run_length)


def small_childrens_debts_do_not_grow():
    """There are one, two or three of them, and all agree that their chore is light."""
    for younger in [2012, 2015, 2022], [2012, 2021, 2022], [2020, 2021, 2022]:
        for credit, _ in play(12, [2010, *younger], [0, 8, 8, 8, 8], agreed_scores=[1, 8, 6, 9, 7]):
            assert credit < 300, (younger, credit)


def a_huge_household_is_even_too():
    """Three hundred chores make about 6,000 jobs."""
    for credit, run_length in play(1, AGES_16_TO_8, [0, 8, 12] * 100, ["--searches", 16]):
        assert credit < 50 and run_length <= 3, (credit, run_length)


def no_seed_gives_anyone_a_job_that_they_hate():
    family = teenagers([
        [5, 3, 5, 3, 7, 7, 100, 100, 7],
        [1, 5, 3, 3, 8, 3, 100, 5, 10],
        [1, 6, 4, 4, 5, 100, 2, 5, 10],
        [1, 6, 5, 3, 3, 1, 8, 100, 6],
    ])
    for seed in range(1, 11):
        output = run(family, "--seed", seed)
        check(output, family)
        for job, owner in output.chart.items():
            assert family.siblings[owner].scores[job.chore] != 100, (seed, job, owner)
        loads = [int(load) for _, _, _, load, _, _ in output.rows("Loads")[1:]]
        assert sum(loads) <= 510, (seed, loads)


def a_chart_is_close_to_the_best(rng):
    """With no options, a chart costs only a few percent more than the best one could."""
    for hated_scores, count, most, most_on_average in [
        ([], 10, 3, 1.5),
        ([100], 30, 5, 2),
        ([20, 50, 100, 300], 20, 10, 2),
    ]:
        wastes = []
        for _ in range(count):
            family = any_family(rng, hated_scores)
            output = run(family)
            check(output, family)
            wastes.append(waste(family, output.chart))
        check_wastes(wastes, most, most_on_average)


def a_chart_with_keepers_is_close_to_the_best(rng):
    """Its loads and wishes pass checks that know of no keepers."""
    for hated_scores, most, most_on_average in [([], 3, 1.5), ([20, 50, 100, 300], 10, 2)]:
        wastes = []
        for _ in range(15):
            family = any_family(rng, hated_scores).with_keepers(any_keepers(rng))
            output = run(family)
            check(output, family)
            wastes.append(waste(family, output.chart, by_credits=True))
        check_wastes(wastes, most, most_on_average)


def a_chart_is_close_to_the_best_if_a_keeper_hates_their_chore():
    """Ann's trash puts the others so far behind that they need their heaviest jobs."""
    family = teenagers([
        [3, 8, 7, 10, 6, 300, 8, 9, 50],
        [9, 3, 1, 2, 4, 10, 20, 300, 8],
        [9, 3, 3, 3, 7, 1, 50, 6, 300],
        [5, 6, 6, 5, 7, 7, 300, 50, 6],
    ]).with_keepers({"trash": "Ann"})
    for seed in range(1, 11):
        assert waste(family, run(family, "--seed", seed).chart) <= 5, seed


def keepers_refund_each_other(rng):
    """With most chores kept, several siblings are refunded at once, and often by each other."""
    for _ in range(60):
        family = any_family(rng).with_keepers(any_keepers(rng, 5, 9))
        check(run(family, "--tries", 16), family)


nobody_ends_a_month_half_a_job_out()
a_small_child_neither_sinks_into_debt_nor_gets_every_turn()
small_childrens_debts_do_not_grow()
a_huge_household_is_even_too()
no_seed_gives_anyone_a_job_that_they_hate()
a_chart_is_close_to_the_best_if_a_keeper_hates_their_chore()

# These share their dice, so add a new one at the end, or the others will get new families.
rng = random.Random(1)
a_chart_is_close_to_the_best(rng)
a_chart_with_keepers_is_close_to_the_best(rng)
keepers_refund_each_other(rng)

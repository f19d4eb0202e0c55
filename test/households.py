#!/usr/bin/env python3
"""Runs the built program on whole households, and checks what it prints against the rules alone.

It uses the default settings, so it takes seconds on an optimized build and minutes on any other.
"""
import calendar
import random
from datetime import date, timedelta

from checks import check, check_keepers, waste
from program import keeps_lines, rows, run
from samples import AGES_16_TO_8, DAYS, NAMES, any_family, any_keepers, quadruplets


def play(months, birth_years, min_ages, options, agreed_scores=()):
    """Yields the result of each month in turn, carrying the credits forward."""
    rng = random.Random(1)
    born = {name: date(year, rng.randint(1, 12), 15) for name, year in zip(NAMES, birth_years)}
    scores = {name: {f"c{i}": rng.randint(1, 10) for i in range(len(min_ages))} for name in NAMES}
    for sheet in scores.values():
        sheet.update(zip(list(sheet), agreed_scores))
    credits = dict.fromkeys(NAMES, 0)
    for number in range(1, months + 1):
        month = date(2027, number, 1)
        days = range(1, calendar.monthrange(2027, number)[1] + 1)
        chores = {f"c{i}": (days[:: [1, 1, 2, 7][i % 4]], age) for i, age in enumerate(min_ages)}
        away = {}
        for name in NAMES:
            first = month.replace(day=rng.choice(days))
            away[name] = [first + timedelta(n) for n in range(rng.randint(0, 10))]
        household = (month, born, chores, scores, away, credits)
        credits, longest = check(run(*household, options), *household)
        yield max(map(abs, credits.values())), longest


# Over a year, nobody ends a month even half a job ahead or behind.
for credit, run_length in play(12, AGES_16_TO_8, [0, 0, 8, 10, 0, 12, 0, 14], []):
    assert credit < 50 and run_length <= 3, (credit, run_length)

# A small child who can do only one chore neither sinks into debt nor gets it every day.
for credit, run_length in play(12, [2010, 2012, 2015, 2022], [0, 8, 8, 8, 8, 8, 8, 8], []):
    assert credit < 300 and run_length <= 3, (credit, run_length)

# Nor does the debt of one, two or three small children grow, if all agree that their chore is light.
for birth_years in [2010, 2012, 2015, 2022], [2010, 2012, 2021, 2022], [2010, 2020, 2021, 2022]:
    for credit, _ in play(12, birth_years, [0, 8, 8, 8, 8], [], agreed_scores=[1, 8, 6, 9, 7]):
        assert credit < 300, (birth_years, credit)

# Three hundred chores make about 6,000 jobs.
for credit, run_length in play(1, AGES_16_TO_8, [0, 8, 12] * 100, ["--searches", "16"]):
    assert credit < 50 and run_length <= 3, (credit, run_length)

# Whatever the seed, nobody here gets a job that they hate.
family = quadruplets([
    [5, 3, 5, 3, 7, 7, 100, 100, 7],
    [1, 5, 3, 3, 8, 3, 100, 5, 10],
    [1, 6, 4, 4, 5, 100, 2, 5, 10],
    [1, 6, 5, 3, 3, 1, 8, 100, 6],
])
for seed in range(1, 11):
    output = run(*family, ["--seed", str(seed)])
    check(output, *family)
    for _, *cells in rows(output, "Chores")[1:]:
        for sheet, cell in zip(family[3].values(), cells):
            assert all(sheet.get(chore) != 100 for chore in cell.split(", ")), (seed, cells)
    loads = [int(row[3]) for row in rows(output, "Loads")[1:]]
    assert sum(loads) <= 510, (seed, loads)

# With no options, a chart costs only a few percent more than the best one could.
rng = random.Random(1)
for hated_scores, count, most, most_on_average in [
    ([], 10, 3, 1.5),
    ([100], 30, 5, 2),
    ([20, 50, 100, 300], 20, 10, 2),
]:
    wastes = []
    for _ in range(count):
        family = any_family(rng, hated_scores)
        output = run(*family, [])
        check(output, *family)
        wastes.append(round(waste(output, *family), 1))
    assert max(wastes) <= most and sum(wastes) / count <= most_on_average, (hated_scores, wastes)

# So does one with kept chores. Its loads and wishes pass checks that know of no keepers.
for hated_scores, most, most_on_average in [([], 3, 1.5), ([20, 50, 100, 300], 10, 2)]:
    wastes = []
    for _ in range(15):
        family, keepers = any_family(rng, hated_scores), any_keepers(rng)
        output = run(*family, [], keeps_lines(keepers))
        check(output, *family, keepers)
        check_keepers(output, family, keepers)
        wastes.append(round(waste(output, *family, keepers=keepers, by_credits=True), 1))
    assert max(wastes) <= most and sum(wastes) / 15 <= most_on_average, (hated_scores, wastes)

# Ann keeps what she hates. That puts the others so far behind that they need their heaviest jobs.
family, keepers = quadruplets([
    [3, 8, 7, 10, 6, 300, 8, 9, 50],
    [9, 3, 1, 2, 4, 10, 20, 300, 8],
    [9, 3, 3, 3, 7, 1, 50, 6, 300],
    [5, 6, 6, 5, 7, 7, 300, 50, 6],
]), {"trash": "Ann"}
for seed in range(1, 11):
    output = run(*family, ["--seed", str(seed)], keeps_lines(keepers))
    assert waste(output, *family, keepers=keepers) <= 5, seed

# With most chores kept, several siblings are refunded at once, and often by each other.
for _ in range(60):
    family = any_family(rng, [])
    keepers = {chore: rng.choice(NAMES) for chore in rng.sample(list(DAYS), rng.randint(5, 9))}
    check(run(*family, ["--tries", "16"], keeps_lines(keepers)), *family, keepers)

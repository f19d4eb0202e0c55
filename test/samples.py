"""Families for the scripts, written out or drawn at random."""
from datetime import date, timedelta

from family import Chore, Family, Sibling, days_of

NAMES = ["Ann", "Ben", "Cleo", "Dev"]
AGES_16_TO_8 = [2010, 2012, 2015, 2018]

# The nine chores of a family of four in March 2027, of which the last four come up the least.
MARCH = date(2027, 3, 1)
WEEKDAYS = {
    "table": range(7), "cat": range(7), "dishes": range(7), "sweep": [0, 2, 4], "cook": range(5),
    "trash": [1, 4], "laundry": [2, 6], "vacuum": [5], "bathroom": [5],
}
DAYS = {
    chore: [day for day in range(1, 32) if MARCH.replace(day=day).weekday() in weekdays]
    for chore, weekdays in WEEKDAYS.items()
}


def household(ages, chores, sheets, month=MARCH):
    """A sheet has a score for each chore in turn. Nobody is away or has any credit."""
    siblings = {
        name: Sibling(date(2027 - age, 1, 1), dict(zip(chores, sheet, strict=True)))
        for name, age, sheet in zip(NAMES, ages, sheets)
    }
    return Family(month, siblings, chores)


def teenagers(sheets, days=DAYS):
    """There's a sibling for each sheet, and no chore has an age limit."""
    return household([17] * len(sheets), {chore: Chore(days[chore]) for chore in days}, sheets)


def any_trip(rng, month, longest):
    first = month.replace(day=rng.choice(days_of(month)))
    return [first + timedelta(n) for n in range(rng.randint(0, longest))]


def any_family(rng, hated_scores=()):
    """Each scores from 1 to 10, but for one or two of the less frequent chores. Half of the
    families have younger children, age limits, days away and credits."""
    sheets = [[rng.randint(1, 10) for _ in DAYS] for _ in NAMES]
    for sheet in sheets if hated_scores else []:
        for at in rng.sample(range(5, 9), rng.randint(1, 2)):
            sheet[at] = rng.choice(hated_scores)
    family = teenagers(sheets)
    if rng.random() < 0.5:
        for sibling, year in zip(family.siblings.values(), AGES_16_TO_8):
            sibling.born, sibling.credit = date(year, 5, 15), rng.randint(-200, 200)
            sibling.away = any_trip(rng, MARCH, 7)
        for chore in family.chores.values():
            chore.min_age = rng.choice([0, 0, 8, 10, 12])
    return family


def any_keepers(rng, fewest=1, most=3):
    """Some of `any_family`'s chores are kept, each by anyone."""
    return {chore: rng.choice(NAMES) for chore in rng.sample(list(DAYS), rng.randint(fewest, most))}

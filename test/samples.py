"""Families for the scripts, written out or drawn at random."""
from datetime import date, timedelta

NAMES = ["Ann", "Ben", "Cleo", "Dev"]
AGES_16_TO_8 = [2010, 2012, 2015, 2018]

# The nine chores of a family of four in March 2027, of which the last four come up the least.
MARCH = date(2027, 3, 1)
WEEKDAYS = {
    "table": range(7), "cat": range(7), "dishes": range(7), "sweep": [0, 2, 4], "cook": range(5),
    "trash": [1, 4], "laundry": [2, 6], "vacuum": [5], "bathroom": [5],
}
DAYS = {
    chore: [day for day in range(1, 32) if MARCH.replace(day=day).weekday() in weekdays]
    for chore, weekdays in WEEKDAYS.items()
}


def quadruplets(sheets):
    """Returns a household with no days away, credits or age limits."""
    born = dict.fromkeys(NAMES, date(2010, 1, 1))
    chores = {chore: (days, 0) for chore, days in DAYS.items()}
    scores = {name: dict(zip(DAYS, sheet, strict=True)) for name, sheet in zip(NAMES, sheets)}
    return MARCH, born, chores, scores, dict.fromkeys(NAMES, []), dict.fromkeys(NAMES, 0)


def any_family(rng, hated_scores):
    """Each scores from 1 to 10, but for one or two of the less frequent chores. Half of the
    families have younger children, age limits, days away and credits."""
    sheets = [[rng.randint(1, 10) for _ in DAYS] for _ in NAMES]
    for sheet in sheets if hated_scores else []:
        for at in rng.sample(range(5, 9), rng.randint(1, 2)):
            sheet[at] = rng.choice(hated_scores)
    month, born, chores, scores, away, credits = quadruplets(sheets)
    if rng.random() < 0.5:
        for name, year in zip(NAMES, AGES_16_TO_8):
            born[name], credits[name] = date(year, 5, 15), rng.randint(-200, 200)
            first = month.replace(day=rng.randint(1, 31))
            away[name] = [first + timedelta(n) for n in range(rng.randint(0, 7))]
        chores = {chore: (days, rng.choice([0, 0, 8, 10, 12])) for chore, days in DAYS.items()}
    return month, born, chores, scores, away, credits


def any_keepers(rng):
    """One to three chores are kept, each by anyone."""
    return {chore: rng.choice(NAMES) for chore in rng.sample(list(DAYS), rng.randint(1, 3))}


def household(ages, chores, sheets):
    """Takes each chore's days in March and its age limit. Nobody is away or has any credit."""
    born = {name: date(2027 - age, 1, 1) for name, age in zip(NAMES, ages)}
    scores = {name: dict(zip(chores, sheet, strict=True)) for name, sheet in zip(born, sheets)}
    return MARCH, born, chores, scores, dict.fromkeys(born, []), dict.fromkeys(born, 0)

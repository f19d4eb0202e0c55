#!/usr/bin/env python3
"""Mends drawn families' charts with the built program, and checks what it prints against the rules.

Like households.py, it needs an optimized build.
"""
import random
from pathlib import Path

from checks import check, check_keepers, waste
from program import keeps_lines, read_chart, rows, run
from samples import MARCH, NAMES, any_family, any_keepers, quadruplets


def read_owners(output, family):
    """Returns the owner of each chore and day, and a function that says who can do a job."""
    month, born, chores, _, away, _ = family
    listed, can_do = read_chart(output, month, born, chores, away)
    return {(chore, day): owner for chore, day, owner in listed}, can_do


def mend(saved, family, after, corrections={}, options=(), keepers={}):
    """Returns the checked output. `corrections` has who did a job, or None if it was missed."""
    Path("saved").write_text(saved)
    lines = keeps_lines(keepers) + [
        f"did {doer} {chore} {day}" if doer else f"missed {chore} {day}"
        for (chore, day), doer in corrections.items()
    ]
    output = run(*family, ["--mend", "saved", "--after", str(after), *options], lines)

    # It passes a new chart's checks, for a household in which the missed jobs never came up.
    month, born, chores, *rest = family
    missed = sorted((day, chore) for (chore, day), doer in corrections.items() if not doer)
    due = {c: ([d for d in days if (d, c) not in missed], age) for c, (days, age) in chores.items()}
    check(output, month, born, due, *rest, keepers)
    check_keepers(output, family, keepers, after)
    assert rows(output, "Missed") == [[str(day), chore] for day, chore in missed]

    (before, _), (now, _) = read_owners(saved, family), read_owners(output, family)
    changes = []
    for day, chore in sorted((day, chore) for chore, day in before | now):
        was, owner = before.get((chore, day)), now.get((chore, day))
        if day <= after:
            assert owner == corrections.get((chore, day), was), (chore, day)
        elif was != owner:
            changes.append([str(day), chore, f"{was or 'nobody'} to {owner or 'nobody'}"])
    assert rows(output, "Changes") == changes
    assert ("\nNo job changes hands.\n" in output) == (not changes)
    return output


def go_away(rng, family, after):
    """Gives someone two more days away, among those to come."""
    _, _, _, _, away, _ = family
    name = rng.choice(NAMES)
    at_home = [day for day in range(after + 1, 32) if MARCH.replace(day=day) not in away[name]]
    first = rng.randrange(len(at_home) - 1)
    away[name] = away[name] + [MARCH.replace(day=day) for day in at_home[first : first + 2]]


def change_everything(rng, saved, family, after, corrections):
    """Changes the household, and settles the jobs that are over wherever that's needed."""
    _, _, chores, scores, away, credits = family
    name, chore = rng.choice(NAMES), rng.choice(list(chores))
    away[name] = away[name] + [MARCH.replace(day=rng.randint(1, 31)) for _ in range(3)]
    scores[name][chore] = rng.choice([1, 10, 100])
    credits[name] += rng.randint(-300, 300)
    days = {*chores[chore][0], rng.randint(1, 31)}
    chores[chore] = [d for d in days if d <= after or rng.random() < 0.8], rng.choice([0, 12, 16])

    owners, can_do = read_owners(saved, family)
    for job in [(c, day) for c, (days, _) in chores.items() for day in days if day <= after]:
        able = [name for name in NAMES if can_do(name, *job)]
        if corrections.get(job, owners.get(job)) not in (able or [None]) or rng.random() < 0.1:
            corrections[job] = rng.choice([None, *able])


# A chart is mended again and again as the month goes by.
rng = random.Random(1)
for _ in range(15):
    family, corrections = any_family(rng, []), {}
    saved = run(*family, ["--tries", "16"])
    for after in [0, *sorted(rng.sample(range(1, 31), 3)), 31]:
        change_everything(rng, saved, family, after, corrections)
        saved = mend(saved, family, after, corrections, ["--tries", "16"])

# If nothing has changed, no job moves. Two more days away move few beyond those that have to.
extra_moves = []
for _ in range(40):
    family, after = any_family(rng, []), rng.choice([0, 7, 14, 21])
    saved = run(*family, [])
    assert mend(saved, family, after).replace("No job changes hands.\n\n", "") == saved
    go_away(rng, family, after)
    before, can_do = read_owners(saved, family)
    now, _ = read_owners(mend(saved, family, after), family)
    moved = [job for job, was in before.items() if was and now[job] != was]
    extra_moves.append(sum(can_do(before[job], *job) for job in moved))
assert sum(extra_moves) <= 2 * len(extra_moves), extra_moves

# Nor do heavy jobs move here, though the best chart leaves some with those who mind them more.
family = quadruplets([
    [7, 10, 8, 10, 1, 30, 7, 50, 100],
    [2, 8, 10, 6, 3, 50, 5, 50, 2],
    [1, 7, 9, 9, 1, 100, 3, 30, 50],
    [4, 3, 9, 8, 10, 50, 50, 10, 50],
])
assert rows(mend(run(*family, []), family, 0), "Changes") == []

# Those who come to hate a chore still get a chart that's close to the best.
wastes = []
for _ in range(15):
    family, after = any_family(rng, []), rng.choice([0, 7, 14])
    saved = run(*family, [])
    for sheet in rng.sample(list(family[3].values()), 2):
        sheet[rng.choice(["trash", "laundry", "vacuum", "bathroom"])] = 100
    earlier, _ = read_owners(saved, family)
    wastes.append(round(waste(mend(saved, family, after), *family, earlier, after), 1))
assert max(wastes) <= 5 and sum(wastes) / len(wastes) <= 2, wastes

# Forty times the chores make about 6,000 jobs.
month, born, chores, _, away, credits = any_family(rng, [])
chores = {f"{chore}{copy}": details for chore, details in chores.items() for copy in range(40)}
scores = {name: {chore: rng.randint(1, 10) for chore in chores} for name in NAMES}
family, corrections = (month, born, chores, scores, away, credits), {}
saved = run(*family, ["--searches", "16"])
change_everything(rng, saved, family, 14, corrections)
mend(saved, family, 14, corrections, ["--searches", "16"])

# A third of those chores come to be kept.
keepers = {chore: rng.choice(NAMES) for chore in list(chores)[::3]}
mend(saved, family, 14, corrections, ["--searches", "16"], keepers)

# Keepers come and go as the month goes by, while everything else changes too.
for _ in range(10):
    family, corrections = any_family(rng, []), {}
    saved = run(*family, ["--tries", "16"], keeps_lines(any_keepers(rng)))
    for after in [0, *sorted(rng.sample(range(1, 31), 3)), 31]:
        change_everything(rng, saved, family, after, corrections)
        saved = mend(saved, family, after, corrections, ["--tries", "16"], any_keepers(rng))

# Keepers who are added in mid-month get a chart that's close to the best, and then it stays put.
wastes = []
for _ in range(15):
    family, keepers, after = any_family(rng, []), any_keepers(rng), rng.choice([0, 7, 14])
    saved = run(*family, [])
    earlier, _ = read_owners(saved, family)
    output = mend(saved, family, after, keepers=keepers)
    wastes.append(round(waste(output, *family, earlier, after, keepers, by_credits=True), 1))
    assert rows(mend(output, family, after, keepers=keepers), "Changes") == []
assert max(wastes) <= 5 and sum(wastes) / len(wastes) <= 2, wastes

"""Draws families, runs the built program on them, and checks what it prints against the rules."""
import calendar
import os
import re
import subprocess
from collections import Counter
from datetime import date, timedelta
from fractions import Fraction
from itertools import combinations, groupby

import costs

NAMES = ["Ann", "Ben", "Cleo", "Dev"]


def run(month, born, chores, scores, away, credits, options, more_lines=()):
    with open("house", "w") as house:
        print(f"month {month:%Y-%m}", file=house)
        for name in born:
            print(f"sibling {name} born {born[name]}\ncredit {name} {credits[name]}", file=house)
        for chore, (days, age) in chores.items():
            print("chore", chore, *days, "age", age, file=house)
        house.writelines(f"{line}\n" for line in more_lines)
    for name in born:
        with open(name, "w") as sheet:
            print("sheet", name, file=sheet)
            sheet.writelines(f"away {day}\n" for day in away[name])
            sheet.writelines(f"score {chore} {score}\n" for chore, score in scores[name].items())
    return subprocess.check_output([os.environ["PROGRAM"], "house", *born, *options], text=True)


def rows(output, title):
    """Returns the cells of each line of the section that begins with the title."""
    for section in output.strip().split("\n\n"):
        if section.startswith(title):
            lines = re.sub(r"\n(Mon|Tue|Wed|Thu|Fri|Sat|Sun) +", "\n", section).split("\n")
            return [re.split(r"  +", line) for line in lines[1:]]
    return []


def nearest(number):
    return int(number + Fraction(1, 2))


def even_shares(doable):
    """Takes the jobs that each can do, and settles first the group that has the least to share."""
    shares = {}
    while len(shares) < len(doable):
        rest = [name for name in doable if name not in shares]
        groups = [group for size in range(len(rest)) for group in combinations(rest, size + 1)]

        def each_gets(group):
            jobs = set().union(*(doable[name] for name in (*group, *shares)))
            return Fraction(len(jobs) - sum(shares.values()), len(group))

        poorest = min(groups, key=each_gets)
        shares.update(dict.fromkeys(poorest, each_gets(poorest)))
    return shares


def price(listed, can_do, scores):
    """Returns, for each job, each candidate's points and what everyone would pay them for it."""
    names = list(scores)
    doable = {name: [job[:2] for job in listed if can_do(name, *job[:2])] for name in names}
    totals = {name: sum(scores[name][chore] for chore, _ in doable[name]) for name in names}
    shares = {
        today: even_shares({n: {chore for chore, day in doable[n] if day == today} for n in names})
        for today in {day for _, day, _ in listed}
    }

    def terms(chore, day, doer):
        points = nearest(Fraction(100 * len(doable[doer]) * scores[doer][chore], totals[doer]))
        whole = sum(shares[day].values())
        return points, {n: nearest(points * share / whole) for n, share in shares[day].items()}

    return [{n: terms(*job[:2], n) for n in names if can_do(n, *job[:2])} for job in listed]


def new_credits(listed, can_do, scores, credits, keepers):
    """Pays for each job as NOTES.md says."""
    balances, jobs = dict(credits), []
    for (chore, _, doer), terms in zip(listed, price(listed, can_do, scores)):
        if doer:
            offers = {name: payments for name, (_, payments) in terms.items()}
            jobs.append((doer, {doer: offers[doer]} if keepers.get(chore) == doer else offers))
            for name, payment in offers[doer].items():
                balances[name] -= payment
                balances[doer] += payment
    for (doer, payer), amount in refunds(jobs, list(scores)).items():
        balances[doer] -= amount
        balances[payer] += amount
    return balances


def refunds(jobs, names):
    """Takes each job's doer, and what everyone would pay each sibling who could do it."""
    charged, given = Counter(), Counter()
    for doer, offers in jobs:
        charged.update({(doer, n): paid for n, paid in offers[doer].items() if n not in offers})

    def shortfall(team):
        lost = sum(amount * ((doer in team) - (n in team)) for (doer, n), amount in given.items())
        for doer, offers in jobs:
            takers = [doer] if doer in team else [name for name in team if name in offers]
            if takers:
                lost -= max(sum(offers[t][n] for n in names if n not in team) for t in takers)
            else:
                lost += sum(offers[doer][name] for name in team)
        return lost

    teams = [[n for at, n in enumerate(names) if bits >> at & 1] for bits in range(1 << len(names))]
    while team := next((team for team in teams if shortfall(team) > 0), None):
        pairs = [(doer, payer) for doer in names for payer in team if doer not in team]
        unpaid, left = {pair: (charged - given)[pair] for pair in pairs}, shortfall(team)
        for pair in filter(unpaid.get, pairs):
            part = left * unpaid[pair] // sum(unpaid.values())
            given[pair] += part
            left, unpaid[pair] = left - part, 0
    return given


def read_chart(output, month, born, chores, away):
    """Returns each job's chore, day and owner, and a function that says who can do a job."""

    def can_do(name, chore, day):
        birthday = born[name].replace(year=born[name].year + chores[chore][1])
        return birthday <= month.replace(day=day) not in away[name]

    listed = [(chore, int(day), None) for day, chore, _ in rows(output, "Flagged")]
    for day, *cells in rows(output, "Chores")[1:]:
        for name, cell in zip(born, cells, strict=True):
            if cell not in ("-", "(away)"):
                listed += [(chore, int(day), name) for chore in cell.split(", ")]
    return listed, can_do


def check(output, month, born, chores, scores, away, credits, keepers={}):
    """Returns the new credits, and the longest run at one chore that someone could have broken."""
    names = list(born)
    listed, can_do = read_chart(output, month, born, chores, away)
    due = [(chore, day) for chore, (days, _) in chores.items() for day in days]
    assert sorted((chore, day) for chore, day, _ in listed) == sorted(due)
    for chore, day, owner in listed:
        able = [name for name in names if can_do(name, chore, day)]
        assert owner in able if able else owner is None, (chore, day, owner)

    def load(owner, judge):
        return sum(scores[judge][chore] for chore, _, name in listed if name == owner)

    def load_row(name):
        days = range(1, calendar.monthrange(month.year, month.month)[1] + 1)
        days_home = sum(month.replace(day=day) not in away[name] for day in days)
        job_count = sum(owner == name for _, _, owner in listed)
        own, whole = load(name, name), sum(load(owner, name) for owner in names)
        part = nearest(Fraction(100 * own, whole))
        return f"{name} {days_home} {job_count} {own} {whole} {part}%"

    def wish(name, other):
        saving = load(name, name) - load(other, name)
        line = f"{name} would rather have {other}'s list, which looks {saving} lighter"
        if load(name, other) < load(other, other):
            line += f", and {other} wants to swap too"
        swap = {name: other, other: name}
        tied = sum(not can_do(swap[who], chore, day) for chore, day, who in listed if who in swap)
        if tied:
            line += f", but age or absence ties down {tied:,} job{'s' * (tied > 1)}"
        return [line + "."]

    assert [" ".join(row) for row in rows(output, "Loads")[1:]] == list(map(load_row, names))
    views = [[judge] + [str(load(owner, judge)) for owner in names] for judge in names]
    assert rows(output, "How heavy")[1:] == views
    wishes = [wish(a, b) for a in names for b in names if load(b, a) < load(a, a)]
    assert rows(output, "Who would want") == wishes
    assert ("Nobody would want to trade lists." in output) == (not wishes)
    carried = {name: int(points) for name, points in re.findall(r"credit (\w+) (\S+)", output)}
    assert carried == new_credits(listed, can_do, scores, credits, keepers)
    assert sum(carried.values()) == sum(credits.values())

    longest, length, previous = 0, 0, None
    for chore, day, owner in sorted(listed):
        if sum(can_do(name, chore, day) for name in names) < 2:
            owner = None
        length = length + 1 if owner and previous == (chore, owner) else 1
        longest, previous = max(longest, length), (chore, owner)
    return carried, longest


def keeps_lines(keepers):
    return [f"keeps {name} {chore}" for chore, name in keepers.items()]


def check_keepers(output, family, keepers, after=0):
    """A keeper has each of their chore's coming jobs that they can do."""
    month, born, chores, _, away, _ = family
    listed, can_do = read_chart(output, month, born, chores, away)
    for chore, day, owner in listed:
        if day > after and chore in keepers and can_do(keepers[chore], chore, day):
            assert owner == keepers[chore], (chore, day, owner)


def waste(
    output, month, born, chores, scores, away, credits, earlier=None, after=0, keepers={},
    by_credits=False,
):
    """Returns how far the chart's cost is above the floor, in percent. For a mend, `earlier` has
    each job's owner in the saved chart. `keepers` has the keeper of each kept chore. The floor
    leaves out refunds. With `by_credits`, the chart is let off what those save."""
    listed, can_do = read_chart(output, month, born, chores, away)
    listed.sort()
    every_option, as_printed = [], []
    for _, jobs in groupby(zip(listed, price(listed, can_do, scores)), lambda job: job[0][0]):
        every_option.append([])
        as_printed.append([])
        for (chore, day, owner), terms in jobs:
            holder = (earlier or {}).get((chore, day))
            is_open = day > after and keepers.get(chore) not in terms
            turn = {
                doer: (
                    points + costs.CHANGE_POINTS * (holder not in (None, doer)),
                    [(name == doer) * sum(paid.values()) - paid[name] for name in born],
                )
                for doer, (points, paid) in terms.items()
                if is_open or doer == owner
            } or {None: (0, [0] * len(born))}
            every_option[-1].append(turn)
            as_printed[-1].append({owner: turn[owner]})

    opening = [credits[name] for name in born]
    guesses = [0] * len(born)
    if keepers:  # They can leave the balances farther from 0 than the guesses would get.
        _, guesses = costs.cheapest(as_printed, opening, guesses)
    cost, floor = costs.cost(as_printed, opening), costs.floor(every_option, opening, guesses)
    assert floor <= cost
    if by_credits:
        _, balances = costs.cheapest(as_printed, opening, [0] * len(born))
        printed = new_credits(listed, can_do, scores, credits, keepers).values()
        cost += min(0, sum(credit**2 for credit in printed) - sum(each**2 for each in balances))
    return 100 * (cost / floor - 1)


AGES_16_TO_8 = [2010, 2012, 2015, 2018]

# The nine chores of a family of four in March 2027, of which the last four come up the least.
MARCH = date(2027, 3, 1)
WEEKDAYS = {
    "table": range(7), "cat": range(7), "dishes": range(7), "sweep": [0, 2, 4], "cook": range(5),
    "trash": [1, 4], "laundry": [2, 6], "vacuum": [5], "bathroom": [5],
}
DAYS = {
    chore: [day for day in range(1, 32) if MARCH.replace(day=day).weekday() in weekdays]
    for chore, weekdays in WEEKDAYS.items()
}


def quadruplets(sheets):
    """Returns a household with no days away, credits or age limits."""
    born = dict.fromkeys(NAMES, date(2010, 1, 1))
    chores = {chore: (days, 0) for chore, days in DAYS.items()}
    scores = {name: dict(zip(DAYS, sheet, strict=True)) for name, sheet in zip(NAMES, sheets)}
    return MARCH, born, chores, scores, dict.fromkeys(NAMES, []), dict.fromkeys(NAMES, 0)


def any_family(rng, hated_scores):
    """Each scores from 1 to 10, but for one or two of the less frequent chores. Half of the
    families have younger children, age limits, days away and credits."""
    sheets = [[rng.randint(1, 10) for _ in DAYS] for _ in NAMES]
    for sheet in sheets if hated_scores else []:
        for at in rng.sample(range(5, 9), rng.randint(1, 2)):
            sheet[at] = rng.choice(hated_scores)
    month, born, chores, scores, away, credits = quadruplets(sheets)
    if rng.random() < 0.5:
        for name, year in zip(NAMES, AGES_16_TO_8):
            born[name], credits[name] = date(year, 5, 15), rng.randint(-200, 200)
            first = month.replace(day=rng.randint(1, 31))
            away[name] = [first + timedelta(n) for n in range(rng.randint(0, 7))]
        chores = {chore: (days, rng.choice([0, 0, 8, 10, 12])) for chore, days in DAYS.items()}
    return month, born, chores, scores, away, credits


def any_keepers(rng):
    """One to three chores are kept, each by anyone."""
    return {chore: rng.choice(NAMES) for chore in rng.sample(list(DAYS), rng.randint(1, 3))}


def household(ages, chores, sheets):
    """Takes each chore's days in March and its age limit. Nobody is away or has any credit."""
    born = {name: date(2027 - age, 1, 1) for name, age in zip(NAMES, ages)}
    scores = {name: dict(zip(chores, sheet, strict=True)) for name, sheet in zip(born, sheets)}
    return MARCH, born, chores, scores, dict.fromkeys(born, []), dict.fromkeys(born, 0)


def read(output, family):
    month, born, chores, _, away, _ = family
    listed, can_do = read_chart(output, month, born, chores, away)
    return sorted(listed), can_do


def judge(listed, can_do, family):
    """Returns the sum of the squares of a chart's printed credits, and its whole cost by those."""
    _, _, _, scores, _, credits = family
    squares = sum(points**2 for points in new_credits(listed, can_do, scores, credits, {}).values())
    work = sum(terms[doer][0] for (_, _, doer), terms in zip(listed, price(listed, can_do, scores)))
    runs = [len(list(turns)) for _, turns in groupby(listed, lambda job: (job[0], job[2]))]
    long_turns = sum(max(length - 2, 0) for length in runs)
    return squares, squares + costs.POINT_COST * work + costs.LONG_RUN_COST * long_turns

"""Holds what the program prints against the rules."""
import calendar
import re
from fractions import Fraction
from itertools import groupby

import costs
from model import nearest, new_credits, price
from program import read_chart, rows


def check(output, month, born, chores, scores, away, credits, keepers={}):
    """Returns the new credits, and the longest run at one chore that someone could have broken."""
    names = list(born)
    listed, can_do = read_chart(output, month, born, chores, away)
    due = [(chore, day) for chore, (days, _) in chores.items() for day in days]
    assert sorted((chore, day) for chore, day, _ in listed) == sorted(due)
    for chore, day, owner in listed:
        able = [name for name in names if can_do(name, chore, day)]
        assert owner in able if able else owner is None, (chore, day, owner)

    def load(owner, judge):
        return sum(scores[judge][chore] for chore, _, name in listed if name == owner)

    def load_row(name):
        days = range(1, calendar.monthrange(month.year, month.month)[1] + 1)
        days_home = sum(month.replace(day=day) not in away[name] for day in days)
        job_count = sum(owner == name for _, _, owner in listed)
        own, whole = load(name, name), sum(load(owner, name) for owner in names)
        part = nearest(Fraction(100 * own, whole))
        return f"{name} {days_home} {job_count} {own} {whole} {part}%"

    def wish(name, other):
        saving = load(name, name) - load(other, name)
        line = f"{name} would rather have {other}'s list, which looks {saving} lighter"
        if load(name, other) < load(other, other):
            line += f", and {other} wants to swap too"
        swap = {name: other, other: name}
        tied = sum(not can_do(swap[who], chore, day) for chore, day, who in listed if who in swap)
        if tied:
            line += f", but age or absence ties down {tied:,} job{'s' * (tied > 1)}"
        return [line + "."]

    assert [" ".join(row) for row in rows(output, "Loads")[1:]] == list(map(load_row, names))
    views = [[judge] + [str(load(owner, judge)) for owner in names] for judge in names]
    assert rows(output, "How heavy")[1:] == views
    wishes = [wish(a, b) for a in names for b in names if load(b, a) < load(a, a)]
    assert rows(output, "Who would want") == wishes
    assert ("Nobody would want to trade lists." in output) == (not wishes)
    carried = {name: int(points) for name, points in re.findall(r"credit (\w+) (\S+)", output)}
    assert carried == new_credits(listed, can_do, scores, credits, keepers)
    assert sum(carried.values()) == sum(credits.values())

    longest, length, previous = 0, 0, None
    for chore, day, owner in sorted(listed):
        if sum(can_do(name, chore, day) for name in names) < 2:
            owner = None
        length = length + 1 if owner and previous == (chore, owner) else 1
        longest, previous = max(longest, length), (chore, owner)
    return carried, longest


def check_keepers(output, family, keepers, after=0):
    """A keeper has each of their chore's coming jobs that they can do."""
    month, born, chores, _, away, _ = family
    listed, can_do = read_chart(output, month, born, chores, away)
    for chore, day, owner in listed:
        if day > after and chore in keepers and can_do(keepers[chore], chore, day):
            assert owner == keepers[chore], (chore, day, owner)


def waste(
    output, month, born, chores, scores, away, credits, earlier=None, after=0, keepers={},
    by_credits=False,
):
    """Returns how far the chart's cost is above the floor, in percent. For a mend, `earlier` has
    each job's owner in the saved chart. `keepers` has the keeper of each kept chore. The floor
    leaves out refunds. With `by_credits`, the chart is let off what those save."""
    listed, can_do = read_chart(output, month, born, chores, away)
    listed.sort()
    every_option, as_printed = [], []
    for _, jobs in groupby(zip(listed, price(listed, can_do, scores)), lambda job: job[0][0]):
        every_option.append([])
        as_printed.append([])
        for (chore, day, owner), terms in jobs:
            holder = (earlier or {}).get((chore, day))
            is_open = day > after and keepers.get(chore) not in terms
            turn = {
                doer: (
                    points + costs.CHANGE_POINTS * (holder not in (None, doer)),
                    [(name == doer) * sum(paid.values()) - paid[name] for name in born],
                )
                for doer, (points, paid) in terms.items()
                if is_open or doer == owner
            } or {None: (0, [0] * len(born))}
            every_option[-1].append(turn)
            as_printed[-1].append({owner: turn[owner]})

    opening = [credits[name] for name in born]
    guesses = [0] * len(born)
    if keepers:  # They can leave the balances farther from 0 than the guesses would get.
        _, guesses = costs.cheapest(as_printed, opening, guesses)
    cost, floor = costs.cost(as_printed, opening), costs.floor(every_option, opening, guesses)
    assert floor <= cost
    if by_credits:
        _, balances = costs.cheapest(as_printed, opening, [0] * len(born))
        printed = new_credits(listed, can_do, scores, credits, keepers).values()
        cost += min(0, sum(credit**2 for credit in printed) - sum(each**2 for each in balances))
    return 100 * (cost / floor - 1)


def judge(listed, can_do, family):
    """Returns the sum of the squares of a chart's printed credits, and its whole cost by those."""
    _, _, _, scores, _, credits = family
    squares = sum(points**2 for points in new_credits(listed, can_do, scores, credits, {}).values())
    work = sum(terms[doer][0] for (_, _, doer), terms in zip(listed, price(listed, can_do, scores)))
    runs = [len(list(turns)) for _, turns in groupby(listed, lambda job: (job[0], job[2]))]
    long_turns = sum(max(length - 2, 0) for length in runs)
    return squares, squares + costs.POINT_COST * work + costs.LONG_RUN_COST * long_turns

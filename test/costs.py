"""A chart's cost, as src/puzzle.stet gives it, and a floor that no chart's cost is below.

For a mend, `earlier` is the saved chart, and `after` is the last day that's over.
"""
import math
from itertools import groupby
from operator import mul
from typing import NamedTuple

from model import balances, new_credits, price

POINT_COST, LONG_RUN_COST = 128, 150 * 128
CHANGE_POINTS = LONG_RUN_COST // POINT_COST


class Cost(NamedTuple):
    unevenness: int  # This is the sum of the squares of the printed credits.
    as_printed: int
    before_refunds: int


def cost_of(family, chart, earlier={}):
    prices = price(family)
    points = sum(weight(prices, job, doer, earlier) for job, doer in chart.items() if doer)
    runs = groupby(chart, lambda job: (job.chore, chart[job]))
    long_turns = sum(max(len(list(turns)) - 2, 0) for (_, owner), turns in runs if owner)
    work = POINT_COST * points + LONG_RUN_COST * long_turns
    unevenness = squares(new_credits(family, prices, chart))
    return Cost(unevenness, work + unevenness, work + squares(balances(family, prices, chart)))


def weight(prices, job, doer, earlier):
    return prices[job][doer].points + CHANGE_POINTS * (earlier.get(job) not in (None, doer))


def squares(credits):
    return sum(credit**2 for credit in credits.values())


def waste(family, chart, earlier={}, after=0, by_credits=False):
    """Returns how far the chart's cost is above the floor, in percent. The floor leaves out
    refunds. With `by_credits`, the chart is let off what those save."""
    prices, cost = price(family), cost_of(family, chart, earlier)
    guesses = [0] * len(family.siblings)
    if family.keepers:  # They can leave the balances farther from 0 than the guesses would get.
        guesses = list(balances(family, prices, chart).values())
    chores = choices(family, prices, chart, earlier, after)
    lowest = floor(chores, list(family.credits().values()), guesses)
    assert lowest <= cost.before_refunds
    counted = min(cost.as_printed, cost.before_refunds) if by_credits else cost.before_refunds
    return round(100 * (counted / lowest - 1), 1)


def choices(family, prices, chart, earlier, after):
    """Returns a list of turns for each chore. A turn maps each sibling who may own it to their
    weight and to what every sibling then gains. A flagged turn has None as its one owner."""

    def turn(job):
        if not chart[job]:
            return {None: (0, [0] * len(family.siblings))}
        is_open = job.day > after and not family.able_keeper(job)
        return {
            doer: (weight(prices, job, doer, earlier), gains(doer, prices[job][doer].payments))
            for doer in (prices[job] if is_open else [chart[job]])
        }

    def gains(doer, paid):
        return [(name == doer) * sum(paid.values()) - paid[name] for name in family.siblings]

    return [list(map(turn, jobs)) for _, jobs in groupby(chart, lambda job: job.chore)]


def floor(chores, credits, guesses):
    """A balance b costs b², which is at least 2gb - g² for any guess g. With that in its place,
    each chore can be solved by itself. Every guess gives a floor, and those near the balances are
    best."""
    highest = 0
    for attempt in range(60):
        work, reached = cheapest(chores, credits, [2 * guess for guess in guesses])
        opening = sum(2 * guess * credit - guess**2 for guess, credit in zip(guesses, credits))
        highest = max(highest, opening + work)
        errors = [balance - guess for balance, guess in zip(reached, guesses)]
        stride = 40 * 0.92**attempt / (math.hypot(*errors) or 1)
        guesses = [guess + stride * error for guess, error in zip(guesses, errors)]
    return math.floor(highest)


def cheapest(chores, credits, rates):
    """Returns the least that the work and the long runs can cost, if each point that a sibling
    gains costs their rate too, and the balances that this leaves."""
    total, all_gains = 0, [credits]
    for turns in chores:
        # For the last owner, and whether they had the turn before too: a cost and a chain of gains.
        by_run = {(None, False): (0, None)}
        for turn in turns:
            earlier, by_run = by_run, {}
            for owner, (points, gains) in turn.items():
                added = POINT_COST * points + sum(map(mul, rates, gains))
                for (last, was_again), (so_far, chain) in earlier.items():
                    is_again = owner is not None and owner == last
                    so_far += added + LONG_RUN_COST * (was_again and is_again)
                    if (owner, is_again) not in by_run or so_far < by_run[owner, is_again][0]:
                        by_run[owner, is_again] = so_far, (gains, chain)
        least, chain = min(by_run.values(), key=lambda found: found[0])
        total += least
        while chain:
            gains, chain = chain
            all_gains.append(gains)
    return total, list(map(sum, zip(*all_gains)))

"""A chart's cost, as README.md gives it, and a floor that no chart's cost is below.

A chore is a list of turns. A turn maps each sibling who may own it to their points and to what
every sibling then gains. A flagged turn has None as its one owner.
"""
import math
from operator import mul

POINT_COST, LONG_RUN_COST = 128, 150 * 128
CHANGE_POINTS = LONG_RUN_COST // POINT_COST


def cheapest(chores, credits, rates):
    """Returns the least that the work and the long runs can cost, if each point that a sibling gains
    costs their rate too, and the balances that this leaves."""
    total, all_gains = 0, [credits]
    for turns in chores:
        # For the last owner, and whether they had the turn before too: a cost and a chain of gains.
        by_run = {(None, False): (0, None)}
        for turn in turns:
            earlier, by_run = by_run, {}
            for owner, (points, gains) in turn.items():
                added = POINT_COST * points + sum(map(mul, rates, gains))
                for (last, was_again), (so_far, chain) in earlier.items():
                    is_again = owner is not None and owner == last
                    so_far += added + LONG_RUN_COST * (was_again and is_again)
                    if (owner, is_again) not in by_run or so_far < by_run[owner, is_again][0]:
                        by_run[owner, is_again] = so_far, (gains, chain)
        least, chain = min(by_run.values(), key=lambda found: found[0])
        total += least
        while chain:
            gains, chain = chain
            all_gains.append(gains)
    return total, list(map(sum, zip(*all_gains)))


def cost(chart, credits):
    """Takes chores whose turns have one owner each."""
    work, balances = cheapest(chart, credits, [0] * len(credits))
    return work + sum(balance**2 for balance in balances)


def floor(chores, credits, guesses):
    """A balance b costs b², which is at least 2gb - g² for any guess g. With that in its place, each
    chore can be solved by itself. Every guess gives a floor, and those near the balances are best.
    """
    highest = 0
    for attempt in range(60):
        work, balances = cheapest(chores, credits, [2 * guess for guess in guesses])
        opening = sum(2 * guess * credit - guess**2 for guess, credit in zip(guesses, credits))
        highest = max(highest, opening + work)
        errors = [balance - guess for balance, guess in zip(balances, guesses)]
        stride = 40 * 0.92**attempt / (math.hypot(*errors) or 1)
        guesses = [guess + stride * error for guess, error in zip(guesses, errors)]
    return math.floor(highest)

"""Works out points, payments and refunds from the rules, and shares nothing with the program."""
from collections import Counter
from fractions import Fraction
from itertools import combinations
from typing import NamedTuple


def nearest(number):
    return int(number + Fraction(1, 2))


def even_shares(doable):
    """Takes the jobs that each can do, and settles first the group that has the least to share."""
    shares = {}
    while len(shares) < len(doable):
        rest = [name for name in doable if name not in shares]
        groups = [group for size in range(len(rest)) for group in combinations(rest, size + 1)]

        def each_gets(group):
            jobs = set().union(*(doable[name] for name in (*group, *shares)))
            return Fraction(len(jobs) - sum(shares.values()), len(group))

        poorest = min(groups, key=each_gets)
        shares.update(dict.fromkeys(poorest, each_gets(poorest)))
    return shares


class Terms(NamedTuple):
    """What a job is worth to one doer, and what each sibling pays them for it."""
    points: int
    payments: dict[str, int]


def price(family):
    """Returns, for each job, the Terms of each sibling who can do it."""
    jobs = family.jobs()
    doable = {name: [job for job in jobs if family.can_do(name, job)] for name in family.siblings}
    scores = {name: sibling.scores for name, sibling in family.siblings.items()}
    totals = {name: sum(scores[name][job.chore] for job in doable[name]) for name in doable}
    shares = {
        day: even_shares({name: {job for job in doable[name] if job.day == day} for name in doable})
        for day in {job.day for job in jobs}
    }

    def terms(job, doer):
        points = nearest(Fraction(100 * len(doable[doer]) * scores[doer][job.chore], totals[doer]))
        today = shares[job.day]
        whole = sum(today.values())
        return Terms(points, {name: nearest(points * today[name] / whole) for name in today})

    return {job: {doer: terms(job, doer) for doer in family.candidates(job)} for job in jobs}


def balances(family, prices, chart):
    """Returns the credits that a chart leaves before refunds."""
    credits = family.credits()
    for job, doer in chart.items():
        if doer:
            for name, payment in prices[job][doer].payments.items():
                credits[name] -= payment
                credits[doer] += payment
    return credits


def new_credits(family, prices, chart):
    """Returns the credits that a chart should print."""
    jobs = []
    for job, doer in chart.items():
        if doer:
            takers = [doer] if family.keepers.get(job.chore) == doer else prices[job]
            jobs.append((doer, {name: prices[job][name].payments for name in takers}))
    credits = balances(family, prices, chart)
    for (doer, payer), amount in refunds(jobs, list(family.siblings)).items():
        credits[doer] -= amount
        credits[payer] += amount
    return credits


def refunds(jobs, names):
    """Takes each job's doer, and what everyone would pay each sibling who could do it."""
    charged, given = Counter(), Counter()
    for doer, offers in jobs:
        charged.update({(doer, n): paid for n, paid in offers[doer].items() if n not in offers})

    def shortfall(team):
        lost = sum(amount * ((doer in team) - (n in team)) for (doer, n), amount in given.items())
        for doer, offers in jobs:
            takers = [doer] if doer in team else [name for name in team if name in offers]
            if takers:
                lost -= max(sum(offers[t][n] for n in names if n not in team) for t in takers)
            else:
                lost += sum(offers[doer][name] for name in team)
        return lost

    teams = [[n for at, n in enumerate(names) if bits >> at & 1] for bits in range(1 << len(names))]
    while team := next((team for team in teams if shortfall(team) > 0), None):
        pairs = [(doer, payer) for doer in names for payer in team if doer not in team]
        unpaid, left = {pair: (charged - given)[pair] for pair in pairs}, shortfall(team)
        for pair in filter(unpaid.get, pairs):
            part = left * unpaid[pair] // sum(unpaid.values())
            given[pair] += part
            left, unpaid[pair] = left - part, 0
    return given

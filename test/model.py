"""Works out points, payments and refunds from the rules, and shares nothing with the program."""
from collections import Counter
from fractions import Fraction
from itertools import combinations


def nearest(number):
    return int(number + Fraction(1, 2))


def even_shares(doable):
    """Takes the jobs that each can do, and settles first the group that has the least to share."""
    shares = {}
    while len(shares) < len(doable):
        rest = [name for name in doable if name not in shares]
        groups = [group for size in range(len(rest)) for group in combinations(rest, size + 1)]

        def each_gets(group):
            jobs = set().union(*(doable[name] for name in (*group, *shares)))
            return Fraction(len(jobs) - sum(shares.values()), len(group))

        poorest = min(groups, key=each_gets)
        shares.update(dict.fromkeys(poorest, each_gets(poorest)))
    return shares


def price(listed, can_do, scores):
    """Returns, for each job, each candidate's points and what everyone would pay them for it."""
    names = list(scores)
    doable = {name: [job[:2] for job in listed if can_do(name, *job[:2])] for name in names}
    totals = {name: sum(scores[name][chore] for chore, _ in doable[name]) for name in names}
    shares = {
        today: even_shares({n: {chore for chore, day in doable[n] if day == today} for n in names})
        for today in {day for _, day, _ in listed}
    }

    def terms(chore, day, doer):
        points = nearest(Fraction(100 * len(doable[doer]) * scores[doer][chore], totals[doer]))
        whole = sum(shares[day].values())
        return points, {n: nearest(points * share / whole) for n, share in shares[day].items()}

    return [{n: terms(*job[:2], n) for n in names if can_do(n, *job[:2])} for job in listed]


def new_credits(listed, can_do, scores, credits, keepers):
    """Pays for each job as NOTES.md says."""
    balances, jobs = dict(credits), []
    for (chore, _, doer), terms in zip(listed, price(listed, can_do, scores)):
        if doer:
            offers = {name: payments for name, (_, payments) in terms.items()}
            jobs.append((doer, {doer: offers[doer]} if keepers.get(chore) == doer else offers))
            for name, payment in offers[doer].items():
                balances[name] -= payment
                balances[doer] += payment
    for (doer, payer), amount in refunds(jobs, list(scores)).items():
        balances[doer] -= amount
        balances[payer] += amount
    return balances


def refunds(jobs, names):
    """Takes each job's doer, and what everyone would pay each sibling who could do it."""
    charged, given = Counter(), Counter()
    for doer, offers in jobs:
        charged.update({(doer, n): paid for n, paid in offers[doer].items() if n not in offers})

    def shortfall(team):
        lost = sum(amount * ((doer in team) - (n in team)) for (doer, n), amount in given.items())
        for doer, offers in jobs:
            takers = [doer] if doer in team else [name for name in team if name in offers]
            if takers:
                lost -= max(sum(offers[t][n] for n in names if n not in team) for t in takers)
            else:
                lost += sum(offers[doer][name] for name in team)
        return lost

    teams = [[n for at, n in enumerate(names) if bits >> at & 1] for bits in range(1 << len(names))]
    while team := next((team for team in teams if shortfall(team) > 0), None):
        pairs = [(doer, payer) for doer in names for payer in team if doer not in team]
        unpaid, left = {pair: (charged - given)[pair] for pair in pairs}, shortfall(team)
        for pair in filter(unpaid.get, pairs):
            part = left * unpaid[pair] // sum(unpaid.values())
            given[pair] += part
            left, unpaid[pair] = left - part, 0
    return given

"""Holds what the program prints against the rules."""
from fractions import Fraction

from family import days_of
from model import nearest, new_credits, price


def check(output, family, after=0):
    """For a mend, `after` is the last day that's over."""
    check_owners(output.chart, family, after)
    check_loads(output, family)
    check_wishes(output, family)
    assert output.credits == new_credits(family, price(family), output.chart)
    assert sum(output.credits.values()) == sum(family.credits().values())


def check_owners(chart, family, after):
    assert list(chart) == sorted(family.jobs())
    for job, owner in chart.items():
        assert owner in (family.candidates(job) or [None]), (job, owner)
        if job.day > after and family.able_keeper(job):
            assert owner == family.able_keeper(job), (job, owner)


def load(family, chart, owner, judge):
    return sum(family.siblings[judge].scores[job.chore] for job in chart if chart[job] == owner)


def check_loads(output, family):
    chart, names = output.chart, list(family.siblings)
    views = {judge: {name: load(family, chart, name, judge) for name in names} for judge in names}

    def load_row(name):
        days_home = sum(family.is_home(name, day) for day in days_of(family.month))
        job_count = list(chart.values()).count(name)
        own, whole = views[name][name], sum(views[name].values())
        part = nearest(Fraction(100 * own, whole))
        return f"{name} {days_home} {job_count} {own} {whole} {part}%"

    assert [" ".join(row) for row in output.rows("Loads")[1:]] == list(map(load_row, names))
    assert output.rows("How heavy")[1:] == [[n, *map(str, views[n].values())] for n in names]


def check_wishes(output, family):
    chart, names = output.chart, list(family.siblings)

    def saving(name, other):
        return load(family, chart, name, name) - load(family, chart, other, name)

    def wish(name, other):
        line = f"{name} would rather have {other}'s list, which looks {saving(name, other)} lighter"
        if saving(other, name) > 0:
            line += f", and {other} wants to swap too"
        swap = {name: other, other: name}
        tied = sum(not family.can_do(swap[who], job) for job, who in chart.items() if who in swap)
        if tied:
            line += f", but age or absence ties down {tied:,} job{'s' * (tied > 1)}"
        return [line + "."]

    wishes = [wish(name, other) for name in names for other in names if saving(name, other) > 0]
    assert output.rows("Who would want") == wishes
    assert ("Nobody would want to trade lists." in output.text) == (not wishes)


def check_mend(output, family, saved, after, corrections):
    """It passes a new chart's checks, for a family in which the missed jobs never came up."""
    missed = [job for job, doer in corrections.items() if not doer]
    check(output, family.without(missed), after)
    assert output.rows("Missed") == [[str(day), chore] for chore, day in by_day(missed)]

    changes = []
    for job in by_day(saved.chart | output.chart):
        was, owner = saved.chart.get(job), output.chart.get(job)
        if job.day <= after:
            assert owner == corrections.get(job, was), job
        elif was != owner:
            changes.append([str(job.day), job.chore, f"{was or 'nobody'} to {owner or 'nobody'}"])
    assert output.rows("Changes") == changes
    assert ("\nNo job changes hands.\n" in output.text) == (not changes)


def by_day(jobs):
    return sorted(jobs, key=lambda job: (job.day, job.chore))


def check_wastes(wastes, most, most_on_average):
    """Takes the `costs.waste` of several charts."""
    assert max(wastes) <= most and sum(wastes) / len(wastes) <= most_on_average, wastes

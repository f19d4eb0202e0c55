"""A family's month, as its files give it.

In all of the scripts, a chart is a dict that has the owner of each Job, or None for one that's
flagged. Its jobs are in order, so a chore's turns are adjacent.
"""
import calendar
from dataclasses import dataclass, field, replace
from datetime import date
from typing import NamedTuple


class Job(NamedTuple):
    chore: str
    day: int


@dataclass
class Chore:
    days: list[int]
    min_age: int = 0


@dataclass
class Sibling:
    born: date
    scores: dict[str, int]
    away: list[date] = field(default_factory=list)
    credit: int = 0


@dataclass
class Family:
    month: date
    siblings: dict[str, Sibling]
    chores: dict[str, Chore]
    keepers: dict[str, str] = field(default_factory=dict)  # It's by the name of the chore.

    def jobs(self):
        return [Job(name, day) for name, chore in self.chores.items() for day in chore.days]

    def is_home(self, name, day):
        return self.month.replace(day=day) not in self.siblings[name].away

    def can_do(self, name, job):
        born = self.siblings[name].born
        birthday = born.replace(year=born.year + self.chores[job.chore].min_age)
        return birthday <= self.month.replace(day=job.day) and self.is_home(name, job.day)

    def candidates(self, job):
        return [name for name in self.siblings if self.can_do(name, job)]

    def able_keeper(self, job):
        keeper = self.keepers.get(job.chore)
        return keeper if keeper and self.can_do(keeper, job) else None

    def credits(self):
        return {name: sibling.credit for name, sibling in self.siblings.items()}

    def carry_over(self, credits):
        for name, credit in credits.items():
            self.siblings[name].credit = credit

    def with_keepers(self, keepers):
        return replace(self, keepers=keepers)

    def without(self, jobs):
        chores = {
            name: replace(chore, days=[day for day in chore.days if Job(name, day) not in jobs])
            for name, chore in self.chores.items()
        }
        return replace(self, chores=chores)


def days_of(month):
    return range(1, calendar.monthrange(month.year, month.month)[1] + 1)

"""Writes households to time the program on, each in a folder of its own.

    python3 bench/households.py tmp/load
    stet profile tmp/old tmp/main --in-turns -- tmp/load/busy/* --searches 4096

`small` and `busy` are the usual load. The rest show whether an edit has slowed an unusual one.
"""
import random
import sys
from pathlib import Path

BIRTHS = {"Ann": "2010-05-14", "Ben": "2012-09-02", "Cleo": "2015-08-17", "Dev": "2018-11-30"}
WEEKDAYS = "mon tue wed thu fri sat sun".split()


def any_chore(rng, weights):
    """Returns when a chore comes up and who may do it, and about how many jobs that makes."""
    kind = rng.choices(["daily", "weekdays", "weekly", "once"], weights)[0]
    if kind == "daily":
        days, jobs = "daily", 31
    elif kind == "once":
        days, jobs = str(rng.randint(1, 31)), 1
    else:
        count = rng.randint(2, 5) if kind == "weekdays" else 1
        days, jobs = " ".join(rng.sample(WEEKDAYS, count)), count * 31 / 7
    age = f" age {rng.choice([9, 10, 10, 12, 12, 14])}" if rng.random() < 0.6 else ""
    return days + age, jobs


def any_chores(rng, count, job_count):
    """Returns chores that make about `job_count` jobs. Over half of them have an age limit."""
    weights = [3, 3, 2, 2] if job_count / count < 17 else [5, 3, 1, 1]
    while True:
        chores, jobs = zip(*(any_chore(rng, weights) for _ in range(count)))
        limited = sum("age" in chore for chore in chores)
        if abs(sum(jobs) - job_count) < 0.03 * job_count and limited > count / 2:
            return chores


def write(name, chore_count, job_count, siblings=4, credit=300, scores=range(1, 11)):
    rng, folder = random.Random(name), Path(sys.argv[1], name)
    folder.mkdir(parents=True, exist_ok=True)
    house = ["month 2027-03"]
    for sibling, born in list(BIRTHS.items())[:siblings]:
        house.append(f"sibling {sibling} born {born}")
        house.append(f"credit {sibling} {rng.randint(-credit, credit)}")
        first = rng.randint(1, 25)
        last = first + rng.randint(0, 6)
        sheet = [f"sheet {sibling}", f"away 2027-03-{first:02} to 2027-03-{last:02}"]
        sheet += [f"score c{i} {rng.choice(scores)}" for i in range(chore_count)]
        (folder / sibling).write_text("\n".join(sheet) + "\n")
    house += [f"chore c{i} {days}" for i, days in enumerate(any_chores(rng, chore_count, job_count))]
    # This name sorts first, so FOLDER/* is a whole command line.
    (folder / "0-household").write_text("\n".join(house) + "\n")


write("small", 10, 150)
write("busy", 30, 600)
write("tiny", 1, 4.4)
write("two", 10, 150, siblings=2)
write("loud", 10, 150, scores=[1, 10, 100, 1000, 10_000])
write("indebted", 10, 150, credit=200_000)
write("huge", 300, 6000)

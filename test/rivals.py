#!/usr/bin/env python3
"""Runs the built program on households whose best chart is plain to see.

The siblings take turns to be the one who minds a chore least, and each should get just those.
"""
import os
import re
import subprocess
from pathlib import Path


def check(names, saturdays, least, small_count, options, load_row, others_load):
    big = [(f"big{at + 1}", days, at, least, 100) for at, days in enumerate(saturdays)]
    small = [(f"small{at + 1}", [at % 14 + 1, at % 14 + 15], at, 1, 5) for at in range(small_count)]
    house = ["month 2027-02"]
    house += [f"sibling {name} born {2010 + who}-01-01" for who, name in enumerate(names)]
    sheets = {name: [f"sheet {name}"] for name in names}
    lists = {(day, name): [] for day in range(1, 29) for name in names}
    for chore, days, at, low, high in big + small:
        owner = names[at % len(names)]
        house.append(f"chore {chore} {days[0]} {days[1]}")
        for name in names:
            sheets[name].append(f"score {chore} {low if name == owner else high}")
        for day in days:
            lists[day, owner].append(chore)
    for file, lines in {"house": house, **sheets}.items():
        Path(file).write_text("\n".join(lines) + "\n")

    command = [os.environ["PROGRAM"], "house", *names, *options]
    result = subprocess.run(command, capture_output=True, text=True)
    assert (result.returncode, result.stderr) == (0, ""), result
    chart, loads, views, trades, credits = (
        [re.split(r"  +", line) for line in section.splitlines()]
        for section in result.stdout.split("\n\n")
    )
    days = [[", ".join(lists[day, name]) or "-" for name in names] for day in range(1, 29)]
    assert [row[-len(names) :] for row in chart[2:]] == days, result.stdout
    assert loads[2:] == [[name, *load_row.split()] for name in names]
    own_load = load_row.split()[2]
    assert views[2:] == [[a] + [own_load if a == b else others_load for b in names] for a in names]
    assert trades == [["Nobody would want to trade lists."]]
    assert credits[1:] == [[f"credit {name} 0"] for name in names]


EARLY, LATE = [6, 20], [13, 27]
for options in [], ["--seed", "2", "--searches", "64", "--plain"]:
    saturdays = [EARLY, EARLY, LATE, LATE, EARLY, EARLY]
    check(["Ann", "Ben"], saturdays, 40, 20, options, "28 26 260 960 27%", "700")

saturdays = [EARLY] * 4 + [LATE] * 4
check(["Ann", "Ben", "Cleo", "Dev"], saturdays, 45, 32, ["--seed", "3"], "28 20 196 1636 12%", "480")

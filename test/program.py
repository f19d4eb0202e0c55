"""Runs the built program on a family, and reads what it prints."""
import os
import re
import subprocess


def run(month, born, chores, scores, away, credits, options, more_lines=()):
    with open("house", "w") as house:
        print(f"month {month:%Y-%m}", file=house)
        for name in born:
            print(f"sibling {name} born {born[name]}\ncredit {name} {credits[name]}", file=house)
        for chore, (days, age) in chores.items():
            print("chore", chore, *days, "age", age, file=house)
        house.writelines(f"{line}\n" for line in more_lines)
    for name in born:
        with open(name, "w") as sheet:
            print("sheet", name, file=sheet)
            sheet.writelines(f"away {day}\n" for day in away[name])
            sheet.writelines(f"score {chore} {score}\n" for chore, score in scores[name].items())
    return subprocess.check_output([os.environ["PROGRAM"], "house", *born, *options], text=True)


def keeps_lines(keepers):
    return [f"keeps {name} {chore}" for chore, name in keepers.items()]


def rows(output, title):
    """Returns the cells of each line of the section that begins with the title."""
    for section in output.strip().split("\n\n"):
        if section.startswith(title):
            lines = re.sub(r"\n(Mon|Tue|Wed|Thu|Fri|Sat|Sun) +", "\n", section).split("\n")
            return [re.split(r"  +", line) for line in lines[1:]]
    return []


def read_chart(output, month, born, chores, away):
    """Returns each job's chore, day and owner, and a function that says who can do a job."""

    def can_do(name, chore, day):
        birthday = born[name].replace(year=born[name].year + chores[chore][1])
        return birthday <= month.replace(day=day) not in away[name]

    listed = [(chore, int(day), None) for day, chore, _ in rows(output, "Flagged")]
    for day, *cells in rows(output, "Chores")[1:]:
        for name, cell in zip(born, cells, strict=True):
            if cell not in ("-", "(away)"):
                listed += [(chore, int(day), name) for chore in cell.split(", ")]
    return listed, can_do


def read(output, family):
    month, born, chores, _, away, _ = family
    listed, can_do = read_chart(output, month, born, chores, away)
    return sorted(listed), can_do

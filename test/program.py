"""Runs the built program on a family, and reads what it prints."""
import os
import re
import subprocess
from pathlib import Path

from family import Job


def run(family, *options):
    return launch(family, {}, options)


def run_mend(family, saved, after, *options, corrections={}):
    """`saved` is an earlier Output. `corrections` has who did a job, or None if it was missed."""
    Path("saved").write_text(saved.text)
    return launch(family, corrections, ["--mend", "saved", "--after", after, *options])


def launch(family, corrections, options):
    write("house", household_lines(family, corrections))
    for name, sibling in family.siblings.items():
        write(name, sheet_lines(name, sibling))
    command = [os.environ["PROGRAM"], "house", *family.siblings, *map(str, options)]
    result = subprocess.run(command, capture_output=True, text=True)
    assert (result.returncode, result.stderr) == (0, ""), result
    return Output(result.stdout)


def write(file, lines):
    Path(file).write_text("".join(f"{line}\n" for line in lines))


def household_lines(family, corrections):
    yield f"month {family.month:%Y-%m}"
    for name, sibling in family.siblings.items():
        yield f"sibling {name} born {sibling.born}"
        yield f"credit {name} {sibling.credit}"
    for name, chore in family.chores.items():
        yield f"chore {name} {' '.join(map(str, chore.days))} age {chore.min_age}"
    for chore, name in family.keepers.items():
        yield f"keeps {name} {chore}"
    for (chore, day), doer in corrections.items():
        yield f"did {doer} {chore} {day}" if doer else f"missed {chore} {day}"


def sheet_lines(name, sibling):
    yield f"sheet {name}"
    yield from (f"away {day}" for day in sibling.away)
    yield from (f"score {chore} {score}" for chore, score in sibling.scores.items())


class Output:
    def __init__(self, text):
        self.text = text
        self.sections = text.strip().split("\n\n")
        self.chart = self.read_chart()
        self.credits = {name: int(n) for name, n in re.findall(r"credit (\w+) (\S+)", text)}

    def rows(self, title):
        """Returns the cells of each line of the section that begins with the title."""
        for section in self.sections:
            if section.startswith(title):
                lines = re.sub(r"\n(Mon|Tue|Wed|Thu|Fri|Sat|Sun) +", "\n", section).split("\n")
                return [re.split(r"  +", line) for line in lines[1:]]
        return []

    def read_chart(self):
        listed = [(Job(chore, int(day)), None) for day, chore, _ in self.rows("Flagged")]
        (_, *names), *days = self.rows("Chores")
        for day, *cells in days:
            for name, cell in zip(names, cells, strict=True):
                if cell not in ("-", "(away)"):
                    listed += [(Job(chore, int(day)), name) for chore in cell.split(", ")]
        chart = dict(sorted(listed, key=lambda entry: entry[0]))
        assert len(chart) == len(listed), f"a job is listed twice in\n{self.text}"
        return chart

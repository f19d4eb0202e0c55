# Reviews

## 2027-01-08, at ae94a97
Two bugs, neither of which gives a job to someone who can't do it, or loses credit.

### Bugs
**1. Two siblings who hate a few chores can get a chart that's a tenth heavier for both than another seed's.** In March 2027, Ann and Ben are both born on 2010-01-01, and have no days away, credits, age limits or kept chores.

| Chore | Days | Ann | Ben |
|-|-|-|-|
| table | daily | 2 | 5 |
| cat | daily | 1 | 9 |
| dishes | daily | 5 | 3 |
| sweep | mon wed fri | 5 | 1 |
| cook | mon tue wed thu fri | 7 | 7 |
| trash | tue fri | 3 | 3 |
| laundry | wed sun | 6 | 6 |
| vacuum | sat | 50 | 100 |
| bathroom | sat | 2 | 2 |
| oven | 13 | 6 | 100 |
| windows | 6 20 | 50 | 100 |

- Right: about what `--seed 4`, 7 and 10 give. Ann has the oven, the loads are 388 and 655, and the credits are 21 and -21. That costs 2% more than the floor in test/costs.py. Rule 8 in NOTES.md promises a good chart without trying other seeds, and the tests allow at most 10% above the floor.
- Got, with no options: Ben has the oven, which he scores 100 and Ann 6. The loads are 425 and 718, so both do over 9% more, and the credits are no more even, at 22 and -22. That's 12.7% above the floor. `--tries 4096` gives the same loads, and `--searches 4096` still gives Ben the oven.
- How often: I drew families with these chores, in which each scores one to three of vacuum, bathroom, oven and windows 50 or 100, and the rest 1 to 10. The default chart cost over 5% more than the best of seeds 2 to 4 for 25 of 1,800 families of two, and 20% more at worst. That happened for 1 of 300 families of three, and none of 300 of four.

**2. A saved chart with an ordinary note on it can't be mended.** Save the example's output, add any one of these lines, and mend it with `--after 14`.

| Line | Where | Got, with exit 1 and no chart |
|-|-|-|
| `Chores for the kids - keep on the fridge` | above the title | `there's more than one chart in it` |
| `Chores for Grandma are paid extra.` | at the end of the file | the same |
| `Sun cream is in the hall` | just below the table's last row | `its table goes on past the month's last day` |

Right: the same mend as without the line. NOTES.md allows "any text before its title and after its table, but not a second chart", and none of these is a chart or a row.

### For the owner to decide
- **A kept chore can leave a debt that grows for ever, and not only for a small child.** NOTES.md's open question is as it says: the child of four owes 1,680 after February. But take two teenagers with a daily cat that Ann keeps, and daily dishes. Ann scores both 5, and Ben scores the cat 10 and the dishes 2. He does the dishes every day, and owes 924 after February. No chart can work that off, and nothing warns of it.
- **A keeper can be paid what they like.** Add `keeps Cleo cat` to the example, and let her score the cat 20 and not 1. She gets no other job, and ends with 1,933 in credit, while the others owe 479 to 742 each. Without the line, the same scores leave everyone within 31 of 0.
- **A saved chart that's cut short inside its very last cell is accepted.** Cut the example's after `dis`, in the row for the 28th, and mend it with `--after 14`. "Changes" has `dis  Dev to nobody` and `dishes  nobody to Dev`, though Dev had the dishes all along. A cut anywhere earlier is refused. It looks just like a chore that was dropped, so I don't count it as a bug.
- **Two likely slips pass in silence,** as NOTES.md says. With 2026 for 2027 in Ann's `away` line, she gets jobs on her days away. And `keeps Dev cook`, for a child who is too young all month, changes nothing.

### Tried, and found sound
- 2,500 odd households of one to four, new and mended, with `keeps`, `did` and `missed`, birthdays in the month, whole months away, and the largest scores and credits. None panicked, `--plain` always agreed, and the keepers, the past and "Changes" were right. The 1,762 that test/families.py can price had its loads, wishes and credits.
- 1,800 drawn families of two to four, with and without keepers. None had a job move in a mend with nothing changed. In the 1,000 that I gave two more days away, about 0.4 jobs moved beyond those that must.
- 160 families with no keepers, each for 18 months, ended with no credit over 1,500 either way.
- Names with commas, emoji, odd spaces or the files' own keywords, saved and read back. No chores, the years 0 and 9999, byte order marks, CR LF, Latin-1 and wrong `keeps` lines.
- A saved chart that's piped in, linked, doubled, or cut at every byte of its table. Sheets that are repeated, joined or reordered, and a full disk.
- 6,000 jobs take 1.1 s new, and 1.4 s mended.

## 2027-01-08, at 1081888
This one looked at small children and refunds, small households with ordinary scores, and the options. It found one new bug. The code hasn't changed since the review above, so its two are still open.

### Bug
**A small child can be given no job at all and a large debt, while a brother does her only chore, which he hates.** All scores are from 1 to 10, and nobody is away.

    month 2027-03
    sibling Ann born 2011-01-01
    sibling Ben born 2018-01-01
    sibling Cleo born 2023-01-01
    chore toys sat
    chore cook daily age 12
    chore dishes daily age 8

| Scores | toys | cook | dishes |
|-|-|-|-|
| Ann | 4 | 10 | 2 |
| Ben | 10 | 1 | 2 |
| Cleo | 2 | 3 | 9 |

- Right: Cleo has the toys on most Saturdays, or all. Adding `keeps Cleo toys` shows such a chart, which differs only in those four jobs. Ben's load is 62, and the credits are 0, -90 and 90. SPEC.md says that the search favors even burdens, and README.md that a chart costs the squares of "the credits that it leaves", plus its work and its long runs. This chart is far more even, has less work, and has just as many turns in long runs.
- Got, with no options: Ben has the toys on all four Saturdays, and a load of 102. Cleo has no job, and **the credits are 0, 658 and -658**. By README.md's cost, that's 45% more. Seeds 2 and 3, `--searches 4096`, `--tries 4096` and `--plain` give the same credits.
- It doesn't right itself. With the credits carried forward, Cleo owes 938 after April, 1,136 after July and 1,010 after December. README.md says that small children's debts don't grow if no chore is kept.
- A mend undoes the good chart. Save it, take out the `keeps` line, and mend it with `--after 0`. All four jobs move from Cleo to Ben, and she owes 658 again.
- How often: I drew 1,000 families aged 16, 9 and 4, or 16, 13, 9 and 4, with three to six chores, of which the youngest can do one. For 7, the chart cost over 5% more than with her keeping it. This was the worst.

### For the owner to decide
- **A small child can also run up a lasting debt just so that their runs are broken.** Ann (born 2011-01-01) and Ben (2023-01-01) have `cat daily`, `toys mon tue wed thu fri` and `cook daily age 12`. She scores those 1, 7 and 10, and he 1, 8 and 1. From January 2027 he owes 220, 394, 501 and 637, and then about 660 for the rest of the year. He'd owe nothing if he had the cat and the toys every time. That may be a fair price for days off, but README.md's sentence on small children's debts is too strong here too. Of 2,000 drawn families with a child of four, 19 left that child owing 300 or more after a year.
- **A sibling can raise their pay after the work is done.** A mend prices the days that are over by today's sheets. Save the example's chart, change Ann's score for cooking from 3 to 10, and mend it with `--after 28`. It says "No job changes hands", and her credit goes from -18 to 676, while the others owe 208 to 239 each. README.md calls these the true credits, and the sheets are private.
- **A mend accepts an earlier `--after` than the last mend's.** Mend the example with `--after 14`, `did Dev cat 2 3 4 5` and `missed table 1 2 3`. Then take out those lines, and mend the result with `--after 0`. Two of Dev's days go to Ben, and the missed jobs get owners. "Changes" does list them.
- **A wrong year of birth passes in silence.** In the example, Ann gets no job if she's born in 2110, and Dev gets 38 if he's two months old.

### Tried, and found sound
- 2,940 families of two to four teenagers, with two to nine chores and scores from 1 to 10. In 1,500 of them, all agree that a daily chore is the worst, and none of those had a run of more than three. Each kind averaged under 2% above the floor in test/costs.py. Only two charts were over 10% above it, at about 12%, and both had just eight jobs.
- 1,000 families with small children, some of them away every weekend, on weekdays or for half of the month, each for 24 months with `--searches 64`. None panicked, and no credit ended over 1,200 either way.
- 3,000 families with small children had just the credits that test/families.py works out. Listing the siblings in another order moved its answer for the same chart by at most 8 points.
- The example's charts from five other seeds, mended with the default seed and nothing changed, moved no job.
- About 45 wrong or odd options, orders of files, numbers and dates. Each was read sensibly or refused with the right exit code, apart from the years of birth above. A comma with no space after it, typed into a saved chart's cell, shows up under "Changes".

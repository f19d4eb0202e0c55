# Reviews

## 2027-01-08, at ae94a97
Two bugs, neither of which gives a job to someone who can't do it, or loses credit.

### Bugs
**1. Two siblings who hate a few chores can get a chart that's a tenth heavier for both than another seed's.** In March 2027, Ann and Ben are both born on 2010-01-01, and have no days away, credits, age limits or kept chores.

| Chore | Days | Ann | Ben |
|-|-|-|-|
| table | daily | 2 | 5 |
| cat | daily | 1 | 9 |
| dishes | daily | 5 | 3 |
| sweep | mon wed fri | 5 | 1 |
| cook | mon tue wed thu fri | 7 | 7 |
| trash | tue fri | 3 | 3 |
| laundry | wed sun | 6 | 6 |
| vacuum | sat | 50 | 100 |
| bathroom | sat | 2 | 2 |
| oven | 13 | 6 | 100 |
| windows | 6 20 | 50 | 100 |

- Right: about what `--seed 4`, 7 and 10 give. Ann has the oven, the loads are 388 and 655, and the credits are 21 and -21. That costs 2% more than the floor in test/costs.py. Rule 8 in NOTES.md promises a good chart without trying other seeds, and the tests allow at most 10% above the floor.
- Got, with no options: Ben has the oven, which he scores 100 and Ann 6. The loads are 425 and 718, so both do over 9% more, and the credits are no more even, at 22 and -22. That's 12.7% above the floor. `--tries 4096` gives the same loads, and `--searches 4096` still gives Ben the oven.
- How often: I drew families with these chores, in which each scores one to three of vacuum, bathroom, oven and windows 50 or 100, and the rest 1 to 10. The default chart cost over 5% more than the best of seeds 2 to 4 for 25 of 1,800 families of two, and 20% more at worst. That happened for 1 of 300 families of three, and none of 300 of four.

**2. A saved chart with an ordinary note on it can't be mended.** Save the example's output, add any one of these lines, and mend it with `--after 14`.

| Line | Where | Got, with exit 1 and no chart |
|-|-|-|
| `Chores for the kids - keep on the fridge` | above the title | `there's more than one chart in it` |
| `Chores for Grandma are paid extra.` | at the end of the file | the same |
| `Sun cream is in the hall` | just below the table's last row | `its table goes on past the month's last day` |

Right: the same mend as without the line. NOTES.md allows "any text before its title and after its table, but not a second chart", and none of these is a chart or a row.

### For the owner to decide
- **A kept chore can leave a debt that grows for ever, and not only for a small child.** NOTES.md's open question is as it says: the child of four owes 1,680 after February. But take two teenagers with a daily cat that Ann keeps, and daily dishes. Ann scores both 5, and Ben scores the cat 10 and the dishes 2. He does the dishes every day, and owes 924 after February. No chart can work that off, and nothing warns of it.
- **A keeper can be paid what they like.** Add `keeps Cleo cat` to the example, and let her score the cat 20 and not 1. She gets no other job, and ends with 1,933 in credit, while the others owe 479 to 742 each. Without the line, the same scores leave everyone within 31 of 0.
- **A saved chart that's cut short inside its very last cell is accepted.** Cut the example's after `dis`, in the row for the 28th, and mend it with `--after 14`. "Changes" has `dis  Dev to nobody` and `dishes  nobody to Dev`, though Dev had the dishes all along. A cut anywhere earlier is refused. It looks just like a chore that was dropped, so I don't count it as a bug.
- **Two likely slips pass in silence,** as NOTES.md says. With 2026 for 2027 in Ann's `away` line, she gets jobs on her days away. And `keeps Dev cook`, for a child who is too young all month, changes nothing.

### Tried, and found sound
- 2,500 odd households of one to four, new and mended, with `keeps`, `did` and `missed`, birthdays in the month, whole months away, and the largest scores and credits. None panicked, `--plain` always agreed, and the keepers, the past and "Changes" were right. The 1,762 that test/families.py can price had its loads, wishes and credits.
- 1,800 drawn families of two to four, with and without keepers. None had a job move in a mend with nothing changed. In the 1,000 that I gave two more days away, about 0.4 jobs moved beyond those that must.
- 160 families with no keepers, each for 18 months, ended with no credit over 1,500 either way.
- Names with commas, emoji, odd spaces or the files' own keywords, saved and read back. No chores, the years 0 and 9999, byte order marks, CR LF, Latin-1 and wrong `keeps` lines.
- A saved chart that's piped in, linked, doubled, or cut at every byte of its table. Sheets that are repeated, joined or reordered, and a full disk.
- 6,000 jobs take 1.1 s new, and 1.4 s mended.

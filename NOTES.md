# Notes

## Rules that must always hold
1. Every time that a chore comes up, exactly one person has it, who is home and old enough. It's flagged instead only if nobody can do it.
2. The same files, options and seed give the same chart, and the plain version gives that chart too.
3. Credit is never made or lost: what one sibling gains, the others owe. Nobody owes for a day when they were away.
4. Siblings who between them do every job that age, absence and other keepers leave open to them lose no credit, taken together.
5. Nobody gets a lighter month by multiplying all of their scores.
6. The loads and the trades that are printed are true, by each person's own scores.
7. A family that hates a few chores gets a good chart without trying other seeds or options. It needn't be the best one.
8. Handing jobs over after the search never leaves the printed credits less even than the search's chart would have.
9. A kept chore's job goes to its keeper whenever they're home and old enough, unless its day is over. It's never handed to someone else just to even the loads or to break a run. Who keeps what changes no job's points or shares, and no load or wish to trade.
10. Every rule that holds for a new chart holds for a mended one.
11. Mending never changes who did a job on a day that's over, except as `did` and `missed` say. "Changes" lists exactly the coming jobs that changed hands.
12. A note before a saved chart's title or after its table never changes a mend.

## Other rules
These are the ones that neither SPEC.md nor README.md gives. Those marked (owner) have been settled by the owner, and the rest are the program's own.

### Shares, credits and refunds
- Each day's jobs are split equally among those who are home, unless there aren't enough that a younger one is old enough for. So days away aren't made up, and a week at camp leaves no debt (owner). Someone who is home alone earns no credit.
- A refund is just what some siblings would lose over the month even by taking every job that they can. It comes out of what they paid for jobs that they couldn't do, the same fraction of each, and old debts stand. So older siblings and keepers may go partly unpaid. A job that's with its keeper counts as one that nobody else can do, even on a day that's over, and a kept chore's job that someone else has counts like any other (owner).
- Scores are taken at their word. A huge score for a chore that only its owner can do may spare them every other job that month. One for a rare chore that anyone can do may hand them most of the rest (owner).
- A sheet that scores everything 0 counts as minding every job equally.
- Credits needn't add up to 0. One that grows past a billion either way is printed as it is, and next month's file is refused until someone lowers it (owner).

### The chart
- Burdens are evened over the month and not over each day, so one person may have several jobs on a day when another has none.
- A run counts turns at a chore, so three Saturdays in a row is as long as three days in a row. A flagged turn ends a run, and runs don't carry over between months.
- Giving the youngest all of their one chore is never both more even and over 5% cheaper, by the printed credits (owner).
- A wish to trade is shown even if age or absence rules the trade out, and then it says so.
- The warning that a run will be slow names nobody and gives no score, and a run with `--plain` gets none. It always blames a very large score or credit, though it has been seen at 21,700 ordinary jobs (owner).

### The files
- A February 29 birthday falls on March 1 in other years.
- A chore comes up at most once a day, so one that's done twice needs two names. One on a day that the month doesn't have is refused.
- Days away outside the month are ignored, so a sheet can be used again.
- A keeper who is too young all month is accepted (owner).
- A score is at most 4,294,967,295.
- Names are case-sensitive, and a sibling's `credit` line comes after their `sibling` line.
- A line, and so a comment, ends at any of Unicode's line breaks, such as a lone carriage return.

### Mending
- A job that's over is a mistake if its doer couldn't have done it, even if nobody else could either. It's flagged only if it has no doer.
- `did` may name someone other than the chore's keeper. `did` and `missed` take numbers, and not `daily` or weekdays. A day that's twice on one line names its job twice.
- A saved chart knows a chore by its name, so one that's renamed is dropped and new.
- A saved chart's columns needn't line up, as long as there are two spaces between them. Only the line right below the month's last row can be an extra row, since the lists under the table have lines of the same shape.

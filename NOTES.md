# Notes

## Open questions
- **Should work be spared when a debt would be refunded anyway?** If a keeper scores their chore far above the rest, the searches give the others the jobs that they hate most, to earn back what they pay. Refunds would cover that debt, so a much lighter chart may be about as even. Handovers seldom reach it, since none may make the credits less even, however slightly.
- **Is a family with keepers and refunds an ordinary one, for mending?** In about 1 in 2,000 drawn families with keepers, a mend moves a job though nothing has changed. Always moving it back would sometimes make the credits less even, against rule 15, so it stays moved.

## Rules that must always hold
1. Every time that a chore comes up, exactly one person has it. It's flagged instead only if nobody can do it.
2. Nobody gets a job while they're away, or too young for it.
3. The same files, options and seed give the same chart, and the plain version gives that chart too.
4. Credit is never made or lost: what one sibling gains, the others owe. Nobody owes for a day when they were away.
5. Nobody gets a lighter month by multiplying all of their scores.
6. The loads and the trades that are printed are true, by each person's own scores.
7. Siblings who between them do every job that age, absence and other keepers leave open to them lose no credit, taken together.
8. A family that hates a few chores gets a good chart without trying other seeds or options. It needn't be the best one.
9. Mending never changes who did a job on a day that's over, except as `did` and `missed` say.
10. "Changes" lists exactly the coming jobs that changed hands.
11. Every rule that holds for a new chart holds for a mended one.
12. A kept chore's job goes to its keeper whenever they're home and old enough, unless its day is over. It's never handed to someone else just to even the loads or to break a run.
13. Who keeps what changes no job's points or shares, and no load or wish to trade.
14. A note before a saved chart's title or after its table never changes a mend.
15. Handing jobs over after the search never leaves the printed credits less even than the search's chart would have.

## Other rules
The owner has settled these:
- Days away aren't made up. Each day's jobs are split among those who are home, so a week at camp leaves no debt.
- A younger sibling has an equal share, unless there aren't enough jobs that they're old enough for.
- The young don't owe for work that they couldn't have made up for, so their older siblings go unpaid for it.
- For refunds, a job that's with its chore's keeper counts as one that nobody else can do, even on a day that's over. So a keeper may go partly unpaid. A kept chore's job that someone else has counts like any other.
- A small child may get their one chore every day, when it takes that to do their share.
- Giving the youngest all of their one chore is never both more even and over 5% cheaper, by the printed credits.
- Each sheet is scaled so that its owner's average job is worth 100 points.
- Scores are taken at their word. A huge score for a chore that only its owner can do may spare them every other job that month. One for a rare chore that anyone can do may hand them most of the rest.
- "How heavy each list looks" is printed, even though a list of one job shows everyone's score for it.
- One to four siblings are accepted, and a fifth is refused.
- A credit that grows past a billion is printed as it is, and next month's file is refused until someone lowers it.
- A lopsided score is accepted. The warning that the run will be slow names nobody and gives no score, and a run with `--plain` gets none.
- The warning always blames a very large score or credit, even for a household of about 30,000 ordinary jobs.
- With default options and an ordinary family, a mend moves no job if nothing has changed. Two more days away move on average at most two jobs beyond those that must move. Mending is about as fast as making a chart.
- A job whose keeper is away or too young is searched like any other, and is flagged only if nobody can do it. A keeper who is too young all month is accepted.
- A chore can't be named `-` or `(away)`, since that looks like an empty cell of the table.

The rest are the program's own:
- Burdens are evened over the month and not over each day, so one person may have several jobs on a day when another has none.
- A run counts turns at a chore, so three Saturdays in a row is as long as three days in a row. A flagged turn ends a run, and runs don't carry over between months.
- Whoever does a job is paid its points, by their own scores, by the others who are home, in proportion to their shares of that day. So someone who is home alone earns no credit.
- If some siblings would lose credit over the month even by taking every job that they can, they're refunded that much. It comes out of what they paid the others for jobs that they couldn't do, the same fraction of each. Old debts stand.
- A sheet that scores everything 0 counts as minding every job equally.
- A wish to trade is shown even if age or absence rules the trade out, and then it says so. A tie is no wish.
- If searches tie, the earliest one's chart is kept.
- A February 29 birthday falls on March 1 in other years.
- A chore on a day that the month doesn't have is refused. Days away outside the month are ignored, so a sheet can be used again.
- A chore comes up at most once a day. One that's done twice needs two names.
- A score is at most 4,294,967,295, and a credit at most a billion either way. Credits needn't add up to 0.
- Names are case-sensitive, and a sibling's `credit` line comes after their `sibling` line.
- A line, and so a comment, ends at any of Unicode's line breaks, such as a lone carriage return.
- A job that's over is a mistake if its doer couldn't have done it, even if nobody else could either. It's flagged only if it has no doer.
- A `keeps` line moves no job on the days that are over. Those stay with whoever did them, and `did` may name someone other than the keeper.
- `did` and `missed` take numbers, and not `daily` or weekdays. A day that's twice on one line names its job twice.
- A saved chart knows a chore by its name, so one that's renamed is dropped and new.
- Only the line right below the month's last row can be an extra row, since the lists under the table have lines of the same shape.
- A saved chart's columns needn't line up, as long as there are two spaces between them.

# Notes

## Open questions
- **Do days away have to be made up?** The spec asks for even burdens, and doesn't say over what. Here they don't: each day's jobs are split among those who are home, so a week at camp leaves no debt.
- **Should a younger sibling do less?** Here, only when there aren't enough jobs that they're old enough for. Otherwise an 8-year-old has the same share as a 16-year-old.
- **Should the young owe for work that they couldn't have made up for?** Here they don't, so their older siblings go unpaid for it. Otherwise the debt grows for years, and a child is given nearly every job once they're old enough.
- **Should a small child get their one chore every day?** Here they may, when it takes that to do their share, since even burdens outweigh long runs. The alternative is a smaller share.
- **How do two people's scores compare?** Each sheet is scaled so that its owner's average job is worth 100 points. So scoring everything high gains nothing.
- **Are scores taken at their word?** Here they are. A sibling who gives a huge score to a chore that only they can do may be spared every other job that month. One who gives it to a rare chore that anyone can do may be handed most of the rest, which they seem not to mind. A parent who doubts the sheets should agree on a scale, such as 1 to 10.
- **How private are the scores?** "How heavy each list looks" adds up each sibling's scores for every list, so a list of one job shows everyone's score for it. The alternative is to print only each person's own load, and who would trade.
- **What if a credit grows past a billion?** It's printed as it is, and next month's file is refused until someone lowers it. That takes a credit that was already close to the limit.
- **Is four a limit?** The spec has four siblings. One to four are accepted, and a fifth is refused.

## Rules that must always hold
1. Every time that a chore comes up, exactly one person has it. It's flagged instead only if nobody can do it.
2. Nobody gets a job while they're away, or too young for it.
3. The same files, options and seed give the same chart, and the plain version gives that chart too.
4. Credit is never made or lost: what one sibling gains, the others owe. Nobody owes for a day when they were away.
5. Nobody gets a lighter month by multiplying all of their scores.
6. The loads and the trades that are printed are true, by each person's own scores.
7. Nobody owes for being too young: siblings who between them do every job that they can lose no credit, taken together.
8. A family that hates a few chores gets a good chart without trying other seeds or options. It needn't be the best one.

## Other rules
- Burdens are evened over the month and not over each day, so one person may have several jobs on a day when another has none.
- A run counts turns at a chore, so three Saturdays in a row is as long as three days in a row. A flagged turn ends a run, and runs don't carry over between months.
- Whoever does a job is paid its points, by their own scores, by the others who are home, in proportion to their shares of that day. So someone who is home alone earns no credit.
- If some siblings would lose credit over the month even by taking every job that they can, they're refunded that much. It comes out of what they paid the others for jobs that they were too young for, the same fraction of each. Old debts stand.
- A sheet that scores everything 0 counts as minding every job equally.
- A wish to trade is shown even if age or absence rules the trade out, and then it says so. A tie is no wish.
- If searches tie, the earliest one's chart is printed.
- A February 29 birthday falls on March 1 in other years.
- A chore on a day that the month doesn't have is refused. Days away outside the month are ignored, so a sheet can be used again.
- A chore comes up at most once a day. One that's done twice needs two names.
- A score is at most 4,294,967,295, and a credit at most a billion either way. Credits needn't add up to 0.
- The warning that a run will be slow names nobody and gives no score. A run with `--plain` gets none.
- Names are case-sensitive, and a sibling's `credit` line comes after their `sibling` line.
- A line, and so a comment, ends at any of Unicode's line breaks, such as a lone carriage return.

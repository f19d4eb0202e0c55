# Notes

## Open questions
- **Do days away have to be made up?** The spec asks for even burdens, and doesn't say over what. Here they don't: each day's jobs are split among those who are home, so a week at camp leaves no debt.
- **Should a younger sibling do less?** Here, only when there aren't enough jobs that they're old enough for. Otherwise an 8-year-old has the same share as a 16-year-old.
- **How do two people's scores compare?** Each sheet is scaled so that its owner's average job is worth 100 points. So scoring everything high gains nothing.
- **Is four a limit?** The spec has four siblings. One to four are accepted, and a fifth is refused.

## Rules that must always hold
1. Every time that a chore comes up, exactly one person has it. It's flagged instead only if nobody can do it.
2. Nobody gets a job while they're away, or too young for it.
3. The same files, options and seed give the same chart, and the plain version gives that chart too.
4. Credit is never made or lost: what one sibling gains, the others owe. Nobody owes for a day when they were away.
5. Nobody gets a lighter month by multiplying all of their scores.
6. The loads and the trades that are printed are true, by each person's own scores.

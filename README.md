# A fair chore chart

Makes a month's chore chart for up to four siblings, each of whom scores the chores privately and lists their days away. It prints the chart, any jobs that nobody can do, each person's load by their own scores, who would want to trade lists, and credits to carry into next month.

    stet build -o tmp/chores
    cd example
    ../tmp/chores household.txt ann.txt ben.txt cleo.txt dev.txt

| Option | |
|-|-|
| `--seed N` | Another seed gives another chart. The default is 1. |
| `--searches N` | How many independent searches to run. The default is 256. |
| `--tries N` | How many changes each search tries for each job, at each temperature. The default is 256. |
| `--plain` | Search without SIMD. The chart is the same. |
| `--mend FILE --after DAY` | Mend the chart that's saved in FILE. DAY is the last day that's over, or 0. |

It exits with 1 for a mistake in a file, with 2 for a wrong option or a file that can't be read, and with 101 if the chart can't be written.

## The files
The household's file begins with the month. Names are single words, and `#` starts a comment. A chore can't be named `-` or `(away)`. A mistyped year, of a birth or a day away, isn't noticed.

    month 2027-02
    sibling Ann born 2010-05-14
    chore dishes daily
    chore cook mon wed fri age 12   # for those who are at least 12 on the day
    chore oven 13 27                # days of the month
    credit Ann 60                   # pasted from last month's chart
    keeps Ann oven                  # below the lines for both

Each sibling writes a sheet of their own, with a score for every chore. A higher score means a worse chore. Scores are whole numbers from 0 up, on any scale. The output has totals and doesn't list the scores, but with few chores they can be worked out from the totals.

    sheet Ann
    away 2027-02-12 to 2027-02-14
    away 2027-02-20
    score dishes 8
    score cook 3
    score oven 9

## Keeping a chore
`keeps Cleo cat` gives Cleo the cat each time it comes up, whatever the scores and credits are, and however long the run gets. On a day when she's away or too young, the job is searched like any other. A sibling may keep several chores, with a line for each, but a chore has only one keeper.

Everyone still scores a kept chore, and its jobs are paid for as if the search had chosen the keeper, who so tends to get fewer other jobs. If too few are left for the others to earn that back, they're refunded the rest, so a keeper may go partly unpaid. For refunds, a job that's with its keeper counts as one that nobody else can do, even on a day that's over.

The line may be added in mid-month. A mend then moves the coming jobs to the keeper, and leaves the days that are over as they were.

## Reading the result
    Name  Days home  Jobs  Load  Out of  Part
    Ann          25    37   131     681   19%

By Ann's own scores, her jobs add up to 131, and everybody's to 681. All four parts can be under 25%, because people tend to get what they mind least. Someone "would want to trade" if another's whole list adds up to less than theirs, again by their own scores.

Credits are in points, and an average job is 100. A sibling with a positive credit did more than their share, and gets less to do next month. Debt that a sibling couldn't have avoided, even by doing every job that they're old enough for and that isn't with its keeper, is refunded and doesn't carry over (src/refunds.stet). A small child may still carry a lasting debt, as the price of breaks in their runs.

## Mending a chart
Save the output, and when plans change, bring the files up to date and mend it. A mend can be mended in turn. Save it under a new name, since `>` would empty the old file before it's read.

    ../tmp/chores household.txt ann.txt ben.txt cleo.txt dev.txt > chart.txt
    ../tmp/chores household.txt ann.txt ben.txt cleo.txt dev.txt --mend chart.txt --after 14 > mended.txt

Only the saved title and table of days count, so there may be notes before the title and after the table. A second title or an extra row is refused. A title is a whole line of `Chores for`, a month's name and a year, and a row begins with a weekday as the table writes it, a number and two spaces.

A job on a day that's over stays with its owner there, unless the household's file says otherwise, below the lines for that sibling and chore:

    did Ann dishes 3 4   # Ann really did these
    missed trash 5       # no sibling did it

A missed job counts as if it had never come up. Keep these lines for the month's later mends, and take them out for a new chart. The days to come are searched by today's files, and a job moves only if it has to or if that's worth it. The whole month is printed, with the jobs that were missed and the coming jobs that changed hands. `nobody` stands in where a job is flagged, new or dropped. Mending after the last day gives the true credits for next month.

    Changes
    Mon 15  cat     Ben to Ann
    Tue 16  dishes  nobody to Cleo

A mend prices the whole month by today's sheets, so changing a score changes what the days that are over earn. It takes `--after` at its word, even if an earlier mend had a later one. It does the same with the table's last cell, if that has been cut short.

It's a mistake if a job that's over has a doer who was away or too young, or has none though someone could do it. `did` or `missed` settles that. It's also a mistake to name a job that's to come, that doesn't come up or that has been named already, to drop a job that's over, or to give a FILE that isn't a whole table for the same month and siblings, in the same order.

## Limits
- If a keeper scores their chore far above the rest, the others may get heavier jobs than they need.
- The promise that a mend moves nothing when nothing has changed doesn't cover families with keepers and refunds. One or two jobs moved in 6 of 3,900 families with keepers.

## How it searches
A chart's cost is the sum of the squares of the credits that it leaves before refunds, plus the points of all the work, plus a penalty for each turn at a chore past the second in a row (src/puzzle.stet). Most searches start by giving every job to whoever minds it least, give or take about one average job at random, since heavy jobs seldom move later. One in eight takes less notice of the scores, and one in eight starts with whoever minds it most. Each evens that chart in a random order of its own, so that the searches don't all give away the same heavy job. It then tries random reassignments, accepting fewer bad ones as it cools through 48 temperatures. The cheapest of the final charts is kept.

Refunds can leave the printed credits far from those that the searches saw. So single jobs and whole chores are then handed from one sibling to another, for as long as that's cheaper by the printed credits and leaves those no less even (src/handovers.stet). Small gains are left alone, since a mend might undo them. The result isn't always the best chart that exists.

A job that's with its keeper can't move, but counts in the cost. In a mend, the jobs that are over can't move, and each other job that leaves its owner costs as much as a turn in a long run. Half of the searches start from the saved chart. A mend takes about as long as a new chart, or less if much of the month is over.

src/plain.stet is one search in plain code. src/lanes.stet runs 64 at once, one in each SIMD lane, all trying the same slot in each step. Groups of 64 run on all cores, so the default number of searches uses up to four.

- src/moves.stet works out what each possible reassignment does, once for all searches. It follows the four balances with three numbers, the *tilts*.
- src/tilts.stet keeps those in 16 bits while they're sure to fit, and otherwise in 32.
- src/dice.stet has the lanes' random numbers, and src/vectors.stet says which lane is where in a vector.
- src/model.stet says what one search has to do, for the proofs of both versions. Their lemmas are in src/proofs/.

On four cores with AVX-512, the example's 142 jobs take about 0.05 seconds, or 9 with `--plain`. bench/households.py writes the households below. With only AVX2, they take about four times as long.

| Jobs | Default | `--searches 4096` | Memory |
|-|-|-|-|
| 150 | 0.06 s | 0.85 s | 2.1 MB |
| 600 | 0.25 s | 3.6 s | 2.6 MB |
| 6,000 | 2.3 s | | 6 MB |

If a household's numbers might not fit in the lanes, the plain version runs instead. It gives the same chart, but takes about 200 times as long. A credit of two million can cause that, and so can one lopsided score in a household with hundreds of jobs: one score of a million, among scores of 1 to 10, makes the 600 jobs take 40 seconds. Before such a search starts, one line on standard error says that it will be slow. No other successful run prints anything there.

## What's proved, checked and tested
The proofs cover new charts and mended ones alike. They start once the files and options have been read, and stop before anything is printed. They're about runs that finish with a chart, so they don't say that a run will.

**Proved.**
- Every job has exactly one owner who is home and old enough, or is flagged and nobody can do it. That's also checked on every run (`best_chart`, `Chart.of`).
- A kept chore's job goes to its keeper exactly when they're home and old enough, unless its day is over (`best_chart`, `Household.keeper_of`).
- The searches keep the cheapest of their final charts, and the earliest if they tie (`cheapest_owners`). It needn't be the best that exists.
- The printed credits are never less even than that chart's, by the sum of their squares (`best_chart`). That's checked on every run, and if it fails the handovers are dropped.
- The same household, options and saved chart give the same chart, with or without `--plain` (`best_chart`, `versions_agree`).
- The SIMD search's steps never lose a digit or panic (`Group.advance`). One fact that this needs, about its random numbers, comes from the build trying all 65,536 cases.
- A job's points are its doer's score for it, as a rounded percentage of their average score for the jobs that they can do. The others pay for it in proportion to their shares of the day. Neither points nor shares depend on who keeps what (`terms`).
- A sibling's credit changes only by what they gained or paid on their days at home, and by refunds, so nobody owes for a day away. The new credits add up to the same total as the old ones (`credits`, `earnings`).
- Siblings who between them do every job that they're home and old enough for, apart from those that are with another keeper, lose no credit, taken together (`credits`).
- A refund only gives back what someone paid for jobs that they were too young for, or that were with their keeper (`refunds.of`, `refund_terms`).
- Multiplying all of a sheet's scores by a positive whole number changes neither the chart nor the credits, however many siblings do it (`loudness_gains_nothing`, `loudness_changes_no_credits`).
- A load is the sum of one person's scores for the jobs on a list. Someone wants to trade exactly when another's list has a lower load than theirs, by their own scores (`Chart.load`, `wishes`).
- On the days that are over, a mended chart has the saved owners, except as `did` and `missed` say. It leaves out just the jobs that were missed (`Mend.of`, `best_chart`).
- In a mend, taking a coming job from its saved owner adds as much to the cost as one turn in a long run (`Puzzle.of`).
- A mend's changes are exactly the coming jobs whose owner differs from the saved one (`changes.since`). That assumes that no two chores have the same name, which is checked as the file is read.

**Only tested.**
- A day's jobs are split into shares as evenly as ages allow.
- Refunds are no larger than they need to be, and working them out always finishes. In a few families that are followed to December, small children's debts stay small.
- Handovers never make a chart dearer by the printed credits, which is checked on every run too. By those, giving one job or all of one chore to another sibling is never both no less even and over 5% cheaper. Where keepers owe each other, the handovers go by an estimate of the refunds. In 250 drawn families with a small child, no chart in which the child keeps their chore is more even and 5% cheaper (test/children.py).
- The charts are even and avoid long runs, though a child who is old enough for just one chore may get it every day, and kept chores may rule out both. For a few jobs, the searches' charts are compared with every possible chart.
- A chart is close to the best, even if some chores are hated. For 60 drawn families of four, its cost before refunds averages about 1% above a floor that no chart is below (test/costs.py), and is at most 10% above. Another 30, with kept chores, are held to the same limit, less what their refunds save. Smaller families are only compared across seeds: at most 1 chart in 300 costs over 5% more than the best of three other seeds' (test/small_families.py).
- A mend of an ordinary family's chart moves no job if nothing has changed, and two more days away move on average at most two jobs beyond those that must move. With keepers and refunds, it very rarely moves one needlessly. It's still close to the best if someone has come to hate a chore (test/mends.py).
- Up to its credits, a chart is printed the same whether its owners are keepers or were chosen by the search.
- A mend is refused only for a mistake, and notes on the saved chart don't change it. Its jobs are matched with the saved ones by their day and name, and its missed jobs and changes are printed once each, in order.
- Ordinary households fit in the lanes, and so are searched quickly. Those that don't are warned before the search starts.
- Nothing else panics. Other arithmetic is checked as it runs, so an overflow would stop the program and not give a wrong chart.
- The built program's vector instructions do what the source says. test/run.sh compares its two versions, with large credits and lopsided scores too.
- Reading the files, the saved chart and the options, counting the jobs that tie down a trade, and printing the result. test/households.py checks a year of printed charts against the rules, and works out every load, wish and credit for itself. test/mends.py does the same for charts that are mended again and again.

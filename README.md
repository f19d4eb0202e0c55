# A fair chore chart

This command shares out a month's chores among one to four siblings who disagree about which chores are the worst. Each sibling scores the chores privately and lists their days away. The program then looks for a chart that gives people what they mind least, keeps their burdens even, and avoids long runs of one chore. Whatever it can't even out is carried into next month as credit.

## Try it
Build the program, and run it on the family in example/.

    stet build -o tmp/chores
    cd example
    ../tmp/chores household.txt ann.txt ben.txt cleo.txt dev.txt

It prints this, with a row for every day in place of the dots.

    Chores for February 2027
    Day     Ann                          Ben                  Cleo                               Dev
    Mon  1  cook                         -                    table                              cat, dishes, sweep
    Tue  2  cook                         cat, dishes, trash   table                              -
    ...

    Flagged: nobody can do these
    Sat 13  oven  nobody at home is old enough

    Loads, each by that person's own scores
    Name  Days home  Jobs  Load  Out of  Part
    Ann          25    35   132     681   19%
    Ben          21    31  1050    6060   17%
    Cleo         27    46    78     365   21%
    Dev          28    29   123     702   18%

    How heavy each list looks
    To    Ann's  Ben's  Cleo's  Dev's
    Ann     132    193     196    160
    Ben    2100   1050    1800   1110
    Cleo     88     97      78    102
    Dev     221    164     194    123

    Nobody would want to trade lists.

    Credits for next month (an average job is 100 points)
    credit Ann -29
    credit Ben 33
    credit Cleo 9
    credit Dev -13

A *job* is one chore on one day. By Ann's own scores, her 35 jobs add up to a *load* of 132, and everybody's jobs add up to 681. All four parts can be under 25%, because people tend to get what they mind least. Someone would want to trade if another's whole list adds up to less than theirs, again by their own scores.

Credits are in points. Each sheet is scaled so that its owner's average job is worth 100, and whoever does a job is paid for it by the others who are home. Ben ends this month a little ahead, so he'll get a little less to do next month. Debt that a sibling couldn't have avoided, even by doing every job that was open to them, is refunded and doesn't carry over.

## Making a month's chart
**1. Write the household's file.** It begins with the month, and then lists the siblings and the chores. Names are single words, and `#` starts a comment. A chore can't be named `-` or `(away)`.

    month 2027-02
    sibling Ann born 2010-05-14
    chore dishes daily
    chore cook mon wed fri age 12   # for those who are at least 12 on the day
    chore oven 13 27                # days of the month
    credit Ann 60                   # pasted from last month's chart
    keeps Ann oven                  # below the lines for both

**2. Have each sibling write a sheet,** with their days away and a score for every chore. A higher score means a worse chore. Scores are whole numbers from 0 up, on any scale.

    sheet Ann
    away 2027-02-12 to 2027-02-14
    away 2027-02-20
    score dishes 8
    score cook 3
    score oven 9

**3. Run the program** on the household's file and then the sheets, as above. Save what it prints, in case plans change.

**4. Next month,** change the `month` line, and replace the `credit` lines with those that the chart ended with.

| Option | What it does |
|-|-|
| `--seed N` | Another seed gives another chart. The default is 1. |
| `--searches N` | It runs this many independent searches. The default is 256. |
| `--tries N` | Each search tries this many changes for each job, at each temperature. The default is 256. |
| `--plain` | It searches without SIMD, which is slower and gives the same chart. |
| `--mend FILE --after DAY` | It mends the chart that's saved in FILE. DAY is the last day that's over, or 0. |

The program exits with 1 for a mistake in a file, such as a fifth sibling, with 2 for a wrong option or a file that can't be read, and with 101 if the chart can't be written.

## Keeping a chore
The line `keeps Cleo cat` gives Cleo the cat each time it comes up, whatever the scores and credits are, and however long the run gets. On a day when she's away or too young, the job is searched like any other. A sibling may keep several chores, with a line for each, but a chore has only one keeper.

Everyone still scores a kept chore, and its keeper is paid for it as usual, and so tends to get fewer other jobs. If too few are left for the others to earn that back, they're refunded the rest.

## Mending a chart
When plans change, bring the files up to date and mend the saved chart. Here the 14th is over, and Ann turns out to be away on the 18th.

    ../tmp/chores household.txt ann.txt ben.txt cleo.txt dev.txt > ../tmp/chart.txt
    { cat ann.txt; echo "away 2027-02-18"; } > ../tmp/ann.txt
    ../tmp/chores household.txt ../tmp/ann.txt ben.txt cleo.txt dev.txt --mend ../tmp/chart.txt --after 14

The whole month is printed again, with a list of the coming jobs that changed hands. In that list, `nobody` stands in where a job is flagged, new or dropped.

    Changes
    Thu 18  cook   Ann to Cleo
    Thu 18  table  Ann to Dev
    Fri 19  cook   Cleo to Ann

A coming job moves only if it has to, as it does to a new keeper, or if that's worth it. So an ordinary family's jobs all stay put if nothing has changed. A mend takes about as long as a new chart, and can be mended in turn. Save it under a new name, since `>` would empty the old file before it's read. Mending after the last day gives the true credits for next month.

A job on a day that's over stays with its owner, unless the household's file says otherwise, below the lines for that sibling and chore.

    did Ann dishes 3 4   # Ann really did these
    missed trash 5       # no sibling did it

A missed job is listed, and otherwise counts as if it had never come up. Keep these lines for the month's later mends, and take them out for a new chart. They can only name a job that comes up and is over, and only once. A mend is refused until they settle each job that's over whose doer was away or too young, or that has no doer though someone could do it. A job that's over can't be dropped from the household's file.

The saved chart has to have a whole table for the same month and siblings, in the same order. There may be notes before its title and after its table, but a second title or an extra row is refused. A title is a whole line of `Chores for`, a month's name and a year, and a row begins with a weekday as the table writes it, a number and two spaces.

## Limits
- The chart is a good one, but it isn't always the best that exists.
- If a keeper scores their chore far above the rest, the others may get heavier jobs than they need.
- The promise that a mend moves nothing when nothing has changed doesn't cover families with keepers and refunds. One or two jobs moved in 6 of 3,900 families with keepers.
- A small child may get their one chore every day, if it takes that to do their share. Or they may carry a lasting debt, as the price of breaks in their runs.
- The scores aren't printed, but they can sometimes be worked out from the totals. A list of one job shows everyone's score for it.
- A mistyped year, of a birth or a day away, isn't noticed.
- A mend prices the whole month by today's sheets, so changing a score changes what the days that are over earn. It takes `--after` at its word, even if an earlier mend had a later one, and it doesn't notice if the table's last cell has been cut short.
- Very large numbers make a run about 200 times slower. A credit of two million can do that, and so can one score of a million among hundreds of jobs. One line on standard error warns of it before the search starts, and no other successful run prints anything there.

## How it searches
A chart's *cost* adds up the squares of the credits that it leaves before refunds, the points of all the work, and a penalty for each turn at a chore past the second in a row. In a mend, each job that leaves its owner gets that penalty too (src/puzzle.stet).

Each search deals out a first chart in its own way (src/opening.stet), and then tries random reassignments, accepting fewer bad ones as it cools. src/plain.stet is one search in plain code, and src/lanes.stet runs 64 at once, one in each SIMD lane. Both are proved to follow src/model.stet. The cheapest of the final charts is kept. Refunds can leave its printed credits far from those that the searches saw, so jobs are then handed over for as long as that's clearly better by the printed credits (src/handovers.stet).

On four cores with AVX-512, the example's 142 jobs take about 0.05 seconds, and 6,000 jobs take a second or two. With only AVX2, they take about four times as long. bench/households.py writes households to time.

## What's proved
These hold for new charts and mended ones alike. The proofs start once the files and options have been read, and stop before anything is printed. They're about runs that finish with a chart, so they don't say that a run will.

- Every job has exactly one owner who is home and old enough, or is flagged because nobody can do it. A kept chore's coming job goes to its keeper whenever they can do it (`best_chart`, `Chart.of`).
- The same household, options and saved chart give the same chart, with or without `--plain` (`versions_agree`). As they cool, the SIMD searches never overflow or panic (`Group.advance`).
- The searches keep the cheapest of their charts, and the earliest if they tie (`cheapest_owners`). The printed chart is that one, or else is cheaper and no less even by the printed credits (`best_chart`). That holds because it's checked on every run, and handovers that fail the check are dropped.
- A job's points are its doer's score for it, as a percentage of their average score, and the others pay for it in proportion to their shares of the day. Neither depends on who keeps what (`terms_of`).
- The new credits add up to the same total as the old ones, and nobody pays for a day away. Siblings who between them do every job that's open to them lose no credit, taken together (`credits.of`). A refund only gives back what someone paid for jobs that they were too young for, or that were with their keeper (`refunds.of`).
- Multiplying all of a sheet's scores by a positive whole number changes neither the chart nor the credits (`loudness_gains_nothing`, `loudness_changes_no_credits`).
- A load is the sum of one person's scores for a list, and they want to trade exactly when another's list has a lower load than theirs (`Chart.load`, `wishes`).
- A mend leaves the days that are over as they were, except as `did` and `missed` say (`Mend.of`, `best_chart`). Moving a coming job costs as much as a turn in a long run (`Puzzle.of`). The changes are exactly the coming jobs whose owner differs from the saved one (`changes.since`), given that no two chores share a name, which is checked as the file is read.

## What's only tested
`stet prove` checks the proofs, and `stet test --scripts` runs the tests. The scripts in test/ run the built program, and work out every load, wish and credit for themselves.

- Charts are even, avoid long runs and come close to the best, even if some chores are hated. For drawn families of four, the cost averages at most 2% above a floor that no chart is below, and is at most 10% above it. With keepers, that's after what refunds save. Smaller families are only compared across seeds.
- A day's jobs are split into shares as evenly as ages allow. Refunds are no larger than they need to be, and working them out finishes. In a few families that are followed to December, small children's debts stay small.
- By the printed credits, giving one job or all of one chore to another sibling is never both no less even and over 5% cheaper.
- With the default options, a mend of an ordinary family's chart moves no job if nothing has changed, and two more days away move on average at most two jobs beyond those that must move.
- The files, the saved chart and the options are read correctly, and are refused only for a mistake. The result is printed correctly, including the count of jobs that tie down a trade.
- Ordinary households are searched quickly, and the rest are warned. The built program's vector instructions do what the source says.
- Nothing else panics. Arithmetic is checked as it runs, so an overflow would stop the program and not give a wrong chart.

// Mending a saved chart.
import server/scenarios { CommandResult }
import ./main { run }
import ./main_helpers { printed, refused, twin_sheets, twins, with_idle_days }

const trio = "month 2027-02;sibling Ann born 2010-01-01;sibling Ben born 2012-01-01;"
  + "sibling Cleo born 2014-01-01;chore dishes 1 8 15 16 22 23;chore cat 2 9 15 17 24 25;"

const trio_table = """
  Chores for February 2027
  Day     Ann     Ben     Cleo
  Mon  1  dishes  -       -
  Tue  2  -       -       cat
  Mon  8  -       dishes  -
  Tue  9  -       cat     -
  Mon 15  cat     dishes  -
  Tue 16  -       -       dishes
  Wed 17  -       cat     -
  Mon 22  dishes  -       -
  Tue 23  -       -       dishes
  Wed 24  -       -       cat
  Thu 25  cat     -       -
  """

fn mend_trio(lines: Str, ben_away: Str, after: Int, table: Str = trio_table) -> CommandResult {
  sheets: List<Str> = [
    "sheet Ann;score dishes 5;score cat 3",
    "sheet Ben;score dishes 4;score cat 4;{ben_away}",
    "sheet Cleo;score dishes 6;score cat 2",
  ]
  run(trio + lines, sheets, "--mend saved.txt --after {after}", with_idle_days(table))
}

test "a day away moves just the job that has to move" with scenarios {
  result = mend_trio("", "away 2027-02-15", 14)
  expect result == printed("""
    Chores for February 2027
    Day     Ann          Ben     Cleo
    Mon  1  dishes       -       -
    Tue  2  -            -       cat
    Mon  8  -            dishes  -
    Tue  9  -            cat     -
    Mon 15  dishes, cat  (away)  -
    Tue 16  -            -       dishes
    Wed 17  -            cat     -
    Mon 22  dishes       -       -
    Tue 23  -            -       dishes
    Wed 24  -            -       cat
    Thu 25  cat          -       -

    Changes
    Mon 15  dishes  Ben to Ann

    Loads, each by that person's own scores
    Name  Days home  Jobs  Load  Out of  Part
    Ann          28     5    21      48   44%
    Ben          27     3    12      48   25%
    Cleo         28     4    16      48   33%

    How heavy each list looks
    To    Ann's  Ben's  Cleo's
    Ann      21     11      16
    Ben      20     12      16
    Cleo     22     10      16

    Who would want to trade
    Ann would rather have Ben's list, which looks 10 lighter, but age or absence ties down 2 jobs.
    Ann would rather have Cleo's list, which looks 5 lighter.
    Cleo would rather have Ben's list, which looks 6 lighter.

    Credits for next month (an average job is 100 points)
    credit Ann 86
    credit Ben -45
    credit Cleo -41

    """)
}

test "a mend after the last day gives the true credits" with scenarios {
  lines = "credit Ann 40;credit Cleo -40;did Ann dishes 8 16;missed cat 15 9;missed dishes 15"
  result = mend_trio(lines, "away 2027-02-08;away 2027-02-09", 28)
  expect result == printed("""
    Chores for February 2027
    Day     Ann     Ben     Cleo
    Mon  1  dishes  -       -
    Tue  2  -       -       cat
    Mon  8  dishes  (away)  -
    Tue  9  -       (away)  -
    Tue 16  dishes  -       -
    Wed 17  -       cat     -
    Mon 22  dishes  -       -
    Tue 23  -       -       dishes
    Wed 24  -       -       cat
    Thu 25  cat     -       -

    Missed
    Tue  9  cat
    Mon 15  cat
    Mon 15  dishes

    No job changes hands.

    Loads, each by that person's own scores
    Name  Days home  Jobs  Load  Out of  Part
    Ann          28     5    23      37   62%
    Ben          26     1     4      36   11%
    Cleo         28     3    10      38   26%

    How heavy each list looks
    To    Ann's  Ben's  Cleo's
    Ann      23      3      11
    Ben      20      4      12
    Cleo     26      2      10

    Who would want to trade
    Ann would rather have Ben's list, which looks 20 lighter, but age or absence ties down 1 job.
    Ann would rather have Cleo's list, which looks 12 lighter.
    Cleo would rather have Ben's list, which looks 8 lighter.

    Credits for next month (an average job is 100 points)
    credit Ann 283
    credit Ben -160
    credit Cleo -123

    """)
}

test "a job that someone else did is paid back" with scenarios {
  family = "month 2027-02;sibling Ann born 2010-01-01;sibling Ben born 2012-01-01;"
    + "chore dishes 1 2 3 4 5 6;chore cat 1 2 3 4 5 6;did Ann cat 3"
  sheets: List<Str> = [
    "sheet Ann;score dishes 5;score cat 5",
    "sheet Ben;score dishes 5;score cat 5",
  ]
  table = """
    Chores for February 2027
    Day     Ann          Ben
    Mon  1  dishes       cat
    Tue  2  cat          dishes
    Wed  3  -            dishes, cat
    Thu  4  dishes, cat  -
    Fri  5  cat          dishes
    Sat  6  dishes       cat
    """
  result = run(family, sheets, "--mend saved.txt --after 3 --plain", with_idle_days(table))
  expect result == printed("""
    Chores for February 2027
    Day     Ann     Ben
    Mon  1  dishes  cat
    Tue  2  cat     dishes
    Wed  3  cat     dishes
    Thu  4  dishes  cat
    Fri  5  cat     dishes
    Sat  6  dishes  cat

    Changes
    Thu  4  cat  Ann to Ben

    Loads, each by that person's own scores
    Name  Days home  Jobs  Load  Out of  Part
    Ann          28     6    30      60   50%
    Ben          28     6    30      60   50%

    How heavy each list looks
    To   Ann's  Ben's
    Ann     30     30
    Ben     30     30

    Nobody would want to trade lists.

    Credits for next month (an average job is 100 points)
    credit Ann 0
    credit Ben 0

    """)
}

test "a mended chart can have flagged, missed, new and dropped jobs" with scenarios {
  family = "month 2027-02;sibling Ann born 2010-01-01;sibling Ben born 2012-01-01;"
    + "sibling Cleo born 2015-01-01;sibling Dev born 2022-01-01;chore table 1 2 13 20;"
    + "chore oven 13 27 age 16;chore cook 1 2 20 age 12;chore windows 20 age 10;missed table 2"
  sheets: List<Str> = [
    "sheet Ann;away 2027-02-27;score table 2;score oven 9;score cook 6;score windows 9",
    "sheet Ben;score table 3;score oven 8;score cook 5;score windows 2",
    "sheet Cleo;score table 1;score oven 9;score cook 7;score windows 12",
    "sheet Dev;score table 2;score oven 5;score cook 5;score windows 9",
  ]
  table = """
    Chores for February 2027
    Day     Ann     Ben     Cleo  Dev
    Mon  1  -       cook    -     table
    Tue  2  cook    -       -     -
    Sat 13  (away)  -       -     table
    Sat 20  -       -       cook  table
    Sun 21  -       plants  -     -
    Sat 27  oven    -       -     -
    """
  result = run(family, sheets, "--mend saved.txt --after 10", with_idle_days(table))
  expect result == printed("""
    Chores for February 2027
    Day     Ann     Ben      Cleo         Dev
    Mon  1  -       cook     -            table
    Tue  2  cook    -        -            -
    Sat 13  oven    -        -            table
    Sat 20  -       windows  table, cook  -
    Sat 27  (away)  -        -            -

    Flagged: nobody can do these
    Sat 27  oven  nobody at home is old enough

    Missed
    Tue  2  table

    Changes
    Sat 13  oven     nobody to Ann
    Sat 20  table    Dev to Cleo
    Sat 20  windows  nobody to Ben
    Sun 21  plants   Ben to nobody
    Sat 27  oven     Ann to nobody

    Loads, each by that person's own scores
    Name  Days home  Jobs  Load  Out of  Part
    Ann          27     2    15      42   36%
    Ben          28     2     7      34   21%
    Cleo         28     2     8      45   18%
    Dev          28     2     4      35   11%

    How heavy each list looks
    To    Ann's  Ben's  Cleo's  Dev's
    Ann      15     15       8      4
    Ben      13      7       8      6
    Cleo     16     19       8      2
    Dev      10     14       7      4

    Who would want to trade
    Ann would rather have Cleo's list, which looks 7 lighter, but age or absence ties down 1 job.
    Ann would rather have Dev's list, which looks 11 lighter, but age or absence ties down 2 jobs.
    Ben would rather have Dev's list, which looks 1 lighter, but age or absence ties down 2 jobs.
    Cleo would rather have Dev's list, which looks 6 lighter, but age or absence ties down 1 job.

    Credits for next month (an average job is 100 points)
    credit Ann 1
    credit Ben -4
    credit Cleo -40
    credit Dev 43

    """)
}

test "a mend before the first day leaves a small child's chart and refund alone" with scenarios {
  family = "month 2027-02;sibling Ann born 2010-01-01;sibling Dev born 2022-01-01;chore table 1 2;"
    + "chore cook 1 2 age 12"
  sheets: List<Str> = [
    "sheet Ann;score table 1;score cook 8",
    "sheet Dev;score table 1;score cook 8",
  ]
  table = """
    Chores for February 2027
    Day     Ann   Dev
    Mon  1  cook  table
    Tue  2  cook  table
    """
  result = run(family, sheets, "--mend saved.txt --after 0", with_idle_days(table))
  expect result == printed("""
    Chores for February 2027
    Day     Ann   Dev
    Mon  1  cook  table
    Tue  2  cook  table

    No job changes hands.

    Loads, each by that person's own scores
    Name  Days home  Jobs  Load  Out of  Part
    Ann          28     2    16      18   89%
    Dev          28     2     2      18   11%

    How heavy each list looks
    To   Ann's  Dev's
    Ann     16      2
    Dev     16      2

    Who would want to trade
    Ann would rather have Dev's list, which looks 14 lighter, but age or absence ties down 2 jobs.

    Credits for next month (an average job is 100 points)
    credit Ann 0
    credit Dev 0

    """)
}

test "a mend can be mended, and then nothing more changes" with scenarios {
  options = "--searches 64 --tries 8"
  saved = run(twins, twin_sheets, options).stdout
  family = "{twins};missed cat 2;did Ben cat 3 4"
  sheets: List<Str> = ["sheet Ann;score cat 1;away 2027-02-20 to 2027-02-23", twin_sheets[1]]
  first = run(family, sheets, "{options} --mend saved.txt --after 14", saved).stdout
  (days, some(rest)) = first.cut_text("Changes\n") else panic("Ann's jobs have to move")
  expect days.ends_with("\n\nMissed\nTue  2  cat\n\n")
  expect run(family, sheets, "{options} --mend saved.txt --after {each(14, 21, 28)}", first).stdout
    == "{days}No job changes hands.\n\n{rest.cut_text("\n\n").1 else ""}"
}

test "a mend is the same with notes on the chart, but not with more of a chart" with scenarios {
  family = "month 2027-02;sibling Ann born 2010-01-01;sibling Ben born 2012-01-01;"
    + "chore cat 3 17;chore dishes 4 28"
  sheets: List<Str> = [
    "sheet Ann;score cat 2;score dishes 7",
    "sheet Ben;away 2027-02-28;score cat 8;score dishes 3",
  ]
  table = with_idle_days("""
    Chores for February 2027
    Day     Ann  Ben
    Wed  3  cat  -
    Thu  4  -    dishes
    Wed 17  cat  -
    Sun 28  -    dishes
    """)
  options = "--mend saved.txt --after 14"
  mended = run(family, sheets, options, table)
  expect mended.stdout.contains("\n\nChanges\nSun 28  dishes  Ben to Ann\n\n")
  expect mended.stdout.ends_with("credit Ann 20\ncredit Ben -20\n")

  notes = "Sun cream is in the hall\n\nChores for Grandma are paid extra."
  noted = "Chores for the kids - keep on the fridge\n{table}\n{notes}"
  expect run(family, sheets, options, noted) == mended

  expect run(family, sheets, options, "{table}\nMon 29  cat  -")
    == refused("saved.txt: its table goes on past the month's last day")

  expect run(family, sheets, options, "{table}\n\n{table.replace("2027", "2021")}")
    == refused("saved.txt: there's more than one chart in it")
}

test "a mistake in a mend exits with 1, and prints no chart" with scenarios {
  expect mend_trio("", "away 2027-02-08", 14)
    == refused("dishes on day 8 is down to Ben, who was away; `did` or `missed` settles it")
  expect mend_trio("did Ben cat 15", "", 14) == refused("house:7: cat on day 15 is still to come")
  expect mend_trio("", "", 14, trio_table.replace("2027", "2038"))
    == refused("saved.txt: its title isn't `Chores for February 2027`")
}

// Kept chores, in new charts and in mends.
import server/scenarios { CommandResult }
import ./main { run }
import ./main_helpers { printed, refused, with_idle_days }

const ben_keeps_cat = "month 2027-03;sibling Ann born 2010-05-14;sibling Ben born 2012-05-14;"
  + "chore cat 1 2 3 4 age 0;chore dishes 1 3 age 0;chore trash 2 age 0;credit Ann 0;"
  + "credit Ben 0;keeps Ben cat"

const keeper_sheets: [Str; 2] = [
  "sheet Ann;score cat 1;score dishes 6;score trash 9",
  "sheet Ben;score cat 5;score dishes 4;score trash 3",
]

test "a keeper gets a chore that another minds less" with scenarios {
  result = run(ben_keeps_cat, keeper_sheets)
  expect result == printed("""
    Chores for March 2027
    Day     Ann     Ben
    Mon  1  dishes  cat
    Tue  2  -       cat, trash
    Wed  3  dishes  cat
    Thu  4  -       cat

    Loads, each by that person's own scores
    Name  Days home  Jobs  Load  Out of  Part
    Ann          31     2    12      25   48%
    Ben          31     5    23      31   74%

    How heavy each list looks
    To   Ann's  Ben's
    Ann     12     13
    Ben      8     23

    Who would want to trade
    Ben would rather have Ann's list, which looks 15 lighter.

    Credits for next month (an average job is 100 points)
    credit Ann -94
    credit Ben 94

    """)
}

test "several chores can be kept, and the rest are searched around them" with scenarios {
  family = "month 2027-03;sibling Ann born 2010-05-14;sibling Ben born 2012-05-14;"
    + "sibling Cleo born 2014-05-14;sibling Dev born 2016-05-14;chore cat 5 6 age 0;"
    + "chore plants 6 age 0;chore trash 5 age 10;chore dishes 5 6 7 age 0;"
    + "chore cook 5 7 age 12;chore sweep 8 age 0;credit Ann 0;credit Ben 0;"
    + "credit Cleo 0;credit Dev 0;keeps Cleo cat;keeps Cleo plants;keeps Dev trash"
  sheets: List<Str> = [
    "sheet Ann;score cat 2;score plants 1;score trash 5;score dishes 8;score cook 3;score sweep 4",
    "sheet Ben;away 2027-03-06;score cat 30;score plants 20;score trash 60;score dishes 40;"
      + "score cook 90;score sweep 50",
    "sheet Cleo;score cat 3;score plants 2;score trash 2;score dishes 6;score cook 4;score sweep 3",
    "sheet Dev;score cat 1;score plants 2;score trash 7;score dishes 6;score cook 8;score sweep 3",
  ]
  result = run(family, sheets, "--plain")
  expect result == printed("""
    Chores for March 2027
    Day     Ann    Ben     Cleo         Dev
    Fri  5  cook   dishes  cat          trash
    Sat  6  -      (away)  cat, plants  dishes
    Sun  7  cook   dishes  -            -
    Mon  8  sweep  -       -            -

    Loads, each by that person's own scores
    Name  Days home  Jobs  Load  Out of  Part
    Ann          31     3    10      44   23%
    Ben          30     2    80     490   16%
    Cleo         31     3     8      39   21%
    Dev          31     2    13      48   27%

    How heavy each list looks
    To    Ann's  Ben's  Cleo's  Dev's
    Ann      10     16       5     13
    Ben     230     80      80    100
    Cleo     11     12       8      8
    Dev      19     12       4     13

    Who would want to trade
    Ann would rather have Cleo's list, which looks 5 lighter.
    Dev would rather have Ben's list, which looks 1 lighter, but age or absence ties down 1 job.
    Dev would rather have Cleo's list, which looks 9 lighter.

    Credits for next month (an average job is 100 points)
    credit Ann -21
    credit Ben -12
    credit Cleo -44
    credit Dev 77

    """)
}

test "a keeper who is owed credit still gets the chore, and is paid for it" with scenarios {
  family = "month 2027-03;sibling Ann born 2010-05-14;sibling Ben born 2012-05-14;"
    + "chore cat 8 9 10 age 0;chore dishes 8 9 10 age 0;credit Ann 900;credit Ben -900;"
    + "keeps Ann cat"
  sheets: List<Str> = [
    "sheet Ann;score cat 3;score dishes 5",
    "sheet Ben;score cat 2;score dishes 6",
  ]
  result = run(family, sheets, "--seed 7")
  expect result == printed("""
    Chores for March 2027
    Day     Ann  Ben
    Mon  8  cat  dishes
    Tue  9  cat  dishes
    Wed 10  cat  dishes

    Loads, each by that person's own scores
    Name  Days home  Jobs  Load  Out of  Part
    Ann          31     3     9      24   38%
    Ben          31     3    18      24   75%

    How heavy each list looks
    To   Ann's  Ben's
    Ann      9     15
    Ben      6     18

    Who would want to trade
    Ben would rather have Ann's list, which looks 12 lighter.

    Credits for next month (an average job is 100 points)
    credit Ann 789
    credit Ben -789

    """)
}

test "a keeper gets the chore from their birthday on, on their days at home" with scenarios {
  family = "month 2027-03;sibling Ann born 2010-05-14;sibling Ben born 2012-09-02;"
    + "sibling Cleo born 2017-03-03;chore cat 2 3 4 5 6 age 10;chore dishes 2 5 age 0;"
    + "credit Ann 0;credit Ben 0;credit Cleo 0;keeps Cleo cat"
  result = run(family, [
    "sheet Ann;away 2027-03-06;score cat 2;score dishes 7",
    "sheet Ben;away 2027-03-06;score cat 6;score dishes 3",
    "sheet Cleo;away 2027-03-05;away 2027-03-06;score cat 4;score dishes 5",
  ])
  expect result == printed("""
    Chores for March 2027
    Day     Ann     Ben     Cleo
    Tue  2  cat     dishes  -
    Wed  3  -       -       cat
    Thu  4  -       -       cat
    Fri  5  cat     dishes  (away)
    Sat  6  (away)  (away)  (away)

    Flagged: nobody can do these
    Sat  6  cat  everyone is away

    Loads, each by that person's own scores
    Name  Days home  Jobs  Load  Out of  Part
    Ann          30     2     4      22   18%
    Ben          30     2     6      30   20%
    Cleo         29     2     8      26   31%

    How heavy each list looks
    To    Ann's  Ben's  Cleo's
    Ann       4     14       4
    Ben      12      6      12
    Cleo      8     10       8

    Nobody would want to trade lists.

    Credits for next month (an average job is 100 points)
    credit Ann -5
    credit Ben 5
    credit Cleo 0

    """)
}

test "a child whose only chore is kept by someone else owes nothing" with scenarios {
  family = "month 2027-02;sibling Ann born 2010-01-01;sibling Dev born 2023-01-01;"
    + "chore cat daily;chore cook daily age 12;keeps Ann cat"
  result = run(family, ["sheet Ann;score cat 1;score cook 9", "sheet Dev;score cat 1;score cook 9"])
  expect result.stdout.count("  cat, cook  -\n") == 28
  expect result.stdout.ends_with("credit Ann 0\ncredit Dev 0\n")
}

test "a teenager who does all that isn't kept owes no more, and old debts stand" with scenarios {
  family = "month 2027-02;sibling Ann born 2010-01-01;sibling Ben born 2012-01-01;"
    + "chore cat 1 2;chore dishes 1 2;credit Ann 40;credit Ben -40;keeps Ann cat"
  sheets: List<Str> = [
    "sheet Ann;score cat 5;score dishes 5",
    "sheet Ben;score cat 10;score dishes 2",
  ]
  expect run(family, sheets, "--plain") == printed("""
    Chores for February 2027
    Day     Ann  Ben
    Mon  1  cat  dishes
    Tue  2  cat  dishes

    Loads, each by that person's own scores
    Name  Days home  Jobs  Load  Out of  Part
    Ann          28     2    10      20   50%
    Ben          28     2     4      24   17%

    How heavy each list looks
    To   Ann's  Ben's
    Ann     10     10
    Ben     20      4

    Nobody would want to trade lists.

    Credits for next month (an average job is 100 points)
    credit Ann 40
    credit Ben -40

    """)
}

test "a mend lists the jobs that move to a new keeper" with scenarios {
  family = "month 2027-03;sibling Ann born 2010-05-14;sibling Ben born 2012-05-14;"
    + "chore cat 16 17 18 age 0;chore dishes 9 16 18 age 0;chore trash 10 age 0;"
    + "credit Ann 0;credit Ben 0;keeps Ben cat"
  sheets: List<Str> = [
    "sheet Ann;score cat 2;score dishes 6;score trash 3",
    "sheet Ben;score cat 5;score dishes 4;score trash 6",
  ]
  saved = """
    Chores for March 2027
    Day     Ann          Ben
    Tue  9  -            dishes
    Wed 10  trash        -
    Tue 16  cat          dishes
    Wed 17  -            cat
    Thu 18  cat, dishes  -

    Loads, each by that person's own scores
    Name  Days home  Jobs  Load  Out of  Part
    Ann          31     4    13      27   48%
    Ben          31     3    13      33   39%

    How heavy each list looks
    To   Ann's  Ben's
    Ann     13     14
    Ben     20     13

    Nobody would want to trade lists.

    Credits for next month (an average job is 100 points)
    credit Ann 30
    credit Ben -30

    """
  result = run(family, sheets, "--mend saved.txt --after 14", with_idle_days(saved))
  expect result == printed("""
    Chores for March 2027
    Day     Ann     Ben
    Tue  9  -       dishes
    Wed 10  trash   -
    Tue 16  dishes  cat
    Wed 17  -       cat
    Thu 18  dishes  cat

    Changes
    Tue 16  cat     Ann to Ben
    Tue 16  dishes  Ben to Ann
    Thu 18  cat     Ann to Ben

    Loads, each by that person's own scores
    Name  Days home  Jobs  Load  Out of  Part
    Ann          31     3    15      27   56%
    Ben          31     4    19      33   58%

    How heavy each list looks
    To   Ann's  Ben's
    Ann     15     12
    Ben     14     19

    Who would want to trade
    Ann would rather have Ben's list, which looks 3 lighter, and Ben wants to swap too.
    Ben would rather have Ann's list, which looks 5 lighter, and Ann wants to swap too.

    Credits for next month (an average job is 100 points)
    credit Ann -7
    credit Ben 7

    """)
}

// Ben has come to keep the cat, and is away on the 17th.
fn mend_with_dishes_on(days: Str) -> CommandResult {
  family = "month 2027-03;sibling Ann born 2010-05-14;sibling Ben born 2012-09-02;"
    + "chore cat 8 9 16 17 age 0;chore dishes {days} age 0;credit Ann 0;credit Ben 0;keeps Ben cat"
  sheets: List<Str> = [
    "sheet Ann;score cat 2;score dishes 6",
    "sheet Ben;away 2027-03-17;score cat 5;score dishes 4",
  ]
  saved = """
    Chores for March 2027
    Day     Ann  Ben
    Mon  8  cat  dishes
    Tue  9  cat  -
    Tue 16  cat  dishes
    Wed 17  -    cat
    """
  run(family, sheets, "--mend saved.txt --after 14", with_idle_days(saved))
}

test "a mend moves a job to its new keeper, and away from them while they're away" with scenarios {
  expect mend_with_dishes_on("8 16") == printed("""
    Chores for March 2027
    Day     Ann  Ben
    Mon  8  cat  dishes
    Tue  9  cat  -
    Tue 16  -    cat, dishes
    Wed 17  cat  (away)

    Changes
    Tue 16  cat  Ann to Ben
    Wed 17  cat  Ben to Ann

    Loads, each by that person's own scores
    Name  Days home  Jobs  Load  Out of  Part
    Ann          31     3     6      20   30%
    Ben          30     3    13      28   46%

    How heavy each list looks
    To   Ann's  Ben's
    Ann      6     14
    Ben     15     13

    Nobody would want to trade lists.

    Credits for next month (an average job is 100 points)
    credit Ann -83
    credit Ben 83

    """)
}

test "a job that's over can't be dropped as a keeper is added" with scenarios {
  expect mend_with_dishes_on("16")
    == refused("dishes on day 8 is in the saved chart and is over, but no longer comes up")
}

test "a kept job that's over is refunded too, unless someone else did it" with scenarios {
  family = "month 2027-03;sibling Ann born 2010-01-01;sibling Ben born 2012-01-01;"
    + "sibling Dev born 2023-01-01;chore cat 1 2 3 4;chore dishes 1 2 3 4 age 8;"
    + "keeps Ann cat;did Ben cat 2"
  sheets: List<Str> = [
    "sheet Ann;score cat 3;score dishes 6",
    "sheet Ben;score cat 4;score dishes 5",
    "sheet Dev;score cat 2;score dishes 7",
  ]
  saved = with_idle_days("""
    Chores for March 2027
    Day     Ann          Ben     Dev
    Mon  1  cat          dishes  -
    Tue  2  cat          dishes  -
    Wed  3  cat, dishes  -       -
    Thu  4  cat          dishes  -
    """)
  result = run(family, sheets, "--mend saved.txt --after 31", saved)
  expect result.stdout.ends_with("credit Ann 2\ncredit Ben 94\ncredit Dev -96\n")
}

test "a mistake in a `keeps` line exits with 1, and prints no chart" with scenarios {
  (line, message) = each(
    ("keeps Ann cat", "cat already has a keeper"),
    ("keeps Ann hamster", "no chore named hamster has been listed"),
    ("keeps Zoe trash", "no sibling named Zoe has been listed"),
    ("keeps Ann", "expected `keeps NAME CHORE`"),
  )
  expect run("{ben_keeps_cat};{line}", keeper_sheets) == refused("house:10: {message}")
}

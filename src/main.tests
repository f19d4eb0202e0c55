// These tests run the real main on a simulated machine.
import time { YearMonth }
import server/scenarios { CommandResult, run_command }
import ./samples

// Runs the command on a household's file and its sheets, in which `;` stands for the end of a line.
// For a mend, `saved` is in saved.txt.
fn run(house: Str, sheets: [Str], options: Str = "", saved: Str = "") -> CommandResult {
  var files: List<(Text, Text)> = [("house", house.replace(";", "\n"))]
  for at, sheet in sheets { files.push(("sheet{at}", sheet.replace(";", "\n"))) }
  command = "{files.map(file => file.0).join(" ")} {options}"
  files.push(("saved.txt", saved))
  var result: CommandResult? = none
  scenarios.run(
    main,
    autostart: false,
    files: files.map(file => (file.0[..], file.1.bytes)),
    () => { result = run_command(command) },
  )

  result else panic("the scene has run")
}

const twins = "month 2027-02;{samples.twin_lines};chore cat daily"
const twin_sheets: [Str; 2] = ["sheet Ann;score cat 1", "sheet Ben;score cat 50"]
const quickly = "--searches 2 --tries 2"

fn twins_chart() -> Text { run(twins, twin_sheets, quickly).stdout }

test "the seed chooses the chart, and the order of the sheets doesn't" with scenarios {
  first = run(twins, twin_sheets, "{quickly} --seed 7")
  expect first.exit_code == 0 and first.stdout.starts_with("Chores for February 2027\n")
  expect run(twins, twin_sheets.reversed(), "{quickly} --seed 7") == first
  expect run(twins, twin_sheets, "{quickly} --seed 7 --plain") == first
  expect run(twins, twin_sheets, "{quickly} --seed 8") != first
}

test "the credits that are printed can be pasted into the next month's file" with scenarios {
  february = twins.replace("daily", "1")
  credits = run(february, twin_sheets, quickly).stdout.lines().last_items(2).join("\n")
  expect credits is "credit Ann 50\ncredit Ben -50" | "credit Ann -50\ncredit Ben 50"

  march = "{february.replace("2027-02", "2027-03")};{credits}"
  expect run(march, twin_sheets, quickly).stdout.ends_with("credit Ann 0\ncredit Ben 0\n")
}

test "a small child who does every job that they may ends the month owing nothing" with scenarios {
  family = "{twins.replace("Ben born 2010", "Ben born 2022")};chore cook daily age 10"
  sheets: List<Str> = ["sheet Ann;score cat 1;score cook 9", "sheet Ben;score cat 1;score cook 9"]
  output = run(family, sheets, quickly).stdout
  expect output.count("  cook  cat\n") == 28
  expect output.lines().last_items(2) == ["credit Ann 0", "credit Ben 0"]
}

test "a hated job still goes to the only one who can do it" with scenarios {
  family = "month 2027-02;sibling Ann born 2010-01-01;sibling Ben born 2014-02-14;"
    + "chore oven 13 20 27 age 13;chore bathroom 6 20;chore cat 1 2;chore table 3"
  result = run(family, [
    "sheet Ann;away 2027-02-20;score oven 100;score bathroom 9;score cat 2;score table 1",
    "sheet Ben;away 2027-02-27;score oven 3;score bathroom 100;score cat 4;score table 2",
  ])
  expect result.exit_code == 0 and result.stderr == ""
  expect result.stdout.cut_text("Loads, each by that person's own scores\n").1 == """
    Name  Days home  Jobs  Load  Out of  Part
    Ann          27     6   214     323   66%
    Ben          27     2   103     219   47%

    How heavy each list looks
    To   Ann's  Ben's
    Ann    214    109
    Ben    116    103

    Who would want to trade
    Ann would rather have Ben's list, which looks 105 lighter, but age or absence ties down 4 jobs.

    Credits for next month (an average job is 100 points)
    credit Ann 21
    credit Ben -21

    """
}

test "a small child still gets the one chore that they can do" with scenarios {
  family = "month 2027-02;sibling Ann born 2010-01-01;sibling Dev born 2022-06-01;"
    + "chore table 1 2;chore cook 1 2 age 12"
  result =
    run(family, ["sheet Ann;score table 1;score cook 8", "sheet Dev;score table 1;score cook 8"])
  expect result.exit_code == 0 and result.stderr == ""
  expect result.stdout.contains("Mon  1  cook  table\nTue  2  cook  table\n")
  expect result.stdout.ends_with("credit Ann 0\ncredit Dev 0\n")
}

test "a month with no chores still has a chart" with scenarios {
  result = run("month 9999-12;sibling Ann born 2010-01-01", ["sheet Ann"])
  expect result.stdout.ends_with("credit Ann 0\n")
}

const warning = "chores: this will be slow, because of a very large score or credit\n"

test "a huge credit is warned of, and the chart is still made" with scenarios {
  credits = "credit Ann 1000000000;credit Ben -1000000000"
  result = run("{twins.replace("daily", "1 2 3 4")};{credits}", twin_sheets)
  expect result.exit_code == 0 and result.stderr == warning
  expect result.stdout.count("  -    cat\n") == 4
  expect result.stdout.ends_with("credit Ann 999999800\ncredit Ben -999999800\n")
}

test "there's no warning if the plain version was asked for, or isn't needed" with scenarios {
  (credit, option) = each((1_000_000_000, " --plain"), (1_000_000, ""), (0, " --plain"), (0, ""))
  result = run("{twins};credit Ann {credit}", twin_sheets, "{quickly}{option}")
  expect result.exit_code == 0 and result.stderr == ""
}

test "each way to fail has its exit code" with scenarios {
  expect run(twins, twin_sheets[..1]) == refused("house: Ben has no sheet")
  expect run(twins, [], "x")
    == CommandResult { exit_code: 2, stderr: "chores: \"x\": no such file or folder\n" }
  expect run(twins, twin_sheets, "--searches 0").exit_code == 2
}

test "a wrong option for a mend, or a chart that can't be read, exits with 2" with scenarios {
  options = each(
    "--mend saved.txt",
    "--after 3",
    "--mend saved.txt --after=-1",
    "--mend saved.txt --after 29",
    "--mend saved.txt --after 32",
    "--mend saved.txt --after mon",
    "--mend gone --after 3",
  )
  result = run(twins, twin_sheets, "{quickly} {options}", twins_chart())
  expect result.exit_code == 2 and result.stdout == ""
}

test "a mend can be mended, and then nothing more changes" with scenarios {
  options = "--searches 64 --tries 8"
  saved = run(twins, twin_sheets, options).stdout
  family = "{twins};missed cat 2;did Ben cat 3 4"
  sheets: List<Str> = ["sheet Ann;score cat 1;away 2027-02-20 to 2027-02-23", twin_sheets[1]]
  first = run(family, sheets, "{options} --mend saved.txt --after 14", saved).stdout
  (days, some(rest)) = first.cut_text("Changes\n") else panic("Ann's jobs have to move")
  expect days.ends_with("\n\nMissed\nTue  2  cat\n\n")
  expect run(family, sheets, "{options} --mend saved.txt --after {each(14, 21, 28)}", first).stdout
    == "{days}No job changes hands.\n\n{rest.cut_text("\n\n").1 else ""}"
}

test "a mend with a huge credit is warned of too" with scenarios {
  family = "{twins};credit Ann 1000000000"
  result = run(family, twin_sheets, "{quickly} --mend saved.txt --after 14", twins_chart())
  expect result.exit_code == 0 and result.stderr == warning
}

// The tests' tables leave out the days on which everyone is home and idle. This puts them back.
fn with_idle_days(text: Str) -> Text {
  var lines = text.split('\n').map(line => "{line}")
  var idle_cells = "", previous = ' '
  for char in lines[1]["Day     ".size..].chars {
    idle_cells.push(if char != ' ' and previous == ' ' { '-' } else { ' ' })
    previous = char
  }

  for date in household.days_of(month_of(lines[0])) {
    label = "{report.weekdays[date.weekday() - 1]} {"{date.day}".pad_start(2)}"
    if not (lines.get(date.day + 1) is some(line) and line.starts_with(label)) {
      lines.insert(date.day + 1, "{label}  {idle_cells.trim_end()}")
    }
  }

  lines.join("\n")
}

fn month_of(title: Str) -> YearMonth {
  [_, _, name, year] = title.words().list() else panic("a table begins with its title")
  number = 1 + (time.month_names.find_where(month => month == name) else panic("it names a month"))
  YearMonth.parse("{year}-{number.zero_pad(2)}") else panic("it gives a year")
}

fn printed(text: Str) -> CommandResult {
  CommandResult { exit_code: 0, stdout: with_idle_days(text) }
}

const trio = "month 2027-02;sibling Ann born 2010-01-01;sibling Ben born 2012-01-01;"
  + "sibling Cleo born 2014-01-01;chore dishes 1 8 15 16 22 23;chore cat 2 9 15 17 24 25;"

const trio_table = """
  Chores for February 2027
  Day     Ann     Ben     Cleo
  Mon  1  dishes  -       -
  Tue  2  -       -       cat
  Mon  8  -       dishes  -
  Tue  9  -       cat     -
  Mon 15  cat     dishes  -
  Tue 16  -       -       dishes
  Wed 17  -       cat     -
  Mon 22  dishes  -       -
  Tue 23  -       -       dishes
  Wed 24  -       -       cat
  Thu 25  cat     -       -
  """

fn mend_trio(lines: Str, ben_away: Str, after: Int, table: Str = trio_table) -> CommandResult {
  sheets: List<Str> = [
    "sheet Ann;score dishes 5;score cat 3",
    "sheet Ben;score dishes 4;score cat 4;{ben_away}",
    "sheet Cleo;score dishes 6;score cat 2",
  ]
  run(trio + lines, sheets, "--mend saved.txt --after {after}", with_idle_days(table))
}

test "a day away moves just the job that has to move" with scenarios {
  result = mend_trio("", "away 2027-02-15", 14)
  expect result == printed("""
    Chores for February 2027
    Day     Ann          Ben     Cleo
    Mon  1  dishes       -       -
    Tue  2  -            -       cat
    Mon  8  -            dishes  -
    Tue  9  -            cat     -
    Mon 15  dishes, cat  (away)  -
    Tue 16  -            -       dishes
    Wed 17  -            cat     -
    Mon 22  dishes       -       -
    Tue 23  -            -       dishes
    Wed 24  -            -       cat
    Thu 25  cat          -       -

    Changes
    Mon 15  dishes  Ben to Ann

    Loads, each by that person's own scores
    Name  Days home  Jobs  Load  Out of  Part
    Ann          28     5    21      48   44%
    Ben          27     3    12      48   25%
    Cleo         28     4    16      48   33%

    How heavy each list looks
    To    Ann's  Ben's  Cleo's
    Ann      21     11      16
    Ben      20     12      16
    Cleo     22     10      16

    Who would want to trade
    Ann would rather have Ben's list, which looks 10 lighter, but age or absence ties down 2 jobs.
    Ann would rather have Cleo's list, which looks 5 lighter.
    Cleo would rather have Ben's list, which looks 6 lighter.

    Credits for next month (an average job is 100 points)
    credit Ann 86
    credit Ben -45
    credit Cleo -41

    """)
}

test "a mend after the last day gives the true credits" with scenarios {
  lines = "credit Ann 40;credit Cleo -40;did Ann dishes 8 16;missed cat 15 9;missed dishes 15"
  result = mend_trio(lines, "away 2027-02-08;away 2027-02-09", 28)
  expect result == printed("""
    Chores for February 2027
    Day     Ann     Ben     Cleo
    Mon  1  dishes  -       -
    Tue  2  -       -       cat
    Mon  8  dishes  (away)  -
    Tue  9  -       (away)  -
    Tue 16  dishes  -       -
    Wed 17  -       cat     -
    Mon 22  dishes  -       -
    Tue 23  -       -       dishes
    Wed 24  -       -       cat
    Thu 25  cat     -       -

    Missed
    Tue  9  cat
    Mon 15  cat
    Mon 15  dishes

    No job changes hands.

    Loads, each by that person's own scores
    Name  Days home  Jobs  Load  Out of  Part
    Ann          28     5    23      37   62%
    Ben          26     1     4      36   11%
    Cleo         28     3    10      38   26%

    How heavy each list looks
    To    Ann's  Ben's  Cleo's
    Ann      23      3      11
    Ben      20      4      12
    Cleo     26      2      10

    Who would want to trade
    Ann would rather have Ben's list, which looks 20 lighter, but age or absence ties down 1 job.
    Ann would rather have Cleo's list, which looks 12 lighter.
    Cleo would rather have Ben's list, which looks 8 lighter.

    Credits for next month (an average job is 100 points)
    credit Ann 283
    credit Ben -160
    credit Cleo -123

    """)
}

test "a job that someone else did is paid back" with scenarios {
  family = "month 2027-02;sibling Ann born 2010-01-01;sibling Ben born 2012-01-01;"
    + "chore dishes 1 2 3 4 5 6;chore cat 1 2 3 4 5 6;did Ann cat 3"
  sheets: List<Str> = [
    "sheet Ann;score dishes 5;score cat 5",
    "sheet Ben;score dishes 5;score cat 5",
  ]
  table = """
    Chores for February 2027
    Day     Ann          Ben
    Mon  1  dishes       cat
    Tue  2  cat          dishes
    Wed  3  -            dishes, cat
    Thu  4  dishes, cat  -
    Fri  5  cat          dishes
    Sat  6  dishes       cat
    """
  result = run(family, sheets, "--mend saved.txt --after 3 --plain", with_idle_days(table))
  expect result == printed("""
    Chores for February 2027
    Day     Ann     Ben
    Mon  1  dishes  cat
    Tue  2  cat     dishes
    Wed  3  cat     dishes
    Thu  4  dishes  cat
    Fri  5  cat     dishes
    Sat  6  dishes  cat

    Changes
    Thu  4  cat  Ann to Ben

    Loads, each by that person's own scores
    Name  Days home  Jobs  Load  Out of  Part
    Ann          28     6    30      60   50%
    Ben          28     6    30      60   50%

    How heavy each list looks
    To   Ann's  Ben's
    Ann     30     30
    Ben     30     30

    Nobody would want to trade lists.

    Credits for next month (an average job is 100 points)
    credit Ann 0
    credit Ben 0

    """)
}

test "a mended chart can have flagged, missed, new and dropped jobs" with scenarios {
  family = "month 2027-02;sibling Ann born 2010-01-01;sibling Ben born 2012-01-01;"
    + "sibling Cleo born 2015-01-01;sibling Dev born 2022-01-01;chore table 1 2 13 20;"
    + "chore oven 13 27 age 16;chore cook 1 2 20 age 12;chore windows 20 age 10;missed table 2"
  sheets: List<Str> = [
    "sheet Ann;away 2027-02-27;score table 2;score oven 9;score cook 6;score windows 9",
    "sheet Ben;score table 3;score oven 8;score cook 5;score windows 2",
    "sheet Cleo;score table 1;score oven 9;score cook 7;score windows 12",
    "sheet Dev;score table 2;score oven 5;score cook 5;score windows 9",
  ]
  table = """
    Chores for February 2027
    Day     Ann     Ben     Cleo  Dev
    Mon  1  -       cook    -     table
    Tue  2  cook    -       -     -
    Sat 13  (away)  -       -     table
    Sat 20  -       -       cook  table
    Sun 21  -       plants  -     -
    Sat 27  oven    -       -     -
    """
  result = run(family, sheets, "--mend saved.txt --after 10", with_idle_days(table))
  expect result == printed("""
    Chores for February 2027
    Day     Ann     Ben      Cleo         Dev
    Mon  1  -       cook     -            table
    Tue  2  cook    -        -            -
    Sat 13  oven    -        -            table
    Sat 20  -       windows  table, cook  -
    Sat 27  (away)  -        -            -

    Flagged: nobody can do these
    Sat 27  oven  nobody at home is old enough

    Missed
    Tue  2  table

    Changes
    Sat 13  oven     nobody to Ann
    Sat 20  table    Dev to Cleo
    Sat 20  windows  nobody to Ben
    Sun 21  plants   Ben to nobody
    Sat 27  oven     Ann to nobody

    Loads, each by that person's own scores
    Name  Days home  Jobs  Load  Out of  Part
    Ann          27     2    15      42   36%
    Ben          28     2     7      34   21%
    Cleo         28     2     8      45   18%
    Dev          28     2     4      35   11%

    How heavy each list looks
    To    Ann's  Ben's  Cleo's  Dev's
    Ann      15     15       8      4
    Ben      13      7       8      6
    Cleo     16     19       8      2
    Dev      10     14       7      4

    Who would want to trade
    Ann would rather have Cleo's list, which looks 7 lighter, but age or absence ties down 1 job.
    Ann would rather have Dev's list, which looks 11 lighter, but age or absence ties down 2 jobs.
    Ben would rather have Dev's list, which looks 1 lighter, but age or absence ties down 2 jobs.
    Cleo would rather have Dev's list, which looks 6 lighter, but age or absence ties down 1 job.

    Credits for next month (an average job is 100 points)
    credit Ann 1
    credit Ben -4
    credit Cleo -40
    credit Dev 43

    """)
}

test "a mend before the first day leaves a small child's chart and refund alone" with scenarios {
  family = "month 2027-02;sibling Ann born 2010-01-01;sibling Dev born 2022-01-01;chore table 1 2;"
    + "chore cook 1 2 age 12"
  sheets: List<Str> = [
    "sheet Ann;score table 1;score cook 8",
    "sheet Dev;score table 1;score cook 8",
  ]
  table = """
    Chores for February 2027
    Day     Ann   Dev
    Mon  1  cook  table
    Tue  2  cook  table
    """
  result = run(family, sheets, "--mend saved.txt --after 0", with_idle_days(table))
  expect result == printed("""
    Chores for February 2027
    Day     Ann   Dev
    Mon  1  cook  table
    Tue  2  cook  table

    No job changes hands.

    Loads, each by that person's own scores
    Name  Days home  Jobs  Load  Out of  Part
    Ann          28     2    16      18   89%
    Dev          28     2     2      18   11%

    How heavy each list looks
    To   Ann's  Dev's
    Ann     16      2
    Dev     16      2

    Who would want to trade
    Ann would rather have Dev's list, which looks 14 lighter, but age or absence ties down 2 jobs.

    Credits for next month (an average job is 100 points)
    credit Ann 0
    credit Dev 0

    """)
}

fn refused(message: Str) -> CommandResult {
  CommandResult { exit_code: 1, stderr: "chores: {message}\n" }
}

test "a mistake in a mend exits with 1, and prints no chart" with scenarios {
  expect mend_trio("", "away 2027-02-08", 14)
    == refused("dishes on day 8 is down to Ben, who was away; `did` or `missed` settles it")
  expect mend_trio("did Ben cat 15", "", 14) == refused("house:7: cat on day 15 is still to come")
  expect mend_trio("", "", 14, trio_table.replace("2027", "2038"))
    == refused("saved.txt: its title isn't `Chores for February 2027`")
}

test "a chore whose name looks like an empty cell is refused in every run" with scenarios {
  name = each("-", "(away)")
  family = twins.replace("cat daily", "{name} 1 2 age 0")
  sheets = ["sheet Ann;score {name} 1", "sheet Ben;score {name} 2"]
  options = "{quickly}{each("", " --plain", " --mend saved.txt --after 0")}"
  expect run(family, sheets.map(sheet => sheet[..]), options, twins_chart())
    == refused("house:4: a chore can't be named {name}, which looks like no job in the chart")
}

const ben_keeps_cat = "month 2027-03;sibling Ann born 2010-05-14;sibling Ben born 2012-05-14;"
  + "chore cat 1 2 3 4 age 0;chore dishes 1 3 age 0;chore trash 2 age 0;credit Ann 0;"
  + "credit Ben 0;keeps Ben cat"

const keeper_sheets: [Str; 2] = [
  "sheet Ann;score cat 1;score dishes 6;score trash 9",
  "sheet Ben;score cat 5;score dishes 4;score trash 3",
]

test "a keeper gets a chore that another minds less" with scenarios {
  result = run(ben_keeps_cat, keeper_sheets)
  expect result == printed("""
    Chores for March 2027
    Day     Ann     Ben
    Mon  1  dishes  cat
    Tue  2  -       cat, trash
    Wed  3  dishes  cat
    Thu  4  -       cat

    Loads, each by that person's own scores
    Name  Days home  Jobs  Load  Out of  Part
    Ann          31     2    12      25   48%
    Ben          31     5    23      31   74%

    How heavy each list looks
    To   Ann's  Ben's
    Ann     12     13
    Ben      8     23

    Who would want to trade
    Ben would rather have Ann's list, which looks 15 lighter.

    Credits for next month (an average job is 100 points)
    credit Ann -94
    credit Ben 94

    """)
}

test "several chores can be kept, and the rest are searched around them" with scenarios {
  family = "month 2027-03;sibling Ann born 2010-05-14;sibling Ben born 2012-05-14;"
    + "sibling Cleo born 2014-05-14;sibling Dev born 2016-05-14;chore cat 5 6 age 0;"
    + "chore plants 6 age 0;chore trash 5 age 10;chore dishes 5 6 7 age 0;"
    + "chore cook 5 7 age 12;chore sweep 8 age 0;credit Ann 0;credit Ben 0;"
    + "credit Cleo 0;credit Dev 0;keeps Cleo cat;keeps Cleo plants;keeps Dev trash"
  sheets: List<Str> = [
    "sheet Ann;score cat 2;score plants 1;score trash 5;score dishes 8;score cook 3;score sweep 4",
    "sheet Ben;away 2027-03-06;score cat 30;score plants 20;score trash 60;score dishes 40;"
      + "score cook 90;score sweep 50",
    "sheet Cleo;score cat 3;score plants 2;score trash 2;score dishes 6;score cook 4;score sweep 3",
    "sheet Dev;score cat 1;score plants 2;score trash 7;score dishes 6;score cook 8;score sweep 3",
  ]
  result = run(family, sheets, "--plain")
  expect result == printed("""
    Chores for March 2027
    Day     Ann    Ben     Cleo         Dev
    Fri  5  cook   dishes  cat          trash
    Sat  6  -      (away)  cat, plants  dishes
    Sun  7  cook   dishes  -            -
    Mon  8  sweep  -       -            -

    Loads, each by that person's own scores
    Name  Days home  Jobs  Load  Out of  Part
    Ann          31     3    10      44   23%
    Ben          30     2    80     490   16%
    Cleo         31     3     8      39   21%
    Dev          31     2    13      48   27%

    How heavy each list looks
    To    Ann's  Ben's  Cleo's  Dev's
    Ann      10     16       5     13
    Ben     230     80      80    100
    Cleo     11     12       8      8
    Dev      19     12       4     13

    Who would want to trade
    Ann would rather have Cleo's list, which looks 5 lighter.
    Dev would rather have Ben's list, which looks 1 lighter, but age or absence ties down 1 job.
    Dev would rather have Cleo's list, which looks 9 lighter.

    Credits for next month (an average job is 100 points)
    credit Ann -21
    credit Ben -12
    credit Cleo -44
    credit Dev 77

    """)
}

test "a keeper who is owed credit still gets the chore, and is paid for it" with scenarios {
  family = "month 2027-03;sibling Ann born 2010-05-14;sibling Ben born 2012-05-14;"
    + "chore cat 8 9 10 age 0;chore dishes 8 9 10 age 0;credit Ann 900;credit Ben -900;"
    + "keeps Ann cat"
  sheets: List<Str> = [
    "sheet Ann;score cat 3;score dishes 5",
    "sheet Ben;score cat 2;score dishes 6",
  ]
  result = run(family, sheets, "--seed 7")
  expect result == printed("""
    Chores for March 2027
    Day     Ann  Ben
    Mon  8  cat  dishes
    Tue  9  cat  dishes
    Wed 10  cat  dishes

    Loads, each by that person's own scores
    Name  Days home  Jobs  Load  Out of  Part
    Ann          31     3     9      24   38%
    Ben          31     3    18      24   75%

    How heavy each list looks
    To   Ann's  Ben's
    Ann      9     15
    Ben      6     18

    Who would want to trade
    Ben would rather have Ann's list, which looks 12 lighter.

    Credits for next month (an average job is 100 points)
    credit Ann 789
    credit Ben -789

    """)
}

test "a mend lists the jobs that move to a new keeper" with scenarios {
  family = "month 2027-03;sibling Ann born 2010-05-14;sibling Ben born 2012-05-14;"
    + "chore cat 16 17 18 age 0;chore dishes 9 16 18 age 0;chore trash 10 age 0;"
    + "credit Ann 0;credit Ben 0;keeps Ben cat"
  sheets: List<Str> = [
    "sheet Ann;score cat 2;score dishes 6;score trash 3",
    "sheet Ben;score cat 5;score dishes 4;score trash 6",
  ]
  saved = """
    Chores for March 2027
    Day     Ann          Ben
    Tue  9  -            dishes
    Wed 10  trash        -
    Tue 16  cat          dishes
    Wed 17  -            cat
    Thu 18  cat, dishes  -

    Loads, each by that person's own scores
    Name  Days home  Jobs  Load  Out of  Part
    Ann          31     4    13      27   48%
    Ben          31     3    13      33   39%

    How heavy each list looks
    To   Ann's  Ben's
    Ann     13     14
    Ben     20     13

    Nobody would want to trade lists.

    Credits for next month (an average job is 100 points)
    credit Ann 30
    credit Ben -30

    """
  result = run(family, sheets, "--mend saved.txt --after 14", with_idle_days(saved))
  expect result == printed("""
    Chores for March 2027
    Day     Ann     Ben
    Tue  9  -       dishes
    Wed 10  trash   -
    Tue 16  dishes  cat
    Wed 17  -       cat
    Thu 18  dishes  cat

    Changes
    Tue 16  cat     Ann to Ben
    Tue 16  dishes  Ben to Ann
    Thu 18  cat     Ann to Ben

    Loads, each by that person's own scores
    Name  Days home  Jobs  Load  Out of  Part
    Ann          31     3    15      27   56%
    Ben          31     4    19      33   58%

    How heavy each list looks
    To   Ann's  Ben's
    Ann     15     12
    Ben     14     19

    Who would want to trade
    Ann would rather have Ben's list, which looks 3 lighter, and Ben wants to swap too.
    Ben would rather have Ann's list, which looks 5 lighter, and Ann wants to swap too.

    Credits for next month (an average job is 100 points)
    credit Ann -7
    credit Ben 7

    """)
}

test "a mistake in a `keeps` line exits with 1, and prints no chart" with scenarios {
  (line, message) = each(
    ("keeps Ann cat", "cat already has a keeper"),
    ("keeps Ann hamster", "no chore named hamster has been listed"),
    ("keeps Zoe trash", "no sibling named Zoe has been listed"),
    ("keeps Ann", "expected `keeps NAME CHORE`"),
  )
  expect run("{ben_keeps_cat};{line}", keeper_sheets) == refused("house:10: {message}")
}

test "a child whose only chore is kept by someone else owes nothing" with scenarios {
  family = "month 2027-02;sibling Ann born 2010-01-01;sibling Dev born 2023-01-01;"
    + "chore cat daily;chore cook daily age 12;keeps Ann cat"
  result = run(family, ["sheet Ann;score cat 1;score cook 9", "sheet Dev;score cat 1;score cook 9"])
  expect result.stdout.count("  cat, cook  -\n") == 28
  expect result.stdout.ends_with("credit Ann 0\ncredit Dev 0\n")
}

test "a teenager who does all that isn't kept owes no more, and old debts stand" with scenarios {
  family = "month 2027-02;sibling Ann born 2010-01-01;sibling Ben born 2012-01-01;"
    + "chore cat 1 2;chore dishes 1 2;credit Ann 40;credit Ben -40;keeps Ann cat"
  sheets: List<Str> = [
    "sheet Ann;score cat 5;score dishes 5",
    "sheet Ben;score cat 10;score dishes 2",
  ]
  expect run(family, sheets, "--plain") == printed("""
    Chores for February 2027
    Day     Ann  Ben
    Mon  1  cat  dishes
    Tue  2  cat  dishes

    Loads, each by that person's own scores
    Name  Days home  Jobs  Load  Out of  Part
    Ann          28     2    10      20   50%
    Ben          28     2     4      24   17%

    How heavy each list looks
    To   Ann's  Ben's
    Ann     10     10
    Ben     20      4

    Nobody would want to trade lists.

    Credits for next month (an average job is 100 points)
    credit Ann 40
    credit Ben -40

    """)
}

test "a kept job that's over is refunded too, unless someone else did it" with scenarios {
  family = "month 2027-03;sibling Ann born 2010-01-01;sibling Ben born 2012-01-01;"
    + "sibling Dev born 2023-01-01;chore cat 1 2 3 4;chore dishes 1 2 3 4 age 8;"
    + "keeps Ann cat;did Ben cat 2"
  sheets: List<Str> = [
    "sheet Ann;score cat 3;score dishes 6",
    "sheet Ben;score cat 4;score dishes 5",
    "sheet Dev;score cat 2;score dishes 7",
  ]
  saved = with_idle_days("""
    Chores for March 2027
    Day     Ann          Ben     Dev
    Mon  1  cat          dishes  -
    Tue  2  cat          dishes  -
    Wed  3  cat, dishes  -       -
    Thu  4  cat          dishes  -
    """)
  result = run(family, sheets, "--mend saved.txt --after 31", saved)
  expect result.stdout.ends_with("credit Ann 2\ncredit Ben 94\ncredit Dev -96\n")
}

test "a mend is the same with notes on the chart, but not with more of a chart" with scenarios {
  family = "month 2027-02;sibling Ann born 2010-01-01;sibling Ben born 2012-01-01;"
    + "chore cat 3 17;chore dishes 4 28"
  sheets: List<Str> = [
    "sheet Ann;score cat 2;score dishes 7",
    "sheet Ben;away 2027-02-28;score cat 8;score dishes 3",
  ]
  table = with_idle_days("""
    Chores for February 2027
    Day     Ann  Ben
    Wed  3  cat  -
    Thu  4  -    dishes
    Wed 17  cat  -
    Sun 28  -    dishes
    """)
  options = "--mend saved.txt --after 14"
  mended = run(family, sheets, options, table)
  expect mended.stdout.contains("\n\nChanges\nSun 28  dishes  Ben to Ann\n\n")
  expect mended.stdout.ends_with("credit Ann 20\ncredit Ben -20\n")

  notes = "Sun cream is in the hall\n\nChores for Grandma are paid extra."
  noted = "Chores for the kids - keep on the fridge\n{table}\n{notes}"
  expect run(family, sheets, options, noted) == mended

  expect run(family, sheets, options, "{table}\nMon 29  cat  -")
    == refused("saved.txt: its table goes on past the month's last day")

  expect run(family, sheets, options, "{table}\n\n{table.replace("2027", "2021")}")
    == refused("saved.txt: there's more than one chart in it")
}

test "a small child gets her one chore if that leaves the credits more even" with scenarios {
  family = "month 2027-03;sibling Ann born 2011-01-01;sibling Ben born 2018-01-01;"
    + "sibling Cleo born 2023-01-01;chore toys 6 20;chore cook 6 20 age 12;"
    + "chore oven 6 20 age 12;chore mow 6 20 age 12;chore dishes 6 20 age 8;"
    + "chore sweep 6 20 age 8"
  result = run(family, [
    "sheet Ann;score toys 5;score cook 5;score oven 10;score mow 3;score dishes 5;score sweep 4",
    "sheet Ben;score toys 8;score cook 8;score oven 6;score mow 1;score dishes 2;score sweep 3",
    "sheet Cleo;score toys 3;score cook 7;score oven 1;score mow 4;score dishes 1;score sweep 7",
  ])
  expect result.stdout.count("  cook, oven, mow  dishes, sweep  toys\n") == 2
  expect result.stdout.ends_with("credit Ann 0\ncredit Ben -55\ncredit Cleo 55\n")
}

// Who gets what in a new chart, and the credits that it leaves.
import server/scenarios
import ./main { run }
import ./main_helpers { printed, quickly, twin_sheets, twins }

test "the seed chooses the chart, and the order of the sheets doesn't" with scenarios {
  first = run(twins, twin_sheets, "{quickly} --seed 7")
  expect first.exit_code == 0 and first.stdout.starts_with("Chores for February 2027\n")
  expect run(twins, twin_sheets.reversed(), "{quickly} --seed 7") == first
  expect run(twins, twin_sheets, "{quickly} --seed 7 --plain") == first
  expect run(twins, twin_sheets, "{quickly} --seed 8") != first
}

test "the credits that are printed can be pasted into the next month's file" with scenarios {
  february = twins.replace("daily", "1")
  credits = run(february, twin_sheets, quickly).stdout.lines().last_items(2).join("\n")
  expect credits is "credit Ann 50\ncredit Ben -50" | "credit Ann -50\ncredit Ben 50"

  march = "{february.replace("2027-02", "2027-03")};{credits}"
  expect run(march, twin_sheets, quickly).stdout.ends_with("credit Ann 0\ncredit Ben 0\n")
}

test "a leap day birthday waits for March, and other months' days away don't count" with scenarios {
  family = "month 2027-02;sibling Ann born 2010-05-14;"
    + "sibling Ben born 2016-02-29  # 11 on March 1;;chore cook sun age 11;chore plants 15 1"
  result = run(family, [
    "sheet Ben;score plants 2;score cook 5",
    "sheet Ann;away 2027-01-29 to 2027-02-02;away 2027-02-28;away 2027-03-07;score cook 3;"
      + "score plants 8",
  ])
  expect result == printed("""
    Chores for February 2027
    Day     Ann     Ben
    Mon  1  (away)  plants
    Tue  2  (away)  -
    Sun  7  cook    -
    Sun 14  cook    -
    Mon 15  -       plants
    Sun 21  cook    -
    Sun 28  (away)  -

    Flagged: nobody can do these
    Sun 28  cook  nobody at home is old enough

    Loads, each by that person's own scores
    Name  Days home  Jobs  Load  Out of  Part
    Ann          25     3     9      25   36%
    Ben          28     2     4      19   21%

    How heavy each list looks
    To   Ann's  Ben's
    Ann      9     16
    Ben     15      4

    Nobody would want to trade lists.

    Credits for next month (an average job is 100 points)
    credit Ann -50
    credit Ben 50

    """)
}

test "a sheet may score everything 0, and credits needn't add up to 0" with scenarios {
  family = "month 2028-02;sibling Ann born 2010-05-14;sibling Ben born 2012-09-02;"
    + "chore trash 1 29 age 0;chore oven 29 age 0;credit Ann 30;credit Ben 45"
  result =
    run(family, ["sheet Ann;score trash 0;score oven 0", "sheet Ben;score trash 1;score oven 9"])
  expect result == printed("""
    Chores for February 2028
    Day     Ann   Ben
    Tue  1  -     trash
    Tue 29  oven  trash

    Loads, each by that person's own scores
    Name  Days home  Jobs  Load  Out of  Part
    Ann          29     1     0       0     -
    Ben          29     2     2      11   18%

    How heavy each list looks
    To   Ann's  Ben's
    Ann      0      0
    Ben      9      2

    Nobody would want to trade lists.

    Credits for next month (an average job is 100 points)
    credit Ann 52
    credit Ben 23

    """)
}

test "a month with no chores still has a chart" with scenarios {
  result = run("month 9999-12;sibling Ann born 2010-01-01", ["sheet Ann"])
  expect result.stdout.ends_with("credit Ann 0\n")
}

test "a hated job still goes to the only one who can do it" with scenarios {
  family = "month 2027-02;sibling Ann born 2010-01-01;sibling Ben born 2014-02-14;"
    + "chore oven 13 20 27 age 13;chore bathroom 6 20;chore cat 1 2;chore table 3"
  result = run(family, [
    "sheet Ann;away 2027-02-20;score oven 100;score bathroom 9;score cat 2;score table 1",
    "sheet Ben;away 2027-02-27;score oven 3;score bathroom 100;score cat 4;score table 2",
  ])
  expect result.exit_code == 0 and result.stderr == ""
  expect result.stdout.cut_text("Loads, each by that person's own scores\n").1 == """
    Name  Days home  Jobs  Load  Out of  Part
    Ann          27     6   214     323   66%
    Ben          27     2   103     219   47%

    How heavy each list looks
    To   Ann's  Ben's
    Ann    214    109
    Ben    116    103

    Who would want to trade
    Ann would rather have Ben's list, which looks 105 lighter, but age or absence ties down 4 jobs.

    Credits for next month (an average job is 100 points)
    credit Ann 21
    credit Ben -21

    """
}

test "a small child still gets the one chore that they can do" with scenarios {
  family = "month 2027-02;sibling Ann born 2010-01-01;sibling Dev born 2022-06-01;"
    + "chore table 1 2;chore cook 1 2 age 12"
  result =
    run(family, ["sheet Ann;score table 1;score cook 8", "sheet Dev;score table 1;score cook 8"])
  expect result.exit_code == 0 and result.stderr == ""
  expect result.stdout.contains("Mon  1  cook  table\nTue  2  cook  table\n")
  expect result.stdout.ends_with("credit Ann 0\ncredit Dev 0\n")
}

test "a small child who does every job that they may ends the month owing nothing" with scenarios {
  family = "{twins.replace("Ben born 2010", "Ben born 2022")};chore cook daily age 10"
  sheets: List<Str> = ["sheet Ann;score cat 1;score cook 9", "sheet Ben;score cat 1;score cook 9"]
  output = run(family, sheets, quickly).stdout
  expect output.count("  cook  cat\n") == 28
  expect output.lines().last_items(2) == ["credit Ann 0", "credit Ben 0"]
}

test "a small child gets her one chore if that leaves the credits more even" with scenarios {
  family = "month 2027-03;sibling Ann born 2011-01-01;sibling Ben born 2018-01-01;"
    + "sibling Cleo born 2023-01-01;chore toys 6 20;chore cook 6 20 age 12;"
    + "chore oven 6 20 age 12;chore mow 6 20 age 12;chore dishes 6 20 age 8;"
    + "chore sweep 6 20 age 8"
  result = run(family, [
    "sheet Ann;score toys 5;score cook 5;score oven 10;score mow 3;score dishes 5;score sweep 4",
    "sheet Ben;score toys 8;score cook 8;score oven 6;score mow 1;score dishes 2;score sweep 3",
    "sheet Cleo;score toys 3;score cook 7;score oven 1;score mow 4;score dishes 1;score sweep 7",
  ])
  expect result.stdout.count("  cook, oven, mow  dishes, sweep  toys\n") == 2
  expect result.stdout.ends_with("credit Ann 0\ncredit Ben -55\ncredit Cleo 55\n")
}

// These tests run the real main on a simulated machine.
import server/scenarios { CommandResult, run_command, write_file }

const house =
  "month 2027-02\nsibling Ann born 2010-01-01\nsibling Ben born 2010-01-01\nchore cat daily\n"

const quickly = "house ann ben --searches 2 --tries 2"

fn with_tool(scene: fn()) {
  files = [("house", house), ("ann", "sheet Ann\nscore cat 1"), ("ben", "sheet Ben\nscore cat 50")]
  scenarios.run(main, autostart: false, files: files.map(x => (x.0, x.1.bytes)), scene)
}

test "the seed chooses the chart, and the order of the sheets doesn't" with scenarios {
  with_tool(() => {
    first = run_command("{quickly} --seed 7")
    expect first.exit_code == 0 and first.stdout.starts_with("Chores for February 2027\n")
    expect run_command("house ben ann --searches 2 --tries 2 --seed 7") == first
    expect run_command("{quickly} --seed 7 --plain") == first
    expect run_command("{quickly} --seed 8") != first
  })
}

test "the credits that are printed can be pasted into the next month's file" with scenarios {
  with_tool(() => {
    write_file("house", house.replace("daily", "1"))
    printed = run_command(quickly).stdout
    credits = printed.lines().last_items(2).join("\n")
    expect credits is "credit Ann 50\ncredit Ben -50" | "credit Ann -50\ncredit Ben 50"

    write_file("house", house.replace("daily", "1").replace("2027-02", "2027-03") + credits)
    expect run_command(quickly).stdout.ends_with("credit Ann 0\ncredit Ben 0\n")
  })
}

test "a small child who does every job that they may ends the month owing nothing" with scenarios {
  with_tool(() => {
    write_file("house", house.replace("Ben born 2010", "Ben born 2022") + "chore cook daily age 10")
    write_file("ann", "sheet Ann\nscore cat 1\nscore cook 9")
    write_file("ben", "sheet Ben\nscore cat 1\nscore cook 9")
    printed = run_command(quickly).stdout
    expect printed.count("  cook  cat\n") == 28
    expect printed.lines().last_items(2) == ["credit Ann 0", "credit Ben 0"]
  })
}

// Returns what a successful run prints after the days, having checked that it warns of nothing.
fn summary_of(command: Str) -> Text {
  result = run_command(command)
  expect result.exit_code == 0 and result.stderr == ""
  result.stdout.cut_text("Loads, each by that person's own scores\n").1 else ""
}

test "a hated job still goes to the only one who can do it" with scenarios {
  with_tool(() => {
    write_file(
      "house",
      """
        month 2027-02
        sibling Ann born 2010-01-01
        sibling Ben born 2014-02-14
        chore oven 13 20 27 age 13
        chore bathroom 6 20
        chore cat 1 2
        chore table 3
        """,
    )
    write_file(
      "ann",
      "sheet Ann\naway 2027-02-20\n"
        + "score oven 100\nscore bathroom 9\nscore cat 2\nscore table 1",
    )
    write_file(
      "ben",
      "sheet Ben\naway 2027-02-27\n"
        + "score oven 3\nscore bathroom 100\nscore cat 4\nscore table 2",
    )
    expect summary_of("house ann ben") == """
      Name  Days home  Jobs  Load  Out of  Part
      Ann          27     6   214     323   66%
      Ben          27     2   103     219   47%

      How heavy each list looks
      To   Ann's  Ben's
      Ann    214    109
      Ben    116    103

      Who would want to trade
      Ann would rather have Ben's list, which looks 105 lighter, but age or absence ties down 4 jobs.

      Credits for next month (an average job is 100 points)
      credit Ann 21
      credit Ben -21

      """
  })
}

test "a small child still gets the one chore that they can do" with scenarios {
  with_tool(() => {
    write_file(
      "house",
      "month 2027-02\nsibling Ann born 2010-01-01\nsibling Dev born 2022-06-01\n"
        + "chore table 1 2\nchore cook 1 2 age 12",
    )
    write_file("ann", "sheet Ann\nscore table 1\nscore cook 8")
    write_file("dev", "sheet Dev\nscore table 1\nscore cook 8")
    result = run_command("house ann dev")
    expect result.exit_code == 0 and result.stderr == ""
    expect result.stdout.contains("Mon  1  cook  table\nTue  2  cook  table\n")
    expect result.stdout.ends_with("credit Ann 0\ncredit Dev 0\n")
  })
}

test "a month with no chores still has a chart" with scenarios {
  with_tool(() => {
    write_file("house", "month 9999-12\nsibling Ann born 2010-01-01")
    write_file("ann", "sheet Ann")
    expect run_command("house ann").stdout.ends_with("credit Ann 0\n")
  })
}

const warning = "chores: this will be slow, because of a very large score or credit\n"

test "a huge credit is warned of, and the chart is still made" with scenarios {
  with_tool(() => {
    credits = "credit Ann 1000000000\ncredit Ben -1000000000"
    write_file("house", house.replace("daily", "1 2 3 4") + credits)
    result = run_command("house ann ben")
    expect result.exit_code == 0 and result.stderr == warning
    expect result.stdout.count("  -    cat\n") == 4
    expect result.stdout.ends_with("credit Ann 999999800\ncredit Ben -999999800\n")
  })
}

test "there's no warning if the plain version was asked for, or isn't needed" with scenarios {
  with_tool(() => {
    (credit, option) = each((1_000_000_000, " --plain"), (1_000_000, ""), (0, " --plain"), (0, ""))
    write_file("house", house + "credit Ann {credit}")
    result = run_command("{quickly}{option}")
    expect result.exit_code == 0 and result.stderr == ""
  })
}

test "each way to fail has its exit code" with scenarios {
  with_tool(() => {
    expect run_command("house ann")
      == CommandResult { exit_code: 1, stderr: "chores: house: Ben has no sheet\n" }
    expect run_command("house x")
      == CommandResult { exit_code: 2, stderr: "chores: \"x\": no such file or folder\n" }
    expect run_command("house ann ben --searches 0").exit_code == 2
  })
}

test "a wrong option for a mend, or a chart that can't be read, exits with 2" with scenarios {
  with_tool(() => {
    write_file("old", run_command(quickly).stdout)
    options = each(
      "--mend old",
      "--after 3",
      "--mend old --after=-1",
      "--mend old --after 29",
      "--mend old --after 32",
      "--mend old --after mon",
      "--mend gone --after 3",
    )
    result = run_command("{quickly} {options}")
    expect result.exit_code == 2 and result.stdout == ""
  })
}

test "a mend can be mended, and then nothing more changes" with scenarios {
  with_tool(() => {
    command = "house ann ben --searches 64 --tries 8"
    write_file("old", run_command(command).stdout)
    write_file("house", "{house}missed cat 2\ndid Ben cat 3 4")
    write_file("ann", "sheet Ann\nscore cat 1\naway 2027-02-20 to 2027-02-23")
    first = run_command("{command} --mend old --after 14").stdout
    (days, some(rest)) = first.cut_text("Changes\n") else panic("Ann's jobs have to move")
    expect days.ends_with("\n\nMissed\nTue  2  cat\n\n")

    write_file("old", first)
    expect run_command("{command} --mend old --after {each(14, 21, 28)}").stdout
      == "{days}No job changes hands.\n\n{rest.cut_text("\n\n").1 else ""}"
  })
}

test "a mend with a huge credit is warned of too" with scenarios {
  with_tool(() => {
    write_file("old", run_command(quickly).stdout)
    write_file("house", house + "credit Ann 1000000000")
    result = run_command("{quickly} --mend old --after 14")
    expect result.exit_code == 0 and result.stderr == warning
  })
}

// What goes to standard error, and the exit codes.
import server/scenarios { CommandResult }
import ./main { run }
import ./main_helpers { quickly, refused, twin_sheets, twins, twins_chart }

test "each way to fail has its exit code" with scenarios {
  expect run(twins, twin_sheets[..1]) == refused("house: Ben has no sheet")
  expect run(twins, [], "x")
    == CommandResult { exit_code: 2, stderr: "chores: \"x\": no such file or folder\n" }
  expect run(twins, twin_sheets, "--searches 0").exit_code == 2
}

const ann_alone = "month 2027-02;sibling Ann born 2010-05-14;chore cat 1 age 0;credit Ann 0"

test "a score has to be a whole number" with scenarios {
  expect run(ann_alone, ["sheet Ann;score cat 2.5"])
    == refused("sheet0:2: a score is a whole number from 0 to 4294967295")
}

test "a fifth sibling is refused" with scenarios {
  var family = "month 2027-02", sheets = List<Text>()
  for who, name in ["Ann", "Ben", "Cleo", "Dev", "Eve"] {
    family.add(";sibling {name} born {2010 + who}-01-01")
    sheets.push("sheet {name};score cat 2")
  }

  expect run("{family};chore cat 1 age 0", sheets.map(sheet => sheet[..]))
    == refused("house:6: a chart has at most four siblings")
}

test "a chore whose name looks like an empty cell is refused in every run" with scenarios {
  name = each("-", "(away)")
  family = twins.replace("cat daily", "{name} 1 2 age 0")
  sheets = ["sheet Ann;score {name} 1", "sheet Ben;score {name} 2"]
  options = "{quickly}{each("", " --plain", " --mend saved.txt --after 0")}"
  expect run(family, sheets.map(sheet => sheet[..]), options, twins_chart())
    == refused("house:4: a chore can't be named {name}, which looks like no job in the chart")
}

test "a wrong option for a mend, or a chart that can't be read, exits with 2" with scenarios {
  options = each(
    "--mend saved.txt",
    "--after 3",
    "--mend saved.txt --after=-1",
    "--mend saved.txt --after 29",
    "--mend saved.txt --after 32",
    "--mend saved.txt --after mon",
    "--mend gone --after 3",
  )
  result = run(twins, twin_sheets, "{quickly} {options}", twins_chart())
  expect result.exit_code == 2 and result.stdout == ""
}

test "`--after` can't be past the month's last day" with scenarios {
  sheets: List<Str> = ["sheet Ann;score cat 2"]
  result = run(ann_alone, sheets, "--mend saved.txt --after 29", run(ann_alone, sheets).stdout)
  message = "chores: --after is past the month's last day (see --help)\n"
  expect result == CommandResult { exit_code: 2, stderr: message }
}

const warning = "chores: this will be slow, because of a very large score or credit\n"

test "a huge credit is warned of, and the chart is still made" with scenarios {
  credits = "credit Ann 1000000000;credit Ben -1000000000"
  result = run("{twins.replace("daily", "1 2 3 4")};{credits}", twin_sheets)
  expect result.exit_code == 0 and result.stderr == warning
  expect result.stdout.count("  -    cat\n") == 4
  expect result.stdout.ends_with("credit Ann 999999800\ncredit Ben -999999800\n")
}

test "a mend with a huge credit is warned of too" with scenarios {
  family = "{twins};credit Ann 1000000000"
  result = run(family, twin_sheets, "{quickly} --mend saved.txt --after 14", twins_chart())
  expect result.exit_code == 0 and result.stderr == warning
}

test "there's no warning if the plain version was asked for, or isn't needed" with scenarios {
  (credit, option) = each((1_000_000_000, " --plain"), (1_000_000, ""), (0, " --plain"), (0, ""))
  result = run("{twins};credit Ann {credit}", twin_sheets, "{quickly}{option}")
  expect result.exit_code == 0 and result.stderr == ""
}

// These tests run the real main on a simulated machine.
import server/scenarios { CommandResult, run_command, write_file }

const house =
  "month 2027-02\nsibling Ann born 2010-01-01\nsibling Ben born 2010-01-01\nchore cat daily\n"

const quickly = "house ann ben --searches 2 --tries 2"

fn with_tool(scene: fn()) {
  files = [("house", house), ("ann", "sheet Ann\nscore cat 1"), ("ben", "sheet Ben\nscore cat 50")]
  scenarios.run(main, autostart: false, files: files.map(x => (x.0, x.1.bytes)), scene)
}

test "the seed chooses the chart, and the order of the sheets doesn't" with scenarios {
  with_tool(() => {
    first = run_command("{quickly} --seed 7")
    expect first.exit_code == 0 and first.stdout.starts_with("Chores for February 2027\n")
    expect run_command("house ben ann --searches 2 --tries 2 --seed 7") == first
    expect run_command("{quickly} --seed 7 --plain") == first
    expect run_command("{quickly} --seed 8") != first
  })
}

test "the credits that are printed can be pasted into the next month's file" with scenarios {
  with_tool(() => {
    write_file("house", house.replace("daily", "1"))
    printed = run_command(quickly).stdout
    credits = printed.lines().last_items(2).join("\n")
    expect credits is "credit Ann 50\ncredit Ben -50" | "credit Ann -50\ncredit Ben 50"

    write_file("house", house.replace("daily", "1").replace("2027-02", "2027-03") + credits)
    expect run_command(quickly).stdout.ends_with("credit Ann 0\ncredit Ben 0\n")
  })
}

test "a small child who does every job that they may ends the month owing nothing" with scenarios {
  with_tool(() => {
    write_file("house", house.replace("Ben born 2010", "Ben born 2022") + "chore cook daily age 10")
    write_file("ann", "sheet Ann\nscore cat 1\nscore cook 9")
    write_file("ben", "sheet Ben\nscore cat 1\nscore cook 9")
    printed = run_command(quickly).stdout
    expect printed.count("  cook  cat\n") == 28
    expect printed.lines().last_items(2) == ["credit Ann 0", "credit Ben 0"]
  })
}

test "a month with no chores still has a chart" with scenarios {
  with_tool(() => {
    write_file("house", "month 9999-12\nsibling Ann born 2010-01-01")
    write_file("ann", "sheet Ann")
    expect run_command("house ann").stdout.ends_with("credit Ann 0\n")
  })
}

test "each way to fail has its exit code" with scenarios {
  with_tool(() => {
    expect run_command("house ann")
      == CommandResult { exit_code: 1, stderr: "chores: house: Ben has no sheet\n" }
    expect run_command("house x")
      == CommandResult { exit_code: 2, stderr: "chores: \"x\": no such file or folder\n" }
    expect run_command("house ann ben --searches 0").exit_code == 2
  })
}

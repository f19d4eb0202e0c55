fn date(text: Str) -> Date { Date.parse(text) else panic("a test's dates are valid") }

fn job_on(text: Str, min_age: u8 = 0) -> Job { Job { chore: 0, date: date(text), min_age } }

test "a sibling is old enough from their birthday on" {
  ann = Sibling { name: "Ann", born: date("2015-02-10") }
  expect not ann.can_do(job_on("2027-02-09", 12))
  expect ann.can_do(job_on("2027-02-10", 12))
  expect not ann.can_do(job_on("2015-02-09"))
}

test "a leap day birthday falls on March 1 in other years" {
  ann = Sibling { name: "Ann", born: date("2016-02-29") }
  expect not ann.can_do(job_on("2027-02-28", 11))
  expect ann.can_do(job_on("2027-03-01", 11))
}

test "an absence includes both of its ends, and may span two years" {
  away = [Absence { first: date("2026-12-30"), last: date("2027-01-02") }]
  ann = Sibling { name: "Ann", born: date("2010-01-01"), away }
  expect not ann.can_do(job_on(each("2026-12-30", "2027-01-01", "2027-01-02")))
  expect ann.can_do(job_on(each("2026-12-29", "2027-01-03", "2028-01-01")))
}

test "jobs are listed one chore after another" {
  (first, second) = (date("2027-02-01"), date("2027-02-02"))
  chores = [
    Chore { name: "dishes", dates: [first, second] },
    Chore { name: "mow", dates: [first], min_age: 14 },
  ]
  expect Household { month: first.year_month(), siblings: [], chores }.jobs() == [
    Job { chore: 0, date: first, min_age: 0 },
    Job { chore: 0, date: second, min_age: 0 },
    Job { chore: 1, date: first, min_age: 14 },
  ]
}

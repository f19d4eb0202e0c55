import ./credits
import ./samples

// Everybody agrees that cooking is worth 180 points, and the cat 20. Only those born in 2010 cook.
fn credits_of(birth_years: [Int], days: Str, away: Str, owners: [Who?]) -> BySibling {
  var house = "chore cat {days};chore cook {days} age 10", sheets = List<Text>()
  for who, year in birth_years {
    house.add(";sibling s{who} born {year}-01-01")
    sheets.push("sheet s{who};score cat 1;score cook 9;{if who == 0 { away } else { "" }}")
  }

  home = samples.parse(house, sheets.map(sheet => sheet[..]))
  credits.of(samples.chart(home, owners))
}

test "a child still owes for the turns that they could have taken" {
  // The child pays 90 for each day's cooking, and earns 50 for the cat, or else pays 10 for it.
  expect credits_of([2010, 2022], "1 2 3", "", [1, 1, 1, 0, 0, 0]) == [0, 0, 0, 0]
  expect credits_of([2010, 2022], "1 2 3", "", [1, 0, 1, 0, 0, 0]) == [60, -60, 0, 0]
}

test "two children who share their one chore are refunded together" {
  expect credits_of([2010, 2022, 2022], "1 2", "", [1, 2, 0, 0]) == [0, 0, 0, 0]
  expect credits_of([2010, 2022, 2022], "1 2", "", [1, 1, 0, 0]) == [0, 100, -100, 0]
}

test "a refund comes from those who were paid, and not from someone who was away" {
  away = "away 2027-02-01 to 2027-02-28"
  expect credits_of([2010, 2010, 2022], "1 2", away, [2, 2, 1, 1]) == [0, 0, 0, 0]
}

test "a refund is exact, and is the same fraction of each charge" {
  charges: Payments = [[0, 0, 5, 100], [0, 0, 0, 201], [0, 0, 0, 0], [0, 0, 0, 0]]
  var refunds = no_payments
  refund(edit refunds, charges, [false, false, false, true], 100)
  expect gains(refunds) == [-33, -67, 0, 100]
}

test "refunds that keepers pass back and forth are estimated to within half a job" {
  // Ben and Cleo each pay for the other's jobs and for Ann's, and between them are 301 short.
  charges: Payments = [[0, 400, 400, 0], [0, 0, 9000, 0], [0, 9000, 0, 0], [0, 0, 0, 0]]
  ledger = Ledger { charges, forgone: [0; team_count] }
  earned: BySibling = [301, -200, -101, 0]
  expect gains(ledger.refunds(earned)) == [-301, 200, 101, 0]
  estimated = gains(ledger.estimate(earned))
  for who in 0..max_siblings { expect (earned[who] + estimated[who]).abs() < 50 }
}

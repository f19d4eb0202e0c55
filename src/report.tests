import ./annealing { Settings }
import ./earlier { Corrections }
import ./samples
import ./search

fn small_chart() -> Chart {
  samples.chart(samples.only_ann_mows(), [0, 1, none, 0, none])
}

test "the calendar has a row for each day" {
  lines = calendar(small_chart())
  expect lines.lines()[..6] == [
    "Chores for February 2027",
    "Day     Ann       Ben",
    "Mon  1  cat, mow  -",
    "Tue  2  (away)    cat",
    "Wed  3  (away)    (away)",
    "Thu  4  -         -",
  ]
  expect lines.lines().size == 2 + 28
}

test "a flagged job comes with its reason" {
  expect flagged(small_chart()).lines() == [
    "Flagged: nobody can do these",
    "Tue  2  mow  nobody at home is old enough",
    "Wed  3  cat  everyone is away",
  ]
}

test "loads are in each person's own scores" {
  expect loads(small_chart()).lines()[1..] == [
    "Name  Days home  Jobs  Load  Out of  Part",
    "Ann          26     2     8      10   80%",
    "Ben          27     1    10      35   29%",
  ]
}

test "Ben owes Ann for half of the one day that they were both home, less a refund" {
  // Half is 100 points. He'd have lost 25 even by taking the cat, which is all that he may do.
  expect credit_lines(small_chart()).lines()[1..] == ["credit Ann 75", "credit Ben -75"]
}

test "each row of the comparison is by one person's scores" {
  expect views(small_chart()).lines()[1..] == [
    "To   Ann's  Ben's",
    "Ann      8      2",
    "Ben     25     10",
  ]
}

test "a wish to trade says what stands in its way" {
  expect wishes(small_chart()).lines()[1..] == [
    "Ann would rather have Ben's list, which looks 6 lighter, but age or absence ties down 2 jobs.",
  ]
}

test "a trade that both want, and then none once it's made" {
  home =
    samples.twins("chore cat 1;chore mow 1", "score cat 3;score mow 1", "score cat 10;score mow 50")
  expect wishes(samples.chart(home, [0, 1])).lines()[1..] == [
    "Ann would rather have Ben's list, which looks 2 lighter, and Ben wants to swap too.",
    "Ben would rather have Ann's list, which looks 40 lighter, and Ann wants to swap too.",
  ]
  expect wishes(samples.chart(home, [1, 0])) == "Nobody would want to trade lists.\n"
}

test "changes are the coming jobs that moved, or are flagged, new or dropped" {
  chart = small_chart()
  var saved = samples.turns("cat", [1, 0, 1])
  saved[JobName { day: 12, chore: "bins" }] = 0
  expect changed(chart, Mend.of(chart.home, saved, Map(), 0)).lines() == [
    "Changes",
    "Mon  1  cat   Ben to Ann",
    "Mon  1  mow   nobody to Ann",
    "Tue  2  cat   Ann to Ben",
    "Wed  3  cat   Ben to nobody",
    "Fri 12  bins  Ann to nobody",
  ]
}

test "what `did` says is no change, and nor is a job that stays flagged" {
  chart = small_chart()
  did: Corrections =
    Map.of_pairs(["cat", "mow"].map(chore => (JobName { day: 1, chore }, some(Who(0)))))
  mend = Mend.of(chart.home, samples.turns("cat", [1, 1]), did, 1)
  expect changed(chart, mend) == "No job changes hands.\n" and missed(mend) == ""
}

test "missed jobs are in order of their days, and then of their names' code points" {
  var corrections: Corrections = Map()
  for (day, chore) in [(10, "a"), (9, "😀"), (9, "ｚ"), (9, "é"), (9, "z"), (9, "ab"), (9, "Z")] {
    corrections[JobName { day, chore }] = none
  }

  home = samples.parse("sibling Ann born 2010-01-01", ["sheet Ann"])
  expect missed(Mend.of(home, Map(), corrections, 10)).lines() == [
    "Missed", "Tue  9  Z", "Tue  9  ab", "Tue  9  z", "Tue  9  é", "Tue  9  ｚ", "Tue  9  😀",
    "Wed 10  a",
  ]
}

test "up to its credits, a chart reads as if the search had chosen the keepers" (seed: u64) {
  home = samples.any_household(seed)
  settings = Settings { seed, searches: 1, tries: 1 }
  kept = search.best_chart(samples.with_keepers(home, seed), settings, :plain)
  chosen = samples.chart(home, kept.entries.map(entry => entry.owner))
  expect text(kept).cut_text("Credits for").0 == text(chosen).cut_text("Credits for").0
}

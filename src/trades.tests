import ./samples

// Ann has the cat and Ben has the mowing.
fn chart_with(ann: Str, ben: Str) -> Chart {
  home = samples.twins("chore cat 1;chore mow 2", ann, ben)
  samples.chart(home, [0, 1])
}

const hates_cat = "score cat 9;score mow 1"
const hates_mowing = "score cat 100;score mow 900"
const minds_both = "score cat 5;score mow 5"
const ann_wish = Wish { who: 0, other: 1 }
const ben_wish = Wish { who: 1, other: 0 }

test "each judges by their own scores, and a tie is no reason to trade" {
  expect wishes(chart_with(hates_mowing, hates_cat)) == []
  expect wishes(chart_with(minds_both, minds_both)) == []
  expect wishes(chart_with(hates_cat, hates_cat)) == [ann_wish]
  expect wishes(chart_with(hates_cat, hates_mowing)) == [ann_wish, ben_wish]
}

test "either sibling's absence can block a trade" {
  (away_for_cat, away_for_mowing) = ("{hates_cat};away 2027-02-01", "{hates_cat};away 2027-02-02")
  expect blocked_jobs(chart_with(hates_cat, hates_cat), ann_wish) == 0
  expect blocked_jobs(chart_with(away_for_mowing, hates_cat), ann_wish) == 1
  expect blocked_jobs(chart_with(away_for_mowing, away_for_cat), ann_wish) == 2
}

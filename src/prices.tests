import ./samples

test "each sibling's average job is worth 100 points" {
  home = samples.twins(
    "chore cat 1 2 3;chore mow 1",
    "score cat 1;score mow 5",
    "score cat 0;score mow 0",
  )
  expect terms_of(home).map(job => job.points[0]) == [50, 50, 50, 250]
  expect terms_of(home).map(job => job.points[1]) == [100, 100, 100, 100]
}

test "multiplying one sibling's scores changes no job's terms" (seed: u64, factor: u16) {
  home = samples.any_household(seed)
  var siblings = home.siblings
  siblings[0].scores = siblings[0].scores.map(score => score * (u32(factor) + 1))
  expect terms_of(Household { ..home, siblings }) == terms_of(home)
}

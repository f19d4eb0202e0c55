import ./samples

// Every job is worth 100 points to both twins. Both are away on the 7th.
fn twins_with(chores: Str, scores: Str) -> Puzzle {
  sheet = "away 2027-02-07;{scores}"
  Puzzle.of(samples.twins(chores, sheet, sheet))
}

test "an uneven chart and a long run each cost more" {
  puzzle = twins_with("chore cat 1 2 3 4 5 6", "score cat 1")
  work = 600 * point_cost
  expect puzzle.cost([0, 0, 1, 1, 0, 1]) == work
  expect puzzle.cost([0, 0, 1, 0, 0, 1]) == work + 2 * 100 * 100
  expect puzzle.cost([0, 0, 0, 1, 1, 1]) == work + 2 * long_run_cost
}

test "a run ends at a flagged turn, and doesn't go on into the next chore" {
  puzzle = twins_with("chore cat 5 6 7 8 9;chore mow 1", "score cat 1;score mow 1")
  expect not puzzle.is_in_long_run([0, 0, none, 0, 0, 0], each(0..8))
  expect puzzle.open_slots() == [0, 1, 3, 4, 5]
}

test "a job that changes hands costs as much as a turn in a long run" (seed: u64) {
  home = samples.any_household(seed)
  earlier = samples.any_earlier(home, seed)
  (fresh, mended) = (Puzzle.of(home), Puzzle.of(home, earlier))
  owners = mended.slots.map(slot => slot.terms.candidates.last().map(who => Owner(who)))
  var changes = 0
  for at, job in home.jobs() {
    if (earlier.owner_of(home, job), owners[at]) is (some(from), some(to)) and from != to {
      expect job.date.day > earlier.after
      changes += 1
    }
  }

  expect mended.cost(owners) == fresh.cost(owners) + changes * long_run_cost
}

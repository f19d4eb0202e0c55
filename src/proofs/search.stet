// Why the chart doesn't depend on how the searches are divided, or on how loud the scores are.
part of search

proof fn winners_join(
  puzzle: Puzzle,
  settings: Settings,
  first: u32,
  middle: u32,
  end: u32,
  earlier: Found?,
  later: Found?,
) {
  require is_best(puzzle, settings, first, middle, earlier),
    is_best(puzzle, settings, middle, end, later)
  claim is_best(puzzle, settings, first, end, better_of(earlier, later))
}

proof fn same_puzzle(
  modest: Household,
  loud: Household,
  factors: [Int],
  earlier: Earlier,
  first: Puzzle,
  second: Puzzle,
) {
  require is_louder(modest, loud, factors),
    first.is_of(modest, earlier),
    second.is_of(loud, earlier)
  claim first == second

  prove every at, job in household.jobs_of(modest.chores) {
    first.slots[at] == second.slots[at]
  } by {
    prove every quiet: Terms {
      every shouted: Terms {
        if has_terms(modest, job, quiet) and has_terms(loud, job, shouted) { quiet == shouted }
      }
    } by {
      loudness.terms_agree(modest, loud, factors, job, quiet, shouted)
    }
  }
}

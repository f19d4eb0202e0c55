// Why the chart doesn't depend on how the searches are divided, and why it follows the rules.
part of search

proof fn winners_join(
  puzzle: Puzzle,
  settings: Settings,
  first: u32,
  middle: u32,
  end: u32,
  earlier: Found?,
  later: Found?,
) {
  require is_best(puzzle, settings, first, middle, earlier),
    is_best(puzzle, settings, middle, end, later)
  claim is_best(puzzle, settings, first, end, better_of(earlier, later))
}

proof fn candidate_is_allowed(home: Household, job: Job, terms: Terms, owner: Owner?) {
  require has_terms(home, job, terms), may_own(terms.candidates, owner)
  claim is_allowed(home, Entry { job, owner: as_who(owner) })

  prove every who in 0..home.siblings.size {
    terms.candidates.has(who) == is_candidate(home, job, who)
  }
}

proof fn outcome_is_allowed(
  home: Household,
  earlier: Earlier,
  puzzle: Puzzle,
  settings: Settings,
  number: u32,
  owners: [Who?],
) {
  spec found = outcome(puzzle, settings, number)

  require earlier.fits(home), puzzle.is_of(home, earlier), owners.size == found.size
  require every at, owner in found { owners[at] == as_who(owner) }

  claim are_allowed(home, owners)

  model.outcome_is_valid(puzzle, settings, number)
  prove every at, job in household.jobs_of(home.chores) {
    is_allowed(home, Entry { job, owner: owners[at] })
  } by {
    candidate_is_allowed(home, job, puzzle.slots[at].terms.value, found[at])
  }
}

proof fn same_puzzle(
  modest: Household,
  loud: Household,
  factors: [Int],
  earlier: Earlier,
  first: Puzzle,
  second: Puzzle,
) {
  require is_louder(modest, loud, factors),
    first.is_of(modest, earlier),
    second.is_of(loud, earlier)
  claim first == second

  prove every at, job in household.jobs_of(modest.chores) {
    first.slots[at] == second.slots[at]
  } by {
    prove every quiet: Terms {
      every shouted: Terms {
        if has_terms(modest, job, quiet) and has_terms(loud, job, shouted) { quiet == shouted }
      }
    } by {
      fairness.terms_agree(modest, loud, factors, job, quiet, shouted)
    }
  }
}

// Why the chart doesn't depend on how the searches are divided, and why it follows the rules.
part of search

proof fn winners_join(
  puzzle: Puzzle,
  settings: Settings,
  first: u32,
  middle: u32,
  end: u32,
  earlier: Found?,
  later: Found?,
) {
  require is_best(puzzle, settings, first, middle, earlier),
    is_best(puzzle, settings, middle, end, later)
  claim is_best(puzzle, settings, first, end, better_of(earlier, later))
}

proof fn candidate_is_allowed(home: Household, job: Job, terms: Terms, owner: Owner?) {
  require has_terms(home, job, terms), may_own(terms.candidates, owner)
  claim is_allowed(home, Entry { job, owner: as_who(owner) })

  prove every who in 0..home.siblings.size {
    terms.candidates.has(who) == is_candidate(home, job, who)
  }
}

proof fn valid_is_allowed(
  home: Household,
  earlier: Earlier,
  puzzle: Puzzle,
  found: [Owner?],
  owners: [Who?],
) {
  require earlier.fits(home), puzzle.is_of(home, earlier), is_valid(puzzle, found)
  require owners.size == found.size
  require every at, owner in found { owners[at] == as_who(owner) }

  claim are_allowed(home, owners)

  prove every at, job in household.jobs_of(home.chores) {
    is_allowed(home, Entry { job, owner: owners[at] })
  } by {
    prove puzzle.slots[at].is_of(home, earlier, job)
    prove every terms: Terms {
      if has_terms(home, job, terms) and may_own(terms.candidates, found[at]) {
        is_allowed(home, Entry { job, owner: as_who(found[at]) })
      }
    } by {
      candidate_is_allowed(home, job, terms, found[at])
    }
  }
}

proof fn same_puzzle(
  modest: Household,
  loud: Household,
  factors: [Int],
  earlier: Earlier,
  first: Puzzle,
  second: Puzzle,
) {
  require is_louder(modest, loud, factors),
    first.is_of(modest, earlier),
    second.is_of(loud, earlier)
  claim first == second

  prove every at, job in household.jobs_of(modest.chores) {
    first.slots[at] == second.slots[at]
  } by {
    prove every quiet: Terms {
      every shouted: Terms {
        if has_terms(modest, job, quiet) and has_terms(loud, job, shouted) { quiet == shouted }
      }
    } by {
      loudness.terms_agree(modest, loud, factors, job, quiet, shouted)
    }
  }
}

proof fn same_handovers(
  modest: Household,
  loud: Household,
  factors: [Int],
  earlier: Earlier,
  puzzle: Puzzle,
  found: Owners,
) {
  require is_louder(modest, loud, factors), earlier.fits(modest), earlier.fits(loud)
  require puzzle.is_of(modest, earlier), puzzle.is_of(loud, earlier), is_valid(puzzle, found)
  require hand_over(modest, earlier, puzzle, found) returns _,
    hand_over(loud, earlier, puzzle, found) returns _

  claim hand_over(modest, earlier, puzzle, found).entries
    == hand_over(loud, earlier, puzzle, found).entries

  (first, second) =
    (chart_of(modest, earlier, puzzle, found), chart_of(loud, earlier, puzzle, found))
  prove first.entries == second.entries
  loudness.loudness_changes_no_refund_terms(first, second, factors)
  owners = handovers.propose(puzzle, found, Ledger.of(first.entries, credits.refund_terms(first)))
  if owners != found {
    loudness.loudness_changes_no_credits(first, second, factors)
    (quiet, shouted) =
      (chart_of(modest, earlier, puzzle, owners), chart_of(loud, earlier, puzzle, owners))
    prove quiet.entries == shouted.entries
    loudness.loudness_changes_no_credits(quiet, shouted, factors)
  }
}

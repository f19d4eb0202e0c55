// Turns a puzzle's owners into a chart, which is proved to follow the household's rules.
import ./chart { Chart, Entry, are_allowed, is_allowed }
import ./earlier { Earlier }
import ./household { Household, Job, Who, is_candidate }
import ./prices { Terms, has_terms }
import ./puzzle { Owner, Owners, Puzzle, as_who, is_valid, may_own, widen }

pub fn chart_of(home: Household, earlier: Earlier, puzzle: Puzzle, found: Owners) -> Chart {
  proved require earlier.fits(home), puzzle.is_of(home, earlier), is_valid(puzzle, found)
  claim Chart.of never returned none
  claim result.home == home, keeps_the_past(earlier, result), honors_keepers(earlier, result)
  claim result.entries.size == found.size
  claim every at, entry in result.entries { entry.owner == as_who(found[at]) }
  claim owners_of(result) == found

  owners = widen(found)
  proof valid_is_allowed(home, earlier, puzzle, found, owners)
  Chart.of(home, owners) else panic("a search only gives a job to one of its candidates")
}

pub spec fn owners_of(chart: Chart) -> [Owner?] {
  chart.entries.map(entry => if entry.owner is some(who) { some(Owner(who)) } else { none })
}

// The days that are over stay as they were.
pub spec fn keeps_the_past(earlier: Earlier, chart: Chart) -> Bool {
  every entry in chart.entries {
    if entry.job.date.day <= earlier.after {
      entry.owner == earlier.owner_of(chart.home, entry.job)
    }
  }
}

// A keeper has every coming job of their chore that they're home and old enough for.
pub spec fn honors_keepers(earlier: Earlier, chart: Chart) -> Bool {
  every entry in chart.entries {
    keeper = chart.home.chores.get(entry.job.chore)?.keeper
    if entry.job.date.day > earlier.after and keeper is some(who) {
      (entry.owner == who) == is_candidate(chart.home, entry.job, who)
    }
  }
}

proof fn candidate_is_allowed(home: Household, job: Job, terms: Terms, owner: Owner?) {
  require has_terms(home, job, terms), may_own(terms.candidates, owner)
  claim is_allowed(home, Entry { job, owner: as_who(owner) })

  prove every who in 0..home.siblings.size {
    terms.candidates.has(who) == is_candidate(home, job, who)
  }
}

proof fn valid_is_allowed(
  home: Household,
  earlier: Earlier,
  puzzle: Puzzle,
  found: [Owner?],
  owners: [Who?],
) {
  require earlier.fits(home), puzzle.is_of(home, earlier), is_valid(puzzle, found)
  require owners.size == found.size
  require every at, owner in found { owners[at] == as_who(owner) }

  claim are_allowed(home, owners)

  prove every at, job in household.jobs_of(home.chores) {
    is_allowed(home, Entry { job, owner: owners[at] })
  } by {
    prove puzzle.slots[at].is_of(home, earlier, job)
    prove every terms: Terms {
      if has_terms(home, job, terms) and may_own(terms.candidates, found[at]) {
        is_allowed(home, Entry { job, owner: as_who(found[at]) })
      }
    } by {
      candidate_is_allowed(home, job, terms, found[at])
    }
  }
}

// The credit that each sibling carries into next month: last month's, plus what they earned and
// paid by the jobs' terms, plus their refunds.
import ./amounts { BySibling, Team, add, team_sum }
import ./chart { Chart }
import ./household { Household, Who, is_candidate, jobs_of, max_siblings }
import ./prices { Terms, has_terms, is_there, terms_of }
import ./refunds

// A negative credit is a debt.
pub fn of(chart: Chart) -> BySibling {
  spec refunded = refunds.gains(refunds.of(chart.entries, refund_terms(chart), earnings(chart)))
  claim result.sum() == chart.home.siblings.sum(sibling => sibling.credit)
  claim every who, sibling in chart.home.siblings {
    result[who] == sibling.credit + earnings(chart)[who] + refunded[who]
  }

  // Nobody owes for being too young, or for a job that its keeper has.
  claim every team: Team {
    if does_all_it_can(chart, team) {
      team_sum(team, result) >= team_sum(team, opening_credits(chart.home))
    }
  } by {
    team_leaves_nothing(chart, terms_of(chart.home), refund_terms(chart), team)
  }

  earned = earnings(chart)
  given_back = refunds.gains(refunds.of(chart.entries, refund_terms(chart), earned))
  add(opening_credits(chart.home), add(earned, given_back))
}

// For refunds, a job that's with its chore's keeper is one that nobody else can do.
pub fn refund_terms(chart: Chart) -> List<Frozen<Terms>> {
  claim are_refund_terms(chart, terms_of(chart.home), result)

  all_terms = terms_of(chart.home)
  List.filled_by(all_terms.size, at => {
    entry = chart.entries[at]
    if entry.owner is some(doer) and chart.home.chores[entry.job.chore].keeper == doer {
      Frozen.of(all_terms[at].done_by(doer))
    } else {
      all_terms[at]
    }
  })
}

spec fn are_refund_terms(chart: Chart, all_terms: [Frozen<Terms>], found: [Frozen<Terms>]) -> Bool {
  found.size == all_terms.size == chart.entries.size and every at, entry in chart.entries {
    keeper = chart.home.chores.get(entry.job.chore)?.keeper
    found[at].transfers == all_terms[at].transfers
      and found[at].candidates
        == if entry.owner is some(doer) and doer == keeper {
          [doer]
        } else {
          all_terms[at].candidates
        }
  }
}

pub fn earnings(chart: Chart) -> BySibling {
  spec all_terms = terms_of(chart.home)
  claim result.sum() == 0

  // A sibling earns and pays by the terms of the jobs on their days at home, and by nothing else.
  claim every who in 0..max_siblings {
    result[who] == gains_at_home(chart, all_terms, who, chart.entries.size)
  }

  var earned = [0; max_siblings]
  for at, terms in terms_of(chart.home) {
    invariant earned.sum() == 0
    invariant every who in 0..max_siblings {
      earned[who] == gains_at_home(chart, all_terms, who, at)
    }

    doer = chart.entries[at].owner else continue
    for who in 0..max_siblings { earned[who] += terms.transfers[doer][who] }
  }

  earned
}

// Every job that one of the team can do is done by one of the team, or else by its keeper.
spec fn does_all_it_can(chart: Chart, team: Team) -> Bool {
  every entry in chart.entries {
    keeper = chart.home.chores.get(entry.job.chore)?.keeper
    every who in 0..max_siblings {
      if team[who] and is_candidate(chart.home, entry.job, who) {
        entry.owner is some(doer) and (team[doer] or doer == keeper)
      }
    }
  }
}

// Adds up what `who` gains from the chart's first `count` jobs, leaving out their days away.
pub spec fn gains_at_home(chart: Chart, all_terms: [Frozen<Terms>], who: Who, count: Int) -> Int {
  require count <= chart.entries.size, count <= all_terms.size

  if count <= 0 { return 0 }
  entry = chart.entries[count - 1]
  gain = if entry.owner is some(doer) and is_there(chart.home, entry.job, who) {
    all_terms[count - 1].transfers[doer][who]
  } else {
    0
  }

  gains_at_home(chart, all_terms, who, count - 1) + gain
}

pub fn opening_credits(home: Household) -> BySibling {
  claim result.sum() == home.siblings.sum(sibling => sibling.credit)
  claim every who in 0..max_siblings {
    result[who] == if who < home.siblings.size { home.siblings[who].credit } else { 0 }
  }

  var balances = [0; max_siblings]
  for who, sibling in home.siblings { balances[who] = sibling.credit }
  balances
}

proof fn team_leaves_nothing(
  chart: Chart,
  all_terms: [Frozen<Terms>],
  narrowed: [Frozen<Terms>],
  team: Team,
) {
  require are_refund_terms(chart, all_terms, narrowed)
  require every at, job in jobs_of(chart.home.chores) {
    has_terms(chart.home, job, all_terms[at].value)
  }

  claim if does_all_it_can(chart, team) { refunds.leaves_nothing(chart.entries, narrowed, team) }
}

// Refunds the debt that no chart could have spared a sibling.
//
// Siblings help to pay for jobs that they're too young for, or that someone else keeps, and earn
// that back with the jobs that they can do. If those are too few or too light, the debt would grow
// every month. So a team that would lose credit even by doing all that it can gets that much back.
import ./amounts { BySibling, Team, team_sum }
import ./chart { Entry }
import ./household { Who, max_siblings }
import ./prices { Terms }

const team_count = 1 << max_siblings

// A team comes after every team that's a part of it.
const teams: List<Team> = List.filled_by(team_count, bits => [
  (bits & 1) != 0,
  (bits & 2) != 0,
  (bits & 4) != 0,
  (bits & 8) != 0,
])

// It's indexed by who did the jobs, and then by who paid for them.
pub type Payments = [BySibling; max_siblings]

const no_payments: Payments = [[0; max_siblings]; max_siblings]

// Returns what each doer gives back to each payer. `all_terms` has the terms of each entry, and
// `earned` what they add up to for each sibling.
pub fn of(entries: [Entry], all_terms: [Frozen<Terms>], earned: BySibling) -> Payments {
  proved require all_terms.size == entries.size

  claim every team: Team {
    if leaves_nothing(entries, all_terms, team) {
      team_sum(team, earned) + team_sum(team, gains(result)) >= 0
    }
  }

  // Only what was paid for a job that the payer couldn't do is ever given back.
  claim every doer in 0..max_siblings {
    every payer in 0..max_siblings {
      result[doer][payer] == 0
        or 0 < result[doer][payer] <= charged(entries, all_terms, doer, payer, entries.size)
    }
  }

  Ledger.of(entries, all_terms).refunds(earned)
}

// All that refunds go by, besides what each sibling earned. It's a sum over the jobs.
pub type Ledger {
  charges: Payments,           // These are for jobs that the payer couldn't have done.
  forgone: [Int; team_count],  // Each team would earn this much more by taking all that it can.
}

pub fn Ledger.of(entries: [Entry], all_terms: [Frozen<Terms>]) -> Ledger {
  proved require all_terms.size == entries.size
  claim are_charges(entries, all_terms, entries.size, result.charges)
  claim every index, team in teams {
    if leaves_nothing(entries, all_terms, team) { result.forgone[index] == 0 }
  }

  var ledger = Ledger { charges: no_payments, forgone: [0; team_count] }
  for at, terms in all_terms {
    if entries[at].owner is some(doer) { ledger.enter(terms, doer, 1) }
  }

  ledger
}

// Puts a job in if `sign` is 1, and takes it out if it's -1.
pub fn Ledger.enter(edit self, terms: Terms, doer: Who, sign: Int) {
  claim every other in 0..max_siblings {
    every payer in 0..max_siblings {
      is_charge = other == doer and not terms.candidates.has(payer)
      @charges[other][payer]
        == (old @charges)[other][payer]
          - if is_charge { sign * terms.transfers[doer][payer] } else { 0 }
    }
  }

  claim every index, team in teams {
    if leaves_job(terms, doer, team) { @forgone[index] == (old @forgone)[index] }
  }

  for payer in 0..max_siblings {
    if not terms.candidates.has(payer) {
      @charges[doer][payer] -= sign * terms.transfers[doer][payer]
    }
  }

  for index, team in teams { @forgone[index] += sign * forgone(terms, doer, team) }
}

pub fn Ledger.refunds(self, earned: BySibling) -> Payments {
  claim are_within(result, @charges), @is_settled(earned, gains(result))

  var refunds = no_payments
  loop {
    if not @refund_a_team(earned, 0, edit refunds) { return refunds }
  }
}

const exact_rounds = 32

// Keepers who owe each other may pass the last few points back and forth thousands of times. This
// returns the refunds too, but if they take many rounds, it lets more and more of a shortfall go.
pub fn Ledger.estimate(self, earned: BySibling) -> Payments {
  var refunds = no_payments, round = 0
  while @refund_a_team(earned, max(round - exact_rounds, 0), edit refunds) { round += 1 }
  refunds
}

// Refunds the first team that falls short by more than `slack`, or returns false if none does.
fn Ledger.refund_a_team(self, earned: BySibling, slack: Size, edit refunds: Payments) -> Bool {
  claim if are_within(old refunds, @charges) { are_within(refunds, @charges) }
  claim result or slack > 0 or @is_settled(earned, gains(refunds))

  refunded = gains(refunds)
  for index, team in teams {
    shortfall = -total(team, earned) - @forgone[index] - total(team, refunded)
    if shortfall > slack {
      refund(edit refunds, @charges, team, shortfall)
      return true
    }
  }

  false
}

spec fn Ledger.is_settled(self, earned: BySibling, refunded: BySibling) -> Bool {
  every index, team in teams {
    team_sum(team, earned) + @forgone[index] + team_sum(team, refunded) >= 0
  }
}

// Returns what the refunds do to each sibling's credit.
pub fn gains(refunds: Payments) -> BySibling {
  claim result.sum() == 0
  claim every who in 0..max_siblings {
    result[who] == refunds.sum(given => given[who]) - refunds[who].sum()
  }

  var net = [0; max_siblings]
  for who in 0..max_siblings {
    net[who] = refunds.sum(given => given[who]) - refunds[who].sum()
  }

  net
}

// Returns how much more the team would earn if it took a job from its doer, and 0 if it can't.
fn forgone(terms: Terms, doer: Who, team: Team) -> Int {
  claim if leaves_job(terms, doer, team) { result == 0 }

  if team[doer] { return 0 }
  var best = total(team, terms.transfers[doer])
  for taker in terms.candidates {
    if team[taker] { best = max(best, total(team, terms.transfers[taker])) }
  }

  best - total(team, terms.transfers[doer])
}

fn total(team: Team, amounts: BySibling) -> Int {
  claim result == team_sum(team, amounts)

  var sum = 0
  for who in 0..max_siblings {
    if team[who] { sum += amounts[who] }
  }

  sum
}

// Makes up `amount` with the same fraction of each charge that the team has paid to the others, and
// hasn't had back.
fn refund(edit refunds: Payments, charges: Payments, team: Team, amount: Int) {
  require amount > 0
  claim if are_within(old refunds, charges) { are_within(refunds, charges) }

  var pool = 0, left = amount
  for doer in 0..max_siblings {
    if not team[doer] {
      pool += total(team, charges[doer]) - total(team, refunds[doer])
    }
  }

  for doer in 0..max_siblings {
    for payer in 0..max_siblings {
      charge = charges[doer][payer] - refunds[doer][payer]
      if team[doer] or not team[payer] or charge == 0 { continue }
      given = part_of(charge, left, pool)
      refunds[doer][payer] += given
      pool -= charge
      left -= given
    }
  }
}

// A team can only fall short by paying for jobs that it can't do, so the pool is always enough.
fn part_of(charge: Int, left: Int, pool: Int) -> Int {
  require charge > 0, 0 <= left <= pool
  claim 0 <= result <= charge

  charge * left / pool
}

// Nobody outside the team has a job that one of the team can do.
pub spec fn leaves_nothing(entries: [Entry], all_terms: [Frozen<Terms>], team: Team) -> Bool {
  require all_terms.size == entries.size

  every at, entry in entries {
    if entry.owner is some(doer) { leaves_job(all_terms[at].value, doer, team) }
  }
}

pub spec fn leaves_job(terms: Terms, doer: Who, team: Team) -> Bool {
  team[doer] or every who in terms.candidates { not team[who] }
}

// What `payer` paid for those of the first `count` jobs that `doer` did and that they couldn't.
pub spec fn charged(
  entries: [Entry],
  all_terms: [Frozen<Terms>],
  doer: Who,
  payer: Who,
  count: Int,
) -> Int {
  require count <= entries.size, count <= all_terms.size

  if count <= 0 { return 0 }
  terms = all_terms[count - 1]
  is_charge = entries[count - 1].owner == doer and not terms.candidates.has(payer)
  earlier = charged(entries, all_terms, doer, payer, count - 1)
  if is_charge { earlier - terms.transfers[doer][payer] } else { earlier }
}

spec fn are_charges(
  entries: [Entry],
  all_terms: [Frozen<Terms>],
  count: Int,
  charges: Payments,
) -> Bool {
  require count <= entries.size, count <= all_terms.size

  every doer in 0..max_siblings {
    every payer in 0..max_siblings {
      charges[doer][payer] == charged(entries, all_terms, doer, payer, count)
    }
  }
}

spec fn are_within(refunds: Payments, charges: Payments) -> Bool {
  every doer in 0..max_siblings {
    every payer in 0..max_siblings {
      refunds[doer][payer] == 0 or 0 < refunds[doer][payer] <= charges[doer][payer]
    }
  }
}

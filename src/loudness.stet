// Proves that multiplying a sibling's scores changes none of the terms, and so none of the credits.
import time { Date }
import ./amounts { BySibling }
import ./chart { Chart }
import ./credits { earnings, gains_at_home, refund_terms }
import ./household { Household, Job, Sibling, Who, is_able, is_candidate, jobs_of, max_siblings }
import ./prices {
  Terms, has_terms, is_pay, job_count, percentage, score_for, terms_of, total_score, worth,
}
import ./shares { day_shares, doable_count }

// The two households are the same, except that each sibling's scores have been multiplied by a
// factor of their own.
pub spec fn is_louder(modest: Household, loud: Household, factors: [Int]) -> Bool {
  loud.chores == modest.chores
    and loud.siblings.size == modest.siblings.size == factors.size
    and every who, factor in factors {
      is_multiplied(modest.siblings[who], loud.siblings[who], factor)
    }
}

spec fn is_multiplied(modest: Sibling, loud: Sibling, factor: Int) -> Bool {
  factor > 0
    and (loud.born, loud.away, loud.credit) == (modest.born, modest.away, modest.credit)
    and loud.scores.size == modest.scores.size
    and every chore, score in modest.scores { loud.scores[chore] == factor * score }
}

// The searches and the credits see the scores only through the terms.
pub proof fn loudness_changes_no_terms(modest: Household, loud: Household, factors: [Int]) {
  require is_louder(modest, loud, factors), terms_of(modest) returns _, terms_of(loud) returns _
  claim terms_of(loud) == terms_of(modest)

  (first, second) = (terms_of(modest), terms_of(loud))
  prove every at, job in jobs_of(modest.chores) { first[at].value == second[at].value } by {
    terms_agree(modest, loud, factors, job, first[at].value, second[at].value)
  }
}

pub proof fn loudness_changes_no_refund_terms(modest: Chart, loud: Chart, factors: [Int]) {
  require is_louder(modest.home, loud.home, factors), modest.entries == loud.entries
  require refund_terms(modest) returns _, refund_terms(loud) returns _
  claim refund_terms(loud) == refund_terms(modest)

  loudness_changes_no_terms(modest.home, loud.home, factors)
}

pub proof fn loudness_changes_no_credits(modest: Chart, loud: Chart, factors: [Int]) {
  require is_louder(modest.home, loud.home, factors), modest.entries == loud.entries
  require credits.of(modest) returns _, credits.of(loud) returns _
  claim credits.of(loud) == credits.of(modest)

  loudness_changes_no_terms(modest.home, loud.home, factors)
  prove every who in 0..max_siblings { earnings(loud)[who] == earnings(modest)[who] } by {
    same_gains(modest, loud, factors, terms_of(modest.home), who, modest.entries.size)
  }
}

proof fn same_percentage(score: Int, count: Int, total: Int, factor: Int) {
  require score >= 0, count >= 0, total >= 0, factor > 0
  claim percentage(factor * score, count, factor * total) == percentage(score, count, total)
}

proof fn same_worth(modest: Sibling, loud: Sibling, factor: Int, jobs: [Job], job: Job) {
  require is_multiplied(modest, loud, factor)
  claim worth(loud, jobs, job) == worth(modest, jobs, job)

  doable = jobs.filter(other => is_able(modest, other))
  sum_scaled(doable, factor, other => score_for(modest, other), other => score_for(loud, other))
  same_percentage(
    score_for(modest, job),
    job_count(modest, jobs),
    total_score(modest, jobs),
    factor,
  )
}

proof fn same_candidates(modest: Household, loud: Household, factors: [Int], who: Int) {
  require is_louder(modest, loud, factors)
  claim every job: Job {
    is_candidate(loud, job, who) == is_candidate(modest, job, who)
  }
}

proof fn same_shares(modest: Household, loud: Household, factors: [Int], date: Date) {
  require is_louder(modest, loud, factors)
  claim day_shares(loud, date) == day_shares(modest, date)

  prove every who in 0..max_siblings {
    doable_count(loud, date, who) == doable_count(modest, date, who)
  } by {
    same_candidates(modest, loud, factors, who)
  }
}

proof fn same_pay(doer: Who, points: Int, shares: BySibling, first: BySibling, second: BySibling) {
  require is_pay(doer, points, shares, first), is_pay(doer, points, shares, second)
  claim first == second
}

pub proof fn terms_agree(
  modest: Household,
  loud: Household,
  factors: [Int],
  job: Job,
  first: Terms,
  second: Terms,
) {
  require is_louder(modest, loud, factors)
  require has_terms(modest, job, first), has_terms(loud, job, second)
  claim first == second

  unfold has_terms(modest, job, first)
  unfold has_terms(loud, job, second)
  same_shares(modest, loud, factors, job.date)
  prove every who in 0..max_siblings {
    is_candidate(loud, job, who) == is_candidate(modest, job, who)
  } by {
    same_candidates(modest, loud, factors, who)
  }

  prove first.candidates == second.candidates
  prove every who in 0..max_siblings { first.points[who] == second.points[who] } by {
    if who < factors.size {
      same_worth(modest.siblings[who], loud.siblings[who], factors[who], jobs_of(loud.chores), job)
    }
  }

  prove every doer in 0..max_siblings { first.transfers[doer] == second.transfers[doer] } by {
    if is_candidate(modest, job, doer) {
      shares = day_shares(modest, job.date)
      same_pay(doer, first.points[doer], shares, first.transfers[doer], second.transfers[doer])
    }
  }
}

proof fn same_gains(
  modest: Chart,
  loud: Chart,
  factors: [Int],
  all_terms: [Frozen<Terms>],
  who: Who,
  count: Int,
) {
  require is_louder(modest.home, loud.home, factors), modest.entries == loud.entries
  require count <= modest.entries.size, count <= all_terms.size
  claim gains_at_home(loud, all_terms, who, count) == gains_at_home(modest, all_terms, who, count)

  if count > 0 { same_gains(modest, loud, factors, all_terms, who, count - 1) }
}

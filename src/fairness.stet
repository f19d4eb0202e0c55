// What each job is worth to each sibling, and the credit that changes hands when it's done.
//
// Scores are private, so they can't be compared as they are. They're scaled into points, of which
// each sibling's average job has 100. Whoever does a job is then paid for it by the others, each of
// whom pays for the share of that day's work that was theirs.
part proofs/fairness

import time { Date }
import ./chart { Chart }
import ./household {
  Household, Job, Score, Sibling, Who, is_able, is_candidate, is_home, jobs_of, max_siblings,
}
import ./refunds

pub const average_job = 100

// A share is counted in parts of a job, so that a job can be split among up to four.
const parts_per_job = 1200

const most_turns = 31  // A chore comes up at most once a day.

// A number for each sibling. In a household of fewer than four, the rest are 0.
pub type BySibling = [Int; max_siblings]

// Says which of the siblings are in it.
pub type Team = [Bool; max_siblings]

// What's at stake in one job.
pub type Terms {
  pub readonly candidates: List<Who>,  // These are the siblings who can do it.
  pub readonly points: BySibling,
  // If `doer` does it, `who` gains `transfers[doer][who]`.
  pub readonly transfers: [BySibling; max_siblings],
}
  claim @candidates.size <= max_siblings
  claim every doer in 0..max_siblings { @points[doer] >= 0 and @transfers[doer].sum() == 0 }

// Returns the terms of each of `home.jobs()`. Many of a chore's turns have the same, and share
// them.
pub fn terms_of(home: Household) -> List<Frozen<Terms>> {
  spec all_jobs = jobs_of(home.chores)
  claim result.size == all_jobs.size
  claim every at, job in all_jobs { has_terms(home, job, result[at].value) }
  claim every at, job in all_jobs { spares_the_absent(home, job, result[at].value) }

  jobs = home.jobs()
  scales = home.siblings.map(sibling => Scale.of(sibling, jobs))
  var shares_by_date = Map<Date, BySibling>(), all_terms = List<Frozen<Terms>>()
  for at, job in jobs {
    invariant every date, known in shares_by_date { are_shares(home, date, known) }
    invariant all_terms.size == at
    invariant every done in 0..at {
      has_terms(home, jobs[done], all_terms[done].value)
        and spares_the_absent(home, jobs[done], all_terms[done].value)
    }

    shares = shares_by_date.get_or_insert_by(job.date, () => shares_on(home, jobs, job.date))
    made = Terms.of(home, job, scales, shares)
    earlier = all_terms.last_items(most_turns).last_where(known => known.value == made)
    shared = if earlier is some(known) { copy known } else { Frozen.of(made) }
    all_terms.push(shared)
  }

  all_terms
}

fn Terms.of(home: Household, job: Job, scales: [Scale], shares: BySibling) -> Terms {
  proved require are_shares(home, job.date, shares), scales.size == home.siblings.size
  proved require every who, sibling in home.siblings {
    is_scale(sibling, jobs_of(home.chores), scales[who])
  }

  claim has_terms(home, job, result)
  claim spares_the_absent(home, job, result)

  var candidates = List<Who>(), points = [0; max_siblings]
  var transfers = [[0; max_siblings]; max_siblings]
  for who, sibling in home.siblings {
    invariant candidates == range_list(0, who).filter(done => is_candidate(home, job, done))
    invariant every doer in 0..max_siblings {
      if doer < who and is_candidate(home, job, doer) {
        points[doer] == worth(home.siblings[doer], jobs_of(home.chores), job)
          and points[doer] >= 0
          and is_pay(doer, points[doer], shares, transfers[doer])
          and transfers[doer].sum() == 0
      } else {
        points[doer] == 0 and transfers[doer] == [0; max_siblings]
      }
    }

    if not sibling.can_do(job) { continue }
    candidates.push(who)
    points[who] = scales[who].points(sibling.scores[job.chore])
    transfers[who] = pay(who, points[who], shares)
  }

  prove every who in 0..max_siblings {
    is_there(home, job, who) or doable_count(home, job.date, who) == 0
  }

  Terms { candidates, points, transfers }
}

// Returns the terms of a job that `doer` has done or keeps, so a search can give it to nobody else.
pub fn Terms.done_by(self, doer: Who) -> Terms { Terms { ..self, candidates: [doer] } }

// Returns the terms of a job that a search counts as `extra` points heavier, for all but `holder`.
// Nobody is paid for those.
pub fn Terms.held_by(self, holder: Who, extra: u8) -> Terms {
  var points = @points
  for who in 0..max_siblings {
    if who != holder { points[who] += extra }
  }

  Terms { ..self, points }
}

// This allows only one set of terms for each job.
pub spec fn has_terms(home: Household, job: Job, terms: Terms) -> Bool {
  opaque
  jobs = jobs_of(home.chores)
  terms.candidates == range_list(0, home.siblings.size).filter(who => is_candidate(home, job, who))
    and every doer in 0..max_siblings {
      if is_candidate(home, job, doer) {
        terms.points[doer] == worth(home.siblings[doer], jobs, job)
          and is_pay(doer, terms.points[doer], day_shares(home, job.date), terms.transfers[doer])
      } else {
        terms.points[doer] == 0 and terms.transfers[doer] == [0; max_siblings]
      }
    }
}

// Whoever does the job, it leaves alone the credit of those who are away that day.
pub spec fn spares_the_absent(home: Household, job: Job, terms: Terms) -> Bool {
  every who in 0..max_siblings {
    is_there(home, job, who) or every doer in 0..max_siblings { terms.transfers[doer][who] == 0 }
  }
}

pub spec fn is_there(home: Household, job: Job, who: Int) -> Bool {
  0 <= who < home.siblings.size and is_home(home.siblings[who], job.date)
}

// Returns the credit that each sibling carries into next month. A negative one is a debt.
pub fn credits(chart: Chart) -> BySibling {
  spec refunded = refunds.gains(refunds.of(chart.entries, refund_terms(chart), earnings(chart)))
  claim result.sum() == chart.home.siblings.sum(sibling => sibling.credit)
  claim every who, sibling in chart.home.siblings {
    result[who] == sibling.credit + earnings(chart)[who] + refunded[who]
  }

  // Nobody owes for being too young, or for a job that its keeper has.
  claim every team: Team {
    if does_all_it_can(chart, team) {
      team_sum(team, result) >= team_sum(team, opening_credits(chart.home))
    }
  } by {
    team_leaves_nothing(chart, terms_of(chart.home), refund_terms(chart), team)
  }

  earned = earnings(chart)
  given_back = refunds.gains(refunds.of(chart.entries, refund_terms(chart), earned))
  add(opening_credits(chart.home), add(earned, given_back))
}

// For refunds, a job that's with its chore's keeper is one that nobody else can do.
pub fn refund_terms(chart: Chart) -> List<Frozen<Terms>> {
  claim are_refund_terms(chart, terms_of(chart.home), result)

  all_terms = terms_of(chart.home)
  List.filled_by(all_terms.size, at => {
    entry = chart.entries[at]
    if entry.owner is some(doer) and chart.home.chores[entry.job.chore].keeper == doer {
      Frozen.of(all_terms[at].done_by(doer))
    } else {
      all_terms[at]
    }
  })
}

spec fn are_refund_terms(chart: Chart, all_terms: [Frozen<Terms>], found: [Frozen<Terms>]) -> Bool {
  found.size == all_terms.size == chart.entries.size and every at, entry in chart.entries {
    keeper = chart.home.chores.get(entry.job.chore)?.keeper
    found[at].transfers == all_terms[at].transfers
      and found[at].candidates
        == if entry.owner is some(doer) and doer == keeper {
          [doer]
        } else {
          all_terms[at].candidates
        }
  }
}

pub fn add(first: BySibling, second: BySibling) -> BySibling {
  [first[0] + second[0], first[1] + second[1], first[2] + second[2], first[3] + second[3]]
}

fn earnings(chart: Chart) -> BySibling {
  spec all_terms = terms_of(chart.home)
  claim result.sum() == 0

  // A sibling earns and pays by the terms of the jobs on their days at home, and by nothing else.
  claim every who in 0..max_siblings {
    result[who] == gains_at_home(chart, all_terms, who, chart.entries.size)
  }

  var earned = [0; max_siblings]
  for at, terms in terms_of(chart.home) {
    invariant earned.sum() == 0
    invariant every who in 0..max_siblings {
      earned[who] == gains_at_home(chart, all_terms, who, at)
    }

    doer = chart.entries[at].owner else continue
    for who in 0..max_siblings { earned[who] += terms.transfers[doer][who] }
  }

  earned
}

// Every job that one of the team can do is done by one of the team, or else by its keeper.
spec fn does_all_it_can(chart: Chart, team: Team) -> Bool {
  every entry in chart.entries {
    keeper = chart.home.chores.get(entry.job.chore)?.keeper
    every who in 0..max_siblings {
      if team[who] and is_candidate(chart.home, entry.job, who) {
        entry.owner is some(doer) and (team[doer] or doer == keeper)
      }
    }
  }
}

pub spec fn team_sum(team: Team, amounts: BySibling) -> Int {
  Int(team[0]) * amounts[0]
    + Int(team[1]) * amounts[1]
    + Int(team[2]) * amounts[2]
    + Int(team[3]) * amounts[3]
}

// Adds up what `who` gains from the chart's first `count` jobs, leaving out their days away.
pub spec fn gains_at_home(chart: Chart, all_terms: [Frozen<Terms>], who: Who, count: Int) -> Int {
  require count <= chart.entries.size, count <= all_terms.size

  if count <= 0 { return 0 }
  entry = chart.entries[count - 1]
  gain = if entry.owner is some(doer) and is_there(chart.home, entry.job, who) {
    all_terms[count - 1].transfers[doer][who]
  } else {
    0
  }

  gains_at_home(chart, all_terms, who, count - 1) + gain
}

pub fn opening_credits(home: Household) -> BySibling {
  claim result.sum() == home.siblings.sum(sibling => sibling.credit)
  claim every who in 0..max_siblings {
    result[who] == if who < home.siblings.size { home.siblings[who].credit } else { 0 }
  }

  var balances = [0; max_siblings]
  for who, sibling in home.siblings { balances[who] = sibling.credit }
  balances
}

// The number of jobs that a sibling can do this month, and the total of their scores for those.
type Scale { job_count: Size, total_score: Int } where total_score >= 0

spec fn score_for(sibling: Sibling, job: Job) -> Int { sibling.scores.get(job.chore) else 0 }

spec fn job_count(sibling: Sibling, jobs: [Job]) -> Int { jobs.count(job => is_able(sibling, job)) }

spec fn total_score(sibling: Sibling, jobs: [Job]) -> Int {
  jobs.filter(job => is_able(sibling, job)).sum(job => score_for(sibling, job))
}

spec fn is_scale(sibling: Sibling, jobs: [Job], scale: Scale) -> Bool {
  scale.job_count == job_count(sibling, jobs) and scale.total_score == total_score(sibling, jobs)
}

// A job's points are its score, as a percentage of the average score of the jobs that one can do.
spec fn worth(sibling: Sibling, jobs: [Job], job: Job) -> Int {
  percentage(score_for(sibling, job), job_count(sibling, jobs), total_score(sibling, jobs))
}

spec fn percentage(score: Int, count: Int, total: Int) -> Int {
  if total == 0 { 100 } else { rounded(100 * count * score, total) }
}

spec fn rounded(amount: Int, divisor: Int) -> Int {
  if divisor == 0 { 0 } else { (2 * amount + divisor) / (2 * divisor) }
}

fn Scale.of(sibling: Sibling, jobs: [Job]) -> Scale {
  claim is_scale(sibling, jobs, result)

  doable = jobs.filter(job => sibling.can_do(job))
  Scale { job_count: doable.size, total_score: doable.sum(job => Int(sibling.scores[job.chore])) }
}

// Someone who scores everything 0 minds every job equally, just like someone who scores it all 5.
fn Scale.points(self, score: Score) -> Int {
  claim result == percentage(score, @job_count, @total_score), result >= 0

  if @total_score == 0 { return average_job }
  divide_rounding(average_job * @job_count * score, @total_score)
}

// The two households are the same, except that each sibling's scores have been multiplied by a
// factor of their own.
pub spec fn is_louder(modest: Household, loud: Household, factors: [Int]) -> Bool {
  loud.chores == modest.chores
    and loud.siblings.size == modest.siblings.size == factors.size
    and every who, factor in factors {
      is_multiplied(modest.siblings[who], loud.siblings[who], factor)
    }
}

spec fn is_multiplied(modest: Sibling, loud: Sibling, factor: Int) -> Bool {
  factor > 0
    and (loud.born, loud.away, loud.credit) == (modest.born, modest.away, modest.credit)
    and loud.scores.size == modest.scores.size
    and every chore, score in modest.scores { loud.scores[chore] == factor * score }
}

// The searches and the credits see the scores only through the terms.
pub proof fn loudness_changes_no_terms(modest: Household, loud: Household, factors: [Int]) {
  require is_louder(modest, loud, factors), terms_of(modest) returns _, terms_of(loud) returns _
  claim terms_of(loud) == terms_of(modest)

  (first, second) = (terms_of(modest), terms_of(loud))
  prove every at, job in jobs_of(modest.chores) { first[at].value == second[at].value } by {
    terms_agree(modest, loud, factors, job, first[at].value, second[at].value)
  }
}

pub proof fn loudness_changes_no_refund_terms(modest: Chart, loud: Chart, factors: [Int]) {
  require is_louder(modest.home, loud.home, factors), modest.entries == loud.entries
  require refund_terms(modest) returns _, refund_terms(loud) returns _
  claim refund_terms(loud) == refund_terms(modest)

  loudness_changes_no_terms(modest.home, loud.home, factors)
}

pub proof fn loudness_changes_no_credits(modest: Chart, loud: Chart, factors: [Int]) {
  require is_louder(modest.home, loud.home, factors), modest.entries == loud.entries
  require credits(modest) returns _, credits(loud) returns _
  claim credits(loud) == credits(modest)

  loudness_changes_no_terms(modest.home, loud.home, factors)
  prove every who in 0..max_siblings { earnings(loud)[who] == earnings(modest)[who] } by {
    same_gains(modest, loud, factors, terms_of(modest.home), who, modest.entries.size)
  }
}

// Splits a day's jobs among those who are home, as evenly as their ages allow.
fn shares_on(home: Household, jobs: [Job], date: Date) -> BySibling {
  proved require jobs == jobs_of(home.chores)
  claim are_shares(home, date, result)

  var doable = [0; max_siblings]
  for who, sibling in home.siblings {
    invariant every done in 0..max_siblings {
      doable[done] == if done < who { doable_count(home, date, done) } else { 0 }
    }

    doable[who] = jobs.count(job => job.date == date and sibling.can_do(job))
  }

  split(doable)
}

// No list has more than 2^48 items, but a proof has to be told.
spec fn doable_count(home: Household, date: Date, who: Int) -> Int {
  claim 0 <= result <= 1 << 48

  min(jobs_of(home.chores).count(job => job.date == date and is_candidate(home, job, who)), 1 << 48)
}

spec fn day_shares(home: Household, date: Date) -> BySibling {
  split([
    doable_count(home, date, 0),
    doable_count(home, date, 1),
    doable_count(home, date, 2),
    doable_count(home, date, 3),
  ])
}

spec fn are_shares(home: Household, date: Date, shares: BySibling) -> Bool {
  shares == day_shares(home, date) and every who in 0..max_siblings {
    if doable_count(home, date, who) == 0 { shares[who] == 0 }
  }
}

// Takes the number of jobs that each sibling can do. An older one can do all that a younger one
// can, so the youngest few are limited, together, by what the oldest of them can do.
fn split(doable: BySibling) -> BySibling {
  require doable.all(count => 0 <= count <= 1 << 48)
  claim never panics
  claim every who in 0..max_siblings {
    if doable[who] == 0 { result[who] == 0 }
  }

  everyone: [Who; max_siblings] = [0, 1, 2, 3]
  youngest_first = everyone.sorted_by(who => doable[who])
  var shares = [0; max_siblings], given = 0
  for rank, who in youngest_first {
    var share = Int.max_value()
    for others, oldest in youngest_first[rank..] {
      share = min(share, (doable[oldest] * parts_per_job - given) / (others + 1))
    }

    shares[who] = share
    given += share
  }

  shares
}

// Returns what each sibling gains when `doer` does a job that's worth `points`.
fn pay(doer: Who, points: Int, shares: BySibling) -> BySibling {
  require points >= 0, shares.all(share => share >= 0), shares[doer] > 0
  claim result.sum() == 0
  claim result[doer] >= 0
  claim is_pay(doer, points, shares, result)
  claim every who in 0..max_siblings {
    if shares[who] == 0 { result[who] == 0 }
  }

  var gains = [0; max_siblings]
  for who in 0..max_siblings {
    if who == doer { continue }
    payment = divide_rounding(points * shares[who], shares.sum())
    gains[who] -= payment
    gains[doer] += payment
  }

  gains
}

// Each of the others pays for their share of the job, and the doer gets all of that.
spec fn is_pay(doer: Int, points: Int, shares: BySibling, gains: BySibling) -> Bool {
  gains.sum() == 0 and every who in 0..max_siblings {
    who == doer or gains[who] == -rounded(points * shares[who], shares.sum())
  }
}

fn divide_rounding(amount: Int, divisor: Int) -> Int { (2 * amount + divisor) / (2 * divisor) }

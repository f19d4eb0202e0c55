// What each job is worth to each sibling, and the credit that changes hands when it's done.
//
// Scores are private, so they can't be compared as they are. They're scaled into points, of which
// each sibling's average job has 100. Whoever does a job is then paid for it by the others, each of
// whom pays for the share of that day's work that was theirs.
import time { Date }
import ./amounts { BySibling, divide_rounding, rounded }
import ./household {
  Household, Job, Score, Sibling, Who, is_able, is_candidate, is_home, jobs_of, max_siblings,
}
import ./shares { are_shares, day_shares, doable_count, shares_on }

pub const average_job = 100

const most_turns = 31  // A chore comes up at most once a day.

// What's at stake in one job.
pub type Terms {
  pub readonly candidates: List<Who>,  // These are the siblings who can do it.
  pub readonly points: BySibling,
  // If `doer` does it, `who` gains `transfers[doer][who]`.
  pub readonly transfers: [BySibling; max_siblings],
}
  claim @candidates.size <= max_siblings
  claim every doer in 0..max_siblings { @points[doer] >= 0 and @transfers[doer].sum() == 0 }

// Returns the terms of each of `home.jobs()`. Many of a chore's turns have the same, and share
// them.
pub fn terms_of(home: Household) -> List<Frozen<Terms>> {
  spec all_jobs = jobs_of(home.chores)
  claim result.size == all_jobs.size
  claim every at, job in all_jobs { has_terms(home, job, result[at].value) }
  claim every at, job in all_jobs { spares_the_absent(home, job, result[at].value) }

  jobs = home.jobs()
  scales = home.siblings.map(sibling => Scale.of(sibling, jobs))
  var shares_by_date = Map<Date, BySibling>(), all_terms = List<Frozen<Terms>>()
  for at, job in jobs {
    invariant every date, known in shares_by_date { are_shares(home, date, known) }
    invariant all_terms.size == at
    invariant every done in 0..at {
      has_terms(home, jobs[done], all_terms[done].value)
        and spares_the_absent(home, jobs[done], all_terms[done].value)
    }

    shares = shares_by_date.get_or_insert_by(job.date, () => shares_on(home, jobs, job.date))
    made = Terms.of(home, job, scales, shares)
    earlier = all_terms.last_items(most_turns).last_where(known => known.value == made)
    shared = if earlier is some(known) { copy known } else { Frozen.of(made) }
    all_terms.push(shared)
  }

  all_terms
}

fn Terms.of(home: Household, job: Job, scales: [Scale], shares: BySibling) -> Terms {
  proved require are_shares(home, job.date, shares), scales.size == home.siblings.size
  proved require every who, sibling in home.siblings {
    is_scale(sibling, jobs_of(home.chores), scales[who])
  }

  claim has_terms(home, job, result)
  claim spares_the_absent(home, job, result)

  var candidates = List<Who>(), points = [0; max_siblings]
  var transfers = [[0; max_siblings]; max_siblings]
  for who, sibling in home.siblings {
    invariant candidates == range_list(0, who).filter(done => is_candidate(home, job, done))
    invariant every doer in 0..max_siblings {
      if doer < who and is_candidate(home, job, doer) {
        points[doer] == worth(home.siblings[doer], jobs_of(home.chores), job)
          and points[doer] >= 0
          and is_pay(doer, points[doer], shares, transfers[doer])
          and transfers[doer].sum() == 0
      } else {
        points[doer] == 0 and transfers[doer] == [0; max_siblings]
      }
    }

    if not sibling.can_do(job) { continue }
    candidates.push(who)
    points[who] = scales[who].points(sibling.scores[job.chore])
    transfers[who] = pay(who, points[who], shares)
  }

  prove every who in 0..max_siblings {
    is_there(home, job, who) or doable_count(home, job.date, who) == 0
  }

  Terms { candidates, points, transfers }
}

// Returns the terms of a job that `doer` has done or keeps, so a search can give it to nobody else.
pub fn Terms.done_by(self, doer: Who) -> Terms { Terms { ..self, candidates: [doer] } }

// This allows only one set of terms for each job.
pub spec fn has_terms(home: Household, job: Job, terms: Terms) -> Bool {
  opaque
  jobs = jobs_of(home.chores)
  terms.candidates == range_list(0, home.siblings.size).filter(who => is_candidate(home, job, who))
    and every doer in 0..max_siblings {
      if is_candidate(home, job, doer) {
        terms.points[doer] == worth(home.siblings[doer], jobs, job)
          and is_pay(doer, terms.points[doer], day_shares(home, job.date), terms.transfers[doer])
      } else {
        terms.points[doer] == 0 and terms.transfers[doer] == [0; max_siblings]
      }
    }
}

// Whoever does the job, it leaves alone the credit of those who are away that day.
pub spec fn spares_the_absent(home: Household, job: Job, terms: Terms) -> Bool {
  every who in 0..max_siblings {
    is_there(home, job, who) or every doer in 0..max_siblings { terms.transfers[doer][who] == 0 }
  }
}

pub spec fn is_there(home: Household, job: Job, who: Int) -> Bool {
  0 <= who < home.siblings.size and is_home(home.siblings[who], job.date)
}

// The number of jobs that a sibling can do this month, and the total of their scores for those.
type Scale { job_count: Size, total_score: Int } where total_score >= 0

pub spec fn score_for(sibling: Sibling, job: Job) -> Int { sibling.scores.get(job.chore) else 0 }

pub spec fn job_count(sibling: Sibling, jobs: [Job]) -> Int {
  jobs.count(job => is_able(sibling, job))
}

pub spec fn total_score(sibling: Sibling, jobs: [Job]) -> Int {
  jobs.filter(job => is_able(sibling, job)).sum(job => score_for(sibling, job))
}

spec fn is_scale(sibling: Sibling, jobs: [Job], scale: Scale) -> Bool {
  scale.job_count == job_count(sibling, jobs) and scale.total_score == total_score(sibling, jobs)
}

// A job's points are its score, as a percentage of the average score of the jobs that one can do.
pub spec fn worth(sibling: Sibling, jobs: [Job], job: Job) -> Int {
  percentage(score_for(sibling, job), job_count(sibling, jobs), total_score(sibling, jobs))
}

pub spec fn percentage(score: Int, count: Int, total: Int) -> Int {
  if total == 0 { 100 } else { rounded(100 * count * score, total) }
}

fn Scale.of(sibling: Sibling, jobs: [Job]) -> Scale {
  claim is_scale(sibling, jobs, result)

  doable = jobs.filter(job => sibling.can_do(job))
  Scale { job_count: doable.size, total_score: doable.sum(job => Int(sibling.scores[job.chore])) }
}

// Someone who scores everything 0 minds every job equally, just like someone who scores it all 5.
fn Scale.points(self, score: Score) -> Int {
  claim result == percentage(score, @job_count, @total_score), result >= 0

  if @total_score == 0 { return average_job }
  divide_rounding(average_job * @job_count * score, @total_score)
}

// Returns what each sibling gains when `doer` does a job that's worth `points`.
fn pay(doer: Who, points: Int, shares: BySibling) -> BySibling {
  require points >= 0, shares.all(share => share >= 0), shares[doer] > 0
  claim result.sum() == 0
  claim result[doer] >= 0
  claim is_pay(doer, points, shares, result)
  claim every who in 0..max_siblings {
    if shares[who] == 0 { result[who] == 0 }
  }

  var gains = [0; max_siblings]
  for who in 0..max_siblings {
    if who == doer { continue }
    payment = divide_rounding(points * shares[who], shares.sum())
    gains[who] -= payment
    gains[doer] += payment
  }

  gains
}

// Each of the others pays for their share of the job, and the doer gets all of that.
pub spec fn is_pay(doer: Int, points: Int, shares: BySibling, gains: BySibling) -> Bool {
  gains.sum() == 0 and every who in 0..max_siblings {
    who == doer or gains[who] == -rounded(points * shares[who], shares.sum())
  }
}

// What each job is worth to each sibling, and the credit that changes hands when it's done.
//
// Scores are private, so they can't be compared as they are. They're scaled into points, of which
// each sibling's average job has 100. Whoever does a job is then paid for it by the others, each of
// whom pays for the share of that day's work that was theirs.
import time { Date }
import ./chart { Chart }
import ./household { Household, Job, Score, Sibling, Who, max_siblings }

pub const average_job = 100

// A share is counted in parts of a job, so that a job can be split among up to four.
const parts_per_job = 1200

const most_turns = 31  // A chore comes up at most once a day.

// A number for each sibling. In a household of fewer than four, the rest are 0.
pub type BySibling = [Int; max_siblings]

// What's at stake in one job.
pub data Terms {
  candidates: List<Who>,  // These are the siblings who can do it.
  points: BySibling,
  transfers: [BySibling; max_siblings],  // If `doer` does it, `who` gains `transfers[doer][who]`.
}

// Returns the terms of each of `home.jobs()`. Many of a chore's turns have the same, and share
// them.
pub fn terms(home: Household) -> List<Frozen<Terms>> {
  claim every job in result { is_balanced(job.transfers) }

  jobs = home.jobs()
  scales = home.siblings.map(sibling => Scale.of(sibling, jobs))
  var shares_by_date = Map<Date, BySibling>(), all_terms = List<Frozen<Terms>>()
  for job in jobs {
    shares = shares_by_date.get_or_insert_by(job.date, () => shares_on(home, jobs, job.date))
    var candidates = List<Who>(), points = [0; max_siblings]
    var transfers = [[0; max_siblings]; max_siblings]
    for who, sibling in home.siblings {
      if not sibling.can_do(job) { continue }
      candidates.push(who)
      points[who] = scales[who].points(sibling.scores[job.chore])
      transfers[who] = pay(who, points[who], shares)
    }

    made = Terms { candidates, points, transfers }
    earlier = all_terms.last_items(most_turns).last_where(known => known.value == made)
    shared = if earlier is some(known) { copy known } else { Frozen.of(made) }
    all_terms.push(shared)
  }

  all_terms
}

spec fn is_balanced(transfers: [BySibling; max_siblings]) -> Bool {
  every doer in 0..max_siblings { transfers[doer].sum() == 0 }
}

// Returns the credit that each sibling carries into next month. A negative one is a debt.
pub fn credits(chart: Chart) -> BySibling {
  claim result.sum() == chart.home.siblings.sum(sibling => sibling.credit)

  var balances = opening_credits(chart.home)
  for at, job_terms in terms(chart.home) {
    doer = chart.entries[at].owner else continue
    for who in 0..max_siblings { balances[who] += job_terms.transfers[doer][who] }
  }

  balances
}

pub fn opening_credits(home: Household) -> BySibling {
  var balances = [0; max_siblings]
  for who, sibling in home.siblings { balances[who] = sibling.credit }
  balances
}

// The number of jobs that a sibling can do this month, and the total of their scores for those.
type Scale { job_count: Size, total_score: Int } where total_score >= 0

fn Scale.of(sibling: Sibling, jobs: [Job]) -> Scale {
  doable = jobs.filter(job => sibling.can_do(job))
  Scale { job_count: doable.size, total_score: doable.sum(job => Int(sibling.scores[job.chore])) }
}

// Someone who scores everything 0 minds every job equally, just like someone who scores it all 5.
fn Scale.points(self, score: Score) -> Int {
  if @total_score == 0 { return average_job }
  divide_rounding(average_job * @job_count * score, @total_score)
}

// Multiplying all of one's scores changes nothing.
pub proof fn scale_is_ignored(modest: Scale, loud: Scale, score: Score, shout: Score, factor: Int) {
  require factor > 0, shout == score * factor
  require loud.job_count == modest.job_count, loud.total_score == modest.total_score * factor
  claim loud.points(shout) == modest.points(score)

  if modest.total_score > 0 {
    amount = average_job * modest.job_count * score
    prove average_job * loud.job_count * shout == amount * factor
  }
}

// Splits a day's jobs among those who are home, as evenly as their ages allow.
fn shares_on(home: Household, jobs: [Job], date: Date) -> BySibling {
  var doable = [0; max_siblings]
  for who, sibling in home.siblings {
    doable[who] = jobs.count(job => job.date == date and sibling.can_do(job))
  }

  split(doable)
}

// Takes the number of jobs that each sibling can do. An older one can do all that a younger one
// can, so the youngest few are limited, together, by what the oldest of them can do.
fn split(doable: BySibling) -> BySibling {
  youngest_first = [0, 1, 2, 3].sorted_by(who => doable[who])
  var shares = [0; max_siblings], given = 0
  for rank, who in youngest_first {
    var share = Int.max_value()
    for others, oldest in youngest_first[rank..] {
      share = min(share, (doable[oldest] * parts_per_job - given) / (others + 1))
    }

    shares[who] = share
    given += share
  }

  shares
}

// Returns what each sibling gains when `doer` does a job that's worth `points`.
fn pay(doer: Who, points: Int, shares: BySibling) -> BySibling {
  require points >= 0, shares.all(share => share >= 0), shares[doer] > 0
  claim result.sum() == 0
  claim result[doer] >= 0
  claim every who in 0..max_siblings {
    if shares[who] == 0 { result[who] == 0 }
  }

  var gains = [0; max_siblings]
  for who in 0..max_siblings {
    if who == doer { continue }
    payment = divide_rounding(points * shares[who], shares.sum())
    gains[who] -= payment
    gains[doer] += payment
  }

  gains
}

fn divide_rounding(amount: Int, divisor: Int) -> Int { (2 * amount + divisor) / (2 * divisor) }

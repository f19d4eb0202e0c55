// Each sibling's share of a day's work, which is how much of each of its jobs they pay for.
import time { Date }
import ./amounts { BySibling }
import ./household { Household, Job, Who, is_candidate, jobs_of, max_siblings }

// A share is counted in parts of a job, so that a job can be split among up to four.
const parts_per_job = 1200

// Splits a day's jobs among those who are home, as evenly as their ages allow.
pub fn shares_on(home: Household, jobs: [Job], date: Date) -> BySibling {
  proved require jobs == jobs_of(home.chores)
  claim are_shares(home, date, result)

  var doable = [0; max_siblings]
  for who, sibling in home.siblings {
    invariant every done in 0..max_siblings {
      doable[done] == if done < who { doable_count(home, date, done) } else { 0 }
    }

    doable[who] = jobs.count(job => job.date == date and sibling.can_do(job))
  }

  split(doable)
}

// No list has more than 2^48 items, but a proof has to be told.
pub spec fn doable_count(home: Household, date: Date, who: Int) -> Int {
  claim 0 <= result <= 1 << 48

  min(jobs_of(home.chores).count(job => job.date == date and is_candidate(home, job, who)), 1 << 48)
}

pub spec fn day_shares(home: Household, date: Date) -> BySibling {
  split([
    doable_count(home, date, 0),
    doable_count(home, date, 1),
    doable_count(home, date, 2),
    doable_count(home, date, 3),
  ])
}

pub spec fn are_shares(home: Household, date: Date, shares: BySibling) -> Bool {
  shares == day_shares(home, date) and every who in 0..max_siblings {
    if doable_count(home, date, who) == 0 { shares[who] == 0 }
  }
}

// Takes the number of jobs that each sibling can do. An older one can do all that a younger one
// can, so the youngest few are limited, together, by what the oldest of them can do.
fn split(doable: BySibling) -> BySibling {
  require doable.all(count => 0 <= count <= 1 << 48)
  claim never panics
  claim every who in 0..max_siblings {
    if doable[who] == 0 { result[who] == 0 }
  }

  everyone: [Who; max_siblings] = [0, 1, 2, 3]
  youngest_first = everyone.sorted_by(who => doable[who])
  var shares = [0; max_siblings], given = 0
  for rank, who in youngest_first {
    var share = Int.max_value()
    for others, oldest in youngest_first[rank..] {
      share = min(share, (doable[oldest] * parts_per_job - given) / (others + 1))
    }

    shares[who] = share
    given += share
  }

  shares
}

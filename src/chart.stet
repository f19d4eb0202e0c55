// A finished chart. Whatever a search proposes has to pass through here before it can be printed.
import ./household { Household, Job, Who, is_home, is_old_enough, jobs_of }

// A job with no owner is flagged, because nobody can do it.
pub data Entry { job: Job, owner: Who? }

pub type Chart { pub readonly home: Household, pub readonly entries: List<Entry> }
  claim @entries.map(entry => entry.job) == jobs_of(@home.chores)
  claim every entry in @entries { is_allowed(@home, entry) }

pub spec fn is_allowed(home: Household, entry: Entry) -> Bool {
  if entry.owner is some(who) {
    who < home.siblings.size
      and is_home(home.siblings[who], entry.job.date)
      and is_old_enough(home.siblings[who], entry.job)
  } else {
    every sibling in home.siblings {
      not is_home(sibling, entry.job.date) or not is_old_enough(sibling, entry.job)
    }
  }
}

pub spec fn are_allowed(home: Household, owners: [Who?]) -> Bool {
  jobs = jobs_of(home.chores)
  owners.size == jobs.size
    and every at, job in jobs { is_allowed(home, Entry { job, owner: owners[at] }) }
}

// Takes an owner for each of `home.jobs()`, and returns none if that breaks a rule.
pub fn Chart.of(home: Household, owners: [Who?]) -> Chart? {
  claim (result is not none) == are_allowed(home, owners)
  claim if result is some(chart) {
    chart.home == home
      and chart.entries.map(entry => entry.job) == home.jobs()
      and chart.entries.map(entry => entry.owner) == owners
  }

  jobs = home.jobs()
  if owners.size != jobs.size { return none }
  entries = List.filled_by(jobs.size, at => Entry { job: jobs[at], owner: owners[at] })
  if not entries.all(entry => follows_rules(home, entry)) { return none }
  Chart { home, entries }
}

pub fn follows_rules(home: Household, entry: Entry) -> Bool {
  claim result == is_allowed(home, entry)

  who = entry.owner else return not home.siblings.any(sibling => sibling.can_do(entry.job))
  who < home.siblings.size and home.siblings[who].can_do(entry.job)
}

// Adds up the jobs that `owner` has, by the scores of `judge`.
pub fn Chart.load(self, owner: Who, judge: Who) -> Int {
  claim result == @entries
    .filter(entry => entry.owner == owner)
    .sum(entry => @home.siblings[judge].scores[entry.job.chore])

  var load = 0
  for at, entry in @entries {
    invariant load == @entries[..at]
      .filter(done => done.owner == owner)
      .sum(done => @home.siblings[judge].scores[done.job.chore])

    if entry.owner == owner { load += @home.siblings[judge].scores[entry.job.chore] }
  }

  load
}

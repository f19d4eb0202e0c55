// Settles who did each job on the days that are over, before the days to come are searched.
import time { Date }
import ./chart { Entry, follows_rules }
import ./earlier { After, Corrections, Earlier, JobName, Table, name_of }
import ./household { Chore, Household, Job, Who }
import ./input { Mistake }

pub type Mend {
  pub readonly home: Household,  // The missed jobs don't come up in it.
  pub readonly earlier: Earlier,
  pub readonly missed: List<JobName>,
}
  claim @earlier.fits(@home)

// `saved` is the table of the chart that's being mended.
pub fn Mend.of(listed: Household, saved: Table, corrections: Corrections, after: After) -> Mend {
  // Only `did` and `missed` change who has a job.
  claim if succeeds {
    result.earlier.after == after and every name: JobName {
      result.earlier.owners.get(name)
        == if corrections.get(name) is some(doer) { doer } else { saved.get(name) }
    }
  }

  // The missed jobs are left out, and nothing else about the household changes.
  claim if succeeds {
    is_without(listed, result.missed, result.home) and every name: JobName {
      result.missed.has(name) == (corrections.get(name) is some(none))
    }
  }

  var owners = copy saved, missed = List<JobName>()
  for name, doer in corrections {
    if doer is some(who) {
      owners[name] = who
    } else {
      _ = owners.swap_remove(name)
      missed.push(name)
    }
  }

  earlier = Earlier { owners, after }
  home = without(listed, Set.of(missed))
  jobs = home.jobs()
  due = Set.of(jobs.map(job => name_of(home, job)))
  for name, _ in earlier.owners {
    if earlier.is_over(name.day) and not due.has(name) {
      fail mistake(name, "is in the saved chart and is over, but no longer comes up")
    }
  }

  for job in jobs { check(home, earlier, job) }

  Mend { home, earlier, missed }
}

fn without(home: Household, missed: Set<JobName>) -> Household {
  chores = home.chores.map(chore => Chore {
    ..chore,
    dates: chore.dates.filter(date => not missed.has(JobName { day: date.day, chore: chore.name })),
  })

  Household { ..home, chores }
}

spec fn is_without(listed: Household, missed: [JobName], home: Household) -> Bool {
  (home.month, home.siblings, home.chores.size)
      == (listed.month, listed.siblings, listed.chores.size)
    and every at, chore in home.chores {
      whole = listed.chores[at]
      chore == Chore { ..whole, dates: chore.dates } and every date: Date {
        chore.dates.has(date)
          == (whole.dates.has(date)
            and not missed.has(JobName { day: date.day, chore: chore.name }))
      }
    }
}

fn check(home: Household, earlier: Earlier, job: Job) {
  (name, owner) = (name_of(home, job), earlier.owner_of(home, job))
  if earlier.is_over(name.day) and not follows_rules(home, Entry { job, owner }) {
    fail mistake(name, "{fault(home, job, owner)}; `did` or `missed` settles it")
  }
}

fn fault(home: Household, job: Job, owner: Who?) -> Text {
  who = owner else return "has no doer, though someone could do it"
  doer = home.siblings[who]
  "is down to {doer.name}, who was {if doer.is_away_on(job.date) { "away" } else { "too young" }}"
}

fn mistake(name: JobName, problem: Str) -> Mistake {
  Mistake { message: "{name.chore} on day {name.day} {problem}" }
}

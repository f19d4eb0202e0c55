// The earlier chart that a mend starts from. A new chart starts from an empty one.
import time { Day }
import ./chart { Entry, is_allowed }
import ./household { Household, Job, Who, jobs_of }

// A job as the files name it, which stays the same when the list of chores changes.
pub data JobName { day: Day, chore: Text }

// By day, and then by the code points of the chore's name.
pub JobName is Ordered

pub fn name_of(home: Household, job: Job) -> JobName {
  JobName { day: job.date.day, chore: home.chores[job.chore].name }
}

// A job that nobody has isn't in it.
pub type Table = Map<JobName, Who>

// What `did` and `missed` say: who really did a job, or none if it was missed.
pub type Corrections = Map<JobName, Who?>

// The last day that's over, or 0 if none is.
pub type After = Int where 0 <= it <= 31

// On the days that are over, the owners are those who really did the jobs.
pub data Earlier { owners: Table = Map(), after: After = 0 }

pub fn Earlier.owner_of(self, home: Household, job: Job) -> Who? { @owners.get(name_of(home, job)) }

pub fn Earlier.is_over(self, day: Day) -> Bool { day <= @after }

// What was done on the days that are over follows the rules for a chart.
pub spec fn Earlier.fits(self, home: Household) -> Bool {
  every job in jobs_of(home.chores) {
    if job.date.day <= @after { is_allowed(home, Entry { job, owner: @owner_of(home, job) }) }
  }
}

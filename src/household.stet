// Who lives in the house, what has to be done this month, and who may do it.
import time { Date, YearMonth }

pub const max_siblings = 4

// A sibling's position in the household's list.
pub type Who = Int where 0 <= it < max_siblings

// How much a sibling dislikes a chore, on a scale of their own choosing.
pub type Score = u32

// Points carried over from last month. The range keeps the search's sums of squares within an Int.
pub type Credit = Int where -1_000_000_000 <= it <= 1_000_000_000

// Both ends are days away.
pub data Absence { first: Date, last: Date }

pub data Sibling {
  name: Text,
  born: Date,
  away: List<Absence> = [],
  scores: List<Score> = [],  // There's one for each of the household's chores.
  credit: Credit = 0,
}

pub data Chore { name: Text, dates: List<Date>, min_age: u8 = 0, keeper: Who? = none }

pub data Household { month: YearMonth, siblings: List<Sibling>, chores: List<Chore> }
  where siblings.size <= max_siblings, siblings.all(sibling => sibling.scores.size == chores.size)

// One occurrence of a chore.
pub data Job { chore: Size, date: Date, min_age: u8 }

pub fn days_of(month: YearMonth) -> List<Date> { month.first_day().through(month.last_day()) }

// Someone born on February 29 turns a year older on March 1 in other years.
fn Sibling.age_on(self, date: Date) -> Int {
  is_before_birthday =
    date.month < @born.month or (date.month == @born.month and date.day < @born.day)
  date.year - @born.year - Int(is_before_birthday)
}

pub fn Sibling.is_away_on(self, date: Date) -> Bool {
  @away.any(absence => absence.first <= date <= absence.last)
}

pub fn Sibling.can_do(self, job: Job) -> Bool {
  claim result == is_able(self, job)

  not @is_away_on(job.date) and @age_on(job.date) >= job.min_age
}

// Returns the chore's keeper, unless they're away or too young. The job is then like any other.
pub fn Household.keeper_of(self, job: Job) -> Who? {
  claim result == able_keeper(self, job)

  who = try @chores[job.chore].keeper
  if @siblings[who].can_do(job) { who } else { none }
}

// Lists every job of the month, one chore after another, with each chore's jobs in date order.
pub fn Household.jobs(self) -> List<Job> {
  claim every chore, details in @chores {
    every date in details.dates { result.has(Job { chore, date, min_age: details.min_age }) }
  }

  claim result.size == @chores.sum(details => details.dates.size)
  claim result == jobs_of(@chores)

  var jobs = List<Job>()
  for chore, details in @chores {
    invariant jobs == jobs_of(@chores[..chore])

    for turn, date in details.dates {
      invariant jobs == jobs_of(@chores[..chore]) + turns_of(details, chore)[..turn]

      jobs.push(Job { chore, date, min_age: details.min_age })
    }
  }

  jobs
}

pub spec fn jobs_of(chores: [Chore]) -> [Job] {
  claim every job in result { job.chore < chores.size }
  claim every later in 0..result.size {
    every earlier in 0..later { result[earlier].chore <= result[later].chore }
  }

  last = chores.last() else return []
  jobs_of(chores[..chores.size - 1]) + turns_of(last, chores.size - 1)
}

spec fn turns_of(details: Chore, chore: Size) -> [Job] {
  details.dates.map(date => Job { chore, date, min_age: details.min_age })
}

// The claims compare dates as numbers such as 20270214, so that they share nothing with the code.
spec fn as_number(date: Date) -> Int { date.year * 10_000 + date.month * 100 + date.day }

pub spec fn is_home(sibling: Sibling, date: Date) -> Bool {
  opaque
  every absence in sibling.away {
    as_number(date) < as_number(absence.first) or as_number(absence.last) < as_number(date)
  }
}

pub spec fn is_old_enough(sibling: Sibling, job: Job) -> Bool {
  as_number(sibling.born) + job.min_age * 10_000 <= as_number(job.date)
}

pub spec fn is_able(sibling: Sibling, job: Job) -> Bool {
  opaque

  claim if result { is_home(sibling, job.date) }

  is_home(sibling, job.date) and is_old_enough(sibling, job)
}

pub spec fn is_candidate(home: Household, job: Job, who: Int) -> Bool {
  0 <= who < home.siblings.size and is_able(home.siblings[who], job)
}

pub spec fn able_keeper(home: Household, job: Job) -> Who? {
  require job.chore < home.chores.size

  who = try home.chores[job.chore].keeper
  if is_candidate(home, job, who) { who } else { none }
}

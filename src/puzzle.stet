// The month as the searches see it, and the cost that they try to lower.
import ./fairness { BySibling, Terms }
import ./household { Household, Who, max_siblings }

// The cost of each point of work. A balance costs its square, so a higher number here lets the
// search give people more of the jobs that they mind least, and leave more to next month's credits.
pub const point_cost = 128

// The cost of each turn at a chore past the second in a row: that of one and a half average jobs.
pub const long_run_cost = 150 * point_cost

// A job's place in the chart.
pub data Slot { chore: Size, terms: Frozen<Terms> }

pub data Puzzle {
  // These are in the order of `Household.jobs`, so a chore's turns are adjacent.
  slots: List<Slot>,
  opening_credits: BySibling,
}

// A `Who` in one byte, since many charts are kept at once.
pub type Owner = u8 where it < max_siblings

// An owner for each slot, or none where nobody can do the job.
pub type Owners = List<Owner?>

pub fn widen(owners: [Owner?]) -> List<Who?> { owners.map(owner => owner.map(who => Who(who))) }

pub fn Puzzle.of(home: Household) -> Puzzle {
  jobs = home.jobs()
  terms = fairness.terms(home)
  Puzzle {
    slots: List.filled_by(jobs.size, at => Slot { chore: jobs[at].chore, terms: terms[at] }),
    opening_credits: fairness.opening_credits(home),
  }
}

// Returns the slots that more than one sibling can take.
pub fn Puzzle.open_slots(self) -> List<Size> {
  var open = List<Size>()
  for at, slot in @slots {
    if slot.terms.candidates.size > 1 { open.push(at) }
  }

  open
}

pub fn Puzzle.balances(self, owners: [Owner?]) -> BySibling {
  var balances = @opening_credits
  for at, slot in @slots {
    owner = owners[at] else continue
    for who in 0..max_siblings { balances[who] += slot.terms.transfers[owner][who] }
  }

  balances
}

// Returns whether `at` is the third or later of one sibling's turns in a row at a chore.
pub fn Puzzle.is_in_long_run(self, owners: [Owner?], at: Int) -> Bool {
  2 <= at < @slots.size
    and @slots[at - 2].chore == @slots[at].chore
    and owners[at] is not none
    and owners[at - 1] == owners[at]
    and owners[at - 2] == owners[at]
}

pub fn Puzzle.cost(self, owners: [Owner?]) -> Int {
  var cost = @balances(owners).sum(balance => balance * balance)
  for at, slot in @slots {
    if owners[at] is some(owner) { cost += point_cost * slot.terms.points[owner] }
    if @is_in_long_run(owners, at) { cost += long_run_cost }
  }

  cost
}

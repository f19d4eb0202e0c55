// The month as the searches see it, and the cost that they try to lower.
part proofs/puzzle

import ./amounts { BySibling, square, squares }
import ./credits
import ./earlier { Earlier }
import ./household { Household, Job, Who, able_keeper, jobs_of, max_siblings }
import ./prices { Terms, has_terms }

// The cost of each point of work. A balance costs its square, so a higher number here lets the
// search give people more of the jobs that they mind least, and leave more to next month's credits.
pub const point_cost = 128

// The cost of each turn at a chore past the second in a row: that of one and a half average jobs.
pub const long_run_cost = 150 * point_cost

// A job that leaves its owner in the earlier chart costs as much as a turn in a long run.
const change_points = long_run_cost / point_cost

// What a job adds to the work with each sibling, in points. That's its own points, and in a mend
// `change_points` more with anyone but its holder. Nobody is paid for those.
pub type Weights = BySibling where it.all(weight => weight >= 0)

// A job's place in the chart. `holder` had it in the earlier chart.
pub data Slot { chore: Size, terms: Frozen<Terms>, weights: Weights, holder: Who? }

pub type Puzzle {
  pub readonly slots: List<Slot>,  // These are in the order of `Household.jobs`.
  pub readonly opening_credits: BySibling,
}
  claim is_by_chore(@slots)

// A chore's turns are adjacent.
pub spec fn is_by_chore(slots: [Slot]) -> Bool {
  opaque
  every later in 0..slots.size {
    every earlier in 0..later { slots[earlier].chore <= slots[later].chore }
  }
}

// A `Who` in one byte, since many charts are kept at once.
pub type Owner = u8 where it < max_siblings

// An owner for each slot, or none where nobody can do the job.
pub type Owners = List<Owner?>

pub fn widen(owners: [Owner?]) -> List<Who?> {
  claim result.size == owners.size
  claim every at, owner in owners { result[at] == as_who(owner) }

  owners.map(owner => owner.map(who => Who(who)))
}

pub spec fn as_who(owner: Owner?) -> Who? {
  if owner is some(who) { Who(who) } else { none }
}

pub fn Puzzle.of(home: Household, earlier: Earlier = Earlier {}) -> Puzzle {
  claim result.is_of(home, earlier)

  jobs = home.jobs()
  all_terms = prices.terms_of(home)
  Puzzle {
    slots: List.filled_by(jobs.size, at => Slot.of(home, earlier, jobs[at], all_terms[at])),
    opening_credits: credits.opening_credits(home),
  }
}

fn Slot.of(home: Household, earlier: Earlier, job: Job, terms: Frozen<Terms>) -> Slot {
  (holder, is_over) = (earlier.owner_of(home, job), earlier.is_over(job.date.day))
  only = if is_over and holder is not none { holder } else { home.keeper_of(job) }
  Slot {
    chore: job.chore,
    terms: only.map(doer => Frozen.of(terms.done_by(doer))) else terms,
    weights: weights_of(terms.points, if is_over { none } else { holder }),
    holder,
  }
}

fn weights_of(points: BySibling, holder: Who?) -> Weights {
  var weights = points
  for who in 0..max_siblings {
    if holder is not none and holder != who { weights[who] += change_points }
  }

  weights
}

pub spec fn Puzzle.is_of(self, home: Household, earlier: Earlier) -> Bool {
  jobs = jobs_of(home.chores)
  @slots.size == jobs.size
    and (every at, job in jobs { @slots[at].is_of(home, earlier, job) })
    and every who in 0..max_siblings {
      @opening_credits[who] == if who < home.siblings.size { home.siblings[who].credit } else { 0 }
    }
}

pub spec fn Slot.is_of(self, home: Household, earlier: Earlier, job: Job) -> Bool {
  require job.chore < home.chores.size

  (keeper, is_over) = (able_keeper(home, job), job.date.day <= earlier.after)
  @chore == job.chore and @holder == earlier.owner_of(home, job) and any terms: Terms {
    has_terms(home, job, terms) and @follows(terms, keeper, is_over)
  }
}

// A job that's over can only be its doer's. One to come can only be its keeper's, if it has one,
// and costs more with anyone but its holder.
pub spec fn Slot.follows(self, terms: Terms, keeper: Who?, is_over: Bool) -> Bool {
  only = if is_over and @holder is not none { @holder } else { keeper }
  @terms.points == terms.points
    and @terms.transfers == terms.transfers
    and @terms.candidates == (if only is some(doer) { [doer] } else { terms.candidates })
    and every who in 0..max_siblings {
      is_change = not is_over and @holder is not none and @holder != who
      point_cost * @weights[who] == point_cost * terms.points[who] + long_run_cost * Int(is_change)
    }
}

// Returns the slots that more than one sibling can take.
pub fn Puzzle.open_slots(self) -> List<Size> {
  claim result == open_of(self)

  var open = List<Size>()
  for at, slot in @slots {
    if slot.terms.candidates.size > 1 { open.push(at) }
  }

  open
}

pub fn Puzzle.balances(self, owners: [Owner?]) -> BySibling {
  claim are_balances(self, owners, result)

  var balances = @opening_credits
  for at, slot in @slots {
    owner = owners[at] else continue
    for who in 0..max_siblings { balances[who] += slot.terms.transfers[owner][who] }
  }

  balances
}

// Returns whether `at` is the third or later of one sibling's turns in a row at a chore.
pub fn Puzzle.is_in_long_run(self, owners: [Owner?], at: Int) -> Bool {
  claim Int(result) == long_runs_at(self, owners, at)

  2 <= at < @slots.size
    and @slots[at - 2].chore == @slots[at].chore
    and owners[at] is not none
    and owners[at - 1] == owners[at]
    and owners[at - 2] == owners[at]
}

pub fn Puzzle.cost(self, owners: [Owner?]) -> Int {
  claim result == cost_of(self, owners)

  squares(@balances(owners)) + @work(owners)
}

// Returns the cost of the work and the long runs, which is all of the cost but the balances'.
pub fn Puzzle.work(self, owners: [Owner?]) -> Int {
  claim result == work_of(self, owners)

  var cost = 0
  for at, slot in @slots {
    if owners[at] is some(owner) { cost += point_cost * slot.weights[owner] }
    if @is_in_long_run(owners, at) { cost += long_run_cost }
  }

  cost
}

// The rest of this file says the same in exact arithmetic, for the claims about the searches.

pub spec fn open_of(puzzle: Puzzle) -> [Int] { open_before(puzzle, puzzle.slots.size) }

spec fn open_before(puzzle: Puzzle, end: Int) -> [Int] {
  require end <= puzzle.slots.size
  claim result.size <= max(end, 0)
  claim every at in result { is_open(puzzle, at) }

  if end <= 0 { return [] }
  earlier = open_before(puzzle, end - 1)
  if is_open(puzzle, end - 1) { earlier + [end - 1] } else { earlier }
}

pub spec fn is_open(puzzle: Puzzle, at: Int) -> Bool {
  0 <= at < puzzle.slots.size and puzzle.slots[at].terms.candidates.size > 1
}

pub spec fn owner_at(owners: [Owner?], at: Int) -> Owner? {
  if 0 <= at < owners.size { owners[at] } else { none }
}

// Every job is with one of its candidates, if it has any.
pub spec fn is_valid(puzzle: Puzzle, owners: [Owner?]) -> Bool {
  owners.size == puzzle.slots.size
    and every at, slot in puzzle.slots { may_own(slot.terms.candidates, owners[at]) }
}

pub spec fn may_own(candidates: [Who], owner: Owner?) -> Bool {
  if owner is some(who) { candidates.has(Who(who)) } else { candidates.is_empty() }
}

pub spec fn balance_of(puzzle: Puzzle, owners: [Owner?], who: Who) -> Int {
  balance_before(puzzle, owners, who, puzzle.slots.size)
}

pub spec fn balance_before(puzzle: Puzzle, owners: [Owner?], who: Who, end: Int) -> Int {
  require end <= puzzle.slots.size

  if end <= 0 { return puzzle.opening_credits[who] }
  earlier = balance_before(puzzle, owners, who, end - 1)
  owner = owner_at(owners, end - 1) else return earlier
  earlier + puzzle.slots[end - 1].terms.transfers[owner][who]
}

pub spec fn are_balances(puzzle: Puzzle, owners: [Owner?], balances: BySibling) -> Bool {
  every who in 0..max_siblings { balances[who] == balance_of(puzzle, owners, who) }
}

pub spec fn unevenness(puzzle: Puzzle, owners: [Owner?]) -> Int {
  square(balance_of(puzzle, owners, 0))
    + square(balance_of(puzzle, owners, 1))
    + square(balance_of(puzzle, owners, 2))
    + square(balance_of(puzzle, owners, 3))
}

pub spec fn long_runs_at(puzzle: Puzzle, owners: [Owner?], at: Int) -> Int {
  if not 2 <= at < puzzle.slots.size { return 0 }
  owner = owner_at(owners, at) else return 0
  Int(
    puzzle.slots[at - 2].chore == puzzle.slots[at].chore
      and owner_at(owners, at - 1) == owner
      and owner_at(owners, at - 2) == owner
  )
}

// Counts the turns in long runs that the slot at `at` can have a part in.
pub spec fn long_runs_near(puzzle: Puzzle, owners: [Owner?], at: Int) -> Int {
  long_runs_at(puzzle, owners, at)
    + long_runs_at(puzzle, owners, at + 1)
    + long_runs_at(puzzle, owners, at + 2)
}

pub spec fn work_of(puzzle: Puzzle, owners: [Owner?]) -> Int {
  work_before(puzzle, owners, puzzle.slots.size)
}

spec fn work_before(puzzle: Puzzle, owners: [Owner?], end: Int) -> Int {
  require end <= puzzle.slots.size

  if end <= 0 { return 0 }
  earlier = work_before(puzzle, owners, end - 1)
  owner = owner_at(owners, end - 1) else return earlier
  earlier
    + point_cost * puzzle.slots[end - 1].weights[owner]
    + long_run_cost * long_runs_at(puzzle, owners, end - 1)
}

pub spec fn cost_of(puzzle: Puzzle, owners: [Owner?]) -> Int {
  opaque
  unevenness(puzzle, owners) + work_of(puzzle, owners)
}

// What giving one job to `taker` does to the balances and to the whole chart's cost.
pub proof fn effect_of_move(puzzle: Puzzle, owners: [Owner?], at: Int, owner: Owner, taker: Owner) {
  spec moved = owners.with_item_at(at, taker)
  spec terms = puzzle.slots[at].terms
  spec weights = puzzle.slots[at].weights

  require 0 <= at < owners.size == puzzle.slots.size, owners[at] == owner

  claim every who in 0..max_siblings {
    balance_of(puzzle, moved, who) - balance_of(puzzle, owners, who)
      == terms.transfers[taker][who] - terms.transfers[owner][who]
  } by {
    balance_moves(puzzle, owners, at, owner, taker, who, owners.size)
  }

  claim cost_of(puzzle, moved) - cost_of(puzzle, owners)
    == unevenness(puzzle, moved)
      - unevenness(puzzle, owners)
      + point_cost * (weights[taker] - weights[owner])
      + long_run_cost * (long_runs_near(puzzle, moved, at) - long_runs_near(puzzle, owners, at))

  claim work_of(puzzle, moved) - work_of(puzzle, owners)
    == point_cost * (weights[taker] - weights[owner])
      + long_run_cost * (long_runs_near(puzzle, moved, at) - long_runs_near(puzzle, owners, at))

  work_moves(puzzle, owners, at, owner, taker, owners.size)
}

// What one search has to do, for proofs alone. The plain version and each lane are proved to follow
// it, which is why they agree. It judges each change by the cost of the whole chart.
import ./annealing { Settings, Temperature, Tour, allowance, chosen, next_roll, temperatures }
import ./household { Who }
import ./opening { Opening, handicap }
import ./puzzle { Owner, Puzzle, Slot, cost_of, is_open, is_valid, may_own, open_of, owner_at }

pub spec data State { owners: List<Owner?>, roll: u32, tour: Tour }

// The chart that the search with this number ends with.
pub spec fn outcome(puzzle: Puzzle, settings: Settings, number: Size) -> [Owner?] {
  opaque
  first = start(puzzle, Opening.of(settings.seed, number), Tour(settings.seed))
  cooled(puzzle, first, settings.tries * open_of(puzzle).size, temperatures.size).owners
}

pub spec fn start(puzzle: Puzzle, opening: Opening, tour: Tour) -> State {
  State { ..evened(puzzle, opening), tour }
}

// Before it joins the shared tour, a search takes a cold step for each open slot, on one of its
// own.
pub spec fn evened(puzzle: Puzzle, opening: Opening) -> State {
  steps(puzzle, dealt(puzzle, opening), 0, open_of(puzzle).size)
}

// Each slot takes one roll, whether or not it has a candidate.
spec fn dealt(puzzle: Puzzle, opening: Opening) -> State {
  count = puzzle.slots.size
  State {
    owners: first_owners(puzzle, opening, count),
    roll: rolled(opening.roll, count),
    tour: Tour(opening.roll),
  }
}

pub spec fn first_owners(puzzle: Puzzle, opening: Opening, count: Int) -> [Owner?] {
  require 0 <= count <= puzzle.slots.size
  claim result.size == count

  if count == 0 { return [] }
  owner = first_owner(puzzle.slots[count - 1], opening, rolled(opening.roll, count))
  first_owners(puzzle, opening, count - 1) + [owner]
}

pub spec fn first_owner(slot: Slot, opening: Opening, roll: u32) -> Owner? {
  opaque

  claim may_own(slot.terms.candidates, result)

  terms = slot.terms.value
  if opening.is_loyal and slot.holder is some(who) and terms.candidates.has(who) {
    return Owner(who)
  }

  if terms.candidates.is_empty() { return none }
  Owner(keenest(slot, opening, roll, terms.candidates.size))
}

// Of the first `count` candidates, it's the first whose reluctance is the least.
pub spec fn keenest(slot: Slot, opening: Opening, roll: u32, count: Int) -> Who {
  require 1 <= count <= slot.terms.candidates.size
  claim slot.terms.candidates.has(result)

  last = slot.terms.candidates[count - 1]
  if count == 1 { return last }
  earlier = keenest(slot, opening, roll, count - 1)
  is_keener = reluctance(slot, opening, roll, last) < reluctance(slot, opening, roll, earlier)
  if is_keener { last } else { earlier }
}

spec fn reluctance(slot: Slot, opening: Opening, roll: u32, who: Who) -> Int {
  opening.leaning.eighths * slot.weights[who] + handicap(roll, who)
}

pub spec fn rolled(roll: u32, count: Int) -> u32 {
  if count <= 0 { roll } else { next_roll(rolled(roll, count - 1)) }
}

// Takes `step_count` steps at each of the first `stage_count` temperatures.
pub spec fn cooled(puzzle: Puzzle, state: State, step_count: Int, stage_count: Int) -> State {
  require stage_count <= temperatures.size

  if stage_count <= 0 { return state }
  warmer = cooled(puzzle, state, step_count, stage_count - 1)
  steps(puzzle, warmer, temperatures[stage_count - 1], step_count)
}

pub spec fn steps(puzzle: Puzzle, state: State, temperature: Temperature, count: Int) -> State {
  if count <= 0 { return state }
  step(puzzle, steps(puzzle, state, temperature, count - 1), temperature)
}

pub spec fn step(puzzle: Puzzle, state: State, temperature: Temperature) -> State {
  opaque
  open = open_of(puzzle)
  if open.is_empty() { return state }
  roll = next_roll(state.roll)
  owners = tried(puzzle, state.owners, open[state.tour.pick(open.size)], roll, temperature)
  State { owners, roll, tour: state.tour.moved_on() }
}

// Offers the job at `at` to another candidate, and keeps the change if it adds little enough.
pub spec fn tried(
  puzzle: Puzzle,
  owners: [Owner?],
  at: Int,
  roll: u32,
  temperature: Temperature,
) -> [Owner?] {
  require is_open(puzzle, at)

  owner = owner_at(owners, at) else return owners
  candidates = puzzle.slots[at].terms.candidates
  moved = owners.with_item_at(at, taker_of(candidates, owner, chosen(roll, candidates.size - 1)))
  added = cost_of(puzzle, moved) - cost_of(puzzle, owners)
  if added <= allowance(roll, temperature) { moved } else { owners }
}

pub spec fn taker_of(candidates: [Who], owner: Who, choice: Int) -> Owner {
  require 0 <= choice < candidates.size
  claim candidates.has(Who(result))

  Owner(candidates[if candidates[choice] == owner { candidates.size - 1 } else { choice }])
}

// A search never gives a job to anyone but its candidates, and never leaves out one that has any.
pub proof fn outcome_is_valid(puzzle: Puzzle, settings: Settings, number: Size) {
  claim is_valid(puzzle, outcome(puzzle, settings, number))

  opening = Opening.of(settings.seed, number)
  start_is_valid(puzzle, opening)
  first = start(puzzle, opening, Tour(settings.seed))
  cooling_is_valid(puzzle, first, settings.tries * open_of(puzzle).size, temperatures.size)
}

pub proof fn start_is_valid(puzzle: Puzzle, opening: Opening) {
  claim is_valid(puzzle, evened(puzzle, opening).owners)

  prove every count in 0..=puzzle.slots.size {
    every at in 0..count {
      first_owners(puzzle, opening, count)[at]
        == first_owner(puzzle.slots[at], opening, rolled(opening.roll, at + 1))
    }
  }

  steps_are_valid(puzzle, dealt(puzzle, opening), 0, open_of(puzzle).size)
}

proof fn cooling_is_valid(puzzle: Puzzle, state: State, step_count: Int, stage_count: Int) {
  require is_valid(puzzle, state.owners), stage_count <= temperatures.size
  claim is_valid(puzzle, cooled(puzzle, state, step_count, stage_count).owners)

  if stage_count > 0 {
    cooling_is_valid(puzzle, state, step_count, stage_count - 1)
    warmer = cooled(puzzle, state, step_count, stage_count - 1)
    steps_are_valid(puzzle, warmer, temperatures[stage_count - 1], step_count)
  }
}

pub proof fn steps_are_valid(puzzle: Puzzle, state: State, temperature: Temperature, count: Int) {
  require is_valid(puzzle, state.owners)
  claim is_valid(puzzle, steps(puzzle, state, temperature, count).owners)

  if count > 0 { steps_are_valid(puzzle, state, temperature, count - 1) }
}

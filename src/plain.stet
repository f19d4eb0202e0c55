// One search, written plainly. It defines what each lane of the vector version has to do.
import ./amounts { BySibling }
import ./annealing {
  Settings, Temperature, Tour, allowance, choose, chosen, next_roll, temperatures,
}
import ./household { Who, max_siblings }
import ./model {
  State, cooled, evened, first_owner, first_owners, keenest, outcome, rolled, steps, taker_of,
  tried,
}
import ./opening { Opening, handicap }
import ./puzzle {
  Owner, Owners, Puzzle, Slot, are_balances, cost_of, effect_of_move, is_open, long_run_cost,
  long_runs_near, open_of, point_cost, unevenness,
}

// Returns the chart that the search with this number ends with.
pub fn anneal(puzzle: Puzzle, settings: Settings, number: Size) -> Owners {
  claim result == outcome(puzzle, settings, number)

  var search = Search.evened(puzzle, Opening.of(settings.seed, number)), tour = Tour(settings.seed)
  open_slots = puzzle.open_slots()
  step_count = settings.tries * open_slots.size
  spec start = search.state(tour)
  for stage, temperature in temperatures {
    invariant identical(search.state(tour), cooled(puzzle, start, step_count, stage))

    search.walk(puzzle, open_slots, edit tour, temperature, step_count)
  }

  search.owners
}

pub data Search { owners: Owners, balances: BySibling, roll: u32 }

spec fn Search.state(self, tour: Tour) -> State { State { owners: @owners, roll: @roll, tour } }

pub spec fn Search.is_sound(self, puzzle: Puzzle) -> Bool {
  @owners.size == puzzle.slots.size and are_balances(puzzle, @owners, @balances)
}

// Returns a search that's ready to cool. The chart that it's dealt is seldom even, and until it is,
// almost any job that's offered to someone who is behind will move, even one that they hate. On the
// shared tour, every search would make that same mistake, so each first evens its chart on a
// short tour of its own.
pub fn Search.evened(puzzle: Puzzle, opening: Opening) -> Search {
  claim result.is_sound(puzzle)
  claim result.owners == evened(puzzle, opening).owners, result.roll == evened(puzzle, opening).roll

  var search = Search.dealt(puzzle, opening), tour = Tour(opening.roll)
  open_slots = puzzle.open_slots()
  search.walk(puzzle, open_slots, edit tour, 0, open_slots.size)
  search
}

// Gives each job to one of those whom the search leans to, or leaves it with its holder. A heavy
// job has to start in the right hands, since moving one upsets an even chart by more than any
// temperature allows.
pub fn Search.dealt(puzzle: Puzzle, opening: Opening) -> Search {
  claim result.owners == first_owners(puzzle, opening, puzzle.slots.size)
  claim result.roll == rolled(opening.roll, puzzle.slots.size), result.is_sound(puzzle)

  var owners: Owners = List.filled(puzzle.slots.size, none), roll = opening.roll
  for at, slot in puzzle.slots {
    invariant roll == rolled(opening.roll, at), owners.size == puzzle.slots.size
    invariant owners[..at] == first_owners(puzzle, opening, at)

    roll = next_roll(roll)
    owners[at] = choose_owner(slot, opening, roll)
  }

  Search { balances: puzzle.balances(owners), owners, roll }
}

fn choose_owner(slot: Slot, opening: Opening, roll: u32) -> Owner? {
  claim result == first_owner(slot, opening, roll)

  terms = slot.terms.value
  if opening.is_loyal and slot.holder is some(who) and terms.candidates.has(who) {
    return Owner(who)
  }

  var owner = try terms.candidates.first()
  for at in 1..terms.candidates.size {
    // So far, it's the model's choice among the candidates before this one.
    invariant owner == keenest(slot, opening, roll, at)

    rival = terms.candidates[at]
    saving = i128(opening.leaning.eighths) * (slot.weights[owner] - slot.weights[rival])
    if saving > handicap(roll, rival) - handicap(roll, owner) { owner = rival }
  }

  Owner(owner)
}

// Tries a change at each of the tour's next `step_count` slots.
fn Search.walk(
  edit self,
  puzzle: Puzzle,
  open_slots: [Size],
  edit tour: Tour,
  temperature: Temperature,
  step_count: Int,
) {
  spec start = (old self).state(old tour)
  proved require @is_sound(puzzle), open_slots == open_of(puzzle)
  proved require step_count == 0 or (step_count > 0 and open_slots.size > 0)
  claim @is_sound(puzzle), identical(@state(tour), steps(puzzle, start, temperature, step_count))

  for done in 0..step_count {
    invariant identical(@state(tour), steps(puzzle, start, temperature, done))

    proof unfold model.step(puzzle, @state(tour), temperature)
    @try_change(puzzle, open_slots[tour.next(open_slots.size)], temperature)
  }
}

inline fn Search.try_change(edit self, puzzle: Puzzle, at: Size, temperature: Temperature) {
  proved require @is_sound(puzzle), is_open(puzzle, at)
  claim @is_sound(puzzle), @roll == next_roll(old @roll)
  claim @owners == tried(puzzle, old @owners, at, @roll, temperature)

  @roll = next_roll(@roll)
  owner = @owners[at] else panic("an open slot always has an owner")
  taker = choose_taker(puzzle.slots[at].terms.candidates, owner, @roll)
  if @reassign(puzzle, at, taker) > allowance(@roll, temperature) {
    _ = @reassign(puzzle, at, owner)
  }
}

// Chooses evenly among the candidates other than the owner.
fn choose_taker(candidates: [Who], owner: Who, roll: u32) -> Who {
  claim candidates.has(result)
  claim result == taker_of(candidates, owner, chosen(roll, candidates.size - 1))

  taker_at(candidates, owner, choose(roll, u32(candidates.size - 1)))
}

// The last candidate is never chosen, and stands in for the owner.
pub fn taker_at(candidates: [Who], owner: Who, choice: Int) -> Who {
  claim candidates.has(result)
  claim result == taker_of(candidates, owner, choice)

  picked = candidates[choice]
  if picked == owner { candidates[candidates.size - 1] } else { picked }
}

// Gives a slot to `taker`, and returns how much that added to the cost.
pub fn Search.reassign(edit self, puzzle: Puzzle, at: Size, taker: Who) -> Int {
  proved require @is_sound(puzzle), at < puzzle.slots.size
  claim @is_sound(puzzle), @roll == old @roll
  claim @owners == (old @owners).with_item_at(at, Owner(taker))
  claim result == cost_of(puzzle, @owners) - cost_of(puzzle, old @owners)

  owner = @owners[at] else panic("an open slot always has an owner")
  proof effect_of_move(puzzle, @owners, at, owner, Owner(taker))
  before = @cost_near(puzzle, at)
  (terms, weights) = (puzzle.slots[at].terms, puzzle.slots[at].weights)
  @owners[at] = Owner(taker)
  for who in 0..max_siblings {
    @balances[who] += terms.transfers[taker][who] - terms.transfers[owner][who]
  }

  @cost_near(puzzle, at) - before + point_cost * (weights[taker] - weights[owner])
}

// Returns the cost of the balances, and of the runs that a slot can be part of.
fn Search.cost_near(self, puzzle: Puzzle, at: Size) -> Int {
  proved require @is_sound(puzzle)
  claim result == unevenness(puzzle, @owners) + long_run_cost * long_runs_near(puzzle, @owners, at)

  var cost = @balances.sum(balance => balance * balance)
  for turn in at..at + 3 {
    if puzzle.is_in_long_run(@owners, turn) { cost += long_run_cost }
  }

  cost
}

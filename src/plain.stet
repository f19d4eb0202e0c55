// One search, written plainly. It defines what each lane of the vector version has to do.
import ./amounts { squares }
import ./annealing {
  Settings, Temperature, Tour, allowance, choose, chosen, next_roll, temperatures,
}
import ./assignment { Assignment }
import ./household { Who }
import ./model {
  State, cooled, evened, first_owner, first_owners, keenest, outcome, rolled, steps, taker_of,
  tried,
}
import ./opening { Opening, handicap }
import ./puzzle { Owner, Owners, Puzzle, Slot, cost_of, is_open, open_of }

// Returns the chart that the search with this number ends with.
pub fn anneal(puzzle: Puzzle, settings: Settings, number: Size) -> Owners {
  claim result == outcome(puzzle, settings, number)

  var search = Search.evened(puzzle, Opening.of(settings.seed, number)), tour = Tour(settings.seed)
  open_slots = puzzle.open_slots()
  step_count = settings.tries * open_slots.size
  spec start = search.state(tour)
  for stage, temperature in temperatures {
    invariant identical(search.state(tour), cooled(puzzle, start, step_count, stage))

    search.walk(puzzle, open_slots, edit tour, temperature, step_count)
  }

  search.chart.owners
}

pub data Search { chart: Assignment, roll: u32 }

spec fn Search.state(self, tour: Tour) -> State {
  State { owners: @chart.owners, roll: @roll, tour }
}

// Returns a search that's ready to cool. The chart that it's dealt is seldom even, and until it is,
// almost any job that's offered to someone who is behind will move, even one that they hate. On the
// shared tour, every search would make that same mistake, so each first evens its chart on a
// short tour of its own.
pub fn Search.evened(puzzle: Puzzle, opening: Opening) -> Search {
  claim result.chart.is_sound(puzzle)
  claim result.chart.owners == evened(puzzle, opening).owners,
    result.roll == evened(puzzle, opening).roll

  var search = Search.dealt(puzzle, opening), tour = Tour(opening.roll)
  open_slots = puzzle.open_slots()
  search.walk(puzzle, open_slots, edit tour, 0, open_slots.size)
  search
}

// Gives each job to one of those whom the search leans to, or leaves it with its holder. A heavy
// job has to start in the right hands, since moving one upsets an even chart by more than any
// temperature allows.
pub fn Search.dealt(puzzle: Puzzle, opening: Opening) -> Search {
  claim result.chart.owners == first_owners(puzzle, opening, puzzle.slots.size)
  claim result.roll == rolled(opening.roll, puzzle.slots.size), result.chart.is_sound(puzzle)

  var owners: Owners = List.filled(puzzle.slots.size, none), roll = opening.roll
  for at, slot in puzzle.slots {
    invariant roll == rolled(opening.roll, at), owners.size == puzzle.slots.size
    invariant owners[..at] == first_owners(puzzle, opening, at)

    roll = next_roll(roll)
    owners[at] = choose_owner(slot, opening, roll)
  }

  Search { chart: Assignment.of(puzzle, owners), roll }
}

fn choose_owner(slot: Slot, opening: Opening, roll: u32) -> Owner? {
  claim result == first_owner(slot, opening, roll)

  terms = slot.terms.value
  if opening.is_loyal and slot.holder is some(who) and terms.candidates.has(who) {
    return Owner(who)
  }

  var owner = try terms.candidates.first()
  for at in 1..terms.candidates.size {
    // So far, it's the model's choice among the candidates before this one.
    invariant owner == keenest(slot, opening, roll, at)

    rival = terms.candidates[at]
    saving = i128(opening.leaning.eighths) * (slot.weights[owner] - slot.weights[rival])
    if saving > handicap(roll, rival) - handicap(roll, owner) { owner = rival }
  }

  Owner(owner)
}

// Tries a change at each of the tour's next `step_count` slots.
fn Search.walk(
  edit self,
  puzzle: Puzzle,
  open_slots: [Size],
  edit tour: Tour,
  temperature: Temperature,
  step_count: Int,
) {
  spec start = (old self).state(old tour)
  proved require @chart.is_sound(puzzle), open_slots == open_of(puzzle)
  proved require step_count == 0 or (step_count > 0 and open_slots.size > 0)
  claim @chart.is_sound(puzzle),
    identical(@state(tour), steps(puzzle, start, temperature, step_count))

  for done in 0..step_count {
    invariant identical(@state(tour), steps(puzzle, start, temperature, done))

    proof unfold model.step(puzzle, @state(tour), temperature)
    @try_change(puzzle, open_slots[tour.next(open_slots.size)], temperature)
  }
}

inline fn Search.try_change(edit self, puzzle: Puzzle, at: Size, temperature: Temperature) {
  proved require @chart.is_sound(puzzle), is_open(puzzle, at)
  claim @chart.is_sound(puzzle), @roll == next_roll(old @roll)
  claim @chart.owners == tried(puzzle, old @chart.owners, at, @roll, temperature)

  @roll = next_roll(@roll)
  owner = @chart.owners[at] else panic("an open slot always has an owner")
  taker = choose_taker(puzzle.slots[at].terms.candidates, owner, @roll)
  squares_before = squares(@chart.balances)
  added_work = @chart.reassign(puzzle, at, taker)
  if added_work + (squares(@chart.balances) - squares_before) > allowance(@roll, temperature) {
    _ = @chart.reassign(puzzle, at, owner)
  }
}

// Chooses evenly among the candidates other than the owner.
fn choose_taker(candidates: [Who], owner: Who, roll: u32) -> Who {
  claim candidates.has(result)
  claim result == taker_of(candidates, owner, chosen(roll, candidates.size - 1))

  taker_at(candidates, owner, choose(roll, u32(candidates.size - 1)))
}

// The last candidate is never chosen, and stands in for the owner.
pub fn taker_at(candidates: [Who], owner: Who, choice: Int) -> Who {
  claim candidates.has(result)
  claim result == taker_of(candidates, owner, choice)

  picked = candidates[choice]
  if picked == owner { candidates[candidates.size - 1] } else { picked }
}

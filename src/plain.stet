// One search, written plainly. It defines what each lane of the vector version has to do.
import ./annealing { Settings, Tour, allowance, choose, first_roll, next_roll, temperatures }
import ./fairness { BySibling }
import ./household { Who, max_siblings }
import ./puzzle { Owner, Owners, Puzzle, long_run_cost, point_cost }

// Returns the chart that the search with this number ends with.
pub fn anneal(puzzle: Puzzle, settings: Settings, number: Size) -> Owners {
  var search = Search.new(puzzle, first_roll(settings.seed, number)), tour = Tour(settings.seed)
  open_slots = puzzle.open_slots()
  for temperature in temperatures {
    for _ in 0..settings.tries * open_slots.size {
      at = open_slots[tour.next(open_slots.size)]
      search.roll = next_roll(search.roll)
      owner = search.owners[at] else panic("an open slot always has an owner")
      taker = choose_taker(puzzle.slots[at].terms.candidates, owner, search.roll)
      if search.reassign(puzzle, at, taker) > allowance(search.roll, temperature) {
        _ = search.reassign(puzzle, at, owner)
      }
    }
  }

  search.owners
}

pub data Search { owners: Owners, balances: BySibling, roll: u32 }

// Starts from a random chart.
pub fn Search.new(puzzle: Puzzle, first: u32) -> Search {
  var owners: Owners = List.filled(puzzle.slots.size, none), roll = first
  for at, slot in puzzle.slots {
    roll = next_roll(roll)
    candidates = slot.terms.candidates
    if candidates.is_empty() { continue }
    owners[at] = Owner(candidates[choose(roll, u32(candidates.size))])
  }

  Search { balances: puzzle.balances(owners), owners, roll }
}

// Chooses evenly among the candidates other than the owner.
fn choose_taker(candidates: [Who], owner: Who, roll: u32) -> Who {
  claim candidates.has(result)

  taker_at(candidates, owner, choose(roll, u32(candidates.size - 1)))
}

// The last candidate is never chosen, and stands in for the owner.
pub fn taker_at(candidates: [Who], owner: Who, choice: Int) -> Who {
  claim candidates.has(result)

  chosen = candidates[choice]
  if chosen == owner { candidates[candidates.size - 1] } else { chosen }
}

// Gives a slot to `taker`, and returns how much that added to the cost.
fn Search.reassign(edit self, puzzle: Puzzle, at: Size, taker: Who) -> Int {
  owner = @owners[at] else panic("an open slot always has an owner")
  before = @cost_near(puzzle, at)
  terms = puzzle.slots[at].terms
  @owners[at] = Owner(taker)
  for who in 0..max_siblings {
    @balances[who] += terms.transfers[taker][who] - terms.transfers[owner][who]
  }

  @cost_near(puzzle, at) - before + point_cost * (terms.points[taker] - terms.points[owner])
}

// Returns the cost of the balances, and of the runs that a slot can be part of.
fn Search.cost_near(self, puzzle: Puzzle, at: Size) -> Int {
  var cost = @balances.sum(balance => balance * balance)
  for turn in at..at + 3 {
    if puzzle.is_in_long_run(@owners, turn) { cost += long_run_cost }
  }

  cost
}

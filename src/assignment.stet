// Who has each job, while they're still changing hands, and the balances that this leaves.
import ./amounts { BySibling }
import ./household { Who, max_siblings }
import ./puzzle {
  Owner, Owners, Puzzle, are_balances, effect_of_move, is_valid, long_run_cost, long_runs_near,
  point_cost, work_of,
}

pub data Assignment { owners: Owners, balances: BySibling }

pub spec fn Assignment.is_sound(self, puzzle: Puzzle) -> Bool {
  @owners.size == puzzle.slots.size and are_balances(puzzle, @owners, @balances)
}

pub spec fn Assignment.is_valid(self, puzzle: Puzzle) -> Bool {
  @is_sound(puzzle) and is_valid(puzzle, @owners)
}

pub fn Assignment.of(puzzle: Puzzle, take owners: Owners) -> Assignment {
  proved require owners.size == puzzle.slots.size
  claim result.owners == owners, result.is_sound(puzzle)

  Assignment { balances: puzzle.balances(owners), owners }
}

// Gives a slot to `taker`, and returns how much that added to the cost of the work and long runs.
pub fn Assignment.reassign(edit self, puzzle: Puzzle, at: Size, taker: Who) -> Int {
  proved require @is_sound(puzzle), at < puzzle.slots.size
  claim @is_sound(puzzle), @owners == (old @owners).with_item_at(at, Owner(taker))
  claim result == work_of(puzzle, @owners) - work_of(puzzle, old @owners)

  owner = @owners[at] else panic("an open slot always has an owner")
  proof effect_of_move(puzzle, @owners, at, owner, Owner(taker))
  runs_before = @count_runs_near(puzzle, at)
  (transfers, weights) = (puzzle.slots[at].terms.transfers, puzzle.slots[at].weights)
  @owners[at] = Owner(taker)
  for who in 0..max_siblings {
    @balances[who] += transfers[taker][who] - transfers[owner][who]
  }

  added_runs = @count_runs_near(puzzle, at) - runs_before
  point_cost * (weights[taker] - weights[owner]) + long_run_cost * added_runs
}

fn Assignment.count_runs_near(self, puzzle: Puzzle, at: Size) -> Int {
  claim result == long_runs_near(puzzle, @owners, at)

  var count = 0
  for turn in at..at + 3 { count += Int(puzzle.is_in_long_run(@owners, turn)) }
  count
}

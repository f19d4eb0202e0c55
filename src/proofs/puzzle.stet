// What one reassignment does to the sums over a chart, by induction on the slots.
part of puzzle

proof fn balance_moves(
  puzzle: Puzzle,
  owners: [Owner?],
  at: Int,
  owner: Owner,
  taker: Owner,
  who: Who,
  end: Int,
) {
  spec transfers = puzzle.slots[at].terms.transfers

  require 0 <= at < owners.size == puzzle.slots.size, owners[at] == owner, 0 <= end <= owners.size

  claim balance_before(puzzle, owners.with_item_at(at, taker), who, end)
    == balance_before(puzzle, owners, who, end)
      + if at < end { transfers[taker][who] - transfers[owner][who] } else { 0 }

  if end > 0 {
    balance_moves(puzzle, owners, at, owner, taker, who, end - 1)
  }
}

spec fn runs_added(puzzle: Puzzle, owners: [Owner?], moved: [Owner?], at: Int, end: Int) -> Int {
  if at < end {
    long_runs_at(puzzle, moved, at) - long_runs_at(puzzle, owners, at)
  } else {
    0
  }
}

proof fn work_moves(
  puzzle: Puzzle,
  owners: [Owner?],
  at: Int,
  owner: Owner,
  taker: Owner,
  end: Int,
) {
  spec moved = owners.with_item_at(at, taker)
  spec weights = puzzle.slots[at].weights

  require 0 <= at < owners.size == puzzle.slots.size, owners[at] == owner, 0 <= end <= owners.size

  claim work_before(puzzle, moved, end)
    == work_before(puzzle, owners, end)
      + (if at < end { point_cost * (weights[taker] - weights[owner]) } else { 0 })
      + long_run_cost * runs_added(puzzle, owners, moved, at, end)
      + long_run_cost * runs_added(puzzle, owners, moved, at + 1, end)
      + long_run_cost * runs_added(puzzle, owners, moved, at + 2, end)

  if end > 0 { work_moves(puzzle, owners, at, owner, taker, end - 1) }
}

// A group of searches side by side, one in each SIMD lane, each with its own complete chart.
//
// The charts are stored by slot, so one row holds every lane's owner of one job. In a step, all
// lanes try to reassign the same slot, each to a taker of its own, and each keeps or drops the
// change by its own dice. There's no branch that depends on a lane, and no gather.
import ./annealing { Settings, Temperature, Tour, choose, first_roll, next_roll, temperatures }
import ./household { Who, max_siblings }
import ./moves { Board, padding, row_of, table_size, tilt_count, tilts_of }
import ./plain
import ./puzzle { Owners, Puzzle, long_run_cost }

pub const lane_count = 16

type Row = [i32; lane_count]

// This owns the flagged jobs, and the padding.
const nobody: i32 = -1

const half_run_cost: i32 = long_run_cost / 2

type Group { rows: List<Row>, tilts: [Row; tilt_count], rolls: [u32; lane_count] }

// Returns the charts that the `lane_count` searches from number `first` on end with.
pub fn anneal(puzzle: Puzzle, board: Board, settings: Settings, first: Size) -> List<Owners> {
  var group = Group.new(puzzle, board, settings.seed, first), tour = Tour(settings.seed)
  for temperature in temperatures {
    try_changes(edit group, edit tour, board, settings.tries * board.open_slots.size, temperature)
  }

  List.filled_by(lane_count, lane => {
    List.filled_by(puzzle.slots.size, at => Who.of(group.rows[row_of(puzzle, at)][lane]))
  })
}

// Each lane starts just where the plain search with its number does.
fn Group.new(puzzle: Puzzle, board: Board, seed: u64, first: Size) -> Group {
  var group = Group {
    rows: List.filled(board.row_count, [nobody; lane_count]),
    tilts: [[0; lane_count]; tilt_count],
    rolls: [0; lane_count],
  }

  for lane in 0..lane_count {
    start = plain.Search.new(puzzle, first_roll(seed, first + lane))
    group.rolls[lane] = start.roll
    for pair, tilt in tilts_of(start.balances) { group.tilts[pair][lane] = i32(tilt) }
    for at, owner in start.owners {
      if owner is some(who) { group.rows[row_of(puzzle, at)][lane] = i32(who) }
    }
  }

  group
}

// The hot loop. Its wrapping operators spare it the overflow tests, which `Board.of` has made once
// for the whole search.
simd fn try_changes(
  edit group: Group,
  edit shared_tour: Tour,
  board: Board,
  step_count: Int,
  temperature: Temperature,
) {
  var tilts = group.tilts, rolls = group.rolls, tour = shared_tour
  for _ in 0..step_count {
    slot = board.open_slots[tour.next(board.open_slots.size)]
    options = board.moves[slot.moves]
    edit near = group.rows[Int(slot.row) - padding..Int(slot.row) + padding + 1]
    owners = near[padding]
    var chosen = [i32(0); lane_count]
    for k in 0..lane_count {
      rolls[k] = next_roll(rolls[k])
      chosen[k] = max_siblings * i32(choose(rolls[k], options.other_count)) +% owners[k]
    }

    takers = look_up(options.takers, chosen)
    fixed_costs = look_up(options.fixed_costs, chosen)
    var added = run_costs(near, takers), swings = [[i32(0); lane_count]; tilt_count]
    for pair in 0..tilt_count {
      swings[pair] = look_up(options.swings[pair], chosen)
      for k in 0..lane_count { added[k] +%= swings[pair][k] *% tilts[pair][k] }
    }

    var kept = owners
    for k in 0..lane_count {
      is_accepted = added[k] +% fixed_costs[k] <= half_allowance(rolls[k], i32(temperature))
      kept[k] = if is_accepted { takers[k] } else { owners[k] }
      for pair in 0..tilt_count { tilts[pair][k] +%= when(is_accepted, swings[pair][k]) }
    }

    near[padding] = kept
  }

  (group.tilts, group.rolls, shared_tour) = (tilts, rolls, tour)
}

// The mask changes nothing, since an open slot is never owned by `nobody`.
inline fn look_up(table: moves.Table, chosen: Row) -> Row {
  var found = [i32(0); lane_count]
  for k in 0..lane_count { found[k] = table[Int(chosen[k] & (table_size - 1))] }
  found
}

// Returns half of what each lane's long runs would cost more, if the middle of five rows went to
// its taker.
inline fn run_costs(near: [Row], takers: Row) -> Row {
  require near.size == 2 * padding + 1

  (far_before, before, owners, after, far_after) = (near[0], near[1], near[2], near[3], near[4])
  var added = [i32(0); lane_count]
  for k in 0..lane_count {
    // The slot makes three in a row with the two before it, with one on each side, or with the two
    // after it.
    like_before =
      when(far_before[k] == before[k], half_run_cost) +% when(before[k] == after[k], half_run_cost)
    like_after = when(after[k] == far_after[k], half_run_cost)
    gained = when(takers[k] == before[k], like_before) +% when(takers[k] == after[k], like_after)
    lost = when(owners[k] == before[k], like_before) +% when(owners[k] == after[k], like_after)
    added[k] = gained -% lost
  }

  added
}

inline fn when(condition: Bool, amount: i32) -> i32 {
  if condition { amount } else { 0 }
}

// AVX2 can't count leading zeros. But a float's exponent and the top of its fraction are the
// piecewise linear logarithm that's wanted, and so small a number converts to a float exactly.
inline fn half_allowance(roll: u32, temperature: i32) -> i32 {
  draw = F32(i32.wrap(roll >> 16) +% 1)
  biased_logarithm = i32.wrap(draw.bits() >> 15)
  (temperature *% (256 * (127 + 16) -% biased_logarithm)) >> 9
}

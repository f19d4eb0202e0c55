// A group of searches side by side, one in each SIMD lane, each with its own complete chart.
//
// The charts are stored by slot, so one row holds every lane's owner of one job. In a step, all
// lanes try to reassign the same slot, each to a taker of its own, and each keeps or drops the
// change by its own dice. There's no branch that depends on a lane, and no gather.
import ./annealing { Settings, Temperature, Tour, choose, first_roll, next_roll, temperatures }
import ./fairness { Terms }
import ./household { Who, max_siblings }
import ./plain
import ./puzzle { Owners, Puzzle, long_run_cost, point_cost }

pub const lane_count = 16

type Row = [i32; lane_count]

// Each lane looks up its own sibling in one of these, which takes one shuffle. Only the first four
// entries are used, but a table that fills a whole AVX2 register makes the search much faster.
type Table = [i32; table_size]

const table_size = 8

// This owns the flagged jobs, and the two rows on each side of a chore. With those, a step can read
// a slot's neighbors without asking whether they belong to the same chore.
const nobody: i32 = -1
const padding = 2

// All that a step needs to know about an open slot.
type OpenSlot {
  row: Size,
  other_count: u32 where 1 <= it < max_siblings,  // This is one less than the number of candidates.
  candidates: Table,
  work_costs: Table,
  gains: [Table; max_siblings],  // If `doer` does the job, `who` gains `gains[who][doer]`.
}

type Group { rows: List<Row>, balances: [Row; max_siblings], rolls: [u32; lane_count] }

// Returns the charts that the `lane_count` searches from number `first` on end with.
pub fn anneal(puzzle: Puzzle, settings: Settings, first: Size) -> List<Owners> {
  require can_hold(puzzle)

  positions = row_positions(puzzle)
  open_slots = puzzle.open_slots().map(at => OpenSlot.of(puzzle.slots[at].terms, positions[at]))
  var group = Group.new(puzzle, positions, settings.seed, first), tour = Tour(settings.seed)
  for temperature in temperatures {
    try_changes(edit group, edit tour, open_slots, settings.tries * open_slots.size, temperature)
  }

  List.filled_by(lane_count, lane => positions.map(row => Who.of(group.rows[row][lane])))
}

// Returns whether every balance, and every change in cost, fits in an i32 whatever the chart is.
pub fn can_hold(puzzle: Puzzle) -> Bool {
  most_points = puzzle.slots.map(slot => slot.terms.points.max() else 0).max() else 0
  var largest_change = i128(point_cost * most_points + 3 * long_run_cost)
  for who in 0..max_siblings {
    var lowest = puzzle.opening_credits[who], highest = lowest, widest_swing = 0
    for slot in puzzle.slots {
      var low = 0, high = 0
      for gains in slot.terms.transfers {
        (low, high) = (min(low, gains[who]), max(high, gains[who]))
      }

      lowest += low
      highest += high
      widest_swing = max(widest_swing, high - low)
    }

    largest_change += i128(max(widest_swing, 1)) * 2 * max(-lowest, highest)
  }

  largest_change <= i32.max_value()
}

// Returns the row of each slot.
fn row_positions(puzzle: Puzzle) -> List<Size> {
  List.filled_by(puzzle.slots.size, at => at + padding * (puzzle.slots[at].chore + 1))
}

fn OpenSlot.of(terms: Terms, row: Size) -> OpenSlot {
  var slot = OpenSlot {
    row,
    other_count: u32(terms.candidates.size - 1),
    candidates: [0; table_size],
    work_costs: [0; table_size],
    gains: [[0; table_size]; max_siblings],
  }

  for rank, doer in terms.candidates {
    slot.candidates[rank] = i32(doer)
    slot.work_costs[doer] = i32(point_cost * terms.points[doer])
    for who in 0..max_siblings { slot.gains[who][doer] = i32(terms.transfers[doer][who]) }
  }

  slot
}

// Each lane starts just where the plain search with its number does.
fn Group.new(puzzle: Puzzle, positions: [Size], seed: u64, first: Size) -> Group {
  var group = Group {
    rows: List.filled((positions.last() else 0) + 1 + padding, [nobody; lane_count]),
    balances: [[0; lane_count]; max_siblings],
    rolls: [0; lane_count],
  }

  for lane in 0..lane_count {
    start = plain.Search.new(puzzle, first_roll(seed, first + lane))
    group.rolls[lane] = start.roll
    for who in 0..max_siblings { group.balances[who][lane] = i32(start.balances[who]) }
    for at, row in positions {
      if start.owners[at] is some(owner) { group.rows[row][lane] = i32(owner) }
    }
  }

  group
}

// The hot loop. Its wrapping operators spare it the overflow tests, which `can_hold` has made
// once for the whole search.
simd fn try_changes(
  edit group: Group,
  edit shared_tour: Tour,
  open_slots: [OpenSlot],
  step_count: Int,
  temperature: Temperature,
) {
  var balances = group.balances, rolls = group.rolls, tour = shared_tour
  for _ in 0..step_count {
    slot = open_slots[tour.next(open_slots.size)]
    edit near = group.rows[slot.row - padding..slot.row + padding + 1]
    owners = near[padding]
    for k in 0..lane_count { rolls[k] = next_roll(rolls[k]) }
    takers = choose_takers(slot, owners, rolls)

    var added = run_costs(near, takers)
    for k in 0..lane_count {
      added[k] +%= difference(slot.work_costs, takers[k], owners[k])
    }

    // A balance that moves from b to b + s adds s * (2b + s) to the sum of squares.
    var moved = [[i32(0); lane_count]; max_siblings]
    for who in 0..max_siblings {
      gains = slot.gains[who]
      for k in 0..lane_count {
        swing = difference(gains, takers[k], owners[k])
        moved[who][k] = balances[who][k] +% swing
        added[k] +%= swing *% (balances[who][k] +% moved[who][k])
      }
    }

    var kept = owners
    for k in 0..lane_count {
      is_accepted = added[k] <= allowance(rolls[k], i32(temperature))
      kept[k] = if is_accepted { takers[k] } else { owners[k] }
      for who in 0..max_siblings {
        balances[who][k] = if is_accepted { moved[who][k] } else { balances[who][k] }
      }
    }

    near[padding] = kept
  }

  (group.balances, group.rolls, shared_tour) = (balances, rolls, tour)
}

// The masks change nothing, since an open slot is never owned by `nobody`.
inline fn difference(table: Table, taker: i32, owner: i32) -> i32 {
  table[Int(taker & (table_size - 1))] -% table[Int(owner & (table_size - 1))]
}

inline fn choose_takers(slot: OpenSlot, owners: Row, rolls: [u32; lane_count]) -> Row {
  (candidates, other_count) = (slot.candidates, slot.other_count)
  stand_in = candidates[other_count]
  var takers = owners
  for k in 0..lane_count {
    chosen = candidates[Int(choose(rolls[k], other_count))]
    takers[k] = if chosen == owners[k] { stand_in } else { chosen }
  }

  takers
}

// Returns what each lane's long runs would cost more, if the middle of five rows went to its taker.
inline fn run_costs(near: [Row], takers: Row) -> Row {
  require near.size == 2 * padding + 1

  (far_before, before, owners, after, far_after) = (near[0], near[1], near[2], near[3], near[4])
  var added = [i32(0); lane_count]
  for k in 0..lane_count {
    // The slot makes three in a row with the two before it, with one on each side, or with the two
    // after it.
    like_before =
      when(far_before[k] == before[k], long_run_cost) +% when(before[k] == after[k], long_run_cost)
    like_after = when(after[k] == far_after[k], long_run_cost)
    gained = when(takers[k] == before[k], like_before) +% when(takers[k] == after[k], like_after)
    lost = when(owners[k] == before[k], like_before) +% when(owners[k] == after[k], like_after)
    added[k] = gained -% lost
  }

  added
}

inline fn when(condition: Bool, amount: i32) -> i32 {
  if condition { amount } else { 0 }
}

// AVX2 can't count leading zeros. But a float's exponent and the top of its fraction are the
// piecewise linear logarithm that's wanted, and so small a number converts to a float exactly.
inline fn allowance(roll: u32, temperature: i32) -> i32 {
  draw = F32(i32.wrap(roll >> 16) +% 1)
  biased_logarithm = i32.wrap(draw.bits() >> 15)
  (temperature *% (256 * (127 + 16) -% biased_logarithm)) >> 8
}

// A group of searches side by side, one in each SIMD lane, each with its own complete chart.
//
// The charts are stored by slot, so one row holds every lane's owner of one job. In a step, all
// lanes try to reassign the same slot, each to a taker of its own, and each keeps or drops the
// change by its own dice. There's no branch that depends on a lane, and no gather.
import ./annealing { Settings, Tour, first_roll, next_roll, temperatures }
import ./dice { Dice, Heat }
import ./moves { Board, OpenSlot, mark_of, padding, row_of, tilt_count, tilts_of }
import ./plain
import ./puzzle { Owner, Owners, Puzzle, long_run_cost }
import ./tilts { Effects, Tilts, Wide }
import ./vectors { Bytes, lane_count, word_count }

pub type Group {
  // Each has the `mark_of` every lane's owner, or 0 for a flagged job or padding.
  rows: List<Bytes>,
  tilts: Wide,
  tour: Tour,
  next: Int,   // This is the open slot that the next step tries.
  dice: Dice,  // These have already been rolled for that step.
}

// Runs the `lane_count` searches from number `first` on.
pub fn anneal(puzzle: Puzzle, board: Board, settings: Settings, first: Size) -> Group {
  var group = Group.new(puzzle, board, settings.seed, first)
  for temperature in temperatures {
    heat = Heat.of(temperature, long_run_cost / 2, no_more_runs)
    var left = settings.tries * board.open_slots.size
    while left > 0 {
      decreases left

      left -= group.advance(board, left, heat)
    }
  }

  group
}

pub fn Group.chart(self, puzzle: Puzzle, lane: Size) -> Owners {
  List.filled_by(
    puzzle.slots.size,
    at => Owner.of(@rows[row_of(puzzle, at)][lane].trailing_zeros()),
  )
}

// Each lane starts just where the plain search with its number does.
fn Group.new(puzzle: Puzzle, board: Board, seed: u64, first: Size) -> Group {
  var rows = List.filled(board.row_count, [u8(0); lane_count])
  var tilts = [[[i32(0); word_count]; tilt_count]; 4], rolls = [u32(0); lane_count]
  for lane in 0..lane_count {
    start = plain.Search.new(puzzle, first_roll(seed, first + lane))
    rolls[lane] = next_roll(start.roll)
    for pair, tilt in tilts_of(start.balances) { tilts[lane % 4][pair][lane / 4] = i32(tilt) }
    for at, owner in start.owners {
      if owner is some(who) { rows[row_of(puzzle, at)][lane] = mark_of(who) }
    }
  }

  var tour = Tour(seed)
  next = tour.next(board.open_slots.size)
  Group { rows, tilts: Wide { by_pair: tilts }, tour, next, dice: Dice.of(rolls) }
}

// Changing the tilts' form takes about as long as a few steps, so neither is used for fewer than
// this.
const shortest_stretch = 256

// Takes up to `most` steps, with narrow tilts if they're sure to fit, and returns how many it took.
fn Group.advance(edit self, board: Board, most: Int, heat: Heat) -> Int {
  require most > 0
  claim 0 < result <= most

  narrow_steps = @tilts.narrow_steps(board)
  step_count = min(most, max(narrow_steps, shortest_stretch))
  if step_count <= narrow_steps {
    try_changes(edit self, @tilts.narrow(), board, step_count, heat)
  } else {
    try_changes(edit self, @tilts, board, step_count, heat)
  }

  step_count
}

// The hot loop. A step is a long chain of instructions, so the next one's slot and dice are worked
// out ahead of it, to give the processor something else to do.
simd fn try_changes<T: Tilts + Plain>(
  edit group: Group,
  start: T,
  board: Board,
  step_count: Int,
  heat: Heat,
) {
  var tilts = copy start, dice = copy group.dice, tour = group.tour, next = group.next
  var slot = board.open_slots[next]
  var proposal = propose(group.rows, slot, board, dice)
  for _ in 0..step_count {
    next = tour.next(board.open_slots.size)
    rolled = copy dice
    dice.roll()

    options = board.moves[slot.moves]
    var accepted = [i32(0); word_count]
    for quarter in 0..4 {
      allowances = rolled.half_allowances(heat, proposal.run_counts, quarter)
      effects = Effects.of(options, proposal.move_numbers, quarter)
      tilts.settle(effects, allowances, quarter, edit accepted)
    }

    edit owners = group.rows[slot.row]
    owners = blend(vectors.words_as_bytes(accepted), proposal.takers, owners)
    slot = board.open_slots[next]
    proposal = propose(group.rows, slot, board, dice)
  }

  tilts.save(edit group.tilts)
  dice.save(edit group.dice)
  (group.tour, group.next) = (tour, next)
}

// The move that each lane tries in one step.
type Proposal { move_numbers: Bytes, takers: Bytes, run_counts: Bytes }

inline fn propose(rows: [Bytes], slot: OpenSlot, board: Board, dice: Dice) -> Proposal {
  near = rows[Int(slot.row) - padding..Int(slot.row) + padding + 1]
  options = board.moves[slot.moves]
  keys = blend(low_bits, near[padding], dice.choose(options.chooser))
  var move_numbers = [u8(0); lane_count], takers = [u8(0); lane_count]
  for k in 0..lane_count {
    move_numbers[k] = moves.numbers_by_key[Int(keys[k] & 63)]
    takers[k] = options.takers_by_key[Int(keys[k] & 63)]
  }

  Proposal { move_numbers, takers, run_counts: count_runs(near, takers) }
}

const no_more_runs = 4

// Returns how many more turns would be in long runs if the middle of five rows went to its taker,
// plus `no_more_runs`.
//
// The slot makes three in a row with the two before it, with one on each side, or with the two
// after it. Four bits hold the mark of whoever has both of such a pair, if anyone does. Taking the
// taker's bit where that's set, and the owner's where it isn't, leaves two bits if a run is made,
// none if one is broken, and otherwise one. The two bytes have room for four pairs, so one is
// empty.
inline fn count_runs(near: [Bytes], takers: Bytes) -> Bytes {
  require near.size == 2 * padding + 1

  (far_before, before, owners, after, far_after) = (near[0], near[1], near[2], near[3], near[4])
  var with_before = blend(low_bits, far_before, after), both_after = [u8(0); lane_count]
  for k in 0..lane_count {
    with_before[k] &= before[k]
    both_after[k] = after[k] & far_after[k] & low_bits[k]
  }

  (first, second) = (blend(with_before, takers, owners), blend(both_after, takers, owners))
  var counts = [u8(0); lane_count]
  for k in 0..lane_count {
    counts[k] = u8(first[k].count_ones()) + u8(second[k].count_ones())
  }

  counts
}

const low_bits: Bytes = [0x0f; lane_count]

// Takes each bit from `ones` where it's set in `mask`, and otherwise from `zeros`.
inline fn blend(mask: Bytes, ones: Bytes, zeros: Bytes) -> Bytes {
  var blended = [u8(0); lane_count]
  for k in 0..lane_count { blended[k] = (ones[k] & mask[k]) | (zeros[k] & ~mask[k]) }
  blended
}

// A group of searches side by side, one in each SIMD lane, each with its own complete chart.
//
// The charts are stored by slot, so one row holds every lane's owner of one job. In a step, all
// lanes try to reassign the same slot, each to a taker of its own, and each keeps or drops the
// change by its own dice. There's no branch that depends on a lane, and no gather.
part proofs/lane_terms, proofs/lanes

import ./amounts { squares }
import ./annealing {
  Settings, Temperature, Tour, allowance, chosen, largest_allowance, next_roll, temperatures,
}
import ./assignment { Assignment }
import ./dice { Dice, Heat }
import ./household { Who }
import ./model { State, cooled, outcome, step, steps, taker_of, tried }
import ./moves {
  Board, Moves, OpenSlot, exact_row, mark_of, padding, rounded_square, rounding_of, row_count_of,
  row_of, spread_of, tilt_count, tilt_of, tilts_of,
}
import ./opening { Opening }
import ./plain { Search }
import ./puzzle {
  Owner, Owners, Puzzle, cost_of, is_by_chore, is_open, is_valid, long_run_cost, long_runs_at,
  long_runs_near, open_of, owner_at, point_cost, unevenness, effect_of_move,
}
import ./tilts { Effects, Narrow, Tilts, Trial, Trio, Wide, bound_of, effect_of, narrow_spread }
import ./vectors { Bytes, Lane, byte_at, lane_count, word_count }

pub type Group {
  // Each has the `mark_of` every lane's owner, or 0 for a flagged job or padding.
  rows: List<Bytes>,
  tilts: Wide,
  tour: Tour,
  next: Int,   // This is the open slot that the next step tries.
  dice: Dice,  // These have already been rolled for that step.
  pub readonly puzzle: ProofOnly<Puzzle>,
  pub readonly states: ProofOnly<List<State>>,  // These are where the model's searches have got to.
}
  claim @states.size == lane_count
  claim every lane in 0..lane_count {
    is_in_step(@puzzle, @states[lane], @tour, @next, @dice.roll_of(lane))
      and is_chart_of(@puzzle, @states[lane].owners, @rows, lane, @tilts.trio(lane % 4, lane / 4))
  }

// Runs the `lane_count` searches from number `first` on.
pub fn anneal(puzzle: Puzzle, board: Board, settings: Settings, first: u32) -> Group {
  proved require board.is_of(puzzle)
  claim result.puzzle == puzzle
  claim every lane in 0..lane_count {
    result.states[lane].owners == outcome(puzzle, settings, Int(first) + lane)
  }

  var group = Group.new(puzzle, board, settings.seed, first)
  step_count = settings.tries * board.open_slots.size
  spec starts = group.states
  for stage, temperature in temperatures {
    invariant every lane in 0..lane_count {
      identical(group.states[lane], cooled(puzzle, starts[lane], step_count, stage))
    }

    spec warmer = group.states
    heat = Heat.of(temperature, long_run_cost / 2, no_more_runs)
    var left = step_count
    while left > 0 {
      decreases left
      invariant every lane in 0..lane_count {
        identical(group.states[lane], steps(puzzle, warmer[lane], temperature, step_count - left))
      }

      taken = group.advance(board, left, heat)
      prove every lane in 0..lane_count {
        identical(
          group.states[lane],
          steps(puzzle, warmer[lane], temperature, step_count - left + taken),
        )
      } by {
        steps_add_up(puzzle, warmer[lane], temperature, step_count - left, taken)
      }

      left -= taken
    }
  }

  prove every lane in 0..lane_count {
    group.states[lane].owners == outcome(puzzle, settings, Int(first) + lane)
  } by {
    unfold outcome(puzzle, settings, Int(first) + lane)
  }

  group
}

pub fn Group.chart(self, puzzle: Puzzle, lane: Lane) -> Owners {
  proved require puzzle == @puzzle
  claim never panics
  claim result == @states[lane].owners

  prove every at in 0..puzzle.slots.size {
    exact_row(puzzle, at) < @rows.size
      and Owner.of(@rows[exact_row(puzzle, at)][lane].trailing_zeros()) == @states[lane].owners[at]
  } by {
    row_has_owner(puzzle, @states[lane].owners, @rows, lane, at)
  }

  List.filled_by(
    puzzle.slots.size,
    at => Owner.of(@rows[row_of(puzzle, at)][lane].trailing_zeros()),
  )
}

// Each lane starts just where the plain search with its number does.
fn Group.new(puzzle: Puzzle, board: Board, seed: u64, first: u32) -> Group {
  proved require board.is_of(puzzle)

  // These plain functions also serve puzzles of any size, so they aren't proved never to panic.
  // They can't for one that has a board, whatever the chart is:
  // - Each balance is within 2^30 of 0 (`moves.balances_fit`), so four squares fit in an Int.
  // - The cost of a weight fits in 32 bits (`moves.saving_is_enough`, `moves.is_small`).
  // - An open slot always has an owner (`model.steps_are_valid`).
  // In lanes.tests, "the charts agree at" the largest credit and the most lopsided scores that fit
  // try the first two, and "each lane ends with the plain search's chart" tries the third.
  claim never panics except [Puzzle.balances, Assignment.reassign, Search.try_change, squares]

  claim identical(result.puzzle, puzzle)
  claim every lane in 0..lane_count {
    identical(
      result.states[lane],
      model.start(puzzle, Opening.of(seed, Int(first) + lane), Tour(seed)),
    )
  }

  var rows = List.filled(board.row_count, [u8(0); lane_count]), rolls = [u32(0); lane_count]
  var tilts = Wide { by_pair: [[[0; word_count]; tilt_count]; 4] }, tour = Tour(seed)
  spec var states = List<State>()
  for lane in 0..lane_count {
    invariant states.size == lane, rows.size == board.row_count
    invariant every done in 0..lane {
      identical(states[done], model.start(puzzle, Opening.of(seed, Int(first) + done), tour))
        and rolls[done] == next_roll(states[done].roll)
        and is_chart_of(puzzle, states[done].owners, rows, done, tilts.trio(done % 4, done / 4))
    }

    invariant every row in 0..rows.size {
      every later in lane..lane_count { rows[row][later] == 0 }
    }

    opening = Opening.of(seed, Int(first) + lane)
    start = Search.evened(puzzle, opening)
    spec states += [model.start(puzzle, opening, tour)]
    rolls[lane] = next_roll(start.roll)
    proof moves.balances_fit(puzzle, start.chart.owners, start.chart.balances)
    tilts.put(lane, tilts_of(start.chart.balances))
    spec earlier_rows = rows
    write_marks(edit rows, puzzle, start.chart.owners, lane)
    proof start_is_sound(puzzle, opening, start.chart, tilts.trio(lane % 4, lane / 4))
    prove every done in 0..lane { has_marks(puzzle, states[done].owners, rows, done) } by {
      unfold has_marks(puzzle, states[done].owners, earlier_rows, done)
      unfold has_marks(puzzle, states[done].owners, rows, done)
    }
  }

  proof unfold board.has_moves_of(puzzle)
  next = tour.next(board.open_slots.size)
  dice = Dice.of(rolls)
  prove every lane in 0..lane_count {
    is_in_step(puzzle, states[lane], tour, next, dice.roll_of(lane))
  } by {
    unfold is_in_step(puzzle, states[lane], tour, next, dice.roll_of(lane))
  }

  Group { rows, tilts, tour, next, dice, puzzle: proof_only(puzzle), states: proof_only(states) }
}

fn write_marks(edit rows: List<Bytes>, puzzle: Puzzle, owners: [Owner?], lane: Lane) {
  proved require rows.size == row_count_of(puzzle), owners.size == puzzle.slots.size
  proved require every row in 0..rows.size { rows[row][lane] == 0 }
  claim has_marks(puzzle, owners, rows, lane)
  claim rows.size == (old rows).size, are_others_kept(old rows, rows, lane)

  for at, owner in owners {
    rows[row_of(puzzle, at)][lane] = if owner is some(who) { mark_of(who) } else { 0 }
  }
}

// Changing the tilts' form takes about as long as a few steps, so neither is used for fewer than
// this.
const shortest_stretch = 256

// Takes up to `most` steps, with narrow tilts if they're sure to fit, and returns how many it took.
fn Group.advance(edit self, board: Board, most: Int, heat: Heat) -> Int {
  require most > 0
  proved require can_step(@puzzle, board, heat)
  claim never panics
  claim 0 < result <= most
  claim identical(@puzzle, old @puzzle)
  claim every lane in 0..lane_count {
    identical(@states[lane], steps(@puzzle, old @states[lane], heat.temperature, result))
  }

  proof tilts_are_small(self)
  narrow_steps = @tilts.narrow_steps(board)
  step_count = min(most, max(narrow_steps, shortest_stretch))
  if step_count <= narrow_steps {
    prove every lane in 0..lane_count {
      stays_within(@puzzle, @states[lane], heat.temperature, step_count, Narrow.largest)
    } by {
      tilts = @tilts.trio(lane % 4, lane / 4)
      stays_narrow(@puzzle, board, @states[lane], tilts, heat.temperature, step_count, narrow_steps)
    }

    proof tilts_are_narrow(@tilts)
    try_changes(edit self, @tilts.narrow(), board, step_count, heat)
  } else {
    // No chart of a puzzle that has a board can overflow the wide tilts.
    prove every lane in 0..lane_count {
      stays_within(@puzzle, @states[lane], heat.temperature, step_count, Wide.largest)
    } by {
      stays_wide(@puzzle, @states[lane], heat.temperature, step_count)
    }

    try_changes(edit self, @tilts, board, step_count, heat)
  }

  step_count
}

// The hot loop. A step is a long chain of instructions, so the next one's slot and dice are worked
// out ahead of it, to give the processor something else to do.
simd fn try_changes<T: Tilts + Plain>(
  edit group: Group,
  start: T,
  board: Board,
  step_count: Int,
  heat: Heat,
) {
  spec puzzle = old group.puzzle
  spec firsts = old group.states
  proved require can_step(puzzle, board, heat), step_count >= 0
  proved require every lane in 0..lane_count {
    start.trio(lane % 4, lane / 4) == group.tilts.trio(lane % 4, lane / 4)
      and stays_within(puzzle, firsts[lane], heat.temperature, step_count, T.largest)
  }

  claim never panics
  claim identical(group.puzzle, puzzle)
  claim every lane in 0..lane_count {
    identical(group.states[lane], steps(puzzle, firsts[lane], heat.temperature, step_count))
  }

  var tilts = copy start, dice = copy group.dice, tour = group.tour, next = group.next
  proof keeps_in_step(puzzle, firsts[0], heat.temperature, tour, next, dice.roll_of(0))
  proof slot_is_inside(puzzle, board, next)
  var slot = board.open_slots[next]
  var proposal = propose(group.rows, slot, board, dice)
  for done in 0..step_count {
    invariant 0 <= next < board.open_slots.size, slot == board.open_slots[next]
    invariant proposal.is_of(group.rows, slot, board, dice), group.rows.size == board.row_count
    invariant every lane in 0..lane_count {
      state = steps(puzzle, firsts[lane], heat.temperature, done)
      is_in_step(puzzle, state, tour, next, dice.roll_of(lane))
        and is_chart_of(puzzle, state.owners, group.rows, lane, tilts.trio(lane % 4, lane / 4))
    }

    spec (rows, earlier_tilts, earlier_tour, position) = (group.rows, tilts, tour, next)
    next = tour.next(board.open_slots.size)
    rolled = copy dice
    dice.roll()

    settle(edit tilts, edit group.rows[slot.row], board.moves[slot.moves], proposal, rolled, heat)
    prove every lane in 0..lane_count {
      state = steps(puzzle, firsts[lane], heat.temperature, done + 1)
      is_in_step(puzzle, state, tour, next, dice.roll_of(lane))
        and is_chart_of(puzzle, state.owners, group.rows, lane, tilts.trio(lane % 4, lane / 4))
    } by {
      earlier = steps(puzzle, firsts[lane], heat.temperature, done)
      (before, after) = (earlier_tilts.trio(lane % 4, lane / 4), tilts.trio(lane % 4, lane / 4))
      next_is_within(puzzle, firsts[lane], heat.temperature, step_count, T.largest, done)
      keeps_in_step(puzzle, earlier, heat.temperature, earlier_tour, position, rolled.roll_of(lane))
      lane_takes_step(
        puzzle, board, heat, earlier.owners, position, rolled, proposal, lane, rows, group.rows,
        before, after, T.largest,
      )
    }

    proof slot_is_inside(puzzle, board, next)
    slot = board.open_slots[next]
    proposal = propose(group.rows, slot, board, dice)
  }

  tilts.save(edit group.tilts)
  dice.save(edit group.dice)
  (group.tour, group.next) = (tour, next)
  group.states = proof_only(firsts.map(first => steps(puzzle, first, heat.temperature, step_count)))
}

// Carries out the proposals of the lanes that accept theirs.
inline fn settle<T: Tilts + Plain>(
  edit tilts: T,
  edit owners: Bytes,
  options: Moves,
  proposal: Proposal,
  dice: Dice,
  heat: Heat,
) {
  claim every lane in 0..lane_count {
    trial = proposal.trial(options, dice, heat, (old tilts).trio(lane % 4, lane / 4), lane)
    trial.leaves(tilts.trio(lane % 4, lane / 4), T.largest)
      and owners[lane] == if trial.is_accepted() { proposal.takers[lane] } else { old owners[lane] }
  }

  var accepted = [i32(0); word_count]
  for quarter in 0..4 {
    invariant every k in 0..word_count {
      every other in 0..4 {
        trial = proposal.trial(options, dice, heat, (old tilts).trio(other, k), 4 * k + other)
        if other < quarter {
          trial.leaves(tilts.trio(other, k), T.largest)
            and byte_at(accepted[k], other) == if trial.is_accepted() { 0xff } else { 0 }
        } else {
          tilts.trio(other, k) == (old tilts).trio(other, k) and byte_at(accepted[k], other) == 0
        }
      }
    }

    allowances = dice.half_allowances(heat, proposal.run_counts, quarter)
    effects = Effects.of(options, proposal.move_numbers, quarter)
    tilts.settle(effects, allowances, quarter, edit accepted)
  }

  owners = blend(vectors.words_as_bytes(accepted), proposal.takers, owners)
}

// The move that each lane tries in one step.
type Proposal { move_numbers: Bytes, takers: Bytes, run_counts: Bytes }
  claim every count in @run_counts { count < 64 }

inline fn propose(rows: [Bytes], slot: OpenSlot, board: Board, dice: Dice) -> Proposal {
  claim result.is_of(rows, slot, board, dice)

  near = rows[Int(slot.row) - padding..Int(slot.row) + padding + 1]
  options = board.moves[slot.moves]
  choices = dice.choose(options.chooser)
  keys = blend(low_bits, near[padding], choices)
  prove every k in 0..lane_count {
    keys[k] & 63 == 16 * chosen(dice.roll_of(k), options.chooser.count()) + near[padding][k] % 16
  } by {
    key_has_both(near[padding][k], choices[k])
  }

  var move_numbers = [u8(0); lane_count], takers = [u8(0); lane_count]
  for k in 0..lane_count {
    move_numbers[k] = moves.numbers_by_key[Int(keys[k] & 63)]
    takers[k] = options.takers_by_key[Int(keys[k] & 63)]
  }

  Proposal { move_numbers, takers, run_counts: count_runs(near, takers) }
}

const no_more_runs = 4

// Returns how many more turns would be in long runs if the middle of five rows went to its taker,
// plus `no_more_runs`.
//
// The slot makes three in a row with the two before it, with one on each side, or with the two
// after it. Four bits hold the mark of whoever has both of such a pair, if anyone does. Taking the
// taker's bit where that's set, and the owner's where it isn't, leaves two bits if a run is made,
// none if one is broken, and otherwise one. The two bytes have room for four pairs, so one is
// empty.
inline fn count_runs(near: [Bytes], takers: Bytes) -> Bytes {
  require near.size == 2 * padding + 1
  claim every lane in 0..lane_count {
    result[lane] < 64 and is_run_count(marks_near(near, padding, lane), takers[lane], result[lane])
  }

  (far_before, before, owners, after, far_after) = (near[0], near[1], near[2], near[3], near[4])
  var with_before = blend(low_bits, far_before, after), both_after = [u8(0); lane_count]
  for k in 0..lane_count {
    with_before[k] &= before[k]
    both_after[k] = after[k] & far_after[k] & low_bits[k]
  }

  (first, second) = (blend(with_before, takers, owners), blend(both_after, takers, owners))
  var counts = [u8(0); lane_count]
  for k in 0..lane_count {
    counts[k] = u8(first[k].count_ones()) + u8(second[k].count_ones())
  }

  prove every lane in 0..lane_count {
    is_run_count(marks_near(near, padding, lane), takers[lane], counts[lane])
  } by {
    bits_count_runs(marks_near(near, padding, lane), takers[lane], counts[lane])
  }

  counts
}

const low_bits: Bytes = [0x0f; lane_count]

// Takes each bit from `ones` where it's set in `mask`, and otherwise from `zeros`.
inline fn blend(mask: Bytes, ones: Bytes, zeros: Bytes) -> Bytes {
  claim every k in 0..lane_count { result[k] == blended_byte(mask[k], ones[k], zeros[k]) }

  var blended = [u8(0); lane_count]
  for k in 0..lane_count { blended[k] = (ones[k] & mask[k]) | (zeros[k] & ~mask[k]) }
  blended
}

// Why each lane follows the model.
part of lanes

// The rows.

// The row `offset` from a slot's has its neighbor's mark, or none if that's in another chore.
spec fn is_neighbor(puzzle: Puzzle, at: Int, offset: Int) -> Bool {
  require 0 <= at < puzzle.slots.size

  0 <= at + offset < puzzle.slots.size and puzzle.slots[at + offset].chore == puzzle.slots[at].chore
}

proof fn slot_is_inside(puzzle: Puzzle, board: Board, position: Int) {
  spec slot = board.open_slots[position]

  require board.is_of(puzzle), 0 <= position < board.open_slots.size

  claim padding <= slot.row < board.row_count - padding and slot.moves < board.moves.size
}

proof fn row_near(
  puzzle: Puzzle,
  owners: [Owner?],
  rows: [Bytes],
  lane: Lane,
  at: Int,
  offset: Int,
) {
  spec row = exact_row(puzzle, at) + offset

  require 0 <= at < puzzle.slots.size,
    -padding <= offset <= padding,
    has_marks(puzzle, owners, rows, lane)

  claim 0 <= row < rows.size
    and rows[row][lane]
      == if is_neighbor(puzzle, at, offset) { mark_for(owner_at(owners, at + offset)) } else { 0 }
}

proof fn row_has_owner(puzzle: Puzzle, owners: [Owner?], rows: [Bytes], lane: Lane, at: Int) {
  spec row = exact_row(puzzle, at)

  require 0 <= at < puzzle.slots.size == owners.size, has_marks(puzzle, owners, rows, lane)

  claim row < rows.size and Owner.of(rows[row][lane].trailing_zeros()) == owners[at]

  row_near(puzzle, owners, rows, lane, at, 0)
}

proof fn marks_move(
  puzzle: Puzzle,
  owners: [Owner?],
  rows: [Bytes],
  lane: Lane,
  at: Int,
  taker: Owner,
  written: [Bytes],
) {
  spec moved = owners.with_item_at(at, taker)

  require 0 <= at < puzzle.slots.size == owners.size, has_marks(puzzle, owners, rows, lane)
  require is_written(rows, written, exact_row(puzzle, at), lane, mark_of(taker))

  claim has_marks(puzzle, moved, written, lane)
}

spec fn is_written(rows: [Bytes], written: [Bytes], row: Int, lane: Lane, mark: u8) -> Bool {
  0 <= row < rows.size
    and written.size == rows.size
    and written[row][lane] == mark
    and every other in 0..rows.size { other == row or written[other] == rows[other] }
}

// The long runs.

proof fn bits_count_runs(marks: [u8; 5], taker: u8, count: u8) {
  spec with_before = blended_byte(0x0f, marks[0], marks[3]) & marks[1]
  spec both_after = marks[3] & marks[4] & 0x0f

  require count
    == blended_byte(with_before, taker, marks[2]).count_ones()
      + blended_byte(both_after, taker, marks[2]).count_ones()

  claim is_run_count(marks, taker, count)

  if (every mark in marks { mark == 0 or is_mark(mark) }) and is_mark(marks[2]) and is_mark(taker) {
    ones_count_runs(marks[0], marks[1], marks[2], marks[3], marks[4], taker)
  }
}

proof fn ones_count_runs(a: u8, b: u8, owner: u8, c: u8, d: u8, taker: u8) {
  require a == 0 or is_mark(a), b == 0 or is_mark(b), c == 0 or is_mark(c), d == 0 or is_mark(d)
  require is_mark(owner), is_mark(taker)
  claim blended_byte(blended_byte(0x0f, a, c) & b, taker, owner).count_ones()
    == 2
      + Int(a == taker and b == taker)
      + Int(b == taker and c == taker)
      - Int(a == owner and b == owner)
      - Int(b == owner and c == owner) by bits
  claim blended_byte(c & d & 0x0f, taker, owner).count_ones()
    == 2 + Int(c == taker and d == taker) - Int(c == owner and d == owner) by bits
}

spec fn has_neighbors(puzzle: Puzzle, owners: [Owner?], at: Int, marks: [u8; 5]) -> Bool {
  require 0 <= at < puzzle.slots.size

  every index in 0..5 {
    marks[index]
      == if is_neighbor(puzzle, at, index - 2) {
        mark_for(owner_at(owners, at + index - 2))
      } else {
        0
      }
  }
}

proof fn threes_are_runs(puzzle: Puzzle, owners: [Owner?], at: Int, marks: [u8; 5], who: Owner) {
  require 0 <= at < puzzle.slots.size == owners.size, has_neighbors(puzzle, owners, at, marks)
  claim long_runs_near(puzzle, owners.with_item_at(at, who), at) == threes(marks, mark_of(who))
}

proof fn runs_are_counted(
  puzzle: Puzzle,
  owners: [Owner?],
  rows: [Bytes],
  lane: Lane,
  at: Int,
  owner: Owner,
  taker: Owner,
  count: Int,
) {
  spec row = exact_row(puzzle, at)

  require 0 <= at < puzzle.slots.size == owners.size,
    owners[at] == owner,
    has_marks(puzzle, owners, rows, lane)
  require padding <= row < rows.size - padding,
    is_run_count(marks_near(rows, row, lane), mark_of(taker), count)

  claim count - no_more_runs
    == long_runs_near(puzzle, owners.with_item_at(at, taker), at)
      - long_runs_near(puzzle, owners, at)

  marks = marks_near(rows, row, lane)
  prove every index in 0..5 {
    marks[index]
      == if is_neighbor(puzzle, at, index - 2) {
        mark_for(owner_at(owners, at + index - 2))
      } else {
        0
      }
  } by {
    row_near(puzzle, owners, rows, lane, at, index - 2)
  }

  prove every index in 0..5 { marks[index] == 0 or is_mark(marks[index]) }

  // The count is the taker's threes less the owner's.
  threes_are_runs(puzzle, owners, at, marks, taker)
  threes_are_runs(puzzle, owners, at, marks, owner)
}

// One step.

proof fn start_is_sound(puzzle: Puzzle, opening: Opening, start: Assignment, tilts: Trio) {
  spec balances = start.balances

  require start.is_sound(puzzle), start.owners == model.evened(puzzle, opening).owners
  require every pair in 0..tilt_count {
    tilts[pair] == balances[0] + balances[pair + 1] - balances.sum().floor_div(2)
  }

  claim is_valid_chart(puzzle, start.owners), has_tilts(puzzle, start.owners, tilts)

  model.start_is_valid(puzzle, opening)
  moves.total_is_kept(puzzle, start.owners, puzzle.slots.size)
}

proof fn steps_add_up(
  puzzle: Puzzle,
  state: State,
  temperature: Temperature,
  first: Int,
  more: Int,
) {
  require first >= 0, more >= 0
  claim identical(
    steps(puzzle, steps(puzzle, state, temperature, first), temperature, more),
    steps(puzzle, state, temperature, first + more),
  )

  if more > 0 { steps_add_up(puzzle, state, temperature, first, more - 1) }
}

proof fn keeps_in_step(
  puzzle: Puzzle,
  state: State,
  temperature: Temperature,
  tour: Tour,
  next: Int,
  roll: u32,
) {
  spec (open, after) = (open_of(puzzle), step(puzzle, state, temperature))

  require open.size > 0, is_in_step(puzzle, state, tour, next, roll)

  claim 0 <= next < open.size
    and after.owners == tried(puzzle, state.owners, open[next], roll, temperature)
  claim is_in_step(puzzle, after, tour.moved_on(), tour.pick(open.size), next_roll(roll))
}

proof fn key_has_both(mark: u8, choice: u8) {
  require choice / 16 < 4
  claim blended_byte(0x0f, mark, choice) & 63 == 16 * (choice / 16) + mark % 16
}

proof fn key_finds_move(owner: Who, choice: moves.Choice) {
  claim 16 * choice + mark_of(owner) % 16 == moves.key_of(owner, choice)
  claim moves.numbers_by_key[moves.key_of(owner, choice)] == moves.move_number(owner, choice)
}

// The trial has the effect of giving the job to `taker`, and the allowance less its long runs.
spec fn is_trial_of(
  puzzle: Puzzle,
  owners: [Owner?],
  at: Int,
  owner: Owner,
  taker: Owner,
  allowed: Int,
  trial: Trial,
) -> Bool {
  require 0 <= at < puzzle.slots.size == owners.size

  kind = moves.kind_of(puzzle.slots[at])
  more_runs =
    long_runs_near(puzzle, owners.with_item_at(at, taker), at) - long_runs_near(puzzle, owners, at)
  owners[at] == owner
    and has_tilts(puzzle, owners, trial.tilts)
    and (every pair in 0..tilt_count {
      trial.effect.swing(pair) == moves.swing_of(kind, owner, taker, pair)
    })
    and 2 * trial.effect.fixed_cost == moves.fixed_cost_of(kind, rounding_of(puzzle), owner, taker)
    and allowed >= 0
    and trial.allowance == allowed / 2 - long_run_cost / 2 * more_runs
}

// This is where the costs have to fit in 32 bits.
proof fn trial_decides(
  puzzle: Puzzle,
  owners: [Owner?],
  at: Int,
  owner: Owner,
  taker: Owner,
  allowed: Int,
  trial: Trial,
) {
  spec moved = owners.with_item_at(at, taker)

  require moves.is_small(puzzle), 0 <= at < puzzle.slots.size == owners.size
  require is_trial_of(puzzle, owners, at, owner, taker, allowed, trial)

  claim trial.is_accepted() == (cost_of(puzzle, moved) - cost_of(puzzle, owners) <= allowed)
  claim every pair in 0..tilt_count {
    tilt_of(puzzle, moved, pair) == trial.tilts[pair] + trial.effect.swing(pair)
  }

  effect_of_move(puzzle, owners, at, owner, taker)
  moves.effect_on_tilts(puzzle, owners, at, owner, taker)
  moves.costs_fit(puzzle, owners, at, owner, taker)
}

proof fn proposal_is_trial(
  puzzle: Puzzle,
  board: Board,
  heat: Heat,
  owners: [Owner?],
  position: Int,
  dice: Dice,
  proposal: Proposal,
  lane: Lane,
  rows: [Bytes],
  tilts: Trio,
  owner: Owner,
  taker: Owner,
) {
  spec (slot, at, roll) =
    (board.open_slots[position], open_of(puzzle)[position], dice.roll_of(lane))
  spec candidates = puzzle.slots[at].terms.candidates

  require can_step(puzzle, board, heat), 0 <= position < board.open_slots.size
  require proposal.is_of(rows, slot, board, dice), is_chart_of(puzzle, owners, rows, lane, tilts)
  require owners[at] == owner,
    taker == taker_of(candidates, owner, chosen(roll, candidates.size - 1))

  claim slot.row == exact_row(puzzle, at), proposal.takers[lane] == mark_of(taker)
  claim is_trial_of(
    puzzle,
    owners,
    at,
    owner,
    taker,
    allowance(roll, heat.temperature),
    proposal.trial(board.moves[slot.moves], dice, heat, tilts, lane),
  )

  unfold is_valid_chart(puzzle, owners)
  (options, kind) = (board.moves[slot.moves], moves.kind_of(puzzle.slots[at]))
  prove slot.is_of(puzzle, at, board.moves), candidates.has(Who(owner))
  choice = chosen(roll, candidates.size - 1)
  prove options.has_move(kind, rounding_of(puzzle), owner, choice)
  row_near(puzzle, owners, rows, lane, at, 0)
  key_finds_move(owner, choice)
  runs_are_counted(puzzle, owners, rows, lane, at, owner, taker, proposal.run_counts[lane])
}

proof fn lane_takes_step(
  puzzle: Puzzle,
  board: Board,
  heat: Heat,
  owners: [Owner?],
  position: Int,
  dice: Dice,
  proposal: Proposal,
  lane: Lane,
  rows: [Bytes],
  written: [Bytes],
  tilts: Trio,
  settled: Trio,
  largest: Int,
) {
  spec (slot, at, roll) =
    (board.open_slots[position], open_of(puzzle)[position], dice.roll_of(lane))
  spec trial = proposal.trial(board.moves[slot.moves], dice, heat, tilts, lane)
  spec after = tried(puzzle, owners, at, roll, heat.temperature)

  require can_step(puzzle, board, heat), 0 <= position < board.open_slots.size
  require proposal.is_of(rows, slot, board, dice), is_chart_of(puzzle, owners, rows, lane, tilts)
  require trial.leaves(settled, largest), is_within(puzzle, after, largest)
  require is_written(
    rows,
    written,
    slot.row,
    lane,
    if trial.is_accepted() { proposal.takers[lane] } else { rows[slot.row][lane] },
  )

  claim is_chart_of(puzzle, after, written, lane, settled)

  unfold is_valid_chart(puzzle, owners)
  candidates = puzzle.slots[at].terms.candidates
  if owners[at] is some(owner) {
    taker = taker_of(candidates, owner, chosen(roll, candidates.size - 1))
    proposal_is_trial(
      puzzle, board, heat, owners, position, dice, proposal, lane, rows, tilts, owner, taker,
    )
    trial_decides(puzzle, owners, at, owner, taker, allowance(roll, heat.temperature), trial)
    if trial.is_accepted() {
      marks_move(puzzle, owners, rows, lane, at, taker, written)
    } else {
      prove after == owners
    }
  }
}

// The tilts' ranges.

proof fn next_is_within(
  puzzle: Puzzle,
  first: State,
  temperature: Temperature,
  count: Int,
  largest: Int,
  done: Int,
) {
  spec state = steps(puzzle, first, temperature, done + 1)

  require stays_within(puzzle, first, temperature, count, largest), 0 <= done < count

  claim is_within(puzzle, state.owners, largest)
  claim identical(state, step(puzzle, steps(puzzle, first, temperature, done), temperature))
}

proof fn stays_wide(puzzle: Puzzle, state: State, temperature: Temperature, count: Int) {
  require moves.is_small(puzzle)
  claim stays_within(puzzle, state, temperature, count, Wide.largest)

  // The bound holds for any chart at all, so the steps don't matter.
  prove every done in 1..=count {
    is_within(puzzle, steps(puzzle, state, temperature, done).owners, Wide.largest)
  } by {
    owners = steps(puzzle, state, temperature, done).owners
    moves.tilts_fit(puzzle, owners, 0)
    moves.tilts_fit(puzzle, owners, 1)
    moves.tilts_fit(puzzle, owners, 2)
  }
}

proof fn step_rises_little(puzzle: Puzzle, state: State, temperature: Temperature) {
  require state.owners.size == puzzle.slots.size
  claim step(puzzle, state, temperature).owners.size == puzzle.slots.size
  claim spread_of(puzzle, step(puzzle, state, temperature).owners)
    <= spread_of(puzzle, state.owners) + largest_allowance + moves.saving_of(puzzle)

  open = open_of(puzzle)
  if open.size > 0 {
    (at, roll) = (open[state.tour.pick(open.size)], next_roll(state.roll))
    if state.owners[at] is some(owner) {
      candidates = puzzle.slots[at].terms.candidates
      taker = taker_of(candidates, owner, chosen(roll, candidates.size - 1))
      effect_of_move(puzzle, state.owners, at, owner, taker)
      moves.effect_on_tilts(puzzle, state.owners, at, owner, taker)
      moves.saving_is_enough(puzzle, at, owner)
    }
  }
}

proof fn steps_rise_little(
  puzzle: Puzzle,
  state: State,
  temperature: Temperature,
  count: Int,
  rise: Int,
) {
  spec owners = steps(puzzle, state, temperature, count).owners

  require state.owners.size == puzzle.slots.size,
    count >= 0,
    rise == largest_allowance + moves.saving_of(puzzle)

  claim owners.size == puzzle.slots.size
  claim spread_of(puzzle, owners) <= spread_of(puzzle, state.owners) + count * rise

  if count > 0 {
    steps_rise_little(puzzle, state, temperature, count - 1, rise)
    step_rises_little(puzzle, steps(puzzle, state, temperature, count - 1), temperature)
  }
}

proof fn rounded_square_is_bounded(tilt: Int, rounding: Int) {
  spec size = max(tilt, -tilt)

  require 0 <= rounding <= 1

  claim 0 <= rounded_square(tilt, rounding) <= size * (size + 1)
  claim size <= Narrow.largest or rounded_square(tilt, rounding) > narrow_spread
}

proof fn spread_bounds_tilts(puzzle: Puzzle, owners: [Owner?], tilts: Trio) {
  claim if has_tilts(puzzle, owners, tilts) { spread_of(puzzle, owners) <= bound_of(tilts) }
  claim if spread_of(puzzle, owners) <= narrow_spread { is_within(puzzle, owners, Narrow.largest) }

  rounded_square_is_bounded(tilt_of(puzzle, owners, 0), rounding_of(puzzle))
  rounded_square_is_bounded(tilt_of(puzzle, owners, 1), rounding_of(puzzle))
  rounded_square_is_bounded(tilt_of(puzzle, owners, 2), rounding_of(puzzle))
}

// This is why the tilts fit in 16 bits for as long as `Wide.narrow_steps` says.
proof fn stays_narrow(
  puzzle: Puzzle,
  board: Board,
  state: State,
  tilts: Trio,
  temperature: Temperature,
  count: Int,
  allowed: Int,
) {
  require board.is_of(puzzle),
    state.owners.size == puzzle.slots.size,
    has_tilts(puzzle, state.owners, tilts)
  require count <= allowed, bound_of(tilts) + allowed * board.steepest_rise <= narrow_spread
  claim stays_within(puzzle, state, temperature, count, Narrow.largest)

  spread_bounds_tilts(puzzle, state.owners, tilts)
  prove every done in 1..=count {
    is_within(puzzle, steps(puzzle, state, temperature, done).owners, Narrow.largest)
  } by {
    steps_rise_little(puzzle, state, temperature, done, board.steepest_rise)
    spread_bounds_tilts(puzzle, steps(puzzle, state, temperature, done).owners, tilts)
  }
}

proof fn tilts_are_small(group: Group) {
  require moves.is_small(group.puzzle)
  claim group.tilts.is_within(moves.largest_tilt)

  prove every quarter in 0..4 {
    every k in 0..word_count {
      every pair in 0..tilt_count {
        -moves.largest_tilt <= group.tilts.by_pair[quarter][pair][k] <= moves.largest_tilt
      }
    }
  } by {
    owners = group.states[4 * k + quarter].owners
    moves.tilts_fit(group.puzzle, owners, pair)
  }
}

proof fn tilts_are_narrow(tilts: Wide) {
  require every quarter in 0..4 {
    every k in 0..word_count { bound_of(tilts.trio(quarter, k)) <= narrow_spread }
  }

  claim tilts.is_within(Narrow.largest)
}

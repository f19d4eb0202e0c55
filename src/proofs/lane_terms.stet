// The words that the private claims in lanes.stet use, to tie a lane's bytes to the model's state.
part of lanes

// A lane is one roll and one slot ahead of the model.
spec fn is_in_step(puzzle: Puzzle, state: State, tour: Tour, next: Int, roll: u32) -> Bool {
  opaque
  roll == next_roll(state.roll)
    and next == state.tour.pick(open_of(puzzle).size)
    and identical(tour, state.tour.moved_on())
}

spec fn is_chart_of(
  puzzle: Puzzle,
  owners: [Owner?],
  rows: [Bytes],
  lane: Lane,
  tilts: Trio,
) -> Bool {
  is_valid_chart(puzzle, owners)
    and has_marks(puzzle, owners, rows, lane)
    and has_tilts(puzzle, owners, tilts)
}

spec fn is_valid_chart(puzzle: Puzzle, owners: [Owner?]) -> Bool {
  opaque

  claim if result { owners.size == puzzle.slots.size }

  is_valid(puzzle, owners)
}

spec fn has_tilts(puzzle: Puzzle, owners: [Owner?], tilts: Trio) -> Bool {
  tilts[0] == tilt_of(puzzle, owners, 0)
    and tilts[1] == tilt_of(puzzle, owners, 1)
    and tilts[2] == tilt_of(puzzle, owners, 2)
}

spec fn has_marks(puzzle: Puzzle, owners: [Owner?], rows: [Bytes], lane: Lane) -> Bool {
  opaque

  claim if result { rows.size == row_count_of(puzzle) }

  rows.size == row_count_of(puzzle) and every row in 0..rows.size {
    rows[row][lane] == mark_in(puzzle, owners, row, puzzle.slots.size)
  }
}

// The mark that belongs in a row, once the slots before `end` have been written.
spec fn mark_in(puzzle: Puzzle, owners: [Owner?], row: Int, end: Int) -> u8 {
  require end <= puzzle.slots.size

  if end <= 0 { return 0 }
  if row == exact_row(puzzle, end - 1) { return mark_for(owner_at(owners, end - 1)) }
  mark_in(puzzle, owners, row, end - 1)
}

spec fn mark_for(owner: Owner?) -> u8 {
  if owner is some(who) { mark_of(who) } else { 0 }
}

spec fn are_others_kept(before: [Bytes], after: [Bytes], lane: Lane) -> Bool {
  require before.size == after.size

  every row in 0..after.size {
    every other in 0..lane_count { other == lane or after[row][other] == before[row][other] }
  }
}

spec fn can_step(puzzle: Puzzle, board: Board, heat: Heat) -> Bool {
  board.is_of(puzzle)
    and board.open_slots.size == open_of(puzzle).size > 0
    and 2 * heat.penalty == long_run_cost
    and heat.free_count == no_more_runs
}

// None of the model's tilts is larger than `largest` after any of its next `count` steps.
spec fn stays_within(
  puzzle: Puzzle,
  state: State,
  temperature: Temperature,
  count: Int,
  largest: Int,
) -> Bool {
  opaque
  every done in 1..=count {
    is_within(puzzle, steps(puzzle, state, temperature, done).owners, largest)
  }
}

spec fn is_within(puzzle: Puzzle, owners: [Owner?], largest: Int) -> Bool {
  every pair in 0..tilt_count { -largest - 1 <= tilt_of(puzzle, owners, pair) <= largest }
}

spec fn Proposal.trial(
  self,
  options: Moves,
  dice: Dice,
  heat: Heat,
  tilts: Trio,
  lane: Lane,
) -> Trial {
  opaque

  claim result.tilts == tilts

  Trial {
    tilts,
    effect: effect_of(options, @move_numbers[lane] % moves.table_size),
    allowance: heat.half_allowance(dice.roll_of(lane), @run_counts[lane]),
  }
}

spec fn Proposal.is_of(self, rows: [Bytes], slot: OpenSlot, board: Board, dice: Dice) -> Bool {
  opaque

  claim if result { slot.moves < board.moves.size and slot.row < rows.size }

  padding <= slot.row < rows.size - padding
    and slot.moves < board.moves.size
    and every lane in 0..lane_count {
      options = board.moves[slot.moves]
      key = 16 * chosen(dice.roll_of(lane), options.chooser.count()) + rows[slot.row][lane] % 16
      @move_numbers[lane] == moves.numbers_by_key[key]
        and @takers[lane] == options.takers_by_key[key]
        and is_run_count(marks_near(rows, slot.row, lane), @takers[lane], @run_counts[lane])
    }
}

spec fn marks_near(rows: [Bytes], row: Int, lane: Lane) -> [u8; 5] {
  require padding <= row < rows.size - padding

  [
    rows[row - 2][lane],
    rows[row - 1][lane],
    rows[row][lane],
    rows[row + 1][lane],
    rows[row + 2][lane],
  ]
}

spec fn is_run_count(marks: [u8; 5], taker: u8, count: Int) -> Bool {
  opaque
  if (every mark in marks { mark == 0 or is_mark(mark) }) and is_mark(marks[2]) and is_mark(taker) {
    count == no_more_runs + threes(marks, taker) - threes(marks, marks[2])
  }
}

spec fn is_mark(mark: u8) -> Bool { mark is 0x11 | 0x22 | 0x44 | 0x88 }

// Counts the threes in a row that `mark` would make in the middle of five.
spec fn threes(marks: [u8; 5], mark: u8) -> Int {
  Int(marks[0] == mark and marks[1] == mark)
    + Int(marks[1] == mark and marks[3] == mark)
    + Int(marks[3] == mark and marks[4] == mark)
}

spec fn blended_byte(mask: u8, ones: u8, zeros: u8) -> u8 { (ones & mask) | (zeros & ~mask) }

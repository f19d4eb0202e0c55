// What each possible reassignment of a job does, worked out once and shared by all of the searches.
//
// A move gives a job from its owner to one of its other candidates. No move changes the total of
// the four balances, so three numbers are enough to follow them. There are three ways to split the
// siblings into two pairs, and a *tilt* is how far the first sibling's pair is above half of the
// total. The squares of the tilts change by just as much as the squares of the balances do.
//
// Every change in cost is even, so the tables hold half of it.
part proofs/moves

import ./amounts { BySibling, square }
import ./annealing { largest_allowance }
import ./dice { Chooser, most_choices }
import ./household { Who, max_siblings }
import ./model { taker_of }
import ./plain
import ./prices { Terms }
import ./puzzle {
  Owner, Puzzle, Slot, Weights, are_balances, balance_before, balance_of, effect_of_move,
  long_run_cost, open_of, point_cost, unevenness,
}
import ./vectors { high_half, low_half, pack }

pub const tilt_count = max_siblings - 1

pub type Pair = Int where 0 <= it < tilt_count

// This has an entry for each move, at its `move_number`. A lane looks one up with one shuffle.
pub type Table = [i32; table_size]

pub const table_size = 16

type ByKey = [u8; 64]

// A position among a job's candidates, as the dice choose it.
pub type Choice = Int where 0 <= it < most_choices

// All that a job's moves depend on.
pub data Kind { terms: Frozen<Terms>, weights: Weights }

pub fn kind_of(slot: Slot) -> Kind { Kind { terms: slot.terms, weights: slot.weights } }

// The moves of a job that more than one sibling can take.
pub type Moves {
  pub readonly chooser: Chooser,      // This chooses among one fewer than the number of candidates.
  pub readonly takers_by_key: ByKey,  // These are marks.
  // A swing is what a move adds to a tilt. Each takes 16 bits, and the third is in the high half.
  pub readonly first_two_swings: Table,
  pub readonly third_swings: Table,
  // Leaving out long runs, half of what a move adds to the cost is this plus each swing times its
  // tilt.
  pub readonly fixed_costs: Table,
}
  claim every word in @third_swings { low_half(word) == 0 }

// A job's row in a group's charts, and the position of its moves.
pub data OpenSlot { row: u32, moves: u32 }

// Nobody owns the two rows on each side of a chore. With those, a step can read a slot's neighbors
// without asking whether they belong to the same chore.
pub const padding = 2

// A puzzle, laid out for the lanes. Jobs of one kind share their moves.
pub data Board {
  open_slots: List<OpenSlot>,
  moves: List<Moves>,
  row_count: Size,
  steepest_rise: Rise,  // No move that's accepted adds more than this to the balances' squares.
}

pub type Rise = Int where it > 0

// Returns none if the puzzle's numbers are too large for the lanes.
pub fn Board.of(puzzle: Puzzle) -> Board? {
  claim if result is some(board) { board.is_of(puzzle) }

  if not fits_in_lanes(puzzle) { return none }

  var moves = List<Moves>(), positions = Map<Kind, u32>(), open_slots = List<OpenSlot>()
  for done, at in puzzle.open_slots() {
    invariant every known, index in positions {
      index < moves.size and moves[index].is_of(known, rounding_of(puzzle))
    }

    invariant open_slots.size == done

    kind = kind_of(puzzle.slots[at])
    position = positions.get_or_insert(kind, u32(moves.size))
    if position == moves.size { moves.push(try Moves.of(kind, puzzle.opening_credits.sum())) }

    open_slots.push(OpenSlot { row: u32(row_of(puzzle, at)), moves: position })
  }

  last_row = if puzzle.slots.is_empty() { 0 } else { row_of(puzzle, puzzle.slots.size - 1) }
  Board {
    open_slots,
    moves,
    row_count: last_row + 1 + padding,
    steepest_rise: largest_allowance + largest_saving(puzzle),
  }
}

pub spec fn Board.is_of(self, puzzle: Puzzle) -> Bool {
  is_small(puzzle)
    and @has_moves_of(puzzle)
    and @row_count == row_count_of(puzzle)
    and @steepest_rise == largest_allowance + saving_of(puzzle)
}

pub spec fn row_count_of(puzzle: Puzzle) -> Int {
  (if puzzle.slots.is_empty() { 0 } else { exact_row(puzzle, puzzle.slots.size - 1) }) + 1 + padding
}

pub spec fn Board.has_moves_of(self, puzzle: Puzzle) -> Bool {
  opaque
  @open_slots.size == open_of(puzzle).size
    and every index, at in open_of(puzzle) { @open_slots[index].is_of(puzzle, at, @moves) }
}

pub spec fn OpenSlot.is_of(self, puzzle: Puzzle, at: Int, moves: [Moves]) -> Bool {
  0 <= at < puzzle.slots.size
    and @row == exact_row(puzzle, at)
    and @moves < moves.size
    and moves[@moves].is_of(kind_of(puzzle.slots[at]), rounding_of(puzzle))
}

pub spec fn rounding_of(puzzle: Puzzle) -> Int { puzzle.opening_credits.sum().floor_mod(2) }

pub spec fn exact_row(puzzle: Puzzle, at: Int) -> Int {
  require 0 <= at < puzzle.slots.size

  at + padding * (puzzle.slots[at].chore + 1)
}

pub fn row_of(puzzle: Puzzle, at: Size) -> Size { at + padding * (puzzle.slots[at].chore + 1) }

// In a group's charts, each sibling is one bit, which is there in both halves of a byte.
pub fn mark_of(who: Who) -> u8 { 0x11 << who }

// A lane makes a move's key from its owner's mark and its dice, and looks up the move's number.
pub fn key_of(owner: Who, choice: Choice) -> Int { 16 * choice + (1 << owner) }

pub fn move_number(owner: Who, choice: Choice) -> Int { max_siblings * choice + owner }

pub const numbers_by_key: ByKey = list_numbers()

fn list_numbers() -> ByKey {
  var numbers = [u8(0); 64]
  for owner in 0..max_siblings {
    for choice in 0..max_siblings - 1 {
      numbers[key_of(owner, choice)] = u8(move_number(owner, choice))
    }
  }

  numbers
}

pub fn tilts_of(balances: BySibling) -> [Int; tilt_count] {
  claim every pair in 0..tilt_count {
    result[pair] == balances[0] + balances[pair + 1] - balances.sum().floor_div(2)
  }

  half = balances.sum().floor_div(2)
  var tilts = [0; tilt_count]
  for pair in 0..tilt_count { tilts[pair] = balances[0] + balances[pair + 1] - half }
  tilts
}

// Returns none if a swing is too wide for 16 bits.
fn Moves.of(kind: Kind, total_credit: Int) -> Moves? {
  proved require 2 <= kind.terms.candidates.size <= most_choices + 1
  claim if result is some(moves) { moves.is_of(kind, total_credit.floor_mod(2)) }

  var moves = Moves {
    chooser: Chooser.of(i16(kind.terms.candidates.size - 1)),
    takers_by_key: [0; 64],
    first_two_swings: [0; table_size],
    third_swings: [0; table_size],
    fixed_costs: [0; table_size],
  }

  // If the total is odd, each tilt has been rounded up by a half.
  rounding = total_credit.floor_mod(2)
  choice_count = kind.terms.candidates.size - 1
  for position, owner in kind.terms.candidates {
    for choice in 0..choice_count {
      invariant every done in kind.terms.candidates[..position] {
        every other in 0..choice_count { moves.has_move(kind, rounding, done, other) }
      }

      invariant every done in 0..choice { moves.has_move(kind, rounding, owner, done) }

      if not moves.add(kind, rounding, owner, choice) { return none }
    }
  }

  moves
}

// Fills in one move, or returns false if its swings don't fit.
fn Moves.add(edit self, kind: Kind, rounding: Int, owner: Who, choice: Choice) -> Bool {
  proved require 0 <= rounding <= 1
  claim @chooser == old @chooser
  claim if result { @has_move(kind, rounding, owner, choice) }
  claim every other in 0..max_siblings {
    every other_choice in 0..most_choices {
      if result and (old self).has_move(kind, rounding, other, other_choice) {
        @has_move(kind, rounding, other, other_choice)
      }
    }
  }

  move = move_number(owner, choice)
  taker = plain.taker_at(kind.terms.candidates, owner, choice)
  (before, after) = (tilts_of(kind.terms.transfers[owner]), tilts_of(kind.terms.transfers[taker]))

  // A tilt that moves from t to t + s adds 2st + s² to the sum of squares.
  var swings = [i16(0); tilt_count]
  var fixed_cost = point_cost * (kind.weights[taker] - kind.weights[owner])
  for pair in 0..tilt_count {
    swing = after[pair] - before[pair]
    swings[pair] = i16.of(swing) else return false
    fixed_cost += swing * (swing - rounding)
  }

  prove every pair in 0..tilt_count { swings[pair] == swing_of(kind, owner, taker, pair) }
  prove fixed_cost == fixed_cost_of(kind, rounding, owner, taker)
  proof fixed_cost_is_even(kind, rounding, owner, taker)
  @takers_by_key[key_of(owner, choice)] = mark_of(taker)
  @first_two_swings[move] = pack(swings[0], swings[1])
  @third_swings[move] = pack(0, swings[2])
  @fixed_costs[move] = i32(fixed_cost / 2)
  true
}

pub spec fn Moves.is_of(self, kind: Kind, rounding: Int) -> Bool {
  opaque
  @chooser.count() == kind.terms.candidates.size - 1 and every owner in kind.terms.candidates {
    every choice in 0..@chooser.count() { @has_move(kind, rounding, owner, choice) }
  }
}

pub spec fn Moves.has_move(self, kind: Kind, rounding: Int, owner: Who, choice: Choice) -> Bool {
  if choice >= kind.terms.candidates.size { return false }
  (move, taker) = (move_number(owner, choice), taker_of(kind.terms.candidates, owner, choice))
  @takers_by_key[key_of(owner, choice)] == mark_of(taker)
    and low_half(@first_two_swings[move]) == swing_of(kind, owner, taker, 0)
    and high_half(@first_two_swings[move]) == swing_of(kind, owner, taker, 1)
    and high_half(@third_swings[move]) == swing_of(kind, owner, taker, 2)
    and 2 * @fixed_costs[move] == fixed_cost_of(kind, rounding, owner, taker)
}

pub spec fn swing_of(kind: Kind, owner: Who, taker: Who, pair: Pair) -> Int {
  (before, after) = (kind.terms.transfers[owner], kind.terms.transfers[taker])
  after[0] + after[pair + 1] - before[0] - before[pair + 1]
}

pub spec fn fixed_cost_of(kind: Kind, rounding: Int, owner: Who, taker: Who) -> Int {
  opaque
  point_cost * (kind.weights[taker] - kind.weights[owner])
    + rounded_square(swing_of(kind, owner, taker, 0), rounding)
    + rounded_square(swing_of(kind, owner, taker, 1), rounding)
    + rounded_square(swing_of(kind, owner, taker, 2), rounding)
}

pub spec fn rounded_square(number: Int, rounding: Int) -> Int { number * (number - rounding) }

// Returns the most that one move can change the cost of the work and the long runs.
fn largest_saving(puzzle: Puzzle) -> Int {
  claim result == saving_of(puzzle)

  var heaviest = 0
  for slot in puzzle.slots { heaviest = max(heaviest, slot.weights.max() else 0) }

  point_cost * heaviest + 3 * long_run_cost
}

// Returns whether every balance, and every change in cost, fits in an i32 whatever the chart is.
fn fits_in_lanes(puzzle: Puzzle) -> Bool {
  claim result == is_small(puzzle)

  var largest_change = i128(largest_saving(puzzle))
  for who in 0..max_siblings {
    invariant largest_change == saving_of(puzzle) + changes_before(puzzle, who)

    var lowest = puzzle.opening_credits[who], highest = lowest, widest_swing = 0
    for at, slot in puzzle.slots {
      invariant Reach { lowest, highest, widest_swing } == reach_before(puzzle, who, at)

      var low = 0, high = 0
      for gains in slot.terms.transfers {
        (low, high) = (min(low, gains[who]), max(high, gains[who]))
      }

      lowest += low
      highest += high
      widest_swing = max(widest_swing, high - low)
    }

    largest_change += i128(max(widest_swing, 1)) * 2 * max(-lowest, highest)
  }

  largest_change <= i32.max_value()
}

pub spec fn tilt_of(puzzle: Puzzle, owners: [Owner?], pair: Pair) -> Int {
  opaque
  balance_of(puzzle, owners, 0)
    + balance_of(puzzle, owners, pair + 1)
    - puzzle.opening_credits.sum().floor_div(2)
}

// This is the balances' sum of squares, less a constant.
pub spec fn spread_of(puzzle: Puzzle, owners: [Owner?]) -> Int {
  opaque
  rounded_square(tilt_of(puzzle, owners, 0), rounding_of(puzzle))
    + rounded_square(tilt_of(puzzle, owners, 1), rounding_of(puzzle))
    + rounded_square(tilt_of(puzzle, owners, 2), rounding_of(puzzle))
}

// The tilts and the tables give a move's exact cost, apart from long runs.
pub proof fn effect_on_tilts(
  puzzle: Puzzle,
  owners: [Owner?],
  at: Int,
  owner: Owner,
  taker: Owner,
) {
  spec moved = owners.with_item_at(at, taker)
  spec kind = kind_of(puzzle.slots[at])
  spec rise = unevenness(puzzle, moved) - unevenness(puzzle, owners)

  require 0 <= at < owners.size == puzzle.slots.size, owners[at] == owner

  claim every pair in 0..tilt_count {
    tilt_of(puzzle, moved, pair)
      == tilt_of(puzzle, owners, pair) + swing_of(kind, owner, taker, pair)
  }

  claim rise == spread_of(puzzle, moved) - spread_of(puzzle, owners)
  claim rise + point_cost * (kind.weights[taker] - kind.weights[owner])
    == fixed_cost_of(kind, rounding_of(puzzle), owner, taker)
      + 2 * swing_of(kind, owner, taker, 0) * tilt_of(puzzle, owners, 0)
      + 2 * swing_of(kind, owner, taker, 1) * tilt_of(puzzle, owners, 1)
      + 2 * swing_of(kind, owner, taker, 2) * tilt_of(puzzle, owners, 2)

  tilts_swing(puzzle, owners, at, owner, taker)
  spread_follows_unevenness(puzzle, owners)
  spread_follows_unevenness(puzzle, moved)
  unfold spread_of(puzzle, moved)
  unfold spread_of(puzzle, owners)
}

pub const largest_tilt = 1 << 30

// In a puzzle that `fits_in_lanes` accepts, every chart's tilts fit in 32 bits, with one to spare.
pub proof fn tilts_fit(puzzle: Puzzle, owners: [Owner?], pair: Pair) {
  require is_small(puzzle)
  claim -largest_tilt <= tilt_of(puzzle, owners, pair) <= largest_tilt

  // A tilt is half of two balances less the other two, and all four are bounded together.
  total_is_kept(puzzle, owners, puzzle.slots.size)
  balance_fits(puzzle, owners, 0)
  balance_fits(puzzle, owners, 1)
  balance_fits(puzzle, owners, 2)
  balance_fits(puzzle, owners, 3)
}

// So does the cost of every move, apart from long runs.
pub proof fn costs_fit(puzzle: Puzzle, owners: [Owner?], at: Int, owner: Owner, taker: Owner) {
  spec weights = puzzle.slots[at].weights
  spec rise = unevenness(puzzle, owners.with_item_at(at, taker)) - unevenness(puzzle, owners)

  require is_small(puzzle), 0 <= at < owners.size == puzzle.slots.size, owners[at] == owner

  claim i32.min_value() <= rise + point_cost * (weights[taker] - weights[owner]) <= i32.max_value()

  saving_is_enough(puzzle, at, owner)
  saving_is_enough(puzzle, at, taker)
  change_fits(puzzle, owners, at, owner, taker, 0)
  change_fits(puzzle, owners, at, owner, taker, 1)
  change_fits(puzzle, owners, at, owner, taker, 2)
  change_fits(puzzle, owners, at, owner, taker, 3)
}

// What each possible reassignment of a job does, worked out once and shared by all of the searches.
//
// A move gives a job from its owner to one of its other candidates. No move changes the total of
// the four balances, so three numbers are enough to follow them. There are three ways to split the
// siblings into two pairs, and a *tilt* is how far the first sibling's pair is above half of the
// total. The squares of the tilts change by just as much as the squares of the balances do.
//
// Every change in cost is even, so the tables hold half of it.
import ./annealing { largest_allowance }
import ./dice { Chooser }
import ./fairness { BySibling, Terms }
import ./household { Who, max_siblings }
import ./plain
import ./puzzle { Puzzle, long_run_cost, point_cost }
import ./vectors { pack }

pub const tilt_count = max_siblings - 1

// This has an entry for each move, at its `move_number`. A lane looks one up with one shuffle.
pub type Table = [i32; table_size]

pub const table_size = 16

type ByKey = [u8; 64]

// A position among a job's candidates, as the dice choose it.
type Choice = Int where 0 <= it < max_siblings - 1

// The moves of a job that more than one sibling can take.
pub data Moves {
  chooser: Chooser,      // This chooses among one fewer than the number of candidates.
  takers_by_key: ByKey,  // These are marks.
  // A swing is what a move adds to a tilt. Each takes 16 bits, and the third is in the high half.
  first_two_swings: Table,
  third_swings: Table,
  // Leaving out long runs, half of what a move adds to the cost is this plus each swing times its
  // tilt.
  fixed_costs: Table,
}

// A job's row in a group's charts, and the position of its moves.
pub data OpenSlot { row: u32, moves: u32 }

// Nobody owns the two rows on each side of a chore. With those, a step can read a slot's neighbors
// without asking whether they belong to the same chore.
pub const padding = 2

// A puzzle, laid out for the lanes. Jobs that have the same terms share their moves.
pub data Board {
  open_slots: List<OpenSlot>,
  moves: List<Moves>,
  row_count: Size,
  steepest_rise: Int,  // No move that's accepted adds more than this to the balances' squares.
}

// Returns none if the puzzle's numbers are too large for the lanes.
pub fn Board.of(puzzle: Puzzle) -> Board? {
  if not fits_in_lanes(puzzle) { return none }

  var moves = List<Moves>(), positions = Map<Frozen<Terms>, u32>(), open_slots = List<OpenSlot>()
  for at in puzzle.open_slots() {
    terms = puzzle.slots[at].terms
    position = positions.get_or_insert(terms, u32(moves.size))
    if position == moves.size {
      moves.push(try Moves.of(terms, puzzle.opening_credits.sum()))
    }

    open_slots.push(OpenSlot { row: u32(row_of(puzzle, at)), moves: position })
  }

  last_row = if puzzle.slots.is_empty() { 0 } else { row_of(puzzle, puzzle.slots.size - 1) }
  Board {
    open_slots,
    moves,
    row_count: last_row + 1 + padding,
    steepest_rise: largest_allowance + largest_saving(puzzle),
  }
}

pub fn row_of(puzzle: Puzzle, at: Size) -> Size { at + padding * (puzzle.slots[at].chore + 1) }

// In a group's charts, each sibling is one bit, which is there in both halves of a byte.
pub fn mark_of(who: Who) -> u8 { 0x11 << who }

// A lane makes a move's key from its owner's mark and its dice, and looks up the move's number.
fn key_of(owner: Who, choice: Choice) -> Int { 16 * choice + (1 << owner) }

fn move_number(owner: Who, choice: Choice) -> Int { max_siblings * choice + owner }

pub const numbers_by_key: ByKey = list_numbers()

fn list_numbers() -> ByKey {
  var numbers = [u8(0); 64]
  for owner in 0..max_siblings {
    for choice in 0..max_siblings - 1 {
      numbers[key_of(owner, choice)] = u8(move_number(owner, choice))
    }
  }

  numbers
}

pub fn tilts_of(balances: BySibling) -> [Int; tilt_count] {
  half = balances.sum().floor_div(2)
  var tilts = [0; tilt_count]
  for pair in 0..tilt_count { tilts[pair] = balances[0] + balances[pair + 1] - half }
  tilts
}

fn Moves.of(terms: Terms, total_credit: Int) -> Moves? {
  var moves = Moves {
    chooser: Chooser.of(i16(terms.candidates.size - 1)),
    takers_by_key: [0; 64],
    first_two_swings: [0; table_size],
    third_swings: [0; table_size],
    fixed_costs: [0; table_size],
  }

  // If the total is odd, each tilt has been rounded up by a half.
  rounding = total_credit.floor_mod(2)
  for owner in terms.candidates {
    for choice in 0..terms.candidates.size - 1 {
      move = move_number(owner, choice)
      taker = plain.taker_at(terms.candidates, owner, choice)
      (before, after) = (tilts_of(terms.transfers[owner]), tilts_of(terms.transfers[taker]))

      // A tilt that moves from t to t + s adds 2st + s² to the sum of squares.
      var swings = [i16(0); tilt_count]
      var fixed_cost = point_cost * (terms.points[taker] - terms.points[owner])
      for pair in 0..tilt_count {
        swing = after[pair] - before[pair]
        swings[pair] = try i16.of(swing)
        fixed_cost += swing * (swing - rounding)
      }

      moves.takers_by_key[key_of(owner, choice)] = mark_of(taker)
      moves.first_two_swings[move] = pack(swings[0], swings[1])
      moves.third_swings[move] = pack(0, swings[2])
      moves.fixed_costs[move] = i32(fixed_cost / 2)
    }
  }

  moves
}

// Returns the most that one move can change the cost of the work and the long runs.
fn largest_saving(puzzle: Puzzle) -> Int {
  var most_points = 0
  for slot in puzzle.slots {
    most_points = max(most_points, slot.terms.points.max() else 0)
  }

  point_cost * most_points + 3 * long_run_cost
}

// Returns whether every balance, and every change in cost, fits in an i32 whatever the chart is.
fn fits_in_lanes(puzzle: Puzzle) -> Bool {
  var largest_change = i128(largest_saving(puzzle))
  for who in 0..max_siblings {
    var lowest = puzzle.opening_credits[who], highest = lowest, widest_swing = 0
    for slot in puzzle.slots {
      var low = 0, high = 0
      for gains in slot.terms.transfers {
        (low, high) = (min(low, gains[who]), max(high, gains[who]))
      }

      lowest += low
      highest += high
      widest_swing = max(widest_swing, high - low)
    }

    largest_change += i128(max(widest_swing, 1)) * 2 * max(-lowest, highest)
  }

  largest_change <= i32.max_value()
}

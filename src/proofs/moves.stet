// Why the tables of moves can stand in for the balances.
part of moves

// The three swings add up to twice what the first sibling gains.
proof fn fixed_cost_is_even(kind: Kind, rounding: Int, owner: Who, taker: Who) {
  require 0 <= rounding <= 1
  claim fixed_cost_of(kind, rounding, owner, taker) % 2 == 0

  unfold fixed_cost_of(kind, rounding, owner, taker)
  parity_of_square(swing_of(kind, owner, taker, 0), rounding)
  parity_of_square(swing_of(kind, owner, taker, 1), rounding)
  parity_of_square(swing_of(kind, owner, taker, 2), rounding)
}

proof fn parity_of_square(number: Int, rounding: Int) {
  require 0 <= rounding <= 1
  claim (rounded_square(number, rounding) - if rounding == 0 { number } else { 0 }) % 2 == 0

  half = number.floor_div(2)
  prove number * (number - 1) == 2 * half * (if number == 2 * half { number - 1 } else { number })
}

pub proof fn total_is_kept(puzzle: Puzzle, owners: [Owner?], end: Int) {
  require end <= puzzle.slots.size
  claim balance_before(puzzle, owners, 0, end)
      + balance_before(puzzle, owners, 1, end)
      + balance_before(puzzle, owners, 2, end)
      + balance_before(puzzle, owners, 3, end)
    == puzzle.opening_credits.sum()

  if end > 0 { total_is_kept(puzzle, owners, end - 1) }
}

proof fn tilts_swing(puzzle: Puzzle, owners: [Owner?], at: Int, owner: Owner, taker: Owner) {
  require 0 <= at < owners.size == puzzle.slots.size, owners[at] == owner
  claim every pair in 0..tilt_count {
    tilt_of(puzzle, owners.with_item_at(at, taker), pair)
      == tilt_of(puzzle, owners, pair) + swing_of(kind_of(puzzle.slots[at]), owner, taker, pair)
  }

  effect_of_move(puzzle, owners, at, owner, taker)
}

proof fn squares_agree(a: Int, b: Int, c: Int, d: Int, half: Int, rounding: Int) {
  require a + b + c + d == 2 * half + rounding, 0 <= rounding <= 1
  claim square(a) + square(b) + square(c) + square(d)
    == rounded_square(a + b - half, rounding)
      + rounded_square(a + c - half, rounding)
      + rounded_square(a + d - half, rounding)
      + half * half
      + half * rounding
      + rounding
}

proof fn spread_follows_unevenness(puzzle: Puzzle, owners: [Owner?]) {
  spec half = puzzle.opening_credits.sum().floor_div(2)
  spec rounding = rounding_of(puzzle)
  claim unevenness(puzzle, owners)
    == spread_of(puzzle, owners) + half * half + half * rounding + rounding

  total_is_kept(puzzle, owners, puzzle.slots.size)
  squares_agree(
    balance_of(puzzle, owners, 0),
    balance_of(puzzle, owners, 1),
    balance_of(puzzle, owners, 2),
    balance_of(puzzle, owners, 3),
    half,
    rounding,
  )
}

// The rest is what `fits_in_lanes` works out, and why that's enough.

pub spec fn is_small(puzzle: Puzzle) -> Bool {
  opaque
  saving_of(puzzle) + changes_before(puzzle, max_siblings) <= i32.max_value()
}

pub spec fn saving_of(puzzle: Puzzle) -> Int {
  claim result > 0

  point_cost * heaviest_before(puzzle, puzzle.slots.size) + 3 * long_run_cost
}

spec fn heaviest_before(puzzle: Puzzle, end: Int) -> Int {
  require end <= puzzle.slots.size
  claim result >= 0

  if end <= 0 { return 0 }
  weights = puzzle.slots[end - 1].weights
  max(
    heaviest_before(puzzle, end - 1),
    max(max(weights[0], weights[1]), max(weights[2], weights[3])),
  )
}

pub proof fn saving_is_enough(puzzle: Puzzle, at: Int, who: Who) {
  require 0 <= at < puzzle.slots.size
  claim 0 <= point_cost * puzzle.slots[at].weights[who] <= saving_of(puzzle) - 3 * long_run_cost

  prove every end in at + 1..=puzzle.slots.size {
    puzzle.slots[at].weights[who] <= heaviest_before(puzzle, end)
  }
}

// How far one sibling's balance can go, and the most that one move can change it.
spec data Reach { lowest: Int, highest: Int, widest_swing: Int }

spec fn reach_before(puzzle: Puzzle, who: Who, end: Int) -> Reach {
  require end <= puzzle.slots.size

  opening = puzzle.opening_credits[who]
  if end <= 0 {
    return Reach { lowest: opening, highest: opening, widest_swing: 0 }
  }

  (earlier, gains) = (reach_before(puzzle, who, end - 1), puzzle.slots[end - 1].terms.transfers)
  low = min(0, min(min(gains[0][who], gains[1][who]), min(gains[2][who], gains[3][who])))
  high = max(0, max(max(gains[0][who], gains[1][who]), max(gains[2][who], gains[3][who])))
  Reach {
    lowest: earlier.lowest + low,
    highest: earlier.highest + high,
    widest_swing: max(earlier.widest_swing, high - low),
  }
}

spec fn largest_change_of(puzzle: Puzzle, who: Who) -> Int {
  opaque
  reach = reach_before(puzzle, who, puzzle.slots.size)
  max(reach.widest_swing, 1) * 2 * max(-reach.lowest, reach.highest)
}

spec fn changes_before(puzzle: Puzzle, end: Int) -> Int {
  require end <= max_siblings

  if end <= 0 {
    0
  } else {
    changes_before(puzzle, end - 1) + largest_change_of(puzzle, end - 1)
  }
}

proof fn balance_is_in_reach(puzzle: Puzzle, owners: [Owner?], who: Who, end: Int) {
  spec reach = reach_before(puzzle, who, end)

  require end <= puzzle.slots.size

  claim reach.lowest <= balance_before(puzzle, owners, who, end) <= reach.highest

  if end > 0 { balance_is_in_reach(puzzle, owners, who, end - 1) }
}

proof fn swing_is_in_reach(puzzle: Puzzle, at: Int, owner: Who, taker: Who, who: Who, end: Int) {
  spec gains = puzzle.slots[at].terms.transfers

  require 0 <= at < end <= puzzle.slots.size

  claim gains[taker][who] - gains[owner][who] <= reach_before(puzzle, who, end).widest_swing

  if end > at + 1 { swing_is_in_reach(puzzle, at, owner, taker, who, end - 1) }
}

proof fn balance_fits(puzzle: Puzzle, owners: [Owner?], who: Who) {
  spec largest = largest_change_of(puzzle, who)
  claim -largest <= 2 * balance_of(puzzle, owners, who) <= largest

  balance_is_in_reach(puzzle, owners, who, puzzle.slots.size)
}

proof fn squares_differ_by(before: Int, after: Int, widest: Int, farthest: Int) {
  require -widest <= after - before <= widest
  require -farthest <= before <= farthest, -farthest <= after <= farthest
  claim -widest * 2 * farthest <= square(after) - square(before) <= widest * 2 * farthest
}

proof fn change_fits(
  puzzle: Puzzle,
  owners: [Owner?],
  at: Int,
  owner: Owner,
  taker: Owner,
  who: Who,
) {
  spec before = balance_of(puzzle, owners, who)
  spec after = balance_of(puzzle, owners.with_item_at(at, taker), who)
  spec largest = largest_change_of(puzzle, who)

  require 0 <= at < owners.size == puzzle.slots.size, owners[at] == owner

  claim -largest <= square(after) - square(before) <= largest

  (end, reach) = (owners.size, reach_before(puzzle, who, owners.size))
  effect_of_move(puzzle, owners, at, owner, taker)
  balance_is_in_reach(puzzle, owners, who, end)
  swing_is_in_reach(puzzle, at, owner, taker, who, end)
  swing_is_in_reach(puzzle, at, taker, owner, who, end)
  squares_differ_by(before, after, max(reach.widest_swing, 1), max(-reach.lowest, reach.highest))
}

pub proof fn balances_fit(puzzle: Puzzle, owners: [Owner?], balances: BySibling) {
  require is_small(puzzle), are_balances(puzzle, owners, balances)
  claim every who in 0..max_siblings { -largest_tilt <= balances[who] <= largest_tilt }
  claim every pair in 0..tilt_count {
    -largest_tilt <= balances[0] + balances[pair + 1] - balances.sum().floor_div(2) <= largest_tilt
  }

  // The four are bounded together.
  balance_fits(puzzle, owners, 0)
  balance_fits(puzzle, owners, 1)
  balance_fits(puzzle, owners, 2)
  balance_fits(puzzle, owners, 3)
}

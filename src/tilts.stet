// The tilts of a whole group, and the part of a step that depends on them.
//
// Tilts nearly always fit in 16 bits, and one instruction then multiplies two of them. They may not
// in a large household's first chart, or after a huge credit, so there's a wide form too.
part proofs/tilts

import ./moves { Board, Moves, Pair, Table, largest_tilt, table_size, tilt_count }
import ./vectors {
  Bytes, Lane, Quarter, Word, Words, byte_at, dot, high_half, lane_count, low_half, pack,
  word_count,
}

// Each is indexed by quarter. A narrow one is packed as the swings in `Moves` are.
pub data Wide { by_pair: [[Words; tilt_count]; 4] }
pub type Narrow { first_two: [Words; 4], third: [Words; 4] }

// One lane's tilts.
pub type Trio = [i32; tilt_count]

pub trait Tilts {
  const largest: Int

  spec trio(self, quarter: Quarter, k: Word) -> Trio

  // This copies item by item, as `Dice.save` does, and for the same reason.
  save(self, edit saved: Wide)
    claim every quarter in 0..4 {
      every k in 0..word_count { saved.trio(quarter, k) == @trio(quarter, k) }
    }

  // Makes the moves, in a quarter of the lanes, that add no more than their allowances to half the
  // cost. It sets those lanes' bytes in `accepted` to 0xff.
  //
  // Wrapping spares it the overflow tests. `Trial` says when that does no harm.
  settle(edit self, move: Effects, allowances: Words, quarter: Quarter, edit accepted: Words)
    claim every k in 0..word_count {
      trial = Trial {
        tilts: (old self).trio(quarter, k),
        effect: move.effect(k),
        allowance: allowances[k],
      }

      trial.leaves(@trio(quarter, k), Self.largest)
        and trial.marks(old accepted[k], accepted[k], quarter)
    }
    claim every other in 0..4 {
      other == quarter or every k in 0..word_count { @trio(other, k) == (old self).trio(other, k) }
    }
}

// One lane's entries in `Moves`.
pub spec data Effect { fixed_cost: i32, first_two: i32, third: i32 }

pub spec fn effect_of(options: Moves, move: Int) -> Effect {
  require 0 <= move < table_size

  Effect {
    fixed_cost: options.fixed_costs[move],
    first_two: options.first_two_swings[move],
    third: options.third_swings[move],
  }
}

pub spec fn Effect.swing(self, pair: Pair) -> Int {
  [low_half(@first_two), high_half(@first_two), high_half(@third)][pair]
}

// What one lane has to decide in a step.
pub spec data Trial { tilts: Trio, effect: Effect, allowance: Int }

pub spec fn Trial.half_cost(self) -> Int {
  @effect.fixed_cost
    + @effect.swing(0) * @tilts[0]
    + @effect.swing(1) * @tilts[1]
    + @effect.swing(2) * @tilts[2]
}

// A lane sees only the low 32 bits of the cost.
pub spec fn Trial.is_accepted(self) -> Bool {
  opaque
  i32.wrap(@half_cost()) <= @allowance
}

// Each tilt comes out right, as long as the right number fits.
pub spec fn Trial.leaves(self, after: Trio, largest: Int) -> Bool {
  opaque
  if not @is_accepted() { return after == @tilts }
  every pair in 0..tilt_count {
    moved = @tilts[pair] + @effect.swing(pair)
    if -largest - 1 <= moved <= largest { after[pair] == moved }
  }
}

pub spec fn Trial.marks(self, before: i32, after: i32, quarter: Quarter) -> Bool {
  opaque
  every byte in 0..4 {
    byte_at(after, byte)
      == if byte == quarter and @is_accepted() { 0xff } else { byte_at(before, byte) }
  }
}

// The entries in `Moves` that a quarter of the lanes have chosen.
pub type Effects { fixed_costs: Words, first_two: Words, third: Words }
  claim every word in @third { low_half(word) == 0 }

pub spec fn Effects.effect(self, k: Word) -> Effect {
  Effect { fixed_cost: @fixed_costs[k], first_two: @first_two[k], third: @third[k] }
}

pub inline fn Effects.of(options: Moves, move_numbers: Bytes, quarter: Quarter) -> Effects {
  claim every k in 0..word_count {
    result.effect(k) == effect_of(options, move_numbers[4 * k + quarter] % table_size)
  }

  numbers = vectors.bytes_as_words(move_numbers)
  Effects {
    fixed_costs: look_up(options.fixed_costs, numbers, quarter),
    first_two: look_up(options.first_two_swings, numbers, quarter),
    third: look_up(options.third_swings, numbers, quarter),
  }
}

inline fn look_up(table: Table, numbers: Words, quarter: Quarter) -> Words {
  claim every k in 0..word_count {
    result[k] == table[byte_at(numbers[k], quarter) % table_size]
  }

  var found = [i32(0); word_count]
  for k in 0..word_count {
    // Written this way, the remainder is left to the shuffle, and takes no instruction of its own.
    found[k] = table[Int((u32.wrap(numbers[k]) >> (8 * quarter)) % table_size)]
  }

  found
}

spec fn trio_in(tilts: [Words; tilt_count], k: Word) -> Trio {
  [tilts[0][k], tilts[1][k], tilts[2][k]]
}

pub Wide is Tilts {
  largest = i32.max_value()

  spec fn trio(self, quarter: Quarter, k: Word) -> Trio { trio_in(@by_pair[quarter], k) }

  inline fn save(self, edit saved: Wide) {
    for quarter in 0..4 {
      for pair in 0..tilt_count {
        for k in 0..word_count { saved.by_pair[quarter][pair][k] = @by_pair[quarter][pair][k] }
      }
    }
  }

  inline fn settle(
    edit self,
    move: Effects,
    allowances: Words,
    quarter: Quarter,
    edit accepted: Words,
  ) {
    edit tilts = @by_pair[quarter]
    for k in 0..word_count {
      invariant every done in 0..k {
        trial = Trial {
          tilts: (old self).trio(quarter, done),
          effect: move.effect(done),
          allowance: allowances[done],
        }

        trial.leaves(trio_in(tilts, done), Wide.largest)
          and trial.marks(old accepted[done], accepted[done], quarter)
      }

      invariant every later in k..word_count {
        trio_in(tilts, later) == (old self).trio(quarter, later)
          and accepted[later] == old accepted[later]
      }

      spec trial = Trial {
        tilts: (old self).trio(quarter, k),
        effect: move.effect(k),
        allowance: allowances[k],
      }

      swings = [i32(i16.wrap(move.first_two[k])), move.first_two[k] >> 16, move.third[k] >> 16]
      before = [tilts[0][k], tilts[1][k], tilts[2][k]]
      added = add_products(move.fixed_costs[k], swings, before)
      is_accepted = added <= allowances[k]
      accepted[k] = if is_accepted { accepted[k] | byte_of(quarter) } else { accepted[k] }
      for pair in 0..tilt_count {
        tilts[pair][k] = if is_accepted { tilts[pair][k] +% swings[pair] } else { tilts[pair][k] }
      }

      proof wide_lane_settles(trial, before, swings, added, trio_in(tilts, k))
      proof lane_is_marked(trial, old accepted[k], accepted[k], quarter)
    }
  }
}

inline fn add_products(start: i32, swings: Trio, tilts: Trio) -> i32 {
  claim result == i32.wrap(
    start + Int(swings[0]) * tilts[0] + Int(swings[1]) * tilts[1] + Int(swings[2]) * tilts[2]
  )

  start +% swings[0] *% tilts[0] +% swings[1] *% tilts[1] +% swings[2] *% tilts[2]
}

spec fn unpacked(first_two: i32, third: i32) -> Trio {
  [i32(low_half(first_two)), i32(high_half(first_two)), i32(high_half(third))]
}

pub Narrow is Tilts {
  largest = i16.max_value()

  spec fn trio(self, quarter: Quarter, k: Word) -> Trio {
    unpacked(@first_two[quarter][k], @third[quarter][k])
  }

  inline fn save(self, edit saved: Wide) {
    for quarter in 0..4 {
      for k in 0..word_count {
        saved.by_pair[quarter][0][k] = i32(i16.wrap(@first_two[quarter][k]))
        saved.by_pair[quarter][1][k] = @first_two[quarter][k] >> 16
        saved.by_pair[quarter][2][k] = @third[quarter][k] >> 16
      }
    }
  }

  inline fn settle(
    edit self,
    move: Effects,
    allowances: Words,
    quarter: Quarter,
    edit accepted: Words,
  ) {
    (first_two, third) = (@first_two[quarter], @third[quarter])
    moved = vectors.add_halves(first_two, move.first_two)
    for k in 0..word_count {
      invariant every later in k..word_count {
        @trio(quarter, later) == (old self).trio(quarter, later)
          and accepted[later] == old accepted[later]
      }

      spec trial = Trial {
        tilts: (old self).trio(quarter, k),
        effect: move.effect(k),
        allowance: allowances[k],
      }

      added =
        move.fixed_costs[k] +% dot(move.third[k], third[k]) +% dot(move.first_two[k], first_two[k])
      is_accepted = added <= allowances[k]
      accepted[k] = if is_accepted { accepted[k] | byte_of(quarter) } else { accepted[k] }
      @first_two[quarter][k] = if is_accepted { moved[k] } else { first_two[k] }
      @third[quarter][k] = if is_accepted { third[k] +% move.third[k] } else { third[k] }
      proof narrow_lane_settles(trial, first_two[k], third[k], added, moved[k], @trio(quarter, k))
      proof lane_is_marked(trial, old accepted[k], accepted[k], quarter)
    }
  }
}

inline fn byte_of(quarter: Quarter) -> i32 { i32(0xff) <<% (8 * quarter) }

// Returns a number of steps in which no tilt can outgrow 16 bits, which may be 0.
//
// A search accepts only so much more cost in a step, and that limits how fast the sum of its tilts'
// squares can grow. Each square is taken as |t|(|t| ± 1), to allow for the tilts' rounding.
pub fn Wide.narrow_steps(self, board: Board) -> Int {
  proved require @is_within(largest_tilt)
  claim never panics
  claim result >= 0
  claim every quarter in 0..4 {
    every k in 0..word_count {
      result == 0 or bound_of(@trio(quarter, k)) + result * board.steepest_rise <= narrow_spread
    }
  }

  var highest = 0
  for quarter, tilts in @by_pair {
    invariant highest >= 0
    invariant every done in 0..quarter {
      every k in 0..word_count { bound_of(@trio(done, k)) <= highest }
    }

    spec earlier = highest
    for k in 0..word_count {
      invariant highest >= earlier
      invariant every done in 0..k { bound_of(@trio(quarter, done)) <= highest }

      highest = max(highest, bound([tilts[0][k], tilts[1][k], tilts[2][k]]))
    }
  }

  max(narrow_spread - highest, 0) / board.steepest_rise
}

fn bound(tilts: Trio) -> Int {
  proved require every tilt in tilts { -largest_tilt <= tilt <= largest_tilt }
  claim never panics
  claim result == bound_of(tilts)

  (first, second, third) = (Int(tilts[0]).abs(), Int(tilts[1]).abs(), Int(tilts[2]).abs())
  first * (first + 1) + second * (second + 1) + third * (third + 1)
}

pub spec fn Wide.is_within(self, largest: Int) -> Bool {
  every quarter in 0..4 {
    every k in 0..word_count {
      every pair in 0..tilt_count { -largest <= @by_pair[quarter][pair][k] <= largest }
    }
  }
}

// Tilts whose rounded squares add up to no more than this fit in 16 bits.
pub const narrow_spread = Narrow.largest * (Narrow.largest - 1)

pub spec fn bound_of(tilts: Trio) -> Int {
  opaque
  tilts.sum(tilt => Int(tilt).abs() * (Int(tilt).abs() + 1))
}

pub fn Wide.put(edit self, lane: Lane, tilts: [Int; tilt_count]) {
  claim every pair in 0..tilt_count { @trio(lane % 4, lane / 4)[pair] == tilts[pair] }
  claim every other in 0..lane_count {
    other == lane or @trio(other % 4, other / 4) == (old self).trio(other % 4, other / 4)
  }

  for pair, tilt in tilts { @by_pair[lane % 4][pair][lane / 4] = i32(tilt) }
}

pub fn Wide.narrow(self) -> Narrow {
  proved require @is_within(Narrow.largest)
  claim every quarter in 0..4 {
    every k in 0..word_count { result.trio(quarter, k) == @trio(quarter, k) }
  }

  var narrow = Narrow { first_two: [[0; word_count]; 4], third: [[0; word_count]; 4] }
  for quarter, tilts in @by_pair {
    for k in 0..word_count {
      narrow.first_two[quarter][k] = pack(i16(tilts[0][k]), i16(tilts[1][k]))
      narrow.third[quarter][k] = pack(0, i16(tilts[2][k]))
    }
  }

  narrow
}

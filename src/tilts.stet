// The tilts of a whole group, and the part of a step that depends on them.
//
// Tilts nearly always fit in 16 bits, and one instruction then multiplies two of them. They may not
// in a large household's random first chart, or after a huge credit, so there's a wide form too.
import ./moves { Board, Moves, Table, table_size, tilt_count }
import ./vectors { Bytes, Quarter, Words, dot, pack, word_count }

// Each is indexed by quarter. A narrow one is packed as the swings in `Moves` are.
pub data Wide { by_pair: [[Words; tilt_count]; 4] }
pub type Narrow { first_two: [Words; 4], third: [Words; 4] }

pub trait Tilts {
  // This copies item by item, as `Dice.save` does, and for the same reason.
  save(self, edit saved: Wide)

  // Makes the moves, in a quarter of the lanes, that add no more than their allowances to half the
  // cost. It sets those lanes' bytes in `accepted` to 0xff.
  //
  // Wrapping spares it the overflow tests. `Board.of` has checked that every whole sum fits.
  settle(edit self, move: Effects, allowances: Words, quarter: Quarter, edit accepted: Words)
}

// The entries in `Moves` that a quarter of the lanes have chosen.
pub type Effects { fixed_costs: Words, first_two: Words, third: Words }

pub inline fn Effects.of(options: Moves, move_numbers: Bytes, quarter: Quarter) -> Effects {
  numbers = vectors.bytes_as_words(move_numbers)
  Effects {
    fixed_costs: look_up(options.fixed_costs, numbers, quarter),
    first_two: look_up(options.first_two_swings, numbers, quarter),
    third: look_up(options.third_swings, numbers, quarter),
  }
}

inline fn look_up(table: Table, numbers: Words, quarter: Quarter) -> Words {
  var found = [i32(0); word_count]
  for k in 0..word_count {
    // Written this way, the remainder is left to the shuffle, and takes no instruction of its own.
    found[k] = table[Int((u32.wrap(numbers[k]) >> (8 * quarter)) % table_size)]
  }

  found
}

pub Wide is Tilts {
  inline fn save(self, edit saved: Wide) {
    for quarter in 0..4 {
      for pair in 0..tilt_count {
        for k in 0..word_count { saved.by_pair[quarter][pair][k] = @by_pair[quarter][pair][k] }
      }
    }
  }

  inline fn settle(
    edit self,
    move: Effects,
    allowances: Words,
    quarter: Quarter,
    edit accepted: Words,
  ) {
    edit tilts = @by_pair[quarter]
    for k in 0..word_count {
      swings = [i32(i16.wrap(move.first_two[k])), move.first_two[k] >> 16, move.third[k] >> 16]
      var added = move.fixed_costs[k]
      for pair in 0..tilt_count { added +%= swings[pair] *% tilts[pair][k] }
      is_accepted = added <= allowances[k]
      accepted[k] = if is_accepted { accepted[k] | byte_of(quarter) } else { accepted[k] }
      for pair in 0..tilt_count {
        tilts[pair][k] = if is_accepted { tilts[pair][k] +% swings[pair] } else { tilts[pair][k] }
      }
    }
  }
}

pub Narrow is Tilts {
  inline fn save(self, edit saved: Wide) {
    for quarter in 0..4 {
      for k in 0..word_count {
        saved.by_pair[quarter][0][k] = i32(i16.wrap(@first_two[quarter][k]))
        saved.by_pair[quarter][1][k] = @first_two[quarter][k] >> 16
        saved.by_pair[quarter][2][k] = @third[quarter][k] >> 16
      }
    }
  }

  inline fn settle(
    edit self,
    move: Effects,
    allowances: Words,
    quarter: Quarter,
    edit accepted: Words,
  ) {
    (first_two, third) = (@first_two[quarter], @third[quarter])
    moved = vectors.add_halves(first_two, move.first_two)
    for k in 0..word_count {
      added =
        move.fixed_costs[k] +% dot(move.third[k], third[k]) +% dot(move.first_two[k], first_two[k])
      is_accepted = added <= allowances[k]
      accepted[k] = if is_accepted { accepted[k] | byte_of(quarter) } else { accepted[k] }
      @first_two[quarter][k] = if is_accepted { moved[k] } else { first_two[k] }
      @third[quarter][k] = if is_accepted { third[k] +% move.third[k] } else { third[k] }
    }
  }
}

inline fn byte_of(quarter: Quarter) -> i32 { i32(0xff) <<% (8 * quarter) }

// Returns a number of steps in which no tilt can outgrow 16 bits, which may be 0.
//
// A search accepts only so much more cost in a step, and that limits how fast the sum of its tilts'
// squares can grow. Each square is taken as |t|(|t| ± 1), to allow for the tilts' rounding.
pub fn Wide.narrow_steps(self, board: Board) -> Int {
  var highest = 0
  for tilts in @by_pair {
    for k in 0..word_count {
      highest = max(highest, tilts.sum(row => Int(row[k]).abs() * (Int(row[k]).abs() + 1)))
    }
  }

  limit = Int(i16.max_value())
  max(limit * (limit - 1) - highest, 0) / board.steepest_rise
}

pub fn Wide.narrow(self) -> Narrow {
  var narrow = Narrow { first_two: [[0; word_count]; 4], third: [[0; word_count]; 4] }
  for quarter, tilts in @by_pair {
    for k in 0..word_count {
      narrow.first_two[quarter][k] = pack(i16(tilts[0][k]), i16(tilts[1][k]))
      narrow.third[quarter][k] = pack(0, i16(tilts[2][k]))
    }
  }

  narrow
}

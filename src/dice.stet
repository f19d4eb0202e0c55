// The dice of a whole group, which roll just as those in annealing.stet do. A roll's halves are
// kept in separate vectors, since one chooses the taker and the other gives the allowance.
import ./annealing { Temperature }
import ./vectors { Bytes, Halves, Quarter, Words, dot, half_count, lane_count, pack, word_count }

// Each high half is stored less 2^15, so that `dot` can read it as a signed number.
pub type Dice { low: [Halves; 2], high: [Halves; 2] }

const sign_bit: u16 = 0x8000

pub fn Dice.of(rolls: [u32; lane_count]) -> Dice {
  var dice = Dice { low: [[0; half_count]; 2], high: [[0; half_count]; 2] }
  for lane, roll in rolls {
    dice.low[lane % 2][lane / 2] = u16.wrap(roll)
    dice.high[lane % 2][lane / 2] = u16(roll >> 16) ^ sign_bit
  }

  dice
}

// This copies item by item. If the dice were copied whole after a loop, the compiler would store
// them in each of its passes.
pub inline fn Dice.save(self, edit saved: Dice) {
  for side in 0..2 {
    for k in 0..half_count {
      (saved.low[side][k], saved.high[side][k]) = (@low[side][k], @high[side][k])
    }
  }
}

pub inline fn Dice.roll(edit self) {
  for side in 0..2 {
    for k in 0..half_count {
      (low, high) = (@low[side][k], @high[side][k])
      first_high = high ^ sign_bit ^ ((high <<% 13) | (low >> 3))
      second_low = low ^ (low <<% 13) ^ (first_high >> 1)
      @high[side][k] = first_high ^ sign_bit ^ ((first_high <<% 5) | (second_low >> 11))
      @low[side][k] = second_low ^ (second_low <<% 5)
    }
  }
}

// What to multiply each side's rolls by, to choose one of `count` things. Each is there twice,
// since a 32-bit number can be copied to every lane as it's loaded.
pub type Chooser { scales: [i32; 2] }

pub fn Chooser.of(count: i16) -> Chooser {
  require 1 <= count <= 4

  Chooser { scales: [pack(count << 4, count << 4), pack(count << 12, count << 12)] }
}

// Returns each lane's `annealing.choose`, in the high four bits of a byte. The low four are noise.
pub inline fn Dice.choose(self, chooser: Chooser) -> Bytes {
  even_scales = vectors.words_as_halves([chooser.scales[0]; word_count])
  odd_scales = vectors.words_as_halves([chooser.scales[1]; word_count])
  var even = [u16(0); half_count], odd = [u16(0); half_count], choices = [u16(0); half_count]
  for k in 0..half_count {
    even[k] = u16((u32(@low[0][k]) * u32(even_scales[k])) >> 16)
    odd[k] = u16((u32(@low[1][k]) * u32(odd_scales[k])) >> 16)
  }

  for k in 0..half_count { choices[k] = (even[k] & 0x00ff) | (odd[k] & 0xff00) }

  vectors.halves_as_bytes(choices)
}

// A temperature, as the numbers that `half_allowances` multiplies by and adds.
pub type Heat { doublers: [i32; 2], weights: i32, base: i32 }

// A float's exponent and the top of its fraction are the piecewise linear logarithm that's wanted.
// This is theirs for the highest draw, once it's doubled, as a signed 16-bit number. Doubling puts
// every draw's on the same side of 2^15.
const highest_logarithm = 256 * (127 + 17) - (1 << 16)

// Each penalty past the first `free_count` takes `penalty` from a lane's half allowance.
pub fn Heat.of(temperature: Temperature, penalty: i16, free_count: u8) -> Heat {
  Heat {
    doublers: [pack(2, 0), pack(0, 2)],
    weights: pack(i16(-temperature), -penalty),
    base: i32(temperature * highest_logarithm + 512 * Int(penalty) * free_count),
  }
}

// Returns half of each `annealing.allowance` in a quarter of the lanes, less their penalties. A
// lane can have up to 63 of those.
pub inline fn Dice.half_allowances(
  self,
  heat: Heat,
  penalty_counts: Bytes,
  quarter: Quarter,
) -> Words {
  highs = vectors.halves_as_words(@high[quarter % 2])
  var raised = [u8(0); lane_count]
  for k in 0..lane_count {
    raised[k] = if k % 4 == 1 { penalty_counts[k - 1 + quarter] } else { 0 }
  }

  counts = vectors.bytes_as_words(raised)

  // The logarithm goes in the low half, and 512 times the count in the high one.
  var both = [i32(0); word_count], allowances = [i32(0); word_count]
  for k in 0..word_count {
    doubled_draw = 2 * (1 + (1 << 15)) +% dot(highs[k], heat.doublers[quarter / 2])
    both[k] = i32.wrap((F32(doubled_draw).bits() >> 15) | (u32.wrap(counts[k]) <<% 17))
  }

  for k in 0..word_count {
    allowances[k] = (heat.base +% dot(both[k], heat.weights)) >> 9
  }

  allowances
}

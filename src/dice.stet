// The dice of a whole group, which roll just as those in annealing.stet do. A roll's halves are
// kept in separate vectors, since one chooses the taker and the other gives the allowance.
part proofs/dice

import ./annealing { Draw, Temperature, allowance, chosen, logarithm, next_roll }
import ./vectors {
  Bytes, Halves, Lane, Quarter, Words, byte_at, dot, half_count, high_half, lane_count, low_half,
  pack, word_count,
}

// Each high half is stored less 2^15, so that `dot` can read it as a signed number.
pub type Dice { low: [Halves; 2], high: [Halves; 2] }

const sign_bit: u16 = 0x8000

// The plain version's number that a lane's dice stand for.
pub spec fn Dice.roll_of(self, lane: Lane) -> u32 {
  join(@low[lane % 2][lane / 2], @high[lane % 2][lane / 2])
}

spec fn join(low: u16, high: u16) -> u32 { u32(low) | (u32(high ^ sign_bit) <<% 16) }

pub fn Dice.of(rolls: [u32; lane_count]) -> Dice {
  claim every lane in 0..lane_count { result.roll_of(lane) == rolls[lane] }

  var dice = Dice { low: [[0; half_count]; 2], high: [[0; half_count]; 2] }
  for lane, roll in rolls {
    invariant every done in 0..lane { dice.roll_of(done) == rolls[done] }

    dice.low[lane % 2][lane / 2] = u16.wrap(roll)
    dice.high[lane % 2][lane / 2] = u16(roll >> 16) ^ sign_bit
  }

  dice
}

// This copies item by item. If the dice were copied whole after a loop, the compiler would store
// them in each of its passes.
pub inline fn Dice.save(self, edit saved: Dice) {
  claim saved == self

  for side in 0..2 {
    for k in 0..half_count {
      (saved.low[side][k], saved.high[side][k]) = (@low[side][k], @high[side][k])
    }
  }
}

pub inline fn Dice.roll(edit self) {
  claim every lane in 0..lane_count { @roll_of(lane) == next_roll((old self).roll_of(lane)) }

  for side in 0..2 {
    for k in 0..half_count {
      (low, high) = (@low[side][k], @high[side][k])
      first_high = high ^ sign_bit ^ ((high <<% 13) | (low >> 3))
      second_low = low ^ (low <<% 13) ^ (first_high >> 1)
      @high[side][k] = first_high ^ sign_bit ^ ((first_high <<% 5) | (second_low >> 11))
      @low[side][k] = second_low ^ (second_low <<% 5)
    }
  }
}

// What to multiply each side's rolls by, to choose one of `count` things. Each is there twice,
// since a 32-bit number can be copied to every lane as it's loaded.
pub type Chooser { scales: [i32; 2] }
  claim 1 <= @count() <= most_choices
  claim low_half(@scales[0]) == 16 * @count(), high_half(@scales[0]) == 16 * @count()
  claim low_half(@scales[1]) == 4096 * @count(), high_half(@scales[1]) == 4096 * @count()

// A job has at most three candidates besides its owner, and the moves' tables have room for no
// more.
pub const most_choices = 3

pub spec fn Chooser.count(self) -> Int { low_half(@scales[0]) / 16 }

pub fn Chooser.of(count: i16) -> Chooser {
  require 1 <= count <= most_choices
  claim result.count() == count

  Chooser { scales: [pack(count << 4, count << 4), pack(count << 12, count << 12)] }
}

// Returns each lane's `annealing.choose`, in the high four bits of a byte. The low four are noise.
pub inline fn Dice.choose(self, chooser: Chooser) -> Bytes {
  claim every lane in 0..lane_count { result[lane] / 16 == chosen(@roll_of(lane), chooser.count()) }

  even_scales = vectors.words_as_halves([chooser.scales[0]; word_count])
  odd_scales = vectors.words_as_halves([chooser.scales[1]; word_count])
  var even = [u16(0); half_count], odd = [u16(0); half_count], choices = [u16(0); half_count]
  for k in 0..half_count {
    even[k] = u16((u32(@low[0][k]) * u32(even_scales[k])) >> 16)
    odd[k] = u16((u32(@low[1][k]) * u32(odd_scales[k])) >> 16)
  }

  for k in 0..half_count { choices[k] = (even[k] & 0x00ff) | (odd[k] & 0xff00) }

  prove every k in 0..half_count {
    choices[k] % 256 / 16 == chosen(@roll_of(2 * k), chooser.count())
      and choices[k] / 4096 == chosen(@roll_of(2 * k + 1), chooser.count())
  } by {
    scaling_chooses(
      @low[0][k],
      @high[0][k],
      @low[1][k],
      @high[1][k],
      chooser.count(),
      even[k],
      odd[k],
    )
  }

  vectors.halves_as_bytes(choices)
}

// A temperature, as the numbers that `half_allowances` multiplies by and adds.
pub type Heat {
  doublers: [i32; 2],
  weights: i32,
  base: i32,
  pub readonly temperature: ProofOnly<Temperature>,
  pub readonly penalty: ProofOnly<Penalty>,
  pub readonly free_count: ProofOnly<PenaltyCount>,
}
  claim @doublers == [2, 2 << 16]
  claim low_half(@weights) == -@temperature, high_half(@weights) == -@penalty
  claim @base == @temperature * highest_logarithm + 512 * @penalty * @free_count

pub type Penalty = i16 where it >= 0
pub type PenaltyCount = u8 where it < 64

// A float's exponent and the top of its fraction are the piecewise linear logarithm that's wanted.
// This is theirs for the highest draw, once it's doubled, as a signed 16-bit number. Doubling puts
// every draw's on the same side of 2^15.
const highest_logarithm = 256 * (127 + 17) - (1 << 16)

inline fn float_logarithm(doubled_draw: i32) -> u32 { F32(doubled_draw).bits() >> 15 }

// Each penalty past the first `free_count` takes `penalty` from a lane's half allowance.
pub fn Heat.of(temperature: Temperature, penalty: Penalty, free_count: PenaltyCount) -> Heat {
  claim result.temperature == temperature,
    result.penalty == penalty,
    result.free_count == free_count

  Heat {
    doublers: [pack(2, 0), pack(0, 2)],
    weights: pack(i16(-temperature), -penalty),
    base: i32(temperature * highest_logarithm + 512 * Int(penalty) * free_count),
    temperature: proof_only(temperature),
    penalty: proof_only(penalty),
    free_count: proof_only(free_count),
  }
}

pub spec fn Heat.half_allowance(self, roll: u32, penalty_count: Int) -> Int {
  allowance(roll, @temperature) / 2 - @penalty * (penalty_count - @free_count)
}

// Returns half of each `annealing.allowance` in a quarter of the lanes, less their penalties.
pub inline fn Dice.half_allowances(
  self,
  heat: Heat,
  penalty_counts: Bytes,
  quarter: Quarter,
) -> Words {
  proved require every count in penalty_counts { count < 64 }
  claim every k in 0..word_count {
    result[k] == heat.half_allowance(@roll_of(4 * k + quarter), penalty_counts[4 * k + quarter])
  }

  highs = vectors.halves_as_words(@high[quarter % 2])
  var raised = [u8(0); lane_count]
  for k in 0..lane_count {
    raised[k] = if k % 4 == 1 { penalty_counts[k - 1 + quarter] } else { 0 }
  }

  counts = vectors.bytes_as_words(raised)

  // The logarithm goes in the low half, and 512 times the count in the high one.
  var both = [i32(0); word_count], allowances = [i32(0); word_count]
  for k in 0..word_count {
    invariant every done in 0..k {
      is_weighable(both[done], @roll_of(4 * done + quarter), penalty_counts[4 * done + quarter])
    }

    doubled_draw = 2 * (1 + (1 << 15)) +% dot(highs[k], heat.doublers[quarter / 2])
    both[k] = i32.wrap(float_logarithm(doubled_draw) | (u32.wrap(counts[k]) <<% 17))
    spec roll = @roll_of(4 * k + quarter)
    prove doubled_draw == 2 * (roll / 65_536 + 1) by { cases quarter }
    proof packs_for_weighing(roll, doubled_draw, counts[k], penalty_counts[4 * k + quarter])
  }

  for k in 0..word_count {
    allowances[k] = (heat.base +% dot(both[k], heat.weights)) >> 9
    proof weighs_to_allowance(
      heat,
      both[k],
      @roll_of(4 * k + quarter),
      penalty_counts[4 * k + quarter],
    )
  }

  allowances
}

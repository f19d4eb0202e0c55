// Why the lanes' multiplications give the plain version's choices and allowances.
part of dice

proof fn scaling_chooses(
  even_low: u16,
  even_high: u16,
  odd_low: u16,
  odd_high: u16,
  count: Int,
  even: u16,
  odd: u16,
) {
  spec both = (even & 0x00ff) | (odd & 0xff00)

  require 1 <= count <= most_choices
  require even == even_low * (16 * count) / 65_536, odd == odd_low * (4096 * count) / 65_536

  claim both % 256 / 16 == chosen(join(even_low, even_high), count)
  claim both / 4096 == chosen(join(odd_low, odd_high), count)
}

// A proof can't see a float's bits, so the build tries every draw, and the proof reads its verdict.
const float_trial = FloatTrial.run()

type FloatTrial { has_passed: Bool }
  claim if @has_passed {
    every draw in 1..(1 << 16) + 1 { is_exact(draw) }
  }

fn FloatTrial.run() -> FloatTrial {
  for draw in 1..(1 << 16) + 1 {
    if not is_exact(draw) { return FloatTrial { has_passed: false } }
  }

  FloatTrial { has_passed: true }
}

fn is_exact(draw: Draw) -> Bool {
  float_logarithm(i32(2 * draw)) == 256 * 128 + logarithm(draw)
}

proof fn float_is_exact(draw: Draw) {
  claim is_exact(draw)

  prove float_trial.has_passed
}

spec fn is_weighable(both: i32, roll: u32, count: Int) -> Bool {
  opaque
  low_half(both) == highest_logarithm - (256 * 16 - logarithm(roll / 65_536 + 1))
    and high_half(both) == 512 * count
}

proof fn packs_for_weighing(roll: u32, doubled_draw: i32, counts: i32, count: u8) {
  spec both = i32.wrap(float_logarithm(doubled_draw) | (u32.wrap(counts) <<% 17))

  require doubled_draw == 2 * (roll / 65_536 + 1), count < 64
  require byte_at(counts, 0) == 0, byte_at(counts, 1) == count

  claim is_weighable(both, roll, count)

  float_is_exact(roll / 65_536 + 1)
  packs(float_logarithm(doubled_draw), counts, count)
}

proof fn packs(bits: u32, counts: i32, count: u8) {
  spec both = i32.wrap(bits | (u32.wrap(counts) <<% 17))

  require 1 << 15 <= bits < 1 << 16,
    count < 64,
    byte_at(counts, 0) == 0,
    byte_at(counts, 1) == count

  claim low_half(both) == bits - (1 << 16), high_half(both) == 512 * count by bits
}

proof fn weighs_to_allowance(heat: Heat, both: i32, roll: u32, count: u8) {
  require is_weighable(both, roll, count), count < 64
  claim (heat.base +% dot(both, heat.weights)) >> 9 == heat.half_allowance(roll, count)

  heated = heat.temperature * (256 * 16 - logarithm(roll / 65_536 + 1))
  prove allowance(roll, heat.temperature) == heated / 256
}

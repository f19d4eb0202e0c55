// The cooling schedule and the random numbers that both versions of the search share. They use
// only whole numbers, so a seed gives the same chart on every machine.
import random
import ./puzzle { point_cost }

pub type Count = u32 where it >= 1

pub data Settings {
  seed: u64,
  searches: Count,
  tries: Count,  // This is how many changes a search tries for each open slot, at each temperature.
}

// A search at this temperature accepts half of the changes that add this much to the cost.
pub type Temperature = Int where 0 <= it <= hottest

// Any hotter, and a search shakes heavy jobs loose from where they started, and then cools too fast
// to put them back. Much cooler, and it can't rearrange the light ones around their long runs.
const hottest = 18 * point_cost

// The last is 0, at which nothing that adds to the cost is accepted.
pub const temperatures: List<Temperature> = cooling()

fn cooling() -> List<Temperature> {
  var steps: List<Temperature> = [hottest]
  for step in 0..46 { steps.push(steps[step] * 15 / 16) }
  steps + [0]
}

// Chooses the slot to try next. As they cool, all searches visit the same slots in the same order,
// so that a group of them can load one row of the chart with one instruction.
pub type Tour { rng: random.Rng }

pub fn Tour.new(seed: u64) -> Tour { Tour { rng: random.stream(seed, 0) } }

pub inline fn Tour.next(edit self, open_count: Size) -> Int {
  claim result == (old self).pick(open_count), identical(self, (old self).moved_on())

  Int(@rng.next().mul_high(u64(open_count)))
}

pub spec fn Tour.pick(self, open_count: Int) -> Int {
  opaque

  claim if open_count > 0 { 0 <= result < open_count }

  var rng = @rng
  bits = rng.next()
  Int(bits) * open_count / (1 << 64)
}

pub spec fn Tour.moved_on(self) -> Tour {
  opaque
  var rng = @rng
  _ = rng.next()
  Tour { rng }
}

// Each search has its own dice, a xorshift generator, which would be stuck if it started at 0.
pub inline fn next_roll(roll: u32) -> u32 {
  first = roll ^ (roll <<% 13)
  second = first ^ (first >> 17)
  second ^ (second <<% 5)
}

// Chooses one of `count` things by a roll's low half.
pub inline fn choose(roll: u32, count: u32) -> u32 {
  require 1 <= count <= 4
  claim result < count
  claim result == chosen(roll, count)

  ((roll & 0xffff) * count) >> 16
}

pub spec fn chosen(roll: u32, count: Int) -> Int {
  claim if count > 0 { 0 <= result < count }

  Int(roll) % 65_536 * count / 65_536
}

pub const largest_allowance = 16 * hottest

// Returns the most that a change may add to the cost, by a roll's high half. Each further
// `temperature` is half as likely, which is the Metropolis rule with a piecewise linear logarithm.
pub fn allowance(roll: u32, temperature: Temperature) -> Int {
  claim 0 <= result <= largest_allowance

  (temperature * (256 * 16 - logarithm(Int(roll >> 16) + 1))) / 256
}

pub type Draw = Int where 1 <= it <= 1 << 16

// It's counted in 256ths.
pub fn logarithm(draw: Draw) -> Int {
  claim 0 <= result <= 256 * 16

  exponent = draw.bit_width() - 1
  256 * exponent + (((256 * draw) >> exponent) - 256)
}

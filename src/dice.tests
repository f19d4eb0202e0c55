import ./annealing { allowance, next_roll, temperatures }

fn rolls_from(first: Int, step: Int) -> [u32; lane_count] {
  var rolls = [u32(0); lane_count]
  for lane in 0..lane_count { rolls[lane] = u32(first + lane * step) }
  rolls
}

test "each lane rolls as the plain dice do" (before: [u32; lane_count]) {
  var dice = Dice.of(before), after = [u32(0); lane_count]
  dice.roll()
  for lane, roll in before { after[lane] = next_roll(roll) }
  expect dice == Dice.of(after)
}

test "each lane chooses as the plain dice do, for every roll" {
  count = each(1..=most_choices)
  for low in 0..1 << 16 by lane_count {
    rolls = rolls_from(0xabcd_0000 + low, 1)
    for lane, choice in Dice.of(rolls).choose(Chooser.of(i16(count))) {
      expect choice >> 4 == annealing.choose(rolls[lane], u32(count))
    }
  }
}

test "the float trick gives the plain allowance for every draw" {
  temperature = each(temperatures[0], temperatures[20], 1, 0)
  heat = Heat.of(temperature, 9600, 4)
  var counts = [u8(0); lane_count]
  for lane in 0..lane_count { counts[lane] = u8(lane % 9) }
  for high in 0..1 << 16 by lane_count {
    rolls = rolls_from((high << 16) | 0xabcd, 1 << 16)
    for quarter in 0..4 {
      for k, found in Dice.of(rolls).half_allowances(heat, counts, quarter) {
        lane = 4 * k + quarter
        expect found == allowance(rolls[lane], temperature) / 2 - 9600 * (Int(counts[lane]) - 4)
      }
    }
  }
}

test "it cools at every step, down to 0" {
  for step in 1..temperatures.size { expect temperatures[step] < temperatures[step - 1] }
  expect temperatures.last() == 0
}

test "each further temperature's worth of cost is accepted half as often" {
  allowances = List.filled_by(1 << 16, high => allowance(u32(high << 16), 1024))
  for halvings in 0..=16 {
    accepted = allowances.count(allowed => allowed >= 1024 * halvings)
    ideal = (1 << 16) >> halvings
    expect ideal <= accepted <= ideal + ideal / 256  // The logarithm is rounded down to a 256th.
  }
}

test "at 0, nothing worse is accepted" (roll: u32) { expect allowance(roll, 0) == 0 }

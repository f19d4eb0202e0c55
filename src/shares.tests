test "a day is split as evenly as ages allow" {
  expect split([8, 8, 8, 8]) == [2400, 2400, 2400, 2400]
  expect split([8, 2, 8, 5]) == [2400, 2400, 2400, 2400]
  expect split([6, 0, 6, 6]) == [2400, 0, 2400, 2400]
  expect split([7, 7, 1, 7]) == [2400, 2400, 1200, 2400]
  expect split([1, 1, 1, 7]) == [400, 400, 400, 7200]
  expect split([0, 0, 0, 0]) == [0, 0, 0, 0]
}

test "a split hands out the whole day, and gives nobody more than they can do" (counts: [u8; 4]) {
  doable = [Int(counts[0]), counts[1], counts[2], counts[3]]
  shares = split(doable)
  expect shares.sum() == (doable.max() else 0) * parts_per_job
  for who in 0..4 {
    expect shares[who] <= doable[who] * parts_per_job and (shares[who] > 0) == (doable[who] > 0)
  }
}

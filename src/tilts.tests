fn with_one_lane(tilts: [Int; tilt_count], lane: Int) -> Wide {
  var wide = Wide { by_pair: [[[0; word_count]; tilt_count]; 4] }
  for pair, tilt in tilts { wide.by_pair[lane % 4][pair][lane / 4] = i32(tilt) }
  wide
}

test "narrowing loses nothing" (first: i16, second: i16, third: i16, lane: u8) {
  wide = with_one_lane([first, second, third], lane % 64)
  var saved = with_one_lane([0, 0, 0], 0)
  wide.narrow().save(edit saved)
  expect saved == wide
}

test "one lane's tilts can't reach the edge of 16 bits in the steps that are allowed" {
  board = Board { open_slots: [], moves: [], row_count: 0, steepest_rise: 200_000 }
  (tilt, lane) = (each(1, -1) * each(0, 100, 18_000, 32_000, 32_767, 1 << 29), each(0, 37, 63))
  for tilts in [[tilt, 0, 0], [0, tilt, 0], [0, 0, tilt], [tilt, -tilt, tilt]] {
    steps = with_one_lane(tilts, lane).narrow_steps(board)
    squares = tilts.sum(one => one * one)
    expect steps == 0 or squares + steps * 200_000 < 32_767 * 32_767
    expect steps > 100 or squares > 32_000 * 32_000
  }
}

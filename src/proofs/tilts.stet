// Why one lane's wrapping arithmetic carries out its `Trial`.
part of tilts

proof fn wide_lane_settles(trial: Trial, tilts: Trio, swings: Trio, added: i32, after: Trio) {
  require tilts == trial.tilts,
    every pair in 0..tilt_count { swings[pair] == trial.effect.swing(pair) }
  require added == add_products(trial.effect.fixed_cost, swings, tilts)
  require every pair in 0..tilt_count {
    after[pair] == if added <= trial.allowance { tilts[pair] +% swings[pair] } else { tilts[pair] }
  }

  claim trial.is_accepted() == (added <= trial.allowance), trial.leaves(after, Wide.largest)
}

proof fn narrow_lane_settles(
  trial: Trial,
  first_two: i32,
  third: i32,
  added: i32,
  moved: i32,
  after: Trio,
) {
  spec (tilts, effect) = (trial.tilts, trial.effect)

  require tilts == unpacked(first_two, third), low_half(effect.third) == 0
  require added == effect.fixed_cost +% dot(effect.third, third) +% dot(effect.first_two, first_two)
  require low_half(moved) == low_half(first_two) +% low_half(effect.first_two)
  require high_half(moved) == high_half(first_two) +% high_half(effect.first_two)
  require after
    == if added <= trial.allowance { unpacked(moved, third +% effect.third) } else { tilts }

  claim trial.is_accepted() == (added <= trial.allowance), trial.leaves(after, Narrow.largest)
}

proof fn lane_is_marked(trial: Trial, before: i32, after: i32, quarter: Quarter) {
  require after == if trial.is_accepted() { before | byte_of(quarter) } else { before }
  claim trial.marks(before, after, quarter)
}

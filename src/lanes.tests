import ./household { Household }
import ./samples

// Runs a group from search number `first` on, and then each of its searches plainly.
fn expect_same_charts(puzzle: Puzzle, seed: u64 = 1, first: u16 = 0) {
  settings = Settings { seed, searches: 1, tries: 1 }
  group = anneal(puzzle, Board.of(puzzle) else panic("the puzzle fits"), settings, first)
  expect List.filled_by(lane_count, lane => group.chart(puzzle, lane))
    == List.filled_by(lane_count, lane => plain.anneal(puzzle, settings, Int(first) + lane))
}

test "each lane ends with the plain search's chart" (home_seed: u64, seed: u64, first: u16) {
  expect_same_charts(Puzzle.of(samples.any_household(home_seed)), seed, first)
}

fn puzzle_with_credit(credit: Int) -> Puzzle {
  Puzzle.of(
    samples.twins(
      "chore cat 1 2 3 4;chore mow 1;" + "credit Ann {credit};credit Ben {-credit}",
      "score cat 1;score mow 9",
      "score cat 2;score mow 7",
    )
  )
}

test "the charts agree at the largest credit that fits in a lane" {
  sign = each(1, -1)  // The twins' scores differ, so each direction has its own limit.
  largest = samples.largest(29, credit => Board.of(puzzle_with_credit(sign * credit)) is not none)
  expect 1_000_000 < largest < 2_000_000
  expect_same_charts(puzzle_with_credit(sign * largest))
}

fn fits(home: Household) -> Bool { Board.of(Puzzle.of(home)) is not none }

test "the charts agree at the most lopsided score whose costs fit" {
  score = samples.largest(14, tried => fits(samples.with_steep_costs(tried)))
  expect 500 < score < 2000
  expect_same_charts(Puzzle.of(samples.with_steep_costs(score)))
}

test "the charts agree at the most lopsided score whose swings fit" {
  score = samples.largest(14, tried => fits(samples.with_wide_swings(tried)))
  expect 5000 < score < 10_000
  expect_same_charts(Puzzle.of(samples.with_wide_swings(score)))
}

fn starts_narrow(home: Household) -> Bool {
  puzzle = Puzzle.of(home)
  board = Board.of(puzzle) else return false
  Group.new(puzzle, board, 1, 0).tilts.narrow_steps(board) >= shortest_stretch
}

test "the charts agree on each side of the most lopsided score that starts with narrow tilts" {
  score = samples.largest(10, tried => starts_narrow(samples.with_steep_costs(tried)))
  expect 100 < score < 1000
  expect_same_charts(Puzzle.of(samples.with_steep_costs(score + each(0, 1))))
}

// 4 stands for nobody.
fn row_of_marks(owner: fn(Int) -> Int) -> Bytes {
  var row = [u8(0); lane_count]
  for lane in 0..lane_count {
    row[lane] = Owner.of(owner(lane)).map(who => mark_of(who)) else 0
  }

  row
}

fn long_runs(turns: [u8]) -> Int {
  [0, 1, 2].count(at => turns[at] != 0 and turns[at] == turns[at + 1] == turns[at + 2])
}

test "the runs are counted right whoever the neighbors are" {
  (owner, taker, far_before, far_after) = (each(0..4), each(0..4), each(0..5), each(0..5))
  near = [
    row_of_marks(_ => far_before),
    row_of_marks(lane => lane % 5),
    row_of_marks(_ => owner),
    row_of_marks(lane => lane / 5 % 5),
    row_of_marks(_ => far_after),
  ]
  for lane, count in count_runs(near, row_of_marks(_ => taker)) {
    var turns = near.map(row => row[lane])
    before = long_runs(turns)
    turns[padding] = mark_of(taker)
    expect count == no_more_runs + long_runs(turns) - before
  }
}

test "the charts agree when the tilts are wide, narrow, or one and then the other" {
  (credit, is_narrow_at_first, is_narrow_at_last) =
    each((18_000, true, true), (23_400, false, true), (40_000, false, false))
  puzzle = Puzzle.of(
    samples.twins(
      "chore cat daily;" + "credit Ann {credit};credit Ben {-credit}",
      "score cat 1",
      "score cat 2",
    )
  )
  board = Board.of(puzzle) else panic("the puzzle fits")
  settings = Settings { seed: 1, searches: 1, tries: 1 }
  (start, end) = (Group.new(puzzle, board, 1, 0), anneal(puzzle, board, settings, 0))
  expect (start.tilts.narrow_steps(board) >= shortest_stretch) == is_narrow_at_first
  expect (end.tilts.narrow_steps(board) >= shortest_stretch) == is_narrow_at_last
  expect_same_charts(puzzle)
}

import ./samples

fn anneal_in_lanes(puzzle: Puzzle, settings: Settings, first: Size) -> List<Owners> {
  anneal(puzzle, Board.of(puzzle) else panic("the puzzle fits"), settings, first)
}

fn anneal_plainly(puzzle: Puzzle, settings: Settings, first: Size) -> List<Owners> {
  List.filled_by(lane_count, lane => plain.anneal(puzzle, settings, first + lane))
}

test "each lane ends with the plain search's chart" (home_seed: u64, seed: u64, first: u16) {
  puzzle = Puzzle.of(samples.any_household(home_seed))
  settings = Settings { seed, searches: 1, tries: 1 }
  expect anneal_in_lanes(puzzle, settings, first) == anneal_plainly(puzzle, settings, first)
}

test "the float trick gives the plain allowance for every draw" {
  temperature = each(temperatures[0], temperatures[20], 1, 0)
  for high in 0..1 << 16 {
    roll = u32(high << 16) | 0xabcd
    expect half_allowance(roll, i32(temperature)) == annealing.allowance(roll, temperature) / 2
  }
}

fn puzzle_with_credit(credit: Int) -> Puzzle {
  Puzzle.of(
    samples.parse(
      "sibling Ann born 2010-01-01;sibling Ben born 2010-01-01;chore cat 1 2 3 4;chore mow 1;"
        + "credit Ann {credit};credit Ben {-credit}",
      ["sheet Ann;score cat 1;score mow 9", "sheet Ben;score cat 2;score mow 7"],
    )
  )
}

test "the charts agree at the largest credit that fits in a lane" {
  sign = each(1, -1)  // The twins' scores differ, so each direction has its own limit.
  var largest = 0
  for bit in reverse 0..29 {
    if Board.of(puzzle_with_credit(sign * (largest + (1 << bit)))) is not none {
      largest += 1 << bit
    }
  }

  expect 1_000_000 < largest < 2_000_000
  puzzle = puzzle_with_credit(sign * largest)
  settings = Settings { seed: 1, searches: 1, tries: 1 }
  expect anneal_in_lanes(puzzle, settings, 0) == anneal_plainly(puzzle, settings, 0)
}

import ./household { Household }
import ./opening { Opening }
import ./puzzle { Owner }
import ./samples

fn cost_without_runs(puzzle: Puzzle, owners: [Owner?]) -> Int {
  turns = List.filled_by(owners.size, at => puzzle.is_in_long_run(owners, at))
  puzzle.cost(owners) - long_run_cost * turns.count(is_long => is_long)
}

test "the tables say just what each move does to the tilts and the cost" (seed: u64, extra: i8) {
  home = samples.any_household(seed)
  var siblings = home.siblings
  siblings[0].credit += extra  // This makes the total odd as often as it's even.
  puzzle = Puzzle.of(Household { ..home, siblings })
  board = Board.of(puzzle) else panic("a sample fits")
  start = plain.Search.dealt(puzzle, Opening.of(seed, 0)).chart
  tilts = tilts_of(start.balances)
  for position, at in puzzle.open_slots() {
    moves = board.moves[board.open_slots[position].moves]
    owner = start.owners[at] else panic("the slot is open")
    for choice in 0..puzzle.slots[at].terms.candidates.size - 1 {
      move = move_number(owner, choice)
      var owners = copy start.owners, half = Int(moves.fixed_costs[move])
      owners[at] = Owner(moves.takers_by_key[key_of(owner, choice)].trailing_zeros())
      swings = [
        i16.wrap(moves.first_two_swings[move]),
        i16(moves.first_two_swings[move] >> 16),
        i16(moves.third_swings[move] >> 16),
      ]
      for pair, moved in tilts_of(puzzle.balances(owners)) {
        expect moved == tilts[pair] + swings[pair]
        half += tilts[pair] * swings[pair]
      }

      expect 2 * half == cost_without_runs(puzzle, owners) - cost_without_runs(puzzle, start.owners)
    }
  }
}

test "jobs that have the same terms share their moves" {
  home = samples.twins(
    "chore cat daily;chore mow sat",
    "score cat 1;score mow 9",
    "score cat 2;score mow 7",
  )
  board = Board.of(Puzzle.of(home)) else panic("a sample fits")
  expect board.open_slots.size == 32 and board.moves.size == 2
}

test "a swing that's too wide for 16 bits is refused, even though every cost would fit" {
  score = samples.largest(14, tried => {
    Board.of(Puzzle.of(samples.with_wide_swings(tried))) is not none
  })

  board = Board.of(Puzzle.of(samples.with_wide_swings(score))) else panic("it's the last that fits")

  // The widest is what Cleo and Dev pay together, so it's even.
  expect board.moves[0].first_two_swings.map(both => Int(i16.wrap(both))).max() == 32_766

  too_wide = Puzzle.of(samples.with_wide_swings(score + 1))
  expect fits_in_lanes(too_wide) and Board.of(too_wide) is none
}

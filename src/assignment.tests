import random
import ./amounts { squares }
import ./opening { Opening }
import ./plain { Search }
import ./samples

test "a reassignment's work and balances are just what it adds to the chart's cost" (seed: u64) {
  puzzle = Puzzle.of(samples.any_household(seed))
  var chart = Search.dealt(puzzle, Opening.of(seed, 0)).chart, rng = random.new(seed)
  for _ in 0..30 {
    at = rng.choice(puzzle.open_slots()) else return
    taker = rng.choice(puzzle.slots[at].terms.candidates) else panic("the slot is open")
    work = puzzle.work(chart.owners)
    added = chart.reassign(puzzle, at, taker)
    expect puzzle.cost(chart.owners) == work + added + squares(chart.balances)
  }
}

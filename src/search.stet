// Runs many independent searches on all cores, and keeps the best chart.
import parallel
import ./annealing { Settings }
import ./chart { Chart }
import ./household { Household }
import ./lanes
import ./moves { Board }
import ./plain
import ./puzzle { Owners, Puzzle, widen }
import ./vectors { lane_count }

const parallel_parts = 64

type Found { cost: Int, owners: Owners }

// Both versions give the same chart.
pub type Version = lanes | plain

pub fn best_chart(home: Household, settings: Settings, version: Version = :lanes) -> Chart {
  puzzle = Puzzle.of(home)
  board = if version is :lanes { Board.of(puzzle) } else { none }
  nothing: Found? = none
  best = parallel.fold(
    Int(settings.searches).ceil_div(lane_count),
    parallel_parts,
    nothing,
    (edit best, group) => run_group(edit best, puzzle, board, settings, group * lane_count),
    (edit best, take later) => keep_better(edit best, later),
  )

  found = best else panic("there's at least one search")
  Chart.of(home, widen(found.owners))
    else panic("a search only gives a job to one of its candidates")
}

// Runs the searches from number `first` on. The last group may have spare lanes.
fn run_group(edit best: Found?, puzzle: Puzzle, board: Board?, settings: Settings, first: Size) {
  group = board.map(laid_out => lanes.anneal(puzzle, laid_out, settings, first))
  for lane in 0..min(lane_count, settings.searches - first) {
    owners =
      group.map(done => done.chart(puzzle, lane)) else plain.anneal(puzzle, settings, first + lane)
    keep_better(edit best, Found { cost: puzzle.cost(owners), owners })
  }
}

// A tie goes to the earlier search, so the result doesn't depend on how the work was divided.
fn keep_better(edit best: Found?, take later: Found?) {
  challenger = later else return
  if best is some(earlier) and earlier.cost <= challenger.cost { return }
  best = challenger
}

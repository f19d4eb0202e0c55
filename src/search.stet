// Runs many independent searches on all cores, and keeps the best chart.
import parallel
import ./annealing { Settings }
import ./chart { Chart }
import ./household { Household }
import ./lanes
import ./moves { Board }
import ./plain
import ./puzzle { Owners, Puzzle, widen }
import ./vectors { lane_count }

const parallel_parts = 64

type Found { cost: Int, owners: Owners }

// Both versions give the same chart.
pub type Version = lanes | plain

pub fn best_chart(home: Household, settings: Settings, version: Version = :lanes) -> Chart {
  puzzle = Puzzle.of(home)
  board = if version is :lanes { Board.of(puzzle) } else { none }
  batch_size = if board is none { 1 } else { lane_count }
  nothing: Found? = none
  best = parallel.fold(
    Int(settings.searches).ceil_div(batch_size),
    parallel_parts,
    nothing,
    (edit best, batch) => run_batch(edit best, puzzle, board, settings, batch * batch_size),
    (edit best, take later) => keep_better(edit best, later),
  )

  found = best else panic("there's at least one search")
  Chart.of(home, widen(found.owners))
    else panic("a search only gives a job to one of its candidates")
}

// Runs the plain search with number `first`, or a group from there on. The last may have spare
// lanes.
fn run_batch(edit best: Found?, puzzle: Puzzle, board: Board?, settings: Settings, first: Size) {
  proved require if board is some(laid_out) { laid_out.is_of(puzzle) }

  if board is some(laid_out) {
    group = lanes.anneal(puzzle, laid_out, settings, u32(first))
    for lane in 0..min(lane_count, settings.searches - first) {
      keep_better(edit best, Found.of(puzzle, group.chart(puzzle, lane)))
    }
  } else {
    keep_better(edit best, Found.of(puzzle, plain.anneal(puzzle, settings, first)))
  }
}

fn Found.of(puzzle: Puzzle, take owners: Owners) -> Found {
  Found { cost: puzzle.cost(owners), owners }
}

// A tie goes to the earlier search, so the result doesn't depend on how the work was divided.
fn keep_better(edit best: Found?, take later: Found?) {
  challenger = later else return
  if best is some(earlier) and earlier.cost <= challenger.cost { return }
  best = challenger
}

// Runs many independent searches on all cores, and keeps the best chart.
import parallel
import ./annealing { Settings }
import ./chart { Chart }
import ./household { Household }
import ./plain
import ./puzzle { Owners, Puzzle }

const parallel_parts = 64

type Found { cost: Int, owners: Owners }

pub fn best_chart(home: Household, settings: Settings) -> Chart {
  puzzle = Puzzle.of(home)
  nothing: Found? = none
  best = parallel.fold(
    settings.searches,
    parallel_parts,
    nothing,
    (edit best, number) => {
      owners = plain.anneal(puzzle, settings, number)
      keep_better(edit best, Found { cost: puzzle.cost(owners), owners })
    },
    (edit best, take later) => keep_better(edit best, later),
  )

  found = best else panic("there's at least one search")
  Chart.of(home, found.owners) else panic("a search only gives a job to one of its candidates")
}

// A tie goes to the earlier search, so the result doesn't depend on how the work was divided.
fn keep_better(edit best: Found?, take later: Found?) {
  challenger = later else return
  if best is some(earlier) and earlier.cost <= challenger.cost { return }
  best = challenger
}

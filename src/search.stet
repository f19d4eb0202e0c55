// Finds a chart in two stages. Many independent searches run on all cores, and the cheapest of
// their charts is kept. Then handovers.stet improves that by the credits that will really be
// printed.
part proofs/search

import parallel
import ./amounts { sum_of_squares }
import ./annealing { Count, Settings }
import ./chart { Chart }
import ./charting { chart_of, honors_keepers, keeps_the_past }
import ./credits
import ./earlier { Earlier }
import ./handovers { printed_cost }
import ./household { Household }
import ./lanes
import ./loudness { is_louder }
import ./model { outcome }
import ./moves { Board }
import ./plain
import ./prices { Terms, has_terms }
import ./puzzle { Owners, Puzzle, cost_of, is_valid }
import ./vectors { lane_count }

const parallel_parts = 64

type Found { cost: Int, owners: Owners }

// Both versions give the same chart.
pub type Version = lanes | plain

pub fn best_chart(
  home: Household,
  settings: Settings,
  version: Version = :lanes,
  earlier: Earlier = Earlier {},
) -> Chart {
  spec whole = Puzzle.of(home, earlier)
  spec searched = chart_of(home, earlier, whole, cheapest_owners(whole, settings, version))
  proved require earlier.fits(home)
  claim Chart.of never returned none
  claim result.home == home, keeps_the_past(earlier, result), honors_keepers(earlier, result)

  // It's the searches' cheapest chart, or else cheaper than that by the printed credits.
  claim result == searched
    or printed_cost(whole, result, credits.of(result))
      < printed_cost(whole, searched, credits.of(searched))

  // And those are no less even.
  claim sum_of_squares(credits.of(result)) <= sum_of_squares(credits.of(searched))

  puzzle = Puzzle.of(home, earlier)
  handovers.improve(home, earlier, puzzle, cheapest_owners(puzzle, settings, version))
}

// Returns the first of the cheapest of the searches' charts, which doesn't depend on the version.
fn cheapest_owners(puzzle: Puzzle, settings: Settings, version: Version) -> Owners {
  spec number = winner(puzzle, settings, 0, settings.searches)
  claim result == outcome(puzzle, settings, number), is_valid(puzzle, result)

  proof model.outcome_is_valid(puzzle, settings, number)
  best_owners(puzzle, if version is :lanes { Board.of(puzzle) } else { none }, settings)
}

// Returns whether `best_chart` has to use the plain version, even if it's asked for the lanes.
pub fn is_too_large_for_lanes(home: Household, earlier: Earlier = Earlier {}) -> Bool {
  Board.of(Puzzle.of(home, earlier)) is none
}

// The number of the search, from `first` up to `end`, whose chart is the first of the cheapest.
pub spec fn winner(puzzle: Puzzle, settings: Settings, first: u32, end: u32) -> u32 {
  require first < end
  claim first <= result < end
  claim every other in first..end {
    final_cost(puzzle, settings, result) <= final_cost(puzzle, settings, other)
  }

  claim every other in first..result {
    final_cost(puzzle, settings, result) < final_cost(puzzle, settings, other)
  }

  last = end - 1
  if first == last { return last }
  earlier = winner(puzzle, settings, first, last)
  if final_cost(puzzle, settings, earlier) <= final_cost(puzzle, settings, last) {
    earlier
  } else {
    last
  }
}

pub spec fn final_cost(puzzle: Puzzle, settings: Settings, number: u32) -> Int {
  cost_of(puzzle, outcome(puzzle, settings, number))
}

pub proof fn versions_agree(home: Household, settings: Settings, earlier: Earlier) {
  require earlier.fits(home)
  require best_chart(home, settings, :lanes, earlier) returns _,
    best_chart(home, settings, :plain, earlier) returns _
  claim best_chart(home, settings, :lanes, earlier) == best_chart(home, settings, :plain, earlier)
}

// Nobody gets a lighter month by multiplying all of their scores.
pub proof fn loudness_gains_nothing(
  modest: Household,
  loud: Household,
  factors: [Int],
  settings: Settings,
  version: Version,
  earlier: Earlier,
) {
  spec (first, second) =
    (best_chart(modest, settings, version, earlier), best_chart(loud, settings, version, earlier))

  require is_louder(modest, loud, factors), earlier.fits(modest), earlier.fits(loud)
  require best_chart(modest, settings, version, earlier) returns _,
    best_chart(loud, settings, version, earlier) returns _
  require Puzzle.of(modest, earlier) returns _, Puzzle.of(loud, earlier) returns _

  claim first.entries == second.entries

  puzzle = Puzzle.of(modest, earlier)
  same_puzzle(modest, loud, factors, earlier, puzzle, Puzzle.of(loud, earlier))
  handovers.ignore_loudness(
    modest,
    loud,
    factors,
    earlier,
    puzzle,
    cheapest_owners(puzzle, settings, version),
  )
}

// Shares the searches out among the cores, in whole groups if there's a board.
fn best_owners(puzzle: Puzzle, board: Board?, settings: Settings) -> Owners {
  proved require if board is some(laid_out) { laid_out.is_of(puzzle) }
  claim result == outcome(puzzle, settings, winner(puzzle, settings, 0, settings.searches))

  batch_size = if board is none { 1 } else { lane_count }
  starts = divide(settings.searches, batch_size)
  parts = parallel.filled_by(
    starts.size - 1,
    at => run(puzzle, board, settings, starts[at], starts[at + 1]),
  )
  var best: Found? = none
  for at, later in parts {
    // So far, it's the winner of all the searches before this part's.
    invariant is_best(puzzle, settings, 0, starts[at], best)

    proof winners_join(puzzle, settings, 0, starts[at], starts[at + 1], best, later)
    keep_better(edit best, later)
  }

  found = best else panic("there's at least one search")
  found.owners
}

// Returns the number of each part's first search, and then `count`.
fn divide(count: Count, batch_size: Int) -> List<u32> {
  require 1 <= batch_size <= lane_count
  claim result.size > 1 and result[0] == 0 and result[result.size - 1] == count
  claim every at in 1..result.size { result[at - 1] <= result[at] }

  batch_count = Int(count).ceil_div(batch_size)
  part_count = min(batch_count, parallel_parts)
  List.filled_by(part_count + 1, at => u32(min(at * batch_count / part_count * batch_size, count)))
}

// Runs the searches from number `first` up to `end`. The last group may have spare lanes.
fn run(puzzle: Puzzle, board: Board?, settings: Settings, first: u32, end: u32) -> Found? {
  proved require if board is some(laid_out) { laid_out.is_of(puzzle) }
  proved require first <= end
  claim is_best(puzzle, settings, first, end, result)

  var best: Found? = none, next = first
  while next < end {
    invariant first <= next <= end, is_best(puzzle, settings, first, next, best)

    if board is some(laid_out) {
      group = lanes.anneal(puzzle, laid_out, settings, next)
      spec group_start = next
      for lane in 0..min(lane_count, Int(end - next)) {
        invariant next == group_start + lane, is_best(puzzle, settings, first, next, best)

        found = Found.of(puzzle, group.chart(puzzle, lane))
        keep_better(edit best, found)
        next += 1
      }
    } else {
      found = Found.of(puzzle, plain.anneal(puzzle, settings, next))
      keep_better(edit best, found)
      next += 1
    }
  }

  best
}

spec fn is_best(puzzle: Puzzle, settings: Settings, first: u32, end: u32, best: Found?) -> Bool {
  found = best else return first == end
  first < end
    and found.owners == outcome(puzzle, settings, winner(puzzle, settings, first, end))
    and found.cost == cost_of(puzzle, found.owners)
}

fn Found.of(puzzle: Puzzle, take owners: Owners) -> Found {
  Found { cost: puzzle.cost(owners), owners }
}

// A tie goes to the earlier search, so the result doesn't depend on how the work was divided.
fn keep_better(edit best: Found?, take later: Found?) {
  claim best == better_of(old best, later)

  challenger = later else return
  if best is some(earlier) and earlier.cost <= challenger.cost { return }
  best = challenger
}

spec fn better_of(earlier: Found?, later: Found?) -> Found? {
  (some(first), some(second)) = (earlier, later) else return earlier else later
  if second.cost < first.cost { later } else { earlier }
}

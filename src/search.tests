import ./household { Chore, Who }
import ./puzzle { Owner, widen }
import ./samples

fn owners_of(chart: Chart) -> Owners {
  chart.entries.map(entry => entry.owner.map(who => Owner(who)))
}

// Tries every chart that begins with `owners`.
fn lowest_cost(puzzle: Puzzle, owners: Owners) -> Int {
  slot = puzzle.slots.get(owners.size) else return puzzle.cost(owners)
  costs = slot.terms.candidates.map(who => lowest_cost(puzzle, owners + [Owner(who)]))
  costs.min() else lowest_cost(puzzle, owners + [none])
}

test "it finds the very best chart of a few jobs, new or mended" {
  seed = u64(each(0..25))
  drawn = samples.any_household(seed)
  whole = each(drawn, samples.with_keepers(drawn, seed))
  chores = whole.chores.map(chore => Chore {
    ..chore,
    dates: chore.dates.first_items(1 + 4 / whole.chores.size),
  })

  home = Household { ..whole, chores }
  earlier = if each(false, true) { samples.any_earlier(home, seed) } else { Earlier {} }
  puzzle = Puzzle.of(home, earlier)
  owners = cheapest_owners(puzzle, Settings { seed: 1, searches: 32, tries: 2 }, :lanes)
  expect puzzle.cost(owners) == lowest_cost(puzzle, [])
}

test "it keeps the first of the searches with the lowest cost" (seed: u64, extra: u8) {
  home = samples.any_household(seed)
  puzzle = Puzzle.of(home)
  settings = Settings { seed, searches: 1 + u32(extra % 140), tries: 1 }
  charts = List.filled_by(settings.searches, number => plain.anneal(puzzle, settings, number))
  best = charts.min_by(owners => puzzle.cost(owners))
  for version in Version.all { expect cheapest_owners(puzzle, settings, version) == best }
}

const quick = Settings { seed: 1, searches: 16, tries: 2 }

fn twins_with_cat(lines: Str) -> Household { samples.twins(lines, "score cat 1", "score cat 1") }

fn jobs_of(chart: Chart, who: Who) -> Int { chart.entries.count(entry => entry.owner == who) }

test "each twin gets the chore that they mind less" {
  home = samples.twins(
    "chore cat 1 2;chore mow 1 2",
    "score cat 1;score mow 9",
    "score cat 900;score mow 100",
  )
  expect owners_of(best_chart(home, quick)) == [0, 0, 1, 1]
}

test "but not for a long run" {
  home = samples.twins(
    "chore cat mon tue;chore mow mon tue",
    "score cat 4;score mow 6",
    "score cat 6;score mow 4",
  )
  chart = best_chart(home, quick)
  expect not Puzzle.of(home).is_in_long_run(owners_of(chart), each(0..16))
  expect jobs_of(chart, 0) == 8
}

test "last month's credit is paid back" {
  home = twins_with_cat("chore cat 1 2 3 4 5 6 7 8 9 10;credit Ann 100;credit Ben -100")
  expect jobs_of(best_chart(home, quick), 0) == 4
}

test "a credit that's too large for the lanes is left to the plain version" {
  credit = each(6_000_000, 20_000_000, 1_000_000_000)
  home = twins_with_cat("chore cat 1 2 3 4;credit Ann {credit};credit Ben {-credit}")
  expect Board.of(Puzzle.of(home)) is none
  expect owners_of(best_chart(home, quick)) == [1, 1, 1, 1]
}

test "so is a score that's too lopsided for them" {
  home = each(samples.with_steep_costs(1_000_000), samples.with_wide_swings(10_000))
  expect Board.of(Puzzle.of(home)) is none
  expect owners_of(best_chart(home, quick)) == owners_of(best_chart(home, quick, :plain))
}

test "a mend keeps the days that are over, and both versions agree on the rest" (seed: u64) {
  home = samples.any_household(seed)
  earlier = samples.any_earlier(home, seed)
  settings = Settings { seed, searches: 5, tries: 1 }
  chart = best_chart(home, settings, :lanes, earlier)
  expect chart == best_chart(home, settings, :plain, earlier)
  for entry in chart.entries {
    expect entry.job.date.day > earlier.after or entry.owner == earlier.owner_of(home, entry.job)
  }
}

test "the days to come make up for those that are over, and carry on their runs" {
  home = twins_with_cat("chore cat 1 2 3 4")
  earlier = Earlier { owners: samples.turns("cat", [0, 0, 0, 1]), after: 2 }
  expect owners_of(best_chart(home, quick, :lanes, earlier)) == [0, 0, 1, 1]
}

test "a job changes hands only if that saves more than it costs" {
  // Moving a job saves 400 for each point of Ann's credit, less 20,000, and costs 19,200.
  (credit, jobs) = each((97, 1), (99, 0))
  home = twins_with_cat("chore cat 1 2;credit Ann {credit};credit Ben {-credit}")
  earlier = Earlier { owners: samples.turns("cat", [0, 1]) }
  expect jobs_of(best_chart(home, quick, :lanes, earlier), 0) == jobs
}

test "a keeper gets every turn, whatever the credits and however long the run" {
  credit = each(0, 900, 1_000_000_000)
  home = twins_with_cat("chore cat daily;keeps Ann cat;credit Ann {credit};credit Ben {-credit}")
  expect jobs_of(best_chart(home, quick, each(Version.all)), 0) == 28
}

test "a kept job is like any other while its keeper is too young or away" {
  home = samples.parse(
    "{samples.twin_lines};sibling Cleo born 2017-02-03;chore cat 1 2 3 4 5 6 7 age 10;keeps Cleo cat",
    [
      "sheet Ann;score cat 1;away 2027-02-01;away 2027-02-06",
      "sheet Ben;score cat 1;away 2027-02-02;away 2027-02-06",
      "sheet Cleo;score cat 1;away 2027-02-05 to 2027-02-06",
    ],
  )
  expect Puzzle.of(home).slots.map(slot => slot.terms.candidates)
    == [[1], [0], [2], [2], [0, 1], [], [2]]
  owners = owners_of(best_chart(home, quick))
  expect owners == [1, 0, 2, 2, 0, none, 2] or owners == [1, 0, 2, 2, 1, none, 2]
}

test "a mend gives a keeper just the turns that are to come" {
  home = twins_with_cat("chore cat 1 2 3 4 5;keeps Ben cat")
  earlier = Earlier { owners: samples.turns("cat", [0, 1, 0, 0]), after: 3 }
  expect owners_of(best_chart(home, quick, :lanes, earlier)) == [0, 1, 0, 1, 1]
}

test "both versions give a keeper each coming job that they can do" (seed: u64, is_mend: Bool) {
  home = samples.with_keepers(samples.any_household(seed), seed)
  earlier = if is_mend { samples.any_earlier(home, seed) } else { Earlier {} }
  settings = Settings { seed, searches: 5, tries: 1 }
  chart = best_chart(home, settings, :lanes, earlier)
  expect chart == best_chart(home, settings, :plain, earlier)
  for entry in chart.entries {
    if entry.job.date.day <= earlier.after {
      expect entry.owner == earlier.owner_of(home, entry.job)
    } else if home.chores[entry.job.chore].keeper is some(keeper) {
      expect (entry.owner == keeper) == home.siblings[keeper].can_do(entry.job)
    }
  }
}

// Returns the sum of the squares of the credits that a chart prints, and its whole cost by those.
fn as_printed(home: Household, puzzle: Puzzle, owners: Owners) -> (Int, Int) {
  chart = samples.chart(home, widen(owners))
  squares = credits.of(chart).sum(credit => credit * credit)
  work = puzzle.cost(owners) - puzzle.balances(owners).sum(balance => balance * balance)
  (squares, squares + work)
}

// Gives `taker` each of the jobs that they may have, among those that are picked.
fn given(puzzle: Puzzle, owners: Owners, taker: Who, is_picked: fn(Int) -> Bool) -> Owners {
  List.filled_by(owners.size, at => {
    is_given = is_picked(at) and puzzle.slots[at].terms.candidates.has(taker)
    if is_given { Owner(taker) } else { owners[at] }
  })
}

test "by the printed credits, no job or chore is much better off with someone else" {
  seed = u64(each(0..300))
  drawn = each(samples.any_household(seed), samples.with_small_child(seed))
  home = if seed % 3 == 1 { samples.with_keepers(drawn, seed) } else { drawn }
  earlier = if seed % 4 == 3 { samples.any_earlier(home, seed) } else { Earlier {} }
  puzzle = Puzzle.of(home, earlier)
  owners = owners_of(best_chart(home, quick, :lanes, earlier))
  var rivals = List<Owners>()
  for taker in 0..home.siblings.size {
    for job in puzzle.open_slots() { rivals.push(given(puzzle, owners, taker, at => at == job)) }
    for chore in 0..home.chores.size {
      rivals.push(given(puzzle, owners, taker, at => puzzle.slots[at].chore == chore))
    }
  }

  (squares, cost) = as_printed(home, puzzle, owners)
  for rival in rivals {
    (rival_squares, rival_cost) = as_printed(home, puzzle, rival)
    if rival_squares <= squares and rival_cost < cost {
      expect 100 * cost <= 105 * rival_cost and squares - rival_squares < 200 * 200
    }
  }
}

test "handovers never leave a chart less even or dearer than the searches did" (seed: u64) {
  drawn = each(samples.any_household(seed), samples.with_small_child(seed))
  home = each(drawn, samples.with_keepers(drawn, seed))
  earlier = if seed % 2 == 1 { samples.any_earlier(home, seed) } else { Earlier {} }
  puzzle = Puzzle.of(home, earlier)
  searched = cheapest_owners(puzzle, quick, :lanes)
  owners = owners_of(best_chart(home, quick, :lanes, earlier))
  (before, after) = (as_printed(home, puzzle, searched), as_printed(home, puzzle, owners))
  expect owners == searched or (after.0 <= before.0 and after.1 < before.1)
}

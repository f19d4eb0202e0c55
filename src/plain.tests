import ./chart { Chart }
import ./earlier { Earlier }
import ./opening { Leaning }
import ./puzzle { widen }
import ./samples

test "any candidate but the owner can be chosen to take a slot" {
  takers = [0, 0x5556, 0xffff].map(roll => Int(choose_taker([0, 1, 2, 3], 1, u32(roll))))
  expect takers == [0, 3, 2]
}

test "a search ends with a chart that follows the rules" (seed: u64) {
  home = samples.any_household(seed)
  owners = anneal(Puzzle.of(home), Settings { seed, searches: 1, tries: 1 }, 0)
  expect Chart.of(home, widen(owners)) is not none
}

// Looks at those of the first 256 searches that lean this way.
fn owners_of_first_job(puzzle: Puzzle, leaning: Leaning) -> Owners {
  openings = List.filled_by(256, number => Opening.of(1, number))
  openings
    .filter(opening => opening.leaning == leaning)
    .map(opening => Search.dealt(puzzle, opening).chart.owners[0])
}

test "searches differ on who starts with a job, and seldom pick someone who hates it" {
  home = samples.parse(
    ["Ann", "Ben", "Cleo"].map(name => "sibling {name} born 2010-01-01;").join("")
      + "chore drain 1;chore cat daily",
    [
      "sheet Ann;score drain 100;score cat 1",
      "sheet Ben;score drain 1;score cat 2",
      "sheet Cleo;score drain 2;score cat 2",
    ],
  )
  puzzle = Puzzle.of(home)
  (usual, contrary) =
    (owners_of_first_job(puzzle, :minds_least), owners_of_first_job(puzzle, :minds_most))
  expect not usual.has(0) and usual.has(1) and usual.has(2)
  expect contrary.size == 32 and contrary.all(owner => owner == 0)
}

test "in a mend, some searches start with a hated job where it was, and some don't" {
  home = samples.twins(
    "chore drain 1;chore cat daily",
    "score drain 100;score cat 1",
    "score drain 1;score cat 2",
  )
  puzzle = Puzzle.of(home, Earlier { owners: samples.turns("drain", [0]) })
  owners = owners_of_first_job(puzzle, :minds_least)
  expect 100 < owners.count(owner => owner == 0) < 156
}

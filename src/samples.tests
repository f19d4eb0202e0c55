// Households for the other modules' tests.
import random
import time { Date, YearMonth }
import ./chart { Chart }
import ./earlier { After, Earlier, JobName, Table, name_of }
import ./household { Absence, Chore, Household, Score, Sibling, Who }
import ./input

// Reads a household in February 2027, from text in which `;` stands for the end of a line.
pub fn parse(household_text: Str, sheets: [Str]) -> Household {
  input.parse(
    file("month 2027-02;{household_text}"),
    sheets.map(text => file(text)),
  ) catch mistake {
    panic("a sample is valid: {mistake.message}")
  }
}

fn file(text: Str) -> input.File { input.File { name: "sample", text: text.replace(";", "\n") } }

// Ann and Ben are both old enough for anything. Their sheets are given without the first line.
pub fn twins(household_text: Str, ann: Str, ben: Str) -> Household {
  parse("{twin_lines};{household_text}", ["sheet Ann;{ann}", "sheet Ben;{ben}"])
}

pub const twin_lines = "sibling Ann born 2010-01-01;sibling Ben born 2010-01-01"

// The cat comes up on the 1st to the 3rd, and mowing, which Ben is too young for, on the 1st and
// the 2nd. Ann is away on the 2nd, and both are on the 3rd.
pub fn only_ann_mows() -> Household {
  parse(
    "sibling Ann born 2010-01-01;sibling Ben born 2020-01-01;chore cat 1 2 3;chore mow 1 2 age 14",
    [
      "sheet Ann;score cat 2;score mow 6;away 2027-02-02 to 2027-02-03",
      "sheet Ben;score cat 10;score mow 15;away 2027-02-03",
    ],
  )
}

// Takes owners that are known to follow the rules.
pub fn chart(home: Household, owners: [Who?]) -> Chart {
  Chart.of(home, owners) else panic("a sample chart follows the rules")
}

fn date(year: Int, day: Int) -> Date { Date.of(year, 2, day) else panic("a day in February") }

// A small household whose jobs all fall in one week, so that absences, birthdays and ages matter.
pub fn any_household(seed: u64) -> Household {
  var rng = random.new(seed)
  var chores = List<Chore>(), siblings = List<Sibling>()
  for index in 0..rng.below(5) {
    var dates = List<Date>()
    for day in 1..=7 {
      if rng.below(3) > 0 { dates.push(date(2027, day)) }
    }

    chores.push(Chore { name: "chore{index}", dates, min_age: u8(4 * rng.below(4)) })
  }

  for name in ["Ann", "Ben", "Cleo", "Dev"][..1 + min(rng.below(6), 3)] {
    first = 1 + rng.below(12)
    away = [Absence { first: date(2027, first), last: date(2027, first + rng.below(8)) }]
    born = date(2027 - 4 * (1 + rng.below(4)), 1 + rng.below(7))
    var scores = List<Score>()
    for _ in chores {
      scores.push(Score(if rng.below(9) == 0 { 1000 } else { rng.below(10) }))
    }

    siblings.push(Sibling { name, born, away, scores, credit: 150 * (rng.below(5) - 2) })
  }

  Household { month: YearMonth { year: 2027, month: 2 }, siblings, chores }
}

// The youngest can only do the first chore, which is too little, so refunds are common.
pub fn with_small_child(seed: u64) -> Household {
  var rng = random.stream(seed, 3)
  var house = "chore chore0 1 2 3", sheets = List<Text>()
  for index in 1..6 {
    house.add(";chore chore{index} 1 2 3 age {8 + 4 * rng.below(2)}")
  }

  for (name, year) in [("Ann", 2011), ("Ben", 2018), ("Cleo", 2023)] {
    house.add(";sibling {name} born {year}-01-01")
    var sheet = "sheet {name}"
    for index in 0..6 { sheet.add(";score chore{index} {1 + rng.below(10)}") }
    sheets.push(sheet)
  }

  parse(house, sheets.map(sheet => sheet[..]))
}

// About half of the chores get a keeper, who may be away or too young.
pub fn with_keepers(home: Household, seed: u64) -> Household {
  var rng = random.stream(seed, 2), chores = home.chores
  for edit chore in chores {
    if rng.below(2) == 0 { chore.keeper = Who(rng.below(home.siblings.size)) }
  }

  Household { ..home, chores }
}

// An earlier chart of the week that `any_household` uses. Its jobs to come may have any owner, or
// none.
pub fn any_earlier(home: Household, seed: u64) -> Earlier {
  var rng = random.stream(seed, 1)
  var earlier = Earlier { after: After(rng.below(8)) }
  everyone = List.filled_by(home.siblings.size, who => Who(who))
  for job in home.jobs() {
    owner = if earlier.is_over(job.date.day) {
      rng.choice(everyone.filter(who => home.siblings[who].can_do(job)))
    } else {
      everyone.get(rng.below(everyone.size + 1))
    }

    if owner is some(who) { earlier.owners[name_of(home, job)] = who }
  }

  earlier
}

// Takes a chore's owners from the 1st on.
pub fn turns(chore: Str, owners: [Who]) -> Table {
  Map.of_pairs(List.filled_by(owners.size, at => (JobName { day: at + 1, chore }, owners[at])))
}

// Ann scores the drain `score`, and all else 1. Hundreds of chores that only she can do make that
// worth up to 58,000 points, without giving a search many jobs to try.
fn lopsided(score: Int, credits: Str, first_day_count: Int) -> Household {
  later_days = List.filled_by(27, day => "{day + 2}").join(" ")
  names = List.filled_by(20 + first_day_count, index => "chore{index}")
  var text = "sibling Ann born 2010-01-01;sibling Ben born 2021-01-01;sibling Cleo born 2015-01-01;"
    + "sibling Dev born 2015-01-01;{credits};chore drain 1"
  var scores = ""
  for index, name in names {
    text.add(
      if index < 20 { ";chore {name} {later_days} age 14" } else { ";chore {name} 1 age 10" }
    )
    scores.add(";score {name} 1")
  }

  parse(text, [
    "sheet Ann;score drain {score}{scores}",
    "sheet Ben;score drain 0{scores}",
    "sheet Cleo;score drain 1{scores}",
    "sheet Dev;score drain 1{scores}",
  ])
}

// As the score grows, this one's costs outgrow 32 bits while its swings still fit in 16.
pub fn with_steep_costs(score: Int) -> Household { lopsided(score, "", 3) }

// This one's swings are the first to overflow, since its credits keep the balances near 0.
pub fn with_wide_swings(score: Int) -> Household {
  lopsided(score, "credit Ann -16600;credit Ben 1000;credit Cleo 7800;credit Dev 7800", 24)
}

// Bisects for the largest number below `1 << bits` that passes.
pub fn largest(bits: Int, passes: fn(Int) -> Bool) -> Int {
  var found = 0
  for bit in reverse 0..bits {
    if passes(found + (1 << bit)) { found += 1 << bit }
  }

  found
}

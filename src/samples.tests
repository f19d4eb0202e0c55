// Households for the other modules' tests.
import random
import time { Date, YearMonth }
import ./household { Absence, Chore, Household, Score, Sibling }
import ./input

// Reads a household in February 2027, from text in which `;` stands for the end of a line.
pub fn parse(household_text: Str, sheets: [Str]) -> Household {
  input.parse(
    file("month 2027-02;{household_text}"),
    sheets.map(text => file(text)),
  ) catch mistake {
    panic("a sample is valid: {mistake.message}")
  }
}

fn file(text: Str) -> input.File { input.File { name: "sample", text: text.replace(";", "\n") } }

fn date(year: Int, day: Int) -> Date { Date.of(year, 2, day) else panic("a day in February") }

// A small household whose jobs all fall in one week, so that absences, birthdays and ages matter.
pub fn any_household(seed: u64) -> Household {
  var rng = random.new(seed)
  var chores = List<Chore>(), siblings = List<Sibling>()
  for index in 0..rng.below(5) {
    var dates = List<Date>()
    for day in 1..=7 {
      if rng.below(3) > 0 { dates.push(date(2027, day)) }
    }

    chores.push(Chore { name: "chore{index}", dates, min_age: u8(4 * rng.below(4)) })
  }

  for name in ["Ann", "Ben", "Cleo", "Dev"][..1 + min(rng.below(6), 3)] {
    first = 1 + rng.below(12)
    away = [Absence { first: date(2027, first), last: date(2027, first + rng.below(8)) }]
    born = date(2027 - 4 * (1 + rng.below(4)), 1 + rng.below(7))
    var scores = List<Score>()
    for _ in chores {
      scores.push(Score(if rng.below(9) == 0 { 1000 } else { rng.below(10) }))
    }

    siblings.push(Sibling { name, born, away, scores, credit: 150 * (rng.below(5) - 2) })
  }

  Household { month: YearMonth { year: 2027, month: 2 }, siblings, chores }
}

import random
import ./annealing { Settings }
import ./chart { Chart }
import ./earlier { name_of }
import ./samples
import ./search

fn small_chart() -> Chart {
  home = samples.twins(
    "chore cat 1 2;chore mow 1",
    "score cat 1;score mow 1;away 2027-02-02",
    "score cat 1;score mow 1",
  )
  samples.chart(home, [0, 1, 0])
}

fn printed() -> Text { report.text(small_chart()) }

fn parse_text(text: Str) -> Table { parse(File { name: "old", text }, small_chart().home) }

fn message(text: Str) -> Text {
  _ = parse_text(text) catch mistake { return mistake.message }
  "accepted"
}

const odd_names: List<Text> = ["a,", ",", "--", "Mon", "1", "皿洗い", "\u{200b}", "a\u{a0}\u{a0}b"]

test "a printed chart reads back as it was, whatever the names" (seed: u64, first: u8) {
  sample = samples.any_household(seed)
  var chores = sample.chores, siblings = sample.siblings
  for at, edit chore in chores { chore.name = odd_names[(Int(first) + at) % odd_names.size] }
  siblings[0].name = odd_names[first / 32]
  home = Household { ..sample, chores, siblings }
  chart = search.best_chart(home, Settings { seed, searches: 1, tries: 1 }, :plain)
  owners = parse(File { name: "old", text: report.text(chart) }, home)
  expect owners.size == chart.entries.count(entry => entry.owner is not none)
  for entry in chart.entries { expect owners.get(name_of(home, entry.job)) == entry.owner }
}

test "only the title and the table count" {
  table = printed().cut_text("\n\n").0
  text = each(
    "{table}",
    "{table}\nOn the fridge",
    "{table}\n\nMon  1  cat  -",
    "chores: this will be slow\n{printed()}",
    "\u{feff}{printed().replace("\n", " \r\n")}",
    printed().replace("  ", "     "),
  )
  expect parse_text(text) == Map.of_pairs([
    (JobName { day: 1, chore: "cat" }, 0),
    (JobName { day: 1, chore: "mow" }, 0),
    (JobName { day: 2, chore: "cat" }, 1),
  ])
}

test "mistakes in a saved chart" {
  last_row = "Sun 28  -         -\n"
  for (right, wrong, expected) in [
    ("Chores", "Jobs", "there's no chart in it"),
    ("Loads", "Chores for February 2027\nLoads", "there's more than one chart in it"),
    ("February", "March", "its title isn't `Chores for February 2027`"),
    ("2027", "2038", "its title isn't `Chores for February 2027`"),
    ("Ann       Ben", "Ben       Ann", "its table's columns aren't `Day Ann Ben`"),
    ("Ann       Ben", "Ann", "its table's columns aren't `Day Ann Ben`"),
    ("Ann       Ben", "Ann  Ben  Cleo", "its table's columns aren't `Day Ann Ben`"),
    (last_row, "", "its table stops before day 28"),
    (last_row, "Sun 28  -\n", "its table has no whole row for day 28"),
    (last_row, "Sun 28  -  -  -\n", "its table has no whole row for day 28"),
    (last_row, "Sun 28  -  -\nMon 29  -  -\n", "its table goes on past the month's last day"),
    ("Wed  3", "Wed 31", "its table has no whole row for day 3"),
    ("Wed  3", "Wed 03", "its table has no whole row for day 3"),
    ("Wed  3", "Wed\nWed  3", "its table has no whole row for day 3"),
    ("Wed  3", "Wed is bin day\nWed  3", "its table has no whole row for day 3"),
    ("Wed  3", "Wednesday  3", "its table stops before day 3"),
    ("Wed  3", "Thu  3", "its table has no whole row for day 3"),
    ("cat, mow", "cat mow", "its table has no whole row for day 1"),
    ("cat, mow", "cat, cat", "cat on day 1 is in its table twice"),
    ("(away)", "cat", "cat on day 2 is in its table twice"),
  ] {
    expect message(printed().replace(right, wrong)) == "old: {expected}"
  }

  expect message("Chores for February 2027") == "old: its table is missing"
}

test "a damaged chart is read or refused, and never panics" (position: u16, damage: Text) {
  text = printed()
  at = Int(position) % text.size
  _ = message("{text[..at]}{damage}{text[at + 1..]}")
}

test "a note may begin like a title or a row" {
  (table, rest) = printed().cut_text("\n\n")
  (above, below, last) = each(
    ("Chores for the kids - keep on the fridge", "Sun cream is in the hall", ""),
    ("", "", "Chores for Grandma are paid extra."),
    ("Chores for May", "Mon 1 March is Grandma's visit", "Chores for March 2027 will follow."),
  )
  noted = "{above}\n{table}\n{below}\n\n{rest else ""}{last}\n"
  expect parse_text(noted) == parse_text(printed())
}

// Returns a line that begins as a title or a row does, but strays into prose before it is one.
fn any_note(edit rng: random.Rng) -> Text {
  (month, weekday) = (time.month_names[rng.below(12)], report.weekdays[rng.below(7)])
  (year, day) = (rng.below(10_000), rng.below(40))
  starts: List<Text> = [
    "Chores for",
    "Chores for {month}",
    "Chores for {year}",
    "Chores for Grandma {year}",
    "Chores for {month} {year}",
    "{weekday}",
    "{weekday} {day}",
    "{weekday}  {day}",
  ]
  endings = [".", "th", ":  cat  -", " cream", " will follow", " and 2  of them", " -1"]
  "{starts[rng.below(starts.size)]}{endings[rng.below(endings.size)]}"
}

test "no notes before the title or after the table change what's read" (seed: u64) {
  var rng = random.new(seed), lines = printed().lines().map(line => "{line}")
  table_size = 2 + 28
  for _ in 0..3 {
    lines.insert(rng.between(table_size, lines.size), any_note(edit rng))
  }

  lines.insert(table_size, any_note(edit rng))
  lines.insert(0, any_note(edit rng))
  expect parse_text(lines.join("\n")) == parse_text(printed())
}

test "any second title or extra row is refused" (year: u16, day: u8) {
  table = printed().cut_text("\n\n").0
  title = "Chores for {time.month_names[day % 12]} {year % 10_000}"
  for text in ["{title}\n{table}", "{table}\n{title}", "{printed()}{title}"] {
    expect message(text) == "old: there's more than one chart in it"
  }

  row = "{report.weekdays[year % 7]} {"{day}".pad_start(2)}  {each("cat  -", "-")}"
  expect message("{table}\n{row}") == "old: its table goes on past the month's last day"
}

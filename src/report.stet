// Words a chart for the fridge door. It shows totals, and never lists anybody's scores.
// saved.stet reads the title and the table of days back.
import time { Date, YearMonth }
import unicode
import ./changes
import ./chart { Chart, Entry }
import ./credits
import ./earlier { JobName }
import ./household { Who }
import ./mending { Mend }
import ./prices
import ./trades { Wish }

pub const weekdays: [Str; 7] = ["Mon", "Tue", "Wed", "Thu", "Fri", "Sat", "Sun"]

pub fn text(chart: Chart, mend: Mend? = none) -> Text {
  sections = [
    calendar(chart),
    flagged(chart),
    mend.map(mended => missed(mended)) else "",
    mend.map(mended => changed(chart, mended)) else "",
    loads(chart),
    views(chart),
    wishes(chart),
    credit_lines(chart),
  ]
  sections.filter(section => not section.is_empty()).join("\n")
}

fn calendar(chart: Chart) -> Text {
  home = chart.home
  var rows: List<List<Text>> = [["Day"] + home.siblings.map(sibling => sibling.name)]
  for date in household.days_of(home.month) {
    rows.push([day_label(date)] + List.filled_by(home.siblings.size, who => cell(chart, who, date)))
  }

  "{title(home.month)}\n{unicode.format_table(rows, [])}"
}

pub const title_start = "Chores for "

pub fn title(month: YearMonth) -> Text {
  "{title_start}{time.month_names[month.month - 1]} {month.year}"
}

fn cell(chart: Chart, who: Who, date: Date) -> Text {
  entries = chart.entries.filter(entry => entry.owner == who and entry.job.date == date)
  if not entries.is_empty() {
    return entries.map(entry => chore_name(chart, entry)).join(", ")
  }

  if chart.home.siblings[who].is_away_on(date) { "(away)" } else { "-" }
}

pub fn is_empty_cell(words: Str) -> Bool { words is "(away)" | "-" }

fn flagged(chart: Chart) -> Text {
  entries = chart.entries.filter(entry => entry.owner is none).sorted_by(entry => entry.job.date)
  if entries.is_empty() { return "" }
  var rows = List<List<Text>>()
  for entry in entries {
    is_house_empty = chart.home.siblings.all(sibling => sibling.is_away_on(entry.job.date))
    reason = if is_house_empty { "everyone is away" } else { "nobody at home is old enough" }
    rows.push([day_label(entry.job.date), chore_name(chart, entry), reason])
  }

  "Flagged: nobody can do these\n{unicode.format_table(rows, [])}"
}

fn missed(mend: Mend) -> Text {
  if mend.missed.is_empty() { return "" }
  rows = mend.missed.sorted().map(job => job_cells(mend.home.month, job))
  "Missed\n{unicode.format_table(rows, [])}"
}

fn changed(chart: Chart, mend: Mend) -> Text {
  found = changes.since(mend.earlier, chart)
  if found.is_empty() { return "No job changes hands.\n" }
  var rows = List<List<Text>>()
  for change in found.sorted_by(change => change.job) {
    hands = "{owner_name(chart, change.from)} to {owner_name(chart, change.to)}"
    rows.push(job_cells(chart.home.month, change.job) + [hands])
  }

  "Changes\n{unicode.format_table(rows, [])}"
}

fn job_cells(month: YearMonth, job: JobName) -> List<Text> {
  [day_label(month.first_day().with_day(job.day)), job.chore]
}

fn owner_name(chart: Chart, owner: Who?) -> Text {
  if owner is some(who) { chart.home.siblings[who].name } else { "nobody" }
}

fn loads(chart: Chart) -> Text {
  days = household.days_of(chart.home.month)
  var rows: List<List<Text>> = [["Name", "Days home", "Jobs", "Load", "Out of", "Part"]]
  for who, sibling in chart.home.siblings {
    load = chart.load(who, who)
    whole = List.filled_by(chart.home.siblings.size, owner => chart.load(owner, who)).sum()
    rows.push([
      sibling.name,
      "{days.count(date => not sibling.is_away_on(date))}",
      "{chart.entries.count(entry => entry.owner == who)}",
      "{load}",
      "{whole}",
      if whole == 0 { "-" } else { "{(200 * load + whole) / (2 * whole)}%" },
    ])
  }

  columns = unicode.format_table(rows, [:left, :right, :right, :right, :right, :right])
  "Loads, each by that person's own scores\n{columns}"
}

fn views(chart: Chart) -> Text {
  siblings = chart.home.siblings
  var rows: List<List<Text>> = [["To"] + siblings.map(sibling => "{sibling.name}'s")]
  for judge, sibling in siblings {
    rows.push([sibling.name] + List.filled_by(siblings.size, who => "{chart.load(who, judge)}"))
  }

  columns = unicode.format_table(rows, [:left, :right, :right, :right, :right])
  "How heavy each list looks\n{columns}"
}

fn wishes(chart: Chart) -> Text {
  found = trades.wishes(chart)
  if found.is_empty() { return "Nobody would want to trade lists.\n" }
  var section = "Who would want to trade\n"
  for wish in found {
    (name, other) = (chart.home.siblings[wish.who].name, chart.home.siblings[wish.other].name)
    saving = chart.load(wish.who, wish.who) - chart.load(wish.other, wish.who)
    section.add("{name} would rather have {other}'s list, which looks {saving} lighter")
    if found.has(Wish { who: wish.other, other: wish.who }) {
      section.add(", and {other} wants to swap too")
    }

    blocked = trades.blocked_jobs(chart, wish)
    if blocked > 0 {
      section.add(", but age or absence ties down {blocked.with_noun("job", "jobs")}")
    }

    section.add(".\n")
  }

  section
}

// These lines are in the format of the household's file, so they can be pasted into next month's.
fn credit_lines(chart: Chart) -> Text {
  balances = credits.of(chart)
  var section = "Credits for next month (an average job is {prices.average_job} points)\n"
  for who, sibling in chart.home.siblings { section.add("credit {sibling.name} {balances[who]}\n") }
  section
}

fn day_label(date: Date) -> Text { "{weekdays[date.weekday() - 1]} {"{date.day}".pad_start(2)}" }

fn chore_name(chart: Chart, entry: Entry) -> Text { chart.home.chores[entry.job.chore].name }

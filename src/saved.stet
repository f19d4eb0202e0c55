// Reads back the title and the table of days from an earlier run's saved output.
import time { Date }
import ./earlier { JobName, Table }
import ./household { Household }
import ./input { File }
import ./report

// The table has to be for this household's month and siblings, but may have other chores.
pub fn parse(file: File, home: Household) -> Table {
  lines = file.texts().map(line => line.trim())
  start = lines.find_where(is_title) else fail file.mistake("there's no chart in it")
  if lines.count(is_title) > 1 { fail file.mistake("there's more than one chart in it") }
  if lines[start] != report.title(home.month) {
    fail file.mistake("its title isn't `{report.title(home.month)}`")
  }

  names = home.siblings.map(sibling => sibling.name).join(" ")
  header = lines.get(start + 1) else fail file.mistake("its table is missing")
  if header.words().list().join(" ") != "Day {names}" {
    fail file.mistake("its table's columns aren't `Day {names}`")
  }

  rest = lines[start + 2..]
  rows = rest[..rest.find_where(line => not begins_with_weekday(line)) else rest.size]
  var owners: Table = Map()
  dates = household.days_of(home.month)
  for at, date in dates {
    row = rows.get(at) else fail file.mistake("its table stops before day {date.day}")
    cells = parse_row(row, date, home.siblings.size)
      else fail file.mistake("its table has no whole row for day {date.day}")
    for who, chores in cells {
      for chore in chores {
        if owners.put(JobName { day: date.day, chore }, who) is not none {
          fail file.mistake("{chore} on day {date.day} is in its table twice")
        }
      }
    }
  }

  if rows.get(dates.size) is some(line) and is_row(line) {
    fail file.mistake("its table goes on past the month's last day")
  }

  owners
}

// A note may begin like a title, so the whole line has to be one.
fn is_title(line: Str) -> Bool {
  rest = line.strip_prefix(report.title_start) else return false
  [month, year] = rest.words().list() else return false
  time.month_names.has(month) and is_number(year)
}

fn begins_with_weekday(line: Str) -> Bool { report.weekdays.has(line.cut(' ').0) }

// Tells a row from a note, given that the line begins with a weekday.
fn is_row(line: Str) -> Bool {
  (_, some(after_weekday)) = line.cut(' ') else return false
  (day, cells) = after_weekday.trim_start().cut_text("  ")
  is_number(day) and cells is not none
}

fn is_number(word: Str) -> Bool {
  not word.is_empty() and word.bytes.all(byte => byte.is_digit())
}

// Returns the chores in each sibling's cell. Names have no spaces, so two in a row end a cell, and
// a name may end with a comma of its own.
fn parse_row(row: Str, date: Date, sibling_count: Int) -> List<List<Str>>? {
  after_weekday = try row.strip_prefix(report.weekdays[date.weekday() - 1])
  cells = try after_weekday.trim_start().strip_prefix("{date.day}  ")
  var parsed = List<List<Str>>()
  for cell in cells.split_text("  ").map(padded => padded.trim()) {
    if cell.is_empty() { continue }
    chores = if report.is_empty_cell(cell) { [] } else { cell.split_text(", ") }
    if chores.any(chore => chore.words().count() != 1) { return none }
    parsed.push(chores)
  }

  if parsed.size == sibling_count { parsed } else { none }
}

// Reads back the title and the table of days from an earlier run's saved output.
import time { Date, YearMonth }
import ./earlier { JobName, Table }
import ./household { Household }
import ./input { File }
import ./report

// The table has to be for this household's month and siblings, but may have other chores.
pub fn parse(file: File, home: Household) -> Table {
  lines = file.texts().map(line => line.trim())
  title_at = find_title(file, lines, home.month)
  check_header(file, lines.get(title_at + 1), home)
  read_days(file, lines[title_at + 2..], home)
}

fn find_title(file: File, lines: [Str], month: YearMonth) -> Int {
  at = lines.find_where(is_title) else fail file.mistake("there's no chart in it")
  if lines.count(is_title) > 1 { fail file.mistake("there's more than one chart in it") }
  title = report.title(month)
  if lines[at] != title { fail file.mistake("its title isn't `{title}`") }
  at
}

// A note may begin like a title, so the whole line has to be one.
fn is_title(line: Str) -> Bool {
  rest = line.strip_prefix(report.title_start) else return false
  [month, year] = rest.words().list() else return false
  time.month_names.has(month) and is_number(year)
}

fn check_header(file: File, line: Str?, home: Household) {
  header = line else fail file.mistake("its table is missing")
  names = home.siblings.map(sibling => sibling.name).join(" ")
  if header.words().list().join(" ") != "Day {names}" {
    fail file.mistake("its table's columns aren't `Day {names}`")
  }
}

// `lines` have to begin with a row for each day, and the next one can't be a row.
fn read_days(file: File, lines: [Str], home: Household) -> Table {
  var owners: Table = Map()
  dates = household.days_of(home.month)
  for at, date in dates {
    for who, chores in read_day(file, shape_of(lines.get(at)), date, home.siblings.size) {
      for chore in chores {
        if owners.put(JobName { day: date.day, chore }, who) is not none {
          fail file.mistake("{chore} on day {date.day} is in its table twice")
        }
      }
    }
  }

  if shape_of(lines.get(dates.size)) is :row(_) {
    fail file.mistake("its table goes on past the month's last day")
  }

  owners
}

// Returns the chores in each sibling's cell.
fn read_day(file: File, shape: Shape, date: Date, sibling_count: Int) -> List<List<Str>> {
  if shape is :no_row { fail file.mistake("its table stops before day {date.day}") }
  if shape is :row(row) and row.is_for(date) and row.chores() is some(cells) {
    if cells.size == sibling_count { return cells }
  }

  fail file.mistake("its table has no whole row for day {date.day}")
}

// A row begins with a weekday as the table writes it, a number and two spaces.
type Row { weekday: Str, day: Str, cells: Str }

type Shape =
  | row(Row)
  | almost_a_row  // It only has the weekday, so it's damaged if it's in the table, or else a note.
  | no_row

// `line` is none past the end of the file.
fn shape_of(line: Str?) -> Shape {
  (weekday, rest) = (line else return :no_row).cut(' ')
  if not report.weekdays.has(weekday) { return :no_row }
  (day, some(cells)) = (rest else "").trim_start().cut_text("  ") else return :almost_a_row
  if is_number(day) { :row(Row { weekday, day, cells }) } else { :almost_a_row }
}

fn Row.is_for(self, date: Date) -> Bool {
  @weekday == report.weekdays[date.weekday() - 1] and @day == "{date.day}"
}

// Returns the chores in each cell, or none if one isn't a list of names. Names have no spaces, so
// two in a row end a cell, and a name may end with a comma of its own.
fn Row.chores(self) -> List<List<Str>>? {
  var parsed = List<List<Str>>()
  for cell in @cells.split_text("  ").map(padded => padded.trim()) {
    if cell.is_empty() { continue }
    chores = if report.is_empty_cell(cell) { [] } else { cell.split_text(", ") }
    if chores.any(chore => chore.words().count() != 1) { return none }
    parsed.push(chores)
  }

  parsed
}

fn is_number(word: Str) -> Bool {
  not word.is_empty() and word.bytes.all(byte => byte.is_digit())
}

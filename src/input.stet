// Reads the household's file, and the sheet that each sibling fills in. README.md has their format.
import time { Date, YearMonth }
import unicode
import ./earlier { After, Corrections, JobName }
import ./household { Absence, Chore, Credit, Household, Score, Sibling, Who, max_siblings }
import ./report

const weekdays: List<Text> = ["mon", "tue", "wed", "thu", "fri", "sat", "sun"]

pub data File { name: Text, text: Text }

// The message begins with the file's name, and the line's number if one line is at fault.
pub data Mistake { message: Text }

// A line that says something, without its comment.
type Line { place: Text, words: List<Str> }

fn Line.mistake(self, message: Str) -> Mistake { Mistake { message: "{@place}: {message}" } }

pub fn File.mistake(self, message: Str) -> Mistake { Mistake { message: "{@name}: {message}" } }

// Returns the text of every line.
pub fn File.texts(self) -> List<Str> {
  @text.lines().flat_map(text => unicode.split_where(text, is_line_break))
}

fn File.lines(self) -> List<Line> {
  var lines = List<Line>()
  for index, text in @texts() {
    words = text.cut('#').0.words().list()
    if not words.is_empty() { lines.push(Line { place: "{@name}:{index + 1}", words }) }
  }

  lines
}

// An editor may show any of these as the end of a line, besides LF and CR LF. If a comment ran on
// past one, it would hide the next line.
fn is_line_break(char: Char) -> Bool {
  char is '\r' | '\u{b}' | '\u{c}' | '\u{85}' | '\u{2028}' | '\u{2029}'
}

pub fn parse(file: File, sheets: [File]) -> Household {
  parse_with_corrections(file, sheets, none).0
}

// `after` is none unless a chart is being mended, and then there can't be any corrections.
pub fn parse_with_corrections(
  file: File,
  sheets: [File],
  after: After?,
) -> (Household, Corrections) {
  var draft = parse_household(file, after), has_sheet = Set<Text>()
  for sheet in sheets {
    lines = sheet.lines()
    title = lines.first() else fail sheet.mistake("the sheet is empty")
    ["sheet", name] = title.words else fail title.mistake("a sheet begins with `sheet NAME`")
    who = draft.find_sibling(title, name)
    if not has_sheet.add(name) { fail title.mistake("{name} has two sheets") }
    fill_in(edit draft.siblings[who], draft.chores, sheet, lines[1..])
  }

  for sibling in draft.siblings {
    if not has_sheet.has(sibling.name) { fail file.mistake("{sibling.name} has no sheet") }
  }

  (
    Household { month: draft.month, siblings: draft.siblings, chores: draft.chores },
    draft.corrections,
  )
}

// A household whose siblings may not have their scores yet.
type Draft {
  month: YearMonth,
  after: After?,
  siblings: List<Sibling> = [],
  chores: List<Chore> = [],
  corrections: Corrections = Map(),
}

fn parse_household(file: File, after: After?) -> Draft {
  lines = file.lines()
  title = lines.first() else fail file.mistake("the household's file is empty")
  ["month", month_text] =
    title.words else fail title.mistake("the household's file begins with `month YYYY-MM`")
  month = YearMonth.parse(month_text) else fail title.mistake("{month_text} isn't a month")

  var draft = Draft { month, after }, has_credit = Set<Text>()
  for line in lines[1..] {
    match line.words {
      ["sibling", name, "born", born] => draft.add_sibling(line, name, born)
      ["sibling", ..] => fail line.mistake("expected `sibling NAME born YYYY-MM-DD`")
      ["chore", name, ..] => draft.add_chore(line, name, line.words[2..])
      ["credit", name, points] => {
        if not has_credit.add(name) { fail line.mistake("{name} has two credits") }
        draft.set_credit(line, name, points)
      }
      ["keeps", name, chore] => draft.set_keeper(line, name, chore)
      ["keeps", ..] => fail line.mistake("expected `keeps NAME CHORE`")
      ["did", name, chore, _, ..] => {
        draft.correct(line, chore, line.words[3..], Who(draft.find_sibling(line, name)))
      }
      ["did", ..] => fail line.mistake("expected `did NAME CHORE DAYS`")
      ["missed", chore, _, ..] => draft.correct(line, chore, line.words[2..], none)
      ["missed", ..] => fail line.mistake("expected `missed CHORE DAYS`")
      else => fail line.mistake("expected `sibling`, `chore`, `credit`, `keeps`, `did` or `missed`")
    }
  }

  if draft.siblings.is_empty() { fail file.mistake("there are no siblings") }
  draft
}

fn Draft.find_sibling(self, line: Line, name: Str) -> Int {
  @siblings.find_where(sibling => sibling.name == name)
    else fail line.mistake("no sibling named {name} has been listed")
}

fn Draft.add_sibling(edit self, line: Line, name: Str, born: Str) {
  check_name(line, name, @siblings.any(sibling => sibling.name == name))
  if @siblings.size == max_siblings { fail line.mistake("a chart has at most four siblings") }
  @siblings.push(Sibling { name, born: parse_date(line, born) })
}

fn Draft.set_credit(edit self, line: Line, name: Str, points: Str) {
  who = @find_sibling(line, name)
  @siblings[who].credit = parse_credit(points)
    else fail line.mistake("a credit is a whole number, at most a billion either way")
}

fn Draft.add_chore(edit self, line: Line, name: Str, details: [Str]) {
  check_name(line, name, @chores.any(chore => chore.name == name))
  if report.is_empty_cell(name) {
    fail line.mistake("a chore can't be named {name}, which looks like no job in the chart")
  }

  days = details[..details.find("age") else details.size]
  if days.is_empty() { fail line.mistake("say which days {name} is done on") }
  min_age = match details[days.size..] {
    [] => u8(0)
    [_, age] if age.to_int() is some(years) and 0 <= years <= 255 => u8(years)
    else => fail line.mistake("`age` comes last, with a whole number from 0 to 255")
  }

  var dates = List<Date>()
  for word in days { dates.append(parse_days(line, @month, word)) }
  dates.sort()
  dates.dedup()
  @chores.push(Chore { name, dates, min_age })
}

fn Draft.set_keeper(edit self, line: Line, name: Str, chore_name: Str) {
  who = @find_sibling(line, name)
  edit chore = @chores.first_where(listed => listed.name == chore_name)
    else fail line.mistake("no chore named {chore_name} has been listed")
  if chore.keeper is not none { fail line.mistake("{chore_name} already has a keeper") }
  chore.keeper = Who(who)
}

fn Draft.correct(edit self, line: Line, name: Str, days: [Str], doer: Who?) {
  for word in days {
    job = "{name} on day {word}"
    after = @after else fail line.mistake("{job} can only be settled with --mend")
    chore = @chores.first_where(listed => listed.name == name)
      else fail line.mistake("{job} isn't a job, since no such chore has been listed")
    date = chore.dates.first_where(due => due.day == word.to_int())
      else fail line.mistake("{job} doesn't come up")
    if date.day > after { fail line.mistake("{job} is still to come") }
    key = JobName { day: date.day, chore: name }
    if @corrections.has(key) { fail line.mistake("{job} has already been settled") }
    @corrections[key] = doer
  }
}

fn parse_days(line: Line, month: YearMonth, word: Str) -> List<Date> {
  dates = household.days_of(month)
  if word == "daily" { return dates }
  if weekdays.find_where(name => name == word) is some(index) {
    return dates.filter(date => date.weekday() == index + 1)
  }

  day = word.to_int() else fail line.mistake("{word} isn't `daily`, `mon` to `sun`, or a number")
  [Date.of(month.year, month.month, day) else fail line.mistake("{month} has no day {day}")]
}

fn fill_in(edit sibling: Sibling, chores: [Chore], sheet: File, lines: [Line]) {
  var scores = Map<Text, Score>()
  chore_names = Set.of(chores.map(chore => chore.name))
  for line in lines {
    match line.words {
      ["away", date] => sibling.away.push(parse_absence(line, date, date))
      ["away", first, "to", last] => sibling.away.push(parse_absence(line, first, last))
      ["score", chore, score] => {
        if not chore_names.has(chore) { fail line.mistake("there's no chore named {chore}") }
        if scores.has(chore) { fail line.mistake("{chore} has two scores") }
        scores[chore] = parse_score(score)
          else fail line.mistake("a score is a whole number from 0 to {Score.max_value()}")
      }
      else => fail line.mistake("expected `score CHORE NUMBER`, `away DATE` or `away DATE to DATE`")
    }
  }

  for chore in chores {
    sibling.scores.push(scores.get(chore.name) else fail sheet.mistake("{chore.name} has no score"))
  }
}

fn parse_score(text: Str) -> Score? { Score.of(try text.to_int()) }

fn parse_credit(text: Str) -> Credit? { Credit.of(try text.to_int()) }

fn parse_absence(line: Line, first: Str, last: Str) -> Absence {
  absence = Absence { first: parse_date(line, first), last: parse_date(line, last) }
  if absence.last < absence.first { fail line.mistake("{last} is before {first}") }
  absence
}

fn parse_date(line: Line, text: Str) -> Date {
  Date.parse(text) else fail line.mistake("{text} isn't a date of the form YYYY-MM-DD")
}

fn check_name(line: Line, name: Str, is_taken: Bool) {
  if is_taken { fail line.mistake("{name} is listed twice") }
  if name.char_list().any(char => char.is_unsafe_to_print()) {
    fail line.mistake("a name can't have control characters")
  }
}

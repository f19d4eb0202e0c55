// The usual family of main's tests, and the results that they expect.
import time { YearMonth }
import server/scenarios { CommandResult }
import ./household
import ./main { run }
import ./report
import ./samples

pub const twins = "month 2027-02;{samples.twin_lines};chore cat daily"
pub const twin_sheets: [Str; 2] = ["sheet Ann;score cat 1", "sheet Ben;score cat 50"]
pub const quickly = "--searches 2 --tries 2"

pub fn twins_chart() -> Text { run(twins, twin_sheets, quickly).stdout }

pub fn printed(text: Str) -> CommandResult {
  CommandResult { exit_code: 0, stdout: with_idle_days(text) }
}

pub fn refused(message: Str) -> CommandResult {
  CommandResult { exit_code: 1, stderr: "chores: {message}\n" }
}

// The tests' tables leave out the days on which everyone is home and idle. This puts them back.
pub fn with_idle_days(text: Str) -> Text {
  var lines = text.split('\n').map(line => "{line}")
  var idle_cells = "", previous = ' '
  for char in lines[1]["Day     ".size..].chars {
    idle_cells.push(if char != ' ' and previous == ' ' { '-' } else { ' ' })
    previous = char
  }

  for date in household.days_of(month_of(lines[0])) {
    label = "{report.weekdays[date.weekday() - 1]} {"{date.day}".pad_start(2)}"
    if not (lines.get(date.day + 1) is some(line) and line.starts_with(label)) {
      lines.insert(date.day + 1, "{label}  {idle_cells.trim_end()}")
    }
  }

  lines.join("\n")
}

fn month_of(title: Str) -> YearMonth {
  [_, _, name, year] = title.words().list() else panic("a table begins with its title")
  number = 1 + (time.month_names.find_where(month => month == name) else panic("it names a month"))
  YearMonth.parse("{year}-{number.zero_pad(2)}") else panic("it gives a year")
}

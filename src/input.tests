const house = "month 2027-02\nsibling Ann born 2010-05-14\nchore mow sat\n"
const sheet = "sheet Ann\nscore mow 3\n"

fn parse_texts(household_text: Str, sheets: [Str]) -> Household {
  parse(File { name: "house", text: household_text }, sheets.map(text => File {
    name: "ann",
    text,
  }))
}

fn message(household_text: Str, sheets: [Str]) -> Text {
  _ = parse_texts(household_text, sheets) catch mistake { return mistake.message }
  "accepted"
}

fn day_numbers(schedule: Str) -> List<Int> {
  text = "{house}chore dust {schedule}"
  parse_texts(text, ["{sheet}score dust 1"]).chores[1].dates.map(date => Int(date.day))
}

test "a whole household, with comments and Windows line endings" {
  home = parse_texts(
    "\u{feff}# Ours\r\n{house}\r\nchore oven 15 age 14 # hot\r\ncredit Ann -35\r\n",
    ["sheet Ann\nscore oven 0\nscore mow 9\naway 2027-01-30 to 2027-02-02\naway 2027-02-20"],
  )
  [ann] = home.siblings else panic("one sibling")
  expect "{home.month} {ann.name} {ann.born}" == "2027-02 Ann 2010-05-14"
  expect ann.scores == [9, 0] and ann.credit == -35
  expect ann.away.map(absence => "{absence.first} {absence.last}")
    == ["2027-01-30 2027-02-02", "2027-02-20 2027-02-20"]
  expect home.chores.map(chore => "{chore.name} {chore.min_age}") == ["mow 0", "oven 14"]
}

test "a chore's days come out in order, and once each" {
  expect day_numbers("daily") == List.filled_by(28, index => index + 1)
  expect day_numbers("sun") == [7, 14, 21, 28]
  expect day_numbers("28 mon 8 2 mon") == [1, 2, 8, 15, 22, 28]
}

test "mistakes in the household's file" {
  expect message("", []) == "house: the household's file is empty"
  expect message("chore a 1", []) == "house:1: the household's file begins with `month YYYY-MM`"
  expect message("month 2027-13", []) == "house:1: 2027-13 isn't a month"
  expect message("month 2027-02", []) == "house: there are no siblings"
  for (line, expected) in [
    ("month 2027-03", "expected `sibling`, `chore`, `credit`, `keeps`, `did` or `missed`"),
    ("sibling Ben", "expected `sibling NAME born YYYY-MM-DD`"),
    ("sibling Ann born 2012-01-01", "Ann is listed twice"),
    ("sibling Ben born 2013-02-29", "2013-02-29 isn't a date of the form YYYY-MM-DD"),
    ("chore mow sun", "mow is listed twice"),
    ("chore \u{1b}c sun", "a name can't have control characters"),
    ("chore dust age 3", "say which days dust is done on"),
    ("chore dust 29", "2027-02 has no day 29"),
    ("chore dust often", "often isn't `daily`, `mon` to `sun`, or a number"),
    ("chore dust mon age 3 tue", "`age` comes last, with a whole number from 0 to 255"),
    ("chore dust mon age -1", "`age` comes last, with a whole number from 0 to 255"),
    ("credit Ben 1", "no sibling named Ben has been listed"),
    ("credit Ann 1000000001", "a credit is a whole number, at most a billion either way"),
  ] {
    expect message("{house}{line}", [sheet]) == "house:4: {expected}"
  }

  expect message("{house}credit Ann 1\ncredit Ann 2", [sheet]) == "house:5: Ann has two credits"
  others = ["B", "C", "D", "E"].map(name => "sibling {name} born 2012-01-01\n").join("")
  expect message("{house}{others}", []) == "house:7: a chart has at most four siblings"
}

test "a sibling may have a name that looks like an empty cell" {
  name = each("-", "(away)")
  expect message(house.replace("Ann", name), [sheet.replace("Ann", name)]) == "accepted"
}

test "mistakes in the sheets" {
  expect message(house, []) == "house: Ann has no sheet"
  expect message(house, [""]) == "ann: the sheet is empty"
  expect message(house, [house]) == "ann:1: a sheet begins with `sheet NAME`"
  expect message(house, ["sheet Ben"]) == "ann:1: no sibling named Ben has been listed"
  expect message(house, [sheet, sheet]) == "ann:1: Ann has two sheets"
  expect message(house, ["sheet Ann"]) == "ann: mow has no score"
  expect message(house, ["sheet Ann\nscore mow {each("2.5", "-1", "4294967296", "x")}"])
    == "ann:2: a score is a whole number from 0 to 4294967295"
  for (line, expected) in [
    ("score mow 4", "mow has two scores"),
    ("score dust 4", "there's no chore named dust"),
    ("away 2027-02-03 to 2027-02-02", "2027-02-02 is before 2027-02-03"),
    ("credit Ann 900", "expected `score CHORE NUMBER`, `away DATE` or `away DATE to DATE`"),
  ] {
    expect message(house, ["{sheet}{line}"]) == "ann:3: {expected}"
  }
}

test "damaged input is read or refused, and never panics" (position: u16, damage: Text) {
  text = "{house}chore oven 15 age 14\ncredit Ann 5\nkeeps Ann mow\n@{sheet}score oven 1\naway 2027-02-01"
  at = Int(position) % text.size
  (household_text, sheet_text) = "{text[..at]}{damage}{text[at + 1..]}".cut('@')
  _ = message(household_text, [sheet_text else ""])
}

test "a comment ends at a carriage return or a line separator, and hides no days away" {
  home = parse_texts(house, ["{sheet}# camp{each("\r", "\u{2028}")}away 2027-02-06"])
  expect home.siblings[0].away.map(absence => "{absence.first}") == ["2027-02-06"]
}

// These are all that Unicode counts as ending a line.
const line_endings: List<Text> = [
  "\n",
  "\r\n",
  "\r",
  "\u{b}",
  "\u{c}",
  "\u{85}",
  "\u{2028}",
  "\u{2029}",
]

test "it doesn't matter how each line ends, or whether it has a comment" (choices: [u8; 10]) {
  text =
    "{house}chore oven 15\ncredit Ann 5\n@{sheet}score oven 1\naway 2027-02-01\naway 2027-02-09"
  var varied = ""
  for at, line in text.lines() {
    comment = if choices[at] >= 128 { "# note" } else { "" }
    varied.add("{line}{comment}{line_endings[choices[at] % line_endings.size]}")
  }

  ([plain_house, plain_sheet], [varied_house, varied_sheet]) =
    (text.split('@').list(), varied.split('@').list()) else panic("there are two files")
  expect message(varied_house, ["{varied_sheet}score oven 2"]) == "ann:6: oven has two scores"
  expect parse_texts(varied_house, [varied_sheet]) == parse_texts(plain_house, [plain_sheet])
}

const two_siblings = "{house}sibling Ben born 2012-01-01\n"

test "a sibling may keep several chores" {
  scores = "score mow 1\nscore cat 1\nscore dust 1\nscore fish 1"
  home = parse_texts(
    "{two_siblings}chore cat 1\nkeeps Ben cat\nchore dust 1\nchore fish 1\n"
      + "keeps Ben fish # his own\nkeeps Ann mow",
    ["sheet Ann\n{scores}", "sheet Ben\n{scores}"],
  )
  expect home.chores.map(chore => chore.keeper) == [0, 1, none, 1]
}

test "mistakes in `keeps`" {
  (lines, expected) = each(
    ("keeps Ann mow\nkeeps Ben mow", "6: mow already has a keeper"),
    ("keeps Ann mow\nkeeps Ann mow", "6: mow already has a keeper"),
    ("keeps Ann cat\nchore cat 1", "5: no chore named cat has been listed"),
    ("keeps Zoe mow\nsibling Zoe born 2010-01-01", "5: no sibling named Zoe has been listed"),
    ("keeps", "5: expected `keeps NAME CHORE`"),
    ("keeps Ann", "5: expected `keeps NAME CHORE`"),
    ("chore cat 1\nkeeps Ann mow cat", "6: expected `keeps NAME CHORE`"),
  )
  expect message("{two_siblings}{lines}", []) == "house:{expected}"
}

fn corrections_in(lines: Str, after: After?) -> Corrections {
  file = File { name: "house", text: "{house}{lines}" }
  parse_with_corrections(file, [File { name: "ann", text: sheet }], after).1
}

test "`did` and `missed` each settle one or more days, up to the last that's over" {
  expect corrections_in("did Ann mow 20 6 # really\nmissed mow 13", 20) == Map.of_pairs([
    (JobName { day: 6, chore: "mow" }, some(0)),
    (JobName { day: 13, chore: "mow" }, none),
    (JobName { day: 20, chore: "mow" }, some(0)),
  ])
}

test "mistakes in `did` and `missed`" {
  start = each("did Ann", "missed")
  (lines, expected) = each(
    ("{start} mow 6 20", "4: mow on day 20 is still to come"),
    ("{start} mow 7", "4: mow on day 7 doesn't come up"),
    ("{start} mow 0", "4: mow on day 0 doesn't come up"),
    ("{start} mow 29", "4: mow on day 29 doesn't come up"),
    ("{start} mow sat", "4: mow on day sat doesn't come up"),
    ("{start} mow 6 06", "4: mow on day 06 has already been settled"),
    ("missed mow 6\n{start} mow 6", "5: mow on day 6 has already been settled"),
    ("did Ann mow 6\n{start} mow 6", "5: mow on day 6 has already been settled"),
    (
      "{start} cat 1\nchore cat 1",
      "4: cat on day 1 isn't a job, since no such chore has been listed",
    ),
    ("did Ben mow 6\nsibling Ben born 2010-01-01", "4: no sibling named Ben has been listed"),
    ("did Ann mow", "4: expected `did NAME CHORE DAYS`"),
    ("missed mow", "4: expected `missed CHORE DAYS`"),
  )
  expect corrections_in(lines, 19) fails Mistake { message: "house:{expected}" }
}

test "`did` and `missed` are refused in a new chart" {
  expect message("{house}{each("did Ann", "missed")} mow 6", [sheet])
    == "house:4: mow on day 6 can only be settled with --mend"
}

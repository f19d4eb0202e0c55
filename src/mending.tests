import ./samples { only_ann_mows }

fn table_of(cat: [Who], mow: [Who]) -> Table {
  var owners = samples.turns("cat", cat)
  for name, who in samples.turns("mow", mow) { owners[name] = who }
  owners
}

fn correction(chore: Str, day: Int, doer: Who?) -> Corrections {
  Map.of_pairs([(JobName { day, chore }, doer)])
}

fn message(saved: Table, after: After, corrections: Corrections = Map()) -> Text {
  _ = Mend.of(only_ann_mows(), saved, corrections, after) catch found { return found.message }
  "accepted"
}

test "`did` replaces a job's owner, or gives it one" {
  saved = table_of([0, 1], [0])
  expect Mend.of(only_ann_mows(), saved, correction("cat", 1, 1), 3).earlier.owners
    == table_of([1, 1], [0])
  expect Mend.of(only_ann_mows(), table_of([0], [0]), correction("cat", 2, 1), 3).earlier.owners
    == saved
}

test "a missed job never came up, whoever had it" {
  saved = table_of(each<List<Who>>([0], [0, 0], [0, 1]), [0])
  mend = Mend.of(only_ann_mows(), saved, correction("cat", 2, none), 3)
  expect mend.home.chores.map(chore => chore.dates.map(date => Int(date.day))) == [[1, 3], [1, 2]]
  expect mend.earlier.owners == table_of([0], [0])
  expect mend.missed == [JobName { day: 2, chore: "cat" }]
}

test "a job that's over has to have been done by someone who could, if anyone could" {
  for (saved, day, problem) in [
    (table_of([0, 0], [0]), 2, "cat on day 2 is down to Ann, who was away"),
    (table_of([0, 1], [1]), 1, "mow on day 1 is down to Ben, who was too young"),
    (table_of([0, 1, 1], [0]), 3, "cat on day 3 is down to Ben, who was away"),
    (table_of([0], [0]), 2, "cat on day 2 has no doer, though someone could do it"),
  ] {
    expect message(saved, day) == "{problem}; `did` or `missed` settles it"
    expect message(saved, day - 1) == "accepted"
  }

  expect message(table_of([0, 1], [0]), 3, correction("mow", 1, 1))
    == "mow on day 1 is down to Ben, who was too young; `did` or `missed` settles it"
}

test "a job can be dropped only while it's to come" {
  saved = table_of([0, 1], [0])
  var more = copy saved
  more[JobName { day: 5, chore: each("cat", "gone") }] = 0
  expect message(more, 4) == "accepted"
  expect message(more, 5)
    .ends_with(" on day 5 is in the saved chart and is over, but no longer comes up")
}

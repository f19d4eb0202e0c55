import ./samples { only_ann_mows }

test "of every way to fill in a chart, just those that follow the rules are accepted" {
  choices: List<Who?> = [none, 0, 1, 2]
  owners: List<Who?> = [each(choices), each(choices), each(choices), each(choices), each(choices)]
  expect (Chart.of(only_ann_mows(), owners) is not none)
    == (owners == [0, 1, none, 0, none] or owners == [1, 1, none, 0, none])
}

test "a chart with a job too few or too many is refused" {
  expect Chart.of(only_ann_mows(), [0, 1, none, 0]) is none
  expect Chart.of(only_ann_mows(), [0, 1, none, 0, none, none]) is none
}

test "a chart that gives each job to the first who can do it is accepted" (seed: u64) {
  any_home = samples.any_household(seed)
  var owners = List<Who?>()
  for job in any_home.jobs() {
    owners.push(any_home.siblings.find_where(sibling => sibling.can_do(job)).map(who => Who(who)))
  }

  expect Chart.of(any_home, owners) is not none
}

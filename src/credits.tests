import ./samples

fn credits_of(home: Household, owners: [Who?]) -> BySibling { of(samples.chart(home, owners)) }

test "the doer is paid by whoever is home, on top of last month's credit" {
  home = samples.twins(
    "chore cat 1 2 3;credit Ann -20;credit Ben 20",
    "score cat 1",
    "score cat 7;away 2027-02-03",
  )
  expect credits_of(home, [0, 1, 0]) == [-20, 20, 0, 0]
  expect credits_of(home, [0, 0, 0]) == [80, -80, 0, 0]
}

test "a job that only the oldest can do counts toward an even split" {
  home = samples.parse(
    "sibling Ann born 2010-01-01;sibling Ben born 2020-01-01;chore cat 1;chore mow 1 age 14",
    ["sheet Ann;score cat 1;score mow 1", "sheet Ben;score cat 1;score mow 1"],
  )
  expect credits_of(home, [1, 0]) == [0, 0, 0, 0]
}

test "credit is conserved, and nobody pays for a day away" (seed: u64) {
  home = samples.any_household(seed)
  jobs = home.jobs()
  var owners = List<Who?>()
  for at, job in terms_of(home) {
    owners.push(job.candidates.get(at % max(job.candidates.size, 1)))
    for who, sibling in home.siblings {
      if sibling.away.any(absence => absence.first <= jobs[at].date <= absence.last) {
        expect job.transfers.all(gains => gains[who] == 0)
      }
    }
  }

  expect credits_of(home, owners).sum() == home.siblings.sum(sibling => Int(sibling.credit))
}

test "siblings who do every job that's open to them lose no credit" (seed: u64, team: Team) {
  drawn = samples.any_household(seed)
  home = each(drawn, samples.with_keepers(drawn, seed))
  (jobs, all_terms) = (home.jobs(), terms_of(home))
  owners = List.filled_by(
    jobs.size,
    at => home.keeper_of(jobs[at]) else all_terms[at].candidates.min_by(who => not team[who]),
  )
  balances = credits_of(home, owners)
  var gained = 0
  for who, sibling in home.siblings {
    if team[who] { gained += balances[who] - sibling.credit }
  }

  expect gained >= 0
}

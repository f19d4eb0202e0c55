import ./samples

fn credits_of(home: Household, owners: [Who?]) -> BySibling { credits(samples.chart(home, owners)) }

test "each sibling's average job is worth 100 points" {
  home = samples.twins(
    "chore cat 1 2 3;chore mow 1",
    "score cat 1;score mow 5",
    "score cat 0;score mow 0",
  )
  expect terms_of(home).map(job => job.points[0]) == [50, 50, 50, 250]
  expect terms_of(home).map(job => job.points[1]) == [100, 100, 100, 100]
}

test "the doer is paid by whoever is home, on top of last month's credit" {
  home = samples.twins(
    "chore cat 1 2 3;credit Ann -20;credit Ben 20",
    "score cat 1",
    "score cat 7;away 2027-02-03",
  )
  expect credits_of(home, [0, 1, 0]) == [-20, 20, 0, 0]
  expect credits_of(home, [0, 0, 0]) == [80, -80, 0, 0]
}

test "a job that only the oldest can do counts toward an even split" {
  home = samples.parse(
    "sibling Ann born 2010-01-01;sibling Ben born 2020-01-01;chore cat 1;chore mow 1 age 14",
    ["sheet Ann;score cat 1;score mow 1", "sheet Ben;score cat 1;score mow 1"],
  )
  expect credits_of(home, [1, 0]) == [0, 0, 0, 0]
}

test "a day is split as evenly as ages allow" {
  expect split([8, 8, 8, 8]) == [2400, 2400, 2400, 2400]
  expect split([8, 2, 8, 5]) == [2400, 2400, 2400, 2400]
  expect split([6, 0, 6, 6]) == [2400, 0, 2400, 2400]
  expect split([7, 7, 1, 7]) == [2400, 2400, 1200, 2400]
  expect split([1, 1, 1, 7]) == [400, 400, 400, 7200]
  expect split([0, 0, 0, 0]) == [0, 0, 0, 0]
}

test "a split hands out the whole day, and gives nobody more than they can do" (counts: [u8; 4]) {
  doable = [Int(counts[0]), counts[1], counts[2], counts[3]]
  shares = split(doable)
  expect shares.sum() == (doable.max() else 0) * parts_per_job
  for who in 0..4 {
    expect shares[who] <= doable[who] * parts_per_job and (shares[who] > 0) == (doable[who] > 0)
  }
}

test "credit is conserved, and nobody pays for a day away" (seed: u64) {
  home = samples.any_household(seed)
  jobs = home.jobs()
  var owners = List<Who?>()
  for at, job in terms_of(home) {
    owners.push(job.candidates.get(at % max(job.candidates.size, 1)))
    for who, sibling in home.siblings {
      if sibling.away.any(absence => absence.first <= jobs[at].date <= absence.last) {
        expect job.transfers.all(gains => gains[who] == 0)
      }
    }
  }

  expect credits_of(home, owners).sum() == home.siblings.sum(sibling => Int(sibling.credit))
}

test "multiplying one sibling's scores changes no job's terms" (seed: u64, factor: u16) {
  home = samples.any_household(seed)
  var siblings = home.siblings
  siblings[0].scores = siblings[0].scores.map(score => score * (u32(factor) + 1))
  expect terms_of(Household { ..home, siblings }) == terms_of(home)
}

test "siblings who do every job that's open to them lose no credit" (seed: u64, team: Team) {
  drawn = samples.any_household(seed)
  home = each(drawn, samples.with_keepers(drawn, seed))
  (jobs, all_terms) = (home.jobs(), terms_of(home))
  owners = List.filled_by(
    jobs.size,
    at => home.keeper_of(jobs[at]) else all_terms[at].candidates.min_by(who => not team[who]),
  )
  balances = credits_of(home, owners)
  var gained = 0
  for who, sibling in home.siblings {
    if team[who] { gained += balances[who] - sibling.credit }
  }

  expect gained >= 0
}

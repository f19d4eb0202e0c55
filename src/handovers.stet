// Improves the searches' chart by the credits that will really be printed.
//
// The searches even the balances before refunds, since only those are cheap to follow. After
// refunds, a sibling who seemed to be behind may be ahead, with a job that a small child needs. So
// jobs are then handed over for as long as that's clearly better by the printed credits. No
// handover may make those less even, or it would buy breaks in a child's runs with a debt.
part proofs/handovers

import ./amounts { BySibling, add, squares, sum_of_squares }
import ./assignment { Assignment }
import ./chart { Chart }
import ./charting { chart_of, honors_keepers, keeps_the_past }
import ./credits
import ./earlier { Earlier }
import ./household { Household, Who, max_siblings }
import ./loudness { is_louder }
import ./prices { average_job }
import ./puzzle { Owner, Owners, Puzzle, is_valid }
import ./refunds { Ledger }

// Returns the chart that the searches found, or one that handovers have made better.
pub fn improve(home: Household, earlier: Earlier, puzzle: Puzzle, found: Owners) -> Chart {
  spec first = chart_of(home, earlier, puzzle, found)
  proved require earlier.fits(home), puzzle.is_of(home, earlier), is_valid(puzzle, found)
  claim result.home == home, keeps_the_past(earlier, result), honors_keepers(earlier, result)

  // The printed credits are never less even for it.
  claim sum_of_squares(credits.of(result)) <= sum_of_squares(credits.of(first))

  searched = chart_of(home, earlier, puzzle, found)
  ledger = Ledger.of(searched.entries, credits.refund_terms(searched))
  owners = propose(puzzle, found, ledger)
  if owners == found { return searched }
  proposed = chart_of(home, earlier, puzzle, owners)
  before = Standing.of(puzzle, found, credits.of(searched))
  after = Standing.of(puzzle, owners, credits.of(proposed))
  if after.beats(before) { proposed } else { searched }
}

// A chart's unevenness is the sum of the squares of its printed credits. This cost has those in
// place of the balances.
data Standing { unevenness: Int, cost: Int }

fn Standing.of(puzzle: Puzzle, owners: [Owner?], printed: BySibling) -> Standing {
  claim result.unevenness == sum_of_squares(printed)

  unevenness = squares(printed)
  Standing { unevenness, cost: puzzle.work(owners) + unevenness }
}

fn Standing.beats(self, other: Standing) -> Bool {
  @unevenness <= other.unevenness and @cost < other.cost
}

// Each handover takes the chart farther from what the searches like best, and so makes a mend
// likelier to move jobs when nothing has changed. It has to save 4% of the cost, or as much
// unevenness as that of a sibling who is two jobs out.
fn Standing.is_far_below(self, other: Standing) -> Bool {
  other.cost - @cost > other.cost / 25
    or other.unevenness - @unevenness >= (2 * average_job) * (2 * average_job)
}

// `ledger` is that of the chart that `owners` make. The refunds are only estimated, so the result
// may not really beat that chart.
fn propose(puzzle: Puzzle, take owners: Owners, ledger: Ledger) -> Owners {
  proved require is_valid(puzzle, owners)
  claim is_valid(puzzle, result)

  balances = puzzle.balances(owners)
  standing = Standing.of(puzzle, owners, estimate_credits(puzzle, balances, ledger))
  var draft = Draft { chart: Assignment { owners, balances }, ledger, standing }
  open_slots = puzzle.open_slots()
  loop {
    before = draft.standing

    // In a mend, the searches may have undone the earlier chart's own handovers.
    draft.offer(puzzle, open_slots, at => puzzle.slots[at].holder)

    // Whole chores are offered too, since the first of their jobs may not pay by itself.
    for turns in open_slots.chunks_by(at => puzzle.slots[at].chore) {
      for taker in 0..max_siblings {
        for at in turns { draft.offer(puzzle, [at], _ => taker) }
        draft.offer(puzzle, turns, _ => taker)
      }
    }

    if draft.standing == before { return draft.chart.owners }
  }
}

type Draft { chart: Assignment, ledger: Ledger, standing: Standing }

spec fn Draft.is_sound(self, puzzle: Puzzle) -> Bool {
  @chart.is_sound(puzzle) and is_valid(puzzle, @chart.owners)
}

// Gives each slot to its taker, if they may have it, and keeps all of that or none.
fn Draft.offer(edit self, puzzle: Puzzle, slots: [Size], taker_of: fn(Size) -> Who?) {
  proved require @is_sound(puzzle)
  claim @is_sound(puzzle)

  var given = List<Handover>()
  for at in slots {
    invariant every job in given { job.is_allowed(puzzle) }

    (some(owner), some(to)) = (@chart.owners[at], taker_of(at)) else continue
    if to != owner and puzzle.slots[at].terms.candidates.has(to) {
      given.push(Handover { at, from: owner, to })
    }
  }

  if given.is_empty() { return }

  var added = 0
  for job in given { added += @chart.reassign(puzzle, job.at, job.to) }

  // Most offers add more than even credits could save, and their refunds needn't be worked out.
  if added < @standing.unevenness {
    var ledger = @ledger
    for job in given {
      ledger.enter(puzzle.slots[job.at].terms, job.from, -1)
      ledger.enter(puzzle.slots[job.at].terms, job.to, 1)
    }

    unevenness = squares(estimate_credits(puzzle, @chart.balances, ledger))
    after = Standing {
      unevenness,
      cost: @standing.cost - @standing.unevenness + unevenness + added,
    }

    is_return = given.all(job => puzzle.slots[job.at].holder == job.to)
    if after.beats(@standing) and (is_return or after.is_far_below(@standing)) {
      (@ledger, @standing) = (ledger, after)
      return
    }
  }

  for job in given { _ = @chart.reassign(puzzle, job.at, job.from) }
}

data Handover { at: Size, from: Who, to: Who }

spec fn Handover.is_allowed(self, puzzle: Puzzle) -> Bool {
  @at < puzzle.slots.size
    and puzzle.slots[@at].terms.candidates.has(@from)
    and puzzle.slots[@at].terms.candidates.has(@to)
}

fn estimate_credits(puzzle: Puzzle, balances: BySibling, ledger: Ledger) -> BySibling {
  var earned = balances
  for who in 0..max_siblings { earned[who] -= puzzle.opening_credits[who] }
  add(balances, refunds.gains(ledger.estimate(earned)))
}

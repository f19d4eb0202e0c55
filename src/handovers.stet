// Improves the searches' chart by the credits that will really be printed.
//
// The searches even the balances before refunds, since only those are cheap to follow. After
// refunds, a sibling who seemed to be behind may be ahead, with a job that a small child needs. So
// jobs are then handed over for as long as that's clearly better by the printed credits. No
// handover may make those less even, or it would buy breaks in a child's runs with a debt.
part proofs/handovers

import ./amounts { BySibling, add, squares, sum_of_squares }
import ./assignment { Assignment }
import ./chart { Chart }
import ./charting { chart_of, honors_keepers, keeps_the_past, owners_of }
import ./credits
import ./earlier { Earlier }
import ./household { Household, Who, max_siblings }
import ./loudness { is_louder }
import ./prices { average_job }
import ./puzzle { Owner, Owners, Puzzle, is_valid, work_of }
import ./refunds { Ledger }

// Returns the chart that the searches found, or one that handovers have made better.
pub fn improve(home: Household, earlier: Earlier, puzzle: Puzzle, found: Owners) -> Chart {
  spec first = chart_of(home, earlier, puzzle, found)
  proved require earlier.fits(home), puzzle.is_of(home, earlier), is_valid(puzzle, found)
  claim result.home == home, keeps_the_past(earlier, result), honors_keepers(earlier, result)

  // Handovers are only kept if the chart is cheaper for them, and its credits are no less even.
  claim result == first
    or printed_cost(puzzle, result, credits.of(result))
      < printed_cost(puzzle, first, credits.of(first))
  claim sum_of_squares(credits.of(result)) <= sum_of_squares(credits.of(first))

  searched = chart_of(home, earlier, puzzle, found)
  ledger = Ledger.of(searched.entries, credits.refund_terms(searched))
  owners = propose(puzzle, found, ledger)
  if owners == found { return searched }
  proposed = chart_of(home, earlier, puzzle, owners)
  before = Standing.of(credits.of(searched), puzzle.work(found))
  after = Standing.of(credits.of(proposed), puzzle.work(owners))
  if after.beats(before) { proposed } else { searched }
}

// A chart's cost, with the credits that it prints in place of its balances.
pub spec fn printed_cost(puzzle: Puzzle, finished: Chart, printed: BySibling) -> Int {
  sum_of_squares(printed) + work_of(puzzle, owners_of(finished))
}

// A chart's unevenness is the sum of the squares of its printed credits, and `work` is the rest of
// its cost.
data Standing { unevenness: Int, work: Int }

fn Standing.of(printed: BySibling, work: Int) -> Standing {
  claim result.unevenness == sum_of_squares(printed), result.work == work

  Standing { unevenness: squares(printed), work }
}

fn Standing.cost(self) -> Int { @unevenness + @work }

fn Standing.beats(self, other: Standing) -> Bool {
  @unevenness <= other.unevenness and @cost() < other.cost()
}

// Each handover takes the chart farther from what the searches like best, and so makes a mend
// likelier to move jobs when nothing has changed. It has to save 4% of the cost, or as much
// unevenness as that of a sibling who is two jobs out.
fn Standing.is_far_below(self, other: Standing) -> Bool {
  other.cost() - @cost() > other.cost() / 25
    or other.unevenness - @unevenness >= (2 * average_job) * (2 * average_job)
}

// `ledger` is that of the chart that `owners` make. The refunds are only estimated, so the result
// may not really beat that chart.
fn propose(puzzle: Puzzle, take owners: Owners, take ledger: Ledger) -> Owners {
  proved require is_valid(puzzle, owners)
  claim is_valid(puzzle, result)

  chart = Assignment.of(puzzle, owners)
  books = Books.of(puzzle, ledger, chart.balances, puzzle.work(chart.owners))
  var exchange = Exchange { chart, books }
  open_slots = puzzle.open_slots()
  loop {
    before = exchange.books.standing

    // In a mend, the searches may have undone the earlier chart's own handovers.
    exchange.offer(puzzle, open_slots, at => puzzle.slots[at].holder)

    // Whole chores are offered too, since the first of their jobs may not pay by itself.
    for turns in open_slots.chunks_by(at => puzzle.slots[at].chore) {
      for taker in 0..max_siblings {
        for at in turns { exchange.offer(puzzle, [at], _ => taker) }
        exchange.offer(puzzle, turns, _ => taker)
      }
    }

    if exchange.books.standing == before { return exchange.chart.owners }
  }
}

// A chart whose jobs are being handed over, and the books that go with it.
type Exchange { chart: Assignment, books: Books }

// Gives each slot to its taker, if they may have it, and keeps all of that or none.
fn Exchange.offer(edit self, puzzle: Puzzle, slots: [Size], taker_of: fn(Size) -> Who?) {
  proved require @chart.is_valid(puzzle)
  claim @chart.is_valid(puzzle)

  given = pick(puzzle, @chart.owners, slots, taker_of)
  if given.is_empty() { return }
  added_work = carry_out(edit @chart, puzzle, given)
  if @books.after(puzzle, given, @chart.balances, added_work) is some(books)
      and is_worth_it(puzzle, given, @books.standing, books.standing) {
    @books = books
  } else {
    take_back(edit @chart, puzzle, given)
  }
}

// Any gain will do if the jobs are all going back to their owners in the earlier chart.
fn is_worth_it(puzzle: Puzzle, given: [Handover], before: Standing, after: Standing) -> Bool {
  is_return = given.all(job => puzzle.slots[job.at].holder == job.to)
  after.beats(before) and (is_return or after.is_far_below(before))
}

data Handover { at: Size, from: Who, to: Who }

spec fn are_possible(puzzle: Puzzle, given: [Handover]) -> Bool {
  every job in given {
    job.at < puzzle.slots.size
      and puzzle.slots[job.at].terms.candidates.has(job.from)
      and puzzle.slots[job.at].terms.candidates.has(job.to)
  }
}

// Leaves out the slots that their taker has already, or may not have.
fn pick(
  puzzle: Puzzle,
  owners: [Owner?],
  slots: [Size],
  taker_of: fn(Size) -> Who?,
) -> List<Handover> {
  proved require is_valid(puzzle, owners)
  claim are_possible(puzzle, result)

  var given = List<Handover>()
  for at in slots {
    (some(owner), some(to)) = (owners[at], taker_of(at)) else continue
    if to != owner and puzzle.slots[at].terms.candidates.has(to) {
      given.push(Handover { at, from: owner, to })
    }
  }

  given
}

// Returns how much that added to the cost of the work and the long runs.
fn carry_out(edit current: Assignment, puzzle: Puzzle, given: [Handover]) -> Int {
  proved require current.is_valid(puzzle), are_possible(puzzle, given)
  claim current.is_valid(puzzle)

  var added_work = 0
  for job in given { added_work += current.reassign(puzzle, job.at, job.to) }
  added_work
}

fn take_back(edit current: Assignment, puzzle: Puzzle, given: [Handover]) {
  proved require current.is_valid(puzzle), are_possible(puzzle, given)
  claim current.is_valid(puzzle)

  for job in given { _ = current.reassign(puzzle, job.at, job.from) }
}

// What a chart's refunds go by, and its standing by an estimate of those.
type Books { ledger: Ledger, standing: Standing }

fn Books.of(puzzle: Puzzle, take ledger: Ledger, balances: BySibling, work: Int) -> Books {
  var earned = balances
  for who in 0..max_siblings { earned[who] -= puzzle.opening_credits[who] }
  printed = add(balances, refunds.gains(ledger.estimate(earned)))
  Books { ledger, standing: Standing.of(printed, work) }
}

// Prices some handovers, which leave `balances`. Most add more work than even credits could save,
// and for those it returns none, without working out their refunds.
fn Books.after(
  self,
  puzzle: Puzzle,
  given: [Handover],
  balances: BySibling,
  added_work: Int,
) -> Books? {
  if added_work >= @standing.unevenness { return none }
  var ledger = @ledger
  for job in given {
    ledger.enter(puzzle.slots[job.at].terms, job.from, -1)
    ledger.enter(puzzle.slots[job.at].terms, job.to, 1)
  }

  Books.of(puzzle, ledger, balances, @standing.work + added_work)
}

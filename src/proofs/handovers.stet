// Why multiplying a sibling's scores changes no handover.
part of handovers

pub proof fn ignore_loudness(
  modest: Household,
  loud: Household,
  factors: [Int],
  earlier: Earlier,
  puzzle: Puzzle,
  found: Owners,
) {
  require is_louder(modest, loud, factors), earlier.fits(modest), earlier.fits(loud)
  require puzzle.is_of(modest, earlier), puzzle.is_of(loud, earlier), is_valid(puzzle, found)
  require improve(modest, earlier, puzzle, found) returns _,
    improve(loud, earlier, puzzle, found) returns _

  claim improve(modest, earlier, puzzle, found).entries
    == improve(loud, earlier, puzzle, found).entries

  (first, second) =
    (chart_of(modest, earlier, puzzle, found), chart_of(loud, earlier, puzzle, found))
  prove first.entries == second.entries
  loudness.loudness_changes_no_refund_terms(first, second, factors)
  owners = propose(puzzle, found, Ledger.of(first.entries, credits.refund_terms(first)))
  if owners != found {
    loudness.loudness_changes_no_credits(first, second, factors)
    (quiet, shouted) =
      (chart_of(modest, earlier, puzzle, owners), chart_of(loud, earlier, puzzle, owners))
    prove quiet.entries == shouted.entries
    loudness.loudness_changes_no_credits(quiet, shouted, factors)
  }
}

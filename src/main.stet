// chores HOUSEHOLD SHEET... [--mend FILE --after DAY]
//
// Reads the files, searches for a chart and prints it. Only this module uses ports.
import cli
import io
import system
import ./annealing { Count, Settings }
import ./earlier { After, Earlier }
import ./household { Household }
import ./input
import ./mending { Mend }
import ./report
import ./saved
import ./search

// Searches for a fair chart of a month's chores.
data Options {
  household: cli.File,     // the month, the siblings, the chores and last month's credits
  sheets: List<cli.File>,  // a file for each sibling, with their scores and days away
  seed: u64 = 1,           // another seed gives another chart
  searches: Count = 256,   // how many independent searches to run
  tries: Count = 256,      // how many changes each tries, for each job at each temperature
  plain: Bool,             // search without SIMD, which is slower and gives the same chart
  mend: cli.File?,         // mend the chart in this saved output, and don't make a new one
  after: After?,           // the last day that's over, or 0, for --mend
} where (mend is none) == (after is none), "--mend and --after go together"

Options is cli.Cli {
  household as "HOUSEHOLD", sheets as "SHEET", mend as "--mend FILE", after as "--after DAY"
}

fn read(file: cli.File) -> input.File {
  input.File { name: file.text(), text: io.read_text(file.path()) }
}

// Returns the month to chart, and what a mend starts from if one was asked for.
fn read_month(options: Options) -> (Household, Mend?) {
  (file, sheets) = (read(options.household), options.sheets.map(sheet => read(sheet)))
  (some(path), some(after)) =
    (options.mend, options.after) else return (input.parse(file, sheets), none)

  saved_file = read(path)
  (home, corrections) = input.parse_with_corrections(file, sheets, after)
  if after > home.month.last_day().day {
    fail cli.invalid("chores", "--after is past the month's last day")
  }

  mend = Mend.of(home, saved.parse(saved_file, home), corrections, after)
  (mend.home, mend)
}

fn main() -> u8 {
  options = cli.read<Options>("chores") catch e { return cli.report(e) }
  (home, mend) = read_month(options) catch e {
    return match e {
      input.Mistake(mistake) => io.report(1, "chores: {system.unquoted_line(mistake.message)}")
      io.Error(error) => io.report(2, "chores: {error}")
      cli.Error(error) => cli.report(error)
    }
  }

  earlier = mend?.earlier else Earlier {}
  if not options.plain and search.is_too_large_for_lanes(home, earlier) {
    io.print_error("chores: this will be slow, because of a very large score or credit")
  }

  settings = Settings { seed: options.seed, searches: options.searches, tries: options.tries }
  chart = search.best_chart(home, settings, if options.plain { :plain } else { :lanes }, earlier)
  Console.print(report.text(chart, mend).trim_end())
  0
}

// chores HOUSEHOLD SHEET...
//
// Reads the files, searches for a chart and prints it. Only this module uses ports.
import cli
import io
import system
import ./annealing { Count, Settings }
import ./input
import ./report
import ./search

// Searches for a fair chart of a month's chores.
data Options {
  household: cli.File,     // the month, the siblings, the chores and last month's credits
  sheets: List<cli.File>,  // a file for each sibling, with their scores and days away
  seed: u64 = 1,           // another seed gives another chart
  searches: Count = 256,   // how many independent searches to run
  tries: Count = 256,      // how many changes each tries, for each job at each temperature
  plain: Bool,             // search without SIMD, which is slower and gives the same chart
}

Options is cli.Cli { household as "HOUSEHOLD", sheets as "SHEET" }

fn read(file: cli.File) -> input.File {
  input.File { name: file.text(), text: io.read_text(file.path()) }
}

fn main() -> u8 {
  options = cli.read<Options>("chores") catch e { return cli.report(e) }
  home = input.parse(read(options.household), options.sheets.map(sheet => read(sheet))) catch e {
    return match e {
      input.Mistake(mistake) => io.report(1, "chores: {system.unquoted_line(mistake.message)}")
      io.Error(error) => io.report(2, "chores: {error}")
    }
  }

  if not options.plain and search.is_too_large_for_lanes(home) {
    io.print_error("chores: this will be slow, because of a very large score or credit")
  }

  settings = Settings { seed: options.seed, searches: options.searches, tries: options.tries }
  chart = search.best_chart(home, settings, if options.plain { :plain } else { :lanes })
  Console.print(report.text(chart).trim_end())
  0
}

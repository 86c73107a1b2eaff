// employment-tables REPORTS --industries FILE --regions FILE --out FOLDER
//
// Only this module reads or writes files.
import cli
import file_trees
import io
import system
import ./explanations
import ./figures { Measure }
import ./grid { Grid }
import ./hierarchy
import ./input { InputError }
import ./ranges { Margin }
import ./release { Release }
import ./reports { Survey }
import ./sensitivity { Rules }
import ./summary
import ./suppression
import ./tables

// Totals employer reports by industry and region, and hides the cells that would expose a business.
data Options {
  reports: cli.File,  // CSV with establishment, company, industry, region, jobs and wages
  industries: cli.File,  // CSV with code, parent and name
  regions: cli.File,  // CSV with code, parent and name
  out: cli.File,  // a new folder, for public/ and private/
  min_employers: sensitivity.EmployerCount = 3,  // hide a cell with fewer employers than this
  max_share: sensitivity.Percent = 80,  // hide a cell if one employer has more than this share
  protection: Margin?,  // keep a reader's range for a sensitive cell this wide on both sides
  combined: Bool,  // also list what the hidden parts of each published total come to together
}

Options is cli.Cli {
  reports as "REPORTS",
  out as "--out FOLDER",
  max_share as "--max-share PERCENT",
  protection as "--protection PERCENT"
}

// The ways that a run can fail. Each one holds the message for the user.
type Failure = invalid_input(Text) | read_failed(Text) | write_failed(Text)

fn load<T: Owned>(file: cli.File, parse: fn(Str) -> T fails InputError) -> T {
  text = io.read_text(file.path()) catch e { fail Failure.read_failed(e.unquoted()) }
  parse(text) catch e {
    fail Failure.invalid_input("{file.text()}:{e.line}: {e.message}")
  }
}

fn load_survey(options: Options) -> Survey {
  industries = load(options.industries, text => hierarchy.parse(text))
  regions = load(options.regions, text => hierarchy.parse(text))
  load(options.reports, text => reports.parse(industries, regions, text))
}

// The folder appears whole or not at all, and never replaces one. Tables from two runs could hide
// different cells, and give each other's secrets away if they were mixed.
fn save(folder: Path, release: Release, explanation: Str, range_list: Text?) {
  options = system.TreeOptions { max_total_bytes: Size.largest(), mode: 0o666 }
  file_trees.save_tree_with(folder, options, (edit tree) => {
    for measure in Measure.all {
      tree.add_file(
        "public/{measure.name}.csv",
        fill: add => add(tables.cross_table(release, measure)),
      )
    }

    tree.add_file("public/cells.csv", fill: add => add(tables.cell_list(release)))
    if tables.combined_list(release) is some(text) {
      tree.add_file("public/combined.csv", fill: add => add(text))
    }

    tree.add_folder("private", mode: 0o700)
    tree.add_file("private/blanks.csv", mode: 0o600, fill: add => add(explanation))
    if range_list is some(text) {
      tree.add_file("private/ranges.csv", mode: 0o600, fill: add => add(text))
    }
  })
}

fn run(options: Options) {
  rules = Rules { min_employers: options.min_employers, max_share: options.max_share }
  grid = Grid.of(load_survey(options))
  var blanks = suppression.choose_blanks(grid, rules)
  hidden_before = blanks.count()
  found = if options.protection is some(protection) {
    suppression.widen_ranges(grid, proof_only(rules), protection, edit blanks)
  } else {
    none
  }

  explanation = explanations.blank_list(grid, rules, blanks)
  range_list = found.map(ranges => explanations.range_list(grid, blanks, ranges))
  release = Release.of(grid, rules, blanks, has_combined: options.combined)
  save(options.out.path(), release, explanation, range_list) catch e {
    fail Failure.write_failed("{options.out.text()}: {e.text()}")
  }

  Console.print(summary.cells_line(blanks))
  if found is some(ranges) {
    Console.print(summary.ranges_line(grid, blanks, ranges, blanks.count() - hidden_before))
  }

  if release.combined is some(rows) { Console.print(summary.combined_line(rows)) }
}

// Prints the message on standard error, with any control characters escaped, and returns the code.
fn report_error(exit_code: u8, message: Str) -> u8 {
  io.report(exit_code, "employment-tables: {system.unquoted_line(message)}")
}

pub fn main() -> u8 {
  options = cli.read<Options>("employment-tables") catch e { return cli.report(e) }
  run(options) catch failure {
    return match failure {
      :invalid_input(message) => report_error(1, message)
      :read_failed(message) => report_error(2, message)
      :write_failed(message) => report_error(3, message)
    }
  }

  0
}

// Runs the real main on a simulated machine, for main.tests and the tests in this folder.
import csv
import server/scenarios { CommandResult, read_file, run_command, write_file }
import /src/main
import /src/samples { Input }

// Runs a test's commands on a machine that has these files.
pub fn with_input(input: Input, scene: fn()) {
  scenarios.run(main.main, autostart: false, () => {
    write_file("industries.csv", input.industries)
    write_file("regions.csv", input.regions)
    write_file("reports.csv", input.reports)
    scene()
  })
}

// The arguments for a run on those files.
pub fn command(options: Str = "", folder: Str = "out") -> Text {
  "reports.csv --industries industries.csv --regions regions.csv --out {folder} {options}"
}

pub fn publish(options: Str = "", folder: Str = "out") -> CommandResult {
  run_command(command(options, folder))
}

pub fn written(path: Str) -> Text { read_file(path) else panic("{path} wasn't written") }

pub fn failure(exit_code: u8, message: Str) -> CommandResult {
  CommandResult { exit_code, stderr: "employment-tables: {message}\n" }
}

// The labels of the cells that out/public/cells.csv gives this status, with spaces between them.
pub fn cells_marked(status: Str) -> Text {
  rows = csv.rows(written("out/public/cells.csv"), ',').filter(row => row.last() == status)
  rows.map(row => "{row[0]}/{row[3]}").join(" ")
}

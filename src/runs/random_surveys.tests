// Whole runs on random surveys, which the slow models judge.
import server/scenarios { read_file, write_file }
import /src/combined_model
import /src/cover_model
import /src/model { Output, PublicTables }
import /src/range_model
import /src/ranges { Margin }
import /src/samples { Input }
import /src/worlds { World }
import ./tool { publish, with_input, written }

// Runs the command with the survey's thresholds, and returns what it printed and wrote.
fn output_of(world: World, options: Str = "", folder: Str = "out") -> Output {
  thresholds = "--min-employers {world.min_employers} --max-share {world.max_share}"
  result = publish("{thresholds} {options}", folder)
  expect result.exit_code == 0
  Output {
    summary: result.stdout,
    tables: PublicTables {
      jobs: written("{folder}/public/jobs.csv"),
      wages: written("{folder}/public/wages.csv"),
      cells: written("{folder}/public/cells.csv"),
    },
    combined: read_file("{folder}/public/combined.csv"),
    blanks: written("{folder}/private/blanks.csv"),
    ranges: read_file("{folder}/private/ranges.csv"),
  }
}

// Checks a run against the rules and the model of covers, and returns its blanks.csv.
fn check_run(world: World) -> Text {
  var blanks = ""
  with_input(Input.of(world), () => {
    output = output_of(world)
    model.check(world, output)
    cover_model.check(world, output.blanks)
    blanks = output.blanks
  })

  blanks
}

test "every rule holds of a random survey's files" (seed: u32) with scenarios {
  world = World.random(seed).untidy(seed)
  _ = check_run(world)
}

// Only about one random survey in 250 has a blank that only a chain of sums reveals.
test "every rule holds of some surveys that have such a chain" with scenarios {
  world = World.random(each(584, 675, 845, 1052, 1823, 2407, 2696, 3329))
  expect check_run(world).contains("chain_of_sums")
}

test "every rule holds of a survey that's built around a chain" (seed: u32) with scenarios {
  _ = check_run(World.bridged(seed).untidy(seed))
}

test "every rule holds of a survey whose companies have cells to themselves" (seed: u32)
    with scenarios {
  _ = check_run(World.branched(seed).untidy(seed))
}

test "every rule holds of a survey whose large companies are in most cells" (seed: u32)
    with scenarios {
  _ = check_run(World.crowded(seed).untidy(seed))
}

test "every rule holds of a survey that has many cells of 0" (seed: u32) with scenarios {
  set_time_limit(120s)
  world = each(World.random(seed), World.bridged(seed), World.branched(seed)).idle(seed)
  _ = check_run(world.untidy(seed))
}

// Checks a run with --protection against the rules and the model of ranges, and returns the rows
// that it added to blanks.csv.
fn check_protected_run(world: World, percent: Int) -> List<Text> {
  var added = List<Text>()
  with_input(Input.of(world), () => {
    plain = output_of(world, folder: "plain")
    output = output_of(world, "--protection {percent}")
    model.check(world, output)
    range_model.check(world, percent, plain, output)
    added =
      output.blanks.lines().filter(row => not plain.blanks.lines().has(row)).map(row => "{row}")
  })

  added
}

test "every rule holds of a random survey with any protection" (seed: u32, percent: Margin)
    with scenarios {
  set_time_limit(120s)
  world = each(
    World.random(seed),
    World.bridged(seed),
    World.branched(seed),
    World.bridged(seed).idle(seed),
  )
  _ = check_protected_run(world.untidy(seed), percent)
}

// A range that's too narrow seldom has no high.
test "every rule holds of a survey that has such a range" with scenarios {
  expect check_protected_run(World.random(145), 40).any(row => row.contains("or more"))
}

test "--combined adds the right table to a random survey's files, and changes no other" (
  seed: u32,
  protection: Margin?,
) with scenarios {
  set_time_limit(120s)
  world = each(World.random(seed), World.bridged(seed), World.branched(seed)).untidy(seed)
  option = if protection is some(percent) { "--protection {percent}" } else { "" }
  with_input(Input.of(world), () => {
    plain = output_of(world, option, folder: "plain")
    output = output_of(world, "--combined {option}")
    expect output.tables == plain.tables
    expect output.blanks == plain.blanks and output.ranges == plain.ranges
    last_line = combined_model.check(world, output.tables.cells, written("out/public/combined.csv"))
    expect output.summary == plain.summary + last_line
  })
}

test "the order of the reports doesn't change the public tables" (seed: u32) with scenarios {
  world = each(World.random(seed), World.branched(seed)).untidy(seed)
  option = each("", "--protection 60")
  with_input(Input.of(world), () => {
    first = output_of(world, option)
    write_file("reports.csv", samples.reports_file(world.report_rows().reversed()))
    expect output_of(world, option, folder: "reversed").tables == first.tables
  })
}

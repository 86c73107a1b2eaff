// These tests run the real main on a simulated machine.
import server/scenarios {
  CommandResult, check_all_or_nothing, check_concurrent, read_file, run_command, write_file,
}
import ./combined_model
import ./cover_model
import ./model { Output, PublicTables }
import ./range_model
import ./runs/tool { command, publish, with_input, written }
import ./samples { Input }
import ./worlds { World }

// One mill and five farms, all in Ash.
fn one_mill() -> Input {
  Input("all,,All farms,all,Farms mills,all,Mills", "ash,,Ash", [
    "farms,ash 50", "mills,ash 30@Acme",
  ])
}

fn failure(exit_code: u8, message: Str) -> CommandResult {
  CommandResult { exit_code, stderr: "employment-tables: {message}\n" }
}

test "a run writes three public tables and the private list" with scenarios {
  with_input(one_mill(), () => {
    expect publish() == CommandResult {
      stdout: "3 cells with reports: 1 published, 1 sensitive, 1 hidden to protect those\n",
    }

    expect written("out/public/jobs.csv")
      == "industry,industry_name,ash\nall,All,80\nfarms,Farms,\nmills,Mills,\n"
    expect written("out/public/wages.csv")
      == "industry,industry_name,ash\nall,All,80.00\nfarms,Farms,\nmills,Mills,\n"
    expect written("out/public/cells.csv") == """
      industry,industry_name,industry_parent,region,region_name,region_parent,jobs,wages,status
      all,All,,ash,Ash,,80,80.00,published
      farms,Farms,all,ash,Ash,,,,hidden
      mills,Mills,all,ash,Ash,,,,hidden

      """
    expect written("out/private/blanks.csv").lines().size == 3
    expect read_file("out/private/ranges.csv") is none
    expect read_file("out/public/combined.csv") is none
  })
}

test "each threshold can be made stricter" with scenarios {
  with_input(one_mill(), () => {
    expect publish("--min-employers 7").stdout
      == "3 cells with reports: 0 published, 3 sensitive, 0 hidden to protect those\n"
    expect publish("--max-share 37", folder: "second").stdout
      == "3 cells with reports: 1 published, 2 sensitive, 0 hidden to protect those\n"
  })
}

test "a threshold that would expose a lone employer is refused" with scenarios {
  with_input(one_mill(), () => {
    expect publish(each("--min-employers 1", "--max-share 100")).exit_code == 2
    expect read_file("out/public/jobs.csv") is none
  })
}

test "a mistake in the input is located, and nothing is written" with scenarios {
  with_input(one_mill(), () => {
    write_file("reports.csv", samples.reports_file(["A,farms,ash,1,1", "B,banks,ash,1,1"]))
    expect publish() == failure(1, "reports.csv:3: the industry \"banks\" isn't listed")
    expect run_command(command().replace("regions.csv", "none.csv"))
      == failure(2, "none.csv: no such file or folder")
    expect read_file("out/public/jobs.csv") is none
  })
}

test "an earlier release is never replaced" with scenarios {
  with_input(one_mill(), () => {
    expect publish().exit_code == 0
    first = read_file("out/public/jobs.csv")
    expect publish("--min-employers 7") == failure(3, "out: it already exists")
    expect written("out/public/jobs.csv") == first
  })
}

test "whatever fails, there's a whole release or none" with scenarios {
  set_time_limit(120s)
  with_input(one_mill(), () => {
    check_all_or_nothing(command(each("", "--protection 100", "--combined")))
  })
}

test "two runs at once don't mix their tables" with scenarios {
  with_input(one_mill(), () => {
    check_concurrent(command(), command("--min-employers 7"), busy: ["busy"])
  })
}

fn three_counties() -> Input {
  Input("all, mills,all farms,all", "state, ash,state birch,state cedar,state", [
    "mills,ash 1000,1000000.00",
    "mills,birch 100,100000.00 + 100,100000.00 + 100,100000.00",
    "mills,cedar 134,133333.34 + 133,133333.33 + 133,133333.33",
    "farms,ash 100,100000.00 + 100,100000.00 + 100,100000.00",
    "farms,birch 18,16666.68 + 16,16666.66 + 16,16666.66",
    "farms,cedar 68,66666.68 + 66,66666.66 + 66,66666.66",
  ])
}

fn summary(cells: Str, ranges: Str) -> CommandResult {
  CommandResult { stdout: "{cells} hidden to protect those\nranges: {ranges}\n" }
}

test "margins that are already enough are only listed" with scenarios {
  with_input(three_counties(), () => {
    expect publish(folder: "plain").stdout
      == "12 cells with reports: 8 published, 1 sensitive, 3 hidden to protect those\n"
    expect publish("--protection 5") == summary(
      "12 cells with reports: 8 published, 1 sensitive, 3",
      "0 more hidden, narrowest margin 5%",
    )
    expect written("out/private/ranges.csv") == """
      industry,region,sensitive,jobs_low,jobs,jobs_high,wages_low,wages,wages_high,margin
      mills,ash,yes,950,1000,1300,950000.00,1000000.00,1300000.00,5
      mills,birch,no,0,300,350,0.00,300000.00,350000.00,16
      farms,ash,no,0,300,350,0.00,300000.00,350000.00,16
      farms,birch,no,0,50,350,0.00,50000.00,350000.00,100

      """
  })
}

test "a margin that's too small is widened" with scenarios {
  with_input(three_counties(), () => {
    expect publish("--protection 6") == summary(
      "12 cells with reports: 6 published, 1 sensitive, 5",
      "2 more hidden, narrowest margin 25%",
    )
    expect written("out/private/blanks.csv").lines().last()
      == `farms,cedar,200,200000.00,narrow_range,"A reader could have put the jobs of mills/ash between 950 and 1300, which is too narrow a range."`
  })
}

fn four_industries() -> Input {
  Input("all, mills,all farms,all shops,all clinics,all", "state,", [
    "mills,state 100,1000.00",
    "farms,state 20,166.67 + 20,166.66 + 20,166.66",
    "shops,state 24,100.00 + 23,100.00 + 23,100.00",
    "clinics,state 1668,30000.00 + 1666,30000.00 + 1666,30000.00",
  ])
}

test "wages need a margin of their own" with scenarios {
  with_input(four_industries(), () => {
    expect publish("--protection 50") == summary(
      "5 cells with reports: 2 published, 1 sensitive, 2",
      "1 more hidden, narrowest margin 79%",
    )
    expect written("out/private/blanks.csv").lines().last()
      == `shops,state,70,300.00,narrow_range,"A reader could have put the wages of mills/state between 0.00 and 1499.99, which is too narrow a range."`
  })
}

test "the overall total is hidden if nothing less will do" with scenarios {
  input = Input("all, mills,all farms,all", "state,", [
    "mills,state 100,100000.00",
    "farms,state 10,10000.00 + 10,10000.00 + 10,10000.00",
  ])
  with_input(input, () => {
    expect publish("--protection 31") == summary(
      "3 cells with reports: 0 published, 1 sensitive, 2",
      "1 more hidden, narrowest margin 100%",
    )
    expect written("out/private/ranges.csv").lines().get(1)
      == "all,state,no,0,130,,0.00,130000.00,,100"
  })
}

test "ranges are followed through hidden totals" with scenarios {
  input = Input(
    "all, goods,all mills,goods farms,goods services,all shops,services clinics,services",
    "state,",
    [
      "mills,state 900,900000.00",
      "farms,state 34,33333.34 + 33,33333.33 + 33,33333.33",
      "shops,state 58,56666.68 + 56,56666.66 + 56,56666.66",
      "clinics,state 1334,1333333.34 + 1333,1333333.33 + 1333,1333333.33",
    ],
  )
  with_input(input, () => {
    expect publish("--protection 0") == summary(
      "7 cells with reports: 3 published, 2 sensitive, 2",
      "0 more hidden, narrowest margin 90%",
    )
  })
}

fn nothing_sensitive() -> Input {
  Input("all, mills,all farms,all", "state,", [
    "mills,state 30,30000.00 + 30,30000.00 + 30,30000.00",
    "farms,state 10,10000.00 + 10,10000.00 + 10,10000.00",
  ])
}

test "with no sensitive cell, the narrowest margin is 100%" with scenarios {
  with_input(nothing_sensitive(), () => {
    expect publish("--protection 100") == summary(
      "3 cells with reports: 3 published, 0 sensitive, 0",
      "0 more hidden, narrowest margin 100%",
    )
    expect written("out/private/ranges.csv").lines().size == 1
  })
}

test "the protection is a whole number from 0 to 100" with scenarios {
  with_input(one_mill(), () => {
    result = publish("--protection {each("101", "-1", "1.5", "15%", "1e1", "ten", "")}")
    expect result.exit_code == 2 and result.stdout == "" and result.stderr.contains("protection")
    expect read_file("out/public/jobs.csv") is none
  })
}

// Runs the command with --combined, and checks the lines that it prints and the rows of the table.
fn check_combined(printed: [Text], rows: [Text], option: Str = "") {
  expect publish("--combined {option}")
    == CommandResult { stdout: printed.map(line => "{line}\n").join("") }
  expect written("out/public/combined.csv")
    == "industry,region,by,hidden_parts,jobs,wages\n" + rows.map(row => "{row}\n").join("")
}

test "hidden parts are combined by industry and by region" with scenarios {
  input = Input(
    "all, goods,all farms,goods mills,goods services,all cafes,services shops,services",
    "state, ash,state birch,state cedar,state",
    [
      "mills,ash 85,1113500",
      "farms,ash 14,113400 + 9,74115 + 12,100440",
      "farms,birch 8,64800 + 11,90585 + 6,50220",
      "farms,cedar 31,251100 + 24,197640 + 27,225990",
      "mills,birch 19,235600 + 22,275770 + 15,190050",
      "mills,cedar 44,545600 + 38,476330 + 51,646170",
      "cafes,ash 7,37100 + 9,48915 + 5,27850",
      "cafes,birch 6,31800 + 4,21740 + 8,44560",
      "shops,ash 25,172500 + 18,126630 + 33,236610",
      "shops,birch 12,82800 + 21,147735 + 16,114720",
      "shops,cedar 17,117300 + 13,91455 + 22,157740",
    ],
  )
  with_input(input, () => {
    cells = "27 cells with reports: 23 published, 1 sensitive, 3 hidden to protect those"
    expect publish(folder: "plain") == CommandResult { stdout: "{cells}\n" }
    check_combined(
      [cells, "combined: 2 by industry, 2 by region"],
      [
        "goods,ash,industry,2,120,1401455.00",
        "goods,birch,industry,2,81,907025.00",
        "farms,state,region,2,60,493560.00",
        "mills,state,region,2,141,1814920.00",
      ],
    )
  })
}

test "the parts that --protection hides are combined too" with scenarios {
  with_input(three_counties(), () => {
    check_combined(
      [
        "12 cells with reports: 6 published, 1 sensitive, 5 hidden to protect those",
        "ranges: 2 more hidden, narrowest margin 25%",
        "combined: 3 by industry, 2 by region",
      ],
      [
        "all,ash,industry,2,1300,1300000.00",
        "all,birch,industry,2,350,350000.00",
        "all,cedar,industry,2,600,600000.00",
        "mills,state,region,3,1700,1700000.00",
        "farms,state,region,3,550,550000.00",
      ],
      option: "--protection 6",
    )
  })
}

test "published parts aren't combined" with scenarios {
  with_input(four_industries(), () => {
    check_combined(
      [
        "5 cells with reports: 3 published, 1 sensitive, 1 hidden to protect those",
        "combined: 1 by industry, 0 by region",
      ],
      ["all,state,industry,2,160,1499.99"],
    )
  })
}

test "a part with no reports isn't counted as hidden" with scenarios {
  input = Input(
    "all,",
    "state, north,state ash,north birch,north cedar,north dune,north "
      + "south,state elm,south fir,south",
    [
      "all,ash 40,40000.00",
      "all,birch 10,10000.00 + 10,10000.00 + 10,10000.00",
      "all,cedar 100,100000.00 + 100,100000.00 + 100,100000.00",
      "all,elm 20,20000.00",
      "all,fir 20,20000.00 + 20,20000.00 + 20,20000.00",
    ],
  )
  with_input(input, () => {
    check_combined(
      [
        "8 cells with reports: 4 published, 2 sensitive, 2 hidden to protect those",
        "combined: 0 by industry, 2 by region",
      ],
      ["all,north,region,2,70,70000.00", "all,south,region,2,80,80000.00"],
    )
  })
}

test "with nothing hidden, combined.csv has only its header" with scenarios {
  with_input(nothing_sensitive(), () => {
    check_combined(
      [
        "3 cells with reports: 3 published, 0 sensitive, 0 hidden to protect those",
        "combined: 0 by industry, 0 by region",
      ],
      [],
    )
  })
}

// A row for goods would be the one mill's own figures. One for services, which is hidden only as a
// cover, would give the mill's figures when it's subtracted from the row for all.
test "a hidden total's parts aren't combined, since that would give it away" with scenarios {
  input = Input("all, goods,all mills,goods services,all cafes,services shops,services", "state,", [
    "mills,state 100,100",
    "cafes,state 5,5 + 5,5 + 5,5",
    "shops,state 6,6 + 6,6 + 6,6",
  ])
  with_input(input, () => {
    check_combined(
      [
        "6 cells with reports: 1 published, 2 sensitive, 3 hidden to protect those",
        "combined: 1 by industry, 0 by region",
      ],
      ["all,state,industry,2,133,133.00"],
    )
  })
}

test "the summary has plain digits" with scenarios {
  nested = "0, " + List.filled_by(31, n => "{n + 1},{n}").join(" ")
  with_input(Input(nested, nested, ["31,31 10,1000 + 10,1000 + 10,1000"]), () => {
    expect publish().stdout
      == "1024 cells with reports: 1024 published, 0 sensitive, 0 hidden to protect those\n"
  })
}

// One industry. These three companies are alone in town a, and towns b and c are safe.
fn three_names(names: [Text]) -> Input {
  in_a = names.map(name => "30@{name}").join(" + ")
  Input("all,", "state, a,state b,state c,state", ["all,a {in_a}", "all,b 60", "all,c 150"])
}

test "punctuation and full-width letters don't split a company" with scenarios {
  input = three_names(
    each(["Acme Inc", "Acme Inc.", "Acme, Inc."], ["O'Neil Co", "O’Neil Co", "Ｏ'Neil Co"])
  )
  with_input(input, () => {
    expect publish().stdout
      == "4 cells with reports: 2 published, 1 sensitive, 1 hidden to protect those\n"
  })
}

test "another word or an accent still makes another company" with scenarios {
  with_input(three_names(["Acme", "Acme Inc.", "Acmé Inc."]), () => {
    expect publish().stdout
      == "4 cells with reports: 4 published, 0 sensitive, 0 hidden to protect those\n"
  })
}

test "a company with no letter or digit is refused" with scenarios {
  with_input(three_names(["Acme", "Bolt", "--"]), () => {
    expect publish()
      == failure(1, "reports.csv:4: the company is blank, apart from punctuation or symbols")
  })
}

test "one town that's enough is hidden, and not sixteen with more of the same company"
    with scenarios {
  towns = List.filled_by(20, n => "t{n}")
  var cells: List<Text> = ["all,a 1000,100000@Acme", "all,b 100,10000 + 100,10000 + 100,10000"]
  for town in towns {
    cells.push("all,{town} 195,19500@Acme + 22,2200 + 22,2200 + 21,2100")
  }

  input = Input("all,", "state, a,state b,state {towns.join(",state ")},state", cells)
  with_input(input, () => {
    expect publish().stdout
      == "23 cells with reports: 21 published, 1 sensitive, 1 hidden to protect those\n"
    expect written("out/private/blanks.csv").contains("all,b,300,30000.00,exposed_remainder")
  })
}

// Three blocks of blanks are linked by c/v, which Acme dominates, and by a/y and b/u. Those two
// have these figures. If they're 0, then so is a + b - w - x, and c + d - y - z is c/v.
fn linked_blocks(idle: Str) -> Input {
  blocks = "a,w a,x b,w b,x c,y c,z d,y d,z e,u e,v f,u f,v".words()
  Input(
    "all, a,all b,all c,all d,all e,all f,all",
    "state, u,state v,state w,state x,state y,state z,state",
    blocks.map(cell => "{cell} 500,50000 + 500,50000")
      + ["a,y {idle} + {idle}", "b,u {idle} + {idle}", "c,v 90,9000 + 5,500 + 5,500"],
  )
}

test "a blank of 0 is no cover, for jobs or for wages" with scenarios {
  with_input(linked_blocks(each("0,0", "0,500", "5,0")), () => {
    expect publish().stdout
      == "28 cells with reports: 11 published, 15 sensitive, 2 hidden to protect those\n"
    covers = written("out/private/blanks.csv").lines().filter(row => row.contains("chain_of_sums"))
    expect covers.size == 2 and covers.all(row => row.contains("c/v could have been worked out"))

    expect publish("--protection {each(0, 100)}", folder: "protected").exit_code == 0
    expect covers.all(row => written("protected/private/blanks.csv").contains(row))
  })
}

// Runs the command with the survey's thresholds, and returns what it printed and wrote.
fn output_of(world: World, options: Str = "", folder: Str = "out") -> Output {
  thresholds = "--min-employers {world.min_employers} --max-share {world.max_share}"
  result = publish("{thresholds} {options}", folder)
  expect result.exit_code == 0
  Output {
    summary: result.stdout,
    tables: PublicTables {
      jobs: written("{folder}/public/jobs.csv"),
      wages: written("{folder}/public/wages.csv"),
      cells: written("{folder}/public/cells.csv"),
    },
    combined: read_file("{folder}/public/combined.csv"),
    blanks: written("{folder}/private/blanks.csv"),
    ranges: read_file("{folder}/private/ranges.csv"),
  }
}

// Checks a run against the rules and the model of covers, and returns its blanks.csv.
fn check_run(world: World) -> Text {
  var blanks = ""
  with_input(Input.of(world), () => {
    output = output_of(world)
    model.check(world, output)
    cover_model.check(world, output.blanks)
    blanks = output.blanks
  })

  blanks
}

test "every rule holds of a random survey's files" (seed: u32) with scenarios {
  world = World.random(seed).untidy(seed)
  _ = check_run(world)
}

// Only about one random survey in 250 has a blank that only a chain of sums reveals.
test "every rule holds of some surveys that have such a chain" with scenarios {
  world = World.random(each(584, 675, 845, 1052, 1823, 2407, 2696, 3329))
  expect check_run(world).contains("chain_of_sums")
}

test "every rule holds of a survey that's built around a chain" (seed: u32) with scenarios {
  _ = check_run(World.bridged(seed).untidy(seed))
}

test "every rule holds of a survey whose companies have cells to themselves" (seed: u32)
    with scenarios {
  _ = check_run(World.branched(seed).untidy(seed))
}

test "every rule holds of a survey whose large companies are in most cells" (seed: u32)
    with scenarios {
  _ = check_run(World.crowded(seed).untidy(seed))
}

test "every rule holds of a survey that has many cells of 0" (seed: u32) with scenarios {
  set_time_limit(120s)
  world = each(World.random(seed), World.bridged(seed), World.branched(seed)).idle(seed)
  _ = check_run(world.untidy(seed))
}

// Checks a run with --protection against the rules and the model of ranges, and returns the rows
// that it added to blanks.csv.
fn check_protected_run(world: World, percent: Int) -> List<Text> {
  var added = List<Text>()
  with_input(Input.of(world), () => {
    plain = output_of(world, folder: "plain")
    output = output_of(world, "--protection {percent}")
    model.check(world, output)
    range_model.check(world, percent, plain, output)
    added =
      output.blanks.lines().filter(row => not plain.blanks.lines().has(row)).map(row => "{row}")
  })

  added
}

test "every rule holds of a random survey with any protection" (seed: u32, percent: Margin)
    with scenarios {
  set_time_limit(120s)
  world = each(
    World.random(seed),
    World.bridged(seed),
    World.branched(seed),
    World.bridged(seed).idle(seed),
  )
  _ = check_protected_run(world.untidy(seed), percent)
}

// A range that's too narrow seldom has no high.
test "every rule holds of a survey that has such a range" with scenarios {
  expect check_protected_run(World.random(145), 40).any(row => row.contains("or more"))
}

test "--combined adds the right table to a random survey's files, and changes no other" (
  seed: u32,
  protection: Margin?,
) with scenarios {
  set_time_limit(120s)
  world = each(World.random(seed), World.bridged(seed), World.branched(seed)).untidy(seed)
  option = if protection is some(percent) { "--protection {percent}" } else { "" }
  with_input(Input.of(world), () => {
    plain = output_of(world, option, folder: "plain")
    output = output_of(world, "--combined {option}")
    expect output.tables == plain.tables
    expect output.blanks == plain.blanks and output.ranges == plain.ranges
    last_line = combined_model.check(world, output.tables.cells, written("out/public/combined.csv"))
    expect output.summary == plain.summary + last_line
  })
}

test "the order of the reports doesn't change the public tables" (seed: u32) with scenarios {
  world = each(World.random(seed), World.branched(seed)).untidy(seed)
  option = each("", "--protection 60")
  with_input(Input.of(world), () => {
    first = output_of(world, option)
    write_file("reports.csv", samples.reports_file(world.report_rows().reversed()))
    expect output_of(world, option, folder: "reversed").tables == first.tables
  })
}

test "a damaged file is refused or read, and never crashes the program" (
  position: u16,
  new_byte: u8?,
) with scenarios {
  with_input(one_mill(), () => {
    name = each("industries.csv", "regions.csv", "reports.csv")
    var bytes = written(name).into_bytes()
    at = Int(position) % bytes.size
    if new_byte is some(byte) { bytes[at] = byte } else { bytes.truncate(at) }
    write_file(name, bytes)
    exit_code = publish().exit_code
    if bytes.utf8() is none { expect exit_code == 2 } else { expect exit_code <= 1 }
    expect (read_file("out/public/jobs.csv") is not none) == (exit_code == 0)
  })
}

// A slow, plain version of --protection, which follows README.md and NOTES.md. It calls nothing of
// the program's, and works every range out afresh for each question.
import csv
import ./model { Output }
import ./worlds { Spot, World, money }

type Measure = jobs | wages

fn Measure.show(self, amount: Int) -> Text {
  if self == :jobs { "{amount}" } else { money(amount) }
}

data Range { low: Int, high: Int? }

// Cells are positions in `spots`, which has those with no reports too.
data Sum { total: Int, parts: List<Int> }

type Tables {
  spots: List<Spot>,
  sums: List<Sum> = [],
  figures: List<(Int, Int)> = [],
  sensitive: List<Int> = [],
}

fn Tables.new(world: World) -> Tables {
  var tables = Tables { spots: world.spots() }
  for total, spot in world.spots() {
    filings = world.filed_in([spot])
    tables.figures.push((filings.sum(f => f.jobs), filings.sum(f => f.cents)))
    for by_industry in [true, false] {
      parts = world.parts_of(spot, by_industry).map(part => tables.find(part))
      if not parts.is_empty() { tables.sums.push(Sum { total, parts }) }
    }
  }

  tables.sensitive = model.sensitive_spots(world).map(spot => tables.find(spot))
  tables
}

fn Tables.find(self, spot: Spot) -> Int { @spots.find(spot) else panic("every spot is listed") }
fn Tables.cell_of(self, row: [Text]) -> Int { @find((row[0], row[1])) }
fn Tables.label(self, cell: Int) -> Text { "{@spots[cell].0}/{@spots[cell].1}" }

fn Tables.figure(self, cell: Int, measure: Measure) -> Int {
  if measure == :jobs { @figures[cell].0 } else { @figures[cell].1 }
}

// What the ranges of these parts add up to, leaving out one.
fn add_up(ranges: [Range], parts: [Int], besides: Int?) -> Range {
  var sum = Range { low: 0, high: 0 }
  for part in parts {
    if part == besides { continue }
    sum.low += ranges[part].low
    sum.high = if (sum.high, ranges[part].high) is (some(a), some(b)) { a + b } else { none }
  }

  sum
}

fn Range.at_least(edit self, low: Int) { @low = max(@low, low) }
fn Range.at_most(edit self, high: Int) { @high = min(@high else high, high) }

fn Tables.ranges(self, hidden: Set<Int>, measure: Measure) -> List<Range> {
  var ranges = List.filled_by(@spots.size, cell => {
    known = @figure(cell, measure)
    if hidden.has(cell) { Range { low: 0, high: none } } else { Range { low: known, high: known } }
  })

  loop {
    before = copy ranges
    for sum in @sums {
      parts = add_up(ranges, sum.parts, none)
      ranges[sum.total].at_least(parts.low)
      if parts.high is some(high) { ranges[sum.total].at_most(high) }
      total = ranges[sum.total]
      for part in sum.parts {
        others = add_up(ranges, sum.parts, part)
        if others.high is some(high) { ranges[part].at_least(total.low - high) }
        if total.high is some(high) { ranges[part].at_most(high - others.low) }
      }
    }

    if ranges == before { return ranges }
  }
}

fn Range.reaches(self, figure: Int, percent: Int) -> Bool {
  100 * @low <= (100 - percent) * figure
    and (@high is not some(high) or 100 * high >= (100 + percent) * figure)
}

fn Range.margin(self, figure: Int) -> Int {
  for percent in reverse 0..=100 {
    if @reaches(figure, percent) { return percent }
  }

  panic("the range contains the true figure")
}

// The sensitive cells whose margins would be too small.
fn Tables.too_narrow(self, hidden: Set<Int>, measure: Measure, percent: Int) -> List<Int> {
  ranges = @ranges(hidden, measure)
  @sensitive.filter(cell => not ranges[cell].reaches(@figure(cell, measure), percent))
}

fn Range.describe(self, measure: Measure) -> Text {
  match @high {
    some(high) => "between {measure.show(@low)} and {measure.show(high)}"
    none => "at {measure.show(@low)} or more"
  }
}

// The cells to add to the blanks, each with the explanations that would be true of it.
fn Tables.covers(self, blanks: Set<Int>, reported: [Int], percent: Int) -> Map<Int, List<Text>> {
  without = Measure.all.map(measure => @ranges(blanks, measure))
  var hidden = Set.of(reported), covers = Map<Int, List<Text>>()
  for cell in reverse reported.sorted_by(cell => (@figures[cell], -cell)) {
    if blanks.has(cell) { continue }
    _ = hidden.swap_remove(cell)
    for measure in Measure.all {
      for protected in @too_narrow(hidden, measure, percent) {
        covers.get_or_insert(cell, []).push(
          "A reader could have put the {measure.name} of {@label(protected)} "
            + "{without[Int(measure)][protected].describe(measure)}, which is too narrow a range."
        )
      }
    }

    if covers.has(cell) { _ = hidden.add(cell) }
  }

  covers
}

// The earlier rows stay as they were, and each of the rest widens a range or breaks a new chain.
fn Tables.check_blanks(self, world: World, percent: Int, before: [List<Text>], rows: [List<Text>]) {
  blanks = Set.of(before.map(row => @cell_of(row)))
  expect rows.filter(row => blanks.has(@cell_of(row))) == before

  reported = @spots.filter(spot => not world.filed_in([spot]).is_empty()).map(spot => @find(spot))
  covers = @covers(blanks, reported, percent)
  revealed =
    model.revealed(world, Set.of((blanks.keys() + covers.keys()).map(cell => @spots[cell])))
  expect rows.count(row => row[4] == "narrow_range") == covers.size
  for row in rows {
    if covers.get(@cell_of(row)) is some(explanations) {
      expect row[4] == "narrow_range" and explanations.has(row[5])
    } else if not blanks.has(@cell_of(row)) {
      expect row[4] == "chain_of_sums"
      expect revealed.any(spot => row[5].starts_with("{@label(@find(spot))} could have been"))
    }
  }
}

// Returns the least margin of any sensitive cell.
fn Tables.check_ranges(self, blanks: [Int], range_list: Text?) -> Int {
  ranges = Measure.all.map(measure => @ranges(Set.of(blanks), measure))
  var narrowest = 100
  var expected: Text =
    "industry,region,sensitive,jobs_low,jobs,jobs_high,wages_low,wages,wages_high,margin\n"
  for cell in blanks {
    (industry, region) = @spots[cell]
    expected.add("{industry},{region},{if @sensitive.has(cell) { "yes" } else { "no" }},")
    var margin = 100
    for measure in Measure.all {
      (range, figure) = (ranges[Int(measure)][cell], @figure(cell, measure))
      high = range.high.map(high => measure.show(high)) else ""
      expected.add("{measure.show(range.low)},{measure.show(figure)},{high},")
      margin = min(margin, range.margin(figure))
    }

    expected.add("{margin}\n")
    if @sensitive.has(cell) { narrowest = min(narrowest, margin) }
  }

  expect range_list == expected
  narrowest
}

// `plain` is from a run without the option.
pub fn check(world: World, percent: Int, plain: Output, output: Output) {
  tables = Tables(world)
  before = csv.rows(plain.blanks, ',')[1..]
  rows = csv.rows(output.blanks, ',')[1..]
  tables.check_blanks(world, percent, before, rows)

  narrowest = tables.check_ranges(rows.map(row => tables.cell_of(row)), output.ranges)
  expect narrowest >= percent
  expect output.summary.ends_with(
    " sensitive, {rows.size - tables.sensitive.size} hidden to protect those\n"
      + "ranges: {rows.size - before.size} more hidden, narrowest margin {narrowest}%\n"
  )
}

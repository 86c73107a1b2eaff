// No figure is negative, so the published totals put every blank in a range. This works the ranges
// out as a reader would, from one total and its parts at a time.
import ./blanks { Blanks }
import ./figures { Amount, Bound, Figures, Measure }
import ./grid { Grid, Sum, cell_adds_up, parts_add_up }
import ./reports { sum_of }
import ./specs/exact_ranges {
  are_exact, are_within, contains, has_high, high_of, highs, is_settled, is_within, knows_published,
  low_of, lows, nothing_narrows, part_is_settled, reaches, total_is_settled, without_high,
}

part proofs/ranges

pub type Margin = Int where 0 <= it <= 100

pub data Range { low: Bound = 0, high: Bound? = none }

// The part of this range that's also between these limits.
fn Range.narrowed(self, low: i128, high: i128?) -> Range {
  Range {
    low: max(@low, low),
    high: if high is some(limit) { min(limit, @high else limit) } else { @high },
  }
}

// The whole percent by which the range reaches both below and above the true figure.
pub fn Range.margin(self, figure: Amount) -> Margin {
  require @low <= figure <= (@high else figure)
  claim every percent in 0..=100 { (percent <= result) == reaches(self, figure, percent) }

  if figure == 0 { return 100 }
  below = figure - @low
  room = if @high is some(high) { min(below, high - figure) } else { below }
  Margin(100 * room / figure)
}

// What the ranges of some cells add up to. `highs` leaves out the cells that have no high.
data Extremes { lows: i128, highs: i128, without_high: Int }

fn Extremes.of(cells: [Size], ranges: [Range]) -> Extremes {
  claim result.lows == lows(ranges, cells) and result.highs == highs(ranges, cells)
  claim result.without_high == without_high(ranges, cells)

  Extremes {
    lows: cells.sum(cell => ranges[cell].low),
    highs: cells.sum(cell => ranges[cell].high else 0),
    without_high: cells.count(cell => ranges[cell].high is none),
  }
}

fn Extremes.less(self, range: Range) -> Extremes {
  Extremes {
    lows: @lows - range.low,
    highs: @highs - (range.high else 0),
    without_high: @without_high - Int(range.high is none),
  }
}

fn Extremes.high(self) -> i128? {
  if @without_high == 0 { @highs } else { none }
}

data Step { cell: Size, range: Range }

// The narrower ranges that follow from one total and its parts.
fn steps_in(sum: Sum, ranges: [Range]) -> List<Step> {
  claim every step in result { step.follows(sum, ranges) and sum.has(step.cell) }
  claim if result.size == 0 { is_settled(ranges, sum) }

  var steps = List<Step>()
  total = ranges[sum.total]
  parts = Extremes.of(sum.parts, ranges)
  added_up = total.narrowed(parts.lows, parts.high())
  prove every other: List<Range> {
    if are_within(other, ranges) and is_settled(other, sum) {
      is_within(other[sum.total], added_up)
    }
  } by {
    extremes_are_within(other, ranges, sum.parts)
  }

  if added_up != total { steps.push(Step { cell: sum.total, range: added_up }) }

  for at, cell in sum.parts {
    invariant if steps.size == 0 {
      total_is_settled(ranges, sum.total, sum.parts) and every done in 0..at {
        part_is_settled(ranges, sum.total, sum.parts[done], sum.parts.without(done))
      }
    }

    proof one_left_out(ranges, sum.parts, at)
    others = parts.less(ranges[cell])
    range = ranges[cell].narrowed(
      if others.high() is some(high) { total.low - high } else { 0 },
      if total.high is some(high) { high - others.lows } else { none },
    )
    prove every other: List<Range> {
      if are_within(other, ranges) and is_settled(other, sum) { is_within(other[cell], range) }
    } by {
      extremes_are_within(other, ranges, sum.parts.without(at))
    }

    if range != ranges[cell] { steps.push(Step { cell, range }) }
  }

  steps
}

fn starting_range(grid: Grid, blanks: Blanks, cell: Size, measure: Measure) -> Range {
  if blanks.has(cell) { return Range {} }
  figure = grid.cells[cell].figures.get(measure)
  Range { low: figure, high: figure }
}

// Takes a sum's steps, and adds each sum that may then have more to `waiting`.
fn follow_sum(grid: Grid, at: Size, edit ranges: List<Range>, edit waiting: Set<Size>) {
  proved require ranges.size == grid.cells.size and has_all_unsettled(grid, ranges, waiting)
  claim are_within(ranges, old ranges) and has_all_unsettled(grid, ranges, waiting)
  claim goes_no_further(grid.sums[at], old ranges, ranges)

  _ = waiting.swap_remove(at)
  steps = steps_in(grid.sums[at], ranges)
  for done, step in steps {
    invariant are_within(ranges, old ranges) and goes_no_further(grid.sums[at], old ranges, ranges)
    invariant every number, sum in grid.sums {
      waiting.has(number)
        or is_settled(ranges, sum)
        or (number == at and done == 0 and steps.size > 0)
    }

    spec before = ranges
    ranges[step.cell] = step.range
    waiting.extend(grid.sums_through[step.cell])
    prove every sum in grid.sums {
      if is_settled(before, sum) and not sum.has(step.cell) { is_settled(ranges, sum) }
    } by {
      stays_settled(before, ranges, sum)
    }
  }
}

// Returns the range of each cell.
fn work_out(grid: Grid, blanks: Blanks, measure: Measure) -> List<Range> {
  proved require blanks.reasons.size == grid.cells.size
  claim are_exact(grid, blanks, measure, result)

  var ranges = List.filled_by(grid.cells.size, cell => starting_range(grid, blanks, cell, measure))
  var waiting = Set.of(List.filled_by(grid.sums.size, at => Size(at)))
  while not waiting.is_empty() {
    invariant is_on_course(grid, blanks, measure, ranges)
      and has_all_unsettled(grid, ranges, waiting)

    for at in waiting.keys() {
      invariant is_on_course(grid, blanks, measure, ranges)
        and has_all_unsettled(grid, ranges, waiting)

      spec before = ranges
      follow_sum(grid, at, edit ranges, edit waiting)
      proof stays_on_course(grid, blanks, measure, at, before, ranges)
    }
  }

  ranges
}

// The ranges of every cell in `Grid.cells`.
pub type Ranges { jobs: List<Range>, wages: List<Range> }

// Rule 10 of NOTES.md.
pub spec fn Ranges.are_right(self, grid: Grid, blanks: Blanks) -> Bool {
  every measure: Measure {
    are_exact(grid, blanks, measure, @get(measure))
      and @get(measure).size == grid.cells.size
      and every at, cell in grid.cells { contains(@get(measure)[at], cell.figures.get(measure)) }
  }
}

pub spec fn Ranges.has_margin(self, grid: Grid, cell: Int, percent: Int) -> Bool {
  every measure: Measure {
    @get(measure).get(cell) is some(range)
      and grid.cells.get(cell) is some(found)
      and reaches(range, found.figures.get(measure), percent)
  }
}

pub fn Ranges.of(grid: Grid, blanks: Blanks) -> Ranges {
  proved require blanks.reasons.size == grid.cells.size
  claim result.are_right(grid, blanks) by {
    truth_is_within(grid, blanks, :jobs, result.get(:jobs))
    truth_is_within(grid, blanks, :wages, result.get(:wages))
  }

  Ranges { jobs: work_out(grid, blanks, :jobs), wages: work_out(grid, blanks, :wages) }
}

pub fn Ranges.get(self, measure: Measure) -> [Range] {
  match measure {
    :jobs => @jobs
    :wages => @wages
  }
}

pub fn Ranges.margin(self, grid: Grid, cell: Size) -> Margin {
  claim every percent in 0..=100 { (percent <= result) == @has_margin(grid, cell, percent) }

  Figures { jobs, wages } = grid.cells[cell].figures
  min(@jobs[cell].margin(jobs), @wages[cell].margin(wages))
}

// Each cell that's hidden as sensitive has this margin.
pub spec fn Ranges.protect(self, grid: Grid, blanks: Blanks, percent: Int) -> Bool {
  every cell in 0..grid.cells.size {
    blanks.reasons.get(cell) is not some(some(:sensitive(_))) or @has_margin(grid, cell, percent)
  }
}

// The least margin of any sensitive cell.
pub fn Ranges.narrowest_margin(self, grid: Grid, blanks: Blanks) -> Margin {
  claim every percent in 0..=100 { (percent <= result) == @protect(grid, blanks, percent) }

  var least: Margin = 100
  for cell in 0..grid.cells.size {
    if blanks.is_sensitive(cell) { least = min(least, @margin(grid, cell)) }
  }

  least
}

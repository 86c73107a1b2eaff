// No figure is negative, so the published totals put every blank in a range. This works the ranges
// out as a reader would, from one total and its parts at a time.
import ./blanks { Blanks }
import ./figures { Amount, Bound, Figures, Measure }
import ./grid { Grid, Line }

pub type Margin = Int where 0 <= it <= 100

pub data Range { low: Bound = 0, high: Bound? = none }

// The part of this range that's also between these limits.
fn Range.narrowed(self, low: i128, high: i128?) -> Range {
  Range {
    low: max(@low, low),
    high: if high is some(limit) { min(limit, @high else limit) } else { @high },
  }
}

// The whole percent by which the range reaches both below and above the true figure.
pub fn Range.margin(self, figure: Amount) -> Margin {
  if figure == 0 { return 100 }
  below = figure - @low
  room = if @high is some(high) { min(below, high - figure) } else { below }
  Margin(100 * room / figure)
}

// What the ranges of some cells add up to. `highs` leaves out the cells that have no high.
data Sum { lows: i128, highs: i128, without_high: Int }

fn Sum.of(cells: [Size], ranges: [Range]) -> Sum {
  Sum {
    lows: cells.sum(cell => ranges[cell].low),
    highs: cells.sum(cell => ranges[cell].high else 0),
    without_high: cells.count(cell => ranges[cell].high is none),
  }
}

fn Sum.less(self, range: Range) -> Sum {
  Sum {
    lows: @lows - range.low,
    highs: @highs - (range.high else 0),
    without_high: @without_high - Int(range.high is none),
  }
}

fn Sum.high(self) -> i128? {
  if @without_high == 0 { @highs } else { none }
}

data Step { cell: Size, range: Range }

// The narrower ranges that follow from one total and its parts.
fn steps_in(line: Line, ranges: [Range]) -> List<Step> {
  var steps = List<Step>()
  total = ranges[line.total]
  parts = Sum.of(line.parts, ranges)
  added_up = total.narrowed(parts.lows, parts.high())
  if added_up != total { steps.push(Step { cell: line.total, range: added_up }) }

  for cell in line.parts {
    others = parts.less(ranges[cell])
    range = ranges[cell].narrowed(
      if others.high() is some(high) { total.low - high } else { 0 },
      if total.high is some(high) { high - others.lows } else { none },
    )
    if range != ranges[cell] { steps.push(Step { cell, range }) }
  }

  steps
}

fn starting_range(grid: Grid, blanks: Blanks, cell: Size, measure: Measure) -> Range {
  if blanks.has(cell) { return Range {} }
  figure = grid.cells[cell].figures.get(measure)
  Range { low: figure, high: figure }
}

// Returns the range of each cell.
fn work_out(grid: Grid, blanks: Blanks, measure: Measure) -> List<Range> {
  var ranges = List.filled_by(grid.cells.size, cell => starting_range(grid, blanks, cell, measure))
  var waiting = Set.of(List.filled_by(grid.lines.size, at => Size(at)))
  while not waiting.is_empty() {
    for at in waiting.keys() {
      _ = waiting.swap_remove(at)
      for step in steps_in(grid.lines[at], ranges) {
        ranges[step.cell] = step.range
        waiting.extend(grid.lines_through[step.cell])
      }
    }
  }

  ranges
}

// The ranges of every cell in `Grid.cells`.
pub type Ranges { jobs: List<Range>, wages: List<Range> }

pub fn Ranges.of(grid: Grid, blanks: Blanks) -> Ranges {
  Ranges { jobs: work_out(grid, blanks, :jobs), wages: work_out(grid, blanks, :wages) }
}

pub fn Ranges.get(self, measure: Measure) -> [Range] {
  match measure {
    :jobs => @jobs
    :wages => @wages
  }
}

pub fn Ranges.margin(self, grid: Grid, cell: Size) -> Margin {
  Figures { jobs, wages } = grid.cells[cell].figures
  min(@jobs[cell].margin(jobs), @wages[cell].margin(wages))
}

// The least margin of any sensitive cell.
pub fn Ranges.narrowest_margin(self, grid: Grid, blanks: Blanks) -> Margin {
  var least: Margin = 100
  for cell in 0..grid.cells.size {
    if blanks.is_sensitive(cell) { least = min(least, @margin(grid, cell)) }
  }

  least
}

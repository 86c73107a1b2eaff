part of ranges

// The step narrows a range, and no further than the sum makes it.
spec fn Step.follows(self, sum: Sum, ranges: [Range]) -> Bool {
  opaque
  @cell < ranges.size and is_within(@range, ranges[@cell]) and every other: List<Range> {
    if are_within(other, ranges) and is_settled(other, sum) { is_within(other[@cell], @range) }
  }
}

spec fn goes_no_further(sum: Sum, before: [Range], after: [Range]) -> Bool {
  opaque
  every other: List<Range> {
    if are_within(other, before) and is_settled(other, sum) { are_within(other, after) }
  }
}

spec fn has_all_unsettled(grid: Grid, ranges: [Range], waiting: Set<Size>) -> Bool {
  every at, sum in grid.sums { waiting.has(at) or is_settled(ranges, sum) }
}

// Nothing has been narrowed that the steps wouldn't narrow.
spec fn is_on_course(grid: Grid, blanks: Blanks, measure: Measure, ranges: [Range]) -> Bool {
  opaque
  knows_published(grid, blanks, measure, ranges) and every other: List<Range> {
    if nothing_narrows(grid, blanks, measure, other) { are_within(other, ranges) }
  }
}

proof fn stays_on_course(
  grid: Grid,
  blanks: Blanks,
  measure: Measure,
  at: Int,
  before: [Range],
  after: [Range],
) {
  require is_on_course(grid, blanks, measure, before), are_within(after, before)
  require 0 <= at < grid.sums.size, goes_no_further(grid.sums[at], before, after)
  claim is_on_course(grid, blanks, measure, after)
}

// Narrower ranges add up to a narrower range.
proof fn extremes_are_within(inner: [Range], outer: [Range], cells: [Int]) {
  require are_within(inner, outer)
  claim lows(inner, cells) >= lows(outer, cells)
  claim if without_high(outer, cells) == 0 {
    without_high(inner, cells) == 0 and highs(inner, cells) <= highs(outer, cells)
  }

  if cells.size > 0 { extremes_are_within(inner, outer, cells[..cells.size - 1]) }
}

proof fn one_left_out(ranges: [Range], cells: [Int], at: Int) {
  require 0 <= at < cells.size
  claim lows(ranges, cells.without(at)) == lows(ranges, cells) - low_of(ranges, cells[at])
  claim highs(ranges, cells.without(at)) == highs(ranges, cells) - high_of(ranges, cells[at])
  claim without_high(ranges, cells.without(at))
    == without_high(ranges, cells) - Int(not has_high(ranges, cells[at]))
}

proof fn same_extremes(before: [Range], after: [Range], cells: [Int]) {
  require every cell in cells { before.get(cell) == after.get(cell) }
  claim lows(before, cells) == lows(after, cells) and highs(before, cells) == highs(after, cells)
  claim without_high(before, cells) == without_high(after, cells)

  if cells.size > 0 { same_extremes(before, after, cells[..cells.size - 1]) }
}

// A change to a cell only unsettles the sums that it's in.
proof fn stays_settled(before: [Range], after: [Range], sum: Sum) {
  require is_settled(before, sum), before.get(sum.total) == after.get(sum.total)
  require every part in sum.parts { before.get(part) == after.get(part) }
  claim is_settled(after, sum)

  same_extremes(before, after, sum.parts)
}

spec fn are_true_figures(grid: Grid, measure: Measure, ranges: [Range]) -> Bool {
  ranges.size == grid.cells.size and every at, range in ranges {
    range.low == grid.figure(at, measure) and range.high == range.low
  }
}

proof fn true_extremes(grid: Grid, measure: Measure, truth: [Range], cells: [Int]) {
  require are_true_figures(grid, measure, truth), every cell in cells { 0 <= cell < truth.size }
  claim lows(truth, cells) == sum_of(grid.survey.reports, grid.members_of_all(cells), measure)
  claim highs(truth, cells) == lows(truth, cells) and without_high(truth, cells) == 0

  if cells.last() is some(last) {
    true_extremes(grid, measure, truth, cells[..cells.size - 1])
    cell_adds_up(grid, last, measure)
  }
}

// Every total is the sum of its parts, so no step narrows the true figures.
proof fn truth_is_settled(grid: Grid, measure: Measure, truth: [Range], at: Int) {
  require are_true_figures(grid, measure, truth), 0 <= at < grid.sums.size
  claim is_settled(truth, grid.sums[at])

  sum = grid.sums[at]
  parts_add_up(grid, sum.total, sum.axis)
  cell_adds_up(grid, sum.total, measure)
  true_extremes(grid, measure, truth, sum.parts)
  prove every position, part in sum.parts {
    part_is_settled(truth, sum.total, part, sum.parts.without(position))
  } by {
    one_left_out(truth, sum.parts, position)
  }
}

proof fn truth_is_within(grid: Grid, blanks: Blanks, measure: Measure, ranges: [Range]) {
  require are_exact(grid, blanks, measure, ranges)
  claim ranges.size == grid.cells.size
  claim every at, cell in grid.cells { contains(ranges[at], cell.figures.get(measure)) }

  truth = grid.cells.map(cell => {
    Range { low: cell.figures.get(measure), high: cell.figures.get(measure) }
  })

  prove every at, sum in grid.sums { is_settled(truth, sum) } by {
    truth_is_settled(grid, measure, truth, at)
  }
}

// Defines, for claims, the ranges that README.md's steps give. Don't share any of it with
// ranges.stet.
import ../blanks { Blanks }
import ../figures { Measure }
import ../grid { Grid, Sum }
import ../ranges { Range }

pub spec fn low_of(ranges: [Range], cell: Int) -> Int {
  if ranges.get(cell) is some(range) { range.low } else { 0 }
}

pub spec fn has_high(ranges: [Range], cell: Int) -> Bool {
  ranges.get(cell) is some(range) and range.high is not none
}

pub spec fn high_of(ranges: [Range], cell: Int) -> Int {
  if ranges.get(cell) is some(range) and range.high is some(high) { high } else { 0 }
}

pub spec fn lows(ranges: [Range], cells: [Int]) -> Int { cells.sum(cell => low_of(ranges, cell)) }
pub spec fn highs(ranges: [Range], cells: [Int]) -> Int { cells.sum(cell => high_of(ranges, cell)) }

pub spec fn without_high(ranges: [Range], cells: [Int]) -> Int {
  cells.count(cell => not has_high(ranges, cell))
}

pub spec fn is_at_most(ranges: [Range], cell: Int, limit: Int) -> Bool {
  has_high(ranges, cell) and high_of(ranges, cell) <= limit
}

// The total is at least the sum of its parts' lows, and at most the sum of their highs.
pub spec fn total_is_settled(ranges: [Range], total: Int, parts: [Int]) -> Bool {
  low_of(ranges, total) >= lows(ranges, parts)
    and (without_high(ranges, parts) > 0 or is_at_most(ranges, total, highs(ranges, parts)))
}

// A part is at least the total's low less the others' highs, and at most its high less their lows.
pub spec fn part_is_settled(ranges: [Range], total: Int, part: Int, others: [Int]) -> Bool {
  (without_high(ranges, others) > 0
      or low_of(ranges, part) >= low_of(ranges, total) - highs(ranges, others))
    and (not has_high(ranges, total)
      or is_at_most(ranges, part, high_of(ranges, total) - lows(ranges, others)))
}

// No step in this sum narrows anything.
pub spec fn is_settled(ranges: [Range], sum: Sum) -> Bool {
  opaque
  total_is_settled(ranges, sum.total, sum.parts) and every at, part in sum.parts {
    part_is_settled(ranges, sum.total, part, sum.parts.without(at))
  }
}

pub spec fn is_within(inner: Range, outer: Range) -> Bool {
  inner.low >= outer.low
    and (outer.high is not some(limit) or (inner.high is some(high) and high <= limit))
}

pub spec fn are_within(inner: [Range], outer: [Range]) -> Bool {
  inner.size == outer.size and every cell, range in inner { is_within(range, outer[cell]) }
}

// Each published cell is known. A blank only has to be at least 0, as any Range is.
pub spec fn knows_published(grid: Grid, blanks: Blanks, measure: Measure, ranges: [Range]) -> Bool {
  ranges.size == grid.cells.size and every at, cell in grid.cells {
    figure = cell.figures.get(measure)
    blanks.hides(at) or (low_of(ranges, at) >= figure and is_at_most(ranges, at, figure))
  }
}

pub spec fn nothing_narrows(grid: Grid, blanks: Blanks, measure: Measure, ranges: [Range]) -> Bool {
  knows_published(grid, blanks, measure, ranges)
    and every sum in grid.sums { is_settled(ranges, sum) }
}

// In whatever order the steps are taken, they end at the widest ranges that none of them narrows.
pub spec fn are_exact(grid: Grid, blanks: Blanks, measure: Measure, ranges: [Range]) -> Bool {
  opaque
  nothing_narrows(grid, blanks, measure, ranges) and every other: List<Range> {
    if nothing_narrows(grid, blanks, measure, other) { are_within(other, ranges) }
  }
}

// The range reaches this percent below and above the figure.
pub spec fn reaches(range: Range, figure: Int, percent: Int) -> Bool {
  100 * (figure - range.low) >= percent * figure
    and (range.high is not some(high) or 100 * (high - figure) >= percent * figure)
}

pub spec fn contains(range: Range, figure: Int) -> Bool {
  range.low <= figure and (range.high is not some(high) or figure <= high)
}

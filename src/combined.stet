// What the hidden parts of each published total come to together.
import ./blanks { Blanks }
import ./figures { Figures, Measure }
import ./grid { Axis, Grid, cell_adds_up, cells_add_up, parts_add_up }
import ./remainders
import ./reports { sum_of }
import ./sensitivity { Rules }
import ./totals { Place }

// A row of combined.csv: how many hidden direct parts `total` has along one axis, and their
// figures.
pub data Combined { total: Place, axis: Axis, hidden_parts: Size, figures: Figures }

spec fn blanks_in(grid: Grid, blanks: Blanks, total: Int, axis: Axis) -> [Int] {
  grid.parts(total, axis).filter(part => blanks.hides(part))
}

spec fn needs_row(grid: Grid, blanks: Blanks, total: Int, axis: Axis) -> Bool {
  not blanks.hides(total) and blanks_in(grid, blanks, total, axis).size > 0
}

// Rule 11 of NOTES.md, for the total at this position.
spec fn Combined.is_right(self, grid: Grid, blanks: Blanks, total: Int) -> Bool {
  cell = grid.cells.get(total) else return false
  hidden = blanks_in(grid, blanks, total, @axis)
  @total == cell.place
    and needs_row(grid, blanks, total, @axis)
    and @hidden_parts == hidden.size
    and every measure: Measure {
      @figures.get(measure) == sum_of(grid.survey.reports, grid.members_of_all(hidden), measure)
    }
}

spec fn Combined.is_before(self, total: Place, axis: Axis) -> Bool {
  @total.is_before(total) or (@total == total and @axis == :industry and axis == :region)
}

// These are all the rows for the first `count` cells, in order, and each is right.
pub spec fn are_right(rows: [Combined], grid: Grid, blanks: Blanks, count: Int) -> Bool {
  opaque
  each_is_right = every row in rows {
    any total in 0..count { row.is_right(grid, blanks, total) }
  }

  none_is_missing = every total in 0..count, axis: Axis {
    if needs_row(grid, blanks, total, axis) {
      any row in rows { row.axis == axis and row.is_right(grid, blanks, total) }
    }
  }

  in_order = every i in 0..rows.size, j in 0..i { rows[j].is_before(rows[i].total, rows[i].axis) }
  each_is_right and none_is_missing and in_order
}

fn combine(grid: Grid, blanks: Blanks, total: Size, axis: Axis) -> Combined? {
  proved require blanks.reasons.size == grid.cells.size
  claim (result is not none) == needs_row(grid, blanks, total, axis)
  claim if result is some(row) { row.axis == axis and row.is_right(grid, blanks, total) }

  // Adding its published parts to this row would give a hidden total away.
  if blanks.has(total) { return none }

  sum = try grid.split(total, axis)
  hidden = sum.parts.filter(part => blanks.has(part))
  proof filter_same(sum.parts, part => blanks.has(part), part => blanks.hides(part))
  prove hidden == blanks_in(grid, blanks, total, axis)
  if hidden.is_empty() { return none }

  proof cells_add_up(grid, hidden, :jobs)
  proof cells_add_up(grid, hidden, :wages)
  figures = Figures {
    jobs: hidden.sum(part => grid.cells[part].figures.jobs),
    wages: hidden.sum(part => grid.cells[part].figures.wages),
  }

  Combined { total: grid.cells[total].place, axis, hidden_parts: hidden.size, figures }
}

// They're in the order of their totals, and by industry before region.
pub fn find_rows(grid: Grid, blanks: Blanks) -> List<Combined> {
  proved require blanks.reasons.size == grid.cells.size
  claim are_right(result, grid, blanks, grid.cells.size)

  var found = List<Combined>()
  for total in 0..grid.cells.size {
    invariant are_right(found, grid, blanks, total)

    for axis in Axis.all {
      if combine(grid, blanks, total, axis) is some(row) { found.push(row) }
    }
  }

  found
}

// A row is a published total less its published parts. So it gives no blank away, and narrows no
// range, that the other tables don't.
pub proof fn tells_nothing_new(
  row: Combined,
  grid: Grid,
  blanks: Blanks,
  total: Int,
  measure: Measure,
) {
  require row.is_right(grid, blanks, total)

  spec published = grid.parts(total, row.axis).filter(part => not blanks.hides(part))
  claim not blanks.hides(total)
  claim row.figures.get(measure)
    == grid.figure(total, measure) - published.sum(part => grid.figure(part, measure))

  parts = grid.parts(total, row.axis)
  parts_add_up(grid, total, row.axis)
  cell_adds_up(grid, total, measure)
  cells_add_up(grid, parts, measure)
  filter_sum(parts, part => blanks.hides(part), part => grid.figure(part, measure))
}

// The reports in a row have enough employers between them, and no dominant one.
pub proof fn exposes_nobody(row: Combined, grid: Grid, rules: Rules, blanks: Blanks, total: Int) {
  require row.is_right(grid, blanks, total), remainders.are_harmless(grid, rules, blanks)

  spec hidden = blanks_in(grid, blanks, total, row.axis)
  claim sensitivity.is_safe(grid.survey.reports, grid.members_of_all(hidden), rules)

  prove grid.members(hidden[0]).size > 0
}

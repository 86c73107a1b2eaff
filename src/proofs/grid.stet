part of grid

// Once a cell is at the bottom of one axis, so are its parts along the other.
pub proof fn stays_at_bottom(grid: Grid, cell: Int, part: Int, axis: Axis) {
  require grid.parts(cell, axis).size == 0, grid.parts(cell, axis.other()).has(part)
  claim grid.parts(part, axis).size == 0

  // Otherwise a report in one of those would fall in a part of the cell too.
  if grid.parts(part, axis).first() is some(finer) {
    outer = grid.cells[cell].place
    middle = grid.cells[part].place
    inner = grid.cells[finer].place
    prove grid.parts(part, axis).count_of(finer) > 0
    prove grid.parts(cell, axis.other()).count_of(part) > 0
    prove is_part_of(grid.survey, inner, middle, axis)
    prove is_part_of(grid.survey, middle, outer, axis.other())
    report = grid.survey.reports[grid.cells[finer].members[0]]
    prove totals.falls_in(grid.survey, report, inner)
    corner = if axis == :industry {
      Place { ..inner, region: outer.region }
    } else {
      Place { ..inner, industry: outer.industry }
    }

    if axis == :industry {
      grid.survey.regions.is_within_parent(report.region, inner.region, outer.region)
    } else {
      grid.survey.industries.is_within_parent(report.industry, inner.industry, outer.industry)
    }

    prove totals.falls_in(grid.survey, report, corner)
    prove not totals.has_no_reports(grid.survey, corner)
    prove is_part_of(grid.survey, corner, outer, axis)
    if grid.cells.find_where(each => each.place == corner) is some(at) {
      prove grid.parts(cell, axis).count_of(at) == 1
    }
  }
}

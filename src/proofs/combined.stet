part of combined

// Adding up some cells' figures is the same as adding up their reports.
proof fn cells_add_up(grid: Grid, cells: [Int], measure: Measure) {
  claim cells.sum(cell => amount(grid, cell, measure))
    == sum_of(grid.survey.reports, grid.members_of_all(cells), measure)

  if cells.last() is some(last) {
    cells_add_up(grid, cells[..cells.size - 1], measure)
    cell_adds_up(grid, last, measure)
  }
}

proof fn cell_adds_up(grid: Grid, cell: Int, measure: Measure) {
  claim amount(grid, cell, measure) == sum_of(grid.survey.reports, grid.members(cell), measure)

  if grid.cells.get(cell) is some(found) {
    totals.members_add_up(grid.survey, found.place, measure, grid.survey.reports.size)
  }
}

// Defines, for claims, what a reader has left after subtracting published cells from a total.
import ../blanks { Blanks }
import ../grid { Axis, Grid }

// Subtraction goes on through hidden subtotals, since the published cells below those can be
// subtracted too: first along `axis`, and from the bottom of that along the other.
pub spec fn next_below(grid: Grid, cell: Int, axis: Axis) -> [Int] {
  claim every part in result { 0 <= cell < part < grid.cells.size }

  if grid.parts(cell, axis).size > 0 {
    grid.parts(cell, axis)
  } else {
    grid.parts(cell, axis.other())
  }
}

// The reports in a cell that can't be subtracted, as positions in `Survey.reports`.
pub spec fn left_of(grid: Grid, blanks: Blanks, axis: Axis, cell: Int) -> [Int] {
  decreases (grid.cells.size - cell, 1, 0)

  if not (0 <= cell < grid.cells.size and blanks.hides(cell)) { return [] }
  count = next_below(grid, cell, axis).size
  if count == 0 { grid.cells[cell].members } else { left_below(grid, blanks, axis, cell, count) }
}

// The same, for the first `count` of the cells that are next below this one.
pub spec fn left_below(grid: Grid, blanks: Blanks, axis: Axis, cell: Int, count: Int) -> [Int] {
  decreases (grid.cells.size - cell, 0, count)

  last = next_below(grid, cell, axis).get(count - 1) else return []
  left_below(grid, blanks, axis, cell, count - 1) + left_of(grid, blanks, axis, last)
}

// The same, for a total that has these parts.
pub spec fn left_of_all(grid: Grid, blanks: Blanks, axis: Axis, parts: [Int]) -> [Int] {
  parts.flat_map(part => left_of(grid, blanks, axis, part))
}

// What the hidden parts of each published total come to together.
import ./blanks { Blanks }
import ./figures { Figures }
import ./grid { Axis, Grid }
import ./totals { Place }

// The hidden direct parts of `total` along one axis: how many there are, and their sums.
pub data Combined { total: Place, axis: Axis, hidden_parts: Size, figures: Figures }

fn combine(grid: Grid, blanks: Blanks, total: Size, axis: Axis) -> Combined? {
  // Adding its published parts to this sum would give a hidden total away.
  if blanks.has(total) { return none }

  line = try grid.split(total, axis)
  hidden = line.parts.filter(part => blanks.has(part))
  if hidden.is_empty() { return none }

  figures = Figures {
    jobs: hidden.sum(part => grid.cells[part].figures.jobs),
    wages: hidden.sum(part => grid.cells[part].figures.wages),
  }

  Combined { total: grid.cells[total].place, axis, hidden_parts: hidden.size, figures }
}

// They're in the order of their totals, and by industry before region.
pub fn sums(grid: Grid, blanks: Blanks) -> List<Combined> {
  var found = List<Combined>()
  for total in 0..grid.cells.size {
    for axis in Axis.all {
      if combine(grid, blanks, total, axis) is some(sum) { found.push(sum) }
    }
  }

  found
}

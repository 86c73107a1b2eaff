// Anyone can subtract a published total's published parts, and get the sum of its hidden ones. Two
// blanks aren't enough if both are Acme's branches, so that remainder is judged like a cell.
//
// Safe groups of reports are still safe when they're taken together. So a remainder that has
// passed stays safe whatever else is hidden later, and one pass over the lines is enough.
import ./blanks { Blanks }
import ./grid { Axis, Grid, Line }
import ./sensitivity { Rules, Tally }

// What a subtraction leaves. It goes on through hidden subtotals, since the published cells below
// those can be subtracted too: first along `axis`, and from the bottom of that along the other.
type Remainder {
  axis: Axis,
  // The reports in the hidden cells that have no parts.
  tally: Tally,
  is_empty: Bool = true,
  // The published cells that were subtracted, with a group for each call of `absorb`.
  subtracted: List<List<Size>> = [],
}

fn Remainder.absorb(edit self, grid: Grid, blanks: Blanks, cells: [Size]) {
  var waiting = copy cells, visible = List<Size>()
  while waiting.pop() is some(cell) {
    if not blanks.has(cell) {
      visible.push(cell)
    } else if (grid.split(cell, @axis) else grid.split(cell, @axis.other())) is some(line) {
      waiting.extend(line.parts)
    } else {
      @is_empty = false
      for at in grid.cells[cell].members { @tally.add(grid.survey.reports[at]) }
    }
  }

  @subtracted.push(visible)
}

// Picks the smallest cell that's large enough to end any company's dominance by itself, or failing
// that the smallest of all. The latest group goes first, because hiding a subtotal does no good
// until some of its parts are hidden too.
fn Remainder.take_cover(edit self, grid: Grid, rules: Rules, blanks: Blanks) -> Size {
  edit group = @subtracted.last_where(cells => not cells.is_empty())
    else panic("with nothing subtracted, the remainder is the published total, which is safe")
  at = group.find_min_by(cell => {
    (@tally.stays_dominated(rules, grid.cells[cell].figures), blanks.cost(grid, cell))
  }) else panic("the group isn't empty")

  group.swap_remove(at)
}

fn cover_line(grid: Grid, rules: Rules, line: Line, edit blanks: Blanks) {
  if blanks.has(line.total) { return }

  var remainder = Remainder { axis: line.axis, tally: Tally.of(grid.survey.reports, []) }
  remainder.absorb(grid, blanks, line.parts)
  if remainder.is_empty { return }

  while remainder.tally.risk(rules) is some(risk) {
    cell = remainder.take_cover(grid, rules, blanks)
    blanks.hide(grid, cell, :exposed_remainder(line.total, line.axis, risk))
    remainder.absorb(grid, blanks, [cell])
  }
}

// The sensitive cells have to be hidden already.
pub fn cover(grid: Grid, rules: Rules, edit blanks: Blanks) {
  claim blanks.extends(old blanks)

  for line in grid.lines { cover_line(grid, rules, line, edit blanks) }
}

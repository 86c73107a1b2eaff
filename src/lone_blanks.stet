// A sum with one blank in it gives that blank away, so this hides a second cell.
import ./blanks { Blanks }
import ./causes
import ./grid { Axis, Grid, Line, has_line }

pub spec fn is_covered(line: Line, blanks: Blanks) -> Bool {
  hidden_parts = line.parts.count(part => blanks.hides(part))
  if blanks.hides(line.total) { hidden_parts != 0 } else { hidden_parts != 1 }
}

// Each total that has parts is in a line.
pub proof fn every_total_is_covered(grid: Grid, blanks: Blanks, total: Int, axis: Axis) {
  require every line in grid.lines { is_covered(line, blanks) }

  spec parts = grid.parts(total, axis)
  spec hidden = parts.count(part => blanks.hides(part))
  claim if blanks.hides(total) { parts.size == 0 or hidden > 0 } else { hidden != 1 }

  prove has_line(grid.survey, grid.cells, grid.lines, total, axis)
}

// Returns the line's blank, if it has exactly one. That may be its total.
fn lone_blank(line: Line, blanks: Blanks) -> Size? {
  claim (result is none) == is_covered(line, blanks)
  claim if result is some(alone) { causes.is_only_blank(blanks, alone, line.total, line.parts) }

  match (blanks.has(line.total), line.parts.count(part => blanks.has(part))) {
    (true, 0) => line.total
    (false, 1) => try line.parts.first_where(part => blanks.has(part))
    else => none
  }
}

// The total is only hidden if it has no other part to give.
fn best_cover(grid: Grid, line: Line, blanks: Blanks) -> Size {
  claim line.parts.has(result)
    or (result == line.total and every part in line.parts { blanks.hides(part) })

  visible = line.parts.filter(part => not blanks.has(part))
  visible.min_by(part => blanks.cost(grid, part)) else line.total
}

// Each new blank may be alone in another sum, so this goes round until it finds none.
pub fn cover(grid: Grid, edit blanks: Blanks) {
  claim every line in grid.lines { is_covered(line, blanks) }
  claim blanks.extends(old blanks)
  claim terminates

  loop {
    decreases blanks.visible_count()

    spec before = blanks.visible_count()
    var is_settled = true
    for line in grid.lines {
      invariant if is_settled {
        blanks.visible_count() == before
      } else {
        blanks.visible_count() < before
      }

      protected = lone_blank(line, blanks) else continue
      blanks.hide(
        grid,
        best_cover(grid, line, blanks),
        :lone_blank(protected, line.total, line.axis),
      )
      is_settled = false
    }

    if is_settled { return }
  }
}

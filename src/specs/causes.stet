// Defines, for claims, what makes a reason true. It's about the moment before its cell is hidden.
import ../blanks { Blanks, Reason }
import ../grid { Grid }
import ./subtraction { left_of_all }

pub spec fn is_only_blank(blanks: Blanks, blank: Int, total: Int, parts: [Int]) -> Bool {
  cells = [total] + parts
  cells.has(blank) and every cell in cells { blanks.hides(cell) == (cell == blank) }
}

pub spec fn is_cause(grid: Grid, blanks: Blanks, at: Int, reason: Reason) -> Bool {
  cell = grid.cells.get(at) else return false
  match reason {
    :sensitive(risk) => risk.is_true_of(grid.survey.reports, cell.members, blanks.rules)
    :exposed_remainder(total, axis, risk) => {
      left = left_of_all(grid, blanks, axis, grid.parts(total, axis))
      not blanks.hides(total)
        and left.size > 0
        and risk.is_true_of(grid.survey.reports, left, blanks.rules)
        and at != total
        and grid.contains(total, cell.place)
    }
    :lone_blank(protected, total, axis) => {
      parts = grid.parts(total, axis)
      is_only_blank(blanks, protected, total, parts)
        and (parts.has(at) or (at == total and every part in parts { part == protected }))
    }
    // That the blank could have been worked out is only tested, in cover_model.tests.
    :leak(protected, _) => blanks.hides(protected)
    // That its range was too narrow is only tested, in range_model.tests.
    :narrow_range(protected, _, _) => blanks.reasons.get(protected) is some(some(:sensitive(_)))
  }
}

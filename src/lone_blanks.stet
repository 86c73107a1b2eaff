// A sum with one blank in it gives that blank away, so this hides a second cell.
import ./blanks { Blanks }
import ./grid { Axis, Grid, Sum, has_sum }
import ./specs/causes

pub spec fn is_covered(sum: Sum, blanks: Blanks) -> Bool {
  hidden_parts = sum.parts.count(part => blanks.hides(part))
  if blanks.hides(sum.total) { hidden_parts != 0 } else { hidden_parts != 1 }
}

// Each total that has parts is in a sum.
pub proof fn every_total_is_covered(grid: Grid, blanks: Blanks, total: Int, axis: Axis) {
  require every sum in grid.sums { is_covered(sum, blanks) }

  spec parts = grid.parts(total, axis)
  spec hidden = parts.count(part => blanks.hides(part))
  claim if blanks.hides(total) { parts.size == 0 or hidden > 0 } else { hidden != 1 }

  prove has_sum(grid.survey, grid.cells, grid.sums, total, axis)
}

// Returns the sum's blank, if it has exactly one. That may be its total.
fn lone_blank(sum: Sum, blanks: Blanks) -> Size? {
  claim (result is none) == is_covered(sum, blanks)
  claim if result is some(alone) { causes.is_only_blank(blanks, alone, sum.total, sum.parts) }

  match (blanks.has(sum.total), sum.parts.count(part => blanks.has(part))) {
    (true, 0) => sum.total
    (false, 1) => try sum.parts.first_where(part => blanks.has(part))
    else => none
  }
}

// The total is only hidden if it has no other part to give.
fn best_cover(grid: Grid, sum: Sum, blanks: Blanks) -> Size {
  claim sum.parts.has(result)
    or (result == sum.total and every part in sum.parts { blanks.hides(part) })

  visible = sum.parts.filter(part => not blanks.has(part))
  visible.min_by(part => blanks.cost(grid, part)) else sum.total
}

// Each new blank may be alone in another sum, so this goes round until it finds none.
pub fn cover(grid: Grid, edit blanks: Blanks) {
  claim every sum in grid.sums { is_covered(sum, blanks) }
  claim blanks.extends(old blanks)
  claim terminates

  loop {
    decreases blanks.visible_count()

    spec before = blanks.visible_count()
    var is_settled = true
    for sum in grid.sums {
      invariant if is_settled {
        blanks.visible_count() == before
      } else {
        blanks.visible_count() < before
      }

      protected = lone_blank(sum, blanks) else continue
      blanks.hide(grid, best_cover(grid, sum, blanks), :lone_blank(protected, sum.total, sum.axis))
      is_settled = false
    }

    if is_settled { return }
  }
}

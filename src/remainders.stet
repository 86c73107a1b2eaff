// Anyone can subtract a published total's published parts, and get its hidden ones together. Two
// blanks aren't enough if both are Acme's branches, so that remainder is judged like a cell.
//
// Safe groups of reports are still safe when they're taken together. So a remainder that has
// passed stays safe whatever else is hidden later, and one pass over the sums is enough.
import ./blanks { Blanks }
import ./grid { Axis, Grid, Sum, parts_add_up, parts_are_apart, stays_at_bottom }
import ./sensitivity { Risk, Rules, Tally, harmless_together, is_harmless }
import ./specs/causes
import ./specs/subtraction { left_of, left_of_all, next_below }
import ./totals { Place }

part proofs/remainders

// Rule 3 of NOTES.md, for a reader who stops at a total's own parts and for one who goes on down.
pub spec fn are_harmless(grid: Grid, rules: Rules, blanks: Blanks) -> Bool {
  opaque
  every total in 0..grid.cells.size, axis: Axis {
    left = left_of_all(grid, blanks, axis, grid.parts(total, axis))
    hidden_parts = grid.parts(total, axis).filter(part => blanks.hides(part))
    if not blanks.hides(total) {
      is_harmless(grid.survey.reports, grid.members_of_all(hidden_parts), rules)
        and is_harmless(grid.survey.reports, left, rules)
    }
  }
}

// What a subtraction leaves. It's kept up to date as cells are hidden.
type Remainder {
  axis: Axis,
  // The reports in the hidden cells that have no parts.
  tally: Tally,
  is_empty: Bool = true,
  // The published cells that were subtracted, with a group for each call of `absorb`.
  subtracted: List<List<Size>> = [],
}

fn Remainder.absorb(edit self, grid: Grid, blanks: Blanks, cells: [Size]) {
  proved require @tally.is_right(grid.survey.reports) and @is_empty == (@tally.members.size == 0)
  claim @tally.is_right(grid.survey.reports) and @is_empty == (@tally.members.size == 0)
  claim @axis == old @axis
  claim refines(grid, blanks, @axis, @pieces([]), (old self).pieces(cells))
  claim every cell in @cells() { (old self).cells().has(cell) or not blanks.hides(cell) }

  var waiting = copy cells, visible = List<Size>()
  spec start = @pieces(cells)
  proof refines_itself(grid, blanks, @axis, start)
  loop {
    invariant @tally.is_right(grid.survey.reports) and @is_empty == (@tally.members.size == 0)
    invariant refines(grid, blanks, @axis, @pieces(visible + waiting), start)
    invariant every cell in visible { not blanks.hides(cell) }

    spec before = @pieces(visible + waiting)
    cell = waiting.pop() else break
    if not blanks.has(cell) {
      visible.push(cell)
      proof after_reordering(grid, blanks, @axis, start, before, @pieces(visible + waiting))
    } else if (grid.split(cell, @axis) else grid.split(cell, @axis.other())) is some(sum) {
      waiting.extend(sum.parts)
      proof after_opening(grid, blanks, @axis, start, before, cell, @pieces(visible + waiting))
    } else {
      @is_empty = false
      @tally.add(grid.survey.reports, grid.cells[cell].members)
      proof after_opening(grid, blanks, @axis, start, before, cell, @pieces(visible + waiting))
    }
  }

  spec last = @pieces(visible + waiting)
  @subtracted.push(visible)
  proof after_reordering(grid, blanks, @axis, start, last, @pieces([]))
}

// Picks the smallest cell that's enough by itself, or failing that the smallest of all. A published
// cell is safe, so it brings enough employers and makes no other company dominant. The latest group
// goes first, because hiding a subtotal does no good until some of its parts are hidden too.
fn Remainder.take_cover(edit self, grid: Grid, rules: Rules, blanks: Blanks) -> Size {
  claim is_permutation(@cells() + [result], (old self).cells()) by {
    prove every cell in @cells() + [result] + (old self).cells() {
      @cells().count_of(cell) + Int(cell == result) == (old self).cells().count_of(cell)
    } by {
      counted_by_group(@subtracted, cell)
      counted_by_group(old @subtracted, cell)
    }
  }

  edit group = @subtracted.last_where(cells => not cells.is_empty())
    else panic("with nothing subtracted, the remainder is the published total, which is safe")
  dominances = @tally.dominances(rules)
  at = group.find_min_by(cell => {
    falls_short =
      dominances.any(each => each.outlasts(grid.survey.reports, grid.cells[cell], rules))
    (falls_short, blanks.cost(grid, cell))
  }) else panic("the group isn't empty")

  group.swap_remove(at)
}

fn cover_sum(grid: Grid, rules: Rules, sum: Sum, edit blanks: Blanks) {
  proved require blanks.hides_all_sensitive(grid, rules)
  proved require sum.parts == grid.parts(sum.total, sum.axis)
  proved require is_done_after(grid, rules, blanks, sum.total)
  claim blanks.extends(old blanks)
  claim stays_harmless(grid, rules, blanks, sum)

  if blanks.has(sum.total) { return }

  var remainder = Remainder { axis: sum.axis, tally: Tally.of(grid.survey.reports, []) }
  spec whole = remainder.pieces(sum.parts)
  remainder.absorb(grid, blanks, sum.parts)
  while not remainder.is_empty {
    invariant refines(grid, blanks, sum.axis, remainder.pieces([]), whole)
    invariant every cell in remainder.cells() { not blanks.hides(cell) }

    risk = remainder.tally.risk(proof_only(grid.survey.reports), rules) else break
    cell = remainder.take_cover(grid, rules, blanks)
    spec middle = remainder.pieces([cell])
    proof cover_has_cause(grid, blanks, sum, whole, middle, risk)
    blanks.hide(grid, cell, :exposed_remainder(sum.total, sum.axis, risk))
    remainder.absorb(grid, blanks, [cell])
  }

  proof one_pass_is_enough(grid, rules, old blanks, blanks, sum, remainder.pieces([]), whole)
}

pub fn cover(grid: Grid, rules: Rules, edit blanks: Blanks) {
  proved require blanks.hides_all_sensitive(grid, rules)
  claim blanks.extends(old blanks)
  claim every later: Blanks {
    if later.extends(blanks) { are_harmless(grid, rules, later) }
  } by {
    every_total_has_a_sum(grid, rules, blanks, later)
  }

  for at, sum in grid.sums {
    // A sum that's been covered never needs another look.
    invariant every done in 0..at { stays_harmless(grid, rules, blanks, grid.sums[done]) }

    spec before = blanks
    cover_sum(grid, rules, sum, edit blanks)
    prove every done in 0..at { stays_harmless(grid, rules, blanks, grid.sums[done]) } by {
      still_stays_harmless(grid, rules, before, blanks, grid.sums[done])
    }
  }
}

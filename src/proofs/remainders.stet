// The lemmas for rule 3. The main ones are `one_pass_is_enough` and `cover_has_cause`.
part of remainders

// A total that's been taken apart into some loose reports and some whole cells.
spec data Pieces { reports: List<Int>, cells: List<Int> }

spec fn Remainder.cells(self) -> [Int] { @subtracted.flat_map(group => group) }

proof fn counted_by_group(groups: [List<Int>], cell: Int) {
  claim groups.flat_map(group => group).count_of(cell) == groups.sum(group => group.count_of(cell))

  if groups.size > 0 { counted_by_group(groups[..groups.size - 1], cell) }
}

spec fn Remainder.pieces(self, more: [Int]) -> Pieces {
  Pieces { reports: @tally.members, cells: @cells() + more }
}

proof fn left_of_a_total(grid: Grid, blanks: Blanks, axis: Axis, cell: Int) {
  claim if blanks.hides(cell) and next_below(grid, cell, axis).size > 0 {
    left_of(grid, blanks, axis, cell)
      == left_of_all(grid, blanks, axis, next_below(grid, cell, axis))
  }

  left_below_is_left_of_all(grid, blanks, axis, cell, next_below(grid, cell, axis).size)
}

proof fn left_below_is_left_of_all(grid: Grid, blanks: Blanks, axis: Axis, cell: Int, count: Int) {
  require 0 <= count <= next_below(grid, cell, axis).size
  claim subtraction.left_below(grid, blanks, axis, cell, count)
    == left_of_all(grid, blanks, axis, next_below(grid, cell, axis)[..count])

  if count > 0 {
    left_below_is_left_of_all(grid, blanks, axis, cell, count - 1)
  }
}

spec fn times_left(grid: Grid, blanks: Blanks, axis: Axis, cells: [Int], report: Int) -> Int {
  cells.sum(cell => left_of(grid, blanks, axis, cell).count_of(report))
}

proof fn times_left_counts(grid: Grid, blanks: Blanks, axis: Axis, cells: [Int], report: Int) {
  claim left_of_all(grid, blanks, axis, cells).count_of(report)
    == times_left(grid, blanks, axis, cells, report)

  if cells.size > 0 {
    times_left_counts(grid, blanks, axis, cells[..cells.size - 1], report)
  }
}

spec fn Pieces.times_left(self, grid: Grid, blanks: Blanks, axis: Axis, report: Int) -> Int {
  @reports.count_of(report) + times_left(grid, blanks, axis, @cells, report)
}

// How many of the cells contain this place.
spec fn Pieces.depth(self, grid: Grid, place: Place) -> Int {
  @cells.count(cell => grid.contains(cell, place))
}

// A position that, unlike an Int, has no limit.
spec data Position { at: Int }

// `finer` is `whole` with some of its hidden cells opened up. The same reports are left of both,
// whatever else is hidden later.
spec fn refines(grid: Grid, blanks: Blanks, axis: Axis, finer: Pieces, whole: Pieces) -> Bool {
  opaque
  (every cell in finer.cells {
    any outer in whole.cells { outer <= cell }
  })
    and (every place: Place { finer.depth(grid, place) <= whole.depth(grid, place) })
    and every later: Blanks, report: Position {
      if later.extends(blanks) {
        finer.times_left(grid, later, axis, report.at)
          == whole.times_left(grid, later, axis, report.at)
      }
    }
}

proof fn refines_itself(grid: Grid, blanks: Blanks, axis: Axis, whole: Pieces) {
  claim refines(grid, blanks, axis, whole, whole)
}

proof fn after_reordering(
  grid: Grid,
  blanks: Blanks,
  axis: Axis,
  whole: Pieces,
  before: Pieces,
  after: Pieces,
) {
  require refines(grid, blanks, axis, before, whole)
  require after.reports == before.reports, is_permutation(after.cells, before.cells)
  claim refines(grid, blanks, axis, after, whole)
}

// A hidden cell can be replaced by its parts, or by its reports if it has none.
proof fn after_opening(
  grid: Grid,
  blanks: Blanks,
  axis: Axis,
  whole: Pieces,
  before: Pieces,
  cell: Int,
  after: Pieces,
) {
  require refines(grid, blanks, axis, before, whole),
    0 <= cell < grid.cells.size,
    blanks.hides(cell)
  require before.cells.has(cell)
  require is_permutation(after.cells + [cell], before.cells + next_below(grid, cell, axis))
  require after.reports
    == if next_below(grid, cell, axis).size == 0 {
      before.reports + grid.cells[cell].members
    } else {
      before.reports
    }

  claim refines(grid, blanks, axis, after, whole)

  below = next_below(grid, cell, axis)
  prove every place: Place { after.depth(grid, place) <= before.depth(grid, place) } by {
    parts_are_apart(grid, cell, axis, place)
  }

  prove every later: Blanks, report: Position {
    if later.extends(blanks) {
      after.times_left(grid, later, axis, report.at)
        == before.times_left(grid, later, axis, report.at)
    }
  } by {
    left_of_a_total(grid, later, axis, cell)
    times_left_counts(grid, later, axis, below, report.at)
    permutation_sum(
      after.cells + [cell],
      before.cells + below,
      each => left_of(grid, later, axis, each).count_of(report.at),
    )
  }

  prove every each in after.cells { before.cells.has(each) or below.has(each) }
}

// What's left of the sum's total exposes nobody, whatever else is hidden later.
spec fn stays_harmless(grid: Grid, rules: Rules, blanks: Blanks, sum: Sum) -> Bool {
  opaque
  blanks.hides(sum.total) or every later: Blanks {
    if later.extends(blanks) {
      is_harmless(grid.survey.reports, left_of_all(grid, later, sum.axis, sum.parts), rules)
    }
  }
}

proof fn every_total_has_a_sum(grid: Grid, rules: Rules, blanks: Blanks, later: Blanks) {
  require later.extends(blanks), every sum in grid.sums { stays_harmless(grid, rules, blanks, sum) }
  require later.hides_all_sensitive(grid, rules)
  claim are_harmless(grid, rules, later)

  prove every total in 0..grid.cells.size, axis: Axis {
    left = left_of_all(grid, later, axis, grid.parts(total, axis))
    later.hides(total) or is_harmless(grid.survey.reports, left, rules)
  } by {
    prove grid.parts(total, axis).size == 0
      or any sum in grid.sums { sum.total == total and sum.axis == axis }
    if grid.sums.first_where(sum => sum.total == total and sum.axis == axis) is some(sum) {
      prove sum.parts == grid.parts(total, axis)
      prove stays_harmless(grid, rules, blanks, sum)
    }
  }

  prove every total in 0..grid.cells.size, axis: Axis {
    hidden_parts = grid.parts(total, axis).filter(part => later.hides(part))
    if not later.hides(total) {
      is_harmless(grid.survey.reports, grid.members_of_all(hidden_parts), rules)
    }
  } by {
    parts = grid.parts(total, axis)
    filter_flat_map(parts, part => later.hides(part), part => left_of(grid, later, axis, part))
    harmless_to_subtract_less(
      grid,
      rules,
      later,
      axis,
      total,
      parts.filter(part => later.hides(part)),
      [],
    )
  }
}

// What's put back is published, and so is harmless. The cells all come after `total`.
proof fn harmless_to_subtract_less(
  grid: Grid,
  rules: Rules,
  blanks: Blanks,
  axis: Axis,
  total: Int,
  cells: [Int],
  others: [Int],
) {
  require blanks.hides_all_sensitive(grid, rules), total < grid.cells.size
  require every cell in cells { 0 <= total < cell < grid.cells.size }
  require is_harmless(grid.survey.reports, left_of_all(grid, blanks, axis, cells) + others, rules)
  decreases (grid.cells.size - total, cells.size)
  claim is_harmless(grid.survey.reports, grid.members_of_all(cells) + others, rules)

  if cells.last() is some(last) {
    reports = grid.survey.reports
    earlier = cells[..cells.size - 1]
    rest = left_of_all(grid, blanks, axis, earlier) + others
    below = next_below(grid, last, axis)
    widened = left_of_all(grid, blanks, axis, earlier) + (grid.members(last) + others)
    if not blanks.hides(last) {
      harmless_together(reports, rest, grid.members(last), widened, rules)
    } else if below.size > 0 {
      left_of_a_total(grid, blanks, axis, last)
      harmless_together(
        reports,
        left_of_all(grid, blanks, axis, cells) + others,
        [],
        left_of_all(grid, blanks, axis, below) + rest,
        rules,
      )
      harmless_to_subtract_less(grid, rules, blanks, axis, last, below, rest)
      parts_add_up(grid, last, if grid.parts(last, axis).size > 0 { axis } else { axis.other() })
      harmless_together(reports, grid.members_of_all(below) + rest, [], widened, rules)
    }

    harmless_to_subtract_less(
      grid,
      rules,
      blanks,
      axis,
      total,
      earlier,
      grid.members(last) + others,
    )
  }
}

// The sums of all the cells after this one have been covered.
spec fn is_done_after(grid: Grid, rules: Rules, blanks: Blanks, cell: Int) -> Bool {
  every sum in grid.sums {
    if sum.total > cell { stays_harmless(grid, rules, blanks, sum) }
  }
}

proof fn still_stays_harmless(grid: Grid, rules: Rules, earlier: Blanks, blanks: Blanks, sum: Sum) {
  require stays_harmless(grid, rules, earlier, sum), blanks.extends(earlier)
  claim stays_harmless(grid, rules, blanks, sum)
}

// At the bottom of one axis, it makes no difference which axis goes first.
proof fn either_axis(grid: Grid, blanks: Blanks, axis: Axis, cell: Int) {
  require grid.parts(cell, axis).size == 0
  decreases grid.cells.size - cell
  claim left_of(grid, blanks, axis, cell) == left_of(grid, blanks, axis.other(), cell)

  below = grid.parts(cell, axis.other())
  left_of_a_total(grid, blanks, axis, cell)
  prove every part in below {
    left_of(grid, blanks, axis, part) == left_of(grid, blanks, axis.other(), part)
  } by {
    stays_at_bottom(grid, cell, part, axis)
    either_axis(grid, blanks, axis, part)
  }

  flat_map_same(
    below,
    part => left_of(grid, blanks, axis, part),
    below,
    part => left_of(grid, blanks, axis.other(), part),
  )
}

// If a published cell is hidden after its own sums were covered, what's left of it is harmless.
proof fn harmless_if_hidden_later(
  grid: Grid,
  rules: Rules,
  blanks: Blanks,
  later: Blanks,
  axis: Axis,
  cell: Int,
) {
  require blanks.hides_all_sensitive(grid, rules), is_done_after(grid, rules, blanks, cell - 1)
  require later.extends(blanks), not blanks.hides(cell)
  claim is_harmless(grid.survey.reports, left_of(grid, later, axis, cell), rules)

  along = if grid.parts(cell, axis).size > 0 { axis } else { axis.other() }
  left_of_a_total(grid, later, along, cell)
  if along != axis { either_axis(grid, later, axis, cell) }
  if grid.parts(cell, along).size > 0 {
    prove any sum in grid.sums { sum.total == cell and sum.axis == along }
  }
}

proof fn all_harmless(grid: Grid, rules: Rules, blanks: Blanks, axis: Axis, cells: [Int]) {
  require every cell in cells {
    is_harmless(grid.survey.reports, left_of(grid, blanks, axis, cell), rules)
  }

  claim is_harmless(grid.survey.reports, left_of_all(grid, blanks, axis, cells), rules)

  if cells.last() is some(last) {
    others = cells[..cells.size - 1]
    all_harmless(grid, rules, blanks, axis, others)
    harmless_together(
      grid.survey.reports,
      left_of_all(grid, blanks, axis, others),
      left_of(grid, blanks, axis, last),
      left_of_all(grid, blanks, axis, cells),
      rules,
    )
  }
}

// Hiding more can only add what's left of the cells that were subtracted, and each of those is
// harmless.
proof fn one_pass_is_enough(
  grid: Grid,
  rules: Rules,
  earlier: Blanks,
  blanks: Blanks,
  sum: Sum,
  pieces: Pieces,
  whole: Pieces,
) {
  require earlier.hides_all_sensitive(grid, rules), is_done_after(grid, rules, earlier, sum.total)
  require sum.parts == grid.parts(sum.total, sum.axis), blanks.extends(earlier)
  require whole.reports.size == 0, whole.cells == sum.parts
  require refines(grid, blanks, sum.axis, pieces, whole)
  require is_harmless(grid.survey.reports, pieces.reports, rules)
  require every cell in pieces.cells { not earlier.hides(cell) }
  claim stays_harmless(grid, rules, blanks, sum)

  prove every later: Blanks {
    if later.extends(blanks) {
      is_harmless(grid.survey.reports, left_of_all(grid, later, sum.axis, sum.parts), rules)
    }
  } by {
    added = left_of_all(grid, later, sum.axis, pieces.cells)
    left = left_of_all(grid, later, sum.axis, sum.parts)
    prove every cell in pieces.cells {
      is_harmless(grid.survey.reports, left_of(grid, later, sum.axis, cell), rules)
    } by {
      harmless_if_hidden_later(grid, rules, earlier, later, sum.axis, cell)
    }

    all_harmless(grid, rules, later, sum.axis, pieces.cells)
    same_reports_are_left(grid, blanks, later, sum.axis, pieces, whole)
    harmless_together(grid.survey.reports, pieces.reports, added, left, rules)
  }
}

proof fn same_reports_are_left(
  grid: Grid,
  blanks: Blanks,
  later: Blanks,
  axis: Axis,
  pieces: Pieces,
  whole: Pieces,
) {
  require refines(grid, blanks, axis, pieces, whole), later.extends(blanks), whole.reports.size == 0
  claim is_permutation(
    left_of_all(grid, later, axis, whole.cells),
    pieces.reports + left_of_all(grid, later, axis, pieces.cells),
  )

  left = left_of_all(grid, later, axis, whole.cells)
  found = pieces.reports + left_of_all(grid, later, axis, pieces.cells)
  prove every at in left + found { left.count_of(at) == found.count_of(at) } by {
    report = Position { at }
    prove pieces.times_left(grid, later, axis, report.at)
      == whole.times_left(grid, later, axis, report.at)
    times_left_counts(grid, later, axis, pieces.cells, at)
  }
}

// A risk in the loose reports is a cause to hide any of the cells, and none is listed twice.
proof fn cover_has_cause(
  grid: Grid,
  blanks: Blanks,
  sum: Sum,
  whole: Pieces,
  pieces: Pieces,
  risk: Risk,
) {
  require sum.parts == grid.parts(sum.total, sum.axis), not blanks.hides(sum.total)
  require whole.reports.size == 0, whole.cells == sum.parts
  require refines(grid, blanks, sum.axis, pieces, whole)
  require every cell in pieces.cells { not blanks.hides(cell) }
  require pieces.reports.size > 0,
    risk.is_true_of(grid.survey.reports, pieces.reports, blanks.rules)
  claim every cell in pieces.cells {
    if 0 <= cell < grid.cells.size {
      pieces.cells.count_of(cell) == 1
        and causes.is_cause(grid, blanks, cell, :exposed_remainder(sum.total, sum.axis, risk))
    }
  } by {
    place = grid.cells[cell].place
    parts_are_apart(grid, sum.total, sum.axis, place)
    prove grid.contains(cell, place)
    prove 1 <= pieces.cells.count_of(cell) <= pieces.depth(grid, place) <= whole.depth(grid, place)
  }

  left = left_of_all(grid, blanks, sum.axis, sum.parts)
  same_reports_are_left(grid, blanks, blanks, sum.axis, pieces, whole)
  prove left_of_all(grid, blanks, sum.axis, pieces.cells).size == 0
  sensitivity.true_in_any_order(risk, grid.survey.reports, pieces.reports, left, blanks.rules)
}

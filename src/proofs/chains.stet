part of chains

spec fn keeps_tables(grid: Grid, blanks: Blanks, zeros: Measure?, change: [Int]) -> Bool {
  change.size == grid.cells.size
    and (every cell, amount in change {
      0 <= amount < prime and (amount == 0 or is_unknown(grid, blanks, zeros, cell))
    })
    and every line in grid.lines { is_zero(gap(line, change)) }
}

spec fn amount_at(change: [Int], cell: Int) -> Int { change.get(cell) else 0 }

// Going through every cell to pick out the parts is the same as going through the parts.
proof fn parts_are_picked_out(parts: [Int], change: [Int]) {
  require every part in parts { 0 <= part < change.size }
  claim range_list(0, change.size).sum(cell => parts.count_of(cell) * amount_at(change, cell))
    == parts.sum(part => amount_at(change, part))

  if parts.last() is some(last) {
    earlier = parts[..parts.size - 1]
    parts_are_picked_out(earlier, change)
    sum_differs_at(
      range_list(0, change.size),
      last,
      cell => parts.count_of(cell) * amount_at(change, cell),
      cell => earlier.count_of(cell) * amount_at(change, cell),
    )
  }
}

// How much the change alters a line, once that's multiplied by its number in `times`.
spec fn line_shift(grid: Grid, times: Weights, change: [Int], at: Int) -> Int {
  range_list(0, grid.cells.size)
    .sum(cell => factor_in(grid, times, at, cell) * amount_at(change, cell))
}

// A line's parts less its total.
spec fn gap(line: Line, change: [Int]) -> Int {
  line.parts.sum(part => amount_at(change, part)) - amount_at(change, line.total)
}

spec fn sign_in(line: Line, cell: Int) -> Int {
  if cell == line.total { -1 } else { line.parts.count_of(cell) }
}

proof fn gap_by_cells(line: Line, change: [Int]) {
  require line.total < change.size, not line.parts.has(line.total)
  require every part in line.parts { part < change.size }
  claim range_list(0, change.size).sum(cell => sign_in(line, cell) * amount_at(change, cell))
    == gap(line, change)

  parts_are_picked_out(line.parts, change)
  sum_differs_at(
    range_list(0, change.size),
    line.total,
    cell => sign_in(line, cell) * amount_at(change, cell),
    cell => line.parts.count_of(cell) * amount_at(change, cell),
  )
}

proof fn line_stays_right(
  grid: Grid,
  blanks: Blanks,
  zeros: Measure?,
  times: Weights,
  change: [Int],
  at: Int,
) {
  require keeps_tables(grid, blanks, zeros, change), 0 <= at < grid.lines.size
  claim is_zero(line_shift(grid, times, change, at))

  line = grid.lines[at]
  prove line.has_no_repeats() and line.total < grid.cells.size
  gap_by_cells(line, change)

  sum_scaled(
    range_list(0, grid.cells.size),
    times.at(at),
    cell => sign_in(line, cell) * amount_at(change, cell),
    cell => factor_in(grid, times, at, cell) * amount_at(change, cell),
  )

  // So it's a multiple of the line's gap, which the change keeps at 0.
  prove line_shift(grid, times, change, at) == times.at(at) * gap(line, change)
}

proof fn lines_stay_right(
  grid: Grid,
  blanks: Blanks,
  zeros: Measure?,
  times: Weights,
  change: [Int],
  count: Int,
) {
  require keeps_tables(grid, blanks, zeros, change), 0 <= count <= grid.lines.size
  claim is_zero(range_list(0, count).sum(at => line_shift(grid, times, change, at)))

  if count > 0 {
    lines_stay_right(grid, blanks, zeros, times, change, count - 1)
    line_stays_right(grid, blanks, zeros, times, change, count - 1)
  }
}

// A change that leaves each line right does the same for any equation that's made from them.
proof fn equation_stays_right(
  grid: Grid,
  blanks: Blanks,
  zeros: Measure?,
  times: Weights,
  change: [Int],
) {
  require keeps_tables(grid, blanks, zeros, change)
  claim is_zero(
    range_list(0, grid.cells.size).sum(cell => factor(grid, times, cell) * amount_at(change, cell))
  )

  lines = range_list(0, grid.lines.size)
  lines_stay_right(grid, blanks, zeros, times, change, grid.lines.size)
  prove every cell in 0..grid.cells.size {
    factor(grid, times, cell) * amount_at(change, cell)
      == lines.sum(at => factor_in(grid, times, at, cell) * amount_at(change, cell))
  }

  sum_by_rows_or_columns(
    lines,
    range_list(0, grid.cells.size),
    (at, cell) => factor_in(grid, times, at, cell) * amount_at(change, cell),
    at => line_shift(grid, times, change, at),
    cell => factor(grid, times, cell) * amount_at(change, cell),
  )
}

// So an equation can't have just one of the cells that it alters.
proof fn has_another(
  grid: Grid,
  blanks: Blanks,
  zeros: Measure?,
  times: Weights,
  change: [Int],
  cell: Int,
) {
  require keeps_tables(grid, blanks, zeros, change), amount_at(change, cell) != 0
  claim is_zero(factor(grid, times, cell)) or any other in 0..grid.cells.size {
    other != cell and amount_at(change, other) != 0 and factor(grid, times, other) != 0
  }

  equation_stays_right(grid, blanks, zeros, times, change)
  if every other in 0..grid.cells.size {
    other == cell or amount_at(change, other) == 0 or factor(grid, times, other) == 0
  } {
    sum_differs_at(
      range_list(0, grid.cells.size),
      cell,
      each => factor(grid, times, each) * amount_at(change, each),
      _ => 0,
    )
    cancels(amount_at(change, cell), factor(grid, times, cell))
  }
}

proof fn change_protects(grid: Grid, blanks: Blanks, zeros: Measure?, change: [Int]) {
  require keeps_tables(grid, blanks, zeros, change)
  claim every cell, amount in change {
    if amount != 0 { is_never_isolated(grid, blanks, zeros, cell) }
  } by {
    prove every times: Weights {
      amount == 0 or is_zero(factor(grid, times, cell)) or any other in 0..grid.cells.size {
        other != cell and is_unknown(grid, blanks, zeros, other) and factor(grid, times, other) != 0
      }
    } by {
      if amount != 0 { has_another(grid, blanks, zeros, times, change, cell) }
    }
  }
}

// Hiding more never helps a reader who knows the zeros.
pub proof fn zeros_still_reveal_nothing(
  grid: Grid,
  rules: Rules,
  before: Blanks,
  blanks: Blanks,
  measure: Measure,
) {
  require zeros_reveal_nothing(grid, rules, before, measure), blanks.extends(before)
  claim zeros_reveal_nothing(grid, rules, blanks, measure)
}

pub proof fn no_blank_is_alone(grid: Grid, blanks: Blanks, at: Int) {
  require reveal_nothing(grid, blanks), 0 <= at < grid.lines.size
  claim lone_blanks.is_covered(grid.lines[at], blanks)

  line = grid.lines[at]
  once = Weights { values: range_list(0, grid.lines.size).map(each => Int(each == at)) }
  prove every cell in 0..grid.cells.size {
    factor(grid, once, cell) == if cell == line.total { -1 } else { Int(line.parts.has(cell)) }
  } by {
    sum_differs_at(
      range_list(0, grid.lines.size),
      at,
      each => factor_in(grid, once, each, cell),
      _ => 0,
    )
  }

  prove every cell in 0..grid.cells.size {
    if line.has(cell) and blanks.hides(cell) {
      any other in 0..grid.cells.size { other != cell and blanks.hides(other) and line.has(other) }
    }
  }

  if line.parts.find_where(part => blanks.hides(part)) is some(first) {
    prove blanks.hides(line.total) or line.parts.without(first).any(part => blanks.hides(part))
  }
}

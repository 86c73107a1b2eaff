part of chains

spec fn keeps_tables(grid: Grid, blanks: Blanks, reader: Reader, change: [Int]) -> Bool {
  change.size == grid.cells.size
    and (every cell, amount in change {
      0 <= amount < prime and (amount == 0 or is_unknown(grid, blanks, reader, cell))
    })
    and every sum in grid.sums { is_zero(gap(sum, change)) }
}

spec fn amount_at(change: [Int], cell: Int) -> Int { change.get(cell) else 0 }

// Going through every cell to pick out the parts is the same as going through the parts.
proof fn parts_are_picked_out(parts: [Int], change: [Int]) {
  require every part in parts { 0 <= part < change.size }
  claim range_list(0, change.size).sum(cell => parts.count_of(cell) * amount_at(change, cell))
    == parts.sum(part => amount_at(change, part))

  if parts.last() is some(last) {
    earlier = parts[..parts.size - 1]
    parts_are_picked_out(earlier, change)
    sum_differs_at(
      range_list(0, change.size),
      last,
      cell => parts.count_of(cell) * amount_at(change, cell),
      cell => earlier.count_of(cell) * amount_at(change, cell),
    )
  }
}

// How much the change alters a sum, once that's multiplied by its number in `times`.
spec fn sum_shift(grid: Grid, times: Weights, change: [Int], at: Int) -> Int {
  range_list(0, grid.cells.size)
    .sum(cell => factor_in(grid, times, at, cell) * amount_at(change, cell))
}

// A sum's parts less its total.
spec fn gap(sum: Sum, change: [Int]) -> Int {
  sum.parts.sum(part => amount_at(change, part)) - amount_at(change, sum.total)
}

spec fn sign_in(sum: Sum, cell: Int) -> Int {
  if cell == sum.total { -1 } else { sum.parts.count_of(cell) }
}

proof fn gap_by_cells(sum: Sum, change: [Int]) {
  require sum.total < change.size, not sum.parts.has(sum.total)
  require every part in sum.parts { part < change.size }
  claim range_list(0, change.size).sum(cell => sign_in(sum, cell) * amount_at(change, cell))
    == gap(sum, change)

  parts_are_picked_out(sum.parts, change)
  sum_differs_at(
    range_list(0, change.size),
    sum.total,
    cell => sign_in(sum, cell) * amount_at(change, cell),
    cell => sum.parts.count_of(cell) * amount_at(change, cell),
  )
}

proof fn sum_stays_right(
  grid: Grid,
  blanks: Blanks,
  reader: Reader,
  times: Weights,
  change: [Int],
  at: Int,
) {
  require keeps_tables(grid, blanks, reader, change), 0 <= at < grid.sums.size
  claim is_zero(sum_shift(grid, times, change, at))

  sum = grid.sums[at]
  prove sum.has_no_repeats() and sum.total < grid.cells.size
  gap_by_cells(sum, change)

  sum_scaled(
    range_list(0, grid.cells.size),
    times.at(at),
    cell => sign_in(sum, cell) * amount_at(change, cell),
    cell => factor_in(grid, times, at, cell) * amount_at(change, cell),
  )

  // So it's a multiple of the sum's gap, which the change keeps at 0.
  prove sum_shift(grid, times, change, at) == times.at(at) * gap(sum, change)
}

proof fn sums_stay_right(
  grid: Grid,
  blanks: Blanks,
  reader: Reader,
  times: Weights,
  change: [Int],
  count: Int,
) {
  require keeps_tables(grid, blanks, reader, change), 0 <= count <= grid.sums.size
  claim is_zero(range_list(0, count).sum(at => sum_shift(grid, times, change, at)))

  if count > 0 {
    sums_stay_right(grid, blanks, reader, times, change, count - 1)
    sum_stays_right(grid, blanks, reader, times, change, count - 1)
  }
}

// A change that leaves each sum right does the same for any equation that's made from them.
proof fn equation_stays_right(
  grid: Grid,
  blanks: Blanks,
  reader: Reader,
  times: Weights,
  change: [Int],
) {
  require keeps_tables(grid, blanks, reader, change)
  claim is_zero(
    range_list(0, grid.cells.size).sum(cell => factor(grid, times, cell) * amount_at(change, cell))
  )

  sums = range_list(0, grid.sums.size)
  sums_stay_right(grid, blanks, reader, times, change, grid.sums.size)
  prove every cell in 0..grid.cells.size {
    factor(grid, times, cell) * amount_at(change, cell)
      == sums.sum(at => factor_in(grid, times, at, cell) * amount_at(change, cell))
  }

  sum_by_rows_or_columns(
    sums,
    range_list(0, grid.cells.size),
    (at, cell) => factor_in(grid, times, at, cell) * amount_at(change, cell),
    at => sum_shift(grid, times, change, at),
    cell => factor(grid, times, cell) * amount_at(change, cell),
  )
}

// So an equation can't have just one of the cells that it alters.
proof fn has_another(
  grid: Grid,
  blanks: Blanks,
  reader: Reader,
  times: Weights,
  change: [Int],
  cell: Int,
) {
  require keeps_tables(grid, blanks, reader, change), amount_at(change, cell) != 0
  claim is_zero(factor(grid, times, cell)) or any other in 0..grid.cells.size {
    other != cell and amount_at(change, other) != 0 and factor(grid, times, other) != 0
  }

  equation_stays_right(grid, blanks, reader, times, change)
  if every other in 0..grid.cells.size {
    other == cell or amount_at(change, other) == 0 or factor(grid, times, other) == 0
  } {
    sum_differs_at(
      range_list(0, grid.cells.size),
      cell,
      each => factor(grid, times, each) * amount_at(change, each),
      _ => 0,
    )
    cancels(amount_at(change, cell), factor(grid, times, cell))
  }
}

proof fn change_protects(grid: Grid, blanks: Blanks, reader: Reader, change: [Int]) {
  require keeps_tables(grid, blanks, reader, change)
  claim every cell, amount in change {
    if amount != 0 { is_never_isolated(grid, blanks, reader, cell) }
  } by {
    prove every times: Weights {
      amount == 0 or is_zero(factor(grid, times, cell)) or any other in 0..grid.cells.size {
        other != cell
          and is_unknown(grid, blanks, reader, other)
          and factor(grid, times, other) != 0
      }
    } by {
      if amount != 0 { has_another(grid, blanks, reader, times, change, cell) }
    }
  }
}

// One sum is the shortest chain.
proof fn sum_is_covered(grid: Grid, blanks: Blanks, at: Int) {
  require reveal_nothing(grid, blanks), 0 <= at < grid.sums.size
  claim lone_blanks.is_covered(grid.sums[at], blanks)

  sum = grid.sums[at]
  once = Weights { values: range_list(0, grid.sums.size).map(each => Int(each == at)) }
  prove every cell in 0..grid.cells.size {
    factor(grid, once, cell) == if cell == sum.total { -1 } else { Int(sum.parts.has(cell)) }
  } by {
    sum_differs_at(
      range_list(0, grid.sums.size),
      at,
      each => factor_in(grid, once, each, cell),
      _ => 0,
    )
  }

  prove every cell in 0..grid.cells.size {
    if sum.has(cell) and blanks.hides(cell) {
      any other in 0..grid.cells.size { other != cell and blanks.hides(other) and sum.has(other) }
    }
  }

  if sum.parts.find_where(part => blanks.hides(part)) is some(first) {
    prove blanks.hides(sum.total) or sum.parts.without(first).any(part => blanks.hides(part))
  }
}

pub proof fn no_blank_is_alone(grid: Grid, blanks: Blanks) {
  require reveal_nothing(grid, blanks)
  claim every at, sum in grid.sums { lone_blanks.is_covered(sum, blanks) } by {
    sum_is_covered(grid, blanks, at)
  }
}

part of chains

spec fn factors(grid: Grid, times: Weights) -> Weights {
  opaque

  claim every cell: Size {
    result.at(cell) == if cell < grid.cells.size { factor(grid, times, cell) } else { 0 }
  }

  Weights { values: range_list(0, grid.cells.size).map(cell => factor(grid, times, cell)) }
}

// Each id in the basis is a cell, with that cell's vector.
pub spec fn holds_cells(grid: Grid, basis: Basis) -> Bool {
  opaque
  every times: Weights { basis.agrees(times, factors(grid, times)) }
}

// No equation has just one of these cells.
pub spec fn is_circuit(grid: Grid, cells: [Int]) -> Bool {
  opaque
  every times: Weights { factors(grid, times).singles_out_none(cells) }
}

spec fn has_all_exposed(grid: Grid, blanks: Blanks, exposed: Set<Size>) -> Bool {
  every cell in 0..grid.cells.size {
    if blanks.hides(cell) { exposed.has(cell) or is_never_isolated(grid, blanks, cell) }
  }
}

// The lines that a cell isn't in add nothing to its factor.
proof fn only_its_lines_count(grid: Grid, times: Weights, cell: Size, count: Int) {
  require 0 <= count <= grid.lines.size
  claim lines_with(grid.lines, cell, count).sum(at => factor_in(grid, times, at, cell))
    == range_list(0, count).sum(at => factor_in(grid, times, at, cell))

  if count > 0 { only_its_lines_count(grid, times, cell, count - 1) }
}

proof fn terms_add_up(grid: Grid, times: Weights, cell: Size, lines: [Int], terms: [Term]) {
  require terms.size == lines.size
  require every i, at in lines {
    0 <= at < grid.lines.size and grid.lines[at].has(cell) and terms[i] == term(grid, at, cell)
  }

  claim is_zero(times.of(terms) - lines.sum(at => factor_in(grid, times, at, cell)))

  if lines.size > 0 {
    last = lines.size - 1
    terms_add_up(grid, times, cell, lines[..last], terms[..last])
  }
}

proof fn vector_has_factor(grid: Grid, times: Weights, cell: Size, terms: [Term]) {
  require cell < grid.cells.size, terms.size == grid.lines_through[cell].size
  require every i, at in grid.lines_through[cell] { terms[i] == term(grid, at, cell) }
  claim is_zero(times.of(terms) - factors(grid, times).at(cell))

  only_its_lines_count(grid, times, cell, grid.lines.size)
  terms_add_up(grid, times, cell, grid.lines_through[cell], terms)
}

pub proof fn circuit_protects(grid: Grid, circuit: [Int], before: Blanks, blanks: Blanks) {
  require is_circuit(grid, circuit),
    blanks.extends(before),
    every cell in circuit { blanks.hides(cell) }
  claim every cell in 0..grid.cells.size {
    if circuit.has(cell) or is_never_isolated(grid, before, cell) {
      is_never_isolated(grid, blanks, cell)
    }
  }
}

pub proof fn no_blank_is_alone(grid: Grid, blanks: Blanks, at: Int) {
  require reveal_nothing(grid, blanks), 0 <= at < grid.lines.size
  claim lone_blanks.is_covered(grid.lines[at], blanks)

  line = grid.lines[at]
  once = Weights { values: range_list(0, grid.lines.size).map(each => Int(each == at)) }
  prove every cell in 0..grid.cells.size {
    factor(grid, once, cell) == if cell == line.total { -1 } else { Int(line.parts.has(cell)) }
  } by {
    sum_differs_at(
      range_list(0, grid.lines.size),
      at,
      each => factor_in(grid, once, each, cell),
      _ => 0,
    )
  }

  prove every cell in 0..grid.cells.size {
    if line.has(cell) and blanks.hides(cell) {
      any other in 0..grid.cells.size { other != cell and blanks.hides(other) and line.has(other) }
    }
  }

  if line.parts.find_where(part => blanks.hides(part)) is some(first) {
    prove blanks.hides(line.total) or line.parts.without(first).any(part => blanks.hides(part))
  }
}

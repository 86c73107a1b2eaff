// Even if every sum has two blanks, adding some sums and subtracting others may leave just one.
//
// A blank is safe from that if it's in a *circuit* of blanks: cells that could all be a little
// larger or smaller with every sum still right, as the corners of a rectangle could. With each cell
// written as a vector of the sums that it's in, a circuit is a set of vectors that cancel out.
import ./blanks { Blanks }
import ./elimination { Basis, Term, Weights, indexes, is_zero }
import ./grid { Grid, Line, lines_with }
import ./lone_blanks

part proofs/chains

// A line says that its parts less its total are 0. This is a cell's factor in the line at `at`,
// once that's multiplied by its number in `times`.
spec fn factor_in(grid: Grid, times: Weights, at: Int, cell: Int) -> Int {
  line = grid.lines.get(at) else return 0
  if line.total == cell { return -times.at(at) }
  if line.parts.any(part => part == cell) { times.at(at) } else { 0 }
}

// A cell's factor in the equation that a reader gets by adding up each line so many times.
spec fn factor(grid: Grid, times: Weights, cell: Int) -> Int {
  opaque
  range_list(0, grid.lines.size).sum(at => factor_in(grid, times, at, cell))
}

// However the sums are added and subtracted, an equation that has this cell has another blank too.
// That leaves out an equation where the cell's factor is a multiple of elimination's prime.
pub spec fn is_never_isolated(grid: Grid, blanks: Blanks, cell: Int) -> Bool {
  opaque
  every times: Weights {
    is_zero(factor(grid, times, cell)) or any other in 0..grid.cells.size {
      other != cell and blanks.hides(other) and factor(grid, times, other) != 0
    }
  }
}

// Rule 4 of NOTES.md.
pub spec fn reveal_nothing(grid: Grid, blanks: Blanks) -> Bool {
  every cell in 0..grid.cells.size {
    if blanks.hides(cell) { is_never_isolated(grid, blanks, cell) }
  }
}

fn term(grid: Grid, line: Size, cell: Size) -> Term {
  if grid.lines[line].total == cell { Term.minus(line) } else { Term.plus(line) }
}

// Adds the cell, and returns the circuit that it closes, if there is one.
pub fn find_circuit(grid: Grid, edit basis: Basis, cell: Size) -> List<Term> {
  proved require holds_cells(grid, basis)
  claim holds_cells(grid, basis) and is_circuit(grid, indexes(result))

  terms = grid.lines_through[cell].map(line => term(grid, line, cell))
  prove every times: Weights { is_zero(times.of(terms) - factors(grid, times).at(cell)) } by {
    vector_has_factor(grid, times, cell, terms)
  }

  basis.add(cell, terms)
}

// Hides the rest of a circuit, and so takes all of it out of `exposed`.
fn hide_circuit(
  grid: Grid,
  circuit: [Size],
  protected: Size,
  edit blanks: Blanks,
  edit exposed: Set<Size>,
) {
  proved require blanks.reasons.size == grid.cells.size and blanks.hides(protected)
  proved require is_circuit(grid, circuit) and has_all_exposed(grid, blanks, exposed)
  claim blanks.extends(old blanks) and has_all_exposed(grid, blanks, exposed)

  for done, member in circuit {
    invariant blanks.extends(old blanks) and every cell in circuit[..done] { blanks.hides(cell) }
    invariant every cell: Size {
      circuit.has(cell)
        or (blanks.hides(cell) == (old blanks).hides(cell)
          and exposed.has(cell) == (old exposed).has(cell))
    }

    _ = exposed.swap_remove(member)
    if not blanks.has(member) { blanks.hide(grid, member, :chain_of_sums(protected)) }
  }

  proof circuit_protects(grid, circuit, old blanks, blanks)
}

// Puts every blank in a circuit of blanks.
pub fn cover(grid: Grid, edit blanks: Blanks) {
  proved require blanks.reasons.size == grid.cells.size
  claim blanks.extends(old blanks)
  claim reveal_nothing(grid, blanks)

  var smallest_first = List.filled_by(grid.cells.size, cell => Size(cell))
  smallest_first.sort_by(cell => grid.size_key(cell))
  hidden = smallest_first.filter(cell => blanks.has(cell))
  visible = smallest_first.filter(cell => not blanks.has(cell))

  // The blanks go first, so a circuit is closed by the smallest published cell that could close it.
  var basis = Basis.new(), exposed = Set.of(hidden)
  for cell in hidden + visible {
    invariant holds_cells(grid, basis) and has_all_exposed(grid, blanks, exposed)
    invariant blanks.extends(old blanks) and every blank in exposed { blanks.hides(blank) }

    if exposed.is_empty() { break }
    circuit = indexes(find_circuit(grid, edit basis, cell))
    protected = circuit.first_where(member => exposed.has(member)) else continue
    hide_circuit(grid, circuit, protected, edit blanks, edit exposed)
  }

  if not exposed.is_empty() {
    panic("a cell is in a circuit with the totals above one of its reports")
  }
}

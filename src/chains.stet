// Even if every sum has two blanks, adding some sums and subtracting others may leave just one.
//
// A blank is safe from that if it's in a *circuit* of blanks: cells that could all be a little
// larger or smaller with every sum still right, as the corners of a rectangle could. With each cell
// written as a vector of the sums that it's in, a circuit is a set of vectors that cancel out.
import ./blanks { Blanks }
import ./elimination { Basis, Term }
import ./grid { Grid }

fn vector(grid: Grid, cell: Size) -> List<Term> {
  grid.lines_through[cell].map(at => if grid.lines[at].total == cell {
    Term.minus(at)
  } else {
    Term.plus(at)
  })
}

// Puts every blank in a circuit of blanks.
pub fn cover(grid: Grid, edit blanks: Blanks) {
  claim blanks.extends(old blanks)

  var smallest_first = List.filled_by(grid.cells.size, cell => Size(cell))
  smallest_first.sort_by(cell => grid.size_key(cell))
  hidden = smallest_first.filter(cell => blanks.has(cell))
  visible = smallest_first.filter(cell => not blanks.has(cell))

  var basis = Basis.new(grid.lines.size), exposed = Set.of(hidden)
  for cell in hidden {
    for member in basis.add(cell, vector(grid, cell)) { _ = exposed.swap_remove(member) }
  }

  // Each circuit that's found here is closed by the smallest published cell that could close it.
  for cell in visible {
    if exposed.is_empty() { break }
    circuit = basis.add(cell, vector(grid, cell))
    protected = circuit.first_where(member => exposed.has(member)) else continue
    for member in circuit {
      _ = exposed.swap_remove(member)
      if not blanks.has(member) { blanks.hide(grid, member, :chain_of_sums(protected)) }
    }
  }

  if not exposed.is_empty() {
    panic("a cell is in a circuit with the totals above one of its reports")
  }
}

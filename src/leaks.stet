// Hides the cells that stop a reader from knowing a combination of blanks.
//
// Each leak is covered by a *circuit*: the published cells that one of solved_sums.stet's changes
// needs in order to alter it. The largest cell in the circuit is as small as it can be.
import ./blanks { Blanks, Route }
import ./elimination { Equations, Term }
import ./grid { Grid }
import ./solved_sums { SolvedSums }

// A combination of blanks that a reader knows, with a term for each. It gives `protected` away.
pub data Leak { terms: List<Term>, protected: Size, route: Route }

fn smallest(grid: Grid, terms: [Term]) -> read Term? {
  terms.min_by(term => grid.size_key(term.index))
}

// Each equation is solved for its smallest cell. So a free cell is the largest in its circuit.
fn solve_published(grid: Grid, solved: SolvedSums) -> Equations {
  var published = Equations(grid.cells.size), equations = solved.among_known(grid)
  equations.sort_by_int(terms => terms.size)
  for equation in equations {
    terms = published.simplify(equation)
    if smallest(grid, terms) is some(chosen) { published.solve(terms, chosen) }
  }

  published
}

// A leak that the reader turns out not to know gets no cover.
pub fn close(grid: Grid, take solved: SolvedSums, leaks: [Leak], edit blanks: Blanks) {
  proved require blanks.reasons.size == grid.cells.size
  claim blanks.extends(old blanks)

  // The first circuit that alters a leak is that of the smallest free cell that a reader would use.
  // If it closes several leaks, it's put down to the first.
  var published = solve_published(grid, solved), leak_of = Map<Size, read Leak>()
  for leak in leaks {
    known = solved.work_out(leak.terms) else continue
    first = smallest(grid, published.simplify(known))
      else panic("with every cell hidden, each one that has no parts could change by itself")
    _ = leak_of.get_or_insert(first.index, leak)
  }

  // A cell that's in several of the circuits is put down to the smallest.
  free = leak_of.keys().sorted_by(cell => grid.size_key(cell))
  var circuits_by_cell = List.filled(grid.cells.size, List<Term>())
  for number, cell in free { circuits_by_cell[cell] = [Term.plus(number)] }
  published.fill_in_terms(edit circuits_by_cell, free.size)

  for cell, terms in circuits_by_cell {
    first = terms.min_by(term => term.index) else continue
    leak = leak_of.get(free[first.index]) else panic("each circuit is for a leak")
    if not blanks.has(leak.protected) { panic("a leak has only blanks") }
    blanks.hide(grid, cell, :leak(leak.protected, leak.route))
  }
}

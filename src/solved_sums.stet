// What a reader can get by adding and subtracting totals, and which cells to hide to stop that.
//
// A *change* is a way that the blanks could all be larger or smaller with every sum still right, as
// the corners of a rectangle could. A reader knows a combination of blanks exactly when no change
// alters it. In the equations here, a variable is how much the cell at that position changes.
import random
import ./elimination { Equations, Factor, Term, prime }
import ./grid { Grid, Sum }

// A reader has to work out the `unknown` cells. The rest don't change, so they can be `left_out` of
// the equations, unless the question is which of them the reader uses.
pub type Role = unknown | known | left_out

// The sums, solved for the unknown cells.
pub type SolvedSums {
  roles: List<Role>,
  equations: Equations,
  // what the sums that have unknown cells say of the known ones alone
  known_only: List<List<Term>>,
}

// If a total has parts both ways, its sum by region follows from those of its parts by industry.
fn is_needed(grid: Grid, sum: Sum) -> Bool {
  sum.axis == :industry or grid.split(sum.total, :industry) is none
}

fn has_role(sum: Sum, roles: [Role], role: Role) -> Bool {
  roles[sum.total] == role or sum.parts.any(part => roles[part] == role)
}

// The equations of the sums that `include` picks.
fn equations_of(grid: Grid, roles: [Role], include: fn(Sum) -> Bool) -> List<List<Term>> {
  var equations = List<List<Term>>()
  for sum in grid.sums {
    if not include(sum) or not is_needed(grid, sum) { continue }
    var terms = sum.parts.map(part => Term.plus(part))
    terms.push(Term.minus(sum.total))
    terms.retain(term => roles[term.index] != :left_out)
    equations.push(terms)
  }

  equations
}

pub fn SolvedSums.of(grid: Grid, role_of: fn(Size) -> Role) -> SolvedSums {
  roles = List.filled_by(grid.cells.size, cell => role_of(cell))
  var equations = Equations(grid.cells.size)
  known_only = equations.solve_all(
    equations_of(grid, roles, sum => has_role(sum, roles, :unknown)),
    cell => roles[cell] == :unknown,
  )
  SolvedSums { roles, equations, known_only }
}

// How many cells can be changed at will, before the rest follow.
pub fn SolvedSums.freedom(self) -> Int {
  @roles.count(role => role == :unknown) - @equations.count()
}

// Returns how much each cell changes. What any change alters, this one does too, but for a chance
// of one in the prime.
pub fn SolvedSums.random_change(self, edit rng: random.Rng) -> List<Factor> {
  var change = List.filled(@roles.size, Factor(0))
  for cell, role in @roles {
    if role == :unknown { change[cell] = rng.below(prime) }
  }

  @equations.fill_in(edit change)
  change
}

// Returns how to work out this combination from known cells, or none if a reader can't.
pub fn SolvedSums.work_out(edit self, terms: [Term]) -> List<Term>? {
  found = @equations.simplify(terms)
  if found.all(term => @roles[term.index] == :known) { found } else { none }
}

// Equations for all that the sums say of the known cells alone.
pub fn SolvedSums.among_known(self, grid: Grid) -> List<List<Term>> {
  all_known = equations_of(grid, @roles, sum => {
    has_role(sum, @roles, :known) and not has_role(sum, @roles, :unknown)
  })

  all_known + @known_only
}

fn smallest(grid: Grid, terms: [Term]) -> read Term? {
  terms.min_by(term => grid.size_key(term.index))
}

// A published cell to hide, and the position of the leak that it's for.
pub data Cover { cell: Size, leak: Size }

// Each *leak* is a combination of blanks. If a reader knows it, it's covered by a *circuit*: the
// published cells that a change needs in order to alter it. The largest is as small as it can be.
pub fn SolvedSums.covers(take self, grid: Grid, leaks: [List<Term>]) -> List<Cover> {
  claim every cover in result { cover.cell < grid.cells.size }

  // Each equation is solved for its smallest cell. So a free cell is the largest in its circuit.
  var published = Equations(grid.cells.size), equations = @among_known(grid)
  equations.sort_by_int(terms => terms.size)
  for equation in equations {
    terms = published.simplify(equation)
    if smallest(grid, terms) is some(chosen) { published.solve(terms, chosen) }
  }

  // The first circuit that alters a leak is that of the smallest free cell that a reader would use.
  var leak_of = Map<Size, Size>()
  for at, leak in leaks {
    known = @work_out(leak) else continue
    first = smallest(grid, published.simplify(known))
      else panic("with every cell hidden, each one that has no parts could change by itself")
    _ = leak_of.get_or_insert(first.index, at)
  }

  // A cell that's in several of the circuits is put down to the smallest.
  free = leak_of.keys().sorted_by(cell => grid.size_key(cell))
  var circuits_by_cell = List.filled(grid.cells.size, List<Term>())
  for number, cell in free { circuits_by_cell[cell] = [Term.plus(number)] }
  published.fill_in_terms(edit circuits_by_cell, free.size)

  var covers = List<Cover>()
  for cell, terms in circuits_by_cell {
    first = terms.min_by(term => term.index) else continue
    leak = leak_of.get(free[first.index]) else panic("each circuit is for a leak")
    covers.push(Cover { cell, leak })
  }

  covers
}

// What a reader can get by adding and subtracting totals.
//
// A *change* is a way that the blanks could all be larger or smaller with every sum still right, as
// the corners of a rectangle could. A reader knows a combination of blanks exactly when no change
// alters it. In the equations here, a variable is how much the cell at that position changes.
import random
import ./elimination { Equations, Factor, Term, prime }
import ./grid { Grid, Sum }

// A reader has to work out the `unknown` cells. The rest don't change, so they can be `left_out` of
// the equations, unless the question is which of them the reader uses.
pub type Role = unknown | known | left_out

// The sums, solved for the unknown cells.
pub type SolvedSums {
  roles: List<Role>,
  equations: Equations,
  // what the sums that have unknown cells say of the known ones alone
  known_only: List<List<Term>>,
}

// If a total has parts both ways, its sum by region follows from those of its parts by industry.
fn is_needed(grid: Grid, sum: Sum) -> Bool {
  sum.axis == :industry or grid.split(sum.total, :industry) is none
}

fn has_role(sum: Sum, roles: [Role], role: Role) -> Bool {
  roles[sum.total] == role or sum.parts.any(part => roles[part] == role)
}

// The equations of the sums that `include` picks.
fn equations_of(grid: Grid, roles: [Role], include: fn(Sum) -> Bool) -> List<List<Term>> {
  var equations = List<List<Term>>()
  for sum in grid.sums {
    if not include(sum) or not is_needed(grid, sum) { continue }
    var terms = sum.parts.map(part => Term.plus(part))
    terms.push(Term.minus(sum.total))
    terms.retain(term => roles[term.index] != :left_out)
    equations.push(terms)
  }

  equations
}

pub fn SolvedSums.of(grid: Grid, role_of: fn(Size) -> Role) -> SolvedSums {
  roles = List.filled_by(grid.cells.size, cell => role_of(cell))
  var equations = Equations(grid.cells.size)
  known_only = equations.solve_all(
    equations_of(grid, roles, sum => has_role(sum, roles, :unknown)),
    cell => roles[cell] == :unknown,
  )
  SolvedSums { roles, equations, known_only }
}

// How many cells can be changed at will, before the rest follow.
pub fn SolvedSums.freedom(self) -> Int {
  @roles.count(role => role == :unknown) - @equations.count()
}

// Returns how much each cell changes. What any change alters, this one does too, but for a chance
// of one in the prime.
pub fn SolvedSums.random_change(self, edit rng: random.Rng) -> List<Factor> {
  var change = List.filled(@roles.size, Factor(0))
  for cell, role in @roles {
    if role == :unknown { change[cell] = rng.below(prime) }
  }

  @equations.fill_in(edit change)
  change
}

// Returns how to work out this combination from known cells, or none if a reader can't.
pub fn SolvedSums.work_out(edit self, terms: [Term]) -> List<Term>? {
  found = @equations.simplify(terms)
  if found.all(term => @roles[term.index] == :known) { found } else { none }
}

// Equations for all that the sums say of the known cells alone.
pub fn SolvedSums.among_known(self, grid: Grid) -> List<List<Term>> {
  all_known = equations_of(grid, @roles, sum => {
    has_role(sum, @roles, :known) and not has_role(sum, @roles, :unknown)
  })

  all_known + @known_only
}

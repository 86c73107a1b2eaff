// Finds what follows from several cells that one company has to itself.
//
// Solving the sums for each company would be slow, and with all their cells known at once nearly
// everything follows. So the companies go in batches, where little does. A batch is then halved
// again and again, keeping what still follows, until it's one company.
import random
import ./blanks { Blanks }
import ./elimination { Equations, Term }
import ./grid { Grid }
import ./lone_employers { Holding, Leak }
import ./solved_sums { SolvedSums }

// A sensitive cell, and the known cells that it can be worked out from. A known cell has one too,
// since another company may be able to work it out.
data Deduction { cell: Size, terms: List<Term> }

// What follows from some blanks. A tie is a combination of just those that anyone can work out.
data Knowledge { ties: List<List<Term>>, deductions: List<Deduction> }

fn cells_of(holdings: [Holding]) -> Set<Size> {
  Set.of(holdings.flat_map(holding => holding.cells))
}

fn Knowledge.of(grid: Grid, blanks: Blanks, known: Set<Size>, edit rng: random.Rng) -> Knowledge {
  var solved = SolvedSums.of(grid, cell => {
    if not blanks.has(cell) { :left_out } else if known.has(cell) { :known } else { :unknown }
  })

  change = solved.random_change(edit rng)
  var deductions = List<Deduction>()
  for cell in 0..grid.cells.size {
    if change[cell] != 0 or not blanks.is_sensitive(cell) { continue }
    terms = solved.work_out([Term.plus(cell)]) else continue
    deductions.push(Deduction { cell, terms })
  }

  Knowledge { ties: solved.among_known(grid), deductions }
}

// What still follows if only these cells are known. The ties may stand in for some of the others.
fn Knowledge.within(self, known: Set<Size>, edit equations: Equations) -> Knowledge {
  equations.clear()
  ties = equations.solve_all(@ties, cell => not known.has(cell))
  var deductions = List<Deduction>()
  for deduction in @deductions {
    terms = equations.simplify(deduction.terms)
    if terms.all(term => known.has(term.index)) {
      deductions.push(Deduction { ..deduction, terms })
    }
  }

  Knowledge { ties, deductions }
}

// All of this follows from the one company's cells.
fn Knowledge.leaks_to(self, holding: Holding) -> List<Leak> {
  (company, own) = (holding.company, Set.of(holding.cells))
  var leaks = @ties.map(terms => Leak { company, protected: terms[0].index, terms })
  for Deduction { cell, terms } in @deductions {
    if own.has(cell) { continue }
    leaks.push(Leak { company, protected: cell, terms: terms + [Term.minus(cell)] })
  }

  leaks
}

// The part of this that follows from each company's cells by themselves.
fn Knowledge.by_company(self, batch: [Holding], edit equations: Equations) -> List<Leak> {
  if batch is [holding] { return @leaks_to(holding) }

  var leaks = List<Leak>()
  for half in [batch[..batch.size / 2], batch[batch.size / 2..]] {
    knowledge = @within(cells_of(half), edit equations)
    leaks.append(knowledge.by_company(half, edit equations))
  }

  leaks
}

// Returns each company's ties, and each other sensitive cell that it can work out, whether or not
// that's a secret. `freedom` is that of the sums, with every blank unknown.
pub fn find_leaks(
  grid: Grid,
  blanks: Blanks,
  holdings: [Holding],
  freedom: Int,
  edit rng: random.Rng,
) -> List<Leak> {
  if holdings.is_empty() { return [] }

  // A batch takes about a quarter of the freedom. Neighbors are dealt to different ones.
  count = min(holdings.size, (4 * holdings.sum(holding => holding.cells.size)).ceil_div(freedom))
  var batches = List.filled(count, List<Holding>())
  for at, holding in holdings { batches[at % count].push(holding) }

  var leaks = List<Leak>(), equations = Equations(grid.cells.size)
  for batch in batches {
    knowledge = Knowledge.of(grid, blanks, cells_of(batch), edit rng)
    leaks.append(knowledge.by_company(batch, edit equations))
  }

  leaks
}

// Rule 8 of NOTES.md. A company that has cells to itself is a danger in two ways, though no single
// blank can be worked out. Adding and subtracting totals may leave only its cells, which gives
// anyone a figure of that company's. Or it may leave them and one other, which gives the company a
// rival's figures.
//
// `find_pairs` is a quick search for the leaks that have two cells, and `find_in_batches` is a
// slower one for leaks of any length. `cover` runs them both.
import random
import ./blanks { Blanks, Route }
import ./chains { reveal_nothing }
import ./elimination { Equations, Factor, Term, inverse, prime }
import ./figures { Figures }
import ./grid { Grid }
import ./leaks { Leak }
import ./sensitivity { Rules }
import ./solved_sums { SolvedSums }

// The company that has a cell to itself. Another's report of nothing doesn't change that.
fn owner(grid: Grid, cell: Size) -> Size? {
  reports = grid.survey.reports
  members = grid.cells[cell].members
  is_dormant = grid.cells[cell].figures == Figures {}
  var found: Size? = none
  for at in members {
    if reports[at].figures == Figures {} and not is_dormant { continue }
    if found is some(company) and company != reports[at].company { return none }
    found = reports[at].company
  }

  found
}

fn is_finest(grid: Grid, cell: Size) -> Bool {
  grid.sums_through[cell].all(at => grid.sums[at].total != cell)
}

// The cells with no parts that a company has to itself.
data Holding { company: Size, cells: List<Size> }

// They're in the order of their first cells, so the order of the reports doesn't matter.
fn find_holdings(grid: Grid) -> List<Holding> {
  var by_company = Map<Size, List<Size>>()
  for cell in 0..grid.cells.size {
    if not is_finest(grid, cell) { continue }
    if owner(grid, cell) is some(company) { by_company.get_or_insert(company, []).push(cell) }
  }

  by_company.map((company, cells) => Holding { company, cells })
}

// Whether this sensitive cell mustn't follow from a company's other cells. It may be one of them,
// or it may still expose a business once the company takes its own reports out.
fn is_at_stake(grid: Grid, rules: Rules, cell: Size, company: Size) -> Bool {
  if owner(grid, cell) == company { return is_finest(grid, cell) }

  reports = grid.survey.reports
  others = grid.cells[cell].members.filter(at => reports[at].company != company)
  sensitivity.risk_of(reports, others, rules) is not none
}

// All the terms but the one for `protected` are cells that the company has to itself.
fn leak_of(grid: Grid, company: Size, protected: Size, take terms: List<Term>) -> Leak {
  is_own = owner(grid, protected) == company
  route: Route = if is_own { :exposed_company(company) } else { :inside_knowledge(company) }
  Leak { terms, protected, route }
}

// How the second and third of three changes alter a cell, for each unit that the first does.
fn proportions(changes: [List<Factor>], cell: Size) -> (Factor, Factor) {
  scale = inverse(changes[0][cell])
  (changes[1][cell] * scale % prime, changes[2][cell] * scale % prime)
}

// The company has `own` to itself, and that cell always changes in step with `protected`.
data Pair { company: Size, own: Size, protected: Size }

// Finds the leaks that have just two blanks, with one for each cell that has any. Cells that
// change in step by chance get no cover, and only cost another round.
fn find_pairs(
  grid: Grid,
  rules: Rules,
  blanks: Blanks,
  solved: SolvedSums,
  holdings: [Holding],
  edit rng: random.Rng,
) -> List<Leak> {
  changes = List.filled_by(3, _ => solved.random_change(edit rng))

  // The companies that have cells with these proportions, and the first such cell of each.
  var in_step = Map<(Factor, Factor), Map<Size, Size>>()
  for holding in holdings {
    for cell in holding.cells {
      edit companies = in_step.get_or_insert(proportions(changes, cell), Map())
      _ = companies.get_or_insert(holding.company, cell)
    }
  }

  var pairs = List<Pair>()
  for cell in 0..grid.cells.size {
    if not blanks.is_sensitive(cell) { continue }
    for company, own in in_step.get(proportions(changes, cell)) else continue {
      if own == cell or not is_at_stake(grid, rules, cell, company) { continue }
      pairs.push(Pair { company, own, protected: cell })
      break
    }
  }

  // One cover often closes several pairs, and its explanation names the first in this list. Any of
  // them would be true, and the same cells would be hidden. Earlier versions named the pair that
  // starts latest in the tables, so this order keeps a survey's blanks.csv the same as it was then.
  pairs.sort_by(pair => (-min(pair.own, pair.protected), -pair.own, -pair.protected))

  pairs.map((Pair { company, own, protected }) => {
    factor = changes[0][protected] * inverse(changes[0][own]) % prime
    leak_of(grid, company, protected, [Term { index: own, factor }, Term.minus(protected)])
  })
}

// A sensitive cell, and the known cells that it can be worked out from. A known cell has one too,
// since another company may be able to work it out.
data Deduction { cell: Size, terms: List<Term> }

// What follows from some blanks. A tie is a combination of just those that anyone can work out.
data Knowledge { ties: List<List<Term>>, deductions: List<Deduction> }

fn cells_of(holdings: [Holding]) -> Set<Size> {
  Set.of(holdings.flat_map(holding => holding.cells))
}

fn Knowledge.of(grid: Grid, blanks: Blanks, known: Set<Size>, edit rng: random.Rng) -> Knowledge {
  var solved = SolvedSums.of(grid, cell => {
    if not blanks.has(cell) { :left_out } else if known.has(cell) { :known } else { :unknown }
  })

  change = solved.random_change(edit rng)
  var deductions = List<Deduction>()
  for cell in 0..grid.cells.size {
    if change[cell] != 0 or not blanks.is_sensitive(cell) { continue }
    terms = solved.work_out([Term.plus(cell)]) else continue
    deductions.push(Deduction { cell, terms })
  }

  Knowledge { ties: solved.among_known(grid), deductions }
}

// What still follows if only these cells are known. The ties may stand in for some of the others.
fn Knowledge.within(self, known: Set<Size>, edit equations: Equations) -> Knowledge {
  equations.clear()
  ties = equations.solve_all(@ties, cell => not known.has(cell))
  var deductions = List<Deduction>()
  for deduction in @deductions {
    terms = equations.simplify(deduction.terms)
    if terms.all(term => known.has(term.index)) {
      deductions.push(Deduction { ..deduction, terms })
    }
  }

  Knowledge { ties, deductions }
}

// All of this follows from the one company's cells.
fn Knowledge.leaks_to(self, grid: Grid, holding: Holding) -> List<Leak> {
  (company, own) = (holding.company, Set.of(holding.cells))
  var found = @ties.map(terms => leak_of(grid, company, terms[0].index, terms))
  for Deduction { cell, terms } in @deductions {
    if own.has(cell) { continue }
    found.push(leak_of(grid, company, cell, terms + [Term.minus(cell)]))
  }

  found
}

// The part of this that follows from each company's cells by themselves.
fn Knowledge.by_company(
  self,
  grid: Grid,
  batch: [Holding],
  edit equations: Equations,
) -> List<Leak> {
  if batch is [holding] { return @leaks_to(grid, holding) }

  var found = List<Leak>()
  for half in [batch[..batch.size / 2], batch[batch.size / 2..]] {
    knowledge = @within(cells_of(half), edit equations)
    found.append(knowledge.by_company(grid, half, edit equations))
  }

  found
}

// Returns each company's ties, and each other sensitive cell that it can work out, whether or not
// that's a secret. `freedom` is that of the sums, with every blank unknown.
//
// Solving the sums for each company would be slow, and with all their cells known at once nearly
// everything follows. So the companies go in batches, where little does. A batch is then halved
// again and again, keeping what still follows, until it's one company.
fn find_in_batches(
  grid: Grid,
  blanks: Blanks,
  holdings: [Holding],
  freedom: Int,
  edit rng: random.Rng,
) -> List<Leak> {
  if holdings.is_empty() { return [] }

  // A batch takes about a quarter of the freedom. Neighbors are dealt to different ones.
  count = min(holdings.size, (4 * holdings.sum(holding => holding.cells.size)).ceil_div(freedom))
  var batches = List.filled(count, List<Holding>())
  for at, holding in holdings { batches[at % count].push(holding) }

  var found = List<Leak>(), equations = Equations(grid.cells.size)
  for batch in batches {
    knowledge = Knowledge.of(grid, blanks, cells_of(batch), edit rng)
    found.append(knowledge.by_company(grid, batch, edit equations))
  }

  found
}

// `solved` is what `chains.cover` returned for the blanks so far.
pub fn cover(grid: Grid, rules: Rules, take solved: SolvedSums, edit blanks: Blanks) {
  proved require blanks.reasons.size == grid.cells.size and reveal_nothing(grid, blanks)
  claim blanks.extends(old blanks) and reveal_nothing(grid, blanks)

  // Closing a leak may leave another, so each search goes round until it finds none. Each round
  // ends with `chains.cover`, which solves the sums again and checks rule 4 of the new blanks.
  var holdings = find_holdings(grid), rng = random.new(2)

  // Pairs are by far the commonest, and their covers make the sums much quicker to solve.
  loop {
    found = find_pairs(grid, rules, blanks, solved, holdings, edit rng)
    if found.is_empty() { break }
    leaks.close(grid, solved, found, edit blanks)
    solved = chains.cover(grid, edit blanks)
  }

  holdings.retain(holding => holding.cells.size > 1)
  loop {
    found = find_in_batches(grid, blanks, holdings, solved.freedom(), edit rng).filter(leak => {
      leak.route.company() is some(company) and is_at_stake(grid, rules, leak.protected, company)
    })

    if found.is_empty() { return }
    leaks.close(grid, solved, found, edit blanks)
    solved = chains.cover(grid, edit blanks)

    // Hiding more never gives a company a leak.
    leaking = Set.of(found.filter_map(leak => leak.route.company()))
    holdings.retain(holding => leaking.has(holding.company))
  }
}

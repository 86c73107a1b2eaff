// A company that has cells to itself is a danger in two ways, though no single blank can be worked
// out. Adding and subtracting totals may leave only its cells, which gives anyone a figure of that
// company's. Or it may leave them and one other, which gives the company a rival's figures.
import random
import ./blanks { Blanks, Reason }
import ./branches
import ./chains { reveal_nothing }
import ./elimination { Factor, Term, inverse, prime }
import ./figures { Figures }
import ./grid { Grid }
import ./sensitivity { Rules }
import ./solved_sums { SolvedSums }

// The company that has a cell to itself. Another's report of nothing doesn't change that.
fn owner(grid: Grid, cell: Size) -> Size? {
  reports = grid.survey.reports
  members = grid.cells[cell].members
  is_dormant = grid.cells[cell].figures == Figures {}
  var found: Size? = none
  for at in members {
    if reports[at].figures == Figures {} and not is_dormant { continue }
    if found is some(company) and company != reports[at].company { return none }
    found = reports[at].company
  }

  found
}

fn is_finest(grid: Grid, cell: Size) -> Bool {
  grid.sums_through[cell].all(at => grid.sums[at].total != cell)
}

// The cells with no parts that a company has to itself.
pub data Holding { company: Size, cells: List<Size> }

// They're in the order of their first cells, so the order of the reports doesn't matter.
pub fn find_holdings(grid: Grid) -> List<Holding> {
  var by_company = Map<Size, List<Size>>()
  for cell in 0..grid.cells.size {
    if not is_finest(grid, cell) { continue }
    if owner(grid, cell) is some(company) { by_company.get_or_insert(company, []).push(cell) }
  }

  by_company.map((company, cells) => Holding { company, cells })
}

// Whether this sensitive cell mustn't follow from a company's other cells. It may be one of them,
// or it may still expose a business once the company takes its own reports out.
fn is_at_stake(grid: Grid, rules: Rules, cell: Size, company: Size) -> Bool {
  if owner(grid, cell) == company { return is_finest(grid, cell) }

  reports = grid.survey.reports
  others = grid.cells[cell].members.filter(at => reports[at].company != company)
  sensitivity.risk_of(reports, others, rules) is not none
}

// A combination of blanks that a reader knows, with a term for each. All but `protected` are the
// company's own.
pub data Leak { company: Size, protected: Size, terms: List<Term> }

fn Leak.reason(self, grid: Grid) -> Reason {
  if owner(grid, @protected) == @company {
    :exposed_company(@company, @protected)
  } else {
    :inside_knowledge(@company, @protected)
  }
}

// How the second and third of three changes alter a cell, for each unit that the first does.
fn proportions(changes: [List<Factor>], cell: Size) -> (Factor, Factor) {
  scale = inverse(changes[0][cell])
  (changes[1][cell] * scale % prime, changes[2][cell] * scale % prime)
}

// Finds the leaks that have just two blanks, with one for each cell that has any. Those two always
// change in step. Others that do so by chance get no cover, and only cost another round.
fn find_pairs(
  grid: Grid,
  rules: Rules,
  blanks: Blanks,
  solved: SolvedSums,
  holdings: [Holding],
  edit rng: random.Rng,
) -> List<Leak> {
  changes = List.filled_by(3, _ => solved.random_change(edit rng))

  // The companies that have cells with these proportions, and the first such cell of each.
  var in_step = Map<(Factor, Factor), Map<Size, Size>>()
  for holding in holdings {
    for cell in holding.cells {
      edit companies = in_step.get_or_insert(proportions(changes, cell), Map())
      _ = companies.get_or_insert(holding.company, cell)
    }
  }

  var leaks = List<Leak>()
  for cell in 0..grid.cells.size {
    if not blanks.is_sensitive(cell) { continue }
    for company, known in in_step.get(proportions(changes, cell)) else continue {
      if known == cell or not is_at_stake(grid, rules, cell, company) { continue }
      factor = changes[0][cell] * inverse(changes[0][known]) % prime
      terms: List<Term> = [Term { index: known, factor }, Term.minus(cell)]
      leaks.push(Leak { company, protected: cell, terms })
      break
    }
  }

  // A cover names the first of the leaks that it's for, so that's the pair that starts latest.
  leaks.sort_by(leak => (min(leak.terms[0].index, leak.protected), leak.terms[0].index))
  leaks.reversed()
}

// Hides the covers for these leaks, and returns the sums as they then stand.
fn close_leaks(
  grid: Grid,
  take solved: SolvedSums,
  leaks: [Leak],
  edit blanks: Blanks,
) -> SolvedSums {
  proved require blanks.reasons.size == grid.cells.size
  claim blanks.extends(old blanks) and reveal_nothing(grid, blanks)

  for found in solved.covers(grid, leaks.map(leak => leak.terms)) {
    leak = leaks[found.leak]
    if not blanks.has(leak.protected) { panic("a leak has only blanks") }
    blanks.hide(grid, found.cell, leak.reason(grid))
  }

  // The covers make whole circuits, so this hides nothing more.
  chains.cover(grid, edit blanks)
}

// `sums` are those of the blanks so far.
pub fn cover(grid: Grid, rules: Rules, take solved: SolvedSums, edit blanks: Blanks) {
  proved require blanks.reasons.size == grid.cells.size and reveal_nothing(grid, blanks)
  claim blanks.extends(old blanks) and reveal_nothing(grid, blanks)

  // Closing a leak may leave another, so each search goes round until it finds none. Pairs are by
  // far the commonest, and their covers make the sums much quicker to solve.
  var holdings = find_holdings(grid), rng = random.new(2)
  loop {
    leaks = find_pairs(grid, rules, blanks, solved, holdings, edit rng)
    if leaks.is_empty() { break }
    solved = close_leaks(grid, solved, leaks, edit blanks)
  }

  holdings.retain(holding => holding.cells.size > 1)
  loop {
    leaks = branches.find_leaks(grid, blanks, holdings, solved.freedom(), edit rng)
      .filter(leak => is_at_stake(grid, rules, leak.protected, leak.company))
    if leaks.is_empty() { return }
    solved = close_leaks(grid, solved, leaks, edit blanks)

    // Hiding more never gives a company a leak.
    leaking = Set.of(leaks.map(leak => leak.company))
    holdings.retain(holding => leaking.has(holding.company))
  }
}

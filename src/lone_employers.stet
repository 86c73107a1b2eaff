// A company that has cells to itself is a danger in two ways, though no single blank can be worked
// out. Adding and subtracting totals may leave only its cells, which gives anyone a figure of that
// company's. Or it may leave them and one other, which gives the company a rival's figures.
//
// The circuits of chains.stet are all the ways that the blanks could differ from the truth. So a
// reader knows a combination of blanks exactly when no circuit changes it.
import ./blanks { Blanks, Reason }
import ./chains { find_circuit, holds_cells, is_circuit, reveal_nothing }
import ./elimination { Basis, Term, indexes }
import ./figures { Figures }
import ./grid { Grid }
import ./sensitivity { Rules }

// The company that has a cell to itself. Another's report of nothing doesn't change that.
fn owner(grid: Grid, cell: Size) -> Size? {
  reports = grid.survey.reports
  members = grid.cells[cell].members
  is_dormant = grid.cells[cell].figures == Figures {}
  var found: Size? = none
  for at in members {
    if reports[at].figures == Figures {} and not is_dormant { continue }
    if found is some(company) and company != reports[at].company { return none }
    found = reports[at].company
  }

  found
}

// The cells with no parts that a company has to itself.
data Holding { company: Size, cells: List<Size> }

// They're in the order of their first cells, so the order of the reports doesn't matter.
fn find_holdings(grid: Grid) -> List<Holding> {
  var by_company = Map<Size, List<Size>>()
  for cell in 0..grid.cells.size {
    if grid.lines_through[cell].any(at => grid.lines[at].total == cell) { continue }
    if owner(grid, cell) is some(company) { by_company.get_or_insert(company, []).push(cell) }
  }

  by_company.map((company, cells) => Holding { company, cells })
}

// Whether a sensitive cell would still expose a business once this company took its own reports
// out.
fn is_secret_from(grid: Grid, rules: Rules, blanks: Blanks, cell: Size, company: Size) -> Bool {
  if blanks.reasons[cell] is not some(:sensitive(_)) or owner(grid, cell) == company {
    return false
  }

  reports = grid.survey.reports
  others = grid.cells[cell].members.filter(at => reports[at].company != company)
  sensitivity.risk_of(reports, others, rules) is not none
}

// A combination of blanks that a reader knows, with a term for each. All but `protected` are the
// company's own.
data Leak { company: Size, protected: Size, terms: List<Term> }

fn Leak.reason(self, grid: Grid) -> Reason {
  if owner(grid, @protected) == @company {
    :exposed_company(@company, @protected)
  } else {
    :inside_knowledge(@company, @protected)
  }
}

// The circuits of blanks, numbered as they're added.
type Circuits {
  vectors: List<List<Term>>,         // for each cell, how much each circuit changes it
  newcomers: List<List<Size>> = [],  // for each circuit, the cells that are in no earlier one
}

fn Circuits.add(edit self, circuit: [Term]) {
  if circuit.is_empty() { return }
  number = @newcomers.size
  @newcomers.push(indexes(circuit).filter(cell => @vectors[cell].is_empty()))
  for term in circuit {
    @vectors[term.index].push(Term { index: number, factor: term.factor })
  }
}

// Returns one leak for each cell that has any. There could be one for every pair of cells.
fn find_leaks(
  grid: Grid,
  rules: Rules,
  blanks: Blanks,
  circuits: Circuits,
  holdings: [Holding],
) -> List<Leak> {
  var leaks = Map<Size, Leak>()
  for holding in holdings {
    company = holding.company
    var own = Basis.new()
    for cell in holding.cells {
      terms = own.add(cell, circuits.vectors[cell])
      if not terms.is_empty() { leaks[cell] = Leak { company, protected: cell, terms } }
    }

    for cell in own.first_indexes().flat_map(number => circuits.newcomers[number]) {
      if leaks.has(cell) { continue }
      terms = own.try_out(cell, circuits.vectors[cell])
      if not terms.is_empty() and is_secret_from(grid, rules, blanks, cell, company) {
        leaks[cell] = Leak { company, protected: cell, terms }
      }
    }
  }

  leaks.values()
}

// The leaks that are still open, by number, and the numbers of those that have each cell.
type OpenLeaks { leaks: Map<Size, Leak> = Map(), by_cell: Map<Size, List<Size>> = Map() }

fn OpenLeaks.of(take leaks: List<Leak>) -> OpenLeaks {
  var open = OpenLeaks {}
  for number, leak in take leaks {
    for term in leak.terms { open.by_cell.get_or_insert(term.index, []).push(number) }
    open.leaks[number] = leak
  }

  open
}

// Removes every leak that the circuit changes, and returns one of them.
fn OpenLeaks.close(edit self, circuit: [Term]) -> Leak? {
  var closed: Leak? = none
  for term in circuit {
    for number in @by_cell.get(term.index) else continue {
      leak = @leaks.get(number) else continue
      if not elimination.are_orthogonal(leak.terms, circuit) { closed = @leaks.swap_remove(number) }
    }
  }

  closed
}

fn hide_circuit(grid: Grid, circuit: [Size], leak: Leak, edit blanks: Blanks) {
  require blanks.has(leak.protected)
  proved require blanks.reasons.size == grid.cells.size
  proved require is_circuit(grid, circuit) and reveal_nothing(grid, blanks)
  claim blanks.extends(old blanks) and reveal_nothing(grid, blanks)

  reason = leak.reason(grid)
  for done, member in circuit {
    invariant blanks.extends(old blanks) and every cell in circuit[..done] { blanks.hides(cell) }
    invariant every cell: Size {
      circuit.has(cell) or blanks.hides(cell) == (old blanks).hides(cell)
    }

    if not blanks.has(member) { blanks.hide(grid, member, reason) }
  }

  proof chains.circuit_protects(grid, circuit, old blanks, blanks)
}

// Closes each leak with the first circuit that changes it, trying the smallest cells first.
fn close_leaks(grid: Grid, take leaks: List<Leak>, edit basis: Basis, edit blanks: Blanks) {
  proved require blanks.reasons.size == grid.cells.size
  proved require holds_cells(grid, basis) and reveal_nothing(grid, blanks)
  claim blanks.extends(old blanks) and holds_cells(grid, basis) and reveal_nothing(grid, blanks)

  var open = OpenLeaks.of(leaks)
  visible = List.filled_by(grid.cells.size, cell => Size(cell)).filter(cell => not blanks.has(cell))
  for cell in visible.sorted_by(cell => grid.size_key(cell)) {
    circuit = find_circuit(grid, edit basis, cell)
    leak = open.close(circuit) else continue
    hide_circuit(grid, indexes(circuit), leak, edit blanks)
    if open.leaks.is_empty() { return }
  }

  panic("with every cell hidden, each one that has no parts could change by itself")
}

pub fn cover(grid: Grid, rules: Rules, edit blanks: Blanks) {
  proved require blanks.reasons.size == grid.cells.size and reveal_nothing(grid, blanks)
  claim blanks.extends(old blanks) and reveal_nothing(grid, blanks)

  // Closing a cell's leak may leave it another, so this goes round until it finds none.
  holdings = find_holdings(grid)
  loop {
    var basis = Basis.new(), circuits = Circuits { vectors: List.filled(grid.cells.size, []) }
    for cell in 0..grid.cells.size {
      if blanks.has(cell) { circuits.add(find_circuit(grid, edit basis, cell)) }
    }

    leaks = find_leaks(grid, rules, blanks, circuits, holdings)
    if leaks.is_empty() { return }
    close_leaks(grid, leaks, edit basis, edit blanks)
  }
}

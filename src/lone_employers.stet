// Adding and subtracting totals may leave several blanks that are all one company's branches.
// That's a figure of that company's, though no single blank is known.
//
// The circuits of chains.stet are all the ways that the blanks could differ from the truth. So a
// reader knows a combination of blanks exactly when no circuit changes it.
import ./blanks { Blanks }
import ./chains { find_circuit, holds_cells, is_circuit, reveal_nothing }
import ./elimination { Basis, Term, indexes }
import ./figures { Figures }
import ./grid { Grid }

// The company that has a cell to itself. Another's report of nothing doesn't change that.
fn owner(grid: Grid, cell: Size) -> Size? {
  reports = grid.survey.reports
  members = grid.cells[cell].members
  is_dormant = grid.cells[cell].figures == Figures {}
  var found: Size? = none
  for at in members {
    if reports[at].figures == Figures {} and not is_dormant { continue }
    if found is some(company) and company != reports[at].company { return none }
    found = reports[at].company
  }

  found
}

// The cells with no parts that a company has to itself.
data Holding { company: Size, cells: List<Size> }

// They're in the order of their first cells, so the order of the reports doesn't matter.
fn find_holdings(grid: Grid) -> List<Holding> {
  var by_company = Map<Size, List<Size>>()
  for cell in 0..grid.cells.size {
    if grid.lines_through[cell].any(at => grid.lines[at].total == cell) { continue }
    if owner(grid, cell) is some(company) { by_company.get_or_insert(company, []).push(cell) }
  }

  by_company.map((company, cells) => Holding { company, cells })
}

// A combination of blanks that a reader knows. Its terms are by cell, and `protected` is among
// them.
data Leak { company: Size, protected: Size, terms: List<Term> }

// The circuits of blanks, numbered as they're added. A cell's vector says how much each one changes
// it.
type Circuits { count: Size = 0, vectors: List<List<Term>> }

fn Circuits.add(edit self, circuit: [Term]) {
  if circuit.is_empty() { return }
  for term in circuit {
    @vectors[term.index].push(Term { index: @count, factor: term.factor })
  }

  @count += 1
}

fn Circuits.leaks(self, holding: Holding) -> List<Leak> {
  var own = Basis.new(), leaks = List<Leak>()
  for cell in holding.cells {
    terms = own.add(cell, @vectors[cell])
    if not terms.is_empty() {
      leaks.push(Leak { company: holding.company, protected: cell, terms })
    }
  }

  leaks
}

// The leaks that are still open, by number, and the numbers of those that have each cell.
type OpenLeaks { leaks: Map<Size, Leak> = Map(), by_cell: Map<Size, List<Size>> = Map() }

fn OpenLeaks.of(take leaks: List<Leak>) -> OpenLeaks {
  var open = OpenLeaks {}
  for number, leak in take leaks {
    for term in leak.terms { open.by_cell.get_or_insert(term.index, []).push(number) }
    open.leaks[number] = leak
  }

  open
}

// Removes every leak that the circuit changes, and returns one of them.
fn OpenLeaks.close(edit self, circuit: [Term]) -> Leak? {
  var closed: Leak? = none
  for term in circuit {
    for number in @by_cell.get(term.index) else continue {
      leak = @leaks.get(number) else continue
      if not elimination.are_orthogonal(leak.terms, circuit) { closed = @leaks.swap_remove(number) }
    }
  }

  closed
}

fn hide_circuit(grid: Grid, circuit: [Size], leak: Leak, edit blanks: Blanks) {
  require blanks.has(leak.protected)
  proved require blanks.reasons.size == grid.cells.size
  proved require is_circuit(grid, circuit) and reveal_nothing(grid, blanks)
  claim blanks.extends(old blanks) and reveal_nothing(grid, blanks)

  for done, member in circuit {
    invariant blanks.extends(old blanks) and every cell in circuit[..done] { blanks.hides(cell) }
    invariant every cell: Size {
      circuit.has(cell) or blanks.hides(cell) == (old blanks).hides(cell)
    }

    if not blanks.has(member) {
      blanks.hide(grid, member, :exposed_company(leak.company, leak.protected))
    }
  }

  proof chains.circuit_protects(grid, circuit, old blanks, blanks)
}

// Closes each leak with the first circuit that changes it, trying the smallest cells first.
fn close_leaks(
  grid: Grid,
  take leaks: List<Leak>,
  edit basis: Basis,
  edit circuits: Circuits,
  edit blanks: Blanks,
) {
  proved require blanks.reasons.size == grid.cells.size
  proved require holds_cells(grid, basis) and reveal_nothing(grid, blanks)
  claim blanks.extends(old blanks) and holds_cells(grid, basis) and reveal_nothing(grid, blanks)

  var open = OpenLeaks.of(leaks)
  visible = List.filled_by(grid.cells.size, cell => Size(cell)).filter(cell => not blanks.has(cell))
  for cell in visible.sorted_by(cell => grid.size_key(cell)) {
    invariant blanks.extends(old blanks)
      and holds_cells(grid, basis)
      and reveal_nothing(grid, blanks)

    circuit = find_circuit(grid, edit basis, cell)
    leak = open.close(circuit) else continue
    hide_circuit(grid, indexes(circuit), leak, edit blanks)
    circuits.add(circuit)
    if open.leaks.is_empty() { return }
  }

  panic("with every cell hidden, each one that has no parts could change by itself")
}

pub fn cover(grid: Grid, edit blanks: Blanks) {
  proved require blanks.reasons.size == grid.cells.size and reveal_nothing(grid, blanks)
  claim blanks.extends(old blanks) and reveal_nothing(grid, blanks)

  var basis = Basis.new(), circuits = Circuits { vectors: List.filled(grid.cells.size, []) }
  for cell in 0..grid.cells.size {
    invariant holds_cells(grid, basis)

    if blanks.has(cell) { circuits.add(find_circuit(grid, edit basis, cell)) }
  }

  // One circuit may close two leaks and leave their difference, so this goes round until there's
  // none.
  var holdings = find_holdings(grid)
  loop {
    invariant blanks.extends(old blanks)
      and holds_cells(grid, basis)
      and reveal_nothing(grid, blanks)

    leaks = holdings.flat_map(holding => circuits.leaks(holding))
    if leaks.is_empty() { return }
    close_leaks(grid, leaks, edit basis, edit circuits, edit blanks)
  }
}

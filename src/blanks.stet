// Which cells are hidden, and why.
import ./figures { Measure }
import ./grid { Axis, Grid }
import ./ranges { Range }
import ./sensitivity { Risk, Rules }
import ./specs/causes

// Someone who adds and subtracts the published totals.
pub type Reader =
  | anyone
  | knows_zeros(Measure)  // also knows which blanks are 0 in this measure

// How several sums together give a blank away.
pub type Route =
  | chain_of_sums(Reader)  // this reader can work it out
  | exposed_company(company: Size)  // they leave only it and other cells that the company has alone
  | inside_knowledge(company: Size)  // the company can work it out from the cells that it has alone

pub fn Route.company(self) -> Size? {
  match self {
    :chain_of_sums(_) => none
    :exposed_company(company) | :inside_knowledge(company) => company
  }
}

// Cells are given by their positions in `Grid.cells`.
pub type Reason =
  | sensitive(Risk)
  // Subtracting the published parts of `total` left a remainder with this risk.
  | exposed_remainder(total: Size, axis: Axis, risk: Risk)
  // `protected` was the only blank among `total` and its parts.
  | lone_blank(protected: Size, total: Size, axis: Axis)
  // Several sums together gave `protected` away.
  | leak(protected: Size, route: Route)
  // Before any cell was hidden for this reason, a reader could put `protected` in this range.
  | narrow_range(protected: Size, measure: Measure, range: Range)

// There's one reason for each hidden cell, so a blank can't be left unexplained. A cell can be
// hidden but never shown again, so no later step can undo an earlier one.
pub type Blanks {
  pub readonly reasons: List<Reason?>,
  pub readonly rules: ProofOnly<Rules>,  // the thresholds that the reasons go by
  sum_has_blank: List<Bool>,
}

pub fn Blanks.has(self, cell: Size) -> Bool { @reasons[cell] is not none }

pub fn Blanks.is_sensitive(self, cell: Size) -> Bool { @reasons[cell] is some(:sensitive(_)) }

pub fn Blanks.count(self) -> Size { @reasons.count(reason => reason is not none) }

// `has`, for claims, which also need an answer for a position that isn't a cell.
pub spec fn Blanks.hides(self, cell: Int) -> Bool { @reasons.get(cell) is some(some(_)) }

pub spec fn Blanks.visible_count(self) -> Int { @reasons.count(reason => reason is none) }

// This is the only way to hide a cell, so every blank has a cause.
pub fn Blanks.hide(edit self, grid: Grid, cell: Size, reason: Reason) {
  require cell < @reasons.size and not @has(cell)
  proved require causes.is_cause(grid, self, cell, reason)
  claim @extends(old self) and @reasons[cell] == reason
  claim every other: Int { @hides(other) == (other == cell or (old self).hides(other)) }

  @reasons[cell] = reason
  for sum in grid.sums_through[cell] { @sum_has_blank[sum] = true }
}

// The jobs that hiding `cell` would take out of the tables: its own, and those of the smallest
// other cell in each sum where it would be the first blank. Its size settles a tie.
pub fn Blanks.cost(self, grid: Grid, cell: Size) -> (i128, (Int, Int, Int)) {
  var lost = i128(grid.cells[cell].figures.jobs)
  for at in grid.sums_through[cell] {
    if @sum_has_blank[at] { continue }
    next = grid.sums[at].smallest_besides(cell)
    lost += grid.cells[next].figures.jobs
  }

  (lost, grid.size_key(cell))
}

// Everything that was hidden `before` still is, for the same reason.
pub spec fn Blanks.extends(self, before: Blanks) -> Bool {
  @rules == before.rules
    and @reasons.size == before.reasons.size
    and every cell, reason in before.reasons { reason is none or @reasons[cell] == reason }
}

pub spec fn Blanks.hides_all_sensitive(self, grid: Grid, rules: Rules) -> Bool {
  @rules == rules and @reasons.size == grid.cells.size and every at, cell in grid.cells {
    @hides(at) or sensitivity.is_safe(grid.survey.reports, cell.members, rules)
  }
}

// Each cell that would expose a business by itself has that as its reason.
pub spec fn Blanks.marks_all_sensitive(self, grid: Grid, rules: Rules) -> Bool {
  every at, cell in grid.cells {
    @reasons.get(at) is some(some(:sensitive(_)))
      or sensitivity.is_safe(grid.survey.reports, cell.members, rules)
  }
}

// Hides just the cells that would expose a business by themselves.
pub fn Blanks.of_sensitive(grid: Grid, rules: Rules) -> Blanks {
  claim result.reasons.size == grid.cells.size and result.rules == rules
  claim every at, cell in grid.cells {
    result.has(at) == not sensitivity.is_safe(grid.survey.reports, cell.members, rules)
  }

  claim result.marks_all_sensitive(grid, rules)

  var blanks = Blanks {
    reasons: List.filled(grid.cells.size, none),
    rules: proof_only(rules),
    sum_has_blank: List.filled(grid.sums.size, false),
  }

  for at, cell in grid.cells {
    risk = sensitivity.risk_of(grid.survey.reports, cell.members, rules) else continue
    blanks.hide(grid, at, :sensitive(risk))
  }

  blanks
}

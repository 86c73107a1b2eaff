// Even if every sum has two blanks, adding some sums and subtracting others may leave just one.
//
// A blank is safe from that if one of the changes of solved_sums.stet alters it. That module
// proposes the change, and this one checks it against the tables.
import random
import ./blanks { Blanks }
import ./elimination { Factor, Term, cancels, is_zero, prime }
import ./figures { Measure }
import ./grid { Grid, Sum }
import ./lone_blanks
import ./sensitivity { Rules }
import ./solved_sums { Role, SolvedSums }

part proofs/chains

// A number for each sum.
spec data Weights { values: List<Int> }

spec fn Weights.at(self, position: Int) -> Int { @values.get(position) else 0 }

// A sum says that its parts less its total are 0. This is a cell's factor in the sum at `at`,
// once that's multiplied by its number in `times`.
spec fn factor_in(grid: Grid, times: Weights, at: Int, cell: Int) -> Int {
  sum = grid.sums.get(at) else return 0
  if sum.total == cell { return -times.at(at) }
  if sum.parts.any(part => part == cell) { times.at(at) } else { 0 }
}

// A cell's factor in the equation that a reader gets by adding up each sum so many times.
spec fn factor(grid: Grid, times: Weights, cell: Int) -> Int {
  opaque
  range_list(0, grid.sums.size).sum(at => factor_in(grid, times, at, cell))
}

// `zeros` is a measure in which the reader knows which blanks are 0, if there is one.
spec fn is_unknown(grid: Grid, blanks: Blanks, zeros: Measure?, cell: Int) -> Bool {
  found = grid.cells.get(cell) else return false
  blanks.hides(cell) and (zeros is not some(measure) or found.figures.get(measure) > 0)
}

// However the sums are added and subtracted, an equation that has this cell has another unknown
// too. That leaves out an equation where the cell's factor is a multiple of elimination's prime.
spec fn is_never_isolated(grid: Grid, blanks: Blanks, zeros: Measure?, cell: Int) -> Bool {
  opaque
  every times: Weights {
    is_zero(factor(grid, times, cell)) or any other in 0..grid.cells.size {
      other != cell and is_unknown(grid, blanks, zeros, other) and factor(grid, times, other) != 0
    }
  }
}

// Rule 4 of NOTES.md.
pub spec fn reveal_nothing(grid: Grid, blanks: Blanks) -> Bool {
  every cell in 0..grid.cells.size {
    if blanks.hides(cell) { is_never_isolated(grid, blanks, none, cell) }
  }
}

// Rule 4 of NOTES.md, for a reader who knows which blanks are 0 in this measure.
pub spec fn zeros_reveal_nothing(
  grid: Grid,
  rules: Rules,
  blanks: Blanks,
  measure: Measure,
) -> Bool {
  every at, cell in grid.cells {
    cell.figures.get(measure) == 0
      or sensitivity.is_safe(grid.survey.reports, cell.members, rules)
      or is_never_isolated(grid, blanks, measure, at)
  }
}

// A blank that's known to be 0 can't change, and can't be a cover.
fn role_of(grid: Grid, blanks: Blanks, zeros: Measure?, cell: Size) -> Role {
  claim (result == :unknown) == is_unknown(grid, blanks, zeros, cell)

  figures = grid.cells[cell].figures
  if zeros is some(measure) and figures.get(measure) == 0 { return :left_out }
  if blanks.has(cell) { :unknown } else { :known }
}

// Whether this alters only unknown cells, and leaves every sum right.
fn is_change(grid: Grid, blanks: Blanks, zeros: Measure?, change: [Factor]) -> Bool {
  claim if result { keeps_tables(grid, blanks, zeros, change) }

  change.size == grid.cells.size
    and (every cell, amount in change {
      amount == 0 or role_of(grid, blanks, zeros, cell) == :unknown
    })
    and grid.sums.all(sum => sum.parts.sum(part => change[part]) % prime == change[sum.total])
}

// Covers the blanks that a random change misses, or returns the sums if it misses none. One that's
// missed by chance gets no cover, and only costs another try. With `zeros`, only sensitive cells
// count.
fn try_change(
  grid: Grid,
  zeros: Measure?,
  edit rng: random.Rng,
  edit blanks: Blanks,
) -> SolvedSums? {
  proved require blanks.reasons.size == grid.cells.size
  claim blanks.extends(old blanks)
  claim if result is not none {
    identical(blanks, old blanks) and every cell in 0..grid.cells.size {
      if is_unknown(grid, blanks, zeros, cell) and (zeros is none or blanks.is_sensitive(cell)) {
        is_never_isolated(grid, blanks, zeros, cell)
      }
    }
  }

  solved = SolvedSums.of(grid, cell => role_of(grid, blanks, zeros, cell))
  change = solved.random_change(edit rng)
  exposed = List.filled_by(grid.cells.size, cell => Size(cell)).filter(cell => {
    change[cell] == 0
      and role_of(grid, blanks, zeros, cell) == :unknown
      and (zeros is none or blanks.is_sensitive(cell))
  })

  if exposed.is_empty() {
    if not is_change(grid, blanks, zeros, change) { panic("the sums were solved") }
    proof change_protects(grid, blanks, zeros, change)
    return solved
  }

  for found in solved.covers(grid, exposed.map(cell => [Term.plus(cell)])) {
    blanks.hide(grid, found.cell, :chain_of_sums(exposed[found.leak], zeros))
  }

  none
}

// Hides cells until no blank can be worked out, and returns the sums as they then stand.
pub fn cover(grid: Grid, edit blanks: Blanks) -> SolvedSums {
  proved require blanks.reasons.size == grid.cells.size
  claim blanks.extends(old blanks)
  claim reveal_nothing(grid, blanks)

  var rng = random.new(1)
  loop {
    if try_change(grid, none, edit rng, edit blanks) is some(solved) { return solved }
  }
}

// Hides more, until knowing which blanks are 0 in this measure gives no sensitive figure away.
pub fn cover_despite_zeros(
  grid: Grid,
  rules: ProofOnly<Rules>,
  measure: Measure,
  edit blanks: Blanks,
) {
  proved require blanks.reasons.size == grid.cells.size and blanks.marks_all_sensitive(grid, rules)
  proved require reveal_nothing(grid, blanks)
  claim blanks.extends(old blanks) and reveal_nothing(grid, blanks)
  claim zeros_reveal_nothing(grid, rules, blanks, measure)

  if grid.cells.all(cell => cell.figures.get(measure) > 0) { return }

  var rng = random.new(1)
  while try_change(grid, measure, edit rng, edit blanks) is none {
    _ = cover(grid, edit blanks)  // The covers make whole circuits, so this hides nothing more.
  }
}

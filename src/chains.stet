// Even if every sum has two blanks, adding some sums and subtracting others may leave just one.
//
// A blank is safe from that if one of the changes of sums.stet alters it. That module proposes the
// change, and this one checks it against the tables.
import random
import ./blanks { Blanks }
import ./elimination { Factor, Term, cancels, is_zero, prime }
import ./figures { Measure }
import ./grid { Grid, Line }
import ./lone_blanks
import ./sensitivity { Rules }
import ./sums { Sums }

part proofs/chains

// A number for each line.
spec data Weights { values: List<Int> }

spec fn Weights.at(self, position: Int) -> Int { @values.get(position) else 0 }

// A line says that its parts less its total are 0. This is a cell's factor in the line at `at`,
// once that's multiplied by its number in `times`.
spec fn factor_in(grid: Grid, times: Weights, at: Int, cell: Int) -> Int {
  line = grid.lines.get(at) else return 0
  if line.total == cell { return -times.at(at) }
  if line.parts.any(part => part == cell) { times.at(at) } else { 0 }
}

// A cell's factor in the equation that a reader gets by adding up each line so many times.
spec fn factor(grid: Grid, times: Weights, cell: Int) -> Int {
  opaque
  range_list(0, grid.lines.size).sum(at => factor_in(grid, times, at, cell))
}

// `zeros` is a measure in which the reader knows which blanks are 0, if there is one.
spec fn is_unknown(grid: Grid, blanks: Blanks, zeros: Measure?, cell: Int) -> Bool {
  found = grid.cells.get(cell) else return false
  blanks.hides(cell) and (zeros is not some(measure) or found.figures.get(measure) > 0)
}

// However the sums are added and subtracted, an equation that has this cell has another unknown
// too. That leaves out an equation where the cell's factor is a multiple of elimination's prime.
spec fn is_never_isolated(grid: Grid, blanks: Blanks, zeros: Measure?, cell: Int) -> Bool {
  opaque
  every times: Weights {
    is_zero(factor(grid, times, cell)) or any other in 0..grid.cells.size {
      other != cell and is_unknown(grid, blanks, zeros, other) and factor(grid, times, other) != 0
    }
  }
}

// Rule 4 of NOTES.md.
pub spec fn reveal_nothing(grid: Grid, blanks: Blanks) -> Bool {
  every cell in 0..grid.cells.size {
    if blanks.hides(cell) { is_never_isolated(grid, blanks, none, cell) }
  }
}

// Rule 14 of NOTES.md, for one measure.
pub spec fn zeros_reveal_nothing(
  grid: Grid,
  rules: Rules,
  blanks: Blanks,
  measure: Measure,
) -> Bool {
  every at, cell in grid.cells {
    cell.figures.get(measure) == 0
      or sensitivity.is_safe(grid.survey.reports, cell.members, rules)
      or is_never_isolated(grid, blanks, measure, at)
  }
}

// Whether this alters only blanks, and leaves every sum right.
fn is_change(grid: Grid, blanks: Blanks, change: [Factor]) -> Bool {
  claim if result { keeps_tables(grid, blanks, change) }

  change.size == grid.cells.size
    and (every cell, amount in change { amount == 0 or blanks.has(cell) })
    and grid.lines.all(line => line.parts.sum(part => change[part]) % prime == change[line.total])
}

// Hides cells until no blank can be worked out, and returns the sums as they then stand.
pub fn cover(grid: Grid, edit blanks: Blanks) -> Sums {
  proved require blanks.reasons.size == grid.cells.size
  claim blanks.extends(old blanks)
  claim reveal_nothing(grid, blanks)

  // A change that misses a blank by chance hides nothing more, and only costs another round.
  var rng = random.new(1)
  loop {
    sums = Sums.of(grid, cell => if blanks.has(cell) { :unknown } else { :known })
    change = sums.random_change(edit rng)
    cells = List.filled_by(grid.cells.size, cell => Size(cell))
    exposed = cells.filter(cell => blanks.has(cell) and change[cell] == 0)
    if exposed.is_empty() {
      if not is_change(grid, blanks, change) { panic("the sums were solved") }
      proof change_protects(grid, blanks, change)
      return sums
    }

    for found in sums.covers(grid, exposed.map(cell => [Term.plus(cell)])) {
      blanks.hide(grid, found.cell, :chain_of_sums(exposed[found.leak]))
    }
  }
}

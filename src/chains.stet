// Even if every sum has two blanks, adding some sums and subtracting others may leave just one.
//
// A blank is safe from that if one of the changes of solved_sums.stet alters it. That module
// proposes the change, and this one checks it against the tables.
import random
import ./blanks { Blanks, Reader }
import ./elimination { Factor, Term, cancels, is_zero, prime }
import ./grid { Grid, Sum }
import ./leaks { Leak }
import ./lone_blanks
import ./solved_sums { Role, SolvedSums }

part proofs/chains

// A number for each sum.
spec data Weights { values: List<Int> }

spec fn Weights.at(self, position: Int) -> Int { @values.get(position) else 0 }

// A sum says that its parts less its total are 0. This is a cell's factor in the sum at `at`,
// once that's multiplied by its number in `times`.
spec fn factor_in(grid: Grid, times: Weights, at: Int, cell: Int) -> Int {
  sum = grid.sums.get(at) else return 0
  if sum.total == cell { return -times.at(at) }
  if sum.parts.any(part => part == cell) { times.at(at) } else { 0 }
}

// A cell's factor in the equation that a reader gets by adding up each sum so many times.
spec fn factor(grid: Grid, times: Weights, cell: Int) -> Int {
  opaque
  range_list(0, grid.sums.size).sum(at => factor_in(grid, times, at, cell))
}

spec fn is_unknown(grid: Grid, blanks: Blanks, reader: Reader, cell: Int) -> Bool {
  found = grid.cells.get(cell) else return false
  blanks.hides(cell) and (reader is not :knows_zeros(measure) or found.figures.get(measure) > 0)
}

// However the sums are added and subtracted, an equation that has this cell has another unknown
// too. That leaves out an equation where the cell's factor is a multiple of elimination's prime.
pub spec fn is_never_isolated(grid: Grid, blanks: Blanks, reader: Reader, cell: Int) -> Bool {
  opaque
  every times: Weights {
    is_zero(factor(grid, times, cell)) or any other in 0..grid.cells.size {
      other != cell and is_unknown(grid, blanks, reader, other) and factor(grid, times, other) != 0
    }
  }
}

// Rule 4 of NOTES.md, for a reader who knows no blank. zeros.stet has the rest.
pub spec fn reveal_nothing(grid: Grid, blanks: Blanks) -> Bool {
  every cell in 0..grid.cells.size {
    if blanks.hides(cell) { is_never_isolated(grid, blanks, :anyone, cell) }
  }
}

// A blank that's known to be 0 can't change, and can't be a cover.
fn role_of(grid: Grid, blanks: Blanks, reader: Reader, cell: Size) -> Role {
  claim (result == :unknown) == is_unknown(grid, blanks, reader, cell)

  figures = grid.cells[cell].figures
  if reader is :knows_zeros(measure) and figures.get(measure) == 0 { return :left_out }
  if blanks.has(cell) { :unknown } else { :known }
}

// Whether this alters only unknown cells, and leaves every sum right.
fn is_change(grid: Grid, blanks: Blanks, reader: Reader, change: [Factor]) -> Bool {
  claim if result { keeps_tables(grid, blanks, reader, change) }

  change.size == grid.cells.size
    and (every cell, amount in change {
      amount == 0 or role_of(grid, blanks, reader, cell) == :unknown
    })
    and grid.sums.all(sum => sum.parts.sum(part => change[part]) % prime == change[sum.total])
}

// Solves the sums for the blanks that this reader doesn't know.
pub fn solve(grid: Grid, blanks: Blanks, reader: Reader) -> SolvedSums {
  SolvedSums.of(grid, cell => role_of(grid, blanks, reader, cell))
}

// Returns the blanks that this reader can work out, which are those that a random change misses.
// One that's missed by chance gets no cover, and only costs the caller another round.
pub fn find_exposed(
  grid: Grid,
  blanks: Blanks,
  reader: Reader,
  solved: SolvedSums,
  edit rng: random.Rng,
) -> List<Size> {
  proved require blanks.reasons.size == grid.cells.size
  claim every cell in result { blanks.hides(cell) }
  claim every cell in 0..grid.cells.size {
    if is_unknown(grid, blanks, reader, cell) and not result.has(cell) {
      is_never_isolated(grid, blanks, reader, cell)
    }
  }

  change = solved.random_change(edit rng)
  if not is_change(grid, blanks, reader, change) { panic("the sums were solved") }
  proof change_protects(grid, blanks, reader, change)

  cells = List.filled_by(grid.cells.size, cell => Size(cell))
  cells.filter(cell => change[cell] == 0 and role_of(grid, blanks, reader, cell) == :unknown)
}

// A blank that a reader can work out is a leak by itself.
pub fn leak_of(cell: Size, reader: Reader) -> Leak {
  Leak { terms: [Term.plus(cell)], protected: cell, route: :chain_of_sums(reader) }
}

// Hides cells until no blank can be worked out, and returns the sums as they then stand.
pub fn cover(grid: Grid, edit blanks: Blanks) -> SolvedSums {
  proved require blanks.reasons.size == grid.cells.size
  claim blanks.extends(old blanks)
  claim reveal_nothing(grid, blanks)

  var rng = random.new(1)
  loop {
    solved = solve(grid, blanks, :anyone)
    exposed = find_exposed(grid, blanks, :anyone, solved, edit rng)
    if exposed.is_empty() { return solved }
    leaks.close(grid, solved, exposed.map(cell => leak_of(cell, :anyone)), edit blanks)
  }
}

// A later step's covers are blanks too, and only the check in `cover` shows that they can't be
// worked out. So each such step has to run it again, even one that expects it to hide nothing.
pub fn cover_new_blanks(grid: Grid, edit blanks: Blanks) {
  proved require blanks.reasons.size == grid.cells.size
  claim blanks.extends(old blanks) and reveal_nothing(grid, blanks)

  _ = cover(grid, edit blanks)
}

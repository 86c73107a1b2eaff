// A reader may know that a blank is 0, as when several add up to 0. It's then no cover, so this
// hides more, until knowing all those blanks gives no sensitive figure away.
import random
import ./blanks { Blanks, Reader }
import ./chains
import ./figures { Measure }
import ./grid { Grid }
import ./leaks
import ./sensitivity { Rules }

spec fn is_kept_secret(grid: Grid, rules: Rules, blanks: Blanks, measure: Measure) -> Bool {
  every at, cell in grid.cells {
    cell.figures.get(measure) == 0
      or sensitivity.is_safe(grid.survey.reports, cell.members, rules)
      or chains.is_never_isolated(grid, blanks, :knows_zeros(measure), at)
  }
}

// Rule 4 of NOTES.md, for a reader who knows which blanks are 0.
pub spec fn reveal_nothing(grid: Grid, rules: Rules, blanks: Blanks) -> Bool {
  every measure: Measure { is_kept_secret(grid, rules, blanks, measure) }
}

fn cover_measure(grid: Grid, rules: ProofOnly<Rules>, measure: Measure, edit blanks: Blanks) {
  proved require blanks.reasons.size == grid.cells.size and blanks.marks_all_sensitive(grid, rules)
  proved require chains.reveal_nothing(grid, blanks)
  claim blanks.extends(old blanks) and chains.reveal_nothing(grid, blanks)
  claim is_kept_secret(grid, rules, blanks, measure)

  if grid.cells.all(cell => cell.figures.get(measure) > 0) { return }

  reader = Reader.knows_zeros(measure)
  var rng = random.new(1)
  loop {
    solved = chains.solve(grid, blanks, reader)
    exposed = chains.find_exposed(grid, blanks, reader, solved, edit rng)

    // This reader may work out a cover, whose figures expose nobody.
    sensitive = exposed.filter(cell => blanks.is_sensitive(cell))
    if sensitive.is_empty() { return }
    leaks.close(grid, solved, sensitive.map(cell => chains.leak_of(cell, reader)), edit blanks)
    chains.cover_new_blanks(grid, edit blanks)
  }
}

pub fn cover(grid: Grid, rules: ProofOnly<Rules>, edit blanks: Blanks) {
  proved require blanks.reasons.size == grid.cells.size and blanks.marks_all_sensitive(grid, rules)
  proved require chains.reveal_nothing(grid, blanks)
  claim blanks.extends(old blanks) and chains.reveal_nothing(grid, blanks)
  claim every later: Blanks {
    if later.extends(blanks) { reveal_nothing(grid, rules, later) }
  }

  cover_measure(grid, rules, :jobs, edit blanks)
  cover_measure(grid, rules, :wages, edit blanks)
}

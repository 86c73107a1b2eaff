// Decides which cells to hide.
import ./blanks { Blanks }
import ./chains
import ./grid { Grid }
import ./lone_blanks
import ./remainders
import ./sensitivity { Rules }

pub fn choose_blanks(grid: Grid, rules: Rules) -> Blanks {
  claim result.reasons.size == grid.cells.size
  claim every at, cell in grid.cells {
    result.has(at) or sensitivity.is_safe(grid.survey.reports, cell.members, rules)
  }

  claim every line in grid.lines { lone_blanks.is_covered(line, result) }

  var blanks = Blanks.of_sensitive(grid, rules)
  remainders.cover(grid, rules, edit blanks)
  lone_blanks.cover(grid, edit blanks)
  chains.cover(grid, edit blanks)

  // A circuit never leaves a lone blank, so this finds nothing. It's here so that the last claim
  // doesn't rest on the algebra in chains.stet, which isn't proved.
  lone_blanks.cover(grid, edit blanks)
  blanks
}

// Decides which cells to hide.
import ./blanks { Blanks }
import ./chains
import ./grid { Grid }
import ./lone_blanks
import ./remainders
import ./sensitivity { Rules }

// Every sensitive cell is hidden, and no sum has just one blank.
pub spec fn protects(grid: Grid, rules: Rules, blanks: Blanks) -> Bool {
  blanks.reasons.size == grid.cells.size
    and (every at, cell in grid.cells {
      blanks.hides(at) or sensitivity.is_safe(grid.survey.reports, cell.members, rules)
    })
    and (every line in grid.lines { lone_blanks.is_covered(line, blanks) })
}

pub fn choose_blanks(grid: Grid, rules: Rules) -> Blanks {
  claim protects(grid, rules, result)

  var blanks = Blanks.of_sensitive(grid, rules)
  remainders.cover(grid, rules, edit blanks)
  lone_blanks.cover(grid, edit blanks)
  chains.cover(grid, edit blanks)

  // A circuit never leaves a lone blank, so this finds nothing. It's here so that the claim
  // doesn't rest on the algebra in chains.stet, which isn't proved.
  lone_blanks.cover(grid, edit blanks)
  blanks
}

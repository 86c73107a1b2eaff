// Decides which cells to hide.
import ./blanks { Blanks }
import ./chains
import ./grid { Grid }
import ./lone_blanks
import ./lone_employers
import ./remainders
import ./sensitivity { Rules }

// Rules 1 to 4 of NOTES.md.
pub spec fn protects(grid: Grid, rules: Rules, blanks: Blanks) -> Bool {
  blanks.hides_all_sensitive(grid, rules)
    and (every line in grid.lines { lone_blanks.is_covered(line, blanks) })
    and remainders.are_harmless(grid, rules, blanks)
    and chains.reveal_nothing(grid, blanks)
}

pub fn choose_blanks(grid: Grid, rules: Rules) -> Blanks {
  claim protects(grid, rules, result)

  var blanks = Blanks.of_sensitive(grid, rules)
  remainders.cover(grid, rules, edit blanks)
  lone_blanks.cover(grid, edit blanks)
  chains.cover(grid, edit blanks)
  lone_employers.cover(grid, rules, edit blanks)

  // One sum is the shortest chain.
  prove every at, line in grid.lines { lone_blanks.is_covered(line, blanks) } by {
    chains.no_blank_is_alone(grid, blanks, at)
  }

  blanks
}

// Decides which cells to hide.
import ./blanks { Blanks }
import ./chains
import ./grid { Grid }
import ./lone_blanks
import ./lone_employers
import ./narrow_ranges
import ./ranges { Margin, Ranges }
import ./remainders
import ./sensitivity { Rules }
import ./zeros

// Rules 1, 3 and 4 of NOTES.md.
pub spec fn protects(grid: Grid, rules: Rules, blanks: Blanks) -> Bool {
  blanks.hides_all_sensitive(grid, rules)
    and (every sum in grid.sums { lone_blanks.is_covered(sum, blanks) })
    and remainders.are_harmless(grid, rules, blanks)
    and chains.reveal_nothing(grid, blanks)
    and zeros.reveal_nothing(grid, rules, blanks)
}

// Hiding more can't break rule 3, or help a reader who knows which blanks are 0.
pub spec fn may_hide_more(grid: Grid, rules: Rules, blanks: Blanks) -> Bool {
  every later: Blanks {
    if later.extends(blanks) {
      remainders.are_harmless(grid, rules, later) and zeros.reveal_nothing(grid, rules, later)
    }
  }
}

pub fn choose_blanks(grid: Grid, rules: Rules) -> Blanks {
  claim protects(grid, rules, result) by { chains.no_blank_is_alone(grid, result) }
  claim result.marks_all_sensitive(grid, rules) and may_hide_more(grid, rules, result)

  var blanks = Blanks.of_sensitive(grid, rules)
  remainders.cover(grid, rules, edit blanks)
  lone_blanks.cover(grid, edit blanks)
  solved = chains.cover(grid, edit blanks)
  lone_employers.cover(grid, rules, solved, edit blanks)
  zeros.cover(grid, proof_only(rules), edit blanks)
  blanks
}

// Adds to the blanks of `choose_blanks` until each sensitive cell has this margin, and returns the
// ranges that a reader is left with.
pub fn widen_ranges(
  grid: Grid,
  rules: ProofOnly<Rules>,
  protection: Margin,
  edit blanks: Blanks,
) -> Ranges {
  proved require protects(grid, rules, blanks) and blanks.marks_all_sensitive(grid, rules)
  proved require may_hide_more(grid, rules, blanks)
  claim protects(grid, rules, blanks) by { chains.no_blank_is_alone(grid, blanks) }
  claim blanks.extends(old blanks) and result.are_right(grid, blanks)

  // Rule 9 of NOTES.md.
  claim every at, cell in grid.cells {
    sensitivity.is_safe(grid.survey.reports, cell.members, rules)
      or result.has_margin(grid, at, protection)
  }

  claim if protection == 0 { identical(blanks, old blanks) }

  before = Ranges.of(grid, blanks)
  if before.narrowest_margin(grid, blanks) >= protection { return before }
  narrow_ranges.cover(grid, before, protection, edit blanks)

  // Several sums together may give a new blank away. No other rule can be broken by hiding more.
  chains.cover_new_blanks(grid, edit blanks)

  after = Ranges.of(grid, blanks)
  if after.narrowest_margin(grid, blanks) < protection {
    panic("no cell was published that would make a margin too small")
  }

  after
}

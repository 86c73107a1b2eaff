// All that the public may know. The public tables are written from a Release and nothing else, so
// they can't disagree about a cell, show a hidden figure or say why it's hidden.
import ./blanks { Blanks }
import ./combined { Combined }
import ./figures { Amount, Figures, Measure }
import ./grid { Axis, Grid, parts_of }
import ./hierarchy { Hierarchy }
import ./lone_blanks
import ./sensitivity { Rules }
import ./suppression
import ./totals { Cell, Place }

pub type Entry = visible(Figures) | hidden

// `entries` has the cells that have any reports, in order of industry and then region.
pub type Release {
  pub readonly industries: Hierarchy,
  pub readonly regions: Hierarchy,
  pub readonly entries: Map<Place, Entry>,
  pub readonly combined: List<Combined>?,  // none unless it was asked for
}

spec fn Release.hides(self, cells: [Cell], at: Int) -> Bool {
  cells.get(at) is some(cell) and @entries.get(cell.place) is some(:hidden)
}

fn entry_for(cell: Cell, is_hidden: Bool) -> Entry {
  if is_hidden { :hidden } else { :visible(cell.figures) }
}

fn entries_of(cells: [Cell], blanks: Blanks) -> Map<Place, Entry> {
  proved require totals.are_distinct(cells)
  claim every at, cell in cells { result.get(cell.place) == entry_for(cell, blanks.hides(at)) }
  claim every place, _ in result {
    any cell in cells { cell.place == place }
  }

  var entries = Map<Place, Entry>()
  for at, cell in cells { entries[cell.place] = entry_for(cell, blanks.has(at)) }

  entries
}

pub fn Release.of(grid: Grid, rules: Rules, blanks: Blanks, has_combined: Bool = false) -> Release {
  proved require suppression.protects(grid, rules, blanks)

  claim result.industries.nodes == grid.survey.industries.nodes
  claim result.regions.nodes == grid.survey.regions.nodes

  // It has just these blanks, so all that's proved of them is true of what's published.
  claim every at in 0..grid.cells.size { result.hides(grid.cells, at) == blanks.hides(at) }

  claim every place: Place {
    result.entries.has(place) != totals.has_no_reports(grid.survey, place)
  }

  // Every visible number is the exact total.
  claim every place: Place, measure: Measure {
    if result.amount(place, measure) is some(amount) {
      amount == totals.exact_total(grid.survey, place, measure)
    }
  }

  // No visible number exposes a business.
  claim every place: Place, measure: Measure {
    result.amount(place, measure) is none
      or totals.has_no_reports(grid.survey, place)
      or sensitivity.is_safe(
        grid.survey.reports,
        totals.members_of(grid.survey, place, grid.survey.reports.size),
        rules,
      )
  }

  // No published total has exactly one hidden part, and a hidden one can't be added up.
  claim every at in 0..grid.cells.size, axis: Axis {
    cell = grid.cells[at]
    parts = parts_of(grid.survey, grid.cells, cell.place, axis, grid.cells.size)
    hidden = parts.count(part => result.hides(grid.cells, part))
    if result.entries.get(cell.place) is some(:hidden) {
      parts.size == 0 or hidden > 0
    } else {
      hidden != 1
    }
  } by {
    // These steps spare the prover a long search.
    parts = grid.parts(at, axis)
    count_same(parts, part => result.hides(grid.cells, part), part => blanks.hides(part))
    prove result.hides(grid.cells, at) == blanks.hides(at)
    lone_blanks.every_total_is_covered(grid, blanks, at, axis)
  }

  claim (result.combined is not none) == has_combined
  claim if result.combined is some(rows) { combined.are_right(rows, grid, blanks, grid.cells.size) }

  entries = entries_of(grid.cells, blanks)
  Release {
    industries: grid.survey.industries,
    regions: grid.survey.regions,
    entries,
    combined: if has_combined { combined.find_rows(grid, blanks) } else { none },
  }
}

// Returns none if the cell is hidden.
pub fn Release.amount(self, place: Place, measure: Measure) -> Amount? {
  match @entries.get(place) {
    some(:visible(figures)) => figures.get(measure)
    some(:hidden) => none
    none => 0
  }
}

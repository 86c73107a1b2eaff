// All that the public may know. The public tables are written from a Release and nothing else, so
// they can't disagree about a cell, show a hidden figure or say why it's hidden.
import ./blanks { Blanks }
import ./figures { Figures, Measure }
import ./grid { Grid }
import ./hierarchy { Hierarchy }
import ./totals { Place }

pub type Entry = visible(Figures) | hidden

// `entries` has the cells that have any reports, in order of industry and then region.
pub type Release {
  pub readonly industries: Hierarchy,
  pub readonly regions: Hierarchy,
  pub readonly entries: Map<Place, Entry>,
}

pub fn Release.of(grid: Grid, blanks: Blanks) -> Release {
  var entries = Map<Place, Entry>()
  for at, cell in grid.cells {
    entries[cell.place] = if blanks.has(at) { :hidden } else { :visible(cell.figures) }
  }

  Release { industries: grid.survey.industries, regions: grid.survey.regions, entries }
}

// Returns none if the cell is hidden.
pub fn Release.amount(self, place: Place, measure: Measure) -> Int? {
  match @entries.get(place) {
    some(:visible(figures)) => figures.get(measure)
    some(:hidden) => none
    none => 0
  }
}

// The cells, and the sums that tie them together. Every table is a view of this one grid.
import ./reports { Survey }
import ./totals { Cell, Place }

pub type Axis = industry | region

// A total and its parts along one axis, as positions in `Grid.cells`. A part that has no reports
// is left out, since everyone knows that it's 0 and hiding it would protect nothing.
pub data Line { axis: Axis, total: Size, parts: List<Size> }

// A line comes after the lines that split its parts along the same axis. `lines_through` has,
// for each cell, the positions of the lines that it's the total or a part of: at most four.
pub type Grid {
  pub readonly survey: Survey,
  pub readonly cells: List<Cell>,
  pub readonly lines: List<Line>,
  pub readonly lines_through: List<List<Size>>,
}
  claim totals.are_distinct(@cells)
  claim every cell in @cells { totals.is_exact(@survey, cell) }
  claim every place: Place {
    totals.has_no_reports(@survey, place) or any cell in @cells { cell.place == place }
  }

// The total that this place is a part of. It's none at the top of the axis.
fn enclosing(survey: Survey, place: Place, axis: Axis) -> Place? {
  match axis {
    :industry => Place { ..place, industry: try survey.industries.nodes[place.industry].parent }
    :region => Place { ..place, region: try survey.regions.nodes[place.region].parent }
  }
}

fn find_lines(survey: Survey, cells: [Cell]) -> List<Line> {
  var positions = Map<Place, Size>()
  for at, cell in cells { positions[cell.place] = at }

  var lines = List<Line>()
  for axis in Axis.all {
    var parts = List.filled(cells.size, List<Size>())
    for at, cell in cells {
      place = enclosing(survey, cell.place, axis) else continue
      total = positions.get(place) else panic("a part's reports are in its total too")
      parts[total].push(at)
    }

    // A total comes before its parts in `cells`.
    for total, inside in reverse parts {
      if not inside.is_empty() { lines.push(Line { axis, total, parts: inside }) }
    }
  }

  lines
}

pub fn Grid.of(take survey: Survey) -> Grid {
  cells = totals.cells(survey)
  lines = find_lines(survey, cells)
  var lines_through = List.filled(cells.size, List<Size>())
  for at, line in lines {
    lines_through[line.total].push(at)
    for part in line.parts { lines_through[part].push(at) }
  }

  Grid { survey, cells, lines, lines_through }
}

// The line that has this cell as its total. It's none at the bottom of the axis.
pub fn Grid.split(self, cell: Size, axis: Axis) -> read Line? {
  at = try @lines_through[cell].first_where(
    at => @lines[at].total == cell and @lines[at].axis == axis
  )
  @lines[at]
}

// Smaller cells are hidden first. The position settles a tie, so the reports' order never matters.
// It counts backward so that a part is hidden before a total of the same size.
pub fn Grid.size_key(self, cell: Size) -> (Int, Int, Int) {
  figures = @cells[cell].figures
  (figures.jobs, figures.wages, -cell)
}

// Names a cell by its codes, as in "mills/north".
pub fn Grid.label(self, cell: Size) -> Text {
  place = @cells[cell].place
  "{@survey.industries.nodes[place.industry].code}/{@survey.regions.nodes[place.region].code}"
}

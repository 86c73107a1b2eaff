// The cells, and the sums that tie them together. Every table is a view of this one grid.
part proofs/grid

import ./reports { Report, Survey }
import ./totals { Cell, Place }

pub type Axis = industry | region

pub fn Axis.other(self) -> Axis {
  claim result != self

  if self == :industry { :region } else { :industry }
}

// A total and its parts along one axis, as positions in `Grid.cells`. A part that has no reports
// is left out, since everyone knows that it's 0 and hiding it would protect nothing.
pub data Line {
  axis: Axis,
  total: Size,
  parts: List<Size>,
  smallest: Size,       // the part with the fewest jobs
  next_smallest: Size,  // the total, if there's no other part
}

fn Line.new(cells: [Cell], axis: Axis, total: Size, take parts: List<Size>) -> Line {
  smallest = parts.min_by(part => cells[part].figures.jobs) else panic("a line has parts")
  others = parts.filter(part => part != smallest)
  next_smallest = others.min_by(part => cells[part].figures.jobs) else total
  Line { axis, total, parts, smallest, next_smallest }
}

pub fn Line.smallest_besides(self, cell: Size) -> Size {
  if cell == @smallest { @next_smallest } else { @smallest }
}

// A line comes after the lines of all the cells inside its total. `lines_through` has,
// for each cell, the positions of the lines that it's the total or a part of: at most four.
pub type Grid {
  pub readonly survey: Survey,
  pub readonly cells: List<Cell>,
  pub readonly lines: List<Line>,
  pub readonly lines_through: List<List<Size>>,
}
  claim totals.are_distinct(@cells) and totals.are_in_order(@cells)
  claim every cell in @cells { totals.is_exact(@survey, cell) and cell.members.size > 0 }
  claim every place: Place {
    totals.has_no_reports(@survey, place) or any cell in @cells { cell.place == place }
  }
  claim every total in 0..@cells.size, axis: Axis { has_line(@survey, @cells, @lines, total, axis) }
  claim every line in @lines { is_sum(@survey, @cells, line) }
  claim every i in 0..@lines.size, j in 0..i { @lines[i].total <= @lines[j].total }
  claim @lines_through.size == @cells.size
  claim every cell, found in @lines_through { found == lines_with(@lines, cell, @lines.size) }

// The total that this place is a part of. It's none at the top of the axis.
fn enclosing(survey: Survey, place: Place, axis: Axis) -> Place? {
  match axis {
    :industry => Place { ..place, industry: try survey.industries.nodes[place.industry].parent }
    :region => Place { ..place, region: try survey.regions.nodes[place.region].parent }
  }
}

spec fn is_part_of(survey: Survey, part: Place, total: Place, axis: Axis) -> Bool {
  match axis {
    :industry =>
      part.region == total.region and survey.industries.is_parent(total.industry, part.industry)
    :region =>
      part.industry == total.industry and survey.regions.is_parent(total.region, part.region)
  }
}

// The positions of a total's parts, among the first `count` cells.
pub spec fn parts_of(survey: Survey, cells: [Cell], total: Place, axis: Axis, count: Int) -> [Int] {
  decreases count
  claim every part in result { 0 <= part < cells.size }
  claim every part: Int {
    result.count_of(part)
      == Int(0 <= part < count <= cells.size and is_part_of(survey, cells[part].place, total, axis))
  }

  if count <= 0 or count > cells.size { return [] }
  earlier = parts_of(survey, cells, total, axis, count - 1)
  if is_part_of(survey, cells[count - 1].place, total, axis) {
    earlier + [count - 1]
  } else {
    earlier
  }
}

// If the cell at `total` has any parts along the axis, one of the lines has exactly those.
pub spec fn has_line(survey: Survey, cells: [Cell], lines: [Line], total: Int, axis: Axis) -> Bool {
  cell = cells.get(total) else return true
  parts = parts_of(survey, cells, cell.place, axis, cells.size)
  parts.size == 0 or any line in lines {
    line.axis == axis and line.total == total and line.parts == parts
  }
}

// The line is a cell and all its parts.
spec fn is_sum(survey: Survey, cells: [Cell], line: Line) -> Bool {
  claim if result { line.has_no_repeats() }

  line.total < cells.size
    and line.parts.size > 0
    and line.parts == parts_of(survey, cells, cells[line.total].place, line.axis, cells.size)
}

pub spec fn Line.has(self, cell: Size) -> Bool { @total == cell or @parts.has(cell) }

pub spec fn Line.has_no_repeats(self) -> Bool {
  not @parts.has(@total) and every cell: Size { @parts.count_of(cell) <= 1 }
}

// The positions of the lines that a cell is in, among the first `count`.
pub spec fn lines_with(lines: [Line], cell: Size, count: Int) -> [Int] {
  decreases count
  claim every at in result { 0 <= at < lines.size and lines[at].has(cell) }
  claim every at, line in lines {
    if at < count <= lines.size and line.has(cell) { result.has(at) }
  }

  if count <= 0 or count > lines.size { return [] }
  earlier = lines_with(lines, cell, count - 1)
  if lines[count - 1].has(cell) { earlier + [count - 1] } else { earlier }
}

fn positions_of(cells: [Cell]) -> Map<Place, Size> {
  claim every place, at in result { at < cells.size and cells[at].place == place }

  var positions = Map<Place, Size>()
  for at, cell in cells { positions[cell.place] = at }
  positions
}

// Returns the parts of each cell.
fn find_parts(survey: Survey, cells: [Cell], axis: Axis) -> List<List<Size>> {
  proved require totals.are_distinct(cells)
  claim result.size == cells.size
  claim every total, parts in result {
    parts == parts_of(survey, cells, cells[total].place, axis, cells.size)
  }

  positions = positions_of(cells)
  var parts = List.filled(cells.size, List<Size>())
  for at, cell in cells {
    // Each total has its parts among the cells that are done.
    invariant every total, found in parts {
      found == parts_of(survey, cells, cells[total].place, axis, at)
    }

    place = enclosing(survey, cell.place, axis) else continue
    total = positions.get(place) else panic("a part's reports are in its total too")
    parts[total].push(at)
  }

  parts
}

fn find_lines(survey: Survey, cells: [Cell], axis: Axis) -> List<Line> {
  proved require totals.are_distinct(cells)
  claim every total in 0..cells.size { has_line(survey, cells, result, total, axis) }
  claim every line in result { is_sum(survey, cells, line) }

  var lines = List<Line>()
  for total, parts in find_parts(survey, cells, axis) {
    invariant every done in 0..total { has_line(survey, cells, lines, done, axis) }

    if not parts.is_empty() { lines.push(Line(cells, axis, total, parts)) }
  }

  lines
}

fn find_lines_through(lines: [Line], cell_count: Size) -> List<List<Size>> {
  proved require every line in lines { line.has_no_repeats() }
  claim result.size == cell_count
  claim every cell, found in result { found == lines_with(lines, cell, lines.size) }

  var through = List.filled(cell_count, List<Size>())
  for at, line in lines {
    invariant every cell, found in through { found == lines_with(lines, cell, at) }

    through[line.total].push(at)
    for done, part in line.parts {
      invariant every cell, found in through {
        is_done = cell == line.total or line.parts[..done].has(cell)
        found == lines_with(lines, cell, if is_done { at + 1 } else { at })
      }

      through[part].push(at)
    }
  }

  through
}

pub fn Grid.of(take survey: Survey) -> Grid {
  claim identical(result.survey, old survey)

  cells = totals.cells(survey)
  var lines = find_lines(survey, cells, :industry) + find_lines(survey, cells, :region)
  lines.sort_by_int(line => -line.total)  // A total comes before its parts in `cells`.

  lines_through = find_lines_through(lines, cells.size)
  Grid { survey, cells, lines, lines_through }
}

// The positions of a cell's parts, which all come after it.
pub spec fn Grid.parts(self, cell: Int, axis: Axis) -> [Int] {
  claim every part in result { 0 <= cell < part < @cells.size }

  total = @cells.get(cell) else return []
  parts_of(@survey, @cells, total.place, axis, @cells.size)
}

// A cell's reports, as positions in `Survey.reports`.
pub spec fn Grid.members(self, cell: Int) -> [Int] {
  if @cells.get(cell) is some(found) { found.members } else { [] }
}

pub spec fn Grid.members_of_all(self, cells: [Int]) -> [Int] {
  cells.flat_map(cell => @members(cell))
}

// Whether the place is this cell, or is inside it at any depth.
pub spec fn Grid.contains(self, cell: Int, place: Place) -> Bool {
  @cells.get(cell) is some(outer)
    and @survey.industries.is_within(place.industry, outer.place.industry)
    and @survey.regions.is_within(place.region, outer.place.region)
}

// The line that has this cell as its total. It's none at the bottom of the axis.
pub fn Grid.split(self, cell: Size, axis: Axis) -> read Line? {
  claim (result is none) == (@parts(cell, axis).size == 0)
  claim if result is some(line) { line.parts == @parts(cell, axis) }

  at = try @lines_through[cell].first_where(
    at => @lines[at].total == cell and @lines[at].axis == axis
  )
  @lines[at]
}

// Smaller cells are hidden first. The position settles a tie, so the reports' order never matters.
// It counts backward so that a part is hidden before a total of the same size.
pub fn Grid.size_key(self, cell: Size) -> (Int, Int, Int) {
  figures = @cells[cell].figures
  (figures.jobs, figures.wages, -cell)
}

// Names a cell by its codes, as in "mills/north".
pub fn Grid.label(self, cell: Size) -> Text {
  place = @cells[cell].place
  "{@survey.industries.nodes[place.industry].code}/{@survey.regions.nodes[place.region].code}"
}

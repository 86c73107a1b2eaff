// The cells, and the sums that tie them together. Every table is a view of this one grid.
part proofs/grid

import ./figures { Measure }
import ./reports { Report, Survey, sum_of }
import ./totals { Cell, Place }

pub type Axis = industry | region

pub fn Axis.other(self) -> Axis {
  claim result != self

  if self == :industry { :region } else { :industry }
}

// A total and its parts along one axis, as positions in `Grid.cells`. A part that has no reports
// is left out, since everyone knows that it's 0 and hiding it would protect nothing.
pub data Sum {
  axis: Axis,
  total: Size,
  parts: List<Size>,
  smallest: Size,       // the part with the fewest jobs
  next_smallest: Size,  // the total, if there's no other part
}

fn Sum.new(cells: [Cell], axis: Axis, total: Size, take parts: List<Size>) -> Sum {
  smallest = parts.min_by(part => cells[part].figures.jobs) else panic("a sum has parts")
  others = parts.filter(part => part != smallest)
  next_smallest = others.min_by(part => cells[part].figures.jobs) else total
  Sum { axis, total, parts, smallest, next_smallest }
}

pub fn Sum.smallest_besides(self, cell: Size) -> Size {
  if cell == @smallest { @next_smallest } else { @smallest }
}

// A sum comes after the sums of all the cells inside its total. `sums_through` has,
// for each cell, the positions of the sums that it's the total or a part of: at most four.
pub type Grid {
  pub readonly survey: Survey,
  pub readonly cells: List<Cell>,
  pub readonly sums: List<Sum>,
  pub readonly sums_through: List<List<Size>>,
}
  claim totals.are_distinct(@cells) and totals.are_in_order(@cells)
  claim every cell in @cells { totals.is_exact(@survey, cell) and cell.members.size > 0 }
  claim every place: Place {
    totals.has_no_reports(@survey, place) or any cell in @cells { cell.place == place }
  }
  claim every total in 0..@cells.size, axis: Axis { has_sum(@survey, @cells, @sums, total, axis) }
  claim every sum in @sums { is_whole_sum(@survey, @cells, sum) }
  claim every i in 0..@sums.size, j in 0..i { @sums[i].total <= @sums[j].total }
  claim @sums_through.size == @cells.size
  claim every cell, found in @sums_through { found == sums_with(@sums, cell, @sums.size) }

// The total that this place is a part of. It's none at the top of the axis.
fn enclosing(survey: Survey, place: Place, axis: Axis) -> Place? {
  match axis {
    :industry => Place { ..place, industry: try survey.industries.nodes[place.industry].parent }
    :region => Place { ..place, region: try survey.regions.nodes[place.region].parent }
  }
}

spec fn is_part_of(survey: Survey, part: Place, total: Place, axis: Axis) -> Bool {
  match axis {
    :industry =>
      part.region == total.region and survey.industries.is_parent(total.industry, part.industry)
    :region =>
      part.industry == total.industry and survey.regions.is_parent(total.region, part.region)
  }
}

// The positions of a total's parts, among the first `count` cells.
pub spec fn parts_of(survey: Survey, cells: [Cell], total: Place, axis: Axis, count: Int) -> [Int] {
  decreases count
  claim every part in result { 0 <= part < cells.size }
  claim every part: Int {
    result.count_of(part)
      == Int(0 <= part < count <= cells.size and is_part_of(survey, cells[part].place, total, axis))
  }

  if count <= 0 or count > cells.size { return [] }
  earlier = parts_of(survey, cells, total, axis, count - 1)
  if is_part_of(survey, cells[count - 1].place, total, axis) {
    earlier + [count - 1]
  } else {
    earlier
  }
}

// If the cell at `total` has any parts along the axis, one of the sums has exactly those.
pub spec fn has_sum(survey: Survey, cells: [Cell], sums: [Sum], total: Int, axis: Axis) -> Bool {
  cell = cells.get(total) else return true
  parts = parts_of(survey, cells, cell.place, axis, cells.size)
  parts.size == 0 or any sum in sums {
    sum.axis == axis and sum.total == total and sum.parts == parts
  }
}

// The sum is a cell and all its parts.
spec fn is_whole_sum(survey: Survey, cells: [Cell], sum: Sum) -> Bool {
  claim if result { sum.has_no_repeats() }

  sum.total < cells.size
    and sum.parts.size > 0
    and sum.parts == parts_of(survey, cells, cells[sum.total].place, sum.axis, cells.size)
}

pub spec fn Sum.has(self, cell: Size) -> Bool { @total == cell or @parts.has(cell) }

pub spec fn Sum.has_no_repeats(self) -> Bool {
  not @parts.has(@total) and every cell: Size { @parts.count_of(cell) <= 1 }
}

// The positions of the sums that a cell is in, among the first `count`.
pub spec fn sums_with(sums: [Sum], cell: Size, count: Int) -> [Int] {
  decreases count
  claim every at in result { 0 <= at < sums.size and sums[at].has(cell) }
  claim every at, sum in sums {
    if at < count <= sums.size and sum.has(cell) { result.has(at) }
  }

  if count <= 0 or count > sums.size { return [] }
  earlier = sums_with(sums, cell, count - 1)
  if sums[count - 1].has(cell) { earlier + [count - 1] } else { earlier }
}

fn positions_of(cells: [Cell]) -> Map<Place, Size> {
  claim every place, at in result { at < cells.size and cells[at].place == place }

  var positions = Map<Place, Size>()
  for at, cell in cells { positions[cell.place] = at }
  positions
}

// Returns the parts of each cell.
fn find_parts(survey: Survey, cells: [Cell], axis: Axis) -> List<List<Size>> {
  proved require totals.are_distinct(cells)
  claim result.size == cells.size
  claim every total, parts in result {
    parts == parts_of(survey, cells, cells[total].place, axis, cells.size)
  }

  positions = positions_of(cells)
  var parts = List.filled(cells.size, List<Size>())
  for at, cell in cells {
    // Each total has its parts among the cells that are done.
    invariant every total, found in parts {
      found == parts_of(survey, cells, cells[total].place, axis, at)
    }

    place = enclosing(survey, cell.place, axis) else continue
    total = positions.get(place) else panic("a part's reports are in its total too")
    parts[total].push(at)
  }

  parts
}

fn find_sums(survey: Survey, cells: [Cell], axis: Axis) -> List<Sum> {
  proved require totals.are_distinct(cells)
  claim every total in 0..cells.size { has_sum(survey, cells, result, total, axis) }
  claim every sum in result { is_whole_sum(survey, cells, sum) }

  var sums = List<Sum>()
  for total, parts in find_parts(survey, cells, axis) {
    invariant every done in 0..total { has_sum(survey, cells, sums, done, axis) }

    if not parts.is_empty() { sums.push(Sum(cells, axis, total, parts)) }
  }

  sums
}

fn find_sums_through(sums: [Sum], cell_count: Size) -> List<List<Size>> {
  proved require every sum in sums { sum.has_no_repeats() }
  claim result.size == cell_count
  claim every cell, found in result { found == sums_with(sums, cell, sums.size) }

  var through = List.filled(cell_count, List<Size>())
  for at, sum in sums {
    invariant every cell, found in through { found == sums_with(sums, cell, at) }

    through[sum.total].push(at)
    for done, part in sum.parts {
      invariant every cell, found in through {
        is_done = cell == sum.total or sum.parts[..done].has(cell)
        found == sums_with(sums, cell, if is_done { at + 1 } else { at })
      }

      through[part].push(at)
    }
  }

  through
}

pub fn Grid.of(take survey: Survey) -> Grid {
  claim identical(result.survey, old survey)

  cells = totals.cells(survey)
  var sums = find_sums(survey, cells, :industry) + find_sums(survey, cells, :region)
  sums.sort_by_int(sum => -sum.total)  // A total comes before its parts in `cells`.

  sums_through = find_sums_through(sums, cells.size)
  Grid { survey, cells, sums, sums_through }
}

// The positions of a cell's parts, which all come after it.
pub spec fn Grid.parts(self, cell: Int, axis: Axis) -> [Int] {
  claim every part in result { 0 <= cell < part < @cells.size }

  total = @cells.get(cell) else return []
  parts_of(@survey, @cells, total.place, axis, @cells.size)
}

pub spec fn Grid.figure(self, cell: Int, measure: Measure) -> Int {
  if @cells.get(cell) is some(found) { found.figures.get(measure) } else { 0 }
}

// A cell's reports, as positions in `Survey.reports`.
pub spec fn Grid.members(self, cell: Int) -> [Int] {
  if @cells.get(cell) is some(found) { found.members } else { [] }
}

pub spec fn Grid.members_of_all(self, cells: [Int]) -> [Int] {
  cells.flat_map(cell => @members(cell))
}

// Whether the place is this cell, or is inside it at any depth.
pub spec fn Grid.contains(self, cell: Int, place: Place) -> Bool {
  @cells.get(cell) is some(outer)
    and @survey.industries.is_within(place.industry, outer.place.industry)
    and @survey.regions.is_within(place.region, outer.place.region)
}

// The sum that has this cell as its total. It's none at the bottom of the axis.
pub fn Grid.split(self, cell: Size, axis: Axis) -> read Sum? {
  claim (result is none) == (@parts(cell, axis).size == 0)
  claim if result is some(sum) { sum.parts == @parts(cell, axis) }

  at = try @sums_through[cell].first_where(at => @sums[at].total == cell and @sums[at].axis == axis)
  @sums[at]
}

// Smaller cells are hidden first. The position settles a tie, so the reports' order never matters.
// It counts backward so that a part is hidden before a total of the same size.
pub fn Grid.size_key(self, cell: Size) -> (Int, Int, Int) {
  figures = @cells[cell].figures
  (figures.jobs, figures.wages, -cell)
}

// Names a cell by its codes, as in "mills/north".
pub fn Grid.label(self, cell: Size) -> Text {
  place = @cells[cell].place
  "{@survey.industries.nodes[place.industry].code}/{@survey.regions.nodes[place.region].code}"
}

part of grid

// Once a cell is at the bottom of one axis, so are its parts along the other.
pub proof fn stays_at_bottom(grid: Grid, cell: Int, part: Int, axis: Axis) {
  require grid.parts(cell, axis).size == 0, grid.parts(cell, axis.other()).has(part)
  claim grid.parts(part, axis).size == 0

  // Otherwise a report in one of those would fall in a part of the cell too.
  if grid.parts(part, axis).first() is some(finer) {
    outer = grid.cells[cell].place
    middle = grid.cells[part].place
    inner = grid.cells[finer].place
    prove grid.parts(part, axis).count_of(finer) > 0
    prove grid.parts(cell, axis.other()).count_of(part) > 0
    prove is_part_of(grid.survey, inner, middle, axis)
    prove is_part_of(grid.survey, middle, outer, axis.other())
    report = grid.survey.reports[grid.cells[finer].members[0]]
    prove grid.cells[finer].members.count_of(grid.cells[finer].members[0]) > 0
    prove totals.falls_in(grid.survey, report, inner)
    corner = if axis == :industry {
      Place { ..inner, region: outer.region }
    } else {
      Place { ..inner, industry: outer.industry }
    }

    if axis == :industry {
      grid.survey.regions.is_within_parent(report.region, inner.region, outer.region)
    } else {
      grid.survey.industries.is_within_parent(report.industry, inner.industry, outer.industry)
    }

    prove totals.falls_in(grid.survey, report, corner)
    prove not totals.has_no_reports(grid.survey, corner)
    prove is_part_of(grid.survey, corner, outer, axis)
    if grid.cells.find_where(each => each.place == corner) is some(at) {
      prove grid.parts(cell, axis).count_of(at) == 1
    }
  }
}

// A cell's parts are inside it, and don't overlap.
pub proof fn parts_are_apart(grid: Grid, cell: Int, axis: Axis, place: Place) {
  claim grid.parts(cell, axis).count(part => grid.contains(part, place))
    <= Int(grid.contains(cell, place))

  parts = grid.parts(cell, axis)
  if parts.find_where(part => grid.contains(part, place)) is some(at) {
    outer = grid.cells[cell].place
    first = grid.cells[parts[at]].place
    prove parts.count_of(parts[at]) == 1
    prove is_part_of(grid.survey, first, outer, axis)
    if axis == :region {
      grid.survey.regions.is_within_parent(place.region, first.region, outer.region)
    }

    prove every part in parts {
      if grid.contains(part, place) { part == parts[at] }
    } by {
      other = grid.cells[part].place
      prove parts.count_of(part) > 0
      if axis == :industry {
        grid.survey.industries.is_within_one_part(
          place.industry, first.industry, other.industry, outer.industry,
        )
      } else {
        grid.survey.regions.is_within_one_part(
          place.region, first.region, other.region, outer.region,
        )
      }
    }
  }
}

spec fn place_of(report: Report) -> Place {
  Place { industry: report.industry, region: report.region }
}

// No report is filed under a subtotal, so one that's in a total is in one of its parts.
proof fn is_in_a_part(grid: Grid, cell: Int, axis: Axis, at: Int) {
  require 0 <= at < grid.survey.reports.size, grid.parts(cell, axis).size > 0
  require grid.contains(cell, place_of(grid.survey.reports[at]))
  claim grid.parts(cell, axis).any(part => grid.contains(part, place_of(grid.survey.reports[at])))

  report = grid.survey.reports[at]
  outer = grid.cells[cell].place
  parts = grid.parts(cell, axis)
  prove is_part_of(grid.survey, grid.cells[parts[0]].place, outer, axis)
  inner = match axis {
    :industry => Place {
      ..outer,
      industry: grid.survey.industries.part_with(report.industry, outer.industry),
    }
    :region => Place { ..outer, region: grid.survey.regions.part_with(report.region, outer.region) }
  }

  // That part has the report, so it is one of the cells.
  prove is_part_of(grid.survey, inner, outer, axis) and totals.falls_in(grid.survey, report, inner)
  prove totals.members_of(grid.survey, inner, grid.survey.reports.size).count_of(at) == 1
  if grid.cells.find_where(each => each.place == inner) is some(part) {
    prove parts.count_of(part) == 1 and grid.contains(part, place_of(report))
  }
}

proof fn counted_once_a_cell(grid: Grid, cells: [Int], at: Int) {
  claim grid.members_of_all(cells).count_of(at)
    == if grid.survey.reports.get(at) is some(report) {
      cells.count(cell => grid.contains(cell, place_of(report)))
    } else {
      0
    }

  if cells.last() is some(last) {
    counted_once_a_cell(grid, cells[..cells.size - 1], at)
    prove grid.members(last).count_of(at)
      == Int(grid.survey.reports.get(at) is some(report) and grid.contains(last, place_of(report)))
  }
}

// A total has just the reports that its parts have.
pub proof fn parts_add_up(grid: Grid, cell: Int, axis: Axis) {
  require grid.parts(cell, axis).size > 0
  claim is_permutation(grid.members(cell), grid.members_of_all(grid.parts(cell, axis)))

  in_parts = grid.members_of_all(grid.parts(cell, axis))
  prove every at in grid.members(cell) + in_parts {
    grid.members(cell).count_of(at) == in_parts.count_of(at)
  } by {
    counted_once_a_cell(grid, grid.parts(cell, axis), at)
    counted_once_a_cell(grid, [cell], at)
    if grid.survey.reports.get(at) is some(report) {
      parts_are_apart(grid, cell, axis, place_of(report))
      if grid.contains(cell, place_of(report)) { is_in_a_part(grid, cell, axis, at) }
    }
  }
}

// A cell's figure is the total of its reports.
pub proof fn cell_adds_up(grid: Grid, cell: Int, measure: Measure) {
  claim grid.figure(cell, measure) == sum_of(grid.survey.reports, grid.members(cell), measure)

  if grid.cells.get(cell) is some(found) {
    totals.members_add_up(grid.survey, found.place, measure, grid.survey.reports.size)
  }
}

// Adding up some cells' figures is the same as adding up their reports.
pub proof fn cells_add_up(grid: Grid, cells: [Int], measure: Measure) {
  claim cells.sum(cell => grid.figure(cell, measure))
    == sum_of(grid.survey.reports, grid.members_of_all(cells), measure)

  if cells.last() is some(last) {
    cells_add_up(grid, cells[..cells.size - 1], measure)
    cell_adds_up(grid, last, measure)
  }
}

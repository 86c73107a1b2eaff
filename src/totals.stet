// Finds the reports that fall in each cell, and adds them up.
import ./figures { Figures, Measure }
import ./reports { Report, Survey, sum_of }

// Names a cell by its two nodes.
pub data Place { industry: Size, region: Size }

// `members` has the reports that were added up, as positions in `Survey.reports`.
pub data Cell { place: Place, members: List<Size>, figures: Figures }

pub spec fn falls_in(survey: Survey, report: Report, place: Place) -> Bool {
  survey.industries.is_within(report.industry, place.industry)
    and survey.regions.is_within(report.region, place.region)
}

// The positions of the reports that fall in a cell, among the survey's first `count`.
pub spec fn members_of(survey: Survey, place: Place, count: Int) -> [Int] {
  decreases count
  claim every at in result { 0 <= at < survey.reports.size }
  claim every at, report in survey.reports {
    result.count_of(at)
      == Int(at < count <= survey.reports.size and falls_in(survey, report, place))
  }

  if count <= 0 or count > survey.reports.size { return [] }
  earlier = members_of(survey, place, count - 1)
  if falls_in(survey, survey.reports[count - 1], place) { earlier + [count - 1] } else { earlier }
}

spec fn contribution(survey: Survey, report: Report, place: Place, measure: Measure) -> Int {
  if falls_in(survey, report, place) { report.figures.get(measure) } else { 0 }
}

pub spec fn exact_total(survey: Survey, place: Place, measure: Measure) -> Int {
  survey.reports.sum(report => contribution(survey, report, place, measure))
}

// Returns each cell that the report falls in, once.
fn places_of(survey: Survey, report: Report) -> List<Place> {
  claim every place: Place {
    result.count(each => each == place) == if falls_in(survey, report, place) { 1 } else { 0 }
  }

  industries = survey.industries.lineage(report.industry)
  regions = survey.regions.lineage(report.region)
  var places = List<Place>()
  for i, industry in industries {
    invariant every place: Place {
      places.count(each => each == place)
        == if survey.regions.is_within(report.region, place.region) {
          industries[..i].count(each => each == place.industry)
        } else {
          0
        }
    }

    spec before = places
    for r, region in regions {
      invariant every place: Place {
        places.count(each => each == place)
          == before.count(each => each == place)
            + if place.industry == industry {
              regions[..r].count(each => each == place.region)
            } else {
              0
            }
      }

      places.push(Place { industry, region })
    }
  }

  places
}

spec fn listed(members: Map<Place, List<Size>>, place: Place) -> [Int] {
  members.get(place) else []
}

fn find_members(survey: Survey) -> Map<Place, List<Size>> {
  claim every place: Place {
    listed(result, place) == members_of(survey, place, survey.reports.size)
  }

  claim every _, found in result { found.size > 0 }

  var members = Map<Place, List<Size>>()
  for at, report in survey.reports {
    invariant every place: Place { listed(members, place) == members_of(survey, place, at) }

    places = places_of(survey, report)
    for done, next in places {
      invariant every place: Place {
        listed(members, place)
          == members_of(survey, place, if places[..done].has(place) { at + 1 } else { at })
      }

      members.get_or_insert(next, []).push(at)
    }
  }

  members
}

fn add_up(reports: [Report], members: [Size]) -> Figures {
  claim every measure: Measure { result.get(measure) == sum_of(reports, members, measure) }

  Figures {
    jobs: members.sum(at => reports[at].figures.jobs),
    wages: members.sum(at => reports[at].figures.wages),
  }
}

// Adding up a cell's members is the same as going through the whole survey.
pub proof fn members_add_up(survey: Survey, place: Place, measure: Measure, count: Int) {
  require 0 <= count <= survey.reports.size
  claim sum_of(survey.reports, members_of(survey, place, count), measure)
    == survey.reports[..count].sum(report => contribution(survey, report, place, measure))

  if count > 0 { members_add_up(survey, place, measure, count - 1) }
}

// The cell has just the reports that fall in it, and its figures are their totals.
pub spec fn is_exact(survey: Survey, cell: Cell) -> Bool {
  cell.members == members_of(survey, cell.place, survey.reports.size) and every measure: Measure {
    cell.figures.get(measure) == exact_total(survey, cell.place, measure)
  }
}

pub spec fn has_no_reports(survey: Survey, place: Place) -> Bool {
  members_of(survey, place, survey.reports.size).size == 0
}

pub spec fn are_distinct(cells: [Cell]) -> Bool {
  every i in 0..cells.size, j in 0..i { cells[i].place != cells[j].place }
}

pub spec fn Place.is_before(self, other: Place) -> Bool {
  @industry < other.industry or (@industry == other.industry and @region < other.region)
}

pub spec fn are_in_order(cells: [Cell]) -> Bool {
  every i in 0..cells.size, j in 0..i { not cells[i].place.is_before(cells[j].place) }
}

// Returns the cells that have any reports, in order of industry and then region.
pub fn cells(survey: Survey) -> List<Cell> {
  claim are_distinct(result) and are_in_order(result)
  claim every cell in result { is_exact(survey, cell) and cell.members.size > 0 }
  claim every place: Place {
    has_no_reports(survey, place) or any cell in result { cell.place == place }
  }

  var cells = List<Cell>()
  for place, members in take find_members(survey) {
    figures = add_up(survey.reports, members)
    proof members_add_up(survey, place, :jobs, survey.reports.size)
    proof members_add_up(survey, place, :wages, survey.reports.size)
    cells.push(Cell { place, members, figures })
  }

  cells.sort_by(cell => (cell.place.industry, cell.place.region))
  cells
}

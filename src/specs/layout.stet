// Defines, for claims, all that's in the public tables. Don't share any of it with tables.stet.
import ../combined { Combined }
import ../figures { Measure }
import ../hierarchy { Hierarchy }
import ../release { Release }
import ../sheet { Row }
import ../totals { Place }

// Every figure in every table is one of these.
pub spec fn figure(release: Release, place: Place, measure: Measure) -> List<u8> {
  // So the tables agree on their blanks, and a blank looks the same whatever its reason is.
  claim (result.size == 0) == (release.entries.get(place) is some(:hidden))

  if release.amount(place, measure) is some(amount) { measure.numeral(amount) } else { [] }
}

pub spec fn cross_header(release: Release) -> Row {
  Row { cells: ["industry", "industry_name"] + release.regions.nodes.map(region => region.code) }
}

pub spec fn cross_row(release: Release, measure: Measure, industry: Int) -> Row {
  node = release.industries.nodes.get(industry) else return Row { cells: [] }
  figures = range_list(0, release.regions.nodes.size)
    .map(region => figure(release, Place { industry, region }, measure))
  Row { cells: [node.code, node.name] + figures }
}

pub spec fn cross_table(release: Release, measure: Measure) -> List<Row> {
  [cross_header(release)]
    + range_list(0, release.industries.nodes.size).map(at => cross_row(release, measure, at))
}

pub spec fn heading(tree: Hierarchy, at: Int) -> List<List<u8>> {
  node = tree.nodes.get(at) else return []
  [node.code, node.name, if node.parent is some(parent) { tree.nodes[parent].code } else { "" }]
}

pub spec fn list_header() -> Row {
  Row {
    cells: [
      "industry", "industry_name", "industry_parent", "region", "region_name", "region_parent",
      "jobs", "wages", "status",
    ],
  }
}

pub spec fn list_row(release: Release, place: Place) -> Row {
  jobs = figure(release, place, :jobs)
  Row {
    cells: heading(release.industries, place.industry)
      + heading(release.regions, place.region)
      + [jobs, figure(release, place, :wages), if jobs.size == 0 { "hidden" } else { "published" }],
  }
}

pub spec fn cell_list(release: Release) -> List<Row> {
  [list_header()] + release.entries.keys().map(place => list_row(release, place))
}

pub spec fn combined_row(release: Release, row: Combined) -> Row {
  industry = release.industries.nodes.get(row.total.industry) else return Row { cells: [] }
  region = release.regions.nodes.get(row.total.region) else return Row { cells: [] }
  Row {
    cells: [
      industry.code,
      region.code,
      if row.axis == :industry { "industry" } else { "region" },
      signed_decimal(row.hidden_parts),
      Measure.jobs.numeral(row.figures.jobs),
      Measure.wages.numeral(row.figures.wages),
    ],
  }
}

pub spec fn combined_list(release: Release) -> List<Row> {
  rows = release.combined else return []
  [Row { cells: ["industry", "region", "by", "hidden_parts", "jobs", "wages"] }]
    + rows.map(row => combined_row(release, row))
}

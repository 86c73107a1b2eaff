// The public tables, as CSV.
import ./combined { Combined }
import ./figures { Measure }
import ./hierarchy { Hierarchy }
import ./release { Entry, Release }
import ./sheet { Sheet }
import ./specs/layout
import ./totals { Place }

fn printed(release: Release, place: Place, measure: Measure) -> Text {
  claim result == layout.figure(release, place, measure)

  if release.amount(place, measure) is some(amount) { measure.format(amount) } else { "" }
}

// A node's code, its name and its parent's code.
fn heading(tree: Hierarchy, at: Size) -> List<Text> {
  node = tree.nodes[at]
  [node.code, node.name, if node.parent is some(parent) { tree.nodes[parent].code } else { "" }]
}

fn cross_header(release: Release) -> List<Text> {
  claim layout.cross_header(release).is_spelled_by(result)

  titles: List<Text> = ["industry", "industry_name"]
  titles + release.regions.nodes.map(region => region.code)
}

fn cross_row(release: Release, measure: Measure, industry: Size) -> List<Text> {
  claim result.size > 0 and layout.cross_row(release, measure, industry).is_spelled_by(result)

  node = release.industries.nodes[industry]
  var row: List<Text> = [node.code, node.name]
  for region in 0..release.regions.nodes.size {
    invariant row.size == 2 + region and row[0] == node.code and row[1] == node.name
    invariant every done in 0..region {
      row[2 + done] == layout.figure(release, Place { industry, region: done }, measure)
    }

    row.push(printed(release, Place { industry, region }, measure))
  }

  row
}

// One measure, with a row for each industry and a column for each region.
pub fn cross_table(release: Release, measure: Measure) -> Text {
  claim sheet.reads_as(result, layout.cross_table(release, measure))

  var out = Sheet()
  out.add(cross_header(release))
  for industry in 0..release.industries.nodes.size {
    invariant out.has(layout.cross_table(release, measure)[..1 + industry])

    out.add(cross_row(release, measure, industry))
  }

  out.into_text(proof_only(layout.cross_table(release, measure)))
}

fn list_row(release: Release, place: Place, entry: Entry) -> List<Text> {
  proved require release.entries.get(place) == entry
  claim result.size > 0 and layout.list_row(release, place).is_spelled_by(result)

  var row = heading(release.industries, place.industry) + heading(release.regions, place.region)
  for measure in Measure.all { row.push(printed(release, place, measure)) }
  row.push(if entry is :hidden { "hidden" } else { "published" })
  row
}

// Both measures, with a row for each cell that has any reports.
pub fn cell_list(release: Release) -> Text {
  claim sheet.reads_as(result, layout.cell_list(release))

  var out = Sheet()
  out.add([
    "industry", "industry_name", "industry_parent", "region", "region_name", "region_parent",
    "jobs", "wages", "status",
  ])

  for place, entry in release.entries {
    invariant out.has(layout.cell_list(release)[..1 + release.entries.size - _rest.size()])

    out.add(list_row(release, place, entry))
  }

  out.into_text(proof_only(layout.cell_list(release)))
}

fn combined_row(release: Release, row: Combined) -> List<Text> {
  claim result.size > 0 and layout.combined_row(release, row).is_spelled_by(result)

  prove row.axis.name == if row.axis == :industry { "industry" } else { "region" }
  [
    release.industries.nodes[row.total.industry].code,
    release.regions.nodes[row.total.region].code,
    row.axis.name,
    "{row.hidden_parts}",
    Measure.jobs.format(row.figures.jobs),
    Measure.wages.format(row.figures.wages),
  ]
}

// The "not shown separately" lines, if the release has them.
pub fn combined_list(release: Release) -> Text? {
  claim (result is none) == (release.combined is none)
  claim if result is some(text) { sheet.reads_as(text, layout.combined_list(release)) }

  rows = try release.combined
  var out = Sheet()
  out.add(["industry", "region", "by", "hidden_parts", "jobs", "wages"])
  for at, row in rows {
    invariant out.has(layout.combined_list(release)[..1 + at])

    out.add(combined_row(release, row))
  }

  out.into_text(proof_only(layout.combined_list(release)))
}

// The public tables, as CSV.
import csv
import ./figures { Measure }
import ./hierarchy { Hierarchy }
import ./release { Release }
import ./totals { Place }

fn printed(release: Release, place: Place, measure: Measure) -> Text {
  if release.amount(place, measure) is some(amount) { measure.format(amount) } else { "" }
}

// A node's code, its name and its parent's code.
fn heading(tree: Hierarchy, at: Size) -> List<Text> {
  node = tree.nodes[at]
  [node.code, node.name, if node.parent is some(parent) { tree.nodes[parent].code } else { "" }]
}

// One measure, with a row for each industry and a column for each region.
pub fn cross_table(release: Release, measure: Measure) -> Text {
  var out = csv.Writer.for_people(',', line_ending: :lf)
  for title in ["industry", "industry_name"] { out.write_cell(title) }
  for region in release.regions.nodes { out.write_cell(region.code) }
  out.end_row()

  for industry, node in release.industries.nodes {
    out.write_cell(node.code)
    out.write_cell(node.name)
    for region in 0..release.regions.nodes.size {
      out.write_cell(printed(release, Place { industry, region }, measure))
    }

    out.end_row()
  }

  out.take_text()
}

// Both measures, with a row for each cell that has any reports.
pub fn cell_list(release: Release) -> Text {
  var out = csv.Writer.for_people(',', line_ending: :lf)
  out.write_row([
    "industry", "industry_name", "industry_parent", "region", "region_name", "region_parent",
    "jobs", "wages", "status",
  ])

  for place, entry in release.entries {
    var row = heading(release.industries, place.industry) + heading(release.regions, place.region)
    for measure in Measure.all { row.push(printed(release, place, measure)) }
    row.push(if entry is :hidden { "hidden" } else { "published" })
    out.write_row(row)
  }

  out.take_text()
}

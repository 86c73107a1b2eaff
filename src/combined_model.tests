// A slow, plain version of --combined, which follows README.md. It calls nothing of the program's.
import csv
import ./worlds { Spot, World, money }

// The jobs and the cents that cells.csv shows, or none for a blank. It lists no empty cells.
fn shown(cells: [List<Text>], spot: Spot) -> (Int, Int)? {
  row = cells.first_where(row => (row[0], row[3]) == spot) else return (0, 0)
  (try row[6].to_int(), try row[7].replace(".", "").to_int())
}

// The table tells a reader nothing new: each row is a published total less its published parts.
fn check_nothing_new(world: World, cells: [List<Text>], table: Str) {
  for row in csv.rows(table, ',')[1..] {
    spot: Spot = (row[0], row[1])
    total = shown(cells, spot) else panic("a row gives a hidden total away")
    parts = world.parts_of(spot, row[2] == "industry").filter_map(part => shown(cells, part))
    expect row[4] == "{total.0 - parts.sum(part => part.0)}"
    expect row[5] == money(total.1 - parts.sum(part => part.1))
  }
}

// Takes the text of cells.csv and combined.csv, and returns the line that the summary should gain.
pub fn check(world: World, cell_list: Str, table: Str) -> Text {
  cells = csv.rows(cell_list, ',')
  check_nothing_new(world, cells, table)

  var expected = "industry,region,by,hidden_parts,jobs,wages\n", by_industry = 0, by_region = 0
  for spot in world.spots().filter(spot => shown(cells, spot) is not none) {
    for axis in ["industry", "region"] {
      hidden = world.parts_of(spot, axis == "industry").filter(part => shown(cells, part) is none)
      if hidden.is_empty() { continue }
      filings = world.filed_in(hidden)
      figures = "{filings.sum(f => f.jobs)},{money(filings.sum(f => f.cents))}"
      expected.add("{spot.0},{spot.1},{axis},{hidden.size},{figures}\n")
      if axis == "industry" { by_industry += 1 } else { by_region += 1 }
    }
  }

  expect table == expected
  "combined: {by_industry} by industry, {by_region} by region\n"
}

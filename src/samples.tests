// Small surveys for the tests of every module.
import ./blanks { Blanks }
import ./grid { Grid }
import ./hierarchy
import ./reports { Survey }
import ./sensitivity { Rules }

pub const rules = Rules { min_employers: 3, max_share: 80 }

pub const industries: Str = """
  code,parent,name
  all,,All industries
  goods,all,Goods
  farms,goods,Farms
  mills,goods,Mills
  mines,goods,Mines
  services,all,Services
  cafes,services,Cafes
  shops,services,Shops
  """

pub const regions: Str = """
  code,parent,name
  state,,The state
  north,state,North
  ash,north,Ash
  birch,north,Birch
  cedar,north,Cedar
  south,state,South
  dale,south,Dale
  elm,south,Elm
  """

pub const report_header: Str = "establishment,company,industry,region,jobs,wages\n"

// Each row is "company,industry,region,jobs,wages", and is given an establishment of its own.
pub fn reports_file(rows: [Text]) -> Text {
  var text: Text = report_header
  for at, row in rows { text.add("e{at},{row}\n") }
  text
}

pub fn survey(rows: [Text]) -> Survey {
  reports.parse(hierarchy.parse(industries), hierarchy.parse(regions), reports_file(rows))
}

// The reports for one cell. "50" is 50 jobs at five equal employers, "50@Acme" is 50 jobs at Acme,
// and "-" is no reports.
pub fn cell(industry: Str, region: Str, sketch: Str) -> List<Text> {
  if sketch == "-" { return [] }
  (digits, owner) = sketch.cut('@')
  jobs = digits.to_int() else panic("a sketch starts with a number")
  if owner is some(company) { return ["{company},{industry},{region},{jobs},{jobs}"] }
  List.filled_by(5, n => "{industry} {region} {n},{industry},{region},{jobs / 5},{jobs / 5}")
}

// A table with no subtotals. Each row is an industry (a, b, c …) under "all", and has a sketch for
// each region (1, 2, 3 …) under "state".
pub fn flat_grid(rows: [Text]) -> Grid {
  var industry_file = "code,parent,name\nall,,\n", region_file = "code,parent,name\nstate,,\n"
  for column in 1..=rows[0].words().count() { region_file.add("{column},state,\n") }

  var filed = List<Text>()
  for at, row in rows {
    industry = "{Char(u8(97 + at))}"
    industry_file.add("{industry},all,\n")
    for column, sketch in row.words().list() {
      filed.append(cell(industry, "{column + 1}", sketch))
    }
  }

  Grid.of(
    reports.parse(hierarchy.parse(industry_file), hierarchy.parse(region_file), reports_file(filed))
  )
}

// The labels of the hidden cells, in order, with spaces between them.
pub fn hidden(grid: Grid, blanks: Blanks) -> Text {
  var labels = List<Text>()
  for at in 0..grid.cells.size {
    if blanks.has(at) { labels.push(grid.label(at)) }
  }

  labels.join(" ")
}

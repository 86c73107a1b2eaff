// Small surveys for the tests of every module.
import ./blanks { Blanks }
import ./grid { Grid }
import ./hierarchy
import ./reports { Survey }
import ./sensitivity { Rules }
import ./worlds { World }

pub const rules = Rules { min_employers: 3, max_share: 80 }

pub fn rules_of(world: World) -> Rules {
  Rules { min_employers: world.min_employers, max_share: world.max_share }
}

pub const industries: Str = """
  code,parent,name
  all,,All industries
  goods,all,Goods
  farms,goods,Farms
  mills,goods,Mills
  mines,goods,Mines
  services,all,Services
  cafes,services,Cafes
  shops,services,Shops
  """

pub const regions: Str = """
  code,parent,name
  state,,The state
  north,state,North
  ash,north,Ash
  birch,north,Birch
  cedar,north,Cedar
  south,state,South
  dale,south,Dale
  elm,south,Elm
  """

pub const report_header: Str = "establishment,company,industry,region,jobs,wages\n"

// Each row is "company,industry,region,jobs,wages", and is given an establishment of its own.
pub fn reports_file(rows: [Text]) -> Text {
  var text: Text = report_header
  for at, row in rows { text.add("e{at},{row}\n") }
  text
}

// The reports for one cell. A sketch is "-" for none, or else some of these with " + " between
// them:
//
//   50              50 jobs at five equal employers
//   50,400.25       one employer's jobs and wages
//   50@Acme         50 jobs at Acme
//   50,400.25@Acme  Acme's jobs and wages
//
// A job pays 1.00 unless wages are given. An employer that isn't named has no other branch.
pub fn cell(industry: Str, region: Str, sketch: Str) -> List<Text> {
  if sketch == "-" { return [] }

  var rows = List<Text>()
  for item in sketch.split_text(" + ") {
    (figures, name) = item.cut('@')
    (digits, wages) = figures.cut(',')
    employers = if name is none and wages is none { 5 } else { 1 }
    jobs = (digits.to_int() else panic("each item starts with a number")) / employers
    for _ in 0..employers {
      unnamed = "{industry} {region} {rows.size}"
      rows.push("\"{name else unnamed}\",{industry},{region},{jobs},{wages else "{jobs}"}")
    }
  }

  rows
}

// The text of the three files that a run reads.
pub data Input { industries: Text, regions: Text, reports: Text }

fn hierarchy_file(codes: Str) -> Text {
  rows = codes.words().map(row => if row.count(",") == 1 { "{row},\n" } else { "{row}\n" })
  "code,parent,name\n" + rows.join("")
}

// Each code is given as "code,parent" or "code,parent,name", and each cell as "industry,region" and
// then its sketch.
pub fn Input.new(industry_codes: Str, region_codes: Str, cells: [Text]) -> Input {
  rows = cells.flat_map(line => {
    (place, some(sketch)) = line.cut(' ') else panic("a cell has a sketch")
    (industry, some(region)) = place.cut(',') else panic("a cell has two codes")
    cell(industry, region, sketch)
  })

  Input {
    industries: hierarchy_file(industry_codes),
    regions: hierarchy_file(region_codes),
    reports: reports_file(rows),
  }
}

pub fn Input.of(world: World) -> Input {
  Input {
    industries: world.industry_file(),
    regions: world.region_file(),
    reports: reports_file(world.report_rows()),
  }
}

fn Input.parse(self) -> Survey {
  reports.parse(hierarchy.parse(@industries), hierarchy.parse(@regions), @reports)
}

pub fn Input.grid(self) -> Grid { Grid.of(@parse()) }

// These rows, under the industries and the regions above.
pub fn survey(rows: [Text]) -> Survey {
  Input { industries, regions, reports: reports_file(rows) }.parse()
}

// A table with no subtotals. Each row is an industry (a, b, c …) under "all", and has a one-word
// sketch for each region (1, 2, 3 …) under "state".
pub fn flat_grid(rows: [Text]) -> Grid {
  var industry_codes = "all,", region_codes = "state,", cells = List<Text>()
  for column in 1..=rows[0].words().count() { region_codes.add(" {column},state") }
  for at, row in rows {
    industry = Char(u8(97 + at))
    industry_codes.add(" {industry},all")
    for column, sketch in row.words().list() { cells.push("{industry},{column + 1} {sketch}") }
  }

  Input(industry_codes, region_codes, cells).grid()
}

// One mill and five farms, all in Ash.
pub fn one_mill() -> Input {
  Input("all,,All farms,all,Farms mills,all,Mills", "ash,,Ash", [
    "farms,ash 50", "mills,ash 30@Acme",
  ])
}

// A lone mill in Ash, which has a margin of 5% once it's covered.
pub fn three_counties() -> Input {
  Input("all, mills,all farms,all", "state, ash,state birch,state cedar,state", [
    "mills,ash 1000,1000000.00",
    "mills,birch 100,100000.00 + 100,100000.00 + 100,100000.00",
    "mills,cedar 134,133333.34 + 133,133333.33 + 133,133333.33",
    "farms,ash 100,100000.00 + 100,100000.00 + 100,100000.00",
    "farms,birch 18,16666.68 + 16,16666.66 + 16,16666.66",
    "farms,cedar 68,66666.68 + 66,66666.66 + 66,66666.66",
  ])
}

// A lone mill, whose cover leaves less room for its wages than for its jobs.
pub fn four_industries() -> Input {
  Input("all, mills,all farms,all shops,all clinics,all", "state,", [
    "mills,state 100,1000.00",
    "farms,state 20,166.67 + 20,166.66 + 20,166.66",
    "shops,state 24,100.00 + 23,100.00 + 23,100.00",
    "clinics,state 1668,30000.00 + 1666,30000.00 + 1666,30000.00",
  ])
}

pub fn nothing_sensitive() -> Input {
  Input("all, mills,all farms,all", "state,", [
    "mills,state 30,30000.00 + 30,30000.00 + 30,30000.00",
    "farms,state 10,10000.00 + 10,10000.00 + 10,10000.00",
  ])
}

// One industry in three towns. Towns b and c are safe, with 60 and 150 jobs.
pub fn three_towns(sketch_of_a: Str) -> Input {
  Input("all,", "state, a,state b,state c,state", [
    "all,a {sketch_of_a}",
    "all,b 20,2000.00 + 20,2000.00 + 20,2000.00",
    "all,c 50,5000.00 + 50,5000.00 + 50,5000.00",
  ])
}

// The labels of the hidden cells, in order, with spaces between them.
pub fn hidden(grid: Grid, blanks: Blanks) -> Text {
  var labels = List<Text>()
  for at in 0..grid.cells.size {
    if blanks.has(at) { labels.push(grid.label(at)) }
  }

  labels.join(" ")
}

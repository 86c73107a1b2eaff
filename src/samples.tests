// Small surveys for the tests of every module.
import ./hierarchy
import ./reports { Survey }

pub const industries: Str = """
  code,parent,name
  all,,All industries
  goods,all,Goods
  farms,goods,Farms
  mills,goods,Mills
  mines,goods,Mines
  services,all,Services
  cafes,services,Cafes
  shops,services,Shops
  """

pub const regions: Str = """
  code,parent,name
  state,,The state
  north,state,North
  ash,north,Ash
  birch,north,Birch
  cedar,north,Cedar
  south,state,South
  dale,south,Dale
  elm,south,Elm
  """

pub const report_header: Str = "establishment,company,industry,region,jobs,wages\n"

// Each row is "company,industry,region,jobs,wages", and is given an establishment of its own.
pub fn reports_file(rows: [Text]) -> Text {
  var text: Text = report_header
  for at, row in rows { text.add("e{at},{row}\n") }
  text
}

pub fn survey(rows: [Text]) -> Survey {
  reports.parse(hierarchy.parse(industries), hierarchy.parse(regions), reports_file(rows))
}

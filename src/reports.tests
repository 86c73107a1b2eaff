import ./hierarchy
import ./samples

fn refusal(rows: Str) -> Text {
  industries = hierarchy.parse(samples.industries)
  regions = hierarchy.parse(samples.regions)
  _ = parse(industries, regions, samples.report_header + rows) catch e {
    return "{e.line}: {e.message}"
  }

  "accepted"
}

test "a report is read" {
  expect samples.survey(["Acme, mills ,ash,12,3400.5"]).reports
    == [Report { company: 0, industry: 3, region: 2, figures: Figures { jobs: 12, wages: 340050 } }]
}

test "case, spacing and the way an accent was typed don't make a new company" {
  names: List<Text> = ["Café Co", "Bolt", " CAFÉ  CO", "cafe\u{301}\u{a0}co", "CaféCo"]
  survey = samples.survey(names.map(name => "{name},cafes,ash,1,1"))
  expect survey.companies == ["Café Co", "Bolt"]
  expect survey.reports.map(report => report.company) == [0, 1, 0, 0, 0]
}

test "nor does a Turkish capital, or a character that can't be seen" {
  names: List<Text> = ["Işık ipek", "IŞIK İPEK", "Işık\u{200b}ipek", "\u{feff}Işık i\u{ad}pek"]
  expect samples.survey(names.map(name => "{name},cafes,ash,1,1")).companies == ["Işık ipek"]
}

test "nor does a control character, or something invisible between a letter and its accent" {
  (name, other) = each(
    ("Acme", "Acme\u{0}"),
    ("Acme", "Ac\u{7f}me\u{1f}"),
    ("Acme", "Acme\u{2800}"),
    ("Café", "Cafe\u{200b}\u{301}"),
    ("Kı\u{301}r", "KÍR"),
  )
  expect samples.survey(["{name},cafes,ash,1,1", "{other},cafes,ash,1,1"]).companies == [name]
}

test "a name that can't be seen is blank, and isn't one more employer" {
  expect refusal("1,{each("\u{200b}", "\u{0}", "\u{feff} \u{ad}")},mills,ash,1,1")
    == "2: the company is blank"
}

test "no letter makes a new company by changing its case" {
  var split = ""
  for code in 0..0x1_f000 {
    letter = Char.of(u32(code)) else continue
    name = "a{letter}"
    for other in [unicode.upper(name), unicode.lower(name)] {
      if other != name and company_key(other) != company_key(name) { split.push_char(letter) }
    }
  }

  expect split == ""
}

test "a report that can't be counted is refused" {
  expect refusal(",A,mills,ash,1,1") == "2: the establishment is blank"
  expect refusal("1, ,mills,ash,1,1") == "2: the company is blank"
  expect refusal("1,A,mills,ash,1,1\n1,B,farms,elm,1,1")
    == "3: the establishment \"1\" has already reported"
  expect refusal("1,A,banks,ash,1,1") == "2: the industry \"banks\" isn't listed"
  expect refusal("1,A,mills,north,1,1")
    == "2: the region \"north\" has parts, so the report has to name one of them"
  expect refusal("1,A,mills,ash,-1,1") == "2: jobs has to be a number such as 0 or 12"
  expect refusal("1,A,mills,ash,1,") == "2: wages has to be an amount such as 0, 1200 or 1200.50"
}

test "totals that wouldn't fit are refused" {
  largest = "1,A,mills,ash,9223372036854775807,92233720368547758.07\n"
  expect refusal(largest + "2,B,farms,elm,0,0") == "accepted"
  expect refusal(largest + "2,B,farms,elm,{each("1,0", "0,0.01")}")
    == "3: the jobs or the wages add up to more than can be counted"
}

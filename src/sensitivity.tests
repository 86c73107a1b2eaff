import ./samples

// Each row is "company,jobs,wages".
fn risk(rows: [Text], rules: Rules = Rules { min_employers: 3, max_share: 80 }) -> Risk? {
  survey = samples.survey(rows.map(row => {
    (company, figures) = row.cut(',')
    "{company},mills,ash,{figures else ""}"
  }))

  risk_of(survey.reports, List.filled_by(rows.size, at => at), rules)
}

test "a cell needs three employers" {
  expect risk(["A,5,5", "B,5,5", "C,5,5"]) is none
  expect risk(["A,5,5", "B,5,5"]) == :too_few_employers(:jobs, 2)
}

test "branches of one company are one employer" {
  expect risk(["A,5,5", "B,5,5", "A,5,5", "a,5,5"]) == :too_few_employers(:jobs, 2)
  expect risk(["B,5,5", "A,30,5", "C,5,5", "A,30,5"]) == :dominant_employer(:jobs, 1, 60, 70)
}

test "a company that reports nothing isn't counted" {
  expect risk(["A,5,5", "B,5,5", "C,0,5"]) == :too_few_employers(:jobs, 2)
  expect risk(["A,5,5", "B,5,5", "C,5,0"]) == :too_few_employers(:wages, 2)
  expect risk(["A,0,0", "B,0,0", "C,0,0"]) == :too_few_employers(:jobs, 0)
}

test "a share of exactly the limit is allowed, and a cent more isn't" {
  expect risk(["A,80,80", "B,10,10", "C,10,10"]) is none
  expect risk(["A,80,80.01", "B,10,10", "C,10,10"]) == :dominant_employer(:wages, 0, 8001, 10001)
}

test "the thresholds can be changed" {
  expect risk(["A,5,5", "B,5,5"], Rules { min_employers: 2, max_share: 50 }) is none
  expect risk(["A,5,5", "B,6,5"], Rules { min_employers: 2, max_share: 50 })
    == :dominant_employer(:jobs, 1, 6, 11)
}

test "the largest figures are judged without overflow" {
  expect risk(["A,9223372036854775805,1", "B,1,1", "C,1,1"]) is some(:dominant_employer(..))
}

import ./samples

// Describes each cell as "industry/region jobs cents".
fn described(survey: Survey) -> List<Text> {
  cells(survey).map(cell => {
    industry = survey.industries.nodes[cell.place.industry].code
    region = survey.regions.nodes[cell.place.region].code
    "{industry}/{region} {cell.figures.jobs} {cell.figures.wages}"
  })
}

test "reports are totaled through both hierarchies" {
  expect described(samples.survey(["A,mills,birch,2,0.10", "B,farms,birch,5,0.20"])) == [
    "all/state 7 30", "all/north 7 30", "all/birch 7 30",
    "goods/state 7 30", "goods/north 7 30", "goods/birch 7 30",
    "farms/state 5 20", "farms/north 5 20", "farms/birch 5 20",
    "mills/state 2 10", "mills/north 2 10", "mills/birch 2 10",
  ]
}

test "a report of no jobs and no wages still has its cells" {
  expect cells(samples.survey(["A,mills,birch,0,0"])).size == 9
  expect cells(samples.survey([])).is_empty()
}

import ./samples
import ./suppression

fn explained(rows: [Text]) -> List<Text> {
  grid = samples.flat_grid(rows)
  blank_list(grid, samples.rules, suppression.choose_blanks(grid, samples.rules))
    .lines()
    .map(line => "{line}")
}

test "each blank has its true figures and its reason" {
  expect explained(["10@Acme -", "- 30", "90 60"]) == [
    "industry,region,jobs,wages,reason,explanation",
    `a,state,10,10.00,too_few_employers,"Here 1 employer reports any jobs, and at least 3 are needed."`,
    `a,1,10,10.00,too_few_employers,"Here 1 employer reports any jobs, and at least 3 are needed."`,
    `b,state,30,30.00,exposed_remainder,"Subtracting the published parts of all/state by industry would have left a sum where 1 employer reports any jobs, and at least 3 are needed."`,
    `b,2,30,30.00,exposed_remainder,"Subtracting the published parts of all/state by industry would have left a sum where 1 employer reports any jobs, and at least 3 are needed."`,
    `c,1,90,90.00,exposed_remainder,"Subtracting the published parts of all/1 by industry would have left a sum where 1 employer reports any jobs, and at least 3 are needed."`,
    "c,2,60,60.00,lone_blank,c/1 would have been the only hidden part of c/state by region.",
  ]
}

test "a dominant employer is named" {
  expect explained(["90@Acme 10"])[1]
    == `all,state,100,100.00,dominant_employer,"Here Acme has 90 of the 100 jobs, which is more than 80%."`
}

test "a cover names the blank that it protects" {
  grid = samples.flat_grid(["10"])
  expect explain(grid, samples.rules, :lone_blank(0, 0, :region))
    == "The hidden total all/state could have been added up from its parts by region."
  expect explain(grid, samples.rules, :leak(3, :chain_of_sums(:anyone)))
    == "a/1 could have been worked out by adding and subtracting several totals."
}

test "a cover for a margin names the range that was too narrow" {
  grid = samples.flat_grid(["10"])
  expect explain(grid, samples.rules, :narrow_range(3, :jobs, Range { low: 9, high: 12 }))
    == "A reader could have put the jobs of a/1 between 9 and 12, which is too narrow a range."
  expect explain(grid, samples.rules, :narrow_range(3, :wages, Range { low: 950 }))
    == "A reader could have put the wages of a/1 at 9.50 or more, which is too narrow a range."
}

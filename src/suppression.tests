import ./samples

// Whether a reader can look up every one of these cells.
fn publishes_all(rows: [Text], labels: [Text]) -> Bool {
  grid = samples.flat_grid(rows)
  hidden = samples.hidden(grid, choose_blanks(grid, samples.rules))
  labels.all(label => not hidden.words().has(label))
}

test "a company's total can't be had by subtracting along both axes" {
  // all/2 + all/3 - a/state + a/1 is 71, which is all of Acme's jobs.
  expect not publishes_all(
    ["30 30 30", "25 32@Acme -", "9@Bolt - 39@Acme"],
    ["all/2", "all/3", "a/state", "a/1"],
  )
}

test "an employer can't subtract its way to a rival's figures" {
  // Acme knows a/1, and b/state - all/1 + a/1 is Bolt's 31 jobs.
  expect not publishes_all(["28@Acme 20", "25 31@Bolt"], ["b/state", "all/1"])
}

import ./samples
import ./suppression

// The range of each blank's jobs.
fn described(grid: Grid) -> List<Text> {
  blanks = suppression.choose_blanks(grid, samples.rules)
  var found = List<Text>()
  for cell, range in Ranges.of(grid, blanks).get(:jobs) {
    high = if range.high is some(high) { "{high}" } else { "" }
    if blanks.has(cell) { found.push("{grid.label(cell)} {range.low}..{high}") }
  }

  found
}

test "a small corner keeps the opposite one from being much smaller" {
  grid = samples.flat_grid(["1000@Acme 300 400", "300 50 200"])
  expect described(grid) == ["a/1 950..1300", "a/2 0..350", "b/1 0..350", "b/2 0..350"]

  blanks = suppression.choose_blanks(grid, samples.rules)
  expect Ranges.of(grid, blanks).narrowest_margin(grid, blanks) == 5
}

test "a blank with no published total above it has no high" {
  expect described(samples.flat_grid(["900@Acme", "50"]))
    == ["all/state 50..", "all/1 50..", "a/state 0..", "a/1 0.."]
}

test "a high may be more than any figure could be" {
  sum = Sum { axis: :region, total: 0, parts: [1, 2], smallest: 1, next_smallest: 2 }
  part = Range { high: Int.max_value() }
  expect steps_in(sum, [Range {}, part, part])
    == [Step { cell: 0, range: Range { high: 2 * i128(Int.max_value()) } }]
}

test "a margin is the nearer end's, rounded down" {
  expect Range { low: 950, high: 1300 }.margin(1000) == 5
  expect Range { low: 951, high: 1300 }.margin(1000) == 4
  expect Range { low: 0, high: 1300 }.margin(1000) == 30
  expect Range { low: 1000, high: 1300 }.margin(1000) == 0
  expect Range { low: 0, high: 9000 }.margin(1000) == 100
}

test "a figure of 0 needs no room, and no high is room enough" {
  expect Range { low: 0, high: 0 }.margin(0) == 100
  expect Range { low: 100 }.margin(1000) == 90
  expect Range {}.margin(Int.max_value()) == 100
}

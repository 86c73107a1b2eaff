import ./samples

fn hidden(rows: [Text]) -> Text {
  grid = samples.flat_grid(rows)
  var blanks = Blanks.of_sensitive(grid, samples.rules)
  cover(grid, edit blanks)
  samples.hidden(grid, blanks)
}

test "nothing is hidden if there's no secret" { expect hidden(["10 20", "30 40"]) == "" }

test "the smallest cell in the row and in the column is hidden" {
  expect hidden(["10@A 90 20", "80   70 60", "30   50 40"]) == "a/1 a/3 c/1 c/3"
}

test "a small cell is passed over if it would cost more to cover in turn" {
  // b/3 is smaller than b/2, but would take all/3 with it.
  expect hidden(["10@A 20 -", "30 50 40"]) == "a/1 a/2 b/1 b/2"
}

test "two secrets in a sum cover each other" {
  expect hidden(["10@A 10@B 20", "10@C 10@D 20", "20 20 20"]) == "a/1 a/2 b/1 b/2"
}

test "a cell with no reports is no cover" {
  expect hidden(["10@A - 20", "30 50 40"]) == "a/1 a/3 b/1 b/3"
}

test "a total is hidden along with its only part" {
  expect hidden(["10@A 20"]) == "all/1 all/2 a/1 a/2"
}

test "a hidden total can't be added up from its parts" {
  // b/state covers a/state, and then b/2 would give it away.
  expect hidden(["10@A -", "- 30", "90 60"]) == "a/state a/1 b/state b/2 c/1 c/2"
}

import ./samples
import ./suppression

// The cells that are hidden for the margins, and the narrowest margin that's left.
fn added(rows: [Text], protection: Margin) -> (Text, Int) {
  grid = samples.flat_grid(rows)
  before = suppression.choose_blanks(grid, samples.rules)
  var blanks = copy before
  ranges = suppression.widen_ranges(grid, proof_only(samples.rules), protection, edit blanks)
  labels = List
    .filled_by(grid.cells.size, cell => Size(cell))
    .filter(cell => blanks.reasons[cell] != before.reasons[cell])
    .map(cell => grid.label(cell))
  (labels.join(" "), ranges.narrowest_margin(grid, blanks))
}

const corners: List<Text> = ["1000@Acme 300 400", "300 50 200"]

expect added(corners, each(0, 5)) == ("", 5)
expect added(corners, each(6, 25)) == ("a/3 b/3", 25)

test "room that's a fraction short isn't enough" {
  // 5% of 1,001 is 50.05.
  expect added(["1001@Acme 300 400", "300 50 200"], 5) == ("a/3 b/3", 24)
}

test "small cells are hidden sooner than a large one" {
  expect added(["100@Acme", "25", "15", "10", "5000"], 50) == ("c/state c/1 d/state d/1", 50)
}

test "a part is hidden sooner than its total, but even the overall one can be" {
  expect added(["100@Acme", "30", "40"], 70) == ("c/state c/1", 70)
  expect added(["100@Acme", "30", "40"], 71) == ("all/state all/1", 100)
}

test "a new blank that several sums would give away is covered too" {
  grid = samples.flat_grid(["200 15 - 200", "- 10 200 -", "- 5 20 5", "15 15 - 100@Acme"])
  var blanks = suppression.choose_blanks(grid, samples.rules)
  expect not blanks.reasons.any(reason => reason is some(:leak(_, :chain_of_sums(_))))

  _ = suppression.widen_ranges(grid, proof_only(samples.rules), 80, edit blanks)
  expect blanks.reasons.any(reason => {
    reason is some(:leak(protected, :chain_of_sums(:anyone)))
      and blanks.reasons[protected] is some(:narrow_range(..))
  })
}

test "every percent can be met" {
  protection = each(0..=100)
  expect added(corners, protection).1 >= protection
}

test "the largest figures don't overflow" {
  third = Int.max_value() / 300  // Each job pays 100 cents.
  protection = each(1, 50, 100)
  expect added(["{third}@Acme {third / 2}", "{third} 5"], protection).1 >= protection
}

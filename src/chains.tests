import ./blanks { Reason }
import ./samples { Input }
import ./suppression
import ./worlds { World }

// The cells that only this step hides, each with the cell that it protects.
fn added(rows: [Text]) -> List<Text> {
  grid = samples.flat_grid(rows)
  blanks = suppression.choose_blanks(grid, samples.rules)
  var found = List<Text>()
  for cell, reason in blanks.reasons {
    if reason is some(:leak(protected, :chain_of_sums(_))) {
      found.push("{grid.label(cell)} for {grid.label(protected)}")
    }
  }

  found
}

test "a blank that bridges two blocks of blanks is covered by the smallest cell that can" {
  // Rows a to c, less columns 1 to 3, leave c/4 alone. Yet every sum has at least three blanks.
  expect added([
    "10@A 10@B 10@C 50   50   50",
    "10@D 10@E 10@F 50   50   50",
    "10@G 10@H 10@I 10@Z 50   50",
    "50   50   50   10@J 10@K 10@L",
    "50   20   50   10@M 10@N 10@O",
    "50   50   50   10@P 10@Q 10@R",
  ]) == ["e/2 for c/4"]
}

test "a rectangle of blanks needs nothing more" {
  expect added(["10@A 20 50", "30 40 50", "50 50 50"]).is_empty()
}

test "a table of one cell has no sums to subtract" {
  grid = Input("all,", "state,", ["all,state 1@Acme"]).grid()
  expect samples.hidden(grid, suppression.choose_blanks(grid, samples.rules)) == "all/state"
}

fn reasons_in(world: World) -> List<Reason?> {
  suppression.choose_blanks(Input.of(world).grid(), samples.rules_of(world)).reasons
}

// Otherwise main.tests could go on passing while it no longer tried this module.
test "most surveys that are built around a chain need it covered" {
  var count = 0
  for seed in 0..40 {
    reasons = reasons_in(World.bridged(u32(seed)))
    if reasons.any(reason => reason is some(:leak(_, :chain_of_sums(:anyone)))) { count += 1 }
  }

  expect count > 20
}

test "some such surveys need a cover for a blank of 0, once they have a few" {
  var count = 0
  for seed in 0..40 {
    reasons = reasons_in(World.bridged(u32(seed)).idle(u32(seed)))
    if reasons.any(reason => reason is some(:leak(_, :chain_of_sums(:knows_zeros(_))))) {
      count += 1
    }
  }

  expect count > 3
}

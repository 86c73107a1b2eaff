import ./lone_blanks
import ./model
import ./samples { Input }
import ./suppression
import ./worlds { Spot, World }

// The cells that only this step hides, each with the company and the cell that it protects.
fn added(grid: Grid) -> List<Text> {
  var found = List<Text>()
  for cell, reason in suppression.choose_blanks(grid, samples.rules).reasons {
    some(:leak(protected, route)) = reason else continue
    company = route.company() else continue
    found.push("{grid.label(cell)} for {grid.label(protected)}, {grid.survey.companies[company]}")
  }

  found
}

test "one company's cells aren't left in step with each other" {
  grid = samples.flat_grid(["30 30 30", "25 32@Acme -", "9@Bolt - 39@Acme"])
  expect added(grid) == ["a/1 for c/3, Acme"]
}

test "a company may work out the cells that only cover it" {
  expect added(samples.flat_grid(["10@Acme 20", "30 40"])).is_empty()
}

test "a company may work out a subtotal that it dominates, if the others there are safe" {
  filed = [("ash", "100@Acme"), ("birch", "10"), ("dale", "50"), ("elm", "60")].flat_map(
    ((county, sketch)) => samples.cell("mills", county, sketch)
  )
  expect added(Grid.of(samples.survey(filed))).is_empty()
}

test "a report of nothing doesn't stop another company having a cell to itself" {
  (rows, expected) = each(
    (["A,5,5", "B,0,0", "A,0,1"], "A"),
    (["B,0,0", "A,5,5"], "A"),
    (["A,0,0"], "A"),
    (["A,0,0", "B,0,0"], "nobody"),
    (["A,5,5", "B,0,1"], "nobody"),
  )
  grid = Grid.of(samples.survey(rows.map(row => "{row[..1]},mills,ash{row[1..]}")))
  expect (owner(grid, 0).map(company => grid.survey.companies[company]) else "nobody") == expected
}

fn spot_of(grid: Grid, cell: Size) -> Spot {
  place = grid.cells[cell].place
  (grid.survey.industries.nodes[place.industry].code, grid.survey.regions.nodes[place.region].code)
}

// In a whole run, a small survey seldom has two companies in one batch.
test "however the companies are batched, each is found to know just what the model says" (
  seed: u32,
) {
  world = each(World.branched(seed), World.bridged(seed))
  grid = Input.of(world).grid()
  var blanks = Blanks.of_sensitive(grid, samples.rules_of(world))
  lone_blanks.cover(grid, edit blanks)
  _ = chains.cover(grid, edit blanks)

  holdings = find_holdings(grid)
  var rng = random.new(seed)
  leaks = find_in_batches(grid, blanks, holdings, each(1, 20, 1000), edit rng)

  hidden = List.filled_by(grid.cells.size, cell => Size(cell)).filter(cell => blanks.has(cell))
  unknowns = model.unknowns_of(world, Set.of(hidden.map(cell => spot_of(grid, cell))))
  for holding in holdings {
    own = holding.cells.map(cell => spot_of(grid, cell))
    found = leaks.filter(leak => leak.route.company() == holding.company)
    for cell in hidden.filter(cell => blanks.is_sensitive(cell)) {
      is_found = if holding.cells.has(cell) {
        found.any(
          leak => holding.cells.has(leak.protected) and leak.terms.any(term => term.index == cell)
        )
      } else {
        found.any(leak => leak.protected == cell)
      }

      expect is_found == model.follows(spot_of(grid, cell), own, unknowns)
    }
  }
}

import ./chains
import ./lone_blanks
import ./model
import ./samples { Input }
import ./worlds { Spot, World }

fn spot_of(grid: Grid, cell: Size) -> Spot {
  place = grid.cells[cell].place
  (grid.survey.industries.nodes[place.industry].code, grid.survey.regions.nodes[place.region].code)
}

// In a whole run, a small survey seldom has two companies in one batch.
test "however the companies are batched, each is found to know just what the model says" (
  seed: u32,
) {
  world = each(World.branched(seed), World.bridged(seed))
  grid = Input.of(world).grid()
  var blanks = Blanks.of_sensitive(grid, samples.rules_of(world))
  lone_blanks.cover(grid, edit blanks)
  _ = chains.cover(grid, edit blanks)

  holdings = lone_employers.find_holdings(grid)
  var rng = random.new(seed)
  leaks = find_leaks(grid, blanks, holdings, each(1, 20, 1000), edit rng)

  hidden = List.filled_by(grid.cells.size, cell => Size(cell)).filter(cell => blanks.has(cell))
  unknowns = model.unknowns_of(world, Set.of(hidden.map(cell => spot_of(grid, cell))))
  for holding in holdings {
    own = holding.cells.map(cell => spot_of(grid, cell))
    found = leaks.filter(leak => leak.company == holding.company)
    for cell in hidden.filter(cell => blanks.is_sensitive(cell)) {
      is_found = if holding.cells.has(cell) {
        found.any(
          leak => holding.cells.has(leak.protected) and leak.terms.any(term => term.index == cell)
        )
      } else {
        found.any(leak => leak.protected == cell)
      }

      expect is_found == model.follows(spot_of(grid, cell), own, unknowns)
    }
  }
}

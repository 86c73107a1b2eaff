// A narrow range is as good as the figure itself, so this hides cells until each sensitive one has
// a margin.
//
// With every cell hidden, all the margins are 100. So it starts there, and publishes the cells from
// the largest to the smallest, apart from any that would make a margin too small.
import ./blanks { Blanks, Reason }
import ./figures { Amount, Measure }
import ./grid { Grid }
import ./ranges { Margin, Ranges }
import ./rooms { Rooms }

// The room that each cell has to keep. Hiding more never narrows a range, so one that's wide enough
// already needn't be watched.
fn needs(
  grid: Grid,
  blanks: Blanks,
  ranges: Ranges,
  measure: Measure,
  protection: Margin,
) -> List<Amount> {
  List.filled_by(grid.cells.size, cell => {
    figure = grid.cells[cell].figures.get(measure)
    if blanks.is_sensitive(cell) and ranges.get(measure)[cell].margin(figure) < protection {
      Amount((i128(figure) * protection + 99) / 100)
    } else {
      0
    }
  })
}

// Publishes the cells in both measures, or else in neither, and then returns why not.
fn try_to_publish(grid: Grid, ranges: Ranges, cells: [Size], edit by_measure: [Rooms]) -> Reason? {
  var reason: Reason? = none
  for edit rooms in by_measure {
    protected = rooms.publish(grid, cells) else continue
    reason = :narrow_range(protected, rooms.measure, ranges.get(rooms.measure)[protected])
    break
  }

  for edit rooms in by_measure {
    if reason is none { rooms.keep() } else { rooms.undo(grid) }
  }

  reason
}

// `ranges` are those of the blanks so far.
pub fn cover(grid: Grid, ranges: Ranges, protection: Margin, edit blanks: Blanks) {
  var by_measure = Measure.all.map(measure => {
    Rooms(grid, measure, needs(grid, blanks, ranges, measure, protection))
  })

  visible = List.filled_by(grid.cells.size, cell => Size(cell)).filter(cell => not blanks.has(cell))
  largest_first = visible.sorted_by(cell => grid.size_key(cell)).reversed()

  // Each try may narrow all the parts of a total, so the longer that tries succeed, the more cells
  // go in each. That doesn't change which are hidden.
  var done = 0, streak = 0
  while done < largest_first.size {
    cells = largest_first[done..].first_items(1 + streak / 16)
    if try_to_publish(grid, ranges, cells, edit by_measure) is some(reason) {
      streak = 0
      if cells.size > 1 { continue }
      blanks.hide(grid, cells[0], reason)
    } else {
      streak += cells.size
    }

    done += cells.size
  }
}

// A narrow range is as good as the figure itself, so this hides cells until each sensitive one has
// a margin.
//
// With every cell hidden, all the margins are 100. So it starts there, and publishes the cells from
// the largest to the smallest, apart from any that would make a margin too small.
import ./blanks { Blanks }
import ./figures { Amount, Measure }
import ./grid { Grid }
import ./ranges { Margin, Ranges }
import ./rooms { Rooms }

// The room that each cell has to keep. Hiding more never narrows a range, so one that's wide enough
// already needn't be watched.
fn needs(
  grid: Grid,
  blanks: Blanks,
  ranges: Ranges,
  measure: Measure,
  protection: Margin,
) -> List<Amount> {
  List.filled_by(grid.cells.size, cell => {
    figure = grid.cells[cell].figures.get(measure)
    if blanks.is_sensitive(cell) and ranges.get(measure)[cell].margin(figure) < protection {
      Amount((i128(figure) * protection + 99) / 100)
    } else {
      0
    }
  })
}

// A sensitive cell that would be left too little room in this measure.
data Squeeze { cell: Size, measure: Measure }

// Publishes the cells in both measures, or else in neither, and then returns why not.
fn try_to_publish(grid: Grid, cells: [Size], edit by_measure: [Rooms]) -> Squeeze? {
  var squeeze: Squeeze? = none
  for edit rooms in by_measure {
    cell = rooms.publish(grid, cells) else continue
    squeeze = Squeeze { cell, measure: rooms.measure }
    break
  }

  for edit rooms in by_measure {
    if squeeze is none { rooms.keep() } else { rooms.undo(grid) }
  }

  squeeze
}

fn hide(grid: Grid, ranges: Ranges, cell: Size, squeeze: Squeeze, edit blanks: Blanks) {
  require cell < grid.cells.size and blanks.is_sensitive(squeeze.cell)
  claim blanks.extends(old blanks)

  range = ranges.get(squeeze.measure)[squeeze.cell]
  blanks.hide(grid, cell, :narrow_range(squeeze.cell, squeeze.measure, range))
}

// `ranges` are those of the blanks so far.
pub fn cover(grid: Grid, ranges: Ranges, protection: Margin, edit blanks: Blanks) {
  claim blanks.extends(old blanks)

  var by_measure = Measure.all.map(measure => {
    Rooms(grid, measure, needs(grid, blanks, ranges, measure, protection))
  })

  visible = List.filled_by(grid.cells.size, cell => Size(cell)).filter(cell => not blanks.has(cell))
  largest_first = visible.sorted_by(cell => grid.size_key(cell)).reversed()

  // Each try may narrow all the parts of a total, so the longer that tries succeed, the more cells
  // go in each. That doesn't change which are hidden.
  var done = 0, streak = 0
  while done < largest_first.size {
    cells = largest_first[done..].first_items(1 + streak / 16)
    if try_to_publish(grid, cells, edit by_measure) is some(squeeze) {
      streak = 0
      if cells.size > 1 { continue }
      hide(grid, ranges, cells[0], squeeze, edit blanks)
    } else {
      streak += cells.size
    }

    done += cells.size
  }
}

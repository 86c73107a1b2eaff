// Follows the ranges of one measure as cells are published, and can take a step back. Its answers
// are those of ranges.stet, but it only looks at the cells that a change could matter to.
import ./figures { Amount, Measure }
import ./grid { Grid, Sum }

// How far a range reaches below and above the true figure.
data Room { below: Amount = 0, above: Amount = 0 }

fn Room.width(self) -> i128 { i128(@below) + @above }

// A sum says that its parts less its total are 0, so the total counts the other way up.
fn Room.as_term(self, sum: Sum, cell: Size) -> Room {
  if cell == sum.total { Room { below: @above, above: @below } } else { self }
}

// The rooms of a sum's terms, added up. No part's room is wider than `widest_part`.
data Slack { below: i128 = 0, above: i128 = 0, widest_part: i128 = 0, is_waiting: Bool = false }

// A term can only fall as far as the others can rise, and rise as far as they can fall.
fn Slack.narrow(self, term: Room) -> Room {
  Room {
    below: Amount(min(i128(term.below), @above - term.above)),
    above: Amount(min(i128(term.above), @below - term.below)),
  }
}

fn Slack.may_narrow_a_part(self) -> Bool { @widest_part > min(@below, @above) }

pub type Rooms {
  pub readonly measure: Measure,
  needs: List<Amount>,  // for each cell, the room that it has to keep on both sides
  rooms: List<Room>,
  slacks: List<Slack>,
  waiting: Deque<Size> = Deque(),    // the sums that may narrow something
  history: List<(Size, Room)> = [],  // what was replaced since the last `keep` or `undo`
}

// Starts with every cell hidden.
pub fn Rooms.new(grid: Grid, measure: Measure, take needs: List<Amount>) -> Rooms {
  // Rooms only ever limit each other by being added up. So one that's more than any cell needs can
  // be cut to that without changing an answer, and then most sums' parts are never looked at.
  enough = needs.max() else 0
  var rooms = Rooms {
    measure,
    needs,
    rooms: List.filled(grid.cells.size, Room {}),
    slacks: List.filled(grid.sums.size, Slack {}),
  }

  for at, cell in grid.cells {
    rooms.set(grid, at, Room { below: min(cell.figures.get(measure), enough), above: enough })
  }

  rooms
}

fn Rooms.set(edit self, grid: Grid, cell: Size, room: Room) {
  previous = replace(edit @rooms[cell], room)
  for at in grid.sums_through[cell] {
    before = previous.as_term(grid.sums[at], cell)
    after = room.as_term(grid.sums[at], cell)
    edit slack = @slacks[at]
    slack.below += after.below - before.below
    slack.above += after.above - before.above
    if cell != grid.sums[at].total { slack.widest_part = max(slack.widest_part, room.width()) }
  }
}

fn Rooms.shrink(edit self, grid: Grid, cell: Size, room: Room) {
  if room == @rooms[cell] { return }
  @history.push((cell, @rooms[cell]))
  @set(grid, cell, room)
  for at in grid.sums_through[cell] {
    if not replace(edit @slacks[at].is_waiting, true) { @waiting.push_back(at) }
  }
}

// Returns false if that would leave the cell less room than it needs.
fn Rooms.narrow(edit self, grid: Grid, at: Size, cell: Size) -> Bool {
  sum = grid.sums[at]
  room = @slacks[at].narrow(@rooms[cell].as_term(sum, cell)).as_term(sum, cell)
  if min(room.below, room.above) < @needs[cell] { return false }
  @shrink(grid, cell, room)
  true
}

// One visit leaves nothing more for this sum to narrow, unless it stops at a cell that's in need.
fn Rooms.visit(edit self, grid: Grid, at: Size) -> Size? {
  sum = grid.sums[at]
  if not @narrow(grid, at, sum.total) { return sum.total }
  if not @slacks[at].may_narrow_a_part() { return none }

  var widest: i128 = 0
  for part in sum.parts {
    if not @narrow(grid, at, part) { return part }
    widest = max(widest, @rooms[part].width())
  }

  @slacks[at].widest_part = widest
  none
}

// If this would leave a cell with less room than it needs, it stops there and returns that cell.
pub fn Rooms.publish(edit self, grid: Grid, cells: [Size]) -> Size? {
  for cell in cells { @shrink(grid, cell, Room {}) }
  while @waiting.pop_front() is some(at) {
    squeezed = @visit(grid, at)
    @slacks[at].is_waiting = false
    if squeezed is not none { return squeezed }
  }

  none
}

pub fn Rooms.keep(edit self) { @history.clear() }

pub fn Rooms.undo(edit self, grid: Grid) {
  while @history.pop() is some((cell, room)) { @set(grid, cell, room) }
  while @waiting.pop_front() is some(at) { @slacks[at].is_waiting = false }
}

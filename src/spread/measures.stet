// Measures the run, the stack and the diagonal lines through one place.
part of spread

// How many tiles of its own lot lead up to a tile without a break, and how many follow it.
data Stretch { before: Size, after: Size }

fn Stretch.length(self) -> Int { @before + 1 + @after }

fn run_through(room: Room, layout: [LotId], at: Int) -> Stretch {
  require 0 <= at < layout.size
  claim if result.length() <= room.max_run { is_in_short_run(room, layout, at) }

  row_start = at - at % room.tiles_per_row
  var start = at, end = at + 1
  while start > row_start and layout[start - 1] == layout[at] { start -= 1 }
  while end < row_start + room.tiles_per_row and layout[end] == layout[at] { end += 1 }
  Stretch { before: at - start, after: end - at - 1 }
}

fn stack_through(room: Room, layout: [LotId], at: Int) -> Stretch {
  require 0 <= at < layout.size
  claim result.length() == whole_stack(room, layout, at)

  width = room.tiles_per_row
  var top = at, bottom = at, above = 0, below = 0
  while layout.get(top - width) == layout[at] {
    invariant 0 <= top < layout.size and layout[top] == layout[at]
    invariant stack_height(room, layout[..=at]) == stack_height(room, layout[..=top]) + above

    top -= width
    above += 1
  }

  while layout.get(bottom + width) == layout[at] {
    invariant 0 <= bottom < layout.size and layout[bottom] == layout[at]
    invariant whole_stack(room, layout, at)
      == above + 1 + below + stacked_below(room, layout, bottom)

    bottom += width
    below += 1
  }

  Stretch { before: above, after: below }
}

const harmless_line = 2  // This many tiles corner to corner don't look like a line.
const line_sight = 4     // How far along a diagonal to look, each way.

// By how many tiles the diagonal lines through a place would be too long, if it had this lot.
fn lining_up(job: Job, layout: [LotId], row: Int, column: Int, id: LotId) -> Int {
  // A lot with over a quarter of the tiles could only avoid lines by bunching up.
  if 4 * job.lots[id].tiles() > job.stock { return 0 }

  [-1, 1].sum(across => {
    length = 1
      + line_from(job.room, layout, row, column, -1, -across, id)
      + line_from(job.room, layout, row, column, 1, across, id)
    max(length - harmless_line, 0)
  })
}

// How many tiles of a lot follow a place, corner to corner in one direction.
fn line_from(
  room: Room,
  layout: [LotId],
  row: Int,
  column: Int,
  down: Int,
  across: Int,
  id: LotId,
) -> Int {
  for step in 1..=line_sight {
    (next_row, next_column) = (row + step * down, column + step * across)
    is_inside = 0 <= next_row < room.rows and 0 <= next_column < room.tiles_per_row
    if not is_inside or layout[next_row * room.tiles_per_row + next_column] != id {
      return step - 1
    }
  }

  line_sight
}

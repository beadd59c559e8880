// A plan in words, for the setter and the helper.
import unicode
import ./job { Room }
import ./lines { add_line, is_whole_lines, lines_of }
import ./plan { Plan }
import ./pulls { Pull }

const sequence_heading = "Box pull sequence (use up a lot's open box before its next one)"

// After a heading, there's a numbered line for each pull, in order, and nothing else.
pub spec fn lists_pulls(plan: Plan, lines: [List<u8>]) -> Bool {
  lines.size == plan.sequence.size + 1
    and lines[0] == sequence_heading
    and every at, pull in plan.sequence { tells_pull(plan, at + 1, pull, lines[at + 1]) }
}

// The line names the pull's lot and box, and its place as the map numbers it.
spec fn tells_pull(plan: Plan, number: Int, pull: Pull, line: [u8]) -> Bool {
  room = plan.job.room
  lot = plan.job.lots.get(pull.lot) else return false
  box = signed_decimal(number) + ". Lot " + lot.name + ", box " + signed_decimal(pull.box)
  if pull.place == plan.layout.size { return line == box + ": spare, not needed for the floor" }

  any row in 1..=room.rows {
    any tile in 1..=room.tiles_per_row {
      pull.place == place_of(room, row, tile)
        and line == box + ": open at row " + signed_decimal(row) + ", tile " + signed_decimal(tile)
    }
  }
}

// Where a tile is in a layout. The setter counts rows and tiles from 1.
spec fn place_of(room: Room, row: Int, tile: Int) -> Int {
  (row - 1) * room.tiles_per_row + tile - 1
}

// What the setter reads.
pub fn whole_plan(plan: Plan) -> Text {
  claim result.ends_with(pull_sequence(plan))

  row_map(plan) + "\n" + pull_sequence(plan)
}

fn row_map(plan: Plan) -> Text {
  width = plan.job.room.tiles_per_row
  var cells: List<List<Text>> = [
    List.filled_by(width + 1, at => if at == 0 { "Tile" } else { "{at}" }),
  ]
  for at, row in plan.layout.chunks(width) {
    label: List<Text> = ["Row {at + 1}"]
    cells.push(label + row.map(id => Text(plan.job.lots[id].name)))
  }

  "Row map (lay from row 1, each row from tile 1)\n" + unicode.format_table(cells, [])
}

// What the helper reads. It has to make sense without the map.
pub fn pull_sequence(plan: Plan) -> Text {
  claim is_whole_lines(result) and lists_pulls(plan, lines_of(result))

  var text = ""
  add_line(edit text, sequence_heading)
  for at, pull in plan.sequence {
    invariant is_whole_lines(text) and lines_of(text).size == at + 1
    invariant lines_of(text)[0] == sequence_heading
    invariant every done in 0..at {
      tells_pull(plan, done + 1, plan.sequence[done], lines_of(text)[done + 1])
    }

    add_line(edit text, pull_line(plan, at + 1, pull))
  }

  text
}

fn pull_line(plan: Plan, number: Int, pull: Pull) -> Text {
  proved require pull.place <= plan.layout.size
  claim tells_pull(plan, number, pull, result) and not result.has('\n')

  box = "{number}. Lot {plan.job.lots[pull.lot].name}, box {pull.box}"
  if pull.place == plan.layout.size { return "{box}: spare, not needed for the floor" }

  width = plan.job.room.tiles_per_row
  (row, tile) = (pull.place / width + 1, pull.place % width + 1)
  prove row <= plan.job.room.rows and pull.place == place_of(plan.job.room, row, tile)
  "{box}: open at row {row}, tile {tile}"
}

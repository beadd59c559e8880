// A plan in words, for the setter and the helper.
import unicode
import ./evenness
import ./job { LotId, Room }
import ./lines { add_line, add_word, is_whole_lines, lines_of }
import ./plan { Plan }
import ./pulls { Pull }

const map_heading = "Row map (lay from row 1, each row from tile 1)"
const sequence_heading = "Box pull sequence (use up a lot's open box before its next one)"

// The text is the map, a blank line and the pull sequence.
pub spec fn shows_plan(plan: Plan, text: [u8]) -> Bool {
  lines = lines_of(text)
  blank = plan.job.room.rows + 2
  is_whole_lines(text)
    and blank < lines.size
    and shows_layout(plan, lines[..blank])
    and lines[blank].is_empty()
    and lists_pulls(plan, lines[blank + 1..])
}

// After a heading and the tiles' numbers, there's a line for each row, in order, and nothing else.
spec fn shows_layout(plan: Plan, lines: [List<u8>]) -> Bool {
  lines.size == plan.job.room.rows + 2
    and lines[0] == map_heading
    and numbers_tiles(plan.job.room.tiles_per_row, lines[1].word_list())
    and every row in 1..=plan.job.room.rows {
      shows_row(plan, row, plan.job.room.tiles_per_row, lines[row + 1].word_list())
    }
}

spec fn numbers_tiles(tiles: Int, words: [List<u8>]) -> Bool {
  words.size == tiles + 1 and every at, word in words {
    word == if at == 0 { "Tile".bytes } else { signed_decimal(at) }
  }
}

// The words are "Row", its number, and the name of the lot in each of its first `tiles` places.
spec fn shows_row(plan: Plan, row: Int, tiles: Int, words: [List<u8>]) -> Bool {
  words.size == tiles + 2
    and words.first_items(2) == ["Row".bytes, signed_decimal(row)]
    and every tile in 1..=tiles {
      plan.layout.get(place_of(plan.job.room, row, tile)) is some(id)
        and words[tile + 1] == plan.job.lots[id].name
    }
}

// After a heading, there's a numbered line for each pull, in order, and nothing else.
pub spec fn lists_pulls(plan: Plan, lines: [List<u8>]) -> Bool {
  lines.size == plan.sequence.size + 1
    and lines[0] == sequence_heading
    and every at, pull in plan.sequence { tells_pull(plan, at + 1, pull, lines[at + 1]) }
}

// The line names the pull's lot and box, and its place as the map numbers it.
spec fn tells_pull(plan: Plan, number: Int, pull: Pull, line: [u8]) -> Bool {
  room = plan.job.room
  lot = plan.job.lots.get(pull.lot) else return false
  box = signed_decimal(number) + ". Lot " + lot.name + ", box " + signed_decimal(pull.box)
  if pull.place == plan.layout.size { return line == box + ": spare, not needed for the floor" }

  any row in 1..=room.rows {
    any tile in 1..=room.tiles_per_row {
      pull.place == place_of(room, row, tile)
        and line == box + ": open at row " + signed_decimal(row) + ", tile " + signed_decimal(tile)
    }
  }
}

// Where a tile is in a layout. The setter counts rows and tiles from 1.
spec fn place_of(room: Room, row: Int, tile: Int) -> Int {
  (row - 1) * room.tiles_per_row + tile - 1
}

// There's a line for each lot that's uneven on the plan's floor, in the order given, and no other.
pub spec fn warns_of_bands(plan: Plan, text: [u8]) -> Bool {
  uneven = evenness.uneven_among(plan.job.room, plan.layout, plan.job.lots.size)
  lines = lines_of(text)
  is_whole_lines(text)
    and lines.size == uneven.size
    and every at, id in uneven { warns_of(plan, id, lines[at]) }
}

spec fn warns_of(plan: Plan, id: Int, line: [u8]) -> Bool {
  lot = plan.job.lots.get(id) else return false
  line == "dyelot: lot ".bytes + lot.name + " is uneven, and may show as a band"
}

// What the setter reads.
pub fn whole_plan(plan: Plan) -> Text {
  claim shows_plan(plan, result)
  claim result.ends_with(pull_sequence(plan))

  var text = row_map(plan)
  add_line(edit text, "")
  sequence = pull_sequence(plan)
  proof lines.lines_join(text, sequence)
  text + sequence
}

fn row_map(plan: Plan) -> Text {
  claim is_whole_lines(result) and shows_layout(plan, lines_of(result))

  columns = Columns(plan)
  var text = ""
  add_line(edit text, map_heading)
  add_line(edit text, number_line(plan, columns))
  for done in 0..plan.job.room.rows {
    invariant is_whole_lines(text) and lines_of(text).size == done + 2

    add_line(edit text, row_line(plan, columns, done + 1))
  }

  text
}

const gap = 2  // The spaces between two columns.

// How wide the parts of the map are on a terminal.
type Columns {
  label: Int,
  tiles: List<Int>,  // For each position in a row, the widest of its number and its names.
  names: List<Int>,  // For each lot.
}

fn Columns.new(plan: Plan) -> Columns {
  names = plan.job.lots.map(lot => unicode.display_width(lot.name))
  var tiles = List.filled_by(plan.job.room.tiles_per_row, at => Int("{at + 1}".size))
  for row in plan.layout.chunks(plan.job.room.tiles_per_row) {
    for at, id in row { tiles[at] = max(tiles[at], names[id]) }
  }

  Columns { label: "Row {plan.job.room.rows}".size, tiles, names }
}

fn number_line(plan: Plan, columns: Columns) -> Text {
  claim numbers_tiles(plan.job.room.tiles_per_row, result.word_list()) and not result.has('\n')

  var line = "Tile"
  var spaces = columns.label - line.size + gap
  for at in 0..plan.job.room.tiles_per_row {
    number = "{at + 1}"
    add_word(edit line, spaces, number)
    spaces = columns.tiles[at] - number.size + gap
  }

  line
}

fn row_line(plan: Plan, columns: Columns, row: Int) -> Text {
  claim shows_row(plan, row, plan.job.room.tiles_per_row, result.word_list())
    and not result.has('\n')

  width = plan.job.room.tiles_per_row
  var line = "Row"
  add_word(edit line, 1, "{row}")
  var spaces = columns.label - line.size + gap
  for at, id in plan.layout[(row - 1) * width..row * width] {
    invariant shows_row(plan, row, at, line.word_list()) and not line.has('\n')

    add_word(edit line, spaces, plan.job.lots[id].name)
    spaces = columns.tiles[at] - columns.names[id] + gap
  }

  line
}

// What the helper reads. It has to make sense without the map.
pub fn pull_sequence(plan: Plan) -> Text {
  claim is_whole_lines(result) and lists_pulls(plan, lines_of(result))

  var text = ""
  add_line(edit text, sequence_heading)
  for at, pull in plan.sequence {
    invariant is_whole_lines(text) and lines_of(text).size == at + 1

    add_line(edit text, pull_line(plan, at + 1, pull))
  }

  text
}

fn pull_line(plan: Plan, number: Int, pull: Pull) -> Text {
  proved require pull.place <= plan.layout.size
  claim tells_pull(plan, number, pull, result) and not result.has('\n')

  box = "{number}. Lot {plan.job.lots[pull.lot].name}, box {pull.box}"
  if pull.place == plan.layout.size { return "{box}: spare, not needed for the floor" }

  width = plan.job.room.tiles_per_row
  (row, tile) = (pull.place / width + 1, pull.place % width + 1)
  "{box}: open at row {row}, tile {tile}"
}

pub fn warnings(plan: Plan) -> Text {
  claim warns_of_bands(plan, result)

  var text = ""
  for at, id in plan.uneven_lots {
    invariant is_whole_lines(text) and lines_of(text).size == at

    add_line(edit text, warning_line(plan, id))
  }

  text
}

fn warning_line(plan: Plan, id: LotId) -> Text {
  claim warns_of(plan, id, result) and not result.has('\n')

  "dyelot: lot {plan.job.lots[id].name} is uneven, and may show as a band"
}

// The setter's job: the room, and the lots of tile that were bought for it.
import unicode

// Shares are compared exactly, by multiplying two numbers of tiles, and that has to fit in an Int.
pub const max_tiles = 1_000_000_000

pub type Count = Int where 1 <= it <= max_tiles

pub data Room {
  rows: Count,
  tiles_per_row: Count,
  max_run: Count,  // The most consecutive tiles that one lot may fill in a row.
}

pub fn Room.area(self) -> Int { @rows * @tiles_per_row }

pub data Lot { name: Text, boxes: Count, tiles_per_box: Count }

pub fn Lot.tiles(self) -> Int { @boxes * @tiles_per_box }

// A lot is referred to by its index in a job's `lots`.
pub type LotId = Size

pub type Job {
  pub readonly room: Room,
  pub readonly lots: List<Lot>,
  pub readonly stock: Count,  // The tiles in all of the boxes.
}
  claim @stock == @lots.sum(lot => lot.boxes * lot.tiles_per_box)

pub type BadJob =
  | malformed_lot(Text)
  | bad_count(Text)
  | bad_name(Text)
  | repeated_name(Text)
  | too_many_tiles
  | too_few_tiles(needed: Int, stock: Int)

pub fn BadJob.message(self) -> Text {
  limit = max_tiles.with_commas()
  match self {
    :malformed_lot(text) => "\"{text}\" isn't a lot: write NAME:BOXESxTILES, as in A:4x10"
    :bad_count(text) => "\"{text}\": boxes and tiles per box are whole numbers from 1 to {limit}"
    :bad_name(text) => "\"{text}\": a lot needs a name, with no spaces or invisible characters"
    :repeated_name(name) => "lot {name} is given twice"
    :too_many_tiles => "the boxes hold more than {limit} tiles"
    :too_few_tiles(needed, stock) =>
      "the room needs {needed.with_noun("tile", "tiles")}, but the boxes hold only {stock}"
  }
}

pub fn Job.new(room: Room, take lots: List<Lot>) -> Job {
  claim if succeeds { result.room == room and result.lots == old lots }

  var names = Set<Text>(), stock = 0
  for lot in lots {
    key = unicode.name_key(lot.name)
    if names.has(key) { fail BadJob.repeated_name(lot.name) }
    names.add(key)

    if lot.tiles() > max_tiles - stock { fail BadJob.too_many_tiles }
    stock += lot.tiles()
  }

  if stock < room.area() { fail BadJob.too_few_tiles(needed: room.area(), stock: stock) }
  Job { room, lots, stock }
}

// Reads a lot such as "A:4x10", which is 4 boxes of 10 tiles.
pub fn parse_lot(text: Str) -> Lot {
  (name, some(amounts)) = text.cut_last(':') else fail BadJob.malformed_lot(text)
  (boxes, some(tiles)) = amounts.cut('x') else fail BadJob.malformed_lot(text)
  if name.is_empty() or not name.chars.all(c => is_visible(c)) { fail BadJob.bad_name(text) }

  Lot {
    name,
    boxes: parse_count(boxes) else fail BadJob.bad_count(text),
    tiles_per_box: parse_count(tiles) else fail BadJob.bad_count(text),
  }
}

// The row map separates names by spaces, so each has to look like one word.
fn is_visible(c: Char) -> Bool {
  unicode.is_printable(c) and not c.is_space() and not unicode.is_default_ignorable(c)
}

fn parse_count(digits: Str) -> Count? { Count.of(try digits.parse_digits(10)) }

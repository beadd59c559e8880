// The setter's job: the room, and the lots of tile that were bought for it.
import unicode

// Shares are compared exactly, by multiplying two numbers of tiles, and that has to fit in an Int.
pub const max_tiles = 1_000_000_000

pub type Count = Int where 1 <= it <= max_tiles

// How many tiles of each lot to keep back for repairs.
pub type Keep = Int where 0 <= it <= max_tiles

pub data Room {
  rows: Count,
  tiles_per_row: Count,
  max_run: Count,    // The most consecutive tiles that one lot may fill in a row.
  max_stack: Count,  // The most consecutive rows in which the main lot may fill one position.
}

pub fn Room.area(self) -> Int { @rows * @tiles_per_row }

// The row map separates names by spaces, so each has to be one word, and look like one.
pub type Name = Text where is_word(it), it.chars.all(c => is_visible(c))

pub data Lot { name: Name, boxes: Count, tiles_per_box: Count }

pub fn Lot.tiles(self) -> Int { @boxes * @tiles_per_box }

// The most tiles of a lot that may be laid.
pub fn Lot.usable(self, keep: Keep) -> Int { max(@tiles() - keep, 0) }

// A lot is referred to by its index in a job's `lots`.
pub type LotId = Size

pub type Job {
  pub readonly room: Room,
  pub readonly lots: List<Lot>,
  pub readonly keep: Keep,
  pub readonly stock: Count,  // The tiles in all of the boxes, including those that are kept.
}
  claim @stock == @lots.sum(lot => lot.boxes * lot.tiles_per_box)
  claim @stock >= @room.rows * @room.tiles_per_row
  claim @lots.sum(lot => max(lot.boxes * lot.tiles_per_box - @keep, 0))
    >= @room.rows * @room.tiles_per_row
  claim @lots.all_distinct(lot => lot.name)  // So a name on the map stands for just one lot.

// The main lot is the one with more than half of the stock. A job needn't have one.
pub fn Job.is_main(self, id: LotId) -> Bool { 2 * @lots[id].tiles() > @stock }

pub fn Job.main_lot(self) -> LotId? {
  claim (result is none) == every lot in @lots { 2 * lot.boxes * lot.tiles_per_box <= @stock }
  claim if result is some(id) { @is_main(id) }

  @lots.find_where(lot => 2 * lot.tiles() > @stock)
}

// The main lot, if it may fill the same position in adjacent rows.
pub fn Job.stacking_lot(self) -> LotId? {
  if @room.max_stack > 1 { @main_lot() } else { none }
}

// A job's ratio is its main lot's tiles divided by all the others', rounded up.
pub spec fn has_ratio(job: Job, ratio: Int) -> Bool {
  any lot in job.lots {
    others = job.stock - lot.boxes * lot.tiles_per_box
    lot.boxes * lot.tiles_per_box > others
      and (ratio - 1) * others < lot.boxes * lot.tiles_per_box <= ratio * others
  }
}

// There's none without a main lot, or without another lot.
pub fn Job.ratio(self) -> Count? {
  claim every ratio: Int { (result == ratio) == has_ratio(self, ratio) }

  tiles = @lots[try @main_lot()].tiles()
  if tiles == @stock { return none }
  tiles.ceil_div(@stock - tiles)
}

// The most consecutive rows in which a lot may fill one position.
pub fn Job.max_stack_of(self, id: LotId) -> Count {
  if @is_main(id) { @room.max_stack } else { 1 }
}

pub type BadJob =
  | malformed_lot(Text)
  | several_lots(Text)
  | bad_count(Text)
  | bad_name(Text)
  | repeated_name(Text)
  | too_many_tiles
  | too_few_tiles(needed: Int, stock: Int)
  | too_few_left(needed: Int, left: Int, keep: Keep)

pub fn BadJob.message(self) -> Text {
  limit = max_tiles.with_commas()
  match self {
    :malformed_lot(text) => "\"{text}\" isn't a lot: write NAME:BOXESxTILES, as in A:4x10"
    :several_lots(text) => "\"{text}\" looks like several lots: separate them, as in A:4x10 B:3x10"
    :bad_count(text) => "\"{text}\": boxes and tiles per box are whole numbers from 1 to {limit}"
    :bad_name(text) => "\"{text}\": a lot needs a name, with no spaces or invisible characters"
    :repeated_name(name) => "lot {name} is given twice"
    :too_many_tiles => "the boxes hold more than {limit} tiles"
    :too_few_tiles(needed, stock) =>
      "the room needs {needed.with_noun("tile", "tiles")}, but the boxes hold only {stock}"
    :too_few_left(needed, left, keep) => "the room needs {needed.with_noun("tile", "tiles")}, "
      + "but only {left} {if left == 1 { "is" } else { "are" }} left "
      + "after keeping {keep} of each lot"
  }
}

pub fn Job.new(room: Room, take lots: List<Lot>, keep: Keep = 0) -> Job {
  claim if succeeds {
    result.room == room and result.lots == old lots and result.keep == keep
  }

  claim if fails :too_few_tiles(_, _) {
    (old lots).sum(lot => lot.boxes * lot.tiles_per_box) < room.rows * room.tiles_per_row
  }

  claim if fails :too_few_left(_, _, _) {
    (old lots).sum(lot => max(lot.boxes * lot.tiles_per_box - keep, 0))
      < room.rows * room.tiles_per_row
      <= (old lots).sum(lot => lot.boxes * lot.tiles_per_box)
  }

  var names = Set<Text>(), stock = 0
  for at, lot in lots {
    invariant every earlier in 0..at { names.has(unicode.name_key(lots[earlier].name)) }
    invariant lots[..at].all_distinct(each => each.name)

    key = unicode.name_key(lot.name)
    if names.has(key) { fail BadJob.repeated_name(lot.name) }
    names.add(key)

    if lot.tiles() > max_tiles - stock { fail BadJob.too_many_tiles }
    stock += lot.tiles()
  }

  if stock < room.area() { fail BadJob.too_few_tiles(needed: room.area(), stock: stock) }

  left = lots.sum(lot => lot.usable(keep))
  if left < room.area() {
    fail BadJob.too_few_left(needed: room.area(), left: left, keep: keep)
  }

  Job { room, lots, keep, stock }
}

// The same job, with other limits on its runs and stacks.
pub fn Job.with_limits(self, max_run: Count, max_stack: Count) -> Job {
  claim result.lots == @lots
    and result.keep == @keep
    and result.room.rows == @room.rows
    and result.room.tiles_per_row == @room.tiles_per_row
  claim result.room.max_run == max_run and result.room.max_stack == max_stack
  claim result.stock == @stock

  Job { ..self, room: Room { ..@room, max_run, max_stack } }
}

// The same job, with no tiles kept.
pub fn Job.keeping_none(self) -> Job {
  claim result.lots == @lots and result.room == @room and result.keep == 0

  Job { ..self, keep: 0 }
}

// The text is the lot's name, a colon, its number of boxes, an x, and the tiles in each box.
pub spec fn spells_lot(text: [u8], lot: Lot) -> Bool {
  amounts = text.strip_prefix(lot.name.bytes + ":") else return false
  (boxes, some(tiles)) = amounts.cut('x') else return false
  boxes.parse_digits(10) == lot.boxes and tiles.parse_digits(10) == lot.tiles_per_box
}

// Reads a lot such as "A:4x10", which is 4 boxes of 10 tiles.
pub fn parse_lot(text: Str) -> Lot {
  claim if succeeds { spells_lot(text, result) }

  (name, some(amounts)) = text.cut_last(':') else fail BadJob.malformed_lot(text)
  (boxes, some(tiles)) = amounts.cut('x') else fail BadJob.malformed_lot(text)
  if has_amounts(name) { fail BadJob.several_lots(text) }

  Lot {
    name: Name.of(name) else fail BadJob.bad_name(text),
    boxes: parse_count(boxes) else fail BadJob.bad_count(text),
    tiles_per_box: parse_count(tiles) else fail BadJob.bad_count(text),
  }
}

// Whether a colon anywhere in the text is followed by something like 4x10.
fn has_amounts(text: Str) -> Bool {
  text.split(':').list()[1..].any(part => {
    (boxes, some(tiles)) = part.cut('x') else return false
    parse_count(boxes) is not none and tiles.get(0) is some('0'..='9')
  })
}

fn is_word(text: Str) -> Bool {
  not text.is_empty() and text.bytes.all(byte => not byte.is_space())
}

// These are drawn as nothing, though Unicode counts them as neither spaces nor ignorable. They're
// blanks in Braille, hieroglyphs, Khitan and music.
const blanks = ['\u{2800}', '\u{13441}', '\u{13442}', '\u{16fe4}', '\u{1d159}']

fn is_visible(c: Char) -> Bool {
  unicode.is_printable(c)
    and not c.is_space()
    and not unicode.is_default_ignorable(c)
    and not blanks.has(c)
}

fn parse_count(digits: Str) -> Count? { Count.of(try digits.parse_digits(10)) }

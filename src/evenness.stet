// Whether a lot is spread evenly enough not to show as a band. No job is refused for that.
import ./drift
import ./job { Job, LotId, Room }
import ./rules { row_counts, tiles_of }

pub spec fn is_even(room: Room, layout: [LotId], id: Int) -> Bool {
  laid = tiles_of(id, layout)
  is_level(row_counts(room, layout, id), laid) and is_level(column_counts(room, layout, id), laid)
}

// The count in any run of these rows or columns is off an even part of the laid tiles by at most a
// tenth of those tiles, plus three. To keep that whole, it's multiplied by ten times their number.
spec fn is_level(counts: [Int], laid: Int) -> Bool {
  every end in 0..=counts.size {
    every start in 0..=end {
      10 * (counts[start..end].sum() * counts.size - (end - start) * laid).abs()
        <= (laid + 30) * counts.size
    }
  }
}

spec fn column_counts(room: Room, layout: [LotId], id: Int) -> List<Int> {
  range_list(0, room.tiles_per_row).map(column => in_column(room, layout, id, column, room.rows))
}

// How many of the first rows have the lot in this column.
spec fn in_column(room: Room, layout: [LotId], id: Int, column: Int, rows: Int) -> Int {
  range_list(0, rows).count(row => layout.get(row * room.tiles_per_row + column) == id)
}

// Each of the first `lots` lots that isn't even, in the order given.
pub spec fn uneven_among(room: Room, layout: [LotId], lots: Int) -> List<Int> {
  range_list(0, lots).filter(id => not is_even(room, layout, id))
}

pub fn uneven_lots(job: Job, layout: [LotId]) -> List<LotId> {
  require layout.size == job.room.area()
  claim result == uneven_among(job.room, layout, job.lots.size)

  var uneven = List<LotId>()
  for id in 0..job.lots.size {
    if not check(job.room, layout, id) { uneven.push(id) }
  }

  uneven
}

fn check(room: Room, layout: [LotId], id: LotId) -> Bool {
  require layout.size == room.area()
  claim result == is_even(room, layout, id)

  Tally(room, layout, id).unevenness() == 0
}

// How many tiles of one lot a floor has.
pub data Tally { laid: Int, by_row: List<Int>, by_column: List<Int> }

pub fn Tally.new(room: Room, layout: [LotId], id: LotId) -> Tally {
  require layout.size == room.area()
  claim result.laid == tiles_of(id, layout)
  claim result.by_row == row_counts(room, layout, id)
  claim result.by_column == column_counts(room, layout, id)

  Tally {
    laid: layout.count(tile => tile == id),
    by_row: rules.count_by_row(room, layout, id),
    by_column: List.filled_by(
      room.tiles_per_row,
      column => count_in_column(room, layout, id, column),
    ),
  }
}

fn count_in_column(room: Room, layout: [LotId], id: LotId, column: Int) -> Int {
  claim result == in_column(room, layout, id, column, room.rows)

  var count = 0
  for row in 0..room.rows {
    if layout[row * room.tiles_per_row + column] == id { count += 1 }
  }

  count
}

pub fn Tally.add(edit self, row: Int, column: Int, tiles: Int) {
  @laid += tiles
  @by_row[row] += tiles
  @by_column[column] += tiles
}

// By how many tiles the lot's worst run of rows and its worst run of columns miss being even. To
// keep that whole, it's multiplied by the area.
pub fn Tally.unevenness(self) -> Int {
  require @laid >= 0, @by_row.size > 0, @by_column.size > 0
  claim (result == 0) == (is_level(@by_row, @laid) and is_level(@by_column, @laid))

  overshoot(@by_row, @laid) * @by_column.size + overshoot(@by_column, @laid) * @by_row.size
}

fn overshoot(counts: [Int], laid: Int) -> Int {
  require laid >= 0
  claim result >= 0 and (result == 0) == is_level(counts, laid)

  max(drift.worst_run(counts, counts.size, laid) - (laid + 30) * counts.size / 10, 0)
}

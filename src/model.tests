// A slow, plain model of the rules, which calls none of the code that it checks.
import ./job { Job, LotId }

pub fn is_over_half(job: Job, id: Int) -> Bool {
  tiles = job.lots.map(lot => lot.boxes * lot.tiles_per_box)
  tiles[id] > tiles.sum() - tiles[id]
}

// The largest lot's tiles divided by all the others', rounded up.
pub fn main_ratio(job: Job) -> Int {
  tiles = job.lots.map(lot => lot.boxes * lot.tiles_per_box)
  most = tiles.max() else panic("a job has a lot")
  most.ceil_div(tiles.sum() - most)
}

// Whether these first tiles of a floor break none of the spec's rules so far.
pub fn obeys_spec(job: Job, tiles: [LotId]) -> Bool {
  rows = tiles.chunks(job.room.tiles_per_row).map(row => copy row)
  for r, row in rows {
    var run = 0
    for position, tile in row {
      run = if position > 0 and row[position - 1] == tile { run + 1 } else { 1 }
      if run > job.room.max_run { return false }

      var stack = 1
      while stack <= r and rows[r - stack][position] == tile { stack += 1 }
      if stack > 1 and (stack > job.room.max_stack or not is_over_half(job, tile)) { return false }
    }
  }

  whole_rows = tiles.size / job.room.tiles_per_row
  all_tiles = job.lots.sum(lot => lot.boxes * lot.tiles_per_box)
  for id, lot in job.lots {
    own_tiles = lot.boxes * lot.tiles_per_box
    left = own_tiles - tiles.count(tile => tile == id)
    if left < job.keep and left != own_tiles { return false }
    for first in 0..whole_rows {
      var count = 0, places = 0
      for row in rows[first..whole_rows] {
        count += row.count(tile => tile == id)
        places += row.size
        if (count - lot.tiles_per_box) * all_tiles > places * own_tiles { return false }
        if (count + lot.tiles_per_box) * all_tiles < places * own_tiles { return false }
      }
    }
  }

  true
}

// Tries every way to finish the floor, and returns a good layout if there is one.
pub fn any_good_layout(job: Job, tiles: [LotId] = []) -> List<LotId>? {
  if not obeys_spec(job, tiles) { return none }
  if tiles.size == job.room.rows * job.room.tiles_per_row { return copy tiles }
  for id in 0..job.lots.size {
    if any_good_layout(job, tiles + [id]) is some(layout) { return layout }
  }

  none
}

// A lot's count at each position in a row, over all of the rows.
pub fn column_counts(job: Job, layout: [LotId], id: Int) -> List<Int> {
  rows = layout.chunks(job.room.tiles_per_row).map(row => copy row)
  List.filled_by(job.room.tiles_per_row, column => rows.count(row => row[column] == id))
}

// In any run of these rows or columns, a lot's count is off an even part of its laid tiles by at
// most a tenth of those tiles, plus three.
fn are_even_counts(counts: [Int]) -> Bool {
  laid = counts.sum()
  for start in 0..counts.size {
    var count = 0
    for last in start..counts.size {
      count += counts[last]

      // These are in tenths of a tile, multiplied by the number of rows or columns.
      off = 10 * count * counts.size - 10 * laid * (last - start + 1)
      if off.abs() > laid * counts.size + 30 * counts.size { return false }
    }
  }

  true
}

pub fn is_even_across(job: Job, layout: [LotId], id: Int) -> Bool {
  are_even_counts(column_counts(job, layout, id))
}

pub fn is_even_lot(job: Job, layout: [LotId], id: Int) -> Bool {
  row_counts = layout.chunks(job.room.tiles_per_row).map(row => row.count(tile => tile == id))
  is_even_across(job, layout, id) and are_even_counts(row_counts)
}

pub fn is_even_floor(job: Job, layout: [LotId]) -> Bool {
  List.filled_by(job.lots.size, id => id).all(id => is_even_lot(job, layout, id))
}

// What makes a layout good, in the spec's words, and a quick check that's proved to agree.
//
// A layout lists the lot of each tile in the order of laying: row by row, from left to right.
import ./drift
import ./job { Job, Lot, LotId, Room }

// Every place gets one tile from a lot of this job, and no lot gives more than its boxes hold.
pub spec fn covers_floor(job: Job, layout: [LotId]) -> Bool {
  layout.size == job.room.rows * job.room.tiles_per_row
    and every tile in layout { tile < job.lots.size }
    and every id, lot in job.lots { tiles_of(id, layout) <= lot.boxes * lot.tiles_per_box }
}

// Each lot is left with as many tiles as the setter asked to keep, or all of them if it has fewer.
pub spec fn leaves_kept_tiles(job: Job, layout: [LotId]) -> Bool {
  every id, lot in job.lots {
    lot.boxes * lot.tiles_per_box - tiles_of(id, layout)
      >= min(job.keep, lot.boxes * lot.tiles_per_box)
  }
}

// Wherever a row has space for a run that's one too long, some tile of it is from another lot.
pub spec fn has_no_long_run(room: Room, layout: [LotId]) -> Bool {
  every last in 0..layout.size {
    if last % room.tiles_per_row >= room.max_run {
      any other in last - room.max_run..last { layout[other] != layout[last] }
    }
  }
}

// No lot fills the same position in more consecutive rows than it may.
pub spec fn has_no_tall_stack(job: Job, layout: [LotId]) -> Bool {
  every at, tile in layout {
    stack_height(job.room, layout[..=at]) <= stack_limit(job, tile)
  }
}

// In how many consecutive rows, ending with its own, the last tile's lot fills that position.
pub spec fn stack_height(room: Room, tiles: [LotId]) -> Int {
  claim result >= 1

  above = tiles.size - 1 - room.tiles_per_row
  if above < 0 or tiles[above] != tiles[tiles.size - 1] { return 1 }
  stack_height(room, tiles[..=above]) + 1
}

// Only a lot with more than half of all the tiles may fill the same position in adjacent rows.
pub spec fn stack_limit(job: Job, id: Int) -> Int {
  lot = job.lots.get(id) else return 1
  if 2 * lot.boxes * lot.tiles_per_box > job.stock { job.room.max_stack } else { 1 }
}

// In any run of rows, each lot's count is within one box of its share.
pub spec fn keeps_shares(job: Job, layout: [LotId]) -> Bool {
  every id in 0..job.lots.size { keeps_share(job, layout, id) }
}

spec fn keeps_share(job: Job, layout: [LotId], id: Int) -> Bool {
  lot = job.lots.get(id) else return false
  every end in 0..=job.room.rows {
    every start in 0..=end {
      excess(job, lot, id, rows_of(job.room, layout, start, end)).abs()
        <= lot.tiles_per_box * job.stock
    }
  }
}

// How far a lot's count among some tiles is above its share of them. To keep it whole, it's
// multiplied by the stock.
pub spec fn excess(job: Job, lot: Lot, id: Int, tiles: [LotId]) -> Int {
  tiles_of(id, tiles) * job.stock - tiles.size * lot.boxes * lot.tiles_per_box
}

pub spec fn rows_of(room: Room, layout: [LotId], start: Int, end: Int) -> [LotId] {
  layout.slice(start * room.tiles_per_row, end * room.tiles_per_row) else []
}

pub spec fn tiles_of(id: Int, tiles: [LotId]) -> Int { tiles.count(tile => tile == id) }

pub spec fn row_counts(room: Room, layout: [LotId], id: Int) -> List<Int> {
  range_list(0, room.rows).map(row => tiles_of(id, rows_of(room, layout, row, row + 1)))
}

pub spec fn is_blended(job: Job, layout: [LotId]) -> Bool {
  covers_floor(job, layout)
    and leaves_kept_tiles(job, layout)
    and has_no_long_run(job.room, layout)
    and has_no_tall_stack(job, layout)
    and keeps_shares(job, layout)
}

// No way of laying the floor keeps the rules.
pub spec fn is_impossible(job: Job) -> Bool {
  every layout: List<LotId> { not is_blended(job, layout) }
}

pub fn check(job: Job, layout: [LotId]) -> Bool {
  claim result == is_blended(job, layout)

  check_cover(job, layout)
    and check_runs(job.room, layout)
    and check_stacks(job, layout)
    and check_shares(job, layout)
}

fn check_cover(job: Job, layout: [LotId]) -> Bool {
  claim result == (covers_floor(job, layout) and leaves_kept_tiles(job, layout))

  if layout.size != job.room.area() or layout.any(tile => tile >= job.lots.size) { return false }
  for id, lot in job.lots {
    if layout.count(tile => tile == id) > lot.usable(job.keep) { return false }
  }

  true
}

fn check_runs(room: Room, layout: [LotId]) -> Bool {
  claim result == has_no_long_run(room, layout)

  var start = 0  // Where the latest stretch of one lot began, which may be in an earlier row.
  for last, tile in layout {
    invariant 0 <= start <= max(last - 1, 0)
    invariant every other in start..last { layout[other] == layout[start] }
    invariant start == 0 or layout[start - 1] != layout[start]

    if tile != layout[start] { start = last }
    if min(last - start, last % room.tiles_per_row) >= room.max_run { return false }
  }

  true
}

fn check_stacks(job: Job, layout: [LotId]) -> Bool {
  claim result == has_no_tall_stack(job, layout)

  var heights = List<u32>()
  for at, tile in layout {
    invariant heights.size == at
    invariant every done, height in heights {
      height == stack_height(job.room, layout[..=done]) and height <= stack_limit(job, layout[done])
    }

    above = at - job.room.tiles_per_row
    height: u32 = if layout.get(above) == tile { heights[above] + 1 } else { 1 }
    if height > job.max_stack_of(tile) { return false }
    heights.push(height)
  }

  true
}

fn check_shares(job: Job, layout: [LotId]) -> Bool {
  require layout.size == job.room.area()
  claim result == keeps_shares(job, layout)

  for id in 0..job.lots.size {
    if not check_share(job, layout, id) { return false }
  }

  true
}

fn check_share(job: Job, layout: [LotId], id: LotId) -> Bool {
  require layout.size == job.room.area(), id < job.lots.size
  claim result == keeps_share(job, layout, id)

  lot = job.lots[id]
  by_row = count_by_row(job.room, layout, id)
  prove every end in 0..=job.room.rows {
    every start in 0..=end {
      excess(job, lot, id, rows_of(job.room, layout, start, end))
        == drift.surplus(by_row, job.stock, job.room.tiles_per_row * lot.tiles(), start, end)
    }
  } by {
    rows_add_up(job.room, layout, id, start, end)
  }

  is_within_a_box(job, lot, by_row)
}

// Whether a lot with these counts in its rows is within a box of its share of every run of them.
pub fn is_within_a_box(job: Job, lot: Lot, by_row: [Int]) -> Bool {
  drift.worst_run(by_row, job.stock, job.room.tiles_per_row * lot.tiles())
    <= lot.tiles_per_box * job.stock
}

pub fn count_by_row(room: Room, layout: [LotId], id: LotId) -> List<Int> {
  require layout.size == room.area()
  claim result == row_counts(room, layout, id)

  width = room.tiles_per_row
  List.filled_by(room.rows, row => layout[row * width..(row + 1) * width].count(tile => tile == id))
}

proof fn rows_add_up(room: Room, layout: [LotId], id: Int, start: Int, end: Int) {
  require layout.size == room.rows * room.tiles_per_row, 0 <= start <= end <= room.rows
  claim row_counts(room, layout, id)[start..end].sum()
    == tiles_of(id, rows_of(room, layout, start, end))
  decreases end

  if start < end { rows_add_up(room, layout, id, start, end - 1) }
}

// Whichever tile of a good floor cracks, its own lot has as many left as the setter asked to keep.
pub proof fn any_tile_can_be_replaced(job: Job, layout: [LotId], at: Int) {
  require is_blended(job, layout), 0 <= at < layout.size

  spec lot = job.lots[layout[at]]
  claim layout.count(tile => tile == layout[at]) + job.keep <= lot.boxes * lot.tiles_per_box
  claim lot.boxes * lot.tiles_per_box > job.keep
}

// A good floor is still good if the limits are loosened.
pub proof fn keeps_looser_limits(tight: Job, loose: Job, layout: [LotId]) {
  require tight.lots == loose.lots, tight.keep == loose.keep
  require tight.room.rows == loose.room.rows, tight.room.tiles_per_row == loose.room.tiles_per_row
  require tight.room.max_run <= loose.room.max_run, tight.room.max_stack <= loose.room.max_stack
  require is_blended(tight, layout)
  claim is_blended(loose, layout)
}

// Whatever a good floor has at one position in several consecutive rows is the main lot, and those
// are no more rows than the setter allowed.
pub proof fn only_the_main_lot_stacks(job: Job, layout: [LotId], last: Int, rows: Int) {
  spec width = job.room.tiles_per_row

  require is_blended(job, layout), 2 <= rows, (rows - 1) * width <= last < layout.size
  require every up in 0..rows { layout[last - up * width] == layout[last] }

  spec lot = job.lots[layout[last]]
  claim rows <= job.room.max_stack
  claim 2 * lot.boxes * lot.tiles_per_box > job.lots.sum(each => each.boxes * each.tiles_per_box)

  stack_is_counted(job.room, layout, last, rows)
}

proof fn stack_is_counted(room: Room, layout: [LotId], last: Int, rows: Int) {
  spec width = room.tiles_per_row

  require 1 <= rows, (rows - 1) * width <= last < layout.size
  require every up in 0..rows { layout[last - up * width] == layout[last] }

  claim stack_height(room, layout[..=last])
    >= rows - 1 + stack_height(room, layout[..=last - (rows - 1) * width])

  decreases rows

  if rows > 1 { stack_is_counted(room, layout, last, rows - 1) }
}

// Why each bound in count_ranges.stet follows from the rules.
part of count_ranges

// A lot's count in the run of `rows` rows that begins at row `start`.
spec fn in_run(room: Room, layout: [LotId], id: Int, start: Int, rows: Int) -> Int {
  tiles_of(id, rows_of(room, layout, start, start + rows))
}

// In a good layout, no run of this many rows has more of the lot.
spec fn at_most(job: Job, rows: Int, id: Int, most: Int) -> Bool {
  every layout: List<LotId> {
    every start in 0..=job.room.rows - rows {
      if is_blended(job, layout) { in_run(job.room, layout, id, start, rows) <= most }
    }
  }
}

// In a good layout, no run of this many rows has less of the lot.
spec fn at_least(job: Job, rows: Int, id: Int, least: Int) -> Bool {
  every layout: List<LotId> {
    every start in 0..=job.room.rows - rows {
      if is_blended(job, layout) { in_run(job.room, layout, id, start, rows) >= least }
    }
  }
}

spec fn bounds_runs(job: Job, rows: Int, ranges: [Range]) -> Bool {
  ranges.size == job.lots.size and every id, range in ranges {
    at_least(job, rows, id, range.least) and at_most(job, rows, id, range.most)
  }
}

proof fn whole_floor_is_a_run(job: Job, ranges: [Range]) {
  require bounds_runs(job, job.room.rows, ranges)
  claim bounds_floor(job, ranges)
}

proof fn stock_is_bound(job: Job, rows: Int, id: Int) {
  require 0 <= id < job.lots.size, 0 <= rows
  claim at_most(job, rows, id, job.lots[id].usable(job.keep))
}

proof fn share_is_bound(job: Job, rows: Int, id: Int, range: Range) {
  require 0 <= id < job.lots.size, 0 <= rows
  require is_near_share(job, job.lots[id], rows * job.room.tiles_per_row, range)
  claim at_least(job, rows, id, range.least) and at_most(job, rows, id, range.most)

  prove every layout: List<LotId> {
    every start in 0..=job.room.rows - rows {
      if is_blended(job, layout) {
        range.least <= in_run(job.room, layout, id, start, rows) <= range.most
      }
    }
  } by {
    prove rules.excess(job, job.lots[id], id, rows_of(job.room, layout, start, start + rows)).abs()
      <= job.lots[id].tiles_per_box * job.stock
  }
}

// Any count outside the range is more than a box from the lot's share of some places.
spec fn is_near_share(job: Job, lot: Lot, places: Int, range: Range) -> Bool {
  share = places * lot.boxes * lot.tiles_per_box
  (range.least <= 0 or (range.least - 1 + lot.tiles_per_box) * job.stock < share)
    and (range.most + 1 - lot.tiles_per_box) * job.stock > share
}

proof fn spacing_is_bound(job: Job, rows: Int, id: Int, two_rows_shorter: Range) {
  spec width = job.room.tiles_per_row

  require at_least(job, max(rows - 2, 0), id, two_rows_shorter.least)
  require at_most(job, max(rows - 2, 0), id, two_rows_shorter.most)

  claim if rows >= 2 and stack_limit(job, id) == 1 {
    at_most(job, rows, id, two_rows_shorter.most + width)
      and at_most(job, rows, id, (rows - 1) * width - two_rows_shorter.least)
  }

  prove every layout: List<LotId> {
    every start in 0..=job.room.rows - rows {
      if is_blended(job, layout) and rows >= 2 and stack_limit(job, id) == 1 {
        in_run(job.room, layout, id, start, rows)
          <= min(two_rows_shorter.most + width, (rows - 1) * width - two_rows_shorter.least)
      }
    }
  } by {
    several_rows(job, layout, id, start, rows)
  }
}

proof fn runs_are_bound(job: Job, rows: Int, id: Int) {
  spec most = rows * (job.room.tiles_per_row - job.room.tiles_per_row / (job.room.max_run + 1))

  require 0 <= rows

  claim at_most(job, rows, id, most)

  prove every layout: List<LotId> {
    every start in 0..=job.room.rows - rows {
      if is_blended(job, layout) { in_run(job.room, layout, id, start, rows) <= most }
    }
  } by {
    row_by_row(job.room, layout, id, start, rows)
  }
}

proof fn row_by_row(room: Room, layout: [LotId], id: Int, start: Int, rows: Int) {
  require layout.size == room.rows * room.tiles_per_row, has_no_long_run(room, layout)
  require 0 <= start, 0 <= rows, start + rows <= room.rows
  claim in_run(room, layout, id, start, rows)
    <= rows * (room.tiles_per_row - room.tiles_per_row / (room.max_run + 1))
  decreases rows

  if rows > 0 {
    row_by_row(room, layout, id, start, rows - 1)
    one_row(room, layout, id, start + rows - 1)
  }
}

proof fn one_row(room: Room, layout: [LotId], id: Int, row: Int) {
  require layout.size == room.rows * room.tiles_per_row,
    has_no_long_run(room, layout),
    0 <= row < room.rows
  claim in_run(room, layout, id, row, 1)
    <= room.tiles_per_row - room.tiles_per_row / (room.max_run + 1)

  start_of_row(room, layout, id, row, room.tiles_per_row)
}

// Each `max_run + 1` tiles at the start of a row include one from another lot.
proof fn start_of_row(room: Room, layout: [LotId], id: Int, row: Int, size: Int) {
  spec start = row * room.tiles_per_row

  require has_no_long_run(room, layout),
    0 <= row,
    0 <= size <= room.tiles_per_row,
    start + size <= layout.size

  claim tiles_of(id, layout[start..start + size]) <= size - size / (room.max_run + 1)

  decreases size

  if size > room.max_run {
    spec last = start + size - 1
    start_of_row(room, layout, id, row, size - room.max_run - 1)
    prove any other in last - room.max_run..last { layout[other] != layout[last] }
    prove tiles_of(id, layout[last - room.max_run..=last]) <= room.max_run
  }
}

proof fn stacks_are_bound(job: Job, rows: Int, id: Int) {
  spec most = job.room.tiles_per_row * (rows - rows / (stack_limit(job, id) + 1))

  require 0 <= rows

  claim at_most(job, rows, id, most)

  prove every layout: List<LotId> {
    every start in 0..=job.room.rows - rows {
      if is_blended(job, layout) { in_run(job.room, layout, id, start, rows) <= most }
    }
  } by {
    spec first = start * job.room.tiles_per_row
    columns_make_run(job.room, layout, id, start, rows)
    column_by_column(job, layout, id, first, rows, job.room.tiles_per_row)
  }
}

// A lot's count in some rows of one column, from the place `first` down.
spec fn in_column(room: Room, layout: [LotId], id: Int, first: Int, rows: Int) -> Int {
  if rows <= 0 { return 0 }
  last = layout.get(first + (rows - 1) * room.tiles_per_row)
  in_column(room, layout, id, first, rows - 1) + Int(last is some(tile) and tile == id)
}

spec fn in_columns(
  room: Room,
  layout: [LotId],
  id: Int,
  first: Int,
  rows: Int,
  columns: Int,
) -> Int {
  if columns <= 0 { return 0 }
  in_columns(room, layout, id, first, rows, columns - 1)
    + in_column(room, layout, id, first + columns - 1, rows)
}

proof fn columns_make_run(room: Room, layout: [LotId], id: Int, start: Int, rows: Int) {
  spec width = room.tiles_per_row

  require layout.size == room.rows * width, 0 <= start, 0 <= rows, start + rows <= room.rows

  claim in_run(room, layout, id, start, rows)
    == in_columns(room, layout, id, start * width, rows, width)

  decreases rows

  last_row_of_columns(room, layout, id, start * width, rows, width)
  if rows > 0 { columns_make_run(room, layout, id, start, rows - 1) }
}

proof fn last_row_of_columns(
  room: Room,
  layout: [LotId],
  id: Int,
  first: Int,
  rows: Int,
  columns: Int,
) {
  spec last_row = first + (rows - 1) * room.tiles_per_row

  require 0 <= first, 0 <= columns, rows <= 0 or last_row + columns <= layout.size

  claim in_columns(room, layout, id, first, rows, columns)
    == if rows <= 0 {
      0
    } else {
      in_columns(room, layout, id, first, rows - 1, columns)
        + tiles_of(id, layout[last_row..last_row + columns])
    }

  decreases columns

  if columns > 0 {
    last_row_of_columns(room, layout, id, first, rows, columns - 1)
  }
}

proof fn column_by_column(job: Job, layout: [LotId], id: Int, first: Int, rows: Int, columns: Int) {
  require has_no_tall_stack(job, layout), 0 <= first, 0 <= rows, 0 <= columns
  claim in_columns(job.room, layout, id, first, rows, columns)
    <= columns * (rows - rows / (stack_limit(job, id) + 1))
  decreases columns

  if columns > 0 {
    column_by_column(job, layout, id, first, rows, columns - 1)
    one_column(job, layout, id, first + columns - 1, rows)
  }
}

// Each tile of another lot ends one stack. The rest of the count is the stack at the column's end.
proof fn one_column(job: Job, layout: [LotId], id: Int, first: Int, rows: Int) {
  spec count = in_column(job.room, layout, id, first, rows)
  spec last = first + (rows - 1) * job.room.tiles_per_row

  require has_no_tall_stack(job, layout), 0 <= first, 0 <= rows

  spec at_end = if rows > 0 and layout.get(last) is some(tile) and tile == id {
    stack_height(job.room, layout[..=last])
  } else {
    0
  }

  claim at_end <= stack_limit(job, id)
  claim count <= (rows - count) * stack_limit(job, id) + at_end

  decreases rows

  if rows > 0 { one_column(job, layout, id, first, rows - 1) }
}

proof fn several_rows(job: Job, layout: [LotId], id: Int, start: Int, rows: Int) {
  spec room = job.room

  require layout.size == room.rows * room.tiles_per_row, has_no_tall_stack(job, layout)
  require stack_limit(job, id) == 1
  require 0 <= start, 2 <= rows, start + rows <= room.rows

  claim in_run(room, layout, id, start, rows)
    <= in_run(room, layout, id, start, rows - 2) + room.tiles_per_row
  claim in_run(room, layout, id, start, rows) + in_run(room, layout, id, start + 1, rows - 2)
    <= (rows - 1) * room.tiles_per_row

  runs_a_row_apart(job, layout, id, start + rows - 2, 1)  // The last two rows.
  runs_a_row_apart(job, layout, id, start, rows - 1)      // This counts the inner rows twice.
}

// A lot fills at most one of a place and the place under it.
proof fn runs_a_row_apart(job: Job, layout: [LotId], id: Int, start: Int, rows: Int) {
  spec room = job.room

  require layout.size == room.rows * room.tiles_per_row, has_no_tall_stack(job, layout)
  require stack_limit(job, id) == 1
  require 0 <= start, 0 <= rows, start + rows < room.rows

  claim in_run(room, layout, id, start, rows) + in_run(room, layout, id, start + 1, rows)
    <= rows * room.tiles_per_row
}

// What the other lots can't fill, this one has to.
proof fn others_leave_places(job: Job, rows: Int, id: Int, mosts: [Int]) {
  require mosts.size == job.lots.size, 0 <= id < mosts.size, 0 <= rows
  require every each, most in mosts { at_most(job, rows, each, most) }
  claim at_least(job, rows, id, rows * job.room.tiles_per_row - (mosts.sum() - mosts[id]))

  prove every layout: List<LotId> {
    every start in 0..=job.room.rows - rows {
      if is_blended(job, layout) {
        in_run(job.room, layout, id, start, rows)
          >= rows * job.room.tiles_per_row - (mosts.sum() - mosts[id])
      }
    }
  } by {
    counts_add_up(rows_of(job.room, layout, start, start + rows), id, mosts)
  }
}

proof fn counts_add_up(tiles: [LotId], id: Int, mosts: [Int]) {
  require 0 <= id < mosts.size, every each, most in mosts { tiles_of(each, tiles) <= most }
  require every tile in tiles { tile < mosts.size }
  claim tiles.size - tiles_of(id, tiles) <= mosts.sum() - mosts[id]
  decreases tiles.size

  if tiles.last() is some(last) {
    counts_add_up(tiles[..tiles.size - 1], id, mosts.with_item_at(last, mosts[last] - 1))
  }
}

proof fn when_nothing_fits(job: Job, rows: Int, id: Int, least: Int, most: Int) {
  require 0 <= rows <= job.room.rows, at_least(job, rows, id, least), at_most(job, rows, id, most)
  claim if least > most { is_impossible(job) }
  claim if stack_limit(job, id) == 1
      and rows < job.room.rows
      and 2 * least > rows * job.room.tiles_per_row {
    is_impossible(job)
  }

  prove every layout: List<LotId> {
    if is_blended(job, layout) and stack_limit(job, id) == 1 and rows < job.room.rows {
      2 * least <= rows * job.room.tiles_per_row
    }
  } by {
    runs_a_row_apart(job, layout, id, 0, rows)
  }
}

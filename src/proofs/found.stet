// Why a floor whose tiles all fit keeps the rules.
part of search

proof fn full_floor_is_blended(job: Job, ranges: [Range], layout: [LotId]) {
  require is_within_stock(job, ranges), all_fit(job, ranges, layout)
  require layout.size == job.room.rows * job.room.tiles_per_row
  claim is_blended(job, layout)

  prove every at, tile in layout {
    tile < job.lots.size and stack_height(job.room, layout[..=at]) <= stack_limit(job, tile)
  } by {
    each_fits(job, ranges, layout, at)
  }

  prove every id, lot in job.lots { tiles_of(id, layout) <= lot.usable(job.keep) } by {
    stock_lasts(job, ranges, layout, id)
  }

  prove every last in 0..layout.size {
    if last % job.room.tiles_per_row >= job.room.max_run {
      any other in last - job.room.max_run..last { layout[other] != layout[last] }
    }
  } by {
    each_fits(job, ranges, layout, last)
    run_is_whole(job.room, layout, last)
  }

  prove every id, lot in job.lots {
    every end in 0..=job.room.rows {
      every start in 0..=end {
        excess(job, lot, id, rows_of(job.room, layout, start, end)).abs()
          <= lot.tiles_per_box * job.stock
      }
    }
  } by {
    run_keeps_share(job, ranges, layout, id, start, end)
  }
}

proof fn each_fits(job: Job, ranges: [Range], tiles: [LotId], at: Int) {
  require all_fit(job, ranges, tiles), 0 <= at < tiles.size
  claim fits(job, ranges, tiles[..at], tiles[at])
  decreases tiles.size

  if at < tiles.size - 1 { each_fits(job, ranges, tiles[..tiles.size - 1], at) }
}

proof fn stock_lasts(job: Job, ranges: [Range], tiles: [LotId], id: Int) {
  require all_fit(job, ranges, tiles), 0 <= id < ranges.size
  claim tiles_of(id, tiles) <= max(ranges[id].most, 0)
  decreases tiles.size

  if not tiles.is_empty() { stock_lasts(job, ranges, tiles[..tiles.size - 1], id) }
}

// A run is of one lot, and goes back to the start of its row or to a tile of another lot.
proof fn run_is_whole(room: Room, tiles: [LotId], last: Int) {
  spec length = run_length(room, tiles[..=last])

  require 0 <= last < tiles.size

  claim 1 <= length <= last % room.tiles_per_row + 1
  claim every other in last - length + 1..last { tiles[other] == tiles[last] }
  claim length == last % room.tiles_per_row + 1 or tiles[last - length] != tiles[last]

  decreases last

  if last % room.tiles_per_row > 0 { run_is_whole(room, tiles, last - 1) }
}

proof fn next_place(room: Room, place: Int) {
  spec width = room.tiles_per_row

  require 0 <= place

  claim if (place + 1) % width == 0 {
    (place + 1) / width == place / width + 1 and place % width == width - 1
  } else {
    (place + 1) / width == place / width and (place + 1) % width == place % width + 1
  }
}

proof fn run_keeps_share(
  job: Job,
  ranges: [Range],
  layout: [LotId],
  id: Int,
  start: Int,
  end: Int,
) {
  spec width = job.room.tiles_per_row

  require all_fit(job, ranges, layout), layout.size == job.room.rows * width
  require 0 <= id < job.lots.size, ranges.size == job.lots.size, 0 <= start <= end <= job.room.rows

  claim excess(job, job.lots[id], id, rows_of(job.room, layout, start, end)).abs()
    <= job.lots[id].tiles_per_box * job.stock

  spec lot = job.lots[id]
  excess_of_run(job, lot, id, layout, start, end)
  if start < end {
    spec last = end * width - 1
    prove start * width <= last < layout.size
      and last / width == end - 1
      and last % width == width - 1
    extremes_cover(job, ranges, layout, id, start * width, last)
    each_fits(job, ranges, layout, last)
    nothing_is_owed(job, ranges, layout[..last], layout[last], id)
    row_range_is_exact(job, ranges, layout[..last], id, tiles_of(id, layout[..=last]))
    never_too_many(job, ranges, layout, id, start * width, last)
  }
}

proof fn excess_of_run(job: Job, lot: Lot, id: Int, layout: [LotId], start: Int, end: Int) {
  require layout.size == job.room.rows * job.room.tiles_per_row, 0 <= start <= end <= job.room.rows
  claim excess(job, lot, id, rows_of(job.room, layout, start, end))
    == excess(job, lot, id, rows_of(job.room, layout, 0, end))
      - excess(job, lot, id, rows_of(job.room, layout, 0, start))
}

// The lowest and the highest excess take in the end of every earlier row.
proof fn extremes_cover(
  job: Job,
  ranges: [Range],
  layout: [LotId],
  id: Int,
  row_end: Int,
  at: Int,
) {
  require 0 <= id < job.lots.size, id < ranges.size
  require 0 <= row_end <= at <= layout.size, row_end % job.room.tiles_per_row == 0
  claim lowest(job, ranges, layout[..at], id)
    <= excess(job, job.lots[id], id, layout[..row_end])
    <= highest(job, ranges, layout[..at], id)
  decreases at

  if row_end < at { extremes_cover(job, ranges, layout, id, row_end, at - 1) }
}

// A row's range has just the counts that are within a box of the extremes.
proof fn row_range_is_exact(job: Job, ranges: [Range], tiles: [LotId], id: Int, count: Int) {
  require 0 <= id < job.lots.size

  spec lot = job.lots[id]
  spec at_row_end =
    count * job.stock - share_of_rows(job, lot, tiles.size / job.room.tiles_per_row + 1)
  claim (count >= row_least(job, ranges, tiles, id))
    == (at_row_end >= highest(job, ranges, tiles, id) - lot.tiles_per_box * job.stock)
  claim (count <= row_most(job, ranges, tiles, id))
    == (at_row_end <= lowest(job, ranges, tiles, id) + lot.tiles_per_box * job.stock)
}

// A row's last tile only fits if it's all that the row is owed.
proof fn nothing_is_owed(job: Job, ranges: [Range], tiles: [LotId], last: LotId, id: Int) {
  require fits(job, ranges, tiles, last), 0 <= id < job.lots.size
  require tiles.size % job.room.tiles_per_row == job.room.tiles_per_row - 1
  claim owed(job, ranges, tiles, id) <= Int(id == last)

  two_owe_no_more(job, ranges, tiles, id, last, job.lots.size)
}

proof fn two_owe_no_more(job: Job, ranges: [Range], tiles: [LotId], a: Int, b: Int, lots: Int) {
  require 0 <= a, 0 <= b
  claim (if a < lots { owed(job, ranges, tiles, a) } else { 0 })
      + (if b < lots and a != b { owed(job, ranges, tiles, b) } else { 0 })
    <= owed_by_lots(job, ranges, tiles, lots)
  decreases lots

  if lots > 0 { two_owe_no_more(job, ranges, tiles, a, b, lots - 1) }
}

// If a lot lays no more in the row of `at`, it ends that row at most a box above an earlier excess.
proof fn never_too_many(
  job: Job,
  ranges: [Range],
  layout: [LotId],
  id: Int,
  row_end: Int,
  at: Int,
) {
  require all_fit(job, ranges, layout), 0 <= id < job.lots.size, id < ranges.size

  spec width = job.room.tiles_per_row
  spec lot = job.lots[id]

  require 0 <= row_end <= at < layout.size, row_end % width == 0

  claim tiles_of(id, layout[..=at]) * job.stock - share_of_rows(job, lot, at / width + 1)
    <= excess(job, lot, id, layout[..row_end]) + lot.tiles_per_box * job.stock

  decreases at

  if layout[at] == id {
    each_fits(job, ranges, layout, at)
    extremes_cover(job, ranges, layout, id, row_end, at)
    row_range_is_exact(job, ranges, layout[..at], id, tiles_of(id, layout[..=at]))
  } else if row_end < at {
    never_too_many(job, ranges, layout, id, row_end, at - 1)
  }
}

// Which tiles the search may lay, worked out from the tiles before them alone. A Floor keeps
// running totals of the same things.
part of search

// Whether a tile of this lot may come next.
spec fn fits(job: Job, ranges: [Range], tiles: [LotId], id: LotId) -> Bool {
  width = job.room.tiles_per_row
  id < job.lots.size
    and id < ranges.size
    and owed_by_lots(job, ranges, tiles, job.lots.size) - min(owed(job, ranges, tiles, id), 1)
      < width - tiles.size % width
    and tiles_of(id, tiles) < min(row_most(job, ranges, tiles, id), ranges[id].most)
    and stack_height(job.room, tiles + [id]) <= stack_limit(job, id)
    and run_length(job.room, tiles + [id]) <= job.room.max_run
}

spec fn all_fit(job: Job, ranges: [Range], tiles: [LotId]) -> Bool {
  last = tiles.last() else return true
  all_fit(job, ranges, tiles[..tiles.size - 1]) and fits(job, ranges, tiles[..tiles.size - 1], last)
}

// The length of the run that the last tile ends, in its row.
spec fn run_length(room: Room, tiles: [LotId]) -> Int {
  last = tiles.size - 1
  if last <= 0 or last % room.tiles_per_row == 0 or tiles[last - 1] != tiles[last] { return 1 }
  run_length(room, tiles[..last]) + 1
}

// What the first `lots` lots still have to lay in this row.
spec fn owed_by_lots(job: Job, ranges: [Range], tiles: [LotId], lots: Int) -> Int {
  if lots <= 0 { return 0 }
  owed_by_lots(job, ranges, tiles, lots - 1) + owed(job, ranges, tiles, lots - 1)
}

spec fn owed(job: Job, ranges: [Range], tiles: [LotId], id: Int) -> Int {
  max(row_least(job, ranges, tiles, id) - tiles_of(id, tiles), 0)
}

// The least and the most that a lot may have laid by the end of the next tile's row.
spec fn row_least(job: Job, ranges: [Range], tiles: [LotId], id: Int) -> Int {
  opaque
  lot = job.lots.get(id) else return 0
  share = share_of_rows(job, lot, tiles.size / job.room.tiles_per_row + 1)
  (share + highest(job, ranges, tiles, id)).ceil_div(job.stock) - lot.tiles_per_box
}

spec fn row_most(job: Job, ranges: [Range], tiles: [LotId], id: Int) -> Int {
  opaque
  lot = job.lots.get(id) else return 0
  share = share_of_rows(job, lot, tiles.size / job.room.tiles_per_row + 1)
  (share + lowest(job, ranges, tiles, id)).floor_div(job.stock) + lot.tiles_per_box
}

// Like an excess, this is multiplied by the stock.
spec fn share_of_rows(job: Job, lot: Lot, rows: Int) -> Int {
  rows * job.room.tiles_per_row * (lot.boxes * lot.tiles_per_box)
}

// A lot's lowest and highest excess at the end of a row, including what its range says of the last.
spec fn lowest(job: Job, ranges: [Range], tiles: [LotId], id: Int) -> Int {
  lot = job.lots.get(id) else return 0
  range = ranges.get(id) else return 0
  if tiles.is_empty() {
    return min(range.most * job.stock - share_of_rows(job, lot, job.room.rows), 0)
  }

  before = lowest(job, ranges, tiles[..tiles.size - 1], id)
  if tiles.size % job.room.tiles_per_row == 0 {
    min(before, excess(job, lot, id, tiles))
  } else {
    before
  }
}

spec fn highest(job: Job, ranges: [Range], tiles: [LotId], id: Int) -> Int {
  lot = job.lots.get(id) else return 0
  range = ranges.get(id) else return 0
  if tiles.is_empty() {
    return max(range.least * job.stock - share_of_rows(job, lot, job.room.rows), 0)
  }

  before = highest(job, ranges, tiles[..tiles.size - 1], id)
  if tiles.size % job.room.tiles_per_row == 0 {
    max(before, excess(job, lot, id, tiles))
  } else {
    before
  }
}

// The running totals are right, and will be again when any number of tiles have been taken up.
spec fn Floor.is_up_to_date(self) -> Bool {
  @ranges.size == @job.lots.size
    and @laid.size == @job.lots.size
    and every id, laid in @laid { laid == tiles_of(id, @layout) }
    and are_run_lengths(@job.room, @layout, @run_lengths)
    and are_stack_heights(@job.room, @layout, @stack_heights)
    and are_leeways(@job, @ranges, @layout, @leeways)
}

spec fn are_run_lengths(room: Room, tiles: [LotId], lengths: [u32]) -> Bool {
  claim if result { lengths.size == tiles.size }

  length = lengths.last() else return tiles.is_empty()
  not tiles.is_empty()
    and length == run_length(room, tiles)
    and are_run_lengths(room, tiles[..tiles.size - 1], lengths[..lengths.size - 1])
}

spec fn are_stack_heights(room: Room, tiles: [LotId], heights: [u32]) -> Bool {
  heights.size == tiles.size
    and every at, height in heights { height == stack_height(room, tiles[..=at]) }
}

spec fn are_leeways(job: Job, ranges: [Range], tiles: [LotId], leeways: [List<Leeway>]) -> Bool {
  decreases tiles.size

  latest = leeways.last() else return false
  if leeways.size != tiles.size / job.room.tiles_per_row + 1
      or not are_row_leeways(job, ranges, tiles, latest) {
    return false
  }

  if tiles.is_empty() { return true }

  earlier = if tiles.size % job.room.tiles_per_row == 0 {
    leeways[..leeways.size - 1]
  } else {
    leeways
  }

  are_leeways(job, ranges, tiles[..tiles.size - 1], earlier)
}

spec fn are_row_leeways(job: Job, ranges: [Range], tiles: [LotId], leeways: [Leeway]) -> Bool {
  leeways.size == job.lots.size
    and every id, leeway in leeways { is_leeway(job, ranges, tiles, id, leeway) }
}

spec fn is_leeway(job: Job, ranges: [Range], tiles: [LotId], id: Int, leeway: Leeway) -> Bool {
  leeway.lowest_excess == lowest(job, ranges, tiles, id)
    and leeway.highest_excess == highest(job, ranges, tiles, id)
    and leeway.laid_by_end_of_row.least == row_least(job, ranges, tiles, id)
    and leeway.laid_by_end_of_row.most == row_most(job, ranges, tiles, id)
}

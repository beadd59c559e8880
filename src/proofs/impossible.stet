// Why an attempt that runs out of choices shows that there's no good layout: every tile of a good
// layout fits, and the attempt tries each tile that fits.
part of search

// No good layout begins with these tiles.
spec fn is_dead_end(job: Job, tiles: [LotId]) -> Bool {
  opaque
  every layout: List<LotId> {
    if is_blended(job, layout) { not tiles.is_prefix_of(layout) }
  }
}

// At each place, every lot that ranks above the one that was laid there is a dead end.
spec fn skips_only_dead_ends(job: Job, pattern: Pattern, tiles: [LotId]) -> Bool {
  every at, tile in tiles {
    every id: LotId {
      if ranks_above(pattern, tiles[..at], id, tile) { is_dead_end(job, tiles[..at] + [id]) }
    }
  }
}

spec fn ranks_above(pattern: Pattern, tiles: [LotId], a: LotId, b: LotId) -> Bool {
  first = preference(pattern, tiles, a)
  second = preference(pattern, tiles, b)
  first > second or (first == second and a > b)
}

// All that matters of a preference is that it's the same whenever the search is back at these
// tiles.
spec fn preference(pattern: Pattern, tiles: [LotId], id: LotId) -> Int {
  opaque
  laid = tiles_of(id, tiles)
  if pattern.covers(tiles.size, id, laid) { pattern.preference(tiles.size, id, laid) } else { 0 }
}

// Of the first `lots` lots, none that fits ranks between the one that was tried and the best.
spec fn is_best_left(
  job: Job,
  ranges: [Range],
  pattern: Pattern,
  tiles: [LotId],
  tried: LotId?,
  lots: Int,
  best: LotId?,
) -> Bool {
  every id: LotId {
    if id < lots and fits(job, ranges, tiles, id) {
      (tried is some(last) and not ranks_above(pattern, tiles, last, id))
        or (best is some(next) and not ranks_above(pattern, tiles, id, next))
    }
  }
}

proof fn next_choice_is_safe(
  job: Job,
  ranges: [Range],
  pattern: Pattern,
  tiles: [LotId],
  tried: LotId?,
  choice: LotId?,
) {
  require bounds_floor(job, ranges), tiles.size < job.room.rows * job.room.tiles_per_row
  require skips_only_dead_ends(job, pattern, tiles)
  require if tried is some(id) {
    is_dead_end(job, tiles + [id]) and skips_only_dead_ends(job, pattern, tiles + [id])
  }

  require is_best_left(job, ranges, pattern, tiles, tried, job.lots.size, choice)
  claim if choice is some(id) {
    skips_only_dead_ends(job, pattern, tiles + [id])
  } else {
    is_dead_end(job, tiles)
  }

  claim if choice is none and tiles.is_empty() { is_impossible(job) }

  prove every id: LotId {
    if not (choice is some(next) and not ranks_above(pattern, tiles, id, next)) {
      is_dead_end(job, tiles + [id])
    }
  } by {
    misfit_is_dead_end(job, ranges, tiles, id)
  }

  if choice is none { no_way_on(job, tiles) }
}

proof fn no_way_on(job: Job, tiles: [LotId]) {
  require tiles.size < job.room.rows * job.room.tiles_per_row
  require every id: LotId { is_dead_end(job, tiles + [id]) }
  claim is_dead_end(job, tiles)
  claim if tiles.is_empty() { is_impossible(job) }

  prove every layout: List<LotId> {
    if is_blended(job, layout) { not tiles.is_prefix_of(layout) }
  }
}

proof fn misfit_is_dead_end(job: Job, ranges: [Range], tiles: [LotId], id: LotId) {
  require bounds_floor(job, ranges)
  claim fits(job, ranges, tiles, id) or is_dead_end(job, tiles + [id])

  prove every layout: List<LotId> {
    if is_blended(job, layout) and (tiles + [id]).is_prefix_of(layout) {
      fits(job, ranges, tiles, id)
    }
  } by {
    good_tile_fits(job, ranges, layout, tiles.size)
  }
}

proof fn good_tile_fits(job: Job, ranges: [Range], layout: [LotId], at: Int) {
  require is_blended(job, layout), ranges.size == job.lots.size, holds_counts(ranges, layout)
  require 0 <= at < layout.size
  claim fits(job, ranges, layout[..at], layout[at])

  spec width = job.room.tiles_per_row
  spec row_end = (at / width + 1) * width
  spec id = layout[at]
  prove at < row_end <= layout.size and row_end - at == width - at % width
  good_row_is_in_range(job, ranges, layout, id, at)
  row_pays_what_it_owes(job, ranges, layout, at, job.lots.size)
  run_is_whole(job.room, layout, at)
}

// The tiles after `at` in its row make up all that the lots owe, apart from that tile itself.
proof fn row_pays_what_it_owes(job: Job, ranges: [Range], layout: [LotId], at: Int, lots: Int) {
  spec row_end = (at / job.room.tiles_per_row + 1) * job.room.tiles_per_row

  require is_blended(job, layout), ranges.size == job.lots.size, holds_counts(ranges, layout)
  require 0 <= at < row_end <= layout.size, 0 <= lots <= job.lots.size

  spec paid = if layout[at] < lots {
    min(owed(job, ranges, layout[..at], layout[at]), 1)
  } else {
    0
  }

  claim owed_by_lots(job, ranges, layout[..at], lots) - paid
    <= in_lots_below(lots, layout[at + 1..row_end])

  decreases lots

  if lots > 0 {
    spec id = lots - 1
    row_pays_what_it_owes(job, ranges, layout, at, id)
    good_row_is_in_range(job, ranges, layout, id, at)
    one_more_lot(id, layout[at + 1..row_end])
  }
}

spec fn in_lots_below(lots: Int, tiles: [LotId]) -> Int { tiles.count(tile => tile < lots) }

proof fn one_more_lot(id: Int, tiles: [LotId]) {
  claim in_lots_below(id + 1, tiles) == in_lots_below(id, tiles) + tiles_of(id, tiles)
}

proof fn good_row_is_in_range(job: Job, ranges: [Range], layout: [LotId], id: Int, at: Int) {
  spec rows = at / job.room.tiles_per_row + 1
  spec row_end = rows * job.room.tiles_per_row

  require is_blended(job, layout), ranges.size == job.lots.size, holds_counts(ranges, layout)
  require 0 <= id < job.lots.size, 0 <= at < row_end <= layout.size

  claim row_least(job, ranges, layout[..at], id)
    <= tiles_of(id, layout[..row_end])
    <= row_most(job, ranges, layout[..at], id)

  extremes_are_near(job, ranges, layout, id, at, rows)
}

// In a good layout, the excess after any number of rows is within a box of both extremes.
proof fn extremes_are_near(
  job: Job,
  ranges: [Range],
  layout: [LotId],
  id: Int,
  at: Int,
  rows: Int,
) {
  require is_blended(job, layout), ranges.size == job.lots.size, holds_counts(ranges, layout)
  require 0 <= id < job.lots.size, 0 <= at <= layout.size, 0 <= rows <= job.room.rows

  spec lot = job.lots[id]
  spec box = lot.tiles_per_box * job.stock
  claim highest(job, ranges, layout[..at], id) - box
    <= excess(job, lot, id, rows_of(job.room, layout, 0, rows))
    <= lowest(job, ranges, layout[..at], id) + box

  decreases at

  spec width = job.room.tiles_per_row
  if at == 0 {
    row_ends_are_near(job, layout, id, 0, rows)
    row_ends_are_near(job, layout, id, job.room.rows, rows)
    prove rows_of(job.room, layout, 0, job.room.rows) == layout
    scaling_keeps_order(ranges[id].least, tiles_of(id, layout), job.stock)
    scaling_keeps_order(tiles_of(id, layout), ranges[id].most, job.stock)
  } else {
    extremes_are_near(job, ranges, layout, id, at - 1, rows)
    if at % width == 0 { row_ends_are_near(job, layout, id, at / width, rows) }
  }
}

proof fn row_ends_are_near(job: Job, layout: [LotId], id: Int, a: Int, b: Int) {
  require is_blended(job, layout),
    0 <= id < job.lots.size,
    0 <= a <= job.room.rows,
    0 <= b <= job.room.rows

  spec lot = job.lots[id]
  claim (
    excess(job, lot, id, rows_of(job.room, layout, 0, a))
      - excess(job, lot, id, rows_of(job.room, layout, 0, b))
  ).abs() <= lot.tiles_per_box * job.stock

  excess_of_run(job, lot, id, layout, min(a, b), max(a, b))
}

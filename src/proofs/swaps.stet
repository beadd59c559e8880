// Why a swap within a row keeps the rules, if both tiles are in place afterward.
part of spread

// In how many consecutive rows below a tile its lot fills the same position.
spec fn stacked_below(room: Room, layout: [LotId], at: Int) -> Int {
  claim result >= 0
  decreases layout.size - at

  below = at + room.tiles_per_row
  if at < 0 or below >= layout.size or layout[below] != layout[at] { return 0 }
  stacked_below(room, layout, below) + 1
}

spec fn whole_stack(room: Room, layout: [LotId], at: Int) -> Int {
  if not 0 <= at < layout.size { return 0 }
  stack_height(room, layout[..=at]) + stacked_below(room, layout, at)
}

// The tile isn't in a run that's too long.
spec fn is_in_short_run(room: Room, layout: [LotId], at: Int) -> Bool {
  0 <= at < layout.size and every last in at..min(at + room.max_run + 1, layout.size) {
    if last % room.tiles_per_row >= room.max_run {
      any other in last - room.max_run..=last { layout[other] != layout[at] }
    }
  }
}

spec fn keeps_limits_at(job: Job, layout: [LotId], at: Int) -> Bool {
  is_in_short_run(job.room, layout, at)
    and whole_stack(job.room, layout, at) <= stack_limit(job, layout[at])
}

proof fn runs_stay_short(room: Room, before: [LotId], after: [LotId], a: Int, b: Int) {
  require rules.has_no_long_run(room, before), before.size == after.size
  require every at, tile in after { at == a or at == b or tile == before[at] }
  require is_in_short_run(room, after, a), is_in_short_run(room, after, b)
  claim rules.has_no_long_run(room, after)
}

proof fn stacks_stay_low(job: Job, before: [LotId], after: [LotId]) {
  require rules.has_no_tall_stack(job, before), before.size == after.size
  require every at, tile in after {
    tile == before[at] or whole_stack(job.room, after, at) <= stack_limit(job, tile)
  }

  claim rules.has_no_tall_stack(job, after)

  prove every at, tile in after {
    stack_height(job.room, after[..=at]) <= stack_limit(job, tile)
  } by {
    stack_stays_low(job, before, after, at)
  }
}

// A stack is no higher than it was, unless it has a changed tile, and then all of it was measured.
proof fn stack_stays_low(job: Job, before: [LotId], after: [LotId], at: Int) {
  require before.size == after.size, 0 <= at < after.size
  require every each, tile in after {
    tile == before[each] or whole_stack(job.room, after, each) <= stack_limit(job, tile)
  }

  claim whole_stack(job.room, after, at) <= stack_limit(job, after[at])
    or (after[at] == before[at]
      and stack_height(job.room, after[..=at]) <= stack_height(job.room, before[..=at]))
  decreases at

  if at >= job.room.tiles_per_row {
    stack_stays_low(job, before, after, at - job.room.tiles_per_row)
  }
}

// Both tiles are in any run of rows, or neither is.
proof fn shares_stay(job: Job, before: [LotId], after: [LotId], row: Int, a: Int, b: Int) {
  spec width = job.room.tiles_per_row

  require rules.keeps_shares(job, before), before.size == job.room.rows * width
  require 0 <= row < job.room.rows, row * width <= a < b < (row + 1) * width
  require after == before.with_item_at(a, before[b]).with_item_at(b, before[a])

  claim rules.keeps_shares(job, after)

  prove every id, lot in job.lots {
    every end in 0..=job.room.rows {
      every start in 0..=end {
        rules.excess(job, lot, id, rows_of(job.room, after, start, end))
          == rules.excess(job, lot, id, rows_of(job.room, before, start, end))
      }
    }
  } by {
    count_stays(before, after, id, a, b, start * width, end * width)
  }
}

proof fn count_stays(before: [LotId], after: [LotId], id: Int, a: Int, b: Int, from: Int, to: Int) {
  require 0 <= a < b < before.size, 0 <= from <= to <= before.size
  require (from <= a < to) == (from <= b < to)
  require after == before.with_item_at(a, before[b]).with_item_at(b, before[a])
  claim tiles_of(id, after[from..to]) == tiles_of(id, before[from..to])
}

// Evens out each lot from one side of the room to the other, and down it if the main lot may stack.
//
// The search only looks at a lot's share of the rows. Row after row, it tends to put a small lot in
// the same few positions, which shows as a band down the room. Swapping two tiles of one row can
// mend that, and leaves every row's counts as they were.
part scatter, unpin, proofs/swaps

import random { Rng }
import ./evenness { Tally }
import ./job { Job, LotId, Room }
import ./rules { is_blended, rows_of, stack_height, stack_limit, tiles_of }

// More of either takes longer, and makes a floor hardly any more even.
const passes = 4
const reach = 10  // How far along its row a tile may move in one swap.

pub fn even_out(job: Job, edit layout: List<LotId>) {
  proved require is_blended(job, layout)
  claim is_blended(job, layout)

  var surpluses = Surpluses(job, layout)
  if job.stacking_lot() is some(main) {
    scatter(job, main, edit layout, edit surpluses)
    unpin(job, edit layout)
    return
  }

  var rows = List.filled_by(job.room.rows, row => row), rng = random.new(0)
  for _ in 0..passes {
    for column in 0..job.room.tiles_per_row - 1 {
      rng.shuffle(edit rows)  // If the same rows always came first, they would get all the swaps.
      for row in rows { improve(job, edit layout, edit surpluses, row, column) }
    }
  }
}

// Swaps a tile with the nearest one to its right that makes the floor more even, if there is one.
fn improve(job: Job, edit layout: List<LotId>, edit surpluses: Surpluses, row: Int, left: Int) {
  require 0 <= row < job.room.rows, 0 <= left
  proved require is_blended(job, layout)
  claim is_blended(job, layout)

  start = row * job.room.tiles_per_row
  for right in left + 1..min(left + 1 + reach, job.room.tiles_per_row) {
    swap = Swap { left, right, left_lot: layout[start + left], right_lot: layout[start + right] }
    if surpluses.would_shrink(swap) and try_swap(job, edit layout, row, left, right) {
      surpluses.record(swap)
      return
    }
  }
}

// Two columns, and the lots that a row has there before they're swapped.
data Swap { left: Int, right: Int, left_lot: LotId, right_lot: LotId }

// For each column and lot, how far its count up to that column is above an even part of all of its
// tiles. To keep that whole, it's multiplied by the width.
type Surpluses { by_column: List<List<Int>>, width: Int }

fn Surpluses.new(job: Job, layout: [LotId]) -> Surpluses {
  width = job.room.tiles_per_row
  var totals = List.filled(job.lots.size, 0)
  for id in layout { totals[id] += 1 }

  var by_column = List<List<Int>>(), so_far = List.filled(job.lots.size, 0)
  for column in 0..width {
    for row in 0..job.room.rows { so_far[layout[row * width + column]] += width }
    for id, total in totals { so_far[id] -= total }
    by_column.push(so_far)
  }

  Surpluses { by_column, width }
}

// Whether the swap would lower the sum of the surpluses' squares.
fn Surpluses.would_shrink(self, swap: Swap) -> Bool {
  swap.left_lot != swap.right_lot
    and @by_column[swap.left..swap.right].sum(surplus => {
      surplus[swap.left_lot] - surplus[swap.right_lot] - @width
    }) > 0
}

fn Surpluses.record(edit self, swap: Swap) {
  for edit surplus in @by_column[swap.left..swap.right] {
    surplus[swap.left_lot] -= @width
    surplus[swap.right_lot] += @width
  }
}

// Swaps two tiles of a row, unless either would be out of place.
fn try_swap(job: Job, edit layout: List<LotId>, row: Int, left: Int, right: Int) -> Bool {
  proved require 0 <= row < job.room.rows, 0 <= left < right < job.room.tiles_per_row
  proved require is_blended(job, layout)
  claim is_blended(job, layout)

  (a, b) = (row * job.room.tiles_per_row + left, row * job.room.tiles_per_row + right)
  spec before = layout
  layout.swap(a, b)
  if is_in_place(job, layout, a) and is_in_place(job, layout, b) {
    proof runs_stay_short(job.room, before, layout, a, b)
    proof stacks_stay_low(job, before, layout)
    proof shares_stay(job, before, layout, row, a, b)
    return true
  }

  layout.swap(a, b)
  false
}

// A lot that may stack has to keep to its limits, and any other mustn't touch its own tiles.
fn is_in_place(job: Job, layout: [LotId], at: Int) -> Bool {
  claim if result { keeps_limits_at(job, layout, at) }

  if job.max_stack_of(layout[at]) == 1 { return stands_alone(job.room, layout, at) }

  run_through(job.room, layout, at) <= job.room.max_run
    and stack_through(job.room, layout, at) <= job.room.max_stack
}

// The length of the run that a tile is in.
fn run_through(room: Room, layout: [LotId], at: Int) -> Int {
  require 0 <= at < layout.size
  claim if result <= room.max_run { is_in_short_run(room, layout, at) }

  row_start = at - at % room.tiles_per_row
  var start = at, end = at + 1
  while start > row_start and layout[start - 1] == layout[at] { start -= 1 }
  while end < row_start + room.tiles_per_row and layout[end] == layout[at] { end += 1 }
  end - start
}

// The height of the stack that a tile is in.
fn stack_through(room: Room, layout: [LotId], at: Int) -> Int {
  require 0 <= at < layout.size
  claim result == whole_stack(room, layout, at)

  width = room.tiles_per_row
  var top = at, bottom = at, height = 1
  while layout.get(top - width) == layout[at] {
    invariant 0 <= top < layout.size and layout[top] == layout[at]
    invariant stack_height(room, layout[..=at]) == stack_height(room, layout[..=top]) + height - 1

    top -= width
    height += 1
  }

  while layout.get(bottom + width) == layout[at] {
    invariant 0 <= bottom < layout.size and layout[bottom] == layout[at]
    invariant whole_stack(room, layout, at) == height + stacked_below(room, layout, bottom)

    bottom += width
    height += 1
  }

  height
}

fn stands_alone(room: Room, layout: [LotId], at: Int) -> Bool {
  claim if result {
    is_in_short_run(room, layout, at) and whole_stack(room, layout, at) == 1
  }

  (id, width) = (layout[at], room.tiles_per_row)
  layout.get(at - width) != id
    and layout.get(at + width) != id
    and (at % width == 0 or layout[at - 1] != id)
    and ((at + 1) % width == 0 or layout[at + 1] != id)
}

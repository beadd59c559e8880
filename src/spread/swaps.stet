// Swapping two tiles of one row, which leaves every row's counts as they were.
part of spread

// How far along its row a tile may move in one swap. Further makes a floor hardly any more even.
const reach = 10

// Two columns, and the lots that a row has there before they're swapped.
data Swap { left: Int, right: Int, left_lot: LotId, right_lot: LotId }

// For each column and lot, how far its count up to that column is above an even part of all of its
// tiles. To keep that whole, it's multiplied by the width.
//
// A Tally also counts by column, but only tells how even a lot is by going over the whole width.
// These are running totals, so a swap is weighed by just the few columns between its two tiles.
type Surpluses { by_column: List<List<Int>>, width: Int }

fn Surpluses.new(job: Job, layout: [LotId]) -> Surpluses {
  width = job.room.tiles_per_row
  var totals = List.filled(job.lots.size, 0)
  for id in layout { totals[id] += 1 }

  var by_column = List<List<Int>>(), so_far = List.filled(job.lots.size, 0)
  for column in 0..width {
    for row in 0..job.room.rows { so_far[layout[row * width + column]] += width }
    for id, total in totals { so_far[id] -= total }
    by_column.push(so_far)
  }

  Surpluses { by_column, width }
}

// Whether the swap would lower the sum of the surpluses' squares.
fn Surpluses.would_shrink(self, swap: Swap) -> Bool {
  swap.left_lot != swap.right_lot
    and @by_column[swap.left..swap.right].sum(surplus => {
      surplus[swap.left_lot] - surplus[swap.right_lot] - @width
    }) > 0
}

fn Surpluses.record(edit self, swap: Swap) {
  for edit surplus in @by_column[swap.left..swap.right] {
    surplus[swap.left_lot] -= @width
    surplus[swap.right_lot] += @width
  }
}

// Swaps two tiles of a row, unless either would be out of place.
fn try_swap(job: Job, edit layout: List<LotId>, row: Int, left: Int, right: Int) -> Bool {
  proved require 0 <= row < job.room.rows, 0 <= left < right < job.room.tiles_per_row
  proved require is_blended(job, layout)
  claim is_blended(job, layout)

  (a, b) = (row * job.room.tiles_per_row + left, row * job.room.tiles_per_row + right)
  spec before = layout
  layout.swap(a, b)
  if is_in_place(job, layout, a) and is_in_place(job, layout, b) {
    proof runs_stay_short(job.room, before, layout, a, b)
    proof stacks_stay_low(job, before, layout)
    proof shares_stay(job, before, layout, row, a, b)
    return true
  }

  layout.swap(a, b)
  false
}

// A lot that may stack has to keep to its limits, and any other mustn't touch its own tiles.
fn is_in_place(job: Job, layout: [LotId], at: Int) -> Bool {
  claim if result { keeps_limits_at(job, layout, at) }

  if job.max_stack_of(layout[at]) == 1 { return stands_alone(job.room, layout, at) }

  run_through(job.room, layout, at).length() <= job.room.max_run
    and stack_through(job.room, layout, at).length() <= job.room.max_stack
}

fn stands_alone(room: Room, layout: [LotId], at: Int) -> Bool {
  claim if result {
    is_in_short_run(room, layout, at) and whole_stack(room, layout, at) == 1
  }

  (id, width) = (layout[at], room.tiles_per_row)
  layout.get(at - width) != id
    and layout.get(at + width) != id
    and (at % width == 0 or layout[at - 1] != id)
    and ((at + 1) % width == 0 or layout[at + 1] != id)
}

// Evens out each lot from one side of the room to the other, where no lot may stack.
part of spread

const sweep_passes = 4  // More take longer, and make a floor hardly any more even.

fn sweep(job: Job, edit layout: List<LotId>) {
  proved require is_blended(job, layout)
  claim is_blended(job, layout)

  var surpluses = Surpluses(job, layout)
  var rows = List.filled_by(job.room.rows, row => row), rng = random.new(0)
  for _ in 0..sweep_passes {
    for column in 0..job.room.tiles_per_row - 1 {
      rng.shuffle(edit rows)  // If the same rows always came first, they would get all the swaps.
      for row in rows { improve(job, edit layout, edit surpluses, row, column) }
    }
  }
}

// Swaps a tile with the nearest one to its right that makes the floor more even, if there is one.
fn improve(job: Job, edit layout: List<LotId>, edit surpluses: Surpluses, row: Int, left: Int) {
  require 0 <= row < job.room.rows, 0 <= left
  proved require is_blended(job, layout)
  claim is_blended(job, layout)

  start = row * job.room.tiles_per_row
  for right in left + 1..min(left + 1 + reach, job.room.tiles_per_row) {
    swap = Swap { left, right, left_lot: layout[start + left], right_lot: layout[start + right] }
    if surpluses.would_shrink(swap) and try_swap(job, edit layout, row, left, right) {
      surpluses.record(swap)
      return
    }
  }
}

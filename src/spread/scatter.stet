// Scatters the smaller lots of a job whose main lot may stack. They're the tiles that stand out, so
// besides being evened out, they're kept from lining up.
part of spread

const scatter_passes = 30

// Each pass offers every tile of a smaller lot one other place in its row, picked by chance.
fn scatter(job: Job, main: LotId, edit layout: List<LotId>) {
  proved require is_blended(job, layout)
  claim is_blended(job, layout)

  width = job.room.tiles_per_row

  // The fewer tiles a lot has, the further they may have to go.
  reaches = job.lots.map(lot => max(reach, job.stock / lot.tiles()))
  var surpluses = Surpluses(job, layout), rng = random.new(0)
  for _ in 0..scatter_passes {
    for row in 0..job.room.rows {
      for from in 0..width {
        id = layout[row * width + from]
        if id == main { continue }

        to = rng.between(max(from - reaches[id], 0), min(from + reaches[id], width - 1))
        (left, right) = (min(from, to), max(from, to))
        swap = Swap {
          left,
          right,
          left_lot: layout[row * width + left],
          right_lot: layout[row * width + right],
        }

        if left < right
            and looks_better(job, layout, surpluses, row, swap)
            and try_swap(job, edit layout, row, left, right) {
          surpluses.record(swap)
        }
      }
    }
  }
}

// Shorter diagonal lines come first, and then a more even floor.
fn looks_better(job: Job, layout: [LotId], surpluses: Surpluses, row: Int, swap: Swap) -> Bool {
  if swap.left_lot == swap.right_lot { return false }

  before = lining_up(job, layout, row, swap.left, swap.left_lot)
    + lining_up(job, layout, row, swap.right, swap.right_lot)
  after = lining_up(job, layout, row, swap.left, swap.right_lot)
    + lining_up(job, layout, row, swap.right, swap.left_lot)
  after < before or (after == before and surpluses.would_shrink(swap))
}

// Evens out a layout that the search has found, without breaking a rule.
//
// The search only looks at a lot's share of the rows. Row after row, it tends to put a small lot in
// the same few positions, which shows as a band down the room. There are three ways to mend a
// floor:
// - `sweep` swaps tiles within their rows, working from left to right.
// - `scatter` does too, but picks the swaps by chance, and also breaks up diagonal lines.
// - `rework` moves tiles between rows, and lays spares, if a lot is still uneven.
part spread/sweep, spread/scatter, spread/rework, spread/swaps, spread/measures, proofs/swaps

import random { Rng }
import ./evenness { Tally }
import ./job { Job, LotId, Room }
import ./rules { is_blended, rows_of, stack_height, stack_limit, tiles_of }

pub fn even_out(job: Job, edit layout: List<LotId>) {
  proved require is_blended(job, layout)
  claim is_blended(job, layout)

  if job.stacking_lot() is some(main) {
    scatter(job, main, edit layout)
    rework(job, edit layout)
  } else {
    sweep(job, edit layout)
  }
}

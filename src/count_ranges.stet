// Works out, without laying any tile, how many tiles each lot can have in a good layout.
part proofs/count_ranges

import ./job { Job, Lot, LotId, Room }
import ./rules {
  has_no_long_run, has_no_tall_stack, is_blended, is_impossible, rows_of, stack_height, stack_limit,
  tiles_of,
}

pub data Range { least: Int, most: Int }

// Each lot's count among these tiles is in its range.
pub spec fn holds_counts(ranges: [Range], tiles: [LotId]) -> Bool {
  every id, range in ranges { range.least <= tiles_of(id, tiles) <= range.most }
}

// No good layout has a count outside these ranges.
pub spec fn bounds_floor(job: Job, ranges: [Range]) -> Bool {
  ranges.size == job.lots.size and every layout: List<LotId> {
    if is_blended(job, layout) { holds_counts(ranges, layout) }
  }
}

// No range allows more of a lot than its boxes hold, less the tiles that are kept.
pub spec fn is_within_stock(job: Job, ranges: [Range]) -> Bool {
  ranges.size == job.lots.size
    and every id, lot in job.lots { ranges[id].most <= lot.usable(job.keep) }
}

// Returns each lot's range for the whole floor, or none if the counts show that there's no good
// layout. That only happens when one lot holds over half of the stock, or tiles are kept.
//
// Everything here has to follow from the rules, since the setter is told that the job is
// impossible. It finds the ranges for any run of one row, then of two rows, and so on.
pub fn floor_ranges(job: Job) -> List<Range>? {
  claim if result is some(found) { bounds_floor(job, found) } else { is_impossible(job) }
  claim if result is some(found) { is_within_stock(job, found) }

  var ranges = List.filled(job.lots.size, Range { least: 0, most: 0 })
  var one_row_shorter = copy ranges
  for rows in 0..job.room.rows {
    // The ranges hold for every run of that many rows, wherever it is on a good floor.
    invariant bounds_runs(job, rows, ranges) and is_within_stock(job, ranges)

    // Likewise for runs that are one row shorter.
    invariant bounds_runs(job, max(rows - 1, 0), one_row_shorter)

    longer = try run_ranges(job, rows + 1, one_row_shorter)
    one_row_shorter = replace(edit ranges, longer)
  }

  proof whole_floor_is_a_run(job, ranges)

  ranges
}

fn run_ranges(job: Job, rows: Int, two_rows_shorter: [Range]) -> List<Range>? {
  proved require 1 <= rows <= job.room.rows, bounds_runs(job, max(rows - 2, 0), two_rows_shorter)
  claim if result is some(found) { bounds_runs(job, rows, found) } else { is_impossible(job) }
  claim if result is some(found) { is_within_stock(job, found) }

  places = rows * job.room.tiles_per_row
  mosts = List.filled_by(job.lots.size, id => {
    lot = job.lots[id]
    by_stock = min(lot.usable(job.keep), near_share(job, lot, places).most)
    min(by_stock, most_that_fit(job, id, rows, two_rows_shorter[id]))
  })

  prove every id, most in mosts { at_most(job, rows, id, most) } by {
    stock_is_bound(job, rows, id)
    share_is_bound(job, rows, id, near_share(job, job.lots[id], places))
    spacing_is_bound(job, rows, id, two_rows_shorter[id])
    runs_are_bound(job, rows, id)
    stacks_are_bound(job, rows, id)
  }

  all_at_most = mosts.sum()

  var ranges = List<Range>()
  for id, most in mosts {
    invariant ranges.size == id

    left_by_others = places - (all_at_most - most)
    least = max(near_share(job, job.lots[id], places).least, left_by_others)
    proof share_is_bound(job, rows, id, near_share(job, job.lots[id], places))
    proof others_leave_places(job, rows, id, mosts)
    proof when_nothing_fits(job, rows, id, least, most)
    if least > most { return none }

    // Two runs that are one row apart make up pairs of adjacent rows, where a lot that can't stack
    // has at most half.
    if job.max_stack_of(id) == 1 and rows < job.room.rows and 2 * least > places { return none }
    ranges.push(Range { least, most })
  }

  ranges
}

// The counts that are within one box of a lot's share of some places.
fn near_share(job: Job, lot: Lot, places: Int) -> Range {
  Range {
    least: max((places * lot.tiles()).ceil_div(job.stock) - lot.tiles_per_box, 0),
    most: places * lot.tiles() / job.stock + lot.tiles_per_box,
  }
}

// The most tiles of one lot that fit in a run of rows, with no long run and no tall stack.
fn most_that_fit(job: Job, id: LotId, rows: Int, two_rows_shorter: Range) -> Int {
  width = job.room.tiles_per_row
  in_a_row = width - width / (job.room.max_run + 1)
  in_a_column = rows - rows / (job.max_stack_of(id) + 1)
  if rows == 1 or job.max_stack_of(id) > 1 { return min(rows * in_a_row, width * in_a_column) }

  // Two adjacent rows hold at most one row's worth. Adding up all such pairs counts the whole run
  // once, and its inner rows once more.
  min(two_rows_shorter.most + width, (rows - 1) * width - two_rows_shorter.least)
}

// Works out, without laying any tile, how many tiles each lot can have in a good layout.
import ./job { Job, Lot }

pub data Range { least: Int, most: Int }

// Returns each lot's range for the whole floor, or none if the counts show that there's no good
// layout. That only happens when one lot holds over half of the stock.
//
// Everything here has to follow from the rules, since the setter is told that the job is
// impossible. It finds the ranges for any run of one row, then of two rows, and so on.
pub fn floor_ranges(job: Job) -> List<Range>? {
  var ranges = List.filled(job.lots.size, Range { least: 0, most: 0 })
  var one_row_shorter = copy ranges
  for rows in 1..=job.room.rows {
    longer = try run_ranges(job, rows, one_row_shorter)
    one_row_shorter = replace(edit ranges, longer)
  }

  ranges
}

fn run_ranges(job: Job, rows: Int, two_rows_shorter: [Range]) -> List<Range>? {
  places = rows * job.room.tiles_per_row
  mosts = List.filled_by(job.lots.size, id => {
    lot = job.lots[id]
    by_stock = min(lot.tiles(), near_share(job, lot, places).most)
    min(by_stock, most_that_fit(job, rows, two_rows_shorter[id]))
  })

  all_at_most = mosts.sum()

  var ranges = List<Range>()
  for id, most in mosts {
    left_by_others = places - (all_at_most - most)
    least = max(near_share(job, job.lots[id], places).least, left_by_others)
    if least > most { return none }

    // Two runs that are one row apart make up pairs of adjacent rows, where a lot has at most half.
    if rows < job.room.rows and 2 * least > places { return none }
    ranges.push(Range { least, most })
  }

  ranges
}

// The counts that are within one box of a lot's share of some places.
fn near_share(job: Job, lot: Lot, places: Int) -> Range {
  Range {
    least: max((places * lot.tiles()).ceil_div(job.stock) - lot.tiles_per_box, 0),
    most: places * lot.tiles() / job.stock + lot.tiles_per_box,
  }
}

// The most tiles of one lot that fit in a run of rows, with no long run and none under another.
fn most_that_fit(job: Job, rows: Int, two_rows_shorter: Range) -> Int {
  width = job.room.tiles_per_row
  if rows == 1 { return width - width / (job.room.max_run + 1) }

  // Two adjacent rows hold at most one row's worth. Adding up all such pairs counts the whole run
  // once, and its inner rows once more.
  min(two_rows_shorter.most + width, (rows - 1) * width - two_rows_shorter.least)
}

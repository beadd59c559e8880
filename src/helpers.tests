// What the tests share: small jobs, and a slow, plain model of the spec that calls none of the
// code.
import ./job { Job, Lot, LotId, Room }

// The lots are named A, B, C and so on, and each is given as (boxes, tiles per box).
pub fn job_of(rows: Int, tiles_per_row: Int, max_run: Int, lots: [(Int, Int)]) -> Job {
  named = List.filled_by(lots.size, id => Lot {
    name: "{Char(u8(id + 65))}",
    boxes: lots[id].0,
    tiles_per_box: lots[id].1,
  })

  Job(Room { rows, tiles_per_row, max_run }, named)
}

// Reads a layout such as "AB/BA".
pub fn layout_of(picture: Str) -> List<LotId> {
  picture.replace("/", "").bytes.map(letter => LotId(letter - 'A'))
}

// Whether these first tiles of a floor break none of the spec's rules so far.
pub fn obeys_spec(job: Job, tiles: [LotId]) -> Bool {
  rows = tiles.chunks(job.room.tiles_per_row).map(row => copy row)
  for r, row in rows {
    var run = 0
    for position, tile in row {
      run = if position > 0 and row[position - 1] == tile { run + 1 } else { 1 }
      if run > job.room.max_run or (r > 0 and rows[r - 1][position] == tile) { return false }
    }
  }

  whole_rows = tiles.size / job.room.tiles_per_row
  all_tiles = job.lots.sum(lot => lot.boxes * lot.tiles_per_box)
  for id, lot in job.lots {
    own_tiles = lot.boxes * lot.tiles_per_box
    if tiles.count(tile => tile == id) > own_tiles { return false }
    for first in 0..whole_rows {
      var count = 0, places = 0
      for row in rows[first..whole_rows] {
        count += row.count(tile => tile == id)
        places += row.size
        if (count - lot.tiles_per_box) * all_tiles > places * own_tiles { return false }
        if (count + lot.tiles_per_box) * all_tiles < places * own_tiles { return false }
      }
    }
  }

  true
}

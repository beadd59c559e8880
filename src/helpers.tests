// What the tests share: small jobs, and a slow, plain model of the spec that calls none of the
// code.
import random
import ./job { Job, Lot, LotId, Room }

// The lots are named A, B, C and so on, and each is given as (boxes, tiles per box).
pub fn job_of(
  rows: Int,
  tiles_per_row: Int,
  max_run: Int,
  lots: [(Int, Int)],
  max_stack: Int = 1,
  keep: Int = 0,
) -> Job {
  named = List.filled_by(lots.size, id => Lot {
    name: "{Char(u8(id + 65))}",
    boxes: lots[id].0,
    tiles_per_box: lots[id].1,
  })

  Job(Room { rows, tiles_per_row, max_run, max_stack }, named, keep)
}

pub fn with_limits(job: Job, max_run: Int, max_stack: Int) -> Job {
  Job(Room { ..job.room, max_run, max_stack }, job.lots, job.keep)
}

// The same job with some tiles kept, unless that leaves too few for the room.
pub fn keeping(job: Job, keep: Int) -> Job? {
  Job(job.room, job.lots, keep) catch :too_few_left(_, _, _) { return none }
}

pub fn is_over_half(job: Job, id: Int) -> Bool {
  tiles = job.lots.map(lot => lot.boxes * lot.tiles_per_box)
  tiles[id] > tiles.sum() - tiles[id]
}

// Reads a layout such as "AB/BA".
pub fn layout_of(picture: Str) -> List<LotId> {
  picture.replace("/", "").bytes.map(letter => LotId(letter - 'A'))
}

// Whether these first tiles of a floor break none of the spec's rules so far.
pub fn obeys_spec(job: Job, tiles: [LotId]) -> Bool {
  rows = tiles.chunks(job.room.tiles_per_row).map(row => copy row)
  for r, row in rows {
    var run = 0
    for position, tile in row {
      run = if position > 0 and row[position - 1] == tile { run + 1 } else { 1 }
      if run > job.room.max_run { return false }

      var stack = 1
      while stack <= r and rows[r - stack][position] == tile { stack += 1 }
      if stack > 1 and (stack > job.room.max_stack or not is_over_half(job, tile)) { return false }
    }
  }

  whole_rows = tiles.size / job.room.tiles_per_row
  all_tiles = job.lots.sum(lot => lot.boxes * lot.tiles_per_box)
  for id, lot in job.lots {
    own_tiles = lot.boxes * lot.tiles_per_box
    left = own_tiles - tiles.count(tile => tile == id)
    if left < job.keep and left != own_tiles { return false }
    for first in 0..whole_rows {
      var count = 0, places = 0
      for row in rows[first..whole_rows] {
        count += row.count(tile => tile == id)
        places += row.size
        if (count - lot.tiles_per_box) * all_tiles > places * own_tiles { return false }
        if (count + lot.tiles_per_box) * all_tiles < places * own_tiles { return false }
      }
    }
  }

  true
}

// Tries every way to finish the floor, and returns a good layout if there is one.
pub fn any_good_layout(job: Job, tiles: [LotId] = []) -> List<LotId>? {
  if not obeys_spec(job, tiles) { return none }
  if tiles.size == job.room.rows * job.room.tiles_per_row { return copy tiles }
  for id in 0..job.lots.size {
    if any_good_layout(job, tiles + [id]) is some(layout) { return layout }
  }

  none
}

// Every job that covers a room of up to 12 tiles from two or three lots of a few small boxes.
pub fn small_jobs() -> List<Job> {
  kinds = [(1, 1), (2, 1), (3, 1), (5, 1), (7, 1), (2, 2), (4, 2), (1, 3), (2, 3), (1, 6)]
  var stocks = List<List<(Int, Int)>>()
  for at, first in kinds {
    for second in kinds[at..] {
      for rest in [kinds[..0], kinds[..1], kinds[1..2], kinds[6..7]] {
        stocks.push([first, second] + rest)
      }
    }
  }

  var jobs = List<Job>()
  for (rows, width) in [(1, 1), (1, 7), (2, 3), (3, 3), (3, 4), (4, 3), (5, 2), (8, 1), (9, 1)] {
    for lots in stocks {
      if lots.sum(((boxes, size)) => boxes * size) < rows * width { continue }
      for max_run in 1..=min(width, 3) { jobs.push(job_of(rows, width, max_run, lots)) }
    }
  }

  jobs
}

// The small jobs that have a main lot, with it allowed to stack.
pub fn small_stacking_jobs() -> List<Job> {
  small_jobs()
    .filter(job => is_over_half(job, 0) or is_over_half(job, 1))
    .flat_map(job => [2, 3].map(max_stack => with_limits(job, job.room.max_run, max_stack)))
}

// The small jobs that can keep one or three tiles of each lot, and still cover the room.
pub fn small_keeping_jobs() -> List<Job> {
  (small_jobs() + small_stacking_jobs()).flat_map(
    job => [1, 3].filter_map(keep => keeping(job, keep))
  )
}

// A job such as a setter might bring: 2 to 5 lots in boxes of 2 to 20, with up to a fifth to spare.
// In half of them, one lot holds about half of the stock, which is where layouts are hard to find.
pub fn likely_job(seed: Int) -> Job {
  var rng = random.new(seed)
  (rows, width) = (rng.between(1, 30), rng.between(1, 30))
  wanted = rows * width * (if rng.chance(0.5) { 100 } else { rng.between(100, 120) }) / 100
  var weights = List.filled_by(rng.between(1, 4), _ => rng.between(100, 2000))
  others = weights.sum()
  weights.push(if rng.chance(0.5) { others * rng.between(85, 110) / 100 } else { weights[0] })

  var lots = weights.map(weight => {
    size = rng.between(2, 20)
    (max(wanted * weight / weights.sum() / size, 1), size)
  })

  while lots.sum(((boxes, size)) => boxes * size) < wanted { lots[rng.below(lots.size)].0 += 1 }

  job_of(rows, width, rng.between(1, 3), lots)
}

// An everyday job has 6 to 30 rows of 5 to 25 tiles, and 2 to 4 lots in boxes of 4 to 15, bought 5
// to 15% over. Both of this one's limits are its `main_ratio`.
pub fn everyday_job(seed: Int, is_near_half: Bool = false, has_main_lot: Bool = true) -> Job {
  var rng = random.new(seed)
  loop {
    (rows, width) = (rng.between(6, 30), rng.between(5, 25))
    wanted = rows * width * rng.between(105, 115) / 100
    var weights = List.filled_by(rng.between(1, 3), _ => rng.between(100, 1000))
    if is_near_half { weights[0] = 10_000 }  // The next largest lot is then nearly half too.
    most_percent = if is_near_half { 115 } else if rng.chance(0.5) { 600 } else { 3000 }
    percent = if has_main_lot { rng.between(100, most_percent) } else { rng.between(10, 100) }
    weights.push(weights.sum() * percent / 100)
    rng.shuffle(edit weights)
    lots = weights.map(weight => {
      size = rng.between(4, 15)
      (max((wanted * weight / weights.sum() + size / 2) / size, 1), size)
    })

    tiles = lots.map(((boxes, size)) => boxes * size)
    is_everyday = 105 * rows * width <= 100 * tiles.sum() <= 115 * rows * width
    if is_everyday and tiles.any(own => 2 * own > tiles.sum()) == has_main_lot {
      job = job_of(rows, width, 1, lots)
      return with_limits(job, main_ratio(job), main_ratio(job))
    }
  }
}

// 30 to 150 rows of 20 to 120 tiles, with a main lot just over half, another nearly as large, and
// one or two small ones. It's bought like an everyday job, and both limits are its `main_ratio`.
pub fn mid_sized_job(seed: Int) -> Job {
  var rng = random.new(seed)
  loop {
    (rows, width) = (rng.between(30, 150), rng.between(20, 120))
    wanted = rows * width * rng.between(105, 115) / 100
    main = rng.between(501, 570)
    small = List.filled_by(rng.between(1, 2), _ => rng.between(1, 20))
    var thousandths = [main, 1000 - main - small.sum()] + small
    rng.shuffle(edit thousandths)
    lots = thousandths.map(own => {
      size = rng.between(4, 15)
      (max(wanted * own / 1000 / size, 1), size)
    })

    tiles = lots.map(((boxes, size)) => boxes * size)
    if 105 * rows * width <= 100 * tiles.sum() and tiles.any(own => 2 * own > tiles.sum()) {
      job = job_of(rows, width, 1, lots)
      return with_limits(job, main_ratio(job), main_ratio(job))
    }
  }
}

// The largest lot's tiles divided by all the others', rounded up.
pub fn main_ratio(job: Job) -> Int {
  tiles = job.lots.map(lot => lot.boxes * lot.tiles_per_box)
  most = tiles.max() else panic("a job has a lot")
  most.ceil_div(tiles.sum() - most)
}

// A job that's known to have a plan, since it's made to fit a floor that's laid first. Lot A goes
// nearly everywhere that it can, and the boxes are the smallest that keep the shares.
pub fn job_with_layout(seed: Int) -> (Job, List<LotId>) {
  var rng = random.new(seed)
  (rows, width, max_run) = (rng.between(1, 15), rng.between(1, 15), rng.between(1, 4))
  var counts = List.filled(rng.between(3, 4), 0), layout = List<LotId>()
  greed = if rng.chance(0.5) { 1.0 } else { 0.9 }
  for place in 0..rows * width {
    allowed = List.filled_by(counts.size, id => LotId(id)).filter(id => {
      is_long = place % width >= max_run and layout.last_items(max_run).all(tile => tile == id)
      not is_long and layout.get(place - width) != id
    })

    id = allowed[if allowed[0] == 0 and rng.chance(greed) { 0 } else { rng.below(allowed.size) }]
    layout.push(id)
    counts[id] += 1
  }

  var size = 1
  loop {
    var lots = counts.map(count => (max(count.ceil_div(size), 1), size))
    lots[0].0 += rng.below(3)
    job = job_of(rows, width, max_run, lots)
    if obeys_spec(job, layout) { return (job, layout) }
    size += 1
  }
}

// A lot's count at each position in a row, over all of the rows.
pub fn column_counts(job: Job, layout: [LotId], id: Int) -> List<Int> {
  rows = layout.chunks(job.room.tiles_per_row).map(row => copy row)
  List.filled_by(job.room.tiles_per_row, column => rows.count(row => row[column] == id))
}

// In any run of columns, and in any run of rows, the lot's count is off an even part of its laid
// tiles by at most a tenth of those tiles, plus three.
pub fn is_even_lot(job: Job, layout: [LotId], id: Int) -> Bool {
  row_counts = layout.chunks(job.room.tiles_per_row).map(row => row.count(tile => tile == id))
  for counts in [column_counts(job, layout, id), row_counts] {
    laid = counts.sum()
    for start in 0..counts.size {
      var count = 0
      for last in start..counts.size {
        count += counts[last]

        // These are in tenths of a tile, multiplied by the number of rows or columns.
        off = 10 * count * counts.size - 10 * laid * (last - start + 1)
        if off.abs() > laid * counts.size + 30 * counts.size { return false }
      }
    }
  }

  true
}

pub fn is_even_floor(job: Job, layout: [LotId]) -> Bool {
  List.filled_by(job.lots.size, id => id).all(id => is_even_lot(job, layout, id))
}

// A job whose small lots each come to just one or two tiles a row, so that going by shares alone
// reaches them at the same positions in every row.
pub fn job_in_step_with_rows(seed: Int) -> Job {
  var rng = random.new(seed)
  (size, width) = (rng.between(6, 12), rng.between(8, 40))
  boxes_down = rng.between(2, 4)
  small = List.filled_by(rng.between(1, 2), _ => rng.between(1, 2))
  rest = width - small.sum()
  lots = ([rest / 2, rest - rest / 2] + small).map(per_row => (per_row * boxes_down, size))

  job_of(size * boxes_down, width, rng.between(1, 3), lots)
}

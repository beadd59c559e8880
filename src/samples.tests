// The jobs that tests draw. A seed always gives the same job, which the checksums of plans rely on.
import random { Rng }
import ./helpers { job_of, keeping, with_limits }
import ./job { Job, LotId }
import ./model { is_over_half, main_ratio, obeys_spec }

// Every job that covers a room of up to 12 tiles from two or three lots of a few small boxes.
pub fn small_jobs() -> List<Job> {
  kinds = [(1, 1), (2, 1), (3, 1), (5, 1), (7, 1), (2, 2), (4, 2), (1, 3), (2, 3), (1, 6)]
  var stocks = List<List<(Int, Int)>>()
  for at, first in kinds {
    for second in kinds[at..] {
      for rest in [kinds[..0], kinds[..1], kinds[1..2], kinds[6..7]] {
        stocks.push([first, second] + rest)
      }
    }
  }

  var jobs = List<Job>()
  for (rows, width) in [(1, 1), (1, 7), (2, 3), (3, 3), (3, 4), (4, 3), (5, 2), (8, 1), (9, 1)] {
    for lots in stocks {
      if lots.sum(((boxes, size)) => boxes * size) < rows * width { continue }
      for max_run in 1..=min(width, 3) { jobs.push(job_of(rows, width, max_run, lots)) }
    }
  }

  jobs
}

// The small jobs that have a main lot, with it allowed to stack.
pub fn small_stacking_jobs() -> List<Job> {
  small_jobs()
    .filter(job => is_over_half(job, 0) or is_over_half(job, 1))
    .flat_map(job => [2, 3].map(max_stack => with_limits(job, job.room.max_run, max_stack)))
}

// The small jobs that can keep one or three tiles of each lot, and still cover the room.
pub fn small_keeping_jobs() -> List<Job> {
  (small_jobs() + small_stacking_jobs()).flat_map(
    job => [1, 3].filter_map(keep => keeping(job, keep))
  )
}

// A job such as a setter might bring: 2 to 5 lots in boxes of 2 to 20, with up to a fifth to spare.
// In half of them, one lot holds about half of the stock, which is where layouts are hard to find.
pub fn likely_job(seed: Int) -> Job {
  var rng = random.new(seed)
  (rows, width) = (rng.between(1, 30), rng.between(1, 30))
  wanted = rows * width * (if rng.chance(0.5) { 100 } else { rng.between(100, 120) }) / 100
  var weights = List.filled_by(rng.between(1, 4), _ => rng.between(100, 2000))
  others = weights.sum()
  weights.push(if rng.chance(0.5) { others * rng.between(85, 110) / 100 } else { weights[0] })

  var lots = weights.map(weight => {
    size = rng.between(2, 20)
    (max(wanted * weight / weights.sum() / size, 1), size)
  })

  while lots.sum(((boxes, size)) => boxes * size) < wanted { lots[rng.below(lots.size)].0 += 1 }

  job_of(rows, width, rng.between(1, 3), lots)
}

// An everyday job has 6 to 30 rows of 5 to 25 tiles, and 2 to 4 lots in boxes of 4 to 15, bought 5
// to 15% over. Both of this one's limits are its `main_ratio`.
pub fn everyday_job(seed: Int, is_near_half: Bool = false, has_main_lot: Bool = true) -> Job {
  var rng = random.new(seed)
  loop {
    (rows, width) = (rng.between(6, 30), rng.between(5, 25))
    wanted = tiles_to_buy(rows * width, edit rng)
    var weights = List.filled_by(rng.between(1, 3), _ => rng.between(100, 1000))
    if is_near_half { weights[0] = 10_000 }  // The next largest lot is then nearly half too.
    most_percent = if is_near_half { 115 } else if rng.chance(0.5) { 600 } else { 3000 }
    percent = if has_main_lot { rng.between(100, most_percent) } else { rng.between(10, 100) }
    weights.push(weights.sum() * percent / 100)
    lots = buy_lots(wanted, weights, :nearest, edit rng)
    job = job_at_ratio(rows, width, lots, has_main_lot) else continue
    if 100 * job.stock <= 115 * rows * width { return job }
  }
}

// 30 to 150 rows of 20 to 120 tiles, with a main lot just over half, another nearly as large, and
// one or two small ones. It's bought like an everyday job, and both limits are its `main_ratio`.
pub fn mid_sized_job(seed: Int) -> Job {
  var rng = random.new(seed)
  loop {
    (rows, width) = (rng.between(30, 150), rng.between(20, 120))
    wanted = tiles_to_buy(rows * width, edit rng)
    main = rng.between(501, 570)
    small = List.filled_by(rng.between(1, 2), _ => rng.between(1, 20))
    lots = buy_lots(wanted, [main, 1000 - main - small.sum()] + small, :down, edit rng)
    if job_at_ratio(rows, width, lots, has_main_lot: true) is some(job) { return job }
  }
}

fn tiles_to_buy(area: Int, edit rng: Rng) -> Int { area * rng.between(105, 115) / 100 }

type Rounding = nearest | down

// Shares the wanted tiles out by weight among lots in any order, each in whole boxes of 4 to 15.
fn buy_lots(
  wanted: Int,
  take weights: List<Int>,
  rounding: Rounding,
  edit rng: Rng,
) -> List<(Int, Int)> {
  rng.shuffle(edit weights)
  weights.map(weight => {
    size = rng.between(4, 15)
    tiles = wanted * weight / weights.sum() + if rounding is :nearest { size / 2 } else { 0 }
    (max(tiles / size, 1), size)
  })
}

// The job with both limits at its `main_ratio`. There's none if the lots are under 5% over, or
// don't agree with `has_main_lot`.
fn job_at_ratio(rows: Int, width: Int, lots: [(Int, Int)], has_main_lot: Bool) -> Job? {
  tiles = lots.map(((boxes, size)) => boxes * size)
  if 100 * tiles.sum() < 105 * rows * width { return none }
  if tiles.any(own => 2 * own > tiles.sum()) != has_main_lot { return none }

  job = job_of(rows, width, 1, lots)
  with_limits(job, main_ratio(job), main_ratio(job))
}

// A job that's known to have a plan, since it's made to fit a floor that's laid first. Lot A goes
// nearly everywhere that it can, and the boxes are the smallest that keep the shares.
pub fn job_with_layout(seed: Int) -> (Job, List<LotId>) {
  var rng = random.new(seed)
  (rows, width, max_run) = (rng.between(1, 15), rng.between(1, 15), rng.between(1, 4))
  var counts = List.filled(rng.between(3, 4), 0), layout = List<LotId>()
  greed = if rng.chance(0.5) { 1.0 } else { 0.9 }
  for place in 0..rows * width {
    allowed = List.filled_by(counts.size, id => LotId(id)).filter(id => {
      is_long = place % width >= max_run and layout.last_items(max_run).all(tile => tile == id)
      not is_long and layout.get(place - width) != id
    })

    id = allowed[if allowed[0] == 0 and rng.chance(greed) { 0 } else { rng.below(allowed.size) }]
    layout.push(id)
    counts[id] += 1
  }

  var size = 1
  loop {
    var lots = counts.map(count => (max(count.ceil_div(size), 1), size))
    lots[0].0 += rng.below(3)
    job = job_of(rows, width, max_run, lots)
    if obeys_spec(job, layout) { return (job, layout) }
    size += 1
  }
}

// A job whose small lots each come to just one or two tiles a row, so that going by shares alone
// reaches them at the same positions in every row.
pub fn job_in_step_with_rows(seed: Int) -> Job {
  var rng = random.new(seed)
  (size, width) = (rng.between(6, 12), rng.between(8, 40))
  boxes_down = rng.between(2, 4)
  small = List.filled_by(rng.between(1, 2), _ => rng.between(1, 2))
  rest = width - small.sum()
  lots = ([rest / 2, rest - rest / 2] + small).map(per_row => (per_row * boxes_down, size))

  job_of(size * boxes_down, width, rng.between(1, 3), lots)
}

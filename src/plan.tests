import ./helpers { job_of, keeping, layout_of, plan_for, with_limits }
import ./model {
  any_good_layout, column_counts, is_even_across, is_even_floor, is_over_half, main_ratio,
  obeys_spec,
}
import ./samples {
  everyday_job, job_in_step_with_rows, likely_job, mid_sized_job, small_jobs, small_stacking_jobs,
}

// Acts out a plan as the setter and the helper would, with a pile of loose tiles for each lot.
fn act_out(plan: Plan) {
  var piles = List.filled(plan.job.lots.size, 0), next = 0
  for place, id in plan.layout {
    while plan.sequence.get(next) is some(pull) and pull.place == place {
      expect piles[pull.lot] == 0  // A box isn't opened before the last one is empty.
      expect pull.lot == id
      piles[pull.lot] += plan.job.lots[pull.lot].tiles_per_box
      next += 1
    }

    expect piles[id] > 0
    piles[id] -= 1
  }

  expect plan.sequence[next..].all(pull => pull.place == plan.layout.size)
  for id, lot in plan.job.lots {
    boxes = plan.sequence.filter(pull => pull.lot == id).map(pull => pull.box)
    expect boxes == List.filled_by(lot.boxes, at => at + 1)

    spares = plan.sequence[next..].count(pull => pull.lot == id)
    expect piles[id] + spares * lot.tiles_per_box >= min(plan.job.keep, lot.tiles())
  }
}

test "the setter never runs out of tiles, and no box is opened early" {
  for seed in 0..300 {
    job = likely_job(seed)
    if job.lots.all(lot => 2 * lot.tiles() <= job.stock) { act_out(plan_for(job)) }
  }
}

test "a job with no plan says whether that's certain" {
  expect plan_for(job_of(10, 10, 2, [(7, 10), (3, 10)])) fails :impossible
  expect Plan(job_of(10, 10, 2, [(5, 10), (5, 10)]), max_steps: 10) fails :gave_up
}

test "numbers at their limits don't overflow" {
  most = job.max_tiles
  lots: List<(Int, Int)> =
    each([(1, most / 2), (1, most / 2)], [(1, most - 2), (1, 2)], [(3, most / 10), (7, most / 10)])
  act_out(plan_for(job_of(each(1, 2), each(1, 2), each(1, most), lots, max_stack: each(1, most))))
}

test "a tiny lot can't stand in for more than a box over its share" {
  expect plan_for(job_of(2, 2, 1, [(1, job.max_tiles - 2), (2, 1)])) fails :impossible
}

type Few = Int where 1 <= it <= 4
type Kinds = List<(Few, Few)> where 1 <= it.size <= 5

test "any small job is planned, or has no good layout" (
  rows: Few,
  width: Few,
  max_run: Few,
  max_stack: Few,
  kinds: Kinds,
) {
  lots = kinds.map(((boxes, size)) => (Int(boxes), Int(size)))
  job = job_of(rows, width, max_run, lots, max_stack) catch :too_few_tiles(_, _) { return }
  if any_good_layout(job) is none {
    expect plan_for(job) fails :impossible
  } else {
    act_out(plan_for(job))
  }
}

test "any small job that keeps tiles is planned, or has no good layout" (
  rows: Few,
  width: Few,
  max_run: Few,
  max_stack: Few,
  keep: Few,
  kinds: Kinds,
) {
  lots = kinds.map(((boxes, size)) => (Int(boxes), Int(size)))
  job = job_of(rows, width, max_run, lots, max_stack, keep) catch :too_few_tiles(_, _)
      | :too_few_left(_, _, _) {
    return
  }

  if any_good_layout(job) is none {
    expect plan_for(job) fails :impossible
  } else {
    act_out(plan_for(job))
  }
}

test "a lot with one tile to a row doesn't form a band down the room" {
  plan = plan_for(job_of(20, 13, 1, [(12, 10), (12, 10), (2, 10)]))

  // An even part of C's 20 tiles is under 8 for five columns.
  expect column_counts(plan.job, plan.layout, 2)[2..7].sum() <= 10
}

fn expect_even_across(plan: Plan) {
  for id in 0..plan.job.lots.size { expect is_even_across(plan.job, plan.layout, id) }
}

test "every lot is spread from one side of the room to the other" {
  for seed in 0..2000 {
    expect_even_across(plan_for(likely_job(seed)) catch :impossible { continue })
  }
}

test "so is a lot whose share is a whole number of tiles in each row" {
  for seed in 0..500 { expect_even_across(plan_for(job_in_step_with_rows(seed))) }
}

// Whether five tiles of one smaller lot lie corner to corner in a straight line.
fn has_diagonal(plan: Plan) -> Bool {
  width = plan.job.room.tiles_per_row
  for at, id in plan.layout {
    if is_over_half(plan.job, id) { continue }
    for across in [-1, 1] {
      is_line = [1, 2, 3, 4].all(step => plan.layout.get(at + step * (width + across)) == id)
      if is_line and 0 <= at % width + 4 * across < width { return true }
    }
  }

  false
}

test "loose limits don't let a top-up gather, or draw a diagonal line" {
  for seed in 0..500 {
    tight = everyday_job(seed)
    ratio = main_ratio(tight)
    for limit in [2 * ratio, job.max_tiles] {
      plan = plan_for(with_limits(tight, limit, limit))
      expect obeys_spec(plan.job, plan.layout)
      expect_even_across(plan)
      expect ratio < 4 or not has_diagonal(plan)
    }
  }
}

test "tight limits don't let a top-up gather either" {
  for seed in 0..1000 { expect_even_across(plan_for(everyday_job(seed))) }
}

test "a small lot is evened out even if its tiles can't move within their rows" {
  expect_even_across(
    plan_for(job_of(26, 24, 20, [(85, 8), (1, 10), (1, 10), (2, 7)], max_stack: 20))
  )
  expect_even_across(plan_for(job_of(30, 16, 15, [(2, 11), (1, 12), (81, 6)], max_stack: 15)))
  expect_even_across(plan_for(job_of(28, 20, 2, [(91, 4), (54, 4), (4, 4)], max_stack: 2)))
}

fn is_even(plan: Plan) -> Bool { is_even_floor(plan.job, plan.layout) }

test "a small lot isn't laid in a few rows" {
  wanted = each(
    job_of(25, 13, 22, [(22, 15), (1, 15)], max_stack: 22, keep: 2),
    job_of(22, 23, 4, [(26, 11), (23, 11), (1, 11)], max_stack: 4),
    job_of(19, 8, 16, [(16, 10), (1, 10)], max_stack: 16, keep: 2),
    job_of(27, 23, 2, [(45, 6), (12, 4), (29, 13), (1, 8)], max_stack: 2),
    job_of(122, 33, 4, [(141, 15), (164, 15), (1, 15)], max_stack: 4),
  )

  expect is_even(plan_for(wanted))
}

test "a small lot doesn't form a band down one wall" {
  wanted = each(
    job_of(52, 43, 2, [(354, 4), (270, 4), (3, 13)], max_stack: 2),
    job_of(128, 101, 2, [(640, 11), (13, 11), (536, 11)], max_stack: 2),
  )

  expect is_even(plan_for(wanted))
}

// Plans the jobs that it can, and returns how many that is, and how many of those plans are even.
fn count_even(jobs: [Job]) -> (Int, Int) {
  var planned = 0, even = 0
  for wanted in jobs {
    plan = plan_for(wanted) catch _ { continue }
    expect obeys_spec(wanted, plan.layout)
    expect plan.uneven_lots.is_empty() == is_even(plan)
    planned += 1
    if is_even(plan) { even += 1 }
  }

  (planned, even)
}

test "99 in 100 everyday plans with a main lot are even, at the ratio or looser" {
  set_time_limit(120s)
  (is_near_half, keep, times_ratio) = (each(false, true), each(0, 2), each(1, 2, 1_000_000))
  var jobs = List<Job>()
  for seed in 0..200 {
    everyday = everyday_job(seed, is_near_half)
    limit = times_ratio * main_ratio(everyday)
    jobs.push(keeping(with_limits(everyday, limit, limit), keep) else continue)
  }

  (planned, even) = count_even(jobs)
  expect planned > 150 and 100 * even >= 99 * planned
}

test "95 in 100 mid-sized plans with two large lots are even, at the ratio" {
  set_time_limit(300s)
  (planned, even) = count_even(List.filled_by(60, seed => mid_sized_job(seed)))
  expect planned > 30 and 100 * even >= 95 * planned
}

test "keeping two of each lot rarely costs an everyday job its plan, or its looks" {
  (is_near_half, has_main_lot) = each((false, true), (true, true), (false, false))
  var enough = 0, planned = 0
  for seed in 0..300 {
    everyday = everyday_job(seed, is_near_half, has_main_lot)
    wanted = keeping(with_limits(everyday, job.max_tiles, job.max_tiles), 2) else continue
    enough += 1
    plan = plan_for(wanted) catch _ { continue }
    planned += 1
    expect obeys_spec(wanted, plan.layout)
    act_out(plan)
    expect_even_across(plan)
  }

  expect enough > 250 and 100 * planned >= 95 * enough
}

test "evening out a pinned floor doesn't use the tiles that are kept" {
  // With nothing kept, it takes 29 of the 30 tiles of B and C, though 20 would keep the rules.
  lots = [(16, 10), (1, 15), (1, 15)]
  act_out(plan_for(job_of(20, 7, 3, lots, max_stack: 20, keep: each(1..=5))))
}

test "a job isn't refused for its looks" {
  // Every row needs another lot in its middle, and there's no tile to spare for anywhere else.
  plan = plan_for(job_of(20, 7, 3, [(12, 10), (1, 10), (1, 10)], max_stack: 20))
  expect column_counts(plan.job, plan.layout, 0) == [20, 20, 20, 0, 20, 20, 20]
}

test "a few tiles are evened out across a very wide room" {
  for boxes in 2..=6 {
    expect_even_across(plan_for(job_of(30, 300, 300, [(900, 10), (boxes, 10)], max_stack: 30)))
  }
}

// A checksum of the layouts of many jobs, and of which ones have none.
fn checksum(jobs: [Job]) -> Int {
  var sum = 0
  for job in jobs {
    layout = plan_for(job).layout catch :impossible { List<LotId>() }
    for tile in layout + [9] { sum = (sum * 31 + tile) % 1_000_000_007 }
  }

  sum
}

// A setter can print a lost plan again, so these mustn't change by accident.
test "plans in which no lot may stack stay as they were" {
  expect checksum(List.filled_by(500, seed => likely_job(seed))) == 889_132_497
  expect checksum(small_jobs()) == 659_738_070
}

test "so do plans in which the main lot may stack" {
  expect checksum(List.filled_by(200, seed => everyday_job(seed))) == 607_656_446
  expect checksum(small_stacking_jobs()) == 731_573_446
}

test "a floor with no main lot is laid as it was, tile for tile" {
  expect plan_for(job_of(8, 11, 2, [(4, 10), (4, 8), (3, 8)])).layout == layout_of(
    "ABACABCBABC/CABACABABAB/ABACACABCCA/BABACABABAC/"
      + "CBABABCBACA/BACABCBACAB/ACABABACABA/CABCBACABAB"
  )
}

test "a floor whose tiles move between rows is laid as it was, tile for tile" {
  wanted = job_of(19, 8, 16, [(16, 10), (1, 10)], max_stack: 16, keep: 2)
  expect plan_for(wanted).layout == layout_of(
    "AAAAAAAA/AAAAAAAA/AAAAAAAA/AAAAAAAA/BAAAAAAA/AAAAAAAA/AABAAAAA/AAAAAAAB/AAAAAAAA/ABAAAAAA/"
      + "AAAAAAAA/AAAAAAAA/AAAAAAAA/AAAAABAA/AAAAAAAA/AAAAAAAA/AAABBABA/AAAAAAAA/AAAAAAAA"
  )
}

test "a floor that falls back on its ratio is laid as it was, tile for tile" {
  wanted = job_of(25, 25, 4, [(4, 4), (75, 4), (3, 4), (90, 4)], max_stack: 4, keep: 3)
  expect plan_for(wanted).layout == layout_of(
    "DBDBDBDBDBDDDBDBABDBDBDBD/BDBDBDBDBDBDBDBDBDBDBDCDB/DBDBDDDBDBDBDBDBDBDBCBDBD/"
      + "BDCDDDBDBDBABDBDBDBDBDBDB/DBDBDBDDDBDBABDBDBDBDBDBD/BDBDBDBDDDBDBDBDBDBCBDBDB/"
      + "DDDBDBDBDBDBDBDBDBABDBDBD/DDBDBABDCDBDBDBDBDBDBDBDD/DBDBDBDBDBDBDBDBDBDBDBDDB/"
      + "BDDDBDBDBABDBDBDBDBDBDDBD/DBADDBDBDBDBDBDBDBDBDBDDD/BDBDBDBDBDBDBDBDDDBDDDBBB/"
      + "CBDBDBDBDBDBDDADDBDDBDDCA/BDBDBDBDBDBDDBCBBDDBDDBDD/DBDADBDBDBDDBDBDDBBDDBADB/"
      + "BDBBDDBDBDCBDBDDBDDBBDDBD/DBDDBBDBDBBDBDDBDDBDDBBDA/BDBBDDBDBDDBDBBDDBDDBDDBB/"
      + "ABDDBBDBDBBDBDDBBDDBDDBDD/BDBBDDBDBDDBDBBDDBBDDBDBD/DBDDBBDBDBDDBDDBBDDBBDBDB/"
      + "BDDBDDBDBDBBDDBDDBBDDBDBD/DBBDBBDBDBDDBBDDBDDBDDBDD/BDDBDDBDBDDBDDBBDBDDBBDDB/"
      + "DBBDBDDBDDBDDBDDBDBBDDBBD"
  )
}

test "with no main lot, the limit on stacks changes nothing" {
  for seed in 0..300 {
    job = likely_job(seed)
    if job.lots.any(lot => 2 * lot.tiles() > job.stock) { continue }
    expect plan_for(with_limits(job, job.room.max_run, 5)).layout == plan_for(job).layout
  }
}

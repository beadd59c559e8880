import ./helpers { act_out, job_of, keeping, plan_for, with_limits }
import ./model {
  column_counts, is_even_across, is_even_floor, is_over_half, main_ratio, obeys_spec,
}
import ./plan { Plan }
import ./samples { everyday_job, job_in_step_with_rows, likely_job, mid_sized_job }
import ./search

fn is_even(plan: Plan) -> Bool { is_even_floor(plan.job, plan.layout) }

fn expect_even_across(plan: Plan) {
  for id in 0..plan.job.lots.size { expect is_even_across(plan.job, plan.layout, id) }
}

// Whether five tiles of one smaller lot lie corner to corner in a straight line.
fn has_diagonal(plan: Plan) -> Bool {
  width = plan.job.room.tiles_per_row
  for at, id in plan.layout {
    if is_over_half(plan.job, id) { continue }
    for across in [-1, 1] {
      is_line = [1, 2, 3, 4].all(step => plan.layout.get(at + step * (width + across)) == id)
      if is_line and 0 <= at % width + 4 * across < width { return true }
    }
  }

  false
}

// Plans the jobs that it can, and returns how many that is, and how many of those plans are even.
fn count_even(jobs: [Job]) -> (Int, Int) {
  var planned = 0, even = 0
  for wanted in jobs {
    plan = plan_for(wanted) catch _ { continue }
    expect obeys_spec(wanted, plan.layout)
    expect plan.uneven_lots.is_empty() == is_even(plan)
    planned += 1
    if is_even(plan) { even += 1 }
  }

  (planned, even)
}

// Where no lot may stack.

test "a lot with one tile to a row doesn't form a band down the room" {
  plan = plan_for(job_of(20, 13, 1, [(12, 10), (12, 10), (2, 10)]))

  // An even part of C's 20 tiles is under 8 for five columns.
  expect column_counts(plan.job, plan.layout, 2)[2..7].sum() <= 10
}

test "every lot is spread from one side of the room to the other" {
  for seed in 0..2000 {
    expect_even_across(plan_for(likely_job(seed)) catch :impossible { continue })
  }
}

test "a lot whose share is a whole number of tiles in each row is spread from side to side" {
  for seed in 0..500 { expect_even_across(plan_for(job_in_step_with_rows(seed))) }
}

// Where the main lot may stack.

test "loose limits don't let a top-up gather, or draw a diagonal line" {
  for seed in 0..500 {
    tight = everyday_job(seed)
    ratio = main_ratio(tight)
    for limit in [2 * ratio, job.max_tiles] {
      plan = plan_for(with_limits(tight, limit, limit))
      expect obeys_spec(plan.job, plan.layout)
      expect_even_across(plan)
      expect ratio < 4 or not has_diagonal(plan)
    }
  }
}

test "tight limits don't let a top-up gather" {
  for seed in 0..1000 { expect_even_across(plan_for(everyday_job(seed))) }
}

test "a few tiles are evened out across a very wide room" {
  for boxes in 2..=6 {
    expect_even_across(plan_for(job_of(30, 300, 300, [(900, 10), (boxes, 10)], max_stack: 30)))
  }
}

test "99 in 100 everyday plans with a main lot are even, at the ratio or looser" {
  set_time_limit(120s)
  (is_near_half, keep, times_ratio) = (each(false, true), each(0, 2), each(1, 2, 1_000_000))
  var jobs = List<Job>()
  for seed in 0..200 {
    everyday = everyday_job(seed, is_near_half)
    limit = times_ratio * main_ratio(everyday)
    jobs.push(keeping(with_limits(everyday, limit, limit), keep) else continue)
  }

  (planned, even) = count_even(jobs)
  expect planned > 150 and 100 * even >= 99 * planned
}

test "95 in 100 mid-sized plans with two large lots are even, at the ratio" {
  set_time_limit(300s)
  (planned, even) = count_even(List.filled_by(60, seed => mid_sized_job(seed)))
  expect planned > 30 and 100 * even >= 95 * planned
}

test "keeping two of each lot rarely costs an everyday job its plan, or its looks" {
  (is_near_half, has_main_lot) = each((false, true), (true, true), (false, false))
  var enough = 0, planned = 0
  for seed in 0..300 {
    everyday = everyday_job(seed, is_near_half, has_main_lot)
    wanted = keeping(with_limits(everyday, job.max_tiles, job.max_tiles), 2) else continue
    enough += 1
    plan = plan_for(wanted) catch _ { continue }
    planned += 1
    expect obeys_spec(wanted, plan.layout)
    act_out(plan)
    expect_even_across(plan)
  }

  expect enough > 250 and 100 * planned >= 95 * enough
}

// Where swaps within rows aren't enough.

test "a small lot is evened out even if its tiles can't move within their rows" {
  expect_even_across(
    plan_for(job_of(26, 24, 20, [(85, 8), (1, 10), (1, 10), (2, 7)], max_stack: 20))
  )
  expect_even_across(plan_for(job_of(30, 16, 15, [(2, 11), (1, 12), (81, 6)], max_stack: 15)))
  expect_even_across(plan_for(job_of(28, 20, 2, [(91, 4), (54, 4), (4, 4)], max_stack: 2)))
}

test "a small lot isn't laid in a few rows" {
  wanted = each(
    job_of(25, 13, 22, [(22, 15), (1, 15)], max_stack: 22, keep: 2),
    job_of(22, 23, 4, [(26, 11), (23, 11), (1, 11)], max_stack: 4),
    job_of(19, 8, 16, [(16, 10), (1, 10)], max_stack: 16, keep: 2),
    job_of(27, 23, 2, [(45, 6), (12, 4), (29, 13), (1, 8)], max_stack: 2),
    job_of(122, 33, 4, [(141, 15), (164, 15), (1, 15)], max_stack: 4),
  )

  expect is_even(plan_for(wanted))
}

test "a small lot doesn't form a band down one wall" {
  wanted = each(
    job_of(52, 43, 2, [(354, 4), (270, 4), (3, 13)], max_stack: 2),
    job_of(128, 101, 2, [(640, 11), (13, 11), (536, 11)], max_stack: 2),
  )

  expect is_even(plan_for(wanted))
}

test "evening out a pinned floor doesn't use the tiles that are kept" {
  // With nothing kept, it takes 29 of the 30 tiles of B and C, though 20 would keep the rules.
  lots = [(16, 10), (1, 15), (1, 15)]
  act_out(plan_for(job_of(20, 7, 3, lots, max_stack: 20, keep: each(1..=5))))
}

test "a job isn't refused for its looks" {
  // Every row needs another lot in its middle, and there's no tile to spare for anywhere else.
  plan = plan_for(job_of(20, 7, 3, [(12, 10), (1, 10), (1, 10)], max_stack: 20))
  expect column_counts(plan.job, plan.layout, 0) == [20, 20, 20, 0, 20, 20, 20]
}

// The whole floor is checked afterward, so a slip here would only show as a floor left uneven.
test "reworking a floor breaks no rule, and puts no tile in a diagonal line" {
  var changed = 0
  for seed in 0..400 {
    everyday = everyday_job(seed, is_near_half: seed % 3 == 0)
    limit = main_ratio(everyday) * (1 + seed % 2)
    wanted = keeping(with_limits(everyday, limit, limit), seed % 5 / 3) else continue
    :found(before) = search.find_layout(wanted, 10_000) else continue
    after = propose_floor(wanted, before)
    expect obeys_spec(wanted, after)
    if after != before { changed += 1 }

    width = wanted.room.tiles_per_row
    for at, id in after {
      expect id == before[at] or lining_up(wanted, after, at / width, at % width, id) == 0
    }
  }

  expect changed > 50
}

import ./helpers { job_of, keeping, plan_for, with_limits }
import ./job { LotId }
import ./model { any_good_layout, is_even_floor, is_over_half, obeys_spec }
import ./samples { everyday_job, small_jobs }

fn layout_with(job: Job, max_run: Int, max_stack: Int) -> List<LotId>? {
  changed = with_limits(job, max_run, max_stack)
  planned = plan_for(changed) catch _ { return none }
  expect obeys_spec(changed, planned.layout)
  planned.layout
}

fn is_planned(job: Job, max_run: Int, max_stack: Int) -> Bool {
  layout_with(job, max_run, max_stack) is not none
}

fn is_even(job: Job, max_run: Int, max_stack: Int) -> Bool {
  layout_with(job, max_run, max_stack) is some(layout) and is_even_floor(job, layout)
}

// The advice has to work, and not with either of the raised limits one lower.
fn expect_just_enough(job: Job, works: fn(Int, Int) -> Bool) {
  Limits { max_run, max_stack } = looser_limits(job) else panic("there's advice")
  expect max_run >= job.room.max_run and max_stack >= job.room.max_stack
  expect works(max_run, max_stack)
  expect max_run == job.room.max_run or not works(max_run - 1, max_stack)
  expect max_stack == job.room.max_stack or not works(max_run, max_stack - 1)
}

test "an everyday job gets a plan, or the limits that are just enough for an even one" {
  set_time_limit(120s)
  for seed in 0..40 {
    job = with_limits(everyday_job(seed), 1 + seed % 3, 1 + seed / 3 % 2)
    if is_planned(job, job.room.max_run, job.room.max_stack) { continue }
    expect is_even(job, max_tiles, max_tiles)
    expect_just_enough(job, (max_run, max_stack) => is_even(job, max_run, max_stack))
  }
}

test "a job with one limit as loose as can be gets a plan, or just enough for an even one" {
  set_time_limit(120s)
  for seed in 0..20 {
    (run, stack) = if seed % 2 == 0 { (2, max_tiles) } else { (max_tiles, 1) }
    job = with_limits(everyday_job(seed), run, stack)
    if is_planned(job, run, stack) { continue }
    expect is_even(job, max_tiles, max_tiles)
    expect_just_enough(job, (max_run, max_stack) => is_even(job, max_run, max_stack))
  }
}

test "if the loosest limits give an uneven plan, the advice is just enough for any plan" {
  // Such jobs are very rare. Boxes of one tile leave this one almost no way to move a tile.
  job = job_of(160, 2, 1, [(101, 2), (142, 1), (1, 30)], keep: 5)
  expect not is_planned(job, 1, 1)
  expect is_planned(job, max_tiles, max_tiles) and not is_even(job, max_tiles, max_tiles)
  expect_just_enough(job, (max_run, max_stack) => is_planned(job, max_run, max_stack))
}

test "a small job's advice agrees with trying every layout" {
  for job in small_jobs() + small_jobs().filter_map(job => keeping(job, 1)) {
    if any_good_layout(job) is not none { continue }

    has_main_lot =
      is_over_half(job, 0) or is_over_half(job, 1) or (job.lots.size > 2 and is_over_half(job, 2))
    if has_main_lot and any_good_layout(with_limits(job, max_tiles, max_tiles)) is not none {
      expect_just_enough(
        job,
        (max_run, max_stack) => any_good_layout(with_limits(job, max_run, max_stack)) is not none,
      )
    } else {
      expect looser_limits(job) is none
    }
  }
}

test "a limit that's loose already stays as it was given" {
  expect looser_limits(job_of(3, 4, max_tiles, [(2, 6)]))
    == Limits { max_run: max_tiles, max_stack: 3 }
  expect looser_limits(job_of(3, 4, 1, [(2, 6)], max_stack: max_tiles))
    == Limits { max_run: 4, max_stack: max_tiles }
}

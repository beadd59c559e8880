import ./helpers { any_good_layout, everyday_job, job_of, obeys_spec, small_jobs, with_limits }
import ./plan { Plan }

fn is_planned(job: Job, max_run: Int, max_stack: Int) -> Bool {
  changed = with_limits(job, max_run, max_stack)
  planned = Plan(changed, search.usual_steps(changed)) catch _ { return false }
  expect obeys_spec(changed, planned.layout)
  true
}

// The advice has to work, and not with either of the raised limits one lower.
fn expect_just_enough(job: Job, works: fn(Int, Int) -> Bool) {
  Limits { max_run, max_stack } = looser_limits(job) else panic("there's advice")
  expect max_run >= job.room.max_run and max_stack >= job.room.max_stack
  expect works(max_run, max_stack)
  expect max_run == job.room.max_run or not works(max_run - 1, max_stack)
  expect max_stack == job.room.max_stack or not works(max_run, max_stack - 1)
}

test "an everyday job gets a plan, or the limits that are just enough for one" {
  set_time_limit(120s)
  for seed in 0..40 {
    job = with_limits(everyday_job(seed), 1 + seed % 3, 1 + seed / 3 % 2)
    if is_planned(job, job.room.max_run, job.room.max_stack) { continue }
    expect_just_enough(job, (max_run, max_stack) => is_planned(job, max_run, max_stack))
  }
}

test "a small job's advice agrees with trying every layout" {
  for job in small_jobs() + small_jobs().filter_map(job => helpers.keeping(job, 1)) {
    if any_good_layout(job) is not none { continue }

    has_main_lot = helpers.is_over_half(job, 0)
      or helpers.is_over_half(job, 1)
      or (job.lots.size > 2 and helpers.is_over_half(job, 2))
    if has_main_lot and any_good_layout(with_limits(job, max_tiles, max_tiles)) is not none {
      expect_just_enough(
        job,
        (max_run, max_stack) => any_good_layout(with_limits(job, max_run, max_stack)) is not none,
      )
    } else {
      expect looser_limits(job) is none
    }
  }
}

test "a limit that's loose already stays as it was given" {
  expect looser_limits(job_of(3, 4, max_tiles, [(2, 6)]))
    == Limits { max_run: max_tiles, max_stack: 3 }
  expect looser_limits(job_of(3, 4, 1, [(2, 6)], max_stack: max_tiles))
    == Limits { max_run: 4, max_stack: max_tiles }
}

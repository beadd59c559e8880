import ./helpers { job_of, with_limits }
import ./model { any_good_layout, obeys_spec }
import ./samples {
  everyday_job, job_with_layout, likely_job, small_jobs, small_keeping_jobs, small_stacking_jobs,
}

fn search(job: Job) -> Outcome { find_layout(job, usual_steps(job)) }

fn is_solved(job: Job) -> Bool {
  search(job) is :found(layout) and layout.size == job.room.area() and obeys_spec(job, layout)
}

test "a small job gets a layout just if trying them all finds one" {
  for job in small_jobs() + small_stacking_jobs() + small_keeping_jobs() {
    if any_good_layout(job) is none {
      expect search(job) is :impossible
    } else {
      expect is_solved(job)
    }
  }
}

test "a likely job gets a layout, unless its counts rule that out" {
  for seed in 0..2000 {
    job = likely_job(seed)
    expect is_solved(job) or count_ranges.floor_ranges(job) is none
  }
}

test "a job that's made to fit a crowded floor gets a layout" {
  for seed in 0..1000 { expect is_solved(job_with_layout(seed).0) }
}

test "an everyday job gets a layout when both limits are its main lot's ratio to the rest" {
  for seed in 0..1000 { expect is_solved(everyday_job(seed)) }
}

test "letting the main lot stack doesn't lose a layout" {
  for seed in 0..2000 {
    job = likely_job(seed)
    if job.main_lot() is none or search(job) is not :found(_) { continue }
    for max_stack in [2, 30] {
      expect is_solved(with_limits(job, job.room.max_run, max_stack))
    }
  }
}

test "a main lot is solved beside a lot that needs nearly half of the floor" {
  limit = each(2, 4, 30)
  expect is_solved(job_of(28, 25, limit, [(98, 4), (1, 14), (7, 4), (87, 4)], max_stack: limit))
  expect is_solved(job_of(30, 25, limit, [(52, 8), (86, 4), (5, 4), (3, 8)], max_stack: limit))
  expect is_solved(job_of(27, 25, limit, [(29, 14), (66, 5), (3, 11)], max_stack: limit))
}

test "looser limits don't lose a layout that's found at the ratio" {
  (max_run, max_stack) = each((2, 2), (2, 9), (4, 4), (10, 10), (job.max_tiles, job.max_tiles))
  expect is_solved(job_of(39, 28, max_run, [(1, 10), (162, 4), (129, 4), (1, 8)], max_stack))
  expect is_solved(job_of(25, 25, max_run, [(4, 4), (75, 4), (3, 4), (90, 4)], max_stack, keep: 3))
}

// Without that, it would get neither a plan nor advice.
test "an everyday job gets a layout with the loosest limits" {
  for seed in 0..1000 {
    everyday = everyday_job(seed, is_near_half: seed % 4 > 0)
    expect is_solved(with_limits(everyday, job.max_tiles, job.max_tiles))
  }
}

test "a main lot and a top-up are solved" {
  expect is_solved(job_of(12, 14, 2, [(12, 10), (7, 10)], max_stack: 2))
  expect is_solved(job_of(30, 25, 4, [(150, 4), (15, 10)], max_stack: 4))  // No tile is spare.

  // Each column needs one.
  expect is_solved(job_of(30, 25, 25, [(75, 10), (2, 13)], max_stack: 29))
}

test "jobs with no slack are solved" {
  expect is_solved(job_of(20, 30, 1, [(30, 10), (30, 10)]))  // Only a checkerboard will do.
  expect is_solved(job_of(20, 30, 1, [(30, 10), (29, 10), (1, 10)]))
  expect is_solved(job_of(30, 30, 1, [(150, 2), (150, 2), (150, 2)]))
  expect is_solved(job_of(40, 3, 1, [(9, 6), (9, 6), (2, 6)]))
  expect is_solved(job_of(5, 8, 2, [(3, 7), (1, 19)]))  // A has to fill over half of the floor.
  expect is_solved(job_of(17, 19, 3, [(21, 9), (41, 4), (1, 12)]))
  expect is_solved(job_of(1, 9, 9, [(1, 9)]))
}

test "jobs that take foresight are solved" {
  // C's middle row is so thin that nearly all of A has to be saved for it.
  expect is_solved(job_of(3, 28, 2, [(1, 12), (14, 2), (3, 20)]))
  expect is_solved(job_of(27, 29, 2, [(9, 18), (103, 2), (5, 4), (40, 10)]))

  // D is over half of the stock, so the others have to finish well above their shares.
  expect is_solved(job_of(26, 9, 1, [(22, 2), (19, 3), (1, 18), (11, 12)]))
}

test "running out of choices shows what the counts can't" {
  // Each row needs a C, and the other tiles have to go B, A, B, A, B. That has too much A in the
  // middle.
  job = job_of(5, 2, 1, [(2, 1), (3, 1), (4, 2)])
  expect count_ranges.floor_ranges(job) is not none
  expect search(job) is :impossible
}

test "running out of steps isn't taken for an impossible job" {
  job = job_of(10, 10, 2, [(5, 10), (5, 10)])
  expect find_layout(job, 99) is :gave_up
  expect find_layout(job, 100) is :found(_)
}

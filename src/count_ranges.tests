import ./helpers { job_of }
import ./model { any_good_layout }
import ./samples { job_with_layout, likely_job, small_jobs, small_stacking_jobs }

test "with no tile to spare, each lot has to be used up" {
  expect floor_ranges(job_of(10, 10, 2, [(4, 10), (3, 10), (3, 10)]))
    == [Range { least: 40, most: 40 }, Range { least: 30, most: 30 }, Range { least: 30, most: 30 }]
}

test "a lot may hold a little over half of the stock, but not much" {
  half = Range { least: 50, most: 50 }
  expect floor_ranges(job_of(10, 10, 2, [(6, 10), (5, 10)])) == [half, half]
  expect floor_ranges(job_of(10, 10, 2, [(8, 10), (5, 10)])) is none
  expect floor_ranges(job_of(10, 10, 2, [(10, 10)])) is none
}

test "in a single row, only the length of a run limits a lot" {
  expect floor_ranges(job_of(1, 8, 3, [(6, 1), (2, 1)])) is not none
  expect floor_ranges(job_of(1, 8, 3, [(7, 1), (1, 1)])) is none
}

test "full outer rows can leave the inner ones too far below their share" {
  expect floor_ranges(job_of(19, 29, 3, [(30, 9), (32, 9)])) is none
}

test "two runs that are a row apart can't both have over half of one lot" {
  expect floor_ranges(job_of(38, 29, 1, [(119, 5), (64, 5), (53, 5)])) is none
}

test "a main lot that may stack is limited by its runs, and by its stacks" {
  lots = [(8, 10), (2, 10)]
  expect floor_ranges(job_of(10, 10, 4, lots, max_stack: 4)) is not none
  expect floor_ranges(job_of(10, 10, 2, lots, max_stack: 4)) is none
  expect floor_ranges(job_of(10, 10, 4, lots, max_stack: 2)) is none
}

test "the ranges never rule out a good layout" {
  for job in small_jobs() + small_stacking_jobs() {
    layout = any_good_layout(job)
    if floor_ranges(job) is some(ranges) {
      if layout is some(tiles) {
        for id, range in ranges {
          expect range.least <= tiles.count(tile => tile == id) <= range.most
        }
      }
    } else {
      expect layout is none
      expect job.lots.any(lot => 2 * lot.tiles() > job.stock)
    }
  }
}

test "the ranges hold a large floor that's crowded with one lot" {
  for seed in 0..500 {
    (job, layout) = job_with_layout(seed)
    ranges = floor_ranges(job) else panic("job {seed} has a layout")
    for id, range in ranges {
      expect range.least <= layout.count(tile => tile == id) <= range.most
    }
  }
}

test "a likely job is only ruled out if one lot holds over half of the stock" {
  for seed in 0..2000 {
    job = likely_job(seed)
    expect floor_ranges(job) is not none or job.lots.any(lot => 2 * lot.tiles() > job.stock)
  }
}

import ./helpers { act_out, job_of, keeping, plan_for }
import ./model { any_good_layout }
import ./samples { likely_job }

test "the setter never runs out of tiles, and no box is opened early" {
  for seed in 0..300 {
    job = likely_job(seed)
    if job.lots.all(lot => 2 * lot.tiles() <= job.stock) { act_out(plan_for(job)) }
  }
}

test "a job with no plan says whether that's certain" {
  expect plan_for(job_of(10, 10, 2, [(7, 10), (3, 10)])) fails :impossible
  expect Plan(job_of(10, 10, 2, [(5, 10), (5, 10)]), max_steps: 10) fails :gave_up
}

test "numbers at their limits don't overflow" {
  most = job.max_tiles
  lots: List<(Int, Int)> =
    each([(1, most / 2), (1, most / 2)], [(1, most - 2), (1, 2)], [(3, most / 10), (7, most / 10)])
  act_out(plan_for(job_of(each(1, 2), each(1, 2), each(1, most), lots, max_stack: each(1, most))))
}

test "a tiny lot can't stand in for more than a box over its share" {
  expect plan_for(job_of(2, 2, 1, [(1, job.max_tiles - 2), (2, 1)])) fails :impossible
}

type Few = Int where 1 <= it <= 4
type Kinds = List<(Few, Few)> where 1 <= it.size <= 5

test "any small job is planned, or has no good layout, whether or not it keeps tiles" (
  rows: Few,
  width: Few,
  max_run: Few,
  max_stack: Few,
  keep: Few,
  kinds: Kinds,
) {
  lots = kinds.map(((boxes, size)) => (Int(boxes), Int(size)))
  unkept = job_of(rows, width, max_run, lots, max_stack) catch :too_few_tiles(_, _) { return }
  for job in [0, Int(keep)].filter_map(tiles => keeping(unkept, tiles)) {
    if any_good_layout(job) is none {
      expect plan_for(job) fails :impossible
    } else {
      act_out(plan_for(job))
    }
  }
}

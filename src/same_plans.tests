// A setter can print a lost plan again, so no plan may change by accident.
import ./helpers { job_of, layout_of, plan_for, with_limits }
import ./job { Job, LotId }
import ./samples { everyday_job, likely_job, small_jobs, small_stacking_jobs }

// A checksum of the layouts of many jobs, and of which ones have none.
fn checksum(jobs: [Job]) -> Int {
  var sum = 0
  for job in jobs {
    layout = plan_for(job).layout catch :impossible { List<LotId>() }
    for tile in layout + [9] { sum = (sum * 31 + tile) % 1_000_000_007 }
  }

  sum
}

test "plans in which no lot may stack stay as they were" {
  expect checksum(List.filled_by(500, seed => likely_job(seed))) == 889_132_497
  expect checksum(small_jobs()) == 659_738_070
}

test "plans in which the main lot may stack stay as they were" {
  expect checksum(List.filled_by(200, seed => everyday_job(seed))) == 607_656_446
  expect checksum(small_stacking_jobs()) == 731_573_446
}

test "a floor with no main lot is laid as it was, tile for tile" {
  expect plan_for(job_of(8, 11, 2, [(4, 10), (4, 8), (3, 8)])).layout == layout_of(
    "ABACABCBABC/CABACABABAB/ABACACABCCA/BABACABABAC/"
      + "CBABABCBACA/BACABCBACAB/ACABABACABA/CABCBACABAB"
  )
}

test "a floor whose tiles move between rows is laid as it was, tile for tile" {
  wanted = job_of(19, 8, 16, [(16, 10), (1, 10)], max_stack: 16, keep: 2)
  expect plan_for(wanted).layout == layout_of(
    "AAAAAAAA/AAAAAAAA/AAAAAAAA/AAAAAAAA/BAAAAAAA/AAAAAAAA/AABAAAAA/AAAAAAAB/AAAAAAAA/ABAAAAAA/"
      + "AAAAAAAA/AAAAAAAA/AAAAAAAA/AAAAABAA/AAAAAAAA/AAAAAAAA/AAABBABA/AAAAAAAA/AAAAAAAA"
  )
}

test "a floor that falls back on its ratio is laid as it was, tile for tile" {
  wanted = job_of(25, 25, 4, [(4, 4), (75, 4), (3, 4), (90, 4)], max_stack: 4, keep: 3)
  expect plan_for(wanted).layout == layout_of(
    "DBDBDBDBDBDDDBDBABDBDBDBD/BDBDBDBDBDBDBDBDBDBDBDCDB/DBDBDDDBDBDBDBDBDBDBCBDBD/"
      + "BDCDDDBDBDBABDBDBDBDBDBDB/DBDBDBDDDBDBABDBDBDBDBDBD/BDBDBDBDDDBDBDBDBDBCBDBDB/"
      + "DDDBDBDBDBDBDBDBDBABDBDBD/DDBDBABDCDBDBDBDBDBDBDBDD/DBDBDBDBDBDBDBDBDBDBDBDDB/"
      + "BDDDBDBDBABDBDBDBDBDBDDBD/DBADDBDBDBDBDBDBDBDBDBDDD/BDBDBDBDBDBDBDBDDDBDDDBBB/"
      + "CBDBDBDBDBDBDDADDBDDBDDCA/BDBDBDBDBDBDDBCBBDDBDDBDD/DBDADBDBDBDDBDBDDBBDDBADB/"
      + "BDBBDDBDBDCBDBDDBDDBBDDBD/DBDDBBDBDBBDBDDBDDBDDBBDA/BDBBDDBDBDDBDBBDDBDDBDDBB/"
      + "ABDDBBDBDBBDBDDBBDDBDDBDD/BDBBDDBDBDDBDBBDDBBDDBDBD/DBDDBBDBDBDDBDDBBDDBBDBDB/"
      + "BDDBDDBDBDBBDDBDDBBDDBDBD/DBBDBBDBDBDDBBDDBDDBDDBDD/BDDBDDBDBDDBDDBBDBDDBBDDB/"
      + "DBBDBDDBDDBDDBDDBDBBDDBBD"
  )
}

test "with no main lot, the limit on stacks changes nothing" {
  for seed in 0..300 {
    job = likely_job(seed)
    if job.lots.any(lot => 2 * lot.tiles() > job.stock) { continue }
    expect plan_for(with_limits(job, job.room.max_run, 5)).layout == plan_for(job).layout
  }
}

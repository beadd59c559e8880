import ./helpers { job_of, keeping, layout_of, plan_for, with_limits }
import ./model { obeys_spec }
import ./samples { everyday_job, small_keeping_jobs }

// What the setter is told, if the job gets no plan.
fn refusal_of(wanted: Job) -> Text? {
  _ = plan_for(wanted) catch e { return Refusal(wanted, e).message() }
  none
}

test "giving up isn't worded as a certainty" {
  expect Refusal(job_of(2, 2, 1, [(2, 1), (2, 1)]), :gave_up).message()
    == "the search gave up without a plan, though there may be one. "
      + "Small boxes leave little slack in the shares, so try another mix of boxes."
}

test "a lot isn't called too large for a job that has a plan" {
  job = job_of(15, 17, 1, [(142, 1), (39, 1), (23, 1), (30, 1), (13, 1), (36, 1)])
  layout = layout_of(
    "BADADABACAEABAFAF/ADADABACAFAFAEABA/CAFABAFADADABACAF/ABAEAFADABACAFABA/BADABACAFAEACADAF/"
      + "AFACADADAFABABAEA/FACABABADADAEABAF/AFABADACADAFACABA/EABADACAFAFAFADAB/ABAFACADABABAEAFA/"
      + "BACABACAEADAFADAF/ADABADAFACAEABAFA/BAFABABACADADAFAC/ACAFAFADADABABAEA/FAEACABABABAFADAF"
  )

  expect layout.size == job.room.area() and obeys_spec(job, layout)
  expect Refusal(job, :gave_up).message()
    == "the search gave up without a plan, though there may be one. Lot A holds 142 of the 283 "
      + "tiles, so it may help to swap some of its boxes for other lots. "
      + "Or try --max-run 1 --max-stack 2."
}

test "a lot isn't called too large if the search gives up on the same job with nothing kept" {
  job = job_of(11, 9, 5, [(8, 11), (2, 11)], max_stack: 3, keep: 5)
  expect refusal_of(job)
    == "no plan can keep the rules. Lot A holds 88 of the 110 tiles, "
      + "so it may help to swap some of its boxes for other lots. "
      + "Or try --max-run 5 --max-stack 5."
}

const keep_fewer_for_limits =
  "Without --keep, looser limits would get a plan, so try keeping fewer tiles."

test "a refusal with no limits speaks of --keep just if dropping it gets a plan or limits" {
  set_time_limit(120s)
  var jobs = small_keeping_jobs(), for_limits = 0
  for seed in 0..80 {
    tight = with_limits(everyday_job(seed), 2, 1)
    jobs.push(keeping(tight, 12) else continue)
  }

  for kept in jobs {
    told = refusal_of(kept) else continue
    if told.contains("Or try") {
      expect not told.contains(keep_fewer_for_limits)
      continue
    }

    (_, some(hint)) = told.cut_text(". ") else panic("there's a hint")
    match refusal_of(Job(kept.room, kept.lots)) {
      none => expect hint == "The job gets a plan without --keep, so try keeping fewer tiles."
      some(unkept) if unkept.contains("Or try") => {
        expect hint == keep_fewer_for_limits
        for_limits += 1
      }
      some(_) => expect not hint.contains("--keep")
    }
  }

  expect for_limits > 10
}

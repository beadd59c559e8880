import server/scenarios { run_command }
import ./helpers { job_of, keeping, layout_of, plan_for, with_limits }
import ./main { failure, room, with_tool }
import ./model { obeys_spec }
import ./samples { everyday_job, small_keeping_jobs }

with scenarios

const keep_fewer =
  "no plan can keep the rules. The job gets a plan without --keep, so try keeping fewer tiles."

const keep_fewer_for_limits =
  "Without --keep, looser limits would get a plan, so try keeping fewer tiles."

// What the setter is told, if the job gets no plan.
fn refusal_of(wanted: Job) -> Text? {
  _ = plan_for(wanted) catch e { return Refusal(wanted, e).message() }
  none
}

// Blaming the lots.

test "a job with too much of one lot is explained, and exits with 1" {
  with_tool(() => {
    message = "no plan can keep the rules. Lot B holds 18 of the 24 tiles, "
      + "which is too many to spread out. Swap some of its boxes for other lots. "
      + "Or try --max-run 3 --max-stack 3."
    expect run_command("{room} A:2x3 B:6x3") == failure(1, message)
    expect Exec.calls.is_empty()
  })
}

test "giving up isn't worded as a certainty" {
  expect Refusal(job_of(2, 2, 1, [(2, 1), (2, 1)]), :gave_up).message()
    == "the search gave up without a plan, though there may be one. "
      + "Small boxes leave little slack in the shares, so try another mix of boxes."
}

test "a lot isn't called too large for a job that has a plan" {
  job = job_of(15, 17, 1, [(142, 1), (39, 1), (23, 1), (30, 1), (13, 1), (36, 1)])
  layout = layout_of(
    "BADADABACAEABAFAF/ADADABACAFAFAEABA/CAFABAFADADABACAF/ABAEAFADABACAFABA/BADABACAFAEACADAF/"
      + "AFACADADAFABABAEA/FACABABADADAEABAF/AFABADACADAFACABA/EABADACAFAFAFADAB/ABAFACADABABAEAFA/"
      + "BACABACAEADAFADAF/ADABADAFACAEABAFA/BAFABABACADADAFAC/ACAFAFADADABABAEA/FAEACABABABAFADAF"
  )

  expect layout.size == job.room.area() and obeys_spec(job, layout)
  expect Refusal(job, :gave_up).message()
    == "the search gave up without a plan, though there may be one. Lot A holds 142 of the 283 "
      + "tiles, so it may help to swap some of its boxes for other lots. "
      + "Or try --max-run 1 --max-stack 2."
}

test "a lot isn't called too large if the search gives up on the same job with nothing kept" {
  job = job_of(11, 9, 5, [(8, 11), (2, 11)], max_stack: 3, keep: 5)
  expect refusal_of(job)
    == "no plan can keep the rules. Lot A holds 88 of the 110 tiles, "
      + "so it may help to swap some of its boxes for other lots. "
      + "Or try --max-run 5 --max-stack 5."
}

// Suggesting limits.

test "a refusal ends with limits that do get a plan" {
  (job, given, advised) = each(
    (
      "--rows 12 --tiles-per-row 14 4471:12x10 4472:7x10",
      "--max-run 2",
      "--max-run 2 --max-stack 2",
    ),
    ("--rows 3 --tiles-per-row 4 A:2x6", "--max-run 2", "--max-run 4 --max-stack 3"),
    (
      "--rows 2 --tiles-per-row 3 A:2x2 B:1x2",
      "--max-run 1 --max-stack 2",
      "--max-run 2 --max-stack 2",
    ),
    (
      "--rows 1 --tiles-per-row 7 A:2x3 B:1x1",
      "--max-run 1 --max-stack 5",
      "--max-run 3 --max-stack 5",
    ),
  )

  with_tool(() => {
    refused = run_command("{given} {job}")
    expect refused.exit_code == 1 and refused.stdout == "" and Exec.calls.is_empty()
    expect refused.stderr.ends_with("for other lots. Or try {advised}.\n")
    expect run_command("{advised} {job}").exit_code == 0
  })
}

test "suggested limits don't force a band that looser ones avoid" {
  (job, given) = each(
    ("--rows 23 --tiles-per-row 13 A:24x13 B:1x13", "--max-run 2"),
    ("--rows 24 --tiles-per-row 10 A:16x15 B:2x15", "--max-run 2 --max-stack 1000000000"),
  )

  with_tool(() => {
    refused = run_command("{job} {given}")
    (_, some(advised)) = refused.stderr.cut_text(" Or try ") else panic("there's advice")
    planned = run_command("{job} {advised.trim_suffix(".\n")}")
    expect planned.exit_code == 0 and not planned.stderr.contains("uneven")
  })
}

test "a top-up that would fill one row is advised limits that spread it" {
  with_tool(() => {
    refused = run_command("--rows 23 --tiles-per-row 13 --max-run 2 A:24x13 B:1x13")
    expect refused.exit_code == 1 and refused.stdout == ""
    expect refused.stderr.ends_with("for other lots. Or try --max-run 13 --max-stack 19.\n")
  })
}

test "giving up ends with advice" {
  with_tool(() => {
    message = "the search gave up without a plan, though there may be one. Lot A holds 88 of the "
      + "110 tiles, so it may help to swap some of its boxes for other lots. "
      + "Or try --max-run 5 --max-stack 4."
    expect run_command("--rows 11 --tiles-per-row 9 --max-run 5 --max-stack 3 A:8x11 B:2x11")
      == failure(1, message)
  })
}

test "a job that gets a plan at its ratio isn't refused with looser limits" {
  job = "--rows 55 --tiles-per-row 25 A:1x4 B:194x4 C:1x4 D:189x4"
  with_tool(() => {
    expect run_command("{job} --max-run 2 --max-stack 2").exit_code == 0
    expect run_command("{job} --max-run 1000000000 --max-stack 1000000000").exit_code == 0

    refused = run_command("{job} --max-run 2")
    expect refused.exit_code == 1 and refused.stdout == ""
    expect refused.stderr.ends_with(" Or try --max-run 2 --max-stack 2.\n")
  })
}

test "if the loosest limits get no plan, there's no advice" {
  with_tool(() => {
    message = "no plan can keep the rules. Lot A holds 12 of the 17 tiles, "
      + "which is too many to spread out. Swap some of its boxes for other lots."
    expect run_command("--rows 15 --tiles-per-row 1 --max-run 1 A:12x1 B:4x1 C:1x1")
      == failure(1, message)
  })
}

test "with no main lot, there's no advice" {
  with_tool(() => {
    message = "no plan can keep the rules. Small boxes leave little slack in the shares, "
      + "so try another mix of boxes."
    expect run_command("--rows 6 --tiles-per-row 3 --max-run 1 A:9x1 B:8x1 C:4x1")
      == failure(1, message)
  })
}

// Blaming the kept tiles.

test "if it's the kept tiles that cost the plan, the lots aren't blamed" {
  (job, keep) = each(
    ("--rows 2 --tiles-per-row 2 --max-run 1 A:1x6 B:1x4 C:1x3", 3),
    ("--rows 12 --tiles-per-row 14 --max-run 2 A:10x10 B:10x10 C:2x4", 8),  // C misses its share.
    ("--rows 15 --tiles-per-row 17 --max-run 17 --max-stack 15 A:2x4 B:19x14", 5),
  )

  with_tool(() => {
    expect run_command("{job} --keep {keep}") == failure(1, keep_fewer)
    expect Exec.calls.is_empty()
    expect run_command(job).exit_code == 0
  })
}

test "if it's the kept tiles that leave no limits to suggest, the lots aren't blamed" {
  (job, keep, fewer) = each(
    ("--rows 10 --tiles-per-row 12 --max-run 3 A:8x4 B:4x4 C:22x4", 5, 4),
    ("--rows 12 --tiles-per-row 14 --max-run 2 A:13x10 B:7x10 C:2x4", 8, 0),
  )

  with_tool(() => {
    expect run_command("{job} --keep {keep}")
      == failure(1, "no plan can keep the rules. {keep_fewer_for_limits}")

    advised = run_command("{job} --keep {fewer}")
    expect advised.exit_code == 1 and advised.stdout == ""
    expect advised.stderr.contains("Swap some of its boxes for other lots. Or try --max-run")
  })
}

test "a refusal with no limits speaks of --keep just if dropping it gets a plan or limits" {
  set_time_limit(120s)
  var jobs = small_keeping_jobs(), for_limits = 0
  for seed in 0..80 {
    tight = with_limits(everyday_job(seed), 2, 1)
    jobs.push(keeping(tight, 12) else continue)
  }

  for kept in jobs {
    told = refusal_of(kept) else continue
    if told.contains("Or try") {
      expect not told.contains(keep_fewer_for_limits)
      continue
    }

    (_, some(hint)) = told.cut_text(". ") else panic("there's a hint")
    match refusal_of(Job(kept.room, kept.lots)) {
      none => expect hint == "The job gets a plan without --keep, so try keeping fewer tiles."
      some(unkept) if unkept.contains("Or try") => {
        expect hint == keep_fewer_for_limits
        for_limits += 1
      }
      some(_) => expect not hint.contains("--keep")
    }
  }

  expect for_limits > 10
}

test "a job that has no plan anyway is refused in the same words with --keep as without" {
  job = "--rows 12 --tiles-per-row 14 --max-run 2 4471:12x10 4472:7x10"
  with_tool(() => {
    refused = run_command("{job} --keep 2")
    expect refused.exit_code == 1 and refused == run_command(job)
  })
}

test "suggested limits get a plan with the same tiles kept" {
  job = "--rows 7 --tiles-per-row 1 --max-run 1 A:3x3 B:1x3"
  with_tool(() => {
    expect run_command("{job} --max-stack 2 --keep 2")
      == failure(1, "{keep_fewer} Or try --max-run 1 --max-stack 3.")
    expect run_command("{job} --max-stack 3 --keep 2").exit_code == 0
  })
}

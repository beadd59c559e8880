// Finds looser limits that would get a plan, for a job with a main lot that got none.
//
// The search can give up, so limits that are looser than some that work aren't sure to work too.
// So this never reasons from one answer to another. What it says of some limits, it has tried.
import ./job { Count, Job, max_tiles }
import ./search

pub data Limits { max_run: Count, max_stack: Count }

pub const loosest = Limits { max_run: max_tiles, max_stack: max_tiles }

// Whether the same command with these limits would get a plan.
pub fn gets_plan(job: Job, limits: Limits) -> Bool {
  changed = job.with_limits(limits.max_run, limits.max_stack)
  search.find_layout(changed, search.usual_steps(changed)) is :found(_)
}

// The limits get a plan, and neither is below the job's own. Lowering a raised one by one gets
// none.
pub spec fn is_just_enough(job: Job, limits: Limits) -> Bool {
  Limits { max_run, max_stack } = limits
  gets_plan(job, limits)
    and max_run >= job.room.max_run
    and max_stack >= job.room.max_stack
    and (max_run == job.room.max_run
      or not gets_plan(job, Limits { max_run: max_run - 1, max_stack }))
    and (max_stack == job.room.max_stack
      or not gets_plan(job, Limits { max_run, max_stack: max_stack - 1 }))
}

pub fn looser_limits(job: Job) -> Limits? {
  claim (result is none) == (job.main_lot() is none or not gets_plan(job, loosest))
  claim if result is some(limits) { is_just_enough(job, limits) }

  if job.main_lot() is none or not gets_plan(job, loosest) { return none }

  // Raising both together keeps them close. One that's far looser than the other would let the
  // top-up be squeezed into a few columns or rows.
  (given_run, given_stack) = (job.room.max_run, job.room.max_stack)
  both = lowest_that_works(min(given_run, given_stack), max_tiles, limit => {
    gets_plan(job, Limits { max_run: max(given_run, limit), max_stack: max(given_stack, limit) })
  })

  var max_run: Count = max(given_run, both), max_stack: Count = max(given_stack, both)
  loop {
    if max_run > given_run and gets_plan(job, Limits { max_run: max_run - 1, max_stack }) {
      max_run = lowest_that_works(given_run - 1, max_run - 1, limit => gets_plan(job, Limits {
        max_run: limit,
        max_stack,
      }))
    } else if max_stack > given_stack
        and gets_plan(job, Limits { max_run, max_stack: max_stack - 1 }) {
      max_stack = lowest_that_works(given_stack - 1, max_stack - 1, limit => gets_plan(job, Limits {
        max_run,
        max_stack: limit,
      }))
    } else {
      return Limits { max_run, max_stack }
    }
  }
}

// Looks above `too_low` for a limit that works, given that `enough` does. The answer is usually
// small, so this doubles from below before it halves the gap.
fn lowest_that_works(too_low: Int, enough: Count, works: fn(Count) -> Bool) -> Count {
  var low = too_low, high = enough
  while high - low > 1 {
    limit = Count(min(max(2 * low, 1), (low + high) / 2))
    if works(limit) { high = limit } else { low = limit }
  }

  high
}

pub fn Limits.suggestion(self) -> Text { "Or try --max-run {@max_run} --max-stack {@max_stack}." }

// Finds looser limits that would get a plan, for a job with a main lot that got none. The tightest
// that do can force a band, so it looks for an even plan if the loosest limits give one.
//
// The search can give up, so limits that are looser than some that work aren't sure to work too.
// So this never reasons from one answer to another. What it says of some limits, it has tried.
import ./job { Count, Job, has_ratio, max_tiles }
import ./plan { Plan }
import ./search

pub data Limits { max_run: Count, max_stack: Count }

pub const loosest = Limits { max_run: max_tiles, max_stack: max_tiles }

// Whether the same command with these limits would get a plan.
pub fn gets_plan(job: Job, limits: Limits) -> Bool {
  changed = job.with_limits(limits.max_run, limits.max_stack)
  search.find_layout(changed, search.usual_steps(changed)) is :found(_)
}

// Whether the same command with these limits would get a plan with no uneven lot.
fn gets_even_plan(job: Job, limits: Limits) -> Bool {
  changed = job.with_limits(limits.max_run, limits.max_stack)
  planned = Plan(changed, search.usual_steps(changed)) catch _ { return false }
  planned.uneven_lots.is_empty()
}

// A job that gets a plan with both limits at its ratio gets one with any looser limits.
pub proof fn loosening_keeps_a_plan(job: Job, ratio: Count, looser: Limits) {
  require has_ratio(job, ratio), looser.max_run >= ratio, looser.max_stack >= ratio
  claim if gets_plan(job, Limits { max_run: ratio, max_stack: ratio }) returns at_ratio {
    if gets_plan(job, looser) returns when_looser { when_looser or not at_ratio }
  }

  // Changing the limits doesn't change the ratio, so the looser job falls back on the tight one.
  spec tight = job.with_limits(ratio, ratio)
  spec loose = job.with_limits(looser.max_run, looser.max_stack)
  prove has_ratio(tight, ratio) and has_ratio(loose, ratio)
}

// The limits get a plan, which is even if the plan for the loosest limits is.
spec fn is_enough(job: Job, limits: Limits) -> Bool {
  gets_plan(job, limits) and (gets_even_plan(job, limits) or not gets_even_plan(job, loosest))
}

// The limits are enough, and neither is below the job's own. Lowering a raised one by one isn't.
pub spec fn is_just_enough(job: Job, limits: Limits) -> Bool {
  Limits { max_run, max_stack } = limits
  is_enough(job, limits)
    and max_run >= job.room.max_run
    and max_stack >= job.room.max_stack
    and (max_run == job.room.max_run
      or not is_enough(job, Limits { max_run: max_run - 1, max_stack }))
    and (max_stack == job.room.max_stack
      or not is_enough(job, Limits { max_run, max_stack: max_stack - 1 }))
}

// Whether there are limits to suggest, if the job gets no plan.
pub fn can_help(job: Job) -> Bool { job.main_lot() is not none and gets_plan(job, loosest) }

pub fn looser_limits(job: Job) -> Limits? {
  claim (result is none) == (job.main_lot() is none or not gets_plan(job, loosest))
  claim if result is some(limits) { is_just_enough(job, limits) }

  if not can_help(job) { return none }

  aim = Aim { is_even: gets_even_plan(job, loosest), has_fallback: has_fallback(job) }

  // Raising both together keeps them close. One that's far looser than the other would let the
  // top-up be squeezed into a few columns or rows.
  given = Limits { max_run: job.room.max_run, max_stack: job.room.max_stack }
  proof falls_back_on_ratio(job, loosest)
  var limits = tighten(job, aim, given, :both, min(given.max_run, given.max_stack), max_tiles)
  loop {
    invariant limits.max_run >= given.max_run and limits.max_stack >= given.max_stack

    // A limit is only lowered to one that has been tried.
    invariant meets(job, aim, limits)

    Limits { max_run, max_stack } = limits
    if max_run > given.max_run and meets(job, aim, limits.set(:run, max_run - 1)) {
      limits = tighten(job, aim, limits, :run, given.max_run - 1, max_run - 1)
    } else if max_stack > given.max_stack and meets(job, aim, limits.set(:stack, max_stack - 1)) {
      limits = tighten(job, aim, limits, :stack, given.max_stack - 1, max_stack - 1)
    } else {
      proof falls_back_on_ratio(job, limits)
      proof falls_back_on_ratio(job, limits.set(:run, max(max_run - 1, 1)))
      proof falls_back_on_ratio(job, limits.set(:stack, max(max_stack - 1, 1)))
      return limits
    }
  }
}

// These are slow to work out, and are the same for all the limits that are tried.
data Aim { is_even: Bool, has_fallback: Bool }

// Whether the search finds a layout for the job's ratio, which looser limits can fall back on.
fn has_fallback(job: Job) -> Bool {
  ratio = job.ratio() else return false
  has_own_layout(job, Limits { max_run: ratio, max_stack: ratio })
}

fn has_own_layout(job: Job, limits: Limits) -> Bool {
  changed = job.with_limits(limits.max_run, limits.max_stack)
  search.run_attempts(changed, search.usual_steps(changed)) is :found(_)
}

// The same as `is_enough`. It skips the search for the job's ratio where that's known to fail.
fn meets(job: Job, aim: Aim, limits: Limits) -> Bool {
  has_plan = if aim.has_fallback { gets_plan(job, limits) } else { has_own_layout(job, limits) }
  has_plan and (not aim.is_even or gets_even_plan(job, limits))
}

// Whatever its limits, a job falls back on the same search.
proof fn falls_back_on_ratio(job: Job, limits: Limits) {
  spec changed = job.with_limits(limits.max_run, limits.max_stack)
  claim changed.ratio() == job.ratio()
  claim if job.ratio() is some(ratio) {
    changed.with_limits(ratio, ratio) == job.with_limits(ratio, ratio)
      and (limits.max_stack < ratio
        or search.usual_steps(changed) == search.usual_steps(job.with_limits(ratio, ratio)))
  }
}

type Which = run | stack | both

// Setting both only raises them.
fn Limits.set(self, which: Which, limit: Count) -> Limits {
  match which {
    :run => Limits { ..self, max_run: limit }
    :stack => Limits { ..self, max_stack: limit }
    :both => Limits { max_run: max(@max_run, limit), max_stack: max(@max_stack, limit) }
  }
}

// Looks above `too_low` for a low setting that meets the aim, given that `enough` does. The answer
// is usually small, so this doubles from below before it halves the gap.
fn tighten(
  job: Job,
  aim: Aim,
  limits: Limits,
  which: Which,
  too_low: Int,
  enough: Count,
) -> Limits {
  require 0 <= too_low <= enough
  claim result == limits.set(which, enough) or meets(job, aim, result)
  claim any limit: Count {
    result == limits.set(which, limit) and (limit > too_low or limit == enough)
  }

  var low = too_low, high = enough
  while high - low > 1 {
    // The upper end only moves to a setting that has been tried.
    invariant high == enough or meets(job, aim, limits.set(which, high))
    invariant low >= too_low and (high > too_low or high == enough)

    limit = Count(min(max(2 * low, 1), (low + high) / 2))
    if meets(job, aim, limits.set(which, limit)) { high = limit } else { low = limit }
  }

  limits.set(which, high)
}

pub fn Limits.suggestion(self) -> Text { "Or try --max-run {@max_run} --max-stack {@max_stack}." }

// Finds looser limits that would get a plan, for a job with a main lot that got none. The tightest
// that do can force a band, so it looks for an even plan if the loosest limits give one.
//
// The search can give up, so limits that are looser than some that work aren't sure to work too.
// So limits are only suggested once they've been tried.
import ./job { Count, Job, has_ratio, max_tiles }
import ./plan { Plan }
import ./search { Searcher }

pub data Limits { max_run: Count, max_stack: Count }

const loosest = Limits { max_run: max_tiles, max_stack: max_tiles }

type Goal = any_plan | even_plan

// Whether the same command with these limits would reach the goal. Only claims use this.
fn would_get(job: Job, limits: Limits, goal: Goal) -> Bool {
  changed = job.with_limits(limits.max_run, limits.max_stack)
  steps = search.usual_steps(changed)
  match goal {
    :any_plan => search.find_layout(changed, steps) is :found(_)
    :even_plan => Plan(changed, steps).uneven_lots.is_empty() catch _ { false }
  }
}

// The quick way to the same answer. It only evens out a floor if the goal calls for that.
fn try_limits(edit searcher: Searcher, job: Job, limits: Limits, goal: Goal) -> Bool {
  claim result == would_get(job, limits, goal)

  changed = job.with_limits(limits.max_run, limits.max_stack)
  :found(layout) = searcher.find_layout(changed, search.usual_steps(changed)) else return false
  goal is :any_plan or Plan.from_layout(changed, layout).uneven_lots.is_empty()
}

// A job that gets a plan with both limits at its ratio gets one with any looser limits.
pub proof fn loosening_keeps_a_plan(job: Job, ratio: Count, looser: Limits) {
  require has_ratio(job, ratio), looser.max_run >= ratio, looser.max_stack >= ratio
  claim if would_get(job, Limits { max_run: ratio, max_stack: ratio }, :any_plan) returns at_ratio {
    if would_get(job, looser, :any_plan) returns when_looser { when_looser or not at_ratio }
  }

  // Changing the limits doesn't change the ratio, so the looser job falls back on the tight one.
  spec tight = job.with_limits(ratio, ratio)
  spec loose = job.with_limits(looser.max_run, looser.max_stack)
  prove has_ratio(tight, ratio) and has_ratio(loose, ratio)
}

// The limits get a plan, which is even if the plan for the loosest limits is.
spec fn is_enough(job: Job, limits: Limits) -> Bool {
  would_get(job, limits, :any_plan)
    and (would_get(job, limits, :even_plan) or not would_get(job, loosest, :even_plan))
}

// The limits are enough, and neither is below the job's own. Lowering a raised one by one isn't.
pub spec fn is_just_enough(job: Job, limits: Limits) -> Bool {
  Limits { max_run, max_stack } = limits
  is_enough(job, limits)
    and max_run >= job.room.max_run
    and max_stack >= job.room.max_stack
    and (max_run == job.room.max_run
      or not is_enough(job, Limits { max_run: max_run - 1, max_stack }))
    and (max_stack == job.room.max_stack
      or not is_enough(job, Limits { max_run, max_stack: max_stack - 1 }))
}

// Whether there are limits to suggest, if the job gets no plan.
pub fn can_help(job: Job) -> Bool {
  claim result == (job.main_lot() is not none and would_get(job, loosest, :any_plan))

  var searcher = Searcher()
  job.main_lot() is not none and try_limits(edit searcher, job, loosest, :any_plan)
}

pub fn looser_limits(job: Job) -> Limits? {
  claim (result is none) == (job.main_lot() is none or not would_get(job, loosest, :any_plan))
  claim if result is some(limits) { is_just_enough(job, limits) }

  if not can_help(job) { return none }

  var searcher = Searcher()
  goal: Goal = if try_limits(edit searcher, job, loosest, :even_plan) {
    :even_plan
  } else {
    :any_plan
  }

  // Raising both together keeps them close. One that's far looser than the other would let the
  // top-up be squeezed into a few columns or rows.
  given = Limits { max_run: job.room.max_run, max_stack: job.room.max_stack }
  lower_given = min(given.max_run, given.max_stack)
  var limits = tighten(edit searcher, job, goal, given, :both, lower_given, max_tiles)
  loop {
    invariant limits.max_run >= given.max_run and limits.max_stack >= given.max_stack

    // A limit is only lowered to one that has been tried.
    invariant would_get(job, limits, goal)

    Limits { max_run, max_stack } = limits
    if max_run > given.max_run
        and try_limits(edit searcher, job, limits.set(:run, max_run - 1), goal) {
      limits = tighten(edit searcher, job, goal, limits, :run, given.max_run - 1, max_run - 1)
    } else if max_stack > given.max_stack
        and try_limits(edit searcher, job, limits.set(:stack, max_stack - 1), goal) {
      limits = tighten(edit searcher, job, goal, limits, :stack, given.max_stack - 1, max_stack - 1)
    } else {
      return limits
    }
  }
}

type Which = run | stack | both

// Setting both only raises them.
fn Limits.set(self, which: Which, limit: Count) -> Limits {
  match which {
    :run => Limits { ..self, max_run: limit }
    :stack => Limits { ..self, max_stack: limit }
    :both => Limits { max_run: max(@max_run, limit), max_stack: max(@max_stack, limit) }
  }
}

// Looks above `too_low` for a low setting that reaches the goal, given that `enough` does. The
// answer is usually small, so this doubles from below before it halves the gap.
fn tighten(
  edit searcher: Searcher,
  job: Job,
  goal: Goal,
  limits: Limits,
  which: Which,
  too_low: Int,
  enough: Count,
) -> Limits {
  require 0 <= too_low <= enough
  claim result == limits.set(which, enough) or would_get(job, result, goal)
  claim any limit: Count {
    result == limits.set(which, limit) and (limit > too_low or limit == enough)
  }

  var low = too_low, high = enough
  while high - low > 1 {
    // The upper end only moves to a setting that has been tried.
    invariant high == enough or would_get(job, limits.set(which, high), goal)
    invariant low >= too_low and (high > too_low or high == enough)

    limit = Count(min(max(2 * low, 1), (low + high) / 2))
    if try_limits(edit searcher, job, limits.set(which, limit), goal) {
      high = limit
    } else {
      low = limit
    }
  }

  limits.set(which, high)
}

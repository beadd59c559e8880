// What the setter is told when a job gets no plan: whether that's certain, the likely cause, and
// any looser limits that would get one.
import ./advice { Limits }
import ./job { Job, LotId }
import ./plan { NoPlan }
import ./rules { is_impossible }
import ./search

pub type Refusal {
  pub readonly job: Job,
  pub readonly reason: NoPlan,
  cause: Cause,
  pub readonly limits: Limits?,
}
  claim @reason is :gave_up or is_impossible(@job)

  // To say that the lots are at fault, there has to be something wrong with them.
  claim if @cause is :main_lot_too_large(_) { is_impossible(@job.keeping_none()) }

type Cause =
  | keep_costs_plan    // The job gets a plan with no tiles kept.
  | keep_costs_advice  // No limits can be suggested, but some could with no tiles kept.
  | main_lot_too_large(LotId)
  | main_lot_may_be_too_large(LotId)
  | small_boxes

// This is slow, since it searches again with other limits, and with no tiles kept.
pub fn Refusal.new(job: Job, reason: NoPlan) -> Refusal {
  proved require reason is :gave_up or is_impossible(job)
  claim result.job == job and result.reason == reason
  claim if result.limits is some(limits) { advice.is_just_enough(job, limits) }

  limits = advice.looser_limits(job)
  Refusal { job, reason, cause: find_cause(job, reason, has_advice: limits is not none), limits }
}

// The first cause that applies. The lots are only blamed if the job would fare no better with no
// tiles kept, and only blamed for certain if it's impossible both ways.
fn find_cause(job: Job, reason: NoPlan, has_advice: Bool) -> Cause {
  proved require reason is :gave_up or is_impossible(job)
  claim if result is :main_lot_too_large(_) { is_impossible(job.keeping_none()) }

  var is_certain = reason is :impossible
  if job.keep > 0 {
    unkept = job.keeping_none()
    outcome = search.find_layout(unkept, search.usual_steps(unkept))
    if outcome is :found(_) { return :keep_costs_plan }
    if not has_advice and advice.can_help(unkept) { return :keep_costs_advice }
    if outcome is :gave_up { is_certain = false }
  }

  main = job.main_lot() else return :small_boxes
  if is_certain { :main_lot_too_large(main) } else { :main_lot_may_be_too_large(main) }
}

pub fn Refusal.message(self) -> Text {
  verdict = match @reason {
    :impossible => "no plan can keep the rules."
    :gave_up => "the search gave up without a plan, though there may be one."
  }

  explained = "{verdict} {@cause.hint(@job)}"
  limits = @limits else return explained
  "{explained} Or try --max-run {limits.max_run} --max-stack {limits.max_stack}."
}

fn Cause.hint(self, job: Job) -> Text {
  match self {
    :keep_costs_plan => "The job gets a plan without --keep, so try keeping fewer tiles."
    :keep_costs_advice =>
      "Without --keep, looser limits would get a plan, so try keeping fewer tiles."
    :main_lot_too_large(main) => "{holding(job, main)}, which is too many to spread out. "
      + "Swap some of its boxes for other lots."
    :main_lot_may_be_too_large(main) =>
      "{holding(job, main)}, so it may help to swap some of its boxes for other lots."
    :small_boxes => "Small boxes leave little slack in the shares, so try another mix of boxes."
  }
}

fn holding(job: Job, id: LotId) -> Text {
  lot = job.lots[id]
  "Lot {lot.name} holds {lot.tiles()} of the {job.stock} tiles"
}

// A finished plan. Only one that keeps every rule can be made.
import ./evenness
import ./job { Job, LotId }
import ./pulls { Pull }
import ./rules
import ./search
import ./spread

pub type Plan {
  pub readonly job: Job,
  pub readonly layout: List<LotId>,
  pub readonly sequence: List<Pull>,
  pub readonly uneven_lots: List<LotId>,
}
  claim rules.is_blended(@job, @layout)
  claim pulls.pulls_each_box_once(@job, @sequence)
  claim pulls.opens_boxes_in_time(@job, @layout, @sequence)
  claim pulls.opens_boxes_when_needed(@job, @layout, @sequence)
  claim pulls.numbers_boxes_in_order(@sequence)
  claim pulls.is_in_laying_order(@sequence)
  claim @uneven_lots == evenness.uneven_among(@job.room, @layout, @job.lots.size)

pub type NoPlan = impossible | gave_up

// Fails with `gave_up` if the search takes more than `max_steps`.
pub fn Plan.new(job: Job, max_steps: Int) -> Plan {
  claim if succeeds { result.job == job }
  claim if fails :impossible { rules.is_impossible(job) }
  claim succeeds == (search.find_layout(job, max_steps) is :found(_))

  match search.find_layout(job, max_steps) {
    :found(layout) => Plan.from_layout(job, layout)
    :impossible => fail NoPlan.impossible
    :gave_up => fail NoPlan.gave_up
  }
}

// Evens out a layout that the search has found, and orders the boxes for it.
pub fn Plan.from_layout(job: Job, take layout: List<LotId>) -> Plan {
  proved require rules.is_blended(job, layout)
  claim result.job == job

  spread.even_out(job, edit layout)
  double_check(job, layout)

  uneven_lots = evenness.uneven_lots(job, layout)
  Plan { job, sequence: pulls.sequence(job, layout), uneven_lots, layout }
}

fn double_check(job: Job, layout: [LotId]) {
  proved require rules.is_blended(job, layout)
  claim rules.check never returned false  // So the panic below is never reached.

  if not rules.check(job, layout) { panic("the floor breaks a rule") }
}

// `keep_costs_advice` says that no limits can be suggested, but some could with no tiles kept.
pub fn NoPlan.message(self, job: Job, keep_costs_advice: Bool = false) -> Text {
  proved require self is :gave_up or rules.is_impossible(job)

  hint = @hint(job, keep_costs_advice)
  match self {
    :impossible => "no plan can keep the rules. {hint}"
    :gave_up => "the search gave up without a plan, though there may be one. {hint}"
  }
}

// The lots are only blamed if the job would fare no better with no tiles kept.
fn NoPlan.hint(self, job: Job, keep_costs_advice: Bool) -> Text {
  proved require self is :gave_up or rules.is_impossible(job)

  if job.keep == 0 {
    return if self is :impossible { diagnosis(job) } else { suggestion(job) }
  }

  unkept = job.keeping_none()
  match search.find_layout(unkept, search.usual_steps(unkept)) {
    :found(_) => "The job gets a plan without --keep, so try keeping fewer tiles."
    :impossible | :gave_up if keep_costs_advice =>
      "Without --keep, looser limits would get a plan, so try keeping fewer tiles."
    :impossible if self is :impossible => diagnosis(unkept)
    else => suggestion(unkept)
  }
}

const small_boxes = "Small boxes leave little slack in the shares, so try another mix of boxes."

// This says what's wrong with a job's lots, so there has to be something wrong with them.
fn diagnosis(job: Job) -> Text {
  proved require job.keep == 0, rules.is_impossible(job)

  holding = lot_over_half(job) else return small_boxes
  "{holding}, which is too many to spread out. Swap some of its boxes for other lots."
}

fn suggestion(job: Job) -> Text {
  holding = lot_over_half(job) else return small_boxes
  "{holding}, so it may help to swap some of its boxes for other lots."
}

// Says which lot holds over half of the stock, if one does.
fn lot_over_half(job: Job) -> Text? {
  id = try job.main_lot()
  lot = job.lots[id]
  "Lot {lot.name} holds {lot.tiles()} of the {job.stock} tiles"
}

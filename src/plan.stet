// A finished plan. Only one that keeps every rule can be made.
import ./evenness
import ./job { Job, LotId }
import ./pulls { Pull }
import ./rules
import ./search
import ./spread

pub type Plan {
  pub readonly job: Job,
  pub readonly layout: List<LotId>,
  pub readonly sequence: List<Pull>,
  pub readonly uneven_lots: List<LotId>,
}
  claim rules.is_blended(@job, @layout)
  claim pulls.pulls_each_box_once(@job, @sequence)
  claim pulls.opens_boxes_in_time(@job, @layout, @sequence)
  claim pulls.opens_boxes_when_needed(@job, @layout, @sequence)
  claim pulls.numbers_boxes_in_order(@sequence)
  claim pulls.is_in_laying_order(@sequence)
  claim @uneven_lots == evenness.uneven_among(@job.room, @layout, @job.lots.size)

pub type NoPlan = impossible | gave_up

// Fails with `gave_up` if the search takes more than `max_steps`.
pub fn Plan.new(job: Job, max_steps: Int) -> Plan {
  claim if succeeds { result.job == job }
  claim if fails :impossible { rules.is_impossible(job) }
  claim succeeds == (search.find_layout(job, max_steps) is :found(_))

  match search.find_layout(job, max_steps) {
    :found(layout) => Plan.from_layout(job, layout)
    :impossible => fail NoPlan.impossible
    :gave_up => fail NoPlan.gave_up
  }
}

// Evens out a layout that the search has found, and orders the boxes for it.
pub fn Plan.from_layout(job: Job, take layout: List<LotId>) -> Plan {
  proved require rules.is_blended(job, layout)
  claim result.job == job

  spread.even_out(job, edit layout)
  double_check(job, layout)

  uneven_lots = evenness.uneven_lots(job, layout)
  Plan { job, sequence: pulls.sequence(job, layout), uneven_lots, layout }
}

fn double_check(job: Job, layout: [LotId]) {
  proved require rules.is_blended(job, layout)
  claim rules.check never returned false  // So the panic below is never reached.

  if not rules.check(job, layout) { panic("the floor breaks a rule") }
}

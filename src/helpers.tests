// Short ways for a test to make a job, a layout or a plan.
import ./job { Job, Lot, LotId, Room }
import ./plan { Plan }
import ./search

// The lots are named A, B, C and so on, and each is given as (boxes, tiles per box).
pub fn job_of(
  rows: Int,
  tiles_per_row: Int,
  max_run: Int,
  lots: [(Int, Int)],
  max_stack: Int = 1,
  keep: Int = 0,
) -> Job {
  named = List.filled_by(lots.size, id => Lot {
    name: "{Char(u8(id + 65))}",
    boxes: lots[id].0,
    tiles_per_box: lots[id].1,
  })

  Job(Room { rows, tiles_per_row, max_run, max_stack }, named, keep)
}

pub fn with_limits(job: Job, max_run: Int, max_stack: Int) -> Job {
  Job(Room { ..job.room, max_run, max_stack }, job.lots, job.keep)
}

// The same job with some tiles kept, unless that leaves too few for the room.
pub fn keeping(job: Job, keep: Int) -> Job? {
  Job(job.room, job.lots, keep) catch :too_few_left(_, _, _) { return none }
}

// Reads a layout such as "AB/BA".
pub fn layout_of(picture: Str) -> List<LotId> {
  picture.replace("/", "").bytes.map(letter => LotId(letter - 'A'))
}

pub fn plan_for(job: Job) -> Plan { Plan(job, search.usual_steps(job)) }

// Acts out a plan as the setter and the helper would, with a pile of loose tiles for each lot.
pub fn act_out(plan: Plan) {
  var piles = List.filled(plan.job.lots.size, 0), next = 0
  for place, id in plan.layout {
    while plan.sequence.get(next) is some(pull) and pull.place == place {
      expect piles[pull.lot] == 0  // A box isn't opened before the last one is empty.
      expect pull.lot == id
      piles[pull.lot] += plan.job.lots[pull.lot].tiles_per_box
      next += 1
    }

    expect piles[id] > 0
    piles[id] -= 1
  }

  expect plan.sequence[next..].all(pull => pull.place == plan.layout.size)
  for id, lot in plan.job.lots {
    boxes = plan.sequence.filter(pull => pull.lot == id).map(pull => pull.box)
    expect boxes == List.filled_by(lot.boxes, at => at + 1)

    spares = plan.sequence[next..].count(pull => pull.lot == id)
    expect piles[id] + spares * lot.tiles_per_box >= min(plan.job.keep, lot.tiles())
  }
}

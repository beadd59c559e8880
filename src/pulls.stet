// The order in which to pull the boxes. A lot's box is used up before its next one is opened.
import ./job { Job, LotId }
import ./rules { covers_floor, tiles_of }

pub data Pull {
  lot: LotId,
  box: Int,     // Each lot's boxes are numbered from 1.
  place: Size,  // Where its first tile goes. For a spare box, this is just past the floor's end.
}

// Each of the job's boxes is in the sequence exactly once, and nothing else is.
pub spec fn pulls_each_box_once(job: Job, pulls: [Pull]) -> Bool {
  every pull in pulls {
    pull.lot < job.lots.size and 1 <= pull.box <= job.lots[pull.lot].boxes
  }
    and every id, lot in job.lots {
      every box in 1..=lot.boxes { times_pulled(pulls, id, box) == 1 }
    }
}

// By the time each tile is laid, the boxes that have been pulled for its lot hold that many tiles.
pub spec fn opens_boxes_in_time(job: Job, layout: [LotId], pulls: [Pull]) -> Bool {
  every place, id in layout {
    id < job.lots.size
      and tiles_of(id, layout[..=place]) <= pulled_by(pulls, id, place) * job.lots[id].tiles_per_box
  }
}

// No box is opened early. Its place gets a tile of its own lot, and by then the lot's earlier boxes
// are just used up. It's a spare only if those are enough for the whole floor.
pub spec fn opens_boxes_when_needed(job: Job, layout: [LotId], pulls: [Pull]) -> Bool {
  every pull in pulls { is_when_needed(job, layout, pull) }
}

spec fn is_when_needed(job: Job, layout: [LotId], pull: Pull) -> Bool {
  lot = job.lots.get(pull.lot) else return false
  in_earlier_boxes = (pull.box - 1) * lot.tiles_per_box
  if pull.place == layout.size { return tiles_of(pull.lot, layout) <= in_earlier_boxes }

  layout.get(pull.place) == pull.lot
    and tiles_of(pull.lot, layout[..pull.place]) == in_earlier_boxes
}

// Each lot's boxes are listed as 1, 2, 3 and so on, spares included.
pub spec fn numbers_boxes_in_order(pulls: [Pull]) -> Bool {
  every at, pull in pulls {
    pull.box == pulls[..at].count(earlier => earlier.lot == pull.lot) + 1
  }
}

// The boxes are listed in the order that they're needed.
pub spec fn is_in_laying_order(pulls: [Pull]) -> Bool {
  every at in 1..pulls.size { pulls[at - 1].place <= pulls[at].place }
}

spec fn times_pulled(pulls: [Pull], id: Int, box: Int) -> Int {
  pulls.count(pull => pull.lot == id and pull.box == box)
}

spec fn pulled_by(pulls: [Pull], id: Int, place: Int) -> Int {
  pulls.count(pull => pull.lot == id and pull.place <= place)
}

pub fn sequence(job: Job, layout: [LotId]) -> List<Pull> {
  proved require covers_floor(job, layout)
  claim pulls_each_box_once(job, result)
  claim opens_boxes_in_time(job, layout, result)
  claim opens_boxes_when_needed(job, layout, result)
  claim numbers_boxes_in_order(result)
  claim is_in_laying_order(result)

  var pulled = Pulled { pulls: [], opened: List.filled(job.lots.size, Size(0)) }
  var laid = List.filled(job.lots.size, 0)
  for place, id in layout {
    invariant every pull in pulled.pulls { pull.place < place }
    invariant every each, lot in job.lots {
      laid[each] == tiles_of(each, layout[..place])
        and laid[each] <= pulled.opened[each] * lot.tiles_per_box
        and pulled.opened[each] <= lot.boxes
    }

    invariant opens_boxes_in_time(job, layout[..place], pulled.pulls)

    if laid[id] == pulled.opened[id] * job.lots[id].tiles_per_box { pulled.open_box(id, place) }
    laid[id] += 1
  }

  for id, lot in job.lots {
    invariant every each in 0..job.lots.size { pulled.opened[each] <= job.lots[each].boxes }
    invariant every done in 0..id { pulled.opened[done] == job.lots[done].boxes }
    invariant every each, other in job.lots {
      tiles_of(each, layout) <= pulled.opened[each] * other.tiles_per_box
    }

    while pulled.opened[id] < lot.boxes { pulled.open_box(id, layout.size) }
  }

  pulled.pulls
}

// The boxes that have been pulled so far, and how many that is for each lot.
type Pulled { pulls: List<Pull>, opened: List<Size> }
  claim every pull in @pulls {
    pull.lot < @opened.size and 1 <= pull.box <= @opened[pull.lot]
  }
  claim every id, boxes in @opened {
    every box in 1..=boxes { times_pulled(@pulls, id, box) == 1 }
  }
  claim every id, boxes in @opened { @pulls.count(pull => pull.lot == id) == boxes }
  claim numbers_boxes_in_order(@pulls)
  claim is_in_laying_order(@pulls)

fn Pulled.open_box(edit self, id: LotId, place: Size) {
  proved require every pull in @pulls { pull.place <= place }
  claim @opened == (old @opened).with_item_at(id, old @opened[id] + 1)
  claim @pulls == old @pulls + [Pull { lot: id, box: @opened[id], place }]

  @opened[id] += 1
  @pulls.push(Pull { lot: id, box: @opened[id], place })
}

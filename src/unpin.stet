// Evens out a floor whose limits pin a top-up's tiles, so that no swap within a row can. It changes
// the rows' counts, so it checks the whole floor after each change. That's slow, but seldom needed.
part of spread

const unpin_effort = 400_000_000  // Roughly how many places it may look at before it stops.

// Makes changes by chance, and keeps each that breaks no rule and leaves the floor no less even.
fn unpin(job: Job, main: LotId, edit layout: List<LotId>) {
  proved require is_blended(job, layout)
  claim is_blended(job, layout)

  var rng = random.new(0), best = unevenness(job, layout)
  for _ in 0..unpin_effort / ((layout.size + 100) * job.lots.size) {
    if best == 0 { return }

    changed = with_change(job, main, layout, edit rng)
    if not rules.check(job, changed) { continue }

    after = unevenness(job, changed)
    if after <= best {
      best = after
      layout = changed
    }
  }
}

// Moves a tile of a smaller lot, changes its lot, or lays one more like it.
fn with_change(job: Job, main: LotId, layout: [LotId], edit rng: Rng) -> List<LotId> {
  width = job.room.tiles_per_row
  top_up = List.filled_by(layout.size, at => at).filter(at => layout[at] != main)

  // A lot is picked first, or one with few tiles would seldom get a turn.
  id = rng.below(job.lots.size)
  of_one_lot = top_up.filter(at => layout[at] == id)
  from = rng.choice(if of_one_lot.is_empty() { top_up } else { of_one_lot })
    else panic("a floor of one lot is even")
  var changed = copy layout
  match rng.below(5) {
    0 => changed.swap(from, from - from % width + rng.below(width))
    1 => changed.swap(from, top_up[rng.below(top_up.size)])
    2 => changed.swap(from, rng.below(layout.size))
    3 => changed[from] = rng.below(job.lots.size)
    else => changed[rng.below(layout.size)] = layout[from]
  }

  changed
}

// How far the lots are from being even enough, added up. A lot is even enough if its count in any
// run of columns is off an even part of its tiles by less than a tenth of those tiles, plus three.
fn unevenness(job: Job, layout: [LotId]) -> Int {
  surpluses = Surpluses(job, layout)
  var total = 0
  for id in 0..job.lots.size {
    var lowest = 0, highest = 0
    for surplus in surpluses.by_column {
      lowest = min(lowest, surplus[id])
      highest = max(highest, surplus[id])
    }

    // Like a surplus, this is multiplied by the width.
    allowed = ((layout.count(tile => tile == id) + 30) * surpluses.width - 1) / 10
    total += max(highest - lowest - allowed, 0)
  }

  total
}

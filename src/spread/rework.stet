// Evens out a floor that swaps within rows have left uneven. Those can't spread a lot down the
// room, or move a tile that the limits pin to its column.
part of spread

const rework_effort = 400_000_000  // Roughly how many counts it may look at before it stops.
const max_mends = 12  // A change that takes more than this seldom ends up keeping the rules.

fn rework(job: Job, edit layout: List<LotId>) {
  proved require is_blended(job, layout)
  claim is_blended(job, layout)

  if evenness.uneven_lots(job, layout).is_empty() { return }

  proposed = propose_floor(job, layout)
  if rules.check(job, proposed) { layout = proposed }
}

// Makes changes by chance, and accepts each that breaks no rule and leaves the floor no less even.
// It only looks at what each change touches, so it's quick. It's tested, but not proved, to keep
// the rules.
fn propose_floor(job: Job, layout: [LotId]) -> List<LotId> {
  var draft = Draft(job, layout), rng = random.new(0)
  var best = draft.unevenness(), last_gain = 0
  most_idle = patience(job, layout)
  for turn in 0..rework_effort / ((job.room.rows + job.room.tiles_per_row) * job.lots.size) {
    if best.sum() == 0 or turn - last_gain > most_idle { break }

    id = rng.weighted(best.map(each => F64(each))) else panic("a lot is uneven")
    draft.change(id, edit rng)
    if draft.mend(edit rng) and draft.keeps_counts() and not draft.draws_line() {
      after = draft.unevenness()
      if after.sum() <= best.sum() {
        if after.sum() < best.sum() { last_gain = turn }
        best = after
        draft.accept()
        continue
      }
    }

    draft.undo()
  }

  draft.layout
}

// How many changes in a row may leave the floor no more even, before it stops. Some floors can't be
// made even, and advice may try dozens of those. But the more tiles there are to break up the main
// lot, the longer it can take to free one.
fn patience(job: Job, layout: [LotId]) -> Int {
  10_000 + 20 * layout.count(id => not job.is_main(id))
}

// A floor with a change that can still be undone. A change can move tiles any distance, down the
// room too, so this counts them in tallies and not in `Surpluses`.
type Draft {
  job: read Job,
  layout: List<LotId>,
  tallies: List<Tally>,              // For each lot.
  changed: List<(Int, LotId)> = [],  // Each place that the change has touched, and what it held.
}

fn Draft.new(job: Job, layout: [LotId]) -> Draft {
  Draft { job, layout, tallies: List.filled_by(job.lots.size, id => Tally(job.room, layout, id)) }
}

// For each lot.
fn Draft.unevenness(self) -> List<Int> { @tallies.map(tally => tally.unevenness()) }

// Moves a tile of this lot, or lays another lot in its place.
fn Draft.change(edit self, id: LotId, edit rng: Rng) {
  at = @any_tile(id, edit rng)
  if rng.chance(0.5) {
    @swap(at, rng.below(@layout.size))
  } else {
    @replace_tile(at, rng.below(@job.lots.size))
  }
}

// The place of one of a lot's tiles, picked by chance.
fn Draft.any_tile(self, id: LotId, edit rng: Rng) -> Int {
  tally = @tallies[id]
  var row = 0, to_pass = rng.below(tally.laid)
  while to_pass >= tally.by_row[row] {
    to_pass -= tally.by_row[row]
    row += 1
  }

  var at = row * @job.room.tiles_per_row
  while to_pass > 0 or @layout[at] != id {
    if @layout[at] == id { to_pass -= 1 }
    at += 1
  }

  at
}

fn Draft.swap(edit self, a: Int, b: Int) {
  (first, second) = (@layout[a], @layout[b])
  @replace_tile(a, second)
  @replace_tile(b, first)
}

fn Draft.replace_tile(edit self, at: Int, id: LotId) {
  @changed.push((at, @layout[at]))
  @write_tile(at, id)
}

// Keeps the tallies right, but leaves nothing for `undo`.
fn Draft.write_tile(edit self, at: Int, id: LotId) {
  width = @job.room.tiles_per_row
  @tallies[@layout[at]].add(at / width, at % width, -1)
  @tallies[id].add(at / width, at % width, 1)
  @layout[at] = id
}

fn Draft.accept(edit self) { @changed.clear() }

fn Draft.undo(edit self) {
  while @changed.pop() is some((at, id)) { @write_tile(at, id) }
}

// A pinned tile can only go if its neighbors change too. So wherever the change has made a run or a
// stack too long, this changes a tile of that as well. Returns whether it has mended them all.
fn Draft.mend(edit self, edit rng: Rng) -> Bool {
  for _ in 0..max_mends {
    at = @place_to_mend(edit rng) else return true
    id = (@layout[at] + rng.between(1, @job.lots.size - 1)) % @job.lots.size
    laid = @tallies[id].laid
    if laid < @job.lots[id].usable(@job.keep) {
      @replace_tile(at, id)
    } else if laid > 0 {
      @swap(at, @any_tile(id, edit rng))
    }
  }

  false
}

// Some place in a run or a stack that the change has made too long, if there is one.
fn Draft.place_to_mend(self, edit rng: Rng) -> Int? {
  room = @job.room
  for (at, _) in @changed {
    run = run_through(room, @layout, at)
    if run.length() > room.max_run { return at + rng.between(-run.before, run.after) }

    stack = stack_through(room, @layout, at)
    if stack.length() > @job.max_stack_of(@layout[at]) {
      return at + rng.between(-stack.before, stack.after) * room.tiles_per_row
    }
  }

  none
}

// Whether each lot keeps its share of the rows, and has the tiles that it's asked for.
fn Draft.keeps_counts(self) -> Bool {
  for id, lot in @job.lots {
    tally = @tallies[id]
    if tally.laid > lot.usable(@job.keep) or not rules.is_within_a_box(@job, lot, tally.by_row) {
      return false
    }
  }

  true
}

// Whether the change would put back a diagonal line, after those were broken up.
fn Draft.draws_line(self) -> Bool {
  width = @job.room.tiles_per_row
  @changed.any(((at, _)) => lining_up(@job, @layout, at / width, at % width, @layout[at]) > 0)
}

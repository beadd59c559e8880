// Looks for a layout by laying one tile at a time, and taking tiles back up at a dead end.
//
// An attempt only skips what breaks a rule, so one that runs out of choices shows that there's no
// layout. But a bad start can take very long to undo, so a slow attempt makes way for a new
// pattern.
part proofs/fitting, proofs/found, proofs/impossible

import ./job { Job, Lot, LotId, Room }
import ./count_ranges { Range, bounds_floor, holds_counts, is_within_stock }
import ./pattern { Pattern }
import ./rules { excess, is_blended, is_impossible, rows_of, stack_height, stack_limit, tiles_of }

pub type Outcome = found(List<LotId>) | impossible | gave_up

// A step lays a tile or takes one up. Nearly every job takes about one for each tile.
//
// Where the main lot may stack, more steps hardly ever help, and advice may take a dozen searches.
pub fn usual_steps(job: Job) -> Int {
  (if job.stacking_lot() is none { 10_000_000 } else { 1_000_000 }) + 20 * job.room.area()
}

pub fn find_layout(job: Job, max_steps: Int) -> Outcome {
  claim if result is :found(layout) { is_blended(job, layout) }
  claim if result is :impossible { is_impossible(job) }

  var searcher = Searcher()
  searcher.search_or_fall_back(job, max_steps)
}

// For a caller that tries one job with many limits. They all fall back on the same search, which is
// slow, so this remembers it.
pub type Searcher { last_fallback: Search? }
  claim if @last_fallback is some(last) {
    run_attempts(last.job, last.max_steps) returns _
      and last.outcome == run_attempts(last.job, last.max_steps)
  }

data Search { job: Job, max_steps: Int, outcome: Outcome }

pub fn Searcher.new() -> Searcher { Searcher { last_fallback: none } }

pub fn Searcher.find_layout(edit self, job: Job, max_steps: Int) -> Outcome {
  claim find_layout(job, max_steps) returns _ and result == find_layout(job, max_steps)

  @search_or_fall_back(job, max_steps)
}

// Loose limits leave more ways to go wrong, so the search can give up on them, though it finds a
// layout for tighter ones. That layout keeps the loose limits too.
fn Searcher.search_or_fall_back(edit self, job: Job, max_steps: Int) -> Outcome {
  claim if result is :found(layout) { is_blended(job, layout) }
  claim if result is :impossible { is_impossible(job) }

  outcome = run_attempts(job, max_steps)
  if outcome is :found(_) { return outcome }

  tighter = tightened_to_ratio(job) else return outcome
  :found(layout) = @recall_or_search(tighter, max_steps) else return outcome
  proof rules.keeps_looser_limits(tighter, job, layout)
  :found(layout)
}

fn Searcher.recall_or_search(edit self, job: Job, max_steps: Int) -> Outcome {
  claim run_attempts(job, max_steps) returns _ and result == run_attempts(job, max_steps)

  if @last_fallback is some(last) and last.job == job and last.max_steps == max_steps {
    return last.outcome
  }

  outcome = run_attempts(job, max_steps)
  @last_fallback = Search { job, max_steps, outcome }
  outcome
}

// The same job with both limits at its ratio, if its own are looser.
fn tightened_to_ratio(job: Job) -> Job? {
  ratio = try job.ratio()
  Room { max_run, max_stack, .. } = job.room
  if min(max_run, max_stack) < ratio or max(max_run, max_stack) == ratio { return none }
  job.with_limits(ratio, ratio)
}

// The search itself, with just the job's own limits.
fn run_attempts(job: Job, max_steps: Int) -> Outcome {
  claim if result is :found(layout) { is_blended(job, layout) }
  claim if result is :impossible { is_impossible(job) }

  ranges = count_ranges.floor_ranges(job) else return :impossible
  var attempt = 0, steps_left = max_steps
  while steps_left > 0 {
    // Lengths go 1, 2, 1, 4, 1, 2, 1, 8 and so on, to share the time between short and long
    // attempts.
    length = (attempt + 1) & -(attempt + 1)
    steps = min(length * (2 * job.room.area() + 500), steps_left)
    outcome = run_attempt(job, ranges, Pattern(job, ranges, attempt), steps)
    if outcome is not :gave_up { return outcome }

    attempt += 1
    steps_left -= steps
  }

  :gave_up
}

fn run_attempt(job: Job, ranges: [Range], pattern: Pattern, steps: Int) -> Outcome {
  proved require is_within_stock(job, ranges), bounds_floor(job, ranges)
  claim if result is :found(layout) { is_blended(job, layout) }
  claim if result is :impossible { is_impossible(job) }

  var floor = Floor(job, ranges)
  var taken_up: LotId? = none
  for _ in 0..steps {
    // What's laid so far breaks no rule.
    invariant floor.is_up_to_date() and all_fit(job, ranges, floor.layout)

    // No good layout has been passed over on the way here.
    invariant skips_only_dead_ends(job, pattern, floor.layout)

    // A tile is only taken up once it's known to lead to no good layout.
    invariant if taken_up is some(id) {
      is_dead_end(job, floor.layout + [id])
        and skips_only_dead_ends(job, pattern, floor.layout + [id])
    }

    choice = floor.next_choice(pattern, after: taken_up)
    proof next_choice_is_safe(job, ranges, pattern, floor.layout, taken_up, choice)
    if choice is some(id) {
      floor.lay(id)
      if floor.layout.size == job.room.area() {
        proof full_floor_is_blended(job, ranges, floor.layout)
        return :found(floor.layout)
      }

      taken_up = none
    } else {
      if floor.layout.is_empty() { return :impossible }
      taken_up = floor.take_up()
    }
  }

  :gave_up
}

// A floor that's partly laid.
type Floor {
  job: read Job,
  ranges: [Range],
  layout: List<LotId> = [],
  run_lengths: List<u32> = [],    // For each tile, the length of the run in its row that it ends.
  stack_heights: List<u32> = [],  // Likewise for the stack in its column.
  laid: List<Int>,                // For each lot.
  leeways: List<List<Leeway>>,    // For each row that's been reached, and each lot.
}

// What the rows before one row leave open to a lot. Its excess is how far its count is above its
// share, multiplied by the stock. All runs of rows are within a box of their share just if the
// excesses at the ends of the rows are within a box of each other.
data Leeway { lowest_excess: Int, highest_excess: Int, laid_by_end_of_row: Range }

fn Leeway.new(job: Job, lot: Lot, row: Int, lowest_excess: Int, highest_excess: Int) -> Leeway {
  share = (row + 1) * job.room.tiles_per_row * lot.tiles()
  Leeway {
    lowest_excess,
    highest_excess,
    laid_by_end_of_row: Range {
      least: (share + highest_excess).ceil_div(job.stock) - lot.tiles_per_box,
      most: (share + lowest_excess).floor_div(job.stock) + lot.tiles_per_box,
    },
  }
}

// A lot that has to finish above its share can't fall as far below it on the way, and vice versa.
fn first_leeway(job: Job, ranges: [Range], id: LotId) -> Leeway {
  claim is_leeway(job, ranges, [], id, result)

  (lot, range) = (job.lots[id], ranges[id])
  share = job.room.area() * lot.tiles()
  lowest_excess = min(range.most * job.stock - share, 0)
  highest_excess = max(range.least * job.stock - share, 0)
  Leeway(job, lot, 0, lowest_excess, highest_excess)
}

fn Floor.new(job: Job, ranges: [Range]) -> Floor {
  proved require ranges.size == job.lots.size
  claim result.job == job and result.ranges == ranges and result.layout.is_empty()
  claim result.is_up_to_date()

  first_row = List.filled_by(job.lots.size, id => first_leeway(job, ranges, id))

  Floor { job, ranges, laid: List.filled(job.lots.size, 0), leeways: [first_row] }
}

// The most wanted lot that fits in the next place. After one has been tried there, it's the next
// most wanted.
fn Floor.next_choice(self, pattern: Pattern, after: LotId?) -> LotId? {
  proved require @is_up_to_date()
  claim if result is some(id) { fits(@job, @ranges, @layout, id) }
  claim is_best_left(@job, @ranges, pattern, @layout, after, @laid.size, result)

  tried = after.map(id => @rank(pattern, id))
  places_left = @job.room.tiles_per_row - @layout.size % @job.room.tiles_per_row
  var owed_in_all = 0
  for id in 0..@laid.size {
    invariant owed_in_all == owed_by_lots(@job, @ranges, @layout, id)

    owed_in_all += @owed_to_row(id)
  }

  var best: (Int, LotId)? = none
  for id in 0..@laid.size {
    invariant if best is some(so_far) {
      fits(@job, @ranges, @layout, so_far.1) and so_far.0 == preference(pattern, @layout, so_far.1)
    }

    invariant is_best_left(@job, @ranges, pattern, @layout, after, id, best?.1)

    leaves_space = owed_in_all - min(@owed_to_row(id), 1) < places_left
    if not leaves_space or not @has_tile_to_spare(id) or not @suits_neighbors(id) { continue }

    rank = @rank(pattern, id)
    if tried is some(limit) and rank >= limit { continue }
    if best is some(so_far) and rank < so_far { continue }
    best = rank
  }

  best?.1
}

// The id breaks ties, so that every lot gets its turn.
fn Floor.rank(self, pattern: Pattern, id: LotId) -> (Int, LotId) {
  proved require @is_up_to_date()
  claim result.0 == preference(pattern, @layout, id) and result.1 == id

  (pattern.preference(@layout.size, id, @laid[id]), id)
}

fn Floor.row_range(self, id: LotId) -> Range {
  proved require @is_up_to_date(), id < @job.lots.size
  claim result.least == row_least(@job, @ranges, @layout, id)
  claim result.most == row_most(@job, @ranges, @layout, id)

  @leeways[@leeways.size - 1][id].laid_by_end_of_row
}

// How many more tiles of a lot this row has to get.
fn Floor.owed_to_row(self, id: LotId) -> Int {
  proved require @is_up_to_date(), id < @job.lots.size

  max(@row_range(id).least - @laid[id], 0)
}

fn Floor.has_tile_to_spare(self, id: LotId) -> Bool {
  proved require @is_up_to_date(), id < @job.lots.size

  @laid[id] < min(@row_range(id).most, @ranges[id].most)
}

fn Floor.suits_neighbors(self, id: LotId) -> Bool {
  @stack_height_with(id) <= @job.max_stack_of(id) and @run_length_with(id) <= @job.room.max_run
}

fn Floor.stack_height_with(self, id: LotId) -> Int {
  above = @layout.size - @job.room.tiles_per_row
  if @layout.get(above) == id { @stack_heights[above] + 1 } else { 1 }
}

fn Floor.run_length_with(self, id: LotId) -> Int {
  if @is_between_rows() or @layout.last() != id { 1 } else { @run_lengths[@layout.size - 1] + 1 }
}

fn Floor.is_between_rows(self) -> Bool { @layout.size % @job.room.tiles_per_row == 0 }

fn Floor.lay(edit self, id: LotId) {
  proved require @is_up_to_date()
  claim @job == old @job and @ranges == old @ranges and @layout == old @layout + [id]
  claim @is_up_to_date()

  proof next_place(@job.room, @layout.size)
  @run_lengths.push(u32(@run_length_with(id)))
  @stack_heights.push(u32(@stack_height_with(id)))
  @layout.push(id)
  prove @layout[..@layout.size - 1] == old @layout
  @laid[id] += 1
  if @is_between_rows() {
    @leeways.push(List.filled_by(@laid.size, each => @next_leeway(each)))
    prove are_row_leeways(@job, @ranges, @layout, @leeways[@leeways.size - 1])
    prove identical(@leeways[..@leeways.size - 1], old @leeways)
  }
}

fn Floor.next_leeway(self, id: LotId) -> Leeway {
  proved require @job.lots.size == @laid.size == @ranges.size
  proved require id < @laid.size, @laid[id] == tiles_of(id, @layout)
  proved require @layout.size > 0, @layout.size % @job.room.tiles_per_row == 0
  proved require are_leeways(@job, @ranges, @layout[..@layout.size - 1], @leeways)
  claim is_leeway(@job, @ranges, @layout, id, result)

  proof next_place(@job.room, @layout.size - 1)

  lot = @job.lots[id]
  row = @leeways.size
  before = @leeways[row - 1][id]
  excess = @laid[id] * @job.stock - @layout.size * lot.tiles()
  Leeway(@job, lot, row, min(before.lowest_excess, excess), max(before.highest_excess, excess))
}

// Removes the last tile, and returns its lot.
fn Floor.take_up(edit self) -> LotId {
  proved require @is_up_to_date()
  claim @job == old @job and @ranges == old @ranges and old @layout == @layout + [result]
  claim @is_up_to_date()

  if @is_between_rows() { _ = @leeways.pop() }
  _ = @run_lengths.pop()
  _ = @stack_heights.pop()
  id = @layout.pop() else panic("there's a tile to take up")
  @laid[id] -= 1
  id
}

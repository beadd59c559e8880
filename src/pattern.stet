// The search's taste: which lot it would rather lay in each place. No rule depends on this module,
// which only decides how soon a layout is found and how it looks.
//
// Each lot gets a target, and a place goes to the lot that's furthest behind it. That alone jams
// when a lot needs nearly half of the floor. So the floor is also colored like a checkerboard, and
// the largest lot keeps to the dark places, and the next largest to the light ones.
//
// A main lot that may stack needs more than that. It keeps to the places between its breaks, and
// the other lots share what it leaves.
import random
import ./breaks { Breaks, Quota, Spacing }
import ./job { Job, LotId, Room, max_tiles }
import ./count_ranges { Range }

pub type Pattern {
  room: Room,
  dark_in_first_row: Tiles,  // Each later row is the opposite of the one before.
  targets: List<Tiles>,
  // How many tiles each lot tries to stay ahead of its target, or behind.
  head_starts: List<Tiles>,
  dark_lot: LotId,
  light_lot: LotId?,
  // If the main lot may stack, it's the dark lot, and these replace the checkerboard.
  quotas: List<Quota?>?,
  seed: Int,
  jitter: Jitter,  // How many tiles' worth of chance goes into each choice.
}
  where room.area() <= max_tiles,
    targets.size <= max_tiles,
    head_starts.size == targets.size,
    if quotas is some(each) { each.size == room.area() }

// These bounds keep a preference from overflowing.
type Tiles = Int where -max_tiles <= it <= max_tiles
type Jitter = Int where 0 <= it <= 3

type Color = dark | light

const spacings: List<Spacing> = [:close, :close, :wide, :wide, :late, :close, :checkered]

// Each attempt gets a different pattern, and the same one on every run.
pub fn Pattern.new(job: Job, ranges: [Range], attempt: Int) -> Pattern {
  room = job.room
  choices = dark_choices(room, ranges)
  var rng = random.new(attempt)
  dark_in_first_row =
    rng.between(choices.least, if attempt == 0 { choices.least } else { choices.most })
  planned = job.stacking_lot().map(_ => Breaks(room, spacings[attempt % spacings.size], edit rng))
  dark_places = planned.map(each => each.places_left())
    else (room.rows / 2 * room.tiles_per_row + room.rows % 2 * dark_in_first_row)
  targets = fair_targets(job, ranges, dark_places)
  head_starts: List<Tiles> = job.lots.map(lot => {
    if attempt % 2 == 0 { 0 } else { rng.between(-lot.tiles_per_box, lot.tiles_per_box) }
  })

  largest_first = List.filled_by(targets.size, id => LotId(id)).sorted_by(id => -targets[id])
  dark_lot = job.stacking_lot() else largest_first[0]

  Pattern {
    room,
    dark_in_first_row,
    targets: targets.map(target => Tiles(target)),
    head_starts,
    dark_lot,
    light_lot: largest_first.get(1),
    quotas: planned.map(each => each.quotas(targets[dark_lot], edit rng)),
    seed: attempt,
    jitter: (attempt + 1) % 4,
  }
}

// How many places of the first row may be dark. With an odd number of rows, making that more than
// half gives the largest lot more than half of the floor.
fn dark_choices(room: Room, ranges: [Range]) -> Range {
  var least = room.tiles_per_row.ceil_div(2), most = least
  in_paired_rows = room.rows / 2 * room.tiles_per_row
  for range in ranges {
    least = max(least, range.least - in_paired_rows)
    most = max(most, range.most - in_paired_rows)
  }

  Range { least, most }
}

// Hands out the floor a tile at a time, to the lot that's the most boxes below its share.
fn fair_targets(job: Job, ranges: [Range], dark_places: Int) -> List<Int> {
  area = job.room.area()
  var targets = ranges.map(range => range.least)
  for _ in targets.sum()..area {
    boxes_over = List.filled_by(targets.size, id => {
      if targets[id] >= min(ranges[id].most, dark_places) { return F64.infinity() }
      share = F64(area) * F64(job.lots[id].tiles()) / F64(job.stock)
      (F64(targets[id]) + 0.5 - share) / F64(job.lots[id].tiles_per_box)
    })

    neediest = boxes_over.find_min_by(boxes => boxes) else panic("a job has a lot")
    targets[neediest] += 1
  }

  targets
}

// Whether `preference` can be asked about these.
pub spec fn Pattern.covers(self, place: Int, id: Int, laid: Int) -> Bool {
  0 <= laid <= place < @room.rows * @room.tiles_per_row and 0 <= id < @targets.size
}

// How much a lot that has laid some tiles is wanted in a place. The highest is tried first.
pub fn Pattern.preference(self, place: Size, id: LotId, laid: Int) -> Int {
  require 0 <= laid <= place < @room.area(), id < @targets.size
  claim never panics

  if @quotas is some(quotas) {
    if id == @dark_lot {
      quota = quotas[place] else return Int.min_value()
      if laid < quota { return Int.max_value() }

      // It still comes before a lot that's further ahead. Otherwise a small lot would be used up
      // wherever the next largest can't go.
      return (quota - laid - 1) * @room.area()
    }
  } else if @home_of(id) is some(home) {
    if @color_of(place) != home { return Int.min_value() }
    places_left = @count_before(@room.area(), home) - @count_before(place, home)
    if @targets[id] - laid >= places_left { return Int.max_value() }
  }

  // These count tiles, multiplied by the area to keep them whole.
  area = @room.area()
  behind = @targets[id] * (place + 1) - (laid - @head_starts[id]) * area
  var rng = random.stream(@seed, place * @targets.size + id)
  behind + @jitter * rng.below(area)
}

fn Pattern.home_of(self, id: LotId) -> Color? {
  if id == @dark_lot { :dark } else if id == @light_lot { :light } else { none }
}

fn Pattern.color_of(self, place: Size) -> Color {
  if @count_before(place + 1, :light) > @count_before(place, :light) { :light } else { :dark }
}

// How many places of a color are laid before this one. The first row's light places are spread
// evenly, to keep the dark runs between them short.
fn Pattern.count_before(self, place: Int, color: Color) -> Int {
  width = @room.tiles_per_row
  row = place / width
  position = place % width
  light_per_row = width - @dark_in_first_row
  light_so_far = position * (light_per_row + 1) / (width + 1)
  in_last_rows = if row % 2 == 0 { light_so_far } else { light_per_row + position - light_so_far }
  light = row / 2 * width + in_last_rows

  match color {
    :light => light
    :dark => place - light
  }
}
